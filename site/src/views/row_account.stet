// How the picked row's total as read became its total now.
import ../report/account { Account, ChangedMinute, describe_reason, unchanged }
import ../report/format
import ../report/reading { Reading }
import ../report/reasons { Origin }
import ../session
import ./entries { Entries, Entry }
import ./reply_button { ReplyButton }
import ./warning { Warning }

table tone(origin: Origin) -> Literal {
  :correction(_, _) => "late"
  :already_made     => "provisional"
  :made_since       => "since"
}

pub view RowAccount(answer: Account) {
  <section id="account" aria-labelledby="account-title">
    <h3 id="account-title">"{answer.row.period.name()}, since it was read"</h3>
    <Picture answer={answer}/>
    <Entries>
      <Total
        class="as-read"
        title="As read at {format.clock(answer.read_at)}"
        total={answer.row.as_read}
      />
      for reason in answer.reasons {
        <Entry class={tone(reason.origin)} amount="+{format.dollars(reason.cents)}">
          {describe_reason(reason)}
        </Entry>
      }
      <Total class="sum" title="Now, at {format.clock(answer.now)}" total={answer.row.now}/>
    </Entries>
    if answer.reasons.is_empty() { <p class="unchanged">{unchanged}</p> }
    if answer.warning() is some(text) { <Warning>{text}</Warning> }
    if not answer.most_changed.is_empty() { <MostChanged minutes={answer.most_changed}/> }
    <footer>
      <ReplyButton reply={answer.reply()}>"Copy this account for the analyst"</ReplyButton>
    </footer>
  </section>
}

view Total(title: Str, total: Reading, ...li) {
  <Entry amount={format.dollars(total.cents)} ...>"{title} ({total.state.label})"</Entry>
}

// A change is often a sliver of the total, so a second bar enlarges it, with a part for each
// reason.
view Picture(answer: Account) {
  live row = answer.row
  live read_percent = if @row.change() == 0 {
    100.0
  } else {
    100.0 * F64(@row.as_read.cents) / F64(@row.now.cents)
  }

  <figure aria-hidden="true">
    <div class="labels">
      <span>
        if @read_percent > 0.0 { "As read" }
      </span>
      if @row.change() > 0 { <span>"Added since: {format.dollars(@row.change())}"</span> }
    </div>
    <svg viewBox="0 0 100 2" preserveAspectRatio="none" class.is-flat={@row.change() == 0}>
      <rect class="as-read" width={@read_percent} height="1"/>
      <rect class="added" x={@read_percent} width={100.0 - @read_percent} height="1"/>
      if @row.change() > 0 { <polygon points="{@read_percent},1 100,1 100,2 0,2"/> }
    </svg>
    if @row.change() > 0 {
      <div class="parts">
        for reason in answer.reasons {
          <i class={tone(reason.origin)} style.flex-grow={reason.cents}></i>
        }
      </div>
      <figcaption>"What was added, enlarged, in the order of the lines below"</figcaption>
    }
  </figure>
}

view MostChanged(minutes: [ChangedMinute]) {
  <div class="most-changed" role="group" aria-labelledby="most-changed">
    <span id="most-changed">"Final minutes that changed most"</span>
    for minute in minutes {
      <button class="small" on.click={session.go_to_minute(minute.number)}>
        "{format.minute_name(minute.number)} "
        <span class="gain">"+{format.dollars(minute.cents)}"</span>
      </button>
    }
  </div>
}
