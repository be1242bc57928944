// The panel for one minute: how its total got to where it is.
import icons { Icon }
import ../report/explanation { Explanation, explain, how_called }
import ../report/format
import ../report/growth { Growth }
import ../report/minutes { Minute }
import ../session
import ../sim/day { Day }
import ./call_button { CallButton }
import ./entries { Entries, Entry }
import ./growth_chart { GrowthChart }
import ./reply_button { ReplyButton }
import ./sales_list { SalesList }
import ./warning { Warning }

fn question(minute: Minute) -> Text {
  name = format.minute_name(minute.number)
  match minute.state() {
    :provisional => "When will {name} be final?"
    :final => "Has {name} changed?"
    :corrected => "Why did {name} change?"
  }
}

pub view Inspector(day: Day, number: Size) {
  live answer = explain(day, number)

  <section class="panel" id="inspector" tabindex="-1" aria-labelledby="question">
    <header>
      <h2 id="question">{question(@answer.minute)}</h2>
      <button
        class="icon ghost small"
        aria-label="Earlier minute"
        disabled={number == 0}
        on.click={session.inspect(number - 1)}
      >
        <Icon name={icons.chevron_left}/>
      </button>
      <button
        class="icon ghost small"
        aria-label="Later minute"
        disabled={number + 1 >= day.minutes_begun()}
        on.click={session.inspect(number + 1)}
      >
        <Icon name={icons.chevron_right}/>
      </button>
    </header>
    <GrowthChart growth={Growth.of(day, number)} first={@answer.minute.first}/>
    <Breakdown answer={@answer}/>
    if @answer.minute.first is none { <CallButton day={day} minute={number}/> }
    if @answer.warning() is some(text) { <Warning>{text}</Warning> }
    if @answer.missing_cents > 0 {
      <p class="missing">
        "Another {format.dollars(@answer.missing_cents)} is still on its way, though the pipeline can't know that."
      </p>
    }
    <SalesList day={day} minute={number}/>
    <footer>
      <small>"Pick any bar, or a minute in the tables."</small>
      <ReplyButton reply={@answer.reply()}>"Copy a reply for the analyst"</ReplyButton>
    </footer>
  </section>
}

view Breakdown(answer: Explanation) {
  <Entries>
    if answer.minute.first is some(first) {
      <Entry class="final" amount={format.dollars(first.cents)}>
        "Called final {how_called(first)}"
      </Entry>
      for reason in answer.reasons {
        <Entry class="late" amount="+{format.dollars(reason.cents)}">{reason.text()}</Entry>
      }
      <Entry class="sum" amount={format.dollars(answer.minute.cents)}>
        if answer.reasons.is_empty() { "Unchanged since" } else { "Total now" }
      </Entry>
    } else {
      <Entry class="provisional" amount={format.dollars(answer.minute.cents)}>
        "Counted so far"
      </Entry>
      <Entry class="watermark" amount={format.clock(60 * answer.minute.number + 60)}>
        "Final when the watermark reaches"
      </Entry>
    }
  </Entries>
}
