// The top row of the timeline, with a bar for each minute's total.
import icons { Icon }
import ../report/format
import ../report/minutes { Minute }
import ../session
import ../sim/day { Day }
import ./track { Frame, Track, percent_of }

// The scale grows in steps of this many cents, so that the bars seldom jump.
const scale_step = 25_000

// `sold_cents` is what the tills really took, some of which may not have arrived.
data Column { minute: Minute, sold_cents: Int }

fn columns_in(day: Day, frame: Frame) -> List<Column> {
  var found = List<Column>()
  for number in max(frame.start(), 0) / 60..day.minutes_begun() {
    sold_cents = day.receipts_between(60 * number, 60 * number + 60).sum(it => it.sale.cents)
    found.push(Column { minute: minutes.summarize(day.pipeline, number), sold_cents })
  }

  found
}

pub view Bars(day: Day, frame: Frame) {
  live columns = columns_in(day, frame)
  live tallest = @columns.map(column => column.sold_cents).max() else 0
  live scale = (@tallest / scale_step + 1) * scale_step

  <Track frame={frame} class="bars">
    for column in @columns key column.minute.number {
      <Bar column={column} scale={@scale} span={frame.span}/>
    }
  </Track>
}

view Bar(column: Column, scale: Int, span: Int) {
  live minute = column.minute
  live added = @minute.corrected_cents()
  live counted_tone: Literal = if @minute.first is none { "provisional" } else { "final" }

  fn height(cents: Int) -> F64 { 100.0 * F64(cents) / F64(scale) }

  <button
    class="plain minute is-{@minute.state().name}"
    aria-label="{format.minute_name(@minute.number)}, {@minute.state().name}, {format.dollars(@minute.cents)}"
    aria-pressed={@minute.number == session.inspected}
    on.click={session.inspect(@minute.number)}
    style.left="{percent_of(60 * @minute.number, span)}%"
    style.width="{percent_of(60, span)}%"
  >
    <span class="pile">
      if @added > 0 { <span class="added">"+{format.dollars(@added)}"</span> }
      <span class="total">{format.dollars(@minute.cents)}</span>
      <span
        class="part fill missing"
        style.height="{height(column.sold_cents - @minute.cents)}%"
      ></span>
      <span class="part fill late" style.height="{height(@added)}%"></span>
      <span
        class="part fill counted {@counted_tone}"
        style.height="{height(@minute.cents - @added)}%"
      ></span>
    </span>
    <span class="name">{format.minute_name(@minute.number)}</span>
    <span class="state">
      if @minute.state() == :final { <Icon name={icons.check}/> }
      {@minute.state().label}
    </span>
  </button>
}
