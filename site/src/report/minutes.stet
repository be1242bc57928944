// What the page says of each minute.
import ../rules/ledger { Final }
import ../rules/pipeline { Pipeline }
import ../sim/day { Day }

pub table MinuteState | label: Str {
  provisional         | "Provisional"
  final               | "Final"
  corrected           | "Corrected"
}

// `cents` is the total now, and `first` is none until the minute is final.
pub data Minute { key number: Size, cents: Int, first: Final? }

pub fn summarize(pipeline: Pipeline, number: Size) -> Minute {
  claim result.number == number and result.cents == pipeline.ledger.total(number)
  claim if result.first is some(first) { first == pipeline.ledger.finals.get(number) }
  claim (result.state() == :provisional) == (pipeline.watermark.time < 60 * (number + 1))
  claim result.corrected_cents()
    == pipeline.ledger.corrections.sum(it => if it.sale.minute() == number {
      it.after - it.before
    } else {
      0
    })

  Minute { number, cents: pipeline.ledger.total(number), first: pipeline.ledger.finals.get(number) }
}

pub fn Minute.corrected_cents(self) -> Int {
  if @first is some(first) { @cents - first.cents } else { 0 }
}

pub fn Minute.state(self) -> MinuteState {
  if @first is none { :provisional } else if @corrected_cents() == 0 { :final } else { :corrected }
}

// Every minute of the day so far, in order.
pub fn so_far(day: Day) -> List<Minute> {
  List.filled_by(day.minutes_begun(), number => summarize(day.pipeline, number))
}

pub fn most_corrected(day: Day) -> Size {
  so_far(day).max_by(minute => minute.corrected_cents())?.number else 0
}
