// The headline figures.
import ../report/format
import ../sim/day { Day }

pub view Figures(day: Day) {
  live watermark = day.pipeline.watermark.time
  live final_minutes = min(day.pipeline.ledger.finals.size, day.minutes)
  live corrected_cents = day.pipeline.ledger.corrected_cents()

  <dl class="figures">
    <Figure class="watermark" title="Watermark" figure={format.clock(@watermark)}>
      "{format.duration(day.now() - @watermark)} behind the clock"
    </Figure>
    <Figure class="final" title="Final through" figure={format.minute_name(@final_minutes - 1)}>
      "{@final_minutes.with_noun("minute", "minutes")} reported"
    </Figure>
    <Figure class="missing" title="Not yet arrived" figure={format.dollars(day.cents_on_the_way)}>
      "{day.sales_on_the_way().with_noun("sale", "sales")} still to come"
    </Figure>
    <Figure class="late" title="Added after final" figure={format.dollars(@corrected_cents)}>
      "in {day.pipeline.ledger.corrections.size.with_noun("correction", "corrections")}"
    </Figure>
    <Figure class="copy" title="Duplicates dropped" figure={day.copies_dropped.with_commas()}>
      "{day.pipeline.ledger.counted.size.with_noun("sale", "sales")} counted once"
    </Figure>
  </dl>
}

view Figure(title: Str, figure: Str, children: view(), ...div) {
  <div ...>
    <dt>{title}</dt>
    <dd class="figure">{figure}</dd>
    <dd class="note">children()</dd>
  </div>
}
