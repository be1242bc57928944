// The answer to an analyst who asks why her report has changed.
import ../report/account { Account }
import ../session
import ../sim/day { Day }
import ./report_table { ReportTable }
import ./row_account { RowAccount }
import ./time_picker { TimePicker }

pub view ReportPanel(day: Day) {
  live answer = Account.of(day, session.picked, session.read_at)

  <section class="panel" id="report" tabindex="-1" aria-labelledby="report-title">
    <hgroup>
      <h2 id="report-title">"Why has the analyst's report changed?"</h2>
      <p>"Say when she read it, and pick a row to see how its total got to where it is now."</p>
    </hgroup>
    <TimePicker now={day.now()}/>
    <div class="pair">
      <div class="rows">
        <ReportTable day={day} read_at={session.read_at}/>
        <small>
          "A warning means that some final minutes lack a store. A straggler can "
          "still correct a row that has no warning."
        </small>
      </div>
      <RowAccount answer={@answer}/>
    </div>
  </section>
}
