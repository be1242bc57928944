import widgets/shortcuts
import widgets/toasts { ToastList }
import widgets/tooltips { Tooltips }
import ./commands
import ./session
import ./views/commentary { Commentary }
import ./views/controls { Controls }
import ./views/corrections_table { CorrectionsTable }
import ./views/figures { Figures }
import ./views/guide { Guide }
import ./views/inspector { Inspector }
import ./views/minutes_table { MinutesTable }
import ./views/report_panel { ReportPanel }
import ./views/timeline { Timeline }
import ./views/top_bar { TopBar }
import ./views/tradeoff_chart { TradeoffChart }

view Page() {
  var keys = shortcuts.Listener()

  <main
    on.keydown={
      if @keys.press(event, commands.all()) is some(shortcut) {
        commands.run(shortcut, event.repeat)
      }
    }
  >
    <TopBar/>
    <Figures day={session.day}/>
    <section class="panel" aria-label="Timeline">
      <Controls day={session.day}/>
      <Commentary day={session.day}/>
      <Timeline day={session.day}/>
    </section>
    <div class="pair">
      <TradeoffChart day={session.day}/>
      <Inspector day={session.day} number={session.inspected}/>
    </div>
    // The keys make what's typed, and each table's order and page, start over with the day.
    <ReportPanel key={session.seed} day={session.day}/>
    <div class="pair">
      <CorrectionsTable key={session.seed} day={session.day}/>
      <MinutesTable key={session.seed} day={session.day}/>
    </div>
    if session.shows_guide { <Guide on.close={session.show_guide(false)}/> }
    <ToastList/>
    <Tooltips/>
  </main>
}
