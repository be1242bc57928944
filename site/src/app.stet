import widgets/toasts { ToastList }
import widgets/tooltips { Tooltips }
import ./session
import ./views/commentary { Commentary }
import ./views/controls { Controls }
import ./views/corrections_table { CorrectionsTable }
import ./views/figures { Figures }
import ./views/inspector { Inspector }
import ./views/minutes_table { MinutesTable }
import ./views/timeline { Timeline }
import ./views/top_bar { TopBar }
import ./views/tradeoff_chart { TradeoffChart }

view Page() {
  <main>
    <TopBar/>
    <Figures day={session.day}/>
    <section class="panel" aria-label="Timeline">
      <Controls day={session.day}/>
      <Commentary day={session.day}/>
      <Timeline day={session.day}/>
    </section>
    <div class="pair">
      <TradeoffChart day={session.day}/>
      <Inspector day={session.day} number={session.inspected}/>
    </div>
    <div class="pair">
      <CorrectionsTable day={session.day}/>
      <MinutesTable day={session.day}/>
    </div>
    <ToastList/>
    <Tooltips/>
  </main>
}
