// The page's terms, for someone who hasn't met them.
import widgets/dialog { Dialog }
import widgets/shortcuts
import ../commands
import ../sim/link { heartbeat_every }

pub view Guide(on.close) {
  <Dialog class="guide" aria-labelledby="guide-title" on.close={on.close()}>
    <header>
      <h2 id="guide-title">"Why the numbers change"</h2>
      <button class="primary" on.click={on.close()}>"Got it"</button>
    </header>
    <p>
      "A sale belongs to the minute when it happened, but it can arrive much later, or twice. "
      "A pipeline can never be sure that it has them all, so it has to choose when to report."
    </p>
    <dl class="terms">
      <dt>"Watermark"</dt>
      <dd>
        "The time up to which the pipeline believes that everything has arrived. It's the slowest "
        "store's newest timestamp, less the wait for stragglers, and it never moves backward."
      </dd>
      <dt>"Final"</dt>
      <dd>"A minute's total is provisional until the watermark reaches the end of that minute."</dd>
      <dt>"Silent"</dt>
      <dd>
        "A connected store sends a heartbeat every {heartbeat_every} seconds, drawn as a blue tick. "
        "One that stops holds the watermark, since it may have sales that nobody has seen."
      </dd>
      <dt>"Idle"</dt>
      <dd>
        "After a long enough silence, the pipeline goes on without a store until it's next heard."
      </dd>
      <dt>"Correction"</dt>
      <dd>
        "A sale that arrives after its minute is final still counts, and the change is listed."
      </dd>
      <dt>"Duplicate"</dt>
      <dd>"Each sale has an id, so a second copy is recognized and dropped."</dd>
      <dt>"Error"</dt>
      <dd>
        "In the chart, how far a setting's final totals fell short when it first reported them, as "
        "a share of what the tills took in those minutes. That counts corrections, and sales still "
        "to come from a store or its line. A real pipeline would learn the part still to come only "
        "later."
      </dd>
      <dt>"As read"</dt>
      <dd>
        "In the analyst's report, what the pipeline had at the second when she read it, provisional "
        "minutes included. An hour, or the day, is Final when all its minutes are."
      </dd>
      <dt>"Warning"</dt>
      <dd>
        "A final minute lacks a store while that store's newest timestamp is earlier than the "
        "minute's end, even if it's back and uploading. A straggler can still correct a row that "
        "has no warning."
      </dd>
      <dt>"Account"</dt>
      <dd>
        "Pick a row of the report to see what has arrived since it was read: corrections to minutes "
        "that were final, sales already made in minutes that were provisional, and sales made "
        "since. Copy it as a reply to the analyst."
      </dd>
      <dt>"By hand"</dt>
      <dd>
        "Pick a minute that has ended, and press “Call it final now” to skip what's left of the "
        "wait, just once. In the next second it and any earlier provisional minutes become final, "
        "and what arrives for them afterward is a correction. It can't skip a store that holds the "
        "watermark, or be used when every store is idle. The chart counts it only in “What really "
        "happened”."
      </dd>
    </dl>
    <shortcuts.Sheet class="keys" commands={commands.all()}/>
  </Dialog>
}
