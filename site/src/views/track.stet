// Every row of the timeline is a track: a strip of event time that slides left under the clock.
import ../session

// The part of the day that's on screen, which is `span` seconds wide.
pub data Frame { now: Int, watermark: Int, span: Int }

// The clock stands this many seconds from the right edge, so that all of the current minute shows.
pub fn Frame.lead(self) -> Int { max(60, @span / 8) }

pub fn Frame.start(self) -> Int { @now + @lead() - @span }

// How much of a track's width this many seconds take, in percent.
pub fn percent_of(seconds: Int, span: Int) -> F64 { 100.0 * F64(seconds) / F64(span) }

// Where a time is on screen, in percent from the left edge.
pub fn Frame.place(self, time: Int, smooth_now: F64) -> F64 {
  100.0 - 100.0 * (smooth_now + F64(@lead() - time)) / F64(@span)
}

// The children are placed by their time since opening, so that only the strip moves in each frame.
pub view Track(frame: Frame, children: view(), ...div) {
  <div class="track" ...>
    <div
      class="waiting"
      style.left="{frame.place(frame.watermark, session.smooth_now)}%"
      style.right="{percent_of(frame.lead(), frame.span)}%"
    ></div>
    <div class="strip" style.translate="{frame.place(0, session.smooth_now)}%">children()</div>
  </div>
}

// Names the two lines that cross the tracks.
pub view Flags(frame: Frame) {
  live watermark_place = frame.place(frame.watermark, session.smooth_now)

  <div class="flags" aria-hidden="true">
    <div class="watermark-flag" style.width="{max(@watermark_place, 0.0)}%">
      <span>
        if @watermark_place < 0.0 { "← Watermark" } else { "Watermark" }
      </span>
    </div>
    <div class="now-flag" style.width="{percent_of(frame.lead(), frame.span)}%">
      <span>"Now"</span>
    </div>
  </div>
}
