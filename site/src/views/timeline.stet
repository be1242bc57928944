// The last few minutes, laid out by when each sale happened.
import ../rules/sales { Store }
import ../sim/day { Day }
import ./bars { Bars }
import ./lane { Lane }
import ./store_switch { StoreSwitch }
import ./track { Flags, Frame }

// A minute needs about 65 pixels for its total.
table minutes_shown(window_width: Int) -> Int {
  0..=559    => 5
  560..=1099 => 8
  else       => 12
}

pub view Timeline(day: Day) {
  var window_width = Window.size().0
  live frame = Frame {
    now: day.now(),
    watermark: day.pipeline.watermark.time,
    span: 60 * minutes_shown(@window_width),
  }

  task follow_window {
    loop {
      await Window.wait_for(["resize"])
      @window_width = Window.size().0
    }
  }

  <div class="timeline">
    <div>
      <Flags frame={@frame}/>
      <Bars day={day} frame={@frame}/>
    </div>
    <Legend/>
    for store in Store.all {
      <div class="store-row">
        <StoreSwitch day={day} store={store}/>
        <Lane day={day} store={store} frame={@frame}/>
      </div>
    }
  </div>
}

view Legend() {
  <div class="legend">
    <ul aria-label="Key to the bars">
      <li><i class="swatch provisional"></i>"Provisional total"</li>
      <li><i class="swatch final"></i>"Total when called final"</li>
      <li><i class="swatch late"></i>"Added by corrections"</li>
      <li><i class="swatch missing"></i>"Sold, but not yet arrived"</li>
    </ul>
    <ul aria-label="Key to the dots">
      <li><i class="dot on-the-way"></i>"A sale on its way"</li>
      <li><i class="dot final"></i>"Counted in time"</li>
      <li><i class="dot late"></i>"Counted as a correction"</li>
      <li><i class="dot final copied"></i>"Its duplicate was dropped"</li>
      <li><i class="traveling sale"></i>"A sale traveling on a line"</li>
      <li><i class="traveling copy"></i>"A copy traveling on a line"</li>
      <li><i class="heartbeat"></i>"A store's heartbeat"</li>
      <li><i class="swatch unheard"></i>"No news from the store"</li>
    </ul>
  </div>
}
