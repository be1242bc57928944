// The last few minutes, laid out by when each sale happened.
import ../rules/sales { Store }
import ../sim/day { Day }
import ./bars { Bars }
import ./lane { Lane }
import ./legend { Legend }
import ./store_switch { StoreSwitch }
import ./track { Flags, Frame }

// A minute needs about 65 pixels for its total.
table minutes_shown(window_width: Int) -> Int {
  0..=559    => 5
  560..=1099 => 8
  else       => 12
}

pub view Timeline(day: Day) {
  var window_width = Window.size().0
  live frame = Frame {
    now: day.now(),
    watermark: day.pipeline.watermark.time,
    span: 60 * minutes_shown(@window_width),
  }

  task follow_window {
    loop {
      await Window.wait_for(["resize"])
      @window_width = Window.size().0
    }
  }

  <div class="timeline">
    <div>
      <Flags frame={@frame}/>
      <Bars day={day} frame={@frame}/>
    </div>
    <Legend/>
    for store in Store.all {
      <div class="store-row">
        <StoreSwitch day={day} store={store}/>
        <Lane day={day} store={store} frame={@frame}/>
      </div>
    }
  </div>
}
