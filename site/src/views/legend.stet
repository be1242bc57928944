// The key to the timeline's marks.

pub view Legend() {
  <div class="legend">
    <ul aria-label="Key to the bars">
      <li><i class="swatch fill provisional"></i>"Provisional total"</li>
      <li><i class="swatch fill final"></i>"Total when called final"</li>
      <li><i class="swatch fill late"></i>"Added by corrections"</li>
      <li><i class="swatch fill missing"></i>"Sold, but not yet arrived"</li>
    </ul>
    <ul aria-label="Key to the dots">
      <li><i class="dot on_the_way"></i>"A sale on its way"</li>
      <li><i class="dot on_time"></i>"Counted in time"</li>
      <li><i class="dot late"></i>"Counted as a correction"</li>
      <li><i class="dot on_time copied"></i>"Its duplicate was dropped"</li>
      <li><i class="packet with-wire"></i>"A sale traveling on a line"</li>
      <li><i class="packet copy with-wire"></i>"A copy traveling on a line"</li>
      <li><i class="packet heartbeat"></i>"A store's heartbeat"</li>
      <li><i class="swatch unheard"></i>"No news from the store"</li>
    </ul>
  </div>
}
