// What someone who kept looking at one minute's total would have seen.
import ../report/format
import ../report/growth { Growth }
import ../rules/ledger { Final }

pub view GrowthChart(growth: Growth, first: Final?) {
  <figure class="growth">
    // The colors are plain rectangles, which show only under the total's line.
    <svg viewBox="0 0 100 100" preserveAspectRatio="none" aria-hidden="true">
      <clipPath id="under-total"><polygon points={growth.outline()}/></clipPath>
      <g>
        <rect class="before-final" width="100" height="100"/>
        if first is some(final) {
          <rect class="added" x={growth.x(final.at)} width="100" height={growth.y(final.cents)}/>
          <rect
            class="reported"
            x={growth.x(final.at)}
            y={growth.y(final.cents)}
            width="100"
            height="100"
          />
        }
      </g>
    </svg>
    <figcaption>
      <span>{format.clock(growth.start)}</span>
      <span>"The total, as its sales arrived"</span>
      <span>{format.clock(growth.end)}</span>
    </figcaption>
  </figure>
}
