// The switch that disconnects a store, with what the pipeline makes of that store.
import ../report/format
import ../report/standing { Standing, standing_of }
import ../rules/sales { Store }
import ../session
import ../sim/day { Day }
import ../sim/link { Link }

pub view StoreSwitch(day: Day, store: Store) {
  live is_online = day.link(store).is_online()

  <label class="store store-{store.name}" class.is-offline={not @is_online}>
    <input
      type="checkbox"
      role="switch"
      aria-label="{store.label} connected"
      checked={@is_online}
      disabled={not day.is_open()}
      on.change={session.set_connected(store, checked)}
    />
    <strong>{store.label}</strong>
    <Badge standing={standing_of(store, day.pipeline.watermark, day.policy)}/>
    <small>{describe(day.link(store))}</small>
  </label>
}

view Badge(standing: Standing) {
  match standing {
    :live => <span class="badge success">"Live"</span>
    :behind => <span class="badge warning">"Behind"</span>
    :silent(seconds, _) => <span class="badge warning">"Silent {seconds} s"</span>
    :idle => <span class="badge">"Idle"</span>
  }
}

fn describe(link: Link) -> Text {
  queued = link.backlog.size.with_noun("sale", "sales")
  match link.connection {
    :online => if link.backlog.is_empty() { "Connected" } else { "Uploading {queued}" }
    :offline => "Offline, {queued} held"
    :offline_until(end) => "Back at {format.clock(end)}, {link.backlog.size} held"
  }
}
