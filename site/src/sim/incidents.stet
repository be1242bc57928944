// Trouble that can be caused with one click, and that ends by itself.
import ../rules/sales { Store }
import ./day { Day }
import ./link { heartbeat_every, shortest_trip }

const jam_seconds = 120

// A straggler can put off a store's idleness by nearly three minutes, so this is more than that.
const long_outage_overrun = 180

pub table Incident | label: Str     | explanation: Str {
  short_outage     | "Short outage" | "A store drops out, and is back before it's declared idle. Totals are delayed, but include its sales."
  long_outage      | "Long outage"  | "A store drops out until after it's declared idle. If another store is still heard, totals go final without it, and anything that it sold in those minutes returns as corrections."
  retry_storm      | "Retry storm"  | "Every connected store sends its last two minutes of sales again. None of them counts twice."
  network_jam      | "Network jam"  | "For two minutes, most sales straggle. Those that outlast the wait become corrections."
}

// The store that the next outage hits, which is one that isn't in trouble already. A store that
// has just reconnected is still in trouble until it's heard.
fn next_victim(day: Day) -> Store? {
  Store.all.first_where(store => {
    source = day.pipeline.watermark.source(store)
    not day.link(store).is_blocked()
      and not source.is_idle
      and day.now() - source.heard_at <= heartbeat_every
  })
}

data Outage { store: Store, end: Int }

// It's none if no store is left to hit, or if closing time would cut the outage short.
fn plan_outage(day: Day, incident: Incident) -> Outage? {
  store = try next_victim(day)
  limit = day.policy.idle_after
  idle_at = day.pipeline.watermark.source(store).heard_at + limit
  end = if incident == :short_outage {
    min(day.now() + limit * 2 / 3, idle_at - heartbeat_every - shortest_trip)
  } else {
    day.now() + limit + long_outage_overrun
  }

  if end > 60 * day.minutes { return none }
  Outage { store, end }
}

pub fn can_start(day: Day, incident: Incident) -> Bool {
  if not day.is_open() { return false }

  match incident {
    :short_outage | :long_outage => plan_outage(day, incident) is not none
    :retry_storm => not day.is_resending() and Store.all.any(store => day.link(store).is_online())
    :network_jam => not day.is_jammed()
  }
}

pub fn start(edit day: Day, incident: Incident) {
  // An incident only troubles the lines, so it can't move the watermark or change a report.
  claim identical(day.pipeline, old day.pipeline) and day.policy == old day.policy

  // A short outage leaves its store time to get a heartbeat through before it would be idle.
  claim every store: Store {
    source = day.pipeline.watermark.source(store)
    if incident == :short_outage
        and day.link(store).connection != (old day).link(store).connection {
      day.link(store).connection is :offline_until(end)
        and not source.is_idle
        and end + heartbeat_every + shortest_trip <= source.heard_at + day.policy.idle_after
    }
  }

  if not can_start(day, incident) { return }

  match incident {
    :short_outage | :long_outage => {
      outage = plan_outage(day, incident) else panic("an outage that can start has a plan")
      day.set_connection(outage.store, :offline_until(outage.end))
    }
    :retry_storm => day.resend_recent()
    :network_jam => day.jam(jam_seconds)
  }
}
