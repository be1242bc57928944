// What generated tests do to a day.
import ../rules/sales { Store }
import ../rules/watermark { Policy }
import ./day { Day }
import ./link { Percent }

pub type Tens = Int where 0 <= it <= 12

pub type Meddling =
  | pass(Tens)
  | disconnect(Store)
  | reconnect(Store)
  | duplicate(Percent)
  | resend
  | jam
  | set_policy(wait: Tens, idle_after: Tens)
  | call_final(Tens)

pub fn meddle(edit day: Day, meddling: Meddling) {
  match meddling {
    :pass(tens) => day.run(10 * tens)
    :disconnect(store) => day.set_connection(store, :offline)
    :reconnect(store) => day.set_connection(store, :online)
    :duplicate(percent) => day.duplicate_percent = percent
    :resend => day.resend_recent()
    :jam => day.jam(60)
    :set_policy(wait, idle_after) => day.policy = Policy {
      wait: 10 * wait,
      idle_after: 20 + 10 * idle_after,
    }
    // One of the three oldest provisional minutes, since a later one can seldom be called.
    :call_final(choice) => day.call_final(day.pipeline.ledger.finals.size + choice % 3)
  }
}
