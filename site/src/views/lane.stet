// A store's row of the timeline: a dot for each sale, and its line to the pipeline.
import ../report/fates { describe_sale }
import ../rules/sales { Sale, Store }
import ../session
import ../sim/day { Day }
import ../sim/link { Link, Packet }
import ../sim/receipts { Receipt }
import ./track { Frame, Track, percent_of }

pub view Lane(day: Day, store: Store, frame: Frame) {
  live source = day.pipeline.watermark.source(store)
  live receipts =
    day.receipts_between(frame.start(), frame.now + 1).filter(it => it.sale.store == store)

  <div class="lane lane-{store.name}" aria-hidden="true">
    <Track frame={frame} class="sales">
      for minute in max(frame.start(), 0) / 60..=frame.now / 60 {
        <i class="minute-line" style.left="{percent_of(60 * minute, frame.span)}%"></i>
      }
      <i
        class="unheard"
        class.is-idle={@source.is_idle}
        style.left="{percent_of(@source.latest, frame.span)}%"
        style.width="{percent_of(frame.now - @source.latest, frame.span)}%"
      ></i>
      for receipt in @receipts key receipt.sale.id { <Dot receipt={receipt} span={frame.span}/> }
    </Track>
    <Wire
      link={day.link(store)}
      is_day_over={day.is_over()}
      style.width="{percent_of(frame.lead(), frame.span)}%"
    />
  </div>
}

view Dot(receipt: Receipt, span: Int) {
  <i
    class="dot {receipt.fate.name}"
    class.copied={receipt.copies_dropped > 0}
    style.left="{percent_of(receipt.sale.at, span)}%"
    // The height means nothing. It keeps sales that are close in time from hiding each other.
    style.top="{22 + receipt.sale.cents % 57}%"
    data-tip={describe_sale(receipt)}
  ></i>
}

// Messages travel from the store on the right to the pipeline on the left. The clock stops without
// waiting for the last heartbeats and copies, so those aren't drawn.
view Wire(link: Link, is_day_over: Bool, ...div) {
  <div class="wire" class.is-cut={not link.is_online()} ...>
    if not is_day_over {
      for packet in link.packets {
        <i
          class="packet"
          class.heartbeat={packet.message is :heartbeat(_, _)}
          class.copy={packet.is_copy}
          style.right="{percent_traveled(packet, session.smooth_now)}%"
        ></i>
      }
    }
  </div>
}

fn percent_traveled(packet: Packet, now: F64) -> F64 {
  100.0 * (now - F64(packet.sent_at)) / F64(packet.due_at - packet.sent_at)
}
