// A minute's sales, one by one. It's the keyboard's way to what the lanes' dots say when hovered.
import ../report/fates { describe_sale }
import ../sim/day { Day }

pub view SalesList(day: Day, minute: Size) {
  live receipts = day.receipts_between(60 * minute, 60 * minute + 60).list()

  <details>
    <summary>"{@receipts.size.with_noun("sale", "sales")} made in this minute"</summary>
    <ul>
      for receipt in @receipts key receipt.sale.id {
        <li>"{receipt.sale.store.label}: {describe_sale(receipt)}"</li>
      }
    </ul>
  </details>
}
