// Every change that has been made to a final total.
import fields
import extra/data_table { Query, column }
import ../report/fates { Cause, cause_of }
import ../report/format
import ../session
import ../sim/day { Day }
import ./table_panel { TablePanel }

data Row {
  serial: Int,
  arrived: Text,
  minute: Size,
  name: Text,
  store: Text,
  cause: Cause,
  before: Int,
  change: Int,
  after: Int,
}

Row is fields.Fields

fn row_for(day: Day, index: Int) -> Row {
  correction = day.pipeline.ledger.corrections[index]
  sale = correction.sale
  Row {
    serial: index + 1,
    arrived: format.clock(correction.at),
    minute: sale.minute(),
    name: format.minute_name(sale.minute()),
    store: sale.store.label,
    cause: cause_of(day.receipts[sale.id]),
    before: correction.before,
    change: correction.after - correction.before,
    after: correction.after,
  }
}

pub view CorrectionsTable(day: Day) {
  var query = Query { page_size: 10 }
  live columns = [
    column("serial", "No.", cell_class: "wide-only", searchable: false),
    column("arrived", "Arrived", sortable: false, cell_class: "wide-only", searchable: false),
    column("name", "Minute", cell_class: "card-top"),
    column("store", "Store"),
    column("cause", "Cause", sortable: false),
    column("before", "Was", sortable: false, searchable: false),
    column("change", "Change", cell_class: "card-top", searchable: false),
    column("after", "Became", sortable: false, searchable: false),
  ]
  live rows = List.filled_by(day.pipeline.ledger.corrections.size, index => row_for(day, index))
  live table = data_table.table(
    @rows,
    row => "{row.serial}",
    @columns,
    @query,
    default_sort: "-serial",
    on.query: @query = value,
  )

  <TablePanel id="corrections" title="Corrections" search="Minute, store or cause" table={@table}>
    view cell(row, field) {
      match field {
        "name" => <button class="link" on.click={session.inspect(row.minute)}>{row.name}</button>
        "cause" => "{row.cause.label}"
        "before" => "{format.dollars(row.before)}"
        "change" => <span class="gain">"+{format.dollars(row.change)}"</span>
        "after" => <b>{format.dollars(row.after)}</b>
        else => "{@table.cell_text(row, field)}"
      }
    }
  </TablePanel>
}
