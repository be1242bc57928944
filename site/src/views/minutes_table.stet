// Every minute of the day, with what was first reported and what it is now.
import fields
import extra/data_table { Query, column }
import ../report/format
import ../report/minutes { Minute, MinuteState }
import ../session
import ../sim/day { Day }
import ./table_panel { TablePanel }

data Row { number: Size, name: Text, state: MinuteState, first: Int?, added: Int, total: Int }
Row is fields.Fields

fn row_for(minute: Minute) -> Row {
  Row {
    number: minute.number,
    name: format.minute_name(minute.number),
    state: minute.state(),
    first: minute.first?.cents,
    added: minute.corrected_cents(),
    total: minute.cents,
  }
}

table tone(state: MinuteState) -> Literal {
  :provisional => "muted"
  :final       => "success"
  :corrected   => "warning"
}

pub view MinutesTable(day: Day) {
  var query = Query { page_size: 10 }
  live columns = [
    column("name", "Minute"),
    column("state", "State", cell_class: "card-top"),
    column("first", "First final", searchable: false),
    column("added", "Added", searchable: false),
    column("total", "Total now", searchable: false),
  ]
  live rows = minutes.so_far(day).map(row_for)
  live table = data_table.table(
    @rows,
    row => row.name,
    @columns,
    @query,
    default_sort: "-name",
    on.query: @query = value,
  )

  <TablePanel id="totals" title="Minute totals" search="Minute or state" table={@table}>
    view cell(row, field) {
      match field {
        "name" => <button class="link" on.click={session.inspect(row.number)}>{row.name}</button>
        "state" => <span class="badge {tone(row.state)}">{row.state.label}</span>
        "first" => if row.first is some(cents) { {format.dollars(cents)} } else { "–" }
        "added" => if row.added > 0 {
          <span class="gain">"+{format.dollars(row.added)}"</span>
        } else {
          "–"
        }
        else => <b>{format.dollars(row.total)}</b>
      }
    }
  </TablePanel>
}
