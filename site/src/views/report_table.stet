// Each hour and the whole day, as the analyst read them and as they are now.
import fields
import extra/data_table { column }
import ../report/format
import ../report/reading { Reading, Row, RowState }
import ../rules/sales { Seconds }
import ../session
import ../sim/day { Day }
import ./warning { Warning }

// The table sorts and searches nothing, so all that it needs of a row is its name and place.
data Listed { name: Text, index: Size }
Listed is fields.Fields

pub view ReportTable(day: Day, read_at: Seconds) {
  live columns = [
    column("name", "Period", sortable: false),
    column("as_read", "As read", numeric: true, has_data: false),
    column("change", "Change", numeric: true, cell_class: "card-top", has_data: false),
    column("now", "Now", numeric: true, has_data: false),
  ]
  live rows = reading.rows(day, read_at)
  live listed =
    List.filled_by(@rows.size, index => Listed { name: @rows[index].period.name(), index })
  live table = data_table.table(@listed, it => it.name, @columns)

  <data_table.Table class="report" table={@table} label="The report, as read and now">
    view cell(listed, field) {
      row = @rows.get(listed.index) else return
      match field {
        "name" => <button
          class="link row-link"
          aria-current={row.period == session.picked}
          on.click={session.pick(row.period)}
        >
          {listed.name}
        </button>
        "as_read" => <Total total={row.as_read}/>
        "now" => <Total total={row.now}/>
        else => if row.change() > 0 { "+{format.dollars(row.change())}" } else { "No change" }
      }
    }
  </data_table.Table>
}

table tone(state: RowState, is_whole: Bool) -> Literal {
  :final | true  => "success"
  :final | false => "warning"
  _      | _     => "muted"
}

view Total(total: Reading) {
  <div class="total">
    <b>{format.dollars(total.cents)}</b>" "
    <span class="badge {tone(total.state, total.gaps.is_empty())}">{total.state.label}</span>
    for gap in total.gaps { " "<Warning>"Without {gap.text()}"</Warning> }
  </div>
}
