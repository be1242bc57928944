// A table in pages, under a title and a search box.
import fields
import extra/data_table
import extra/data_table/pagination { Pagination }

pub view TablePanel<T: fields.Fields + Owned + Copy>(
  title: Str,
  search: Str,
  table: data_table.table<T>,
  cell: view(T, Text),
  ...section,
) {
  <section class="panel" aria-label={title} ...>
    <header>
      <h2>{title}</h2>
      <data_table.Search table={table} label={search}/>
    </header>
    <data_table.Table table={table} label={title} cell={cell}/>
    <Pagination
      page={table.page_number}
      page_count={table.page_count}
      label="Pages of {title}"
      on.change={table.show(table.shown_query.with_page(value))}
    />
  </section>
}
