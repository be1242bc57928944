// A table that scrolls, under a title and a search box.
import fields
import extra/data_table

pub view TablePanel<T: fields.Fields + Owned + Copy>(
  title: Str,
  search: Str,
  table: data_table.table<T>,
  cell: view(T, Text),
  ...section,
) {
  <section class="panel" aria-label={title} ...>
    <header>
      <h2>{title}</h2>
      <data_table.Search table={table} label={search}/>
    </header>
    <data_table.Table
      table={table}
      label={title}
      cards={false}
      cell={cell}
      style.max-height="22rem"
    />
  </section>
}
