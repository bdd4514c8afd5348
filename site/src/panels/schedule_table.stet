// The table that has a schedule's rows, in the side panel or on the sheet.
import fields
import extra/data_table { Column }
import ../rules/grid
import ../rules/schedule { Row }

pub view ScheduleTable<T: Row + fields.Fields + Owned + Copy>(
  rows: List<T>,
  columns: [Column],
  is_sortable: Bool = false,
  label: Str,
  empty: Str,
  cell: view(T, Text),
  ...div,
) {
  // No floor has more rooms or doors than squares, so one page has them all.
  var query = data_table.Query { page_size: grid.square_count }
  live headed = columns.map(column => Column { ..column, sortable: is_sortable })
  live table =
    data_table.table(rows, row => "{row.id()}", @headed, @query, on.query: @query = value)

  <data_table.Table
    table={@table}
    label={label}
    empty={empty}
    cards={false}
    cell={cell}
    class="schedule"
    ...
  />
}
