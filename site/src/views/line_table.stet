import extra/data_table { column }
import ../rules/rows { LineRow, line_rows }
import ../rules/ticket { Ticket }

pub view LineTable(ticket: Ticket) {
  live columns = [
    column("line", "Line", sortable: false),
    column("tub", "Tub", sortable: false),
    column("material", "Material", sortable: false),
    column("gross", "Scale", sortable: false, numeric: true),
    column("tare", "Empty", sortable: false, numeric: true),
    column("net", "Net kg", sortable: false, numeric: true),
  ]
  live table = data_table.table(line_rows(ticket), row => row.id, @columns, is_paged: false)

  <data_table.Table
    table={@table}
    label="Lines"
    empty="No tubs have been weighed yet."
    cards={false}
    class="ruled lines"
  >
    view row(index, row) {
      <data_table.TableRow
        table={@table}
        index={index}
        row={row}
        cell={LineCell}
        class.struck={row.record.is_struck}
        class.contaminant={row.record.is_contaminant}
      />
    }
  </data_table.Table>
}

view LineCell(row: LineRow, field: Text) {
  text = match field {
    "line" => "{row.line}"
    "tub" => "{row.tub}"
    "material" => row.material
    "gross" => row.gross
    "tare" => row.tare
    else => row.net
  }

  if row.is_struck { <del>{text}</del> } else { {text} }
}
