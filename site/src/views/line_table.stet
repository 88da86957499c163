import extra/data_table { column }
import ../rules/rows { line_rows }
import ../rules/ticket { Ticket }
import ./gauge { RowGauge }

pub view LineTable(ticket: Ticket) {
  live columns = [
    column("line", "Line", sortable: false),
    column("tub", "Tub", sortable: false),
    column("material", "Material", sortable: false),
    column("gross", "Scale", sortable: false, numeric: true),
    column("tare", "Empty", sortable: false, numeric: true),
    column("net", "Net kg", sortable: false, numeric: true),
    column("range", "Range so far", cell_class: "range-cell", has_data: false),
  ]
  live table = data_table.table(line_rows(ticket), row => row.id, @columns, is_paged: false)

  // She has no hand free to scroll with, so the newest line comes to her.
  task follow_work {
    restart on ticket.lines

    row = @table.records.last() else return
    Window.scroll_into_view("line-{row.id}")
  }

  <data_table.Table
    table={@table}
    label="Lines"
    empty="No tubs have been weighed yet."
    cards={false}
    class="ruled lines"
  >
    view row(index, row) {
      <data_table.TableRow
        table={@table}
        index={index}
        row={row}
        id="line-{row.id}"
        class.contaminant={row.record.is_contaminant}
      >
        view cell(line, field) {
          if field == "range" {
            if line.best is some(best) and line.worst is some(worst) {
              <RowGauge best={best} worst={worst} limits={ticket.limits}/>
            }
          } else if line.is_struck {
            <del>{@table.cell_text(line, field)}</del>
          } else {
            "{@table.cell_text(line, field)}"
          }
        }
      </data_table.TableRow>
    }
  </data_table.Table>
}
