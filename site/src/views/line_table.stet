import extra/data_table { column }
import ../rules/grading { Limits }
import ../rules/rows { LineRow, ticket_rows }
import ../rules/ticket { Ticket }
import ./gauge { RowGauge }

pub view LineTable(ticket: Ticket, marked_line: Int?) {
  live columns = [
    column("line", "Line", sortable: false),
    column("tub", "Tub", sortable: false),
    column("material", "Material", sortable: false),
    column("gross", "Scale", sortable: false, numeric: true),
    column("tare", "Empty", sortable: false, numeric: true),
    column("net", "Net kg", sortable: false, numeric: true),
    column("counted", "Counts", sortable: false, hidden: ticket.over() == 0, numeric: true),
    column("range", "Range so far", cell_class: "range-cell", has_data: false),
  ]
  live table = data_table.table(ticket_rows(ticket), row => row.id, @columns, is_paged: false)

  // She has no hand free to scroll with, so the line that she's working on comes to her.
  task follow_work {
    restart on ticket.lines, ticket.loss, marked_line

    rows = @table.records
    row = rows.last_where(it => is_marked(it, marked_line)) else (rows.last() else return)
    Window.scroll_into_view("line-{row.id}")
  }

  <data_table.Table
    table={@table}
    label="Lines"
    empty="No tubs have been weighed yet."
    cards={false}
    class="ruled lines"
  >
    // The usual body draws only the rows in view, which would leave nothing to scroll to.
    view body() {
      for index in 0..@table.records.size {
        row = @table.row_at(index) else continue
        <data_table.TableRow
          table={@table}
          index={index}
          row={row}
          id="line-{row.id}"
          class.contaminant={row.record.is_contaminant}
          class.marked={is_marked(row.record, marked_line)}
        >
          view cell(line, field) {
            <LineCell
              line={line}
              field={field}
              text={@table.cell_text(line, field)}
              limits={ticket.limits}
            />
          }
        </data_table.TableRow>
      }
    }
  </data_table.Table>
}

fn is_marked(row: LineRow, marked_line: Int?) -> Bool {
  row.line is not none and row.line == marked_line
}

view LineCell(line: LineRow, field: Str, text: Str, limits: Limits) {
  if field == "range" {
    (some(best), some(worst)) = (line.best, line.worst) else return
    <RowGauge best={best} worst={worst} limits={limits}/>
  } else if line.is_struck and not text.is_empty() {
    <del>{text}</del>
  } else {
    "{text}"
  }
}
