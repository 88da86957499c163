// A ticket's lines as they're listed: one row for each thing that a line has ever said, and
// one for each loss.
import fields
import ./amounts { Share, kilos }
import ./lines { Line, Weighing }
import ./ticket { Count, Loss, Ticket }

// `best` and `worst` are the range as it stood after this line. A struck row has none.
// `counted` is what a standing line counts for, if that's less than its net weight. A loss has no
// line or tub, and its `place` is the number of the line above it.
pub data LineRow {
  id: Text,
  place: Int,
  line: Int?,
  tub: Int?,
  material: Text,
  gross: Text,
  tare: Text,
  net: Text,
  is_contaminant: Bool,
  counted: Text? = none,
  is_struck: Bool = false,
  best: Share? = none,
  worst: Share? = none,
}

pub LineRow is fields.Fields

spec fn shows(row: LineRow, weighing: Weighing) -> Bool {
  row.tub == weighing.tub
    and row.material == weighing.material.label
    and row.gross == kilos(weighing.gross)
    and row.tare == kilos(weighing.tare)
    and row.net == kilos(weighing.gross - weighing.tare)
}

spec fn is_listed(rows: [LineRow], line: Int, weighing: Weighing, is_struck: Bool) -> Bool {
  any row in rows {
    row.line == line and row.is_struck == is_struck and shows(row, weighing)
  }
}

spec fn lists_line(rows: [LineRow], number: Int, line: Line) -> Bool {
  (every wrong in line.struck { is_listed(rows, number, wrong, true) })
    and if line.current is some(weighing) { is_listed(rows, number, weighing, false) } else { true }
}

spec fn lists_loss(rows: [LineRow], loss: Loss, is_struck: Bool) -> Bool {
  any row in rows {
    row.material == "Lost in sorting"
      and row.net == kilos(loss.weight)
      and row.is_struck == is_struck
  }
}

pub fn ticket_rows(ticket: Ticket) -> List<LineRow> {
  // Every reading and every loss has a row, struck through unless it stands.
  claim every at, line in ticket.lines { lists_line(result, at + 1, line) }
  claim every undone in ticket.struck_losses { lists_loss(result, undone, true) }
  claim if ticket.loss is some(loss) { lists_loss(result, loss, false) }
  spec losses = ticket.struck_losses.size + if ticket.loss is none { 0 } else { 1 }
  claim result.size
    == losses
      + ticket.lines.sum(line => line.struck.size + if line.current is none { 0 } else { 1 })

  (line_rows(ticket) + loss_rows(ticket)).sorted_by(row => row.place)
}

fn line_rows(ticket: Ticket) -> List<LineRow> {
  // All that a line has said has a row, struck through unless it stands, and there are no others.
  claim every at, line in ticket.lines { lists_line(result, at + 1, line) }
  claim result.size
    == ticket.lines.sum(line => line.struck.size + if line.current is none { 0 } else { 1 })

  counts = ticket.counts()
  var rows = List<LineRow>()
  for at, line in ticket.lines {
    for version, weighing in line.struck {
      rows.push(LineRow { ..row_for(at + 1, version, weighing), is_struck: true })
    }

    weighing = line.current else continue
    Count { part, so_far } = counts[at]
    row = row_for(at + 1, line.struck.size, weighing)
    counted = part.map(weight => kilos(weight))
    rows.push(LineRow { ..row, counted, best: so_far.best(), worst: so_far.worst() })
  }

  rows
}

fn row_for(line: Int, version: Int, weighing: Weighing) -> LineRow {
  LineRow {
    id: "{line}-{version}",
    place: line,
    line,
    tub: weighing.tub,
    material: weighing.material.label,
    gross: kilos(weighing.gross),
    tare: kilos(weighing.tare),
    net: kilos(weighing.net()),
    is_contaminant: weighing.material.is_contaminant,
  }
}

fn loss_rows(ticket: Ticket) -> List<LineRow> {
  struck = ticket.struck_losses
  var rows =
    List.filled_by(struck.size, at => LineRow { ..loss_row(at, struck[at]), is_struck: true })
  if ticket.loss is some(loss) {
    tally = ticket.tally()
    rows.push(LineRow { ..loss_row(struck.size, loss), best: tally.best(), worst: tally.worst() })
  }

  rows
}

fn loss_row(version: Int, loss: Loss) -> LineRow {
  LineRow {
    id: "lost-{version}",
    place: loss.after_line,
    line: none,
    tub: none,
    material: "Lost in sorting",
    gross: "",
    tare: "",
    net: kilos(loss.weight),
    is_contaminant: false,
  }
}
