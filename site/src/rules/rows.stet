// A ticket's lines as they're listed: one row for each thing that a line has ever said.
import fields
import ./amounts { Share, kilos }
import ./lines { Weighing }
import ./ticket { Ticket }

// `best` and `worst` are the range as it stood after this line. A struck row has none.
pub data LineRow {
  id: Text,
  line: Int,
  tub: Int,
  material: Text,
  gross: Text,
  tare: Text,
  net: Text,
  is_contaminant: Bool,
  is_struck: Bool = false,
  best: Share? = none,
  worst: Share? = none,
}

pub LineRow is fields.Fields

pub fn line_rows(ticket: Ticket) -> List<LineRow> {
  var rows = List<LineRow>()
  for at, line in ticket.lines {
    for version, weighing in line.struck {
      rows.push(LineRow { ..row_for(at + 1, version, weighing), is_struck: true })
    }

    weighing = line.current else continue
    so_far = ticket.tally_after(at + 1)
    row = row_for(at + 1, line.struck.size, weighing)
    rows.push(LineRow { ..row, best: so_far.best(), worst: so_far.worst() })
  }

  rows
}

fn row_for(line: Int, version: Int, weighing: Weighing) -> LineRow {
  LineRow {
    id: "{line}-{version}",
    line,
    tub: weighing.tub,
    material: weighing.material.label,
    gross: kilos(weighing.gross),
    tare: kilos(weighing.tare),
    net: kilos(weighing.net()),
    is_contaminant: weighing.material.is_contaminant,
  }
}
