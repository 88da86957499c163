// A table of loads: its rows, and a page of them at a time.
import fields
import ./amounts { Share, percent }
import ./findings { contaminants }
import ./grading { Grade }
import ./ticket { Ticket }

pub data LoadRow {
  number: Int,
  opened: Moment,
  route: Int,
  truck: Int,
  best: Share,
  worst: Share,
  range: Text,
  stamp: Grade?,
  is_void: Bool,
  main_contaminant: Text,
}

pub LoadRow is fields.Fields

pub data LoadPage { rows: List<LoadRow>, number: Int, count: Int }

// After the last page, turning goes round to the first.
pub fn page_of(loads: [Ticket], turns: Size, loads_per_page: Size) -> LoadPage {
  require loads_per_page > 0

  count = max(1, loads.size.ceil_div(loads_per_page))
  index = turns % count
  start = index * loads_per_page
  rows = loads[start..min(start + loads_per_page, loads.size)].map(row_for)
  LoadPage { rows, number: index + 1, count }
}

fn row_for(ticket: Ticket) -> LoadRow {
  (best, worst) = (ticket.tally().best(), ticket.tally().worst())
  LoadRow {
    number: ticket.number,
    opened: ticket.opened,
    route: ticket.heading.route,
    truck: ticket.heading.truck,
    best,
    worst,
    range: "{percent(best)}–{percent(worst)}%",
    stamp: ticket.stamp(),
    is_void: ticket.is_void,
    main_contaminant: contaminants(ticket).first()?.material.label else "None",
  }
}
