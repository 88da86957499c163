// Which contaminants a ticket has turned up.
import ./amounts { Share, Weight, share_of }
import ./grading { Tally }
import ./lines { Line, count_line, left_after }
import ./materials { Material }
import ./ticket { Ticket }

pub data Finding { key material: Material, weight: Weight }

spec fn weighed_as(material: Material, line: Line) -> Int {
  weighing = line.current else return 0
  if weighing.material == material { weighing.gross - weighing.tare } else { 0 }
}

spec fn counted_as(material: Material, sample: Weight, lines: [Line]) -> Int {
  last = lines.last() else return 0
  earlier = lines[..lines.size - 1]
  counted_as(material, sample, earlier)
    + min(weighed_as(material, last), left_after(sample, earlier))
}

// This goes by what the lines count for, so it leaves out whatever is over the sample.
pub fn weight_found(ticket: Ticket, material: Material) -> Weight {
  claim result == counted_as(material, ticket.heading.sample, ticket.lines)
  claim never panics

  sample = ticket.heading.sample
  var total = 0, tally = Tally.untouched(sample)
  for at, line in ticket.lines {
    invariant tally.unsorted == left_after(sample, ticket.lines[..at])
    invariant 0 <= total <= sample - tally.unsorted
      and total == counted_as(material, sample, ticket.lines[..at])

    counted = count_line(edit tally, line)
    if line.current?.material == material { total += counted }
  }

  total
}

// This is a share of the whole sample, so more may turn up while any is unsorted.
pub fn share_found(ticket: Ticket, material: Material) -> Share {
  share_of(weight_found(ticket, material), ticket.heading.sample)
}

// The heaviest comes first.
pub fn contaminants(ticket: Ticket) -> List<Finding> {
  claim every found in result {
    found.material.is_contaminant and 0 < found.weight == weight_found(ticket, found.material)
  }

  claim every material in Material.all { result.count(found => found.material == material) <= 1 }
  claim every at in 1..result.size { result[at - 1].weight >= result[at].weight }
  claim every material in Material.all {
    if material.is_contaminant and weight_found(ticket, material) > 0 {
      result.has(Finding { material, weight: weight_found(ticket, material) })
    }
  }

  Material.all
    .map(material => Finding { material, weight: weight_found(ticket, material) })
    .filter(found => found.material.is_contaminant and found.weight > 0)
    .sorted_by(found => -found.weight)
}
