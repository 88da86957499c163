// Which contaminants a ticket has turned up.
import ./amounts { Share, Weight, share_of }
import ./lines { Line, sorted_weight }
import ./materials { Material }
import ./ticket { Ticket }

pub data Finding { key material: Material, weight: Weight }

fn part_in(line: Line, material: Material) -> Weight {
  if line.current?.material == material { line.net() } else { 0 }
}

spec fn weighed_as(material: Material, line: Line) -> Int {
  weighing = line.current else return 0
  if weighing.material == material { weighing.gross - weighing.tare } else { 0 }
}

pub fn weight_found(ticket: Ticket, material: Material) -> Weight {
  claim result == ticket.lines.sum(line => weighed_as(material, line))
  claim never panics

  var total = 0
  for at, line in ticket.lines {
    invariant 0 <= total <= sorted_weight(ticket.lines[..at])

    total += part_in(line, material)
  }

  total
}

// This is a share of the whole sample, so more may turn up while any is unsorted.
pub fn share_found(ticket: Ticket, material: Material) -> Share {
  share_of(weight_found(ticket, material), ticket.heading.sample)
}

// The heaviest comes first.
pub fn contaminants(ticket: Ticket) -> List<Finding> {
  claim every found in result {
    found.material.is_contaminant and 0 < found.weight == weight_found(ticket, found.material)
  }

  claim every material in Material.all { result.count(found => found.material == material) <= 1 }
  claim every at in 1..result.size { result[at - 1].weight >= result[at].weight }
  claim every material in Material.all {
    if material.is_contaminant and weight_found(ticket, material) > 0 {
      result.has(Finding { material, weight: weight_found(ticket, material) })
    }
  }

  Material.all
    .map(material => Finding { material, weight: weight_found(ticket, material) })
    .filter(found => found.material.is_contaminant and found.weight > 0)
    .sorted_by(found => -found.weight)
}
