// A route's earlier loads: which they are, how they were stamped, and their average.
import ./amounts { Share, whole_share }
import ./book { Book }
import ./findings { weight_found }
import ./grading { Grade }
import ./materials { Material }
import ./ticket { Ticket }

// The newest comes first.
pub fn earlier_loads(ticket: Ticket, book: Book) -> List<Ticket> {
  // A route's record has only loads that it really brought, unless this one is made up too.
  claim every load in result {
    book.tickets.has(load)
      and load.heading.route == ticket.heading.route
      and not load.is_void
      and (ticket.is_example or not load.is_example)
  }

  // It has every real load that came before a real one, and none that came after.
  claim every load in book.tickets {
    if load.heading.route == ticket.heading.route
        and not (load.is_void or load.is_example or ticket.is_example) {
      result.has(load) == (load.number < ticket.number)
    }
  }

  book.tickets
    .filter(
      other => other.heading.route == ticket.heading.route
        and other.number < ticket.number
        and not other.is_void
        and other.is_example == ticket.is_example
    )
    .reversed()
}

pub fn track_record(loads: [Ticket]) -> Text {
  if loads.is_empty() { return "This is the route's first load." }
  var parts = List<Text>()
  for grade in Grade.all {
    count = loads.count(load => load.stamp() == grade)
    if count > 0 { parts.push("{count} {grade.past}") }
  }

  uncalled = loads.count(load => load.stamp() is none)
  if uncalled > 0 { parts.push("{uncalled} not called") }
  "{loads.size.with_noun("earlier load", "earlier loads")}: {parts.join(", ")}."
}

// A load with no stamp may hardly have been sorted, so it says nothing of its route yet.
fn stamped_loads(loads: [Ticket]) -> List<Ticket> { loads.filter(it => it.stamp() is not none) }

pub fn average_caption(loads: [Ticket]) -> Text {
  count = stamped_loads(loads).size
  if count == 0 { return "No average yet" }
  "Average of {count.with_noun("stamped load", "stamped loads")}"
}

pub fn average_share(loads: [Ticket], material: Material) -> Share? {
  spec stamped = loads.filter(load => load.stamp() is not none)
  spec all_found = stamped.sum(load => Int(weight_found(load, material)))
  spec all_sampled = stamped.sum(load => Int(load.heading.sample))
  claim (result is none) == stamped.is_empty()
  claim if result is some(share) {
    (share - 1) * all_sampled < all_found * 1000 <= share * all_sampled
  }

  counted = stamped_loads(loads)
  if counted.is_empty() { return none }
  found = counted.sum(load => Int(weight_found(load, material)))
  (found * whole_share).ceil_div(counted.sum(load => Int(load.heading.sample)))
}

// However many loads with no stamp a route has, and whatever is on them, its average is the same.
pub proof fn only_stamps_move_average(loads: [Ticket], others: [Ticket], material: Material) {
  require loads.filter(it => it.stamp() is not none) == others.filter(it => it.stamp() is not none)
  claim average_share(loads, material) == average_share(others, material)
}
