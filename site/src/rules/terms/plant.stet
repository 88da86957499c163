// Terms for which tickets get the plant's limits and allowance.
import ../allowance { Allowance }
import ../book { Book }
import ../grading { Limits }
import ../lines { net_weight }
import ../ticket { Heading, Ticket, changes_only_allowance, has_same_losses, keeps_record }

// The ticket stands, and its driver has never been released, even on a stamp that's now withdrawn.
pub spec fn follows_plant(ticket: Ticket) -> Bool {
  not ticket.is_void
    and ticket.release is none
    and every withdrawal in ticket.withdrawn { withdrawal.released_at is none }
}

// The tubs are over the sample, or were closed out short of it, by more than this share of it.
pub spec fn has_used_more(ticket: Ticket, allowance: Allowance) -> Bool {
  over = net_weight(ticket.lines) - ticket.heading.sample
  used = if ticket.loss is none { over } else { -over }
  used * 1000 > ticket.heading.sample * allowance
}

// What a corrected heading is judged by. A void ticket gets the plant's allowance, unless its
// driver has been released, or it comes back with a sample on which it has already used more.
pub spec fn allowance_due(ticket: Ticket, heading: Heading, plant: Allowance) -> Allowance {
  was_released = any withdrawal in ticket.withdrawn { withdrawal.released_at is not none }
  clashes = heading.sample == ticket.heading.sample and has_used_more(ticket, plant)
  if not ticket.is_void or was_released or clashes { ticket.allowance } else { plant }
}

// Tickets that follow the plant get the new limits. Any other keeps those that it was judged by.
pub spec fn applies_limits(limits: Limits, book: Book, changed: [Ticket]) -> Bool {
  due = book.tickets.filter(it => follows_plant(it))
  changed.size == due.size and every at, after in changed {
    keeps_record(due[at], after)
      and after.limits == limits
      and after.allowance == due[at].allowance
      and after.lines == due[at].lines
      and after.heading == due[at].heading
      and has_same_losses(due[at], after)
  }
}

// Tickets that follow the plant get the new allowance, unless they have it or have used more.
pub spec fn applies_allowance(allowance: Allowance, book: Book, changed: [Ticket]) -> Bool {
  due = book.tickets.filter(it => is_due(it, allowance))
  changed.size == due.size
    and every at, after in changed { changes_only_allowance(due[at], after, allowance) }
}

spec fn is_due(ticket: Ticket, allowance: Allowance) -> Bool {
  follows_plant(ticket) and ticket.allowance != allowance and not has_used_more(ticket, allowance)
}
