// Terms for how a ticket differs after a change, and what it still has to show. This is a
// part of ticket.stet's module, since only that may spell out a Ticket.
part of ticket

// All that a ticket has ever said is still on it, in order, whether it stands or is struck through.
pub spec fn keeps_record(before: Ticket, after: Ticket) -> Bool {
  (after.number, after.opened, after.is_example)
      == (before.number, before.opened, before.is_example)
    and before.withdrawn.is_prefix_of(after.withdrawn)
    and (before.struck_headings + [before.heading]).is_prefix_of(
      after.struck_headings + [after.heading]
    )
    and (before.struck_limits + [before.limits]).is_prefix_of(after.struck_limits + [after.limits])
    and (before.struck_allowances + [before.allowance]).is_prefix_of(
      after.struck_allowances + [after.allowance]
    )
    and void_marks(before) <= void_marks(after)
    and keeps_losses(before, after)
    and before.lines.size <= after.lines.size
    and every at, line in before.lines { keeps_versions(line, after.lines[at]) }
}

spec fn void_marks(ticket: Ticket) -> Int {
  ticket.struck_voids + if ticket.is_void { 1 } else { 0 }
}

spec fn keeps_versions(before: Line, after: Line) -> Bool {
  if before.current is some(was) and after != before {
    (before.struck + [was]).is_prefix_of(after.struck)
  } else {
    before.struck.is_prefix_of(after.struck)
  }
}

spec fn keeps_losses(before: Ticket, after: Ticket) -> Bool {
  if before.loss is some(was) and not has_same_losses(before, after) {
    (before.struck_losses + [was]).is_prefix_of(after.struck_losses)
  } else {
    before.struck_losses.is_prefix_of(after.struck_losses)
  }
}

// A stamp either stays, along with its release, or is listed as withdrawn. It never just vanishes.
spec fn accounts_for_stamp(before: Ticket, after: Ticket) -> Bool {
  if before.stamp() is some(grade) and after.stamp() != grade {
    withdrawal = Withdrawal { grade, released_at: before.release?.at }
    after.release is none and after.withdrawn == before.withdrawn + [withdrawal]
  } else {
    after.release == before.release and after.withdrawn == before.withdrawn
  }
}

pub spec fn has_same_losses(before: Ticket, after: Ticket) -> Bool {
  after.loss == before.loss and after.struck_losses == before.struck_losses
}

// The ticket is open, and any loss that it had is struck through.
pub spec fn is_reopened(before: Ticket, after: Ticket) -> Bool {
  was = before.loss else return has_same_losses(before, after)
  after.loss is none and after.struck_losses == before.struck_losses + [was]
}

pub spec fn reopens_if(is_reweighed: Bool, before: Ticket, after: Ticket) -> Bool {
  if is_reweighed { is_reopened(before, after) } else { has_same_losses(before, after) }
}

// The ticket has this heading, with the old one struck through. A new sample reopens it.
spec fn records_heading(before: Ticket, after: Ticket, heading: Heading) -> Bool {
  after.heading == heading
    and (heading == before.heading
      or after.struck_headings == before.struck_headings + [before.heading])
    and after.lines == before.lines
    and reopens_if(heading.sample != before.heading.sample, before, after)
}

// The ticket has this percentage, and the old one is struck through unless it's the same.
pub spec fn records_allowance(before: Ticket, after: Ticket, allowance: Allowance) -> Bool {
  after.allowance == allowance
    and if allowance == before.allowance {
      after.struck_allowances == before.struck_allowances
    } else {
      after.struck_allowances == before.struck_allowances + [before.allowance]
    }
}

// No line, total or stamp changes with it, and nor does anything else.
pub spec fn changes_only_allowance(before: Ticket, after: Ticket, allowance: Allowance) -> Bool {
  records_allowance(before, after, allowance)
    and identical(after, Ticket { ..before, allowance, struck_allowances: after.struck_allowances })
    and after.tally() == before.tally()
    and after.stamp() == before.stamp()
}

pub spec fn is_judged_alike(before: Ticket, after: Ticket) -> Bool {
  after.heading == before.heading
    and after.limits == before.limits
    and after.allowance == before.allowance
    and after.is_void == before.is_void
}
