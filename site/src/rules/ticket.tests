import ./materials { Material }

const limits = Limits { accept: 100, downgrade: 200 }
const heading = Heading { route: 14, truck: 207, sample: 6000 }

fn tub_of(material: Material, net: Weight) -> Weighing {
  Weighing { tub: 1, material, gross: net + 120, tare: 120 }
}

fn ticket_with(tubs: [Weighing]) -> Ticket {
  var ticket = Ticket(1, Clock.now(), heading, limits, 10)
  for tub in tubs { ticket.add(tub) }
  ticket
}

test "each tub moves its net weight out of the pile" {
  ticket = ticket_with([tub_of(:paper, 2000), tub_of(:film, 150), tub_of(:glass, 500)])
  expect ticket.tally() == Tally { sample: 6000, clean: 2500, dirty: 150, unsorted: 3350 }
}

test "a tub may take all of the pile and the allowance, and not ten grams more" {
  var ticket = ticket_with([tub_of(:paper, 2000)])
  expect ticket.add(tub_of(:cans, 4061)) fails Refusal.too_far_over(61, 60)
  ticket.add(tub_of(:cans, 4060))
  expect ticket.tally().unsorted == 0 and ticket.over() == 60
}

test "the driver is released once, and only on a stamp" {
  var ticket = ticket_with([tub_of(:food, 1200)])
  expect ticket.release_driver(Clock.now()) fails Refusal.not_stamped
  ticket.add(tub_of(:film, 1))
  ticket.release_driver(Clock.now())
  expect ticket.release?.grade == :reject and not ticket.is_waiting()
  expect ticket.release_driver(Clock.now()) fails Refusal.already_released
}

test "a saved ticket that doesn't add up isn't read" {
  saved = json.encode(ticket_with([tub_of(:paper, 2000)]))
  expect json.try_decode<Ticket>(saved) is not none
  expect json.try_decode<Ticket>(saved.replace("6000", "1981")) is not none
  expect json.try_decode<Ticket>(saved.replace("6000", "1980")) is none
}

test "a correction may use the weight that its line gives back" {
  var ticket = ticket_with([tub_of(:paper, 2000), tub_of(:cans, 3000)])
  expect ticket.correct(0, tub_of(:paper, 3061)) fails Refusal.too_far_over(61, 60)
  ticket.correct(0, tub_of(:paper, 3060))
  expect ticket.lines[0] == Line { current: tub_of(:paper, 3060), struck: [tub_of(:paper, 2000)] }
}

test "a correction that changes nothing strikes nothing" {
  var ticket = ticket_with([tub_of(:paper, 2000)])
  ticket.correct(0, tub_of(:paper, 2000))
  ticket.correct_heading(heading)
  ticket.change_limits(limits)
  ticket.change_allowance(10)
  expect ticket == ticket_with([tub_of(:paper, 2000)])
}

test "a release outlasts a correction only if its stamp does" {
  var ticket = ticket_with([tub_of(:food, 1500)])
  ticket.release_driver(Clock.now())
  ticket.correct(0, tub_of(:food, 1201))
  expect ticket.release is not none and ticket.withdrawn.is_empty()
  ticket.correct(0, tub_of(:food, 1200))
  expect ticket.stamp() is none and ticket.is_waiting()
  expect ticket.withdrawn == [Withdrawal { grade: :reject, released_at: Clock.now() }]
}

test "a correction can swap one stamp for another" {
  var ticket = ticket_with([tub_of(:paper, 5500)])
  ticket.correct(0, tub_of(:film, 5500))
  expect ticket.stamp() == :reject and ticket.withdrawn.map(it => it.grade) == [Grade.accept]
}

test "a heavier sample reopens the result, and one too light for its tubs is refused" {
  var ticket = ticket_with([tub_of(:paper, 5500)])
  expect ticket.correct_heading(Heading { ..heading, sample: 5445 }) fails Refusal.too_far_over(
    55,
    54,
  )
  ticket.correct_heading(Heading { ..heading, sample: 7000 })
  expect ticket.stamp() is none and ticket.struck_headings == [heading]
}

test "a void ticket takes nothing until it's brought back" {
  var ticket = ticket_with([tub_of(:paper, 5500)])
  ticket.make_void()
  expect ticket.add(tub_of(:cans, 1)) fails Refusal.void
  expect ticket.correct(0, none) fails Refusal.void
  expect ticket.release_driver(Clock.now()) fails Refusal.void
  expect ticket.correct_heading(heading) fails Refusal.void
  ticket.bring_back(heading, limits, 10)
  expect ticket.stamp() == :accept
}

// It's 0.60 kg short, and could be accepted or downgraded until it's closed out.
fn closed_ticket() -> Ticket {
  var ticket = ticket_with([tub_of(:film, 580), tub_of(:paper, 5360)])
  ticket.close_out()
  ticket
}

const first_loss = Loss { weight: 60, after_line: 2 }

test "closing out writes off what's unsorted, up to the allowance" {
  var ticket = ticket_with([tub_of(:film, 580), tub_of(:paper, 5359)])
  expect ticket.close_out() fails Refusal.too_far_short(61, 60)
  ticket.add(tub_of(:cans, 1))
  expect ticket.stamp() is none
  ticket.close_out()
  expect ticket.tally() == Tally { sample: 6000, clean: 5360, dirty: 580, lost: 60, unsorted: 0 }
  expect ticket.stamp() == :accept and ticket.is_waiting()
  expect ticket.add(tub_of(:cans, 1)) fails Refusal.closed
}

test "a sample that's used up has nothing to close out" {
  var ticket = ticket_with([tub_of(:paper, each(6000, 6001))])
  expect ticket.close_out() fails Refusal.nothing_unsorted
}

test "a void ticket is neither reopened nor closed out" {
  var ticket = closed_ticket()
  ticket.make_void()
  expect ticket.reopen() fails Refusal.void
  ticket.bring_back(Heading { ..heading, sample: 5999 }, limits, 10)
  expect ticket.loss is none and ticket.struck_losses == [first_loss]
  ticket.make_void()
  expect ticket.close_out() fails Refusal.void
}

test "a release outlasts closing out and reopening, if its stamp didn't depend on them" {
  var ticket = ticket_with([tub_of(:paper, 5990)])
  ticket.release_driver(Clock.now())
  ticket.close_out()
  ticket.reopen()
  expect ticket.tally().unsorted == 10
    and ticket.struck_losses == [Loss { weight: 10, after_line: 1 }]
  expect ticket.release is not none and ticket.withdrawn.is_empty()
}

test "a correction that reopens a ticket withdraws its stamp only if the result differs" {
  (paper, stays) = each((5410, true), (5359, false))
  var ticket = closed_ticket()
  ticket.release_driver(Clock.now())
  ticket.correct(1, tub_of(:paper, paper))
  expect ticket.loss is none and ticket.struck_losses == [first_loss]
  expect ticket.withdrawn.is_empty() == stays and ticket.is_waiting() != stays
}

test "a correction that keeps the net weight leaves the ticket closed, even if it moves the stamp" {
  var ticket = closed_ticket()
  ticket.correct(1, Weighing { tub: 2, material: :food, gross: 5400, tare: 40 })
  expect ticket.loss == first_loss and ticket.stamp() == :reject and ticket.withdrawn.size == 1
}

test "a saved loss that's over the allowance, or isn't what the tubs are short by, isn't read" {
  saved = json.encode(closed_ticket())
  expect json.try_decode<Ticket>(saved) == closed_ticket()
  (right, wrong) = each((`"allowance":10`, `"allowance":9`), (`"weight":60`, `"weight":59`))
  expect json.try_decode<Ticket>(saved.replace(right, wrong)) is none
}

test "each percentage that a ticket has had is kept, in order, and the latest decides what fits" {
  var ticket = ticket_with([tub_of(:paper, 2000)])
  for allowance in [20, 10, 10, 15] { ticket.change_allowance(allowance) }
  expect ticket.struck_allowances == [10, 20, 10]
  expect ticket.add(tub_of(:cans, 4091)) fails Refusal.too_far_over(91, 90)
}

test "a ticket is within an allowance that covers what's over or lost, whatever is unsorted" {
  for ticket in [closed_ticket(), ticket_with([tub_of(:paper, 6060)])] {
    expect ticket.is_within(10) and not ticket.is_within(9)
  }

  expect ticket_with([tub_of(:paper, each(5940, 6000))]).is_within(0)
}
