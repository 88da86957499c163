import ./materials { Material }

const limits = Limits { accept: 100, downgrade: 200 }
const heading = Heading { route: 14, truck: 207, sample: 6000 }

fn tub_of(material: Material, net: Weight) -> Weighing {
  Weighing { tub: 1, material, gross: net + 120, tare: 120 }
}

fn ticket_with(tubs: [Weighing]) -> Ticket {
  var ticket = Ticket(1, Clock.now(), heading, limits)
  for tub in tubs { ticket.add(tub) }
  ticket
}

test "each tub moves its net weight out of the pile" {
  ticket = ticket_with([tub_of(:paper, 2000), tub_of(:film, 150), tub_of(:glass, 500)])
  expect ticket.tally() == Tally { sample: 6000, clean: 2500, dirty: 150, unsorted: 3350 }
}

test "a tub may take all of the pile, and not ten grams more" {
  var ticket = ticket_with([tub_of(:paper, 2000)])
  expect ticket.add(tub_of(:cans, 4001)) fails Refusal.heavier_than_pile(4001, 4000)
  ticket.add(tub_of(:cans, 4000))
  expect ticket.tally().unsorted == 0
}

test "the driver is released once, and only on a stamp" {
  var ticket = ticket_with([tub_of(:food, 1200)])
  expect ticket.release_driver(Clock.now()) fails Refusal.not_stamped
  ticket.add(tub_of(:film, 1))
  ticket.release_driver(Clock.now())
  expect ticket.release?.grade == :reject and not ticket.is_waiting()
  expect ticket.release_driver(Clock.now()) fails Refusal.already_released
}

test "a saved ticket that doesn't add up isn't read" {
  saved = json.encode(ticket_with([tub_of(:paper, 2000)]))
  expect json.try_decode<Ticket>(saved) is not none
  expect json.try_decode<Ticket>(saved.replace("6000", "1999")) is none
}
