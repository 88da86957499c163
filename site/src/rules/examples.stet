// The tickets that the page starts with: some weeks of finished loads, and two trucks waiting.
import ./amounts { Weight }
import ./book { Setup }
import ./grading { Grade }
import ./lines { Weighing }
import ./materials { Material }
import ./ticket { Code, Heading, Ticket }

// Each of `tubs` is a tub's code, its material and its net weight.
data Example {
  age: Duration,
  route: Code,
  truck: Code,
  sample: Weight,
  tubs: List<(Int, Material, Weight)>,
}

const examples: List<Example> = [
  Example {
    age: 673h,
    route: 14,
    truck: 207,
    sample: 6000,
    tubs: [
      (11, :paper, 2860), (12, :glass, 1340), (21, :bottles, 820), (31, :film, 130),
      (22, :cans, 490),
    ],
  },
  Example {
    age: 505h,
    route: 14,
    truck: 211,
    sample: 6240,
    tubs: [
      (11, :paper, 3010), (31, :film, 260), (32, :food, 120), (12, :glass, 1520),
      (21, :bottles, 1130),
    ],
  },
  Example {
    age: 339h,
    route: 22,
    truck: 118,
    sample: 5800,
    tubs: [(11, :paper, 2740), (12, :glass, 1610), (31, :textiles, 90), (21, :bottles, 980)],
  },
  Example {
    age: 337h,
    route: 14,
    truck: 207,
    sample: 6100,
    tubs: [
      (11, :paper, 2650), (21, :film, 480), (32, :food, 290), (12, :glass, 1410),
      (22, :bottles, 930),
    ],
  },
  Example {
    age: 171h,
    route: 22,
    truck: 118,
    sample: 6000,
    tubs: [(11, :paper, 2980), (23, :textiles, 520), (31, :electricals, 170), (12, :glass, 1900)],
  },
  Example {
    age: 169h,
    route: 14,
    truck: 211,
    sample: 5950,
    tubs: [
      (11, :paper, 2210), (21, :film, 560), (12, :glass, 1180), (22, :diapers, 410),
      (23, :food, 380),
    ],
  },
  Example {
    age: 25m,
    route: 22,
    truck: 118,
    sample: 6150,
    tubs: [(11, :paper, 2120), (23, :textiles, 430), (32, :food, 260)],
  },
  Example {
    age: 9m,
    route: 14,
    truck: 207,
    sample: 6000,
    tubs: [
      (11, :paper, 2465), (21, :bottles, 1095), (31, :film, 190), (12, :glass, 930),
      (32, :food, 135),
    ],
  },
]

pub const example_count = examples.size

pub fn example_tickets(now: Moment) -> List<Ticket> {
  List.filled_by(examples.size, at => examples[at].written_up(at + 1, now))
}

fn Example.written_up(self, number: Int, now: Moment) -> Ticket {
  setup = Setup {}
  heading = Heading { route: @route, truck: @truck, sample: @sample }
  var ticket = Ticket(number, now - @age, heading, setup.limits, setup.allowance, is_example: true)
  for (code, material, net) in @tubs {
    tub = setup.tub(code) else panic("an example uses a tub that isn't listed")
    weighing = Weighing { tub: tub.code, material, gross: net + tub.tare, tare: tub.tare }
    ticket.add(weighing) catch _ { panic("an example's tubs outweigh its sample") }
  }

  if ticket.stamp() is not none {
    ticket.release_driver(ticket.opened + 14m) catch _ { panic("a stamp allows a release") }
  }

  ticket
}

test "the examples have every grade, and leave two trucks waiting" {
  tickets = example_tickets(Clock.now())
  expect tickets.filter_map(ticket => ticket.stamp())
    == [Grade.accept, :accept, :accept, :downgrade, :downgrade, :reject]
  expect tickets.filter(ticket => ticket.is_waiting()).map(ticket => ticket.number) == [7, 8]
}
