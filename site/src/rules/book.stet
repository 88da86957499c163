// All of the plant's tickets, and the settings that new work is done under.
import json { Json }
import ./allowance { Allowance, first_allowance }
import ./amounts { Weight }
import ./examples { example_count }
import ./grading { Limits }
import ./lines { TubCode }
import ./ticket { Ticket }

pub data Tub { key code: TubCode, tare: Weight }

const first_tubs: List<Tub> = [
  Tub { code: 11, tare: 320 }, Tub { code: 12, tare: 315 }, Tub { code: 13, tare: 325 },
  Tub { code: 21, tare: 140 }, Tub { code: 22, tare: 135 }, Tub { code: 23, tare: 145 },
  Tub { code: 31, tare: 45 }, Tub { code: 32, tare: 50 }, Tub { code: 33, tare: 40 },
]

pub data Setup {
  limits: Limits = Limits { accept: 100, downgrade: 200 },
  allowance: Allowance = first_allowance,
  tubs: List<Tub> = first_tubs,
  has_sound: Bool = true,
  wants_examples: Bool = true,
}

pub Tub is Json
pub Setup is Json

pub fn Setup.tub(self, code: Int) -> Tub? { @tubs.first_where(tub => tub.code == code) }

// The tickets are in the order of their numbers. `unreadable` has the numbers of any that are saved
// but damaged.
pub data Book { tickets: List<Ticket>, setup: Setup, unreadable: List<Int> = [] }

pub fn Book.ticket(self, number: Int?) -> Ticket? {
  claim if result is some(found) {
    found.number == number and @tickets.has(found)
  } else {
    every ticket in @tickets { ticket.number != number }
  }

  @tickets.last_where(ticket => ticket.number == number)
}

pub fn Book.next_number(self) -> Int {
  // A new ticket never takes the place of an old one.
  claim every ticket in @tickets { ticket.number < result }
  claim not @unreadable.has(result)

  // The examples' numbers aren't used again, since another tab may still have one of them out.
  last_removed = if @setup.wants_examples { 0 } else { example_count }
  last_used = @tickets.map(ticket => ticket.number).max() else last_removed
  max(last_used, @unreadable.max() else 0) + 1
}

// The next ticket whose driver is still waiting, going round to the first after the last.
pub fn Book.waiting_after(self, current: Int?) -> Int? {
  waiting = @tickets.filter(ticket => ticket.is_waiting()).map(ticket => ticket.number)
  first = waiting.first() else return current
  waiting.first_where(number => number > (current else 0)) else first
}
