// One truck's ticket. Only this file can change one, so its claims hold whatever the page does.
import json { Json }
import ./amounts { Weight }
import ./grading { Grade, Limits, Tally }
import ./lines { Line, Weighing, sorted_weight, tally_of }

// The number of a route or a truck.
pub type Code = Int where 1 <= it <= 999_999

pub data Heading { route: Code, truck: Code, sample: Weight } where sample > 0
pub data Release { grade: Grade, at: Moment }

pub type Refusal =
  | heavier_than_pile(net: Weight, pile: Weight)
  | lighter_than_sorted(sorted: Weight)
  | not_stamped
  | already_released
  | void

pub type Ticket {
  pub readonly number: Int,
  pub readonly opened: Moment,
  pub readonly heading: Heading,
  pub readonly limits: Limits,
  pub readonly lines: List<Line> = [],
  pub readonly release: Release? = none,
  pub readonly is_void: Bool = false,
  pub readonly is_example: Bool = false,
}
  // No more is ever sorted than was in the sample.
  claim sorted_weight(@lines) <= @heading.sample
  // A ticket never says that the driver was released on a grade that its lines don't bear out.
  claim if @release is some(release) {
    not @is_void and tally_of(@heading.sample, @lines).verdict(@limits) == release.grade
  }

pub Heading is Json
pub Release is Json
pub Ticket is Json

pub fn Ticket.new(
  number: Int,
  opened: Moment,
  heading: Heading,
  limits: Limits,
  is_example: Bool = false,
) -> Ticket {
  Ticket { number, opened, heading, limits, is_example }
}

pub fn Ticket.tally(self) -> Tally {
  // Sorted plus unsorted always equals the sample.
  claim sorted_weight(@lines) + result.unsorted == @heading.sample
  claim result.clean + result.dirty == sorted_weight(@lines)
  claim never panics

  tally_of(@heading.sample, @lines)
}

// The stamp is worked out and never stored, so it can't outlast the figures that earned it.
pub fn Ticket.stamp(self) -> Grade? {
  claim if @is_void { result is none } else { result == @tally().verdict(@limits) }

  if @is_void { none } else { @tally().verdict(@limits) }
}

pub fn Ticket.is_waiting(self) -> Bool { @release is none and not @is_void }

pub fn Ticket.add(edit self, weighing: Weighing) {
  claim succeeds == (not @is_void and weighing.net() <= old @tally().unsorted)
  claim if fails { identical(self, old self) }
  claim if succeeds { @lines == old @lines + [Line { current: weighing }] }
  claim identical(self, Ticket { ..old self, lines: @lines })

  // Once the stamp is down, sorting on can't lift it, so it's safe to let the driver go.
  claim if old @stamp() is some(grade) { @stamp() == grade }

  if @is_void { fail Refusal.void }
  pile = @tally().unsorted
  if weighing.net() > pile { fail Refusal.heavier_than_pile(weighing.net(), pile) }
  @lines.push(Line { current: weighing })
}

pub fn Ticket.release_driver(edit self, now: Moment) {
  claim succeeds == (old @stamp() is not none and old @release is none)
  claim if fails { identical(self, old self) } else { @release?.grade == @stamp() }

  if @is_void { fail Refusal.void }
  if @release is not none { fail Refusal.already_released }
  grade = @stamp() else fail Refusal.not_stamped
  @release = Release { grade, at: now }
}
