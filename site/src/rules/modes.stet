// The things that she can be doing, and the step from one to the next.
import json { Json }
import ./book { Setup }
import ./form { Form }
import ./ticket { Ticket }

pub type Mode =
  | opening
  | weighing
  | picking_line
  | correcting_line(index: Size)
  | correcting_heading
  | parking
  | printing
  | comparing(page_turns: Size)
  | browsing(page_turns: Size)
  | setting_limits
  | setting_tubs
  | removing_examples
  | setting_allowance

// Every other mode is an errand, after which she finds her half-typed line as she left it.
pub fn Mode.is_main_work(self) -> Bool { self is :opening | :weighing }

pub fn Mode.is_correction(self) -> Bool { self is :correcting_line(_) | :correcting_heading }

pub fn Mode.has_boxes(self) -> Bool { self is not :printing | :removing_examples }

// Any other boxes only pick a line or a ticket.
pub fn Mode.saves_boxes(self) -> Bool {
  @is_main_work()
    or @is_correction()
    or self is :setting_limits | :setting_tubs | :setting_allowance
}

// Whether Enter means something here even when the box is empty.
pub fn Mode.takes_blank(self) -> Bool {
  not @has_boxes() or self is :parking | :comparing(_) | :browsing(_)
}

pub type Tone = done | stamped | withdrawn | refused

// What a notice goes on to suggest. hints.stet words it, for the keys that would do it just then.
pub type Hint = release | next_truck | finish_correction | reopen

// There's no `text` when the hint says all that she needs.
pub data Notice { tone: Tone, text: Text?, hint: Hint? = none }

pub Mode is Json

// What a key asks the page to do. Nothing else changes the book.
pub type Effect =
  | write(Ticket)
  | set_up(setup: Setup, changed: List<Ticket>)
  | remove_examples
  | print

pub type Destination = ticket(Int?) | errand(Mode, Form)

pub data Step { to: Destination, effect: Effect? = none, notice: Notice? = none }

pub fn errand(mode: Mode, form: Form = Form.blank(1)) -> Step { Step { to: :errand(mode, form) } }

// Saves a changed ticket, and says so if the change has moved its stamp.
pub fn written(before: Ticket, after: Ticket, report: Str, hint: Hint? = none) -> Step {
  var tone = Tone.done, text: Text = report, next = hint
  if before.stamp() != after.stamp() {
    if before.stamp() is some(grade) {
      text.add(" The {grade.name} stamp is withdrawn.")
      if before.release is not none { text.add(" The driver was already released on it.") }
    }

    if after.stamp() is some(grade) {
      text.add(" The load is {grade.past}.")
      next = :release
    }

    tone = if before.stamp() is none { :stamped } else { :withdrawn }
  }

  Step {
    to: :ticket(after.number),
    effect: :write(after),
    notice: Notice { tone, text, hint: next },
  }
}
