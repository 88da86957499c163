// Changing the limits, the allowance, the tubs and the sound.
import ./allowance { Allowance, max_allowance }
import ./amounts { Share, kilos, percent, read_share, whole_share }
import ./book { Book, Setup, Tub }
import ./entries { mistake, weight_in }
import ./form { Form }
import ./grading { Limits }
import ./lines { TubCode }
import ./modes { Notice, Step, Tone }
import ./terms/plant { applies_allowance, applies_limits }
import ./ticket { Ticket }

pub fn limits_form(limits: Limits) -> Form {
  Form.prefilled([percent(limits.accept), percent(limits.downgrade)])
}

pub fn change_limits(form: Form, current: Int?, book: Book) -> Step {
  claim if succeeds { result.to == :ticket(current) }
  claim if succeeds {
    result.effect is some(:set_up(setup, tickets)) and applies_limits(setup.limits, book, tickets)
  }

  (accept, downgrade) = (limit_in(form, 0), limit_in(form, 1))
  if downgrade <= accept {
    fail mistake(1, "The downgrade limit has to be above the accept limit.")
  }

  limits = Limits { accept, downgrade }

  var changed = List<Ticket>(), tone = Tone.done
  var text = "The limits are {percent(accept)}% and {percent(downgrade)}%."
  for before in book.tickets {
    if before.uptake(book.setup.allowance) is :neither { continue }
    var ticket = before
    ticket.change_limits(limits)
    if ticket.withdrawn != before.withdrawn {
      tone = :withdrawn
      text.add(" Ticket {ticket.number}'s stamp is withdrawn.")
    }

    if ticket.stamp() is some(grade) and before.stamp() != grade {
      if tone is :done { tone = :stamped }
      text.add(" Ticket {ticket.number}'s load is {grade.past}.")
    }

    changed.push(ticket)
  }

  Step {
    to: :ticket(current),
    effect: :set_up(Setup { ..book.setup, limits }, changed),
    notice: Notice { tone, text },
  }
}

fn limit_in(form: Form, box: Size) -> Share {
  if read_share(form.text(box)) is some(share) and 0 < share < whole_share { return share }
  fail mistake(box, "A limit is from 0.1% to 99.9%, with at most one decimal.")
}

pub fn allowance_form(allowance: Allowance) -> Form { Form.prefilled([percent(allowance)]) }

pub fn change_allowance(form: Form, current: Int?, book: Book) -> Step {
  claim if succeeds { result.to == :ticket(current) }
  claim if succeeds {
    result.effect is some(:set_up(setup, tickets))
      and applies_allowance(setup.allowance, book, tickets)
  }

  wrong =
    mistake(0, "The allowance is from 0% to {percent(max_allowance)}%, with at most one decimal.")
  allowance = Allowance.of(read_share(form.text(0)) else fail wrong) else fail wrong

  var changed = List<Ticket>(), exceptions = ""
  for before in book.tickets {
    match before.uptake(allowance) {
      :neither => {}
      :only_limits => exceptions.add(" {why_allowance_stays(before)}")
      :both => if before.allowance != allowance {
        var ticket = before
        ticket.change_allowance(allowance)
        changed.push(ticket)
      }
    }
  }

  count = changed.size.with_noun("ticket", "tickets")
  text = "The allowance is {percent(allowance)}%, and {count} changed.{exceptions}"
  Step {
    to: :ticket(current),
    effect: :set_up(Setup { ..book.setup, allowance }, changed),
    notice: Notice { tone: :done, text },
  }
}

pub fn why_allowance_stays(ticket: Ticket) -> Text {
  used = if ticket.loss is some(loss) {
    "closed out with {kilos(loss.weight)} kg lost"
  } else {
    "{kilos(ticket.over())} kg over"
  }

  "Ticket {ticket.number} keeps {percent(ticket.allowance)}%, since it's already {used}."
}

pub fn change_tub(form: Form, current: Int?, before: Setup) -> Step {
  wrong_code = mistake(0, "A tub's code is a whole number from 1 to 99.")
  code = TubCode.of(form.text(0).parse_digits(10) else fail wrong_code) else fail wrong_code
  tare = weight_in(form, 1)

  var setup = before
  setup.tubs.retain(tub => tub.code != code)
  if tare > 0 { setup.tubs.push(Tub { code, tare }) }
  setup.tubs.sort_by(tub => tub.code)

  var text = if tare > 0 {
    "Tub {code} weighs {kilos(tare)} kg empty."
  } else {
    "Tub {code} is off the list."
  }

  if before.tub(code) is some(was) { text.add(" It was {kilos(was.tare)} kg.") }
  Step { to: :ticket(current), effect: :set_up(setup, []), notice: Notice { tone: :done, text } }
}

pub fn toggle_sound(current: Int?, before: Setup) -> Step {
  setup = Setup { ..before, has_sound: not before.has_sound }
  text = if setup.has_sound { "Sound is on." } else { "Sound is off." }
  Step { to: :ticket(current), effect: :set_up(setup, []), notice: Notice { tone: :done, text } }
}
