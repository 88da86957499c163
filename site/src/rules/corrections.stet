// Correcting a line. The heading is line 0.
import ./amounts { kilos }
import ./book { Setup, Tub }
import ./entries { mistake, read_heading, read_weighing }
import ./form { Form }
import ./lines { Line, Weighing }
import ./modes { Step, errand, written }
import ./settings { why_allowance_stays }
import ./terms/writing { gains_correction }
import ./ticket { Heading, Ticket }

// No tub or route is numbered 0, so a 0 in the first box stands for "nothing".
pub fn asks_to_strike(form: Form) -> Bool { form.at == 0 and form.text(0) == "0" }

pub fn pick(typed: Str, ticket: Ticket) -> Step {
  unknown = mistake(0, "There's no line {typed} on this ticket.")
  number = typed.parse_digits(10) else fail unknown
  if number == 0 {
    return errand(:correcting_heading, form: heading_form(ticket.heading))
  }

  form = line_form(ticket.lines.get(number - 1) else fail unknown) else fail unknown
  errand(:correcting_line(number - 1), form)
}

pub fn heading_form(heading: Heading) -> Form {
  Form.prefilled(["{heading.route}", "{heading.truck}", kilos(heading.sample)])
}

pub fn line_form(line: Line) -> Form? {
  was = try latest(line)
  Form.prefilled(["{was.tub}", "{was.material.digit}", kilos(was.gross)])
}

// While a line keeps its tub, it keeps the empty weight that the tub had when it was weighed.
pub fn setup_for(line: read Line?, setup: Setup) -> Setup {
  was = latest(line else return setup) else return setup
  Setup { ..setup, tubs: [Tub { code: was.tub, tare: was.tare }] + setup.tubs }
}

fn latest(line: Line) -> Weighing? {
  if line.current is not none { line.current } else { line.struck.last() }
}

pub fn correct_line(index: Size, form: Form, before: Ticket, setup: Setup) -> Step {
  claim if succeeds {
    result.effect is some(:write(after)) and gains_correction(index, form, setup, before, after)
  } else {
    gains_correction(index, form, setup, before, none)
  }

  var ticket = before
  if asks_to_strike(form) {
    ticket.correct(index, none)
    return written(before, ticket, "Line {index + 1} is struck out.")
  }

  ticket.correct(index, read_weighing(form, setup_for(before.lines[index], setup)))
  written(before, ticket, "Line {index + 1} is {outcome(before, ticket)}.")
}

pub fn correct_heading(form: Form, before: Ticket, setup: Setup) -> Step {
  var ticket = before
  if asks_to_strike(form) {
    ticket.make_void()
    return written(before, ticket, "Ticket {ticket.number} is void.")
  }

  heading = read_heading(form)
  if before.is_void { return bring_back(before, heading, setup) }
  ticket.correct_heading(heading)
  written(before, ticket, "The heading is {outcome(before, ticket)}.")
}

fn bring_back(before: Ticket, heading: Heading, setup: Setup) -> Step {
  var ticket = before, report = "The heading is corrected."
  ticket.bring_back(heading, setup.limits, setup.allowance)
  if ticket.uptake(setup.allowance) is :only_limits { report.add(" {why_allowance_stays(ticket)}") }

  written(before, ticket, report)
}

fn outcome(before: Ticket, after: Ticket) -> Text {
  if before == after { "unchanged" } else { "corrected" }
}
