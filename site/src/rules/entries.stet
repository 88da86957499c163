// Reads a filled-in form, or says which box is wrong and why.
import ./amounts { Weight, kilos, max_weight, read_weight }
import ./book { Book, Setup, Tub }
import ./form { Form }
import ./lines { Weighing }
import ./materials { material_for }
import ./modes { Hint }
import ./ticket { Code, Heading, Refusal, Ticket }

// Both a line and a heading end with their weight.
pub const weight_box = 2

pub data Mistake { box: Size, reason: Text, hint: Hint? = none }

pub fn mistake(box: Size, reason: Str) -> Mistake { Mistake { box, reason } }

pub const no_ticket = mistake(0, "Open a ticket first.")

pub fn ticket_out(current: Int?, book: Book) -> Ticket { book.ticket(current) else fail no_ticket }

pub fn tub_for(typed: Str, setup: Setup) -> Tub? { setup.tub(try typed.parse_digits(10)) }

pub fn read_weighing(form: Form, setup: Setup) -> Weighing {
  tub = tub_for(form.text(0), setup) else fail mistake(0, unknown("tub", form.text(0)))
  material = material_for(form.text(1)) else fail mistake(1, unknown("material", form.text(1)))
  gross = weight_in(form, weight_box)
  if gross <= tub.tare {
    fail mistake(
      weight_box,
      "Tub {tub.code} weighs {kilos(tub.tare)} kg empty, so the scale has to show more than that.",
    )
  }

  Weighing { tub: tub.code, material, gross, tare: tub.tare }
}

pub fn read_heading(form: Form) -> Heading {
  route = code_in(form, 0, "route")
  truck = code_in(form, 1, "truck")
  sample = weight_in(form, weight_box)
  if sample == 0 { fail mistake(weight_box, "A sample has to weigh something.") }
  Heading { route, truck, sample }
}

pub fn explained(refusal: Refusal) -> Mistake {
  reason: Text = match refusal {
    :too_far_over(over, allowed) => "The tubs would be {kilos(over)} kg over the sample, and the allowance is {kilos(allowed)} kg."
    :too_far_short(unsorted, allowed) =>
      "{kilos(unsorted)} kg is unsorted, and the allowance for closing out is {kilos(allowed)} kg."
    :nothing_unsorted => "Nothing is unsorted, so there's nothing to close out."
    :closed => "This sample is closed out."
    :not_stamped => "There's no stamp yet. The pile could still change the result."
    :already_released => "The driver has already been released."
    :void => "This ticket is void. Correct line 0 to bring it back."
  }

  Mistake { box: weight_box, reason, hint: if refusal is :closed { :reopen } else { none } }
}

fn unknown(noun: Str, typed: Str) -> Text {
  if typed.is_empty() { "The {noun} is missing." } else { "There's no {noun} {typed}." }
}

fn code_in(form: Form, box: Size, noun: Str) -> Code {
  if form.text(box).parse_digits(10) is some(number) and Code.of(number) is some(code) {
    return code
  }

  fail mistake(box, "A {noun} is a whole number from 1 to 999999.")
}

pub fn weight_in(form: Form, box: Size) -> Weight {
  read_weight(form.text(box))
    else fail mistake(box, "A weight is up to {kilos(max_weight)} kg, with at most two decimals.")
}
