// The words round the boxes: what each is for, and what the page makes of what's in it so far.
import ./amounts { kilos }
import ./book { Book, Setup }
import ./corrections { setup_for }
import ./desk { Desk }
import ./entries { explained, read_weighing, tub_for }
import ./form { Form }
import ./hints { back_key, closing_offer, hint_text, mending_advice, presses }
import ./materials { material_for }

pub data Caption { label: Text, echo: Text = "", is_wrong: Bool = false }

// There's a caption for each of the form's boxes.
pub data Prompt { title: Text, help: Text, captions: List<Caption> = [] }

pub fn prompt_for(desk: Desk, book: Book) -> Prompt {
  var prompt = usual_prompt(desk, book)
  if mending_advice(desk) is some(advice) { prompt.help = advice }
  prompt
}

fn usual_prompt(desk: Desk, book: Book) -> Prompt {
  if desk.is_menu_open {
    return Prompt { title: "Menu", help: "Press the number of what you want. / goes back." }
  }

  lines = book.ticket(desk.current)?.lines else []
  match desk.mode {
    :opening => Prompt {
      title: "New ticket",
      help: "Weigh the whole sample, without its container. Press Enter after each box.",
      captions: heading_captions(),
    }
    :weighing => Prompt {
      title: "Line {lines.size + 1}",
      help: weighing_help(desk, book),
      captions: line_captions(desk.form, book.setup),
    }
    :picking_line => Prompt {
      title: "Correct",
      help: "Key a line's number, or 0 for the route, truck and sample. {presses(:correct, desk)} goes back.",
      captions: [Caption { label: "Line" }],
    }
    :correcting_line(index) => Prompt {
      title: "Correct line {index + 1}",
      help: "Type over what's wrong, and Enter keeps the rest. Tub 0 strikes the line out. {presses(:correct, desk)} goes back.",
      captions: line_captions(desk.form, setup_for(lines.get(index), book.setup)),
    }
    :correcting_heading => Prompt {
      title: "Correct heading",
      help: "Type over what's wrong, and Enter keeps the rest. Route 0 voids the ticket. {presses(:correct, desk)} goes back.",
      captions: heading_captions(),
    }
    :parking => Prompt {
      title: "Park",
      help: parking_help(desk),
      captions: [ticket_caption(desk.form, book)],
    }
    :printing => Prompt { title: "Print slip", help: "Enter prints it. − goes back." }
    :comparing(_) | :browsing(_) => Prompt {
      title: "Bring out",
      help: "Key a ticket's number to see it in full. {back_key(desk)} goes back.",
      captions: [ticket_caption(desk.form, book)],
    }
    :removing_examples => Prompt {
      title: "Remove the example tickets?",
      help: "Enter removes them for good, with any lines that you added. Your own tickets stay. − goes back.",
    }
    :setting_limits => Prompt {
      title: "Limits",
      help: "Type over a limit, or press Enter to keep it.",
      captions: [Caption { label: "Accept up to %" }, Caption { label: "Downgrade up to %" }],
    }
    :setting_allowance => Prompt {
      title: "Allowance",
      help: "This goes to new tickets, and waiting trucks that were never released. Type over it, or press Enter to keep it. {back_key(desk)} goes back.",
      captions: [Caption { label: "% of the sample" }],
    }
    :setting_tubs => Prompt {
      title: "Weigh a tub",
      help: "Key a new or listed tub and its empty weight, or 0 to take it off the list. {back_key(desk)} goes back.",
      captions: [Caption { label: "Tub" }, Caption { label: "Empty kg" }],
    }
  }
}

fn weighing_help(desk: Desk, book: Book) -> Text {
  usual = "Key the tub, the material and the scale reading, with Enter after each."
  ticket = book.ticket(desk.current) else return usual
  if ticket.is_void { return explained(:void).reason }
  if closing_offer(desk, book) is some(offer) { return offer }
  if ticket.is_closed() {
    next = hint_text(if ticket.release is none { :release } else { :next_truck }, desk)
    return "{explained(:closed).reason} {hint_text(:reopen, desk)} {next}"
  }

  if ticket.release is not none {
    return "The driver is released. Sort on if you like, or press {presses(:park, desk)} for the next truck."
  }

  if ticket.stamp() is not none { return "The load is called. {hint_text(:release, desk)}" }

  so_far = desk.form.fields.map(field => field.text).join(" ")
  if ticket.is_example and "11 1 12.5".starts_with(so_far.trim_end()) {
    "{usual} Try 11 Enter, 1 Enter, 12.5 Enter."
  } else {
    usual
  }
}

fn parking_help(desk: Desk) -> Text {
  if desk.form.is_blank() {
    "Enter starts a new truck. + goes to the next one waiting. Or key any ticket's number."
  } else {
    "Enter brings out this ticket. {presses(:park, desk)} goes to the next truck waiting."
  }
}

fn heading_captions() -> List<Caption> {
  [Caption { label: "Route" }, Caption { label: "Truck" }, Caption { label: "Sample kg" }]
}

fn ticket_caption(form: Form, book: Book) -> Caption {
  ticket = book.ticket(form.text(0).parse_digits(10))
  looked_up("Ticket", ticket.map(it => "Truck {it.heading.truck}"))
}

fn line_captions(form: Form, setup: Setup) -> List<Caption> {
  tare = tub_for(form.text(0), setup).map(tub => "{kilos(tub.tare)} kg empty")
  material = material_for(form.text(1)).map(it => "{it.label}")
  net = ("{kilos(read_weighing(form, setup).net())} kg net") catch _ { "" }
  [
    looked_up("Tub", tare, is_finished: form.at > 0),
    looked_up("Material", material, is_finished: form.at > 1),
    Caption { label: "Scale kg", echo: net },
  ]
}

// A code isn't called wrong while she may still be in the middle of it.
fn looked_up(label: Str, found: Text?, is_finished: Bool = false) -> Caption {
  if found is some(echo) { return Caption { label, echo } }
  Caption { label, echo: if is_finished { "Not listed" } else { "" }, is_wrong: is_finished }
}
