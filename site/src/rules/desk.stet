// What's in front of her, and what each key does to it. A key is dealt with whole, before the next
// one is looked at, and nothing here waits.
import ./book { Book }
import ./entries { Mistake, explained }
import ./form { Form }
import ./keys { Key }
import ./modes { Effect, Mode, Notice, Step, submit }
import ./ticket { Refusal }

// `current` is the number of the ticket that's out, or none for a blank one.
pub data Desk {
  current: Int? = none,
  mode: Mode = :opening,
  form: Form = Form.blank(3),
  notice: Notice? = none,
}

// A refusal has no effect to carry, so it can't touch the totals.
pub type Outcome = typed | refused | done(Effect?)

pub fn Desk.press(edit self, key: Key, book: Book, now: Moment) -> Outcome {
  // A refusal leaves her typing in place, on the same ticket.
  claim if result is :refused {
    @form.fields == old @form.fields and @mode == old @mode and @current == old @current
  }

  match key {
    :character(character) => @form.write(character)
    :enter => return @enter(book, now)
    :erase => @form.erase()
    :previous => @form.go_to(@form.at - 1)
    :next => @form.go_to(@form.at + 1)
    :cancel => @bring_out(@current)
    :correct | :park | :menu => {}
  }

  :typed
}

fn Desk.enter(edit self, book: Book, now: Moment) -> Outcome {
  // An empty box holds the cursor, so a doubled Enter can't shift the next line along by a box.
  if @form.text(@form.at).is_empty() { return :typed }
  if not @form.is_at_end() {
    @form.go_to(@form.at + 1)
    return :typed
  }

  step = submit(@mode, @form, @current, book, now) catch problem {
    return @refuse(match problem {
      Mistake(mistake) => mistake
      Refusal(refusal) => explained(refusal)
    })
  }

  @follow(step)
}

fn Desk.refuse(edit self, mistake: Mistake) -> Outcome {
  @form.go_to(mistake.box)
  @notice = Notice { tone: :refused, text: mistake.reason }
  :refused
}

fn Desk.follow(edit self, step: Step) -> Outcome {
  match step.to {
    :ticket(number) => @bring_out(number)
  }

  @notice = step.notice
  :done(step.effect)
}

pub fn Desk.bring_out(edit self, number: Int?) {
  @current = number
  @mode = if number is none { :opening } else { :weighing }
  @form = Form.blank(3)
  @notice = none
}
