// This tab's desk. The rules decide what a key does, and this carries it out.
import ./cabinet
import ./rules/commands { Command }
import ./rules/desk { Desk, Outcome }
import ./rules/keys { Key }
import ./rules/modes { Effect }
import ./sound

pub var desk = Desk {}
pub var is_ready = false
pub var last_key: Key? = none
pub var key_count = 0

// Keys that came while the tickets were still being read.
var early_keys: List<Key> = []

pub live current = @desk.current
pub live ticket = cabinet.book.ticket(@current)

task sit_down {
  run while not cabinet.is_loading

  cabinet.add_examples_if_new()
  @desk = cabinet.desk_before_reload else Desk.at_newest(cabinet.book)
  @desk.catch_up(cabinet.book)
  @is_ready = true
  for key in replace(edit @early_keys, []) { replay(key) }
}

task follow_other_tabs {
  run while @is_ready
  restart on @ticket,
    cabinet.book.tickets.size,
    cabinet.book.setup.limits,
    cabinet.book.setup.allowance

  @desk.catch_up(cabinet.book)
}

pub fn press(key: Key) {
  if not @is_ready { return @early_keys.push(key) }
  if replay.running { replay(key) } else { deal_with(key) }
}

// The page is drawn after each key that had to wait, since what's printed is what's drawn.
action replay(key: Key) {
  queue if running

  deal_with(key)
  await next_draw()
}

fn deal_with(key: Key) {
  @last_key = key
  @key_count += 1
  conclude(@desk.press(key, cabinet.book, Clock.now()))
}

pub fn run(command: Command) { conclude(@desk.run(command, cabinet.book, Clock.now())) }

pub fn turn_to(number: Int?) { conclude(@desk.turn_to(number)) }

pub fn go_to_box(at: Int) { @desk.form.go_to(at) }

fn conclude(outcome: Outcome) {
  if outcome is :done(some(effect)) { carry_out(effect) }
  cabinet.remember(@desk)
  if outcome is not :typed and cabinet.book.setup.has_sound and @desk.notice is some(notice) {
    sound.play(notice.tone)
  }

  // No key depends on the focus. This is so that a screen reader follows the cursor.
  Window.focus("entry")
}

fn carry_out(effect: Effect) {
  match effect {
    :write(changed) => cabinet.file(changed)
    :set_up(setup, changed) => {
      cabinet.set_up(setup)
      for each in changed { cabinet.file(each) }
    }
    :remove_examples => {
      cabinet.remove_examples()
      @desk.catch_up(cabinet.book)
    }
    :print => Window.print()
  }
}
