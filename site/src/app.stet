import ./cabinet
import ./rules/keys { Key, key_for }
import ./rules/modes { Mode }
import ./sound { BrowserSpeaker, Speaker }
import ./station
import ./views/entry_strip { EntryStrip }
import ./views/load_sheets { BookSheet, RouteSheet }
import ./views/setup_sheet { SetupSheet }
import ./views/sidebar { Sidebar }
import ./views/slip { Slip }
import ./views/stubs { Stubs }
import ./views/ticket_sheet { BlankSheet, TicketSheet }

with Speaker = BrowserSpeaker {}

// No handler saves behind the desk's back, where the desk's claims wouldn't cover it.
claim never uses cabinet.file except [station.carry_out, cabinet.add_examples_if_new]
claim never uses cabinet.set_up except [station.carry_out]
claim never uses cabinet.remove_examples except [station.carry_out]

// Nor does any go round the one function that knows when saving has stopped.
claim never uses cabinet.save except [cabinet.keep]

// Where her typing goes now, and where it went when the latest key was pushed down.
live place = (station.current, station.desk.mode, station.desk.is_menu_open)
var place_of_press: (Int?, Mode, Bool)? = none

fn hear(event: KeyEvent) {
  if event.ctrl or event.meta or event.alt { return }
  key = meaning_of(event) else return
  event.prevent_default()

  // A thumb resting on Enter mustn't run through the boxes. Nor may a key that has closed the menu
  // or a sheet run on into the line behind it.
  if event.repeat and (key is not :character(_) | :erase or @place_of_press != @place) { return }
  @place_of_press = @place
  station.press(key)
}

fn meaning_of(event: KeyEvent) -> Key? {
  if event.key != "Tab" { return key_for(event.key, event.code) }

  // Past either end of the boxes, Tab is left to the browser, so that the focus isn't trapped.
  form = station.desk.form
  if event.shift and form.at > 0 { return :previous }
  if not event.shift and not form.is_at_end() { return :next }
  none
}

view Page() {
  // The outermost element hears keys wherever the focus is, or if there's none.
  <div class="bench light" on.keydown={hear(event)}>
    if station.is_ready {
      <main>
        for warning in cabinet.warnings { <p class="alert warning" role="alert">{warning}</p> }
        <Stubs/>
        <div class="paper">
          <Sheet/>
          <EntryStrip/>
        </div>
      </main>
      <Sidebar/>
      // This is always ready, so the browser's own Print gives the slip too.
      if station.ticket is some(ticket) { <div class="printout"><Slip ticket={ticket}/></div> }
    }
  </div>
}

view Sheet() {
  // These change less often than the desk does, so a digit doesn't redraw the sheet.
  live mode = station.desk.mode
  live marked_line = station.desk.marked_line()

  match (@mode, station.ticket) {
    (:browsing(turns), _) => <BookSheet
      book={cabinet.book}
      current={station.current}
      turns={turns}
    />
    (:comparing(turns), some(ticket)) => <RouteSheet
      ticket={ticket}
      book={cabinet.book}
      turns={turns}
    />
    (:setting_limits | :setting_tubs | :setting_allowance, _) => <SetupSheet
      setup={cabinet.book.setup}
    />
    (:printing, some(ticket)) => <Slip ticket={ticket}/>
    (_, some(ticket)) => <TicketSheet
      key={ticket.number}
      ticket={ticket}
      marked_line={@marked_line}
    />
    (_, none) => <BlankSheet number={cabinet.book.next_number()}/>
  }
}
