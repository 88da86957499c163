import widgets/tabs
import ./rules/keys { key_for }
import ./station
import ./views/entry_strip { EntryStrip }
import ./views/stubs { Stubs }
import ./views/ticket_sheet { BlankSheet, TicketSheet }

fn hear(event: KeyEvent) {
  if event.ctrl or event.meta or event.alt { return }
  key = key_for(event.key, event.code) else return
  event.prevent_default()

  // A thumb resting on Enter mustn't run through the boxes.
  if event.repeat and key is not :character(_) | :erase { return }
  station.press(key)
}

view Page() {
  // The outermost element hears keys wherever the focus is, or if there's none.
  <div class="bench light" on.keydown={hear(event)}>
    <main>
      <Stubs/>
      <tabs.Panel id="stubs" class="paper">
        <Sheet/>
        <EntryStrip/>
      </tabs.Panel>
    </main>
  </div>
}

view Sheet() {
  if station.ticket is some(ticket) {
    <TicketSheet key={ticket.number} ticket={ticket} marked_line={station.desk.marked_line()}/>
  } else {
    <BlankSheet number={station.book.next_number()}/>
  }
}
