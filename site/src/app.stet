import ./rules/keys { key_for }
import ./station
import ./views/entry_strip { EntryStrip }
import ./views/ticket_sheet { TicketSheet }

fn hear(event: KeyEvent) {
  if event.ctrl or event.meta or event.alt { return }
  key = key_for(event.key, event.code) else return
  event.prevent_default()

  // A thumb resting on Enter mustn't run through the boxes.
  if event.repeat and key is not :character(_) | :erase { return }
  station.press(key)
}

view Page() {
  // The outermost element hears keys wherever the focus is, or if there's none.
  <div class="bench light" on.keydown={hear(event)}>
    <main class="paper">
      if station.ticket is some(ticket) {
        <TicketSheet ticket={ticket} marked_line={station.desk.marked_line()}/>
      }
      <EntryStrip/>
    </main>
  </div>
}
