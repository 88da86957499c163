// What's beside the ticket: the pad, the menu and the list of tubs.
import ../cabinet
import ../rules/amounts { kilos }
import ../rules/commands { menu }
import ../rules/hints { needs_two_presses }
import ../station
import ./keypad { Keypad }

pub view Sidebar() {
  live opener: Text = if needs_two_presses(:menu, station.desk) { "//" } else { "/" }

  <aside>
    <Keypad/>
    <section class="commands" class.is-open={station.desk.is_menu_open} aria-label="Menu">
      for command in menu(cabinet.book) {
        <button type="button" class="plain" tabindex="-1" on.click={station.run(command)}>
          if not station.desk.is_menu_open { <kbd>{@opener}</kbd> }
          <kbd>"{command.digit}"</kbd>" {command.label_for(station.ticket)}"
        </button>
      }
    </section>
    <section aria-label="Tubs">
      <h2 class="printed">"Tubs, kg empty"</h2>
      <dl class="tubs">
        for tub in cabinet.book.setup.tubs {
          <div><dt>"{tub.code}"</dt><dd>{kilos(tub.tare)}</dd></div>
        }
      </dl>
    </section>
  </aside>
}
