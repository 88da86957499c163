// A stub for each truck that's waiting, sticking out above the sheet.
import widgets/tabs
import ../cabinet
import ../rules/amounts { percent }
import ../rules/ticket { Ticket }
import ../station

pub view Stubs() {
  live shown = cabinet.book.tickets.filter(it => it.is_waiting() or it.number == station.current)
  live numbers: List<Int?> = @shown.map(it => some(it.number)) + [none]

  <tabs.Tabs
    id="stubs"
    class="stubs"
    aria-label="Trucks waiting"
    items={@numbers}
    selected={station.current}
    on.select={station.turn_to(value)}
  >
    view label(number) {
      if @shown.first_where(it => it.number == number) is some(ticket) {
        <b>"No. {ticket.number}"</b>
        <span class="standing">" Truck {ticket.heading.truck} · {standing(ticket)}"</span>
      } else {
        "New truck"
      }
    }
  </tabs.Tabs>
}

fn standing(ticket: Ticket) -> Text {
  if ticket.is_void { return "Void" }
  if ticket.stamp() is some(grade) { return grade.label }
  "{percent(ticket.tally().best())}–{percent(ticket.tally().worst())}%"
}
