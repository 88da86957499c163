// A stub for each truck that's waiting, sticking out above the sheet.
import ../cabinet
import ../rules/amounts { percent }
import ../rules/ticket { Ticket }
import ../station

pub view Stubs() {
  live shown = cabinet.book.tickets.filter(it => it.is_waiting() or it.number == station.current)

  <nav class="stubs" aria-label="Trucks waiting">
    for ticket in @shown key ticket.number {
      <Stub number={ticket.number}>
        <b>"No. {ticket.number}"</b>
        <span class="standing">" Truck {ticket.heading.truck} · {standing(ticket)}"</span>
      </Stub>
    }
    <Stub number={none}>"New truck"</Stub>
  </nav>
}

// These stay out of the tab order, since + reaches every one of them.
view Stub(number: Int?, children: view()) {
  <button
    type="button"
    class="plain"
    tabindex="-1"
    aria-current={number == station.current}
    on.click={station.turn_to(number)}
  >
    children()
  </button>
}

fn standing(ticket: Ticket) -> Text {
  if ticket.is_void { return "Void" }
  if ticket.stamp() is some(grade) { return grade.label }
  "{percent(ticket.tally().best())}–{percent(ticket.tally().worst())}%"
}
