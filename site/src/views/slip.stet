// The white copy, which the driver takes away.
import ../rules/amounts { kilos, percent }
import ../rules/findings { contaminants, share_found }
import ../rules/ticket { Ticket }
import ./masthead { Masthead, Particulars }
import ./result { Amendments, Result }
import ./ticket_sheet { Balance }

const most_named = 3

pub view Slip(ticket: Ticket) {
  corrected = ticket.lines.count(line => not line.struck.is_empty())

  <article class="sheet-body white">
    <Masthead title="Load sample slip" copy_name="White copy · driver">
      "No. {ticket.number.zero_pad(4)}"
    </Masthead>
    <Particulars ticket={ticket}/>
    <Result ticket={ticket}/>
    <p class="grounds">
      {grounds(ticket)}
      if discrepancy(ticket) is some(text) {
        " {text} The allowance is {kilos(ticket.allowed())} kg."
      }
      if corrected > 0 {
        " The ticket has {corrected.with_noun("corrected line", "corrected lines")}."
      }
    </p>
    <Amendments ticket={ticket}/>
    <WorstContaminants ticket={ticket}/>
    <Balance tally={ticket.tally()}/>
    <div class="signatures printed"><span>"Checker"</span><span>"Driver"</span></div>
  </article>
}

view WorstContaminants(ticket: Ticket) {
  found = contaminants(ticket)

  <section class="worst">
    <h2 class="printed">"Worst contaminants found"</h2>
    if found.is_empty() { <p class="carbon">"None were found."</p> }
    <ol class="carbon">
      for finding in found[..min(most_named, found.size)] {
        <li>
          <span>"{finding.material.label} "</span>
          <span>"{kilos(finding.weight)} kg "</span>
          <small>"{percent(share_found(ticket, finding.material))}% of the sample"</small>
        </li>
      }
    </ol>
  </section>
}

fn grounds(ticket: Ticket) -> Text {
  if ticket.is_void { return "This ticket is void." }
  grade =
    ticket.stamp() else return "This isn't a result. What's unsorted could still change the grade."
  (accept, downgrade) = (percent(ticket.limits.accept), percent(ticket.limits.downgrade))
  band = match grade {
    :accept => "no more than {accept}%"
    :downgrade => "over {accept}% and no more than {downgrade}%"
    :reject => "over {downgrade}%"
  }

  unsorted = ticket.tally().unsorted
  rest = if ticket.is_closed() {
    "with the sample closed out"
  } else if unsorted == 0 {
    "with all of it sorted"
  } else {
    "whatever is in the unsorted {kilos(unsorted)} kg"
  }

  "The sample's contamination is {band}, {rest}."
}

fn discrepancy(ticket: Ticket) -> Text? {
  if ticket.loss is some(loss) {
    return "{kilos(loss.weight)} kg was lost in sorting, and counts as no contaminant."
  }

  if ticket.over() == 0 { return none }
  "The tubs came to {kilos(ticket.over())} kg over the sample, which isn't counted."
}
