// The yellow copy, which she works on.
import ../rules/amounts { Weight, kilos }
import ../rules/grading { Tally }
import ../rules/ticket { Ticket }
import ./gauge { Gauge }
import ./line_table { LineTable }
import ./masthead { Masthead, Particulars }
import ./result { Amendments, Result }

pub view TicketSheet(ticket: Ticket, marked_line: Int?) {
  <article class="sheet-body">
    <Masthead title="Load sample ticket" copy_name="Yellow copy · checker">
      "No. {ticket.number.zero_pad(4)}"
    </Masthead>
    <Particulars ticket={ticket}/>
    <Result ticket={ticket}/>
    <Gauge tally={ticket.tally()} limits={ticket.limits}/>
    <Amendments ticket={ticket}/>
    <LineTable ticket={ticket} marked_line={marked_line}/>
    <Balance tally={ticket.tally()}/>
  </article>
}

pub view BlankSheet(number: Int) {
  <article class="sheet-body">
    <Masthead title="Load sample ticket" copy_name="Yellow copy · checker">
      "No. {number.zero_pad(4)}"
    </Masthead>
    <ol class="instructions">
      <li><b>"Weigh the sample"</b>"Key the route, the truck and the sample's weight below."</li>
      <li>
        <b>"Sort it into tubs"</b>
        "Key each tub's code, its material and the scale reading. The empty tub comes off by itself."
      </li>
      <li>
        <b>"Stop at the stamp"</b>
        "It lands as soon as the rest of the pile can't change the result, and the driver can go."
      </li>
    </ol>
  </article>
}

pub view Balance(tally: Tally) {
  <dl class="balance">
    <Term label="Clean" weight={tally.clean}/>
    <Term label="+ Contaminants" weight={tally.dirty}/>
    if tally.lost > 0 { <Term label="+ Lost" weight={tally.lost}/> }
    <Term label="+ Unsorted" weight={tally.unsorted}/>
    <Term label="= Sample" weight={tally.sample}/>
  </dl>
}

view Term(label: Str, weight: Weight) {
  <div><dt class="printed">{label}</dt><dd class="carbon">"{kilos(weight)} kg"</dd></div>
}
