// The blue card, which has the plant's limits, allowance and tubs.
import ../rules/amounts { kilos, percent }
import ../rules/book { Setup }
import ./masthead { Masthead }

pub view SetupSheet(setup: Setup) {
  (accept, downgrade) = (percent(setup.limits.accept), percent(setup.limits.downgrade))

  <article class="sheet-body blue">
    <Masthead title="Limits and tubs" copy_name="Blue card · keep by the scale"/>
    <h2 class="printed">"Contamination limits"</h2>
    <dl class="limits">
      <Entry class="grade-accept" term="Accept" text="up to {accept}%"/>
      <Entry class="grade-downgrade" term="Downgrade" text="up to {downgrade}%"/>
      <Entry class="grade-reject" term="Reject" text="over {downgrade}%"/>
    </dl>
    <p>"New limits apply to every truck that's still waiting. A released load keeps its own."</p>
    <dl class="allowance">
      <Entry term="Allowance, over or lost" text="up to {percent(setup.allowance)}% of the sample"/>
    </dl>
    <p>
      "A new allowance goes to new tickets, waiting trucks, and void tickets as they're brought "
      "back. A load keeps its own if it was ever released, or has already used more."
    </p>
    <h2 class="printed">"Empty tubs"</h2>
    <dl class="tub-list">
      for tub in setup.tubs { <Entry term="Tub {tub.code}" text="{kilos(tub.tare)} kg"/> }
    </dl>
    <p>"A line that's already written keeps the empty weight that its tub had then."</p>
  </article>
}

view Entry(term: Str, text: Str, ...div) {
  <div ...><dt class="printed">{term}</dt><dd class="carbon">{text}</dd></div>
}
