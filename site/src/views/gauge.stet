// The range, drawn across the three grades.
import ../rules/amounts { Share, kilos, percent }
import ../rules/gauge_layout { position_of }
import ../rules/grading { Grade, Limits, Tally }

pub view Gauge(tally: Tally, limits: Limits) {
  <div class="gauge">
    <ul class="bands">
      for grade in Grade.all {
        <li class="grade-{grade.name}" class.ruled-out={tally.shortfall(grade, limits) is none}>
          <span><b>{grade.label}</b>" {extent(grade, limits)} "</span>
          <span class="outlook">{outlook(grade, tally, limits)}</span>
        </li>
      }
    </ul>
    <Span best={tally.best()} worst={tally.worst()} limits={limits}/>
  </div>
}

// The same, small enough for a table's row.
pub view RowGauge(best: Share, worst: Share, limits: Limits) {
  <div class="row-gauge"><Span best={best} worst={worst} limits={limits}/></div>
}

view Span(best: Share, worst: Share, limits: Limits) {
  (left, right) = (position_of(best, limits), position_of(worst, limits))

  <div
    class="span"
    role="img"
    aria-label="From {percent(best)}% to {percent(worst)}%"
    style.left="{left}%"
    style.width="{right - left}%"
  ></div>
}

fn extent(grade: Grade, limits: Limits) -> Text {
  match grade {
    :accept => "0 to {percent(limits.accept)}%"
    :downgrade => "to {percent(limits.downgrade)}%"
    :reject => "to 100%"
  }
}

fn outlook(grade: Grade, tally: Tally, limits: Limits) -> Text {
  more = tally.shortfall(grade, limits) else return "ruled out"
  match (more.clean, more.dirty) {
    (0, 0) => "whatever is left"
    (clean, 0) => "needs {kilos(clean)} kg more clean"
    (0, dirty) => "needs {kilos(dirty)} kg more dirty"
    (clean, dirty) => "needs {kilos(clean)} kg clean + {kilos(dirty)} kg dirty"
  }
}
