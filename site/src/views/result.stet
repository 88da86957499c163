// The main figure, and the stamp beside it.
import locale
import ../rules/amounts { percent }
import ../rules/grading { Tally }
import ../rules/ticket { Ticket }

pub view Result(ticket: Ticket) {
  <div class="result">
    <Range tally={ticket.tally()}/>
    <div class="stamp-place">
      if ticket.stamp() is some(grade) {
        <div class="stamp grade-{grade.name}" key={grade}>
          <strong>{grade.label}</strong>
          if ticket.release is some(release) {
            <span>"Driver released {locale.moment_time(release.at)}"</span>
          } else {
            <span>"Driver may go"</span>
          }
        </div>
      } else if ticket.is_void {
        <div class="stamp"><strong>"Void"</strong></div>
      } else {
        <p class="unstamped printed">"Too early to call"</p>
      }
    </div>
  </div>
}

pub view Amendments(ticket: Ticket) {
  if ticket.withdrawn.is_empty()
      and ticket.struck_limits.is_empty()
      and ticket.struck_allowances.is_empty()
      and ticket.struck_voids == 0 {
    return
  }
  <ul class="amendments carbon" aria-label="Amendments">
    for at, withdrawal in ticket.withdrawn key at {
      <li>
        <del class="old-stamp">{withdrawal.grade.label}</del>
        " withdrawn"
        if withdrawal.released_at is some(time) { " (driver released {locale.moment_time(time)})" }
      </li>
    }
    for _ in 0..ticket.struck_voids { <li><del class="old-stamp">"Void"</del>" lifted"</li> }
    for at, limits in ticket.struck_limits key at {
      <li><del>"Limits {percent(limits.accept)}% and {percent(limits.downgrade)}%"</del></li>
    }
    for at, allowance in ticket.struck_allowances key at {
      <li><del>"Allowance {percent(allowance)}%"</del></li>
    }
  </ul>
}

view Range(tally: Tally) {
  <section class="range" aria-label="Contamination">
    <h2 class="printed">"Contamination"</h2>
    <p><b class="carbon">{percent(tally.best())}<small>"%"</small></b>"if the rest is clean"</p>
    <span class="to carbon">"to"</span>
    <p><b class="carbon">{percent(tally.worst())}<small>"%"</small></b>"if the rest is dirty"</p>
  </section>
}
