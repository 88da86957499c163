// One truck's ticket. Only this file can change one, so its claims hold whatever the page does.
import json { Json }
import ./allowance { Allowance, allowed_weight, first_allowance }
import ./amounts { Weight }
import ./grading { Grade, Limits, Tally }
import ./lines {
  Line, Weighing, count_line, dirty_weight, is_tally_of, left_after, net_of, net_weight, tally_of,
}
import ./terms/plant { allowance_due, follows_plant, has_used_more }

part terms/record

// The number of a route or a truck.
pub type Code = Int where 1 <= it <= 999_999

pub data Heading { route: Code, truck: Code, sample: Weight } where sample > 0
pub data Release { grade: Grade, at: Moment }

// A stamp that a correction took back, and when the driver was released on it, if at all.
pub data Withdrawal { grade: Grade, released_at: Moment? }

// What was still unsorted when she closed out the sample, and how many lines it had then.
pub data Loss { weight: Weight, after_line: Size } where weight > 0

pub type Refusal =
  | too_far_over(over: Size, allowed: Weight)
  | too_far_short(unsorted: Weight, allowed: Weight)
  | nothing_unsorted
  | closed
  | not_stamped
  | already_released
  | void

pub type Ticket {
  pub readonly number: Int,
  pub readonly opened: Moment,
  pub readonly heading: Heading,
  pub readonly limits: Limits,
  pub readonly allowance: Allowance = first_allowance,
  pub readonly lines: List<Line> = [],
  pub readonly loss: Loss? = none,
  pub readonly struck_losses: List<Loss> = [],
  pub readonly struck_headings: List<Heading> = [],
  pub readonly struck_limits: List<Limits> = [],
  pub readonly struck_allowances: List<Allowance> = [],
  pub readonly struck_voids: Size = 0,
  pub readonly withdrawn: List<Withdrawal> = [],
  pub readonly release: Release? = none,
  pub readonly is_void: Bool = false,
  pub readonly is_example: Bool = false,
}
  // The tubs are never over the sample by more than the allowance.
  claim net_weight(@lines) <= @heading.sample + allowed_weight(@heading.sample, @allowance)
  // A loss is within the allowance too. It's just what the tubs are short by, so they aren't over.
  claim if @loss is some(loss) {
    loss.weight <= allowed_weight(@heading.sample, @allowance)
      and net_weight(@lines) + loss.weight == @heading.sample
  }
  // A ticket never says that the driver was released on a grade that its lines don't bear out.
  claim if @release is some(release) {
    not @is_void
      and tally_of(@heading.sample, @lines, is_closed: @loss is not none).verdict(@limits)
        == release.grade
  }
  // A correction outlasts every later change, even by a method that has yet to be written.
  claim every method { keeps_record(old self, self) }
  // No stamp goes without a trace. release_driver claims that it changes only the release.
  claim every pub method except [release_driver] { accounts_for_stamp(old self, self) }
  // No other change closes out a sample.
  claim every pub method except [close_out] { @loss is none or @loss == old @loss }
  // Once a driver has been released, nothing changes that load's percentage.
  claim every method {
    if old @has_driver_gone() { @has_driver_gone() and @allowance == old @allowance }
  }

pub Heading is Json
pub Release is Json
pub Withdrawal is Json
pub Loss is Json
pub Ticket is Json

pub fn Ticket.new(
  number: Int,
  opened: Moment,
  heading: Heading,
  limits: Limits,
  allowance: Allowance,
  is_example: Bool = false,
) -> Ticket {
  Ticket { number, opened, heading, limits, allowance, is_example }
}

// The most that the tubs may be over the sample, or that may be written off as lost.
pub fn Ticket.allowed(self) -> Weight { allowed_weight(@heading.sample, @allowance) }

pub fn Ticket.tally(self) -> Tally {
  // Sorted weight, loss included, plus unsorted always equals the sample.
  claim result.clean + result.dirty + result.lost + result.unsorted == @heading.sample
  claim result.clean + result.dirty == min(net_weight(@lines), @heading.sample)
  claim result.dirty == dirty_weight(@heading.sample, @lines)
  claim result.lost == (@loss?.weight else 0)
  claim result.lost * 1000 <= @heading.sample * @allowance
  claim never panics

  tally_of(@heading.sample, @lines, is_closed: @is_closed())
}

// `part` is what a line counts for, if that's less than its net weight. `so_far` is the tally of
// that line and the ones before it.
pub data Count { part: Weight?, so_far: Tally }

// There's one for each line.
pub fn Ticket.counts(self) -> List<Count> {
  claim result.size == @lines.size
  claim every at, count in result {
    left = left_after(@heading.sample, @lines[..at])
    is_tally_of(@heading.sample, @lines[..at + 1], count.so_far)
      and if @lines[at].net() > left { count.part == left } else { count.part is none }
  }

  var tally = Tally.untouched(@heading.sample), counts = List<Count>()
  for at, line in @lines {
    invariant is_tally_of(@heading.sample, @lines[..at], tally)

    counted = count_line(edit tally, line)
    counts.push(Count { part: if counted < line.net() { counted } else { none }, so_far: tally })
  }

  counts
}

// The part of the lines' net weight that counts for nothing.
pub fn Ticket.over(self) -> Weight {
  claim @tally().clean + @tally().dirty + result == net_weight(@lines)
  claim result * 1000 <= @heading.sample * @allowance
  claim result == 0 or @tally().lost == 0

  max(0, @total_net() - @heading.sample)
}

fn Ticket.total_net(self) -> Int {
  claim result == net_weight(@lines)

  @lines.sum(line => Int(line.net()))
}

// Fails unless lines that weigh `total` in all would fit `sample`.
fn check_fit(total: Int, sample: Weight, allowance: Allowance) {
  allowed = allowed_weight(sample, allowance)
  if total > sample + allowed { fail Refusal.too_far_over(total - sample, allowed) }
}

// The stamp is worked out and never stored, so it can't outlast the figures that earned it.
pub fn Ticket.stamp(self) -> Grade? {
  claim if @is_void { result is none } else { result == @tally().verdict(@limits) }

  if @is_void { none } else { @tally().verdict(@limits) }
}

pub fn Ticket.is_closed(self) -> Bool { @loss is not none }

pub fn Ticket.is_waiting(self) -> Bool { @release is none and not @is_void }

// This stays true if a correction withdraws the stamp that the driver left on.
fn Ticket.has_driver_gone(self) -> Bool {
  @release is not none or @withdrawn.any(withdrawal => withdrawal.released_at is not none)
}

pub fn Ticket.add(edit self, weighing: Weighing) {
  claim succeeds
    == (not @is_void
      and @loss is none
      and net_weight(old @lines) + weighing.net() <= @heading.sample + @allowed())
  claim if fails { identical(self, old self) }
  claim if succeeds { @lines == old @lines + [Line { current: weighing }] }
  claim identical(self, Ticket { ..old self, lines: @lines })

  // Once the stamp is down, sorting on can't lift it, so it's safe to let the driver go.
  claim if old @stamp() is some(grade) { @stamp() == grade }

  if @is_void { fail Refusal.void }
  if @is_closed() { fail Refusal.closed }
  check_fit(@total_net() + weighing.net(), @heading.sample, @allowance)
  @lines.push(Line { current: weighing })
}

// Writes off all that's unsorted as lost in sorting.
pub fn Ticket.close_out(edit self) {
  spec was = old @tally()
  claim succeeds == (not @is_void and 0 < was.unsorted <= @allowed())
  claim if fails { identical(self, old self) }
  claim if succeeds {
    @loss?.weight == was.unsorted and @loss?.after_line == @lines.size
  }

  claim identical(self, Ticket { ..old self, loss: @loss })

  // The range closes on its low end, so there's a stamp, and it's any that had already landed.
  claim if succeeds {
    @tally().best() == was.best() == @tally().worst() and @stamp() is not none
  }

  claim if old @stamp() is some(grade) { @stamp() == grade }

  if @refusal_to_close() is some(refusal) { fail refusal }
  @loss = Loss { weight: @tally().unsorted, after_line: @lines.size }
}

pub fn Ticket.refusal_to_close(self) -> Refusal? {
  unsorted = @tally().unsorted
  if @is_void { return :void }
  if unsorted == 0 { return :nothing_unsorted }
  if unsorted > @allowed() { :too_far_short(unsorted, @allowed()) } else { none }
}

// Strikes the loss through, which makes that weight unsorted again.
pub fn Ticket.reopen(edit self) {
  require @is_closed()
  claim succeeds == not @is_void
  claim if fails { identical(self, old self) } else { is_reopened(old self, self) }
  claim if succeeds { @tally().unsorted == old @tally().lost }
  claim @lines == old @lines and @heading == old @heading
  claim @limits == old @limits and @is_void == old @is_void

  if @is_void { fail Refusal.void }
  @withdraw_unless(tally_of(@heading.sample, @lines).verdict(@limits))
  strike(edit @loss, edit @struck_losses)
}

// This takes just the two fields, since a correction calls it while the ticket doesn't add up.
fn strike(edit loss: Loss?, edit struck: List<Loss>) {
  if loss.take() is some(undone) { struck.push(undone) }
}

// Strikes a line through, and writes `replacement` under it unless that's none.
pub fn Ticket.correct(edit self, index: Size, replacement: Weighing?) {
  require index < @lines.size
  spec was = old @lines[index]
  spec total = net_weight(old @lines) - was.net() + net_of(replacement)
  claim succeeds == (not @is_void and total <= @heading.sample + @allowed())
  claim if fails { identical(self, old self) } else { @lines[index].current == replacement }
  claim if succeeds and was.current is some(wrong) and was.current != replacement {
    @lines[index].struck == was.struck + [wrong]
  }

  claim @lines.size == old @lines.size and @heading == old @heading
  claim @limits == old @limits and @is_void == old @is_void
  claim @struck_headings == old @struck_headings and @struck_limits == old @struck_limits
  claim every other in 0..@lines.size { other == index or @lines[other] == old @lines[other] }
  claim reopens_if(@lines[index].net() != was.net(), old self, self)

  if @is_void { fail Refusal.void }
  check_fit(@total_net() - @lines[index].net() + net_of(replacement), @heading.sample, @allowance)
  if replacement == @lines[index].current { return }
  var lines = @lines
  lines[index] = @lines[index].corrected(replacement)
  is_closed = @is_closed() and net_of(replacement) == @lines[index].net()
  @withdraw_unless(tally_of(@heading.sample, lines, is_closed).verdict(@limits))
  if not is_closed { strike(edit @loss, edit @struck_losses) }
  @lines = lines
}

pub fn Ticket.correct_heading(edit self, heading: Heading) {
  spec most = heading.sample + allowed_weight(heading.sample, old @allowance)
  claim succeeds == (not @is_void and net_weight(@lines) <= most)
  claim if fails { identical(self, old self) } else { records_heading(old self, self, heading) }
  claim records_allowance(old self, self, old @allowance)
  claim @limits == old @limits and @is_void == old @is_void

  if @is_void { fail Refusal.void }
  @write_heading(heading, @allowance)
}

// A void ticket has missed any change of the plant's `limits` or `allowance`, so it catches up.
pub fn Ticket.bring_back(edit self, heading: Heading, limits: Limits, allowance: Allowance) {
  require @is_void
  spec due = allowance_due(old self, heading, allowance)
  claim succeeds == (net_weight(@lines) <= heading.sample + allowed_weight(heading.sample, due))
  claim if fails { identical(self, old self) } else { records_heading(old self, self, heading) }
  claim if succeeds { not @is_void and records_allowance(old self, self, due) }
  claim @limits == if follows_plant(self) { limits } else { old @limits }

  // The void is lifted last, so that no stamp lands on figures that are about to change.
  uptake = @uptake(allowance, returning: heading)
  @write_heading(heading, if uptake is :both { allowance } else { @allowance })
  if uptake is not :neither { @change_limits(limits) }
  @struck_voids += 1
  @is_void = false
}

// The sample and the allowance change at once, since the lines might not fit halfway through.
fn Ticket.write_heading(edit self, heading: Heading, allowance: Allowance) {
  proved require allowance == @allowance or @uptake(allowance, returning: heading) is :both

  check_fit(@total_net(), heading.sample, allowance)
  is_closed = @is_closed() and heading.sample == @heading.sample
  @withdraw_unless(tally_of(heading.sample, @lines, is_closed).verdict(@limits))
  if not is_closed { strike(edit @loss, edit @struck_losses) }
  if heading != @heading { @struck_headings.push(@heading) }
  if allowance != @allowance { @struck_allowances.push(@allowance) }
  @heading = heading
  @allowance = allowance
}

// Which of the plant's limits and allowance a ticket gets.
pub type Uptake = neither | only_limits | both

// Only this decides it, for /5, for /0, and for a void ticket that's `returning` with a heading.
pub fn Ticket.uptake(self, allowance: Allowance, returning: Heading? = none) -> Uptake {
  if @has_driver_gone() or (@is_void and returning is none) { return :neither }

  // With a new sample, what was over or lost is worked out afresh, so it can't stand in the way.
  has_new_sample = returning is some(heading) and heading.sample != @heading.sample
  if has_new_sample or @is_within(allowance) { :both } else { :only_limits }
}

pub fn Ticket.change_limits(edit self, limits: Limits) {
  claim @limits == limits and @lines == old @lines and @heading == old @heading
  claim @is_void == old @is_void and has_same_losses(old self, self)

  if limits == @limits { return }
  @withdraw_unless(@tally().verdict(limits))
  @struck_limits.push(@limits)
  @limits = limits
}

// Whether what's over or lost is no more than `allowance` would permit.
fn Ticket.is_within(self, allowance: Allowance) -> Bool {
  claim result == not has_used_more(self, allowance)

  max(@over(), @loss?.weight else 0) <= allowed_weight(@heading.sample, allowance)
}

pub fn Ticket.change_allowance(edit self, allowance: Allowance) {
  require not @has_driver_gone() and @is_within(allowance)
  claim changes_only_allowance(old self, self, allowance)

  if allowance == @allowance { return }
  @struck_allowances.push(@allowance)
  @allowance = allowance
}

pub fn Ticket.make_void(edit self) {
  claim @is_void and @stamp() is none and has_same_losses(old self, self)
  claim @lines == old @lines and @heading == old @heading and @limits == old @limits

  @withdraw_unless(none)
  @is_void = true
}

pub fn Ticket.release_driver(edit self, now: Moment) {
  claim succeeds == (old @stamp() is not none and old @release is none)
  claim if fails { identical(self, old self) } else { @release?.grade == @stamp() }
  claim if succeeds { @release?.at == now }
  claim identical(self, Ticket { ..old self, release: @release })

  if @is_void { fail Refusal.void }
  if @release is not none { fail Refusal.already_released }
  grade = @stamp() else fail Refusal.not_stamped
  @release = Release { grade, at: now }
}

// Call this just before a change, with the stamp that the ticket will have after it.
fn Ticket.withdraw_unless(edit self, next_stamp: Grade?) {
  grade = @stamp() else return
  if next_stamp == grade { return }
  @withdrawn.push(Withdrawal { grade, released_at: @release?.at })
  @release = none
}
