// Whole sessions at the desk, compared with a plain model of two tickets.
import ./bench { Bench }
import ./findings { weight_found }
import ./grading { Grade }
import ./materials { Material }

// Tubs go by the half kilogram in a sample of 20 kg, so they often land on a limit or overrun.
type Halves = Int where 1 <= it <= 24
type LineIndex = Int where 0 <= it <= 3
type AllowedHalves = Int where 0 <= it <= 2
type Miss = Int where -3 <= it <= 3

type Job =
  | weigh(Material, Halves)
  | correct(LineIndex, Material, Halves)
  | relabel(LineIndex, Material)
  | strike(LineIndex)
  | finish(Material, Miss)
  | correct_sample(Miss)
  | close_or_reopen
  | swap_trucks
  | set_allowance(AllowedHalves)
  | set_allowance_while_void(AllowedHalves, Miss)

data ModelLine { material: Material, halves: Int }

// Its weights are in half kilograms, and `per_thousand` is its allowance.
data Model {
  per_thousand: Int,
  sample: Int = 40,
  lines: List<ModelLine> = [],
  lost: Int? = none,
  undone: List<Int> = [],
  withdrawn: List<Grade> = [],
  old_allowances: List<Int> = [],
}

fn model_grade(dirty: Int, sample: Int) -> Grade {
  if dirty * 10 <= sample { :accept } else if dirty * 5 <= sample { :downgrade } else { :reject }
}

fn allowance_keys(halves: Int) -> Text { "/0{(F64(halves) * 2.5).to_fixed(1)} " }

fn keys_for(material: Material, halves: Int) -> Text {
  "32 {material.digit} {(F64(halves + 1) / 2.0).to_fixed(1)} "
}

// Does the job whether or not it's possible, and returns its keys. It's none if there's no such
// line.
fn Model.attempt(edit self, job: Job) -> Text? {
  match job {
    :weigh(material, halves) => @weigh(material, halves)
    :finish(material, miss) => @weigh(material, max(1, @sample - @total() + miss))
    :correct(at, material, halves) if at < @lines.size => @correct(at, material, halves)
    :relabel(at, material) if at < @lines.size => @correct(at, material, @lines[at].halves)
    :strike(at) if at < @lines.size => @correct(at, :glass, 0)
    :correct_sample(change) => {
      if @sample != 40 + change { @reopen() }
      @sample = 40 + change
      "*0   {(F64(@sample) / 2.0).to_fixed(1)} "
    }
    :close_or_reopen => {
      if @lost is none { @lost = @sample - @total() } else { @reopen() }
      "/9"
    }
    else => none
  }
}

fn Model.weigh(edit self, material: Material, halves: Int) -> Text {
  @lines.push(ModelLine { material, halves })
  keys_for(material, halves)
}

fn Model.correct(edit self, at: Int, material: Material, halves: Int) -> Text {
  if halves != @lines[at].halves { @reopen() }
  @lines[at] = ModelLine { material, halves }
  if halves == 0 { "*{at + 1} 0 " } else { "*{at + 1} {keys_for(material, halves)}" }
}

fn Model.reopen(edit self) {
  if @lost.take() is some(halves) { @undone.push(halves) }
}

fn Model.with_allowance(self, per_thousand: Int) -> Model {
  if per_thousand == @per_thousand { return self }
  Model { ..self, per_thousand, old_allowances: @old_allowances + [@per_thousand] }
}

// Returns whether the ticket changed.
fn Model.offer(edit self, per_thousand: Int) -> Bool {
  wanted = @with_allowance(per_thousand)
  if wanted == self or not wanted.is_possible() { return false }
  self = wanted
  true
}

fn Model.total(self) -> Int { @lines.sum(line => line.halves) }

fn Model.is_possible(self) -> Bool {
  allowed = @sample * @per_thousand / 1000
  lost = @lost else return @total() <= @sample + allowed
  0 < lost <= allowed and @total() + lost == @sample
}

// Each half kilogram that counts, in the order of the lines.
fn Model.counted(self) -> List<Material> {
  var halves = @lines.flat_map(line => List.filled(line.halves, line.material))
  halves.truncate(@sample)
  halves
}

fn Model.dirty(self) -> Int { @counted().count(material => material.digit >= '4') }

fn Model.unsorted(self) -> Int { @sample - @counted().size - (@lost else 0) }

fn Model.stamp(self) -> Grade? {
  best = model_grade(@dirty(), @sample)
  if best == model_grade(@dirty() + @unsorted(), @sample) { best } else { none }
}

test "two trucks' tickets agree with plain lists of what was keyed" (jobs: List<Job>) {
  var bench = Bench {}, model = Model { per_thousand: 50 }, parked = Model { per_thousand: 50 }
  bench.key_in("/05 1 1 20 + 2 2 20 ")
  for job in jobs {
    if job is :swap_trucks {
      bench.key_in("++")
      (model, parked) = (parked, model)
    } else if job is :set_allowance(halves) {
      bench.key_in(allowance_keys(halves))
      changed = [model.offer(halves * 25), parked.offer(halves * 25)].count(it => it)
      expect (bench.desk.notice?.text else "").contains("and {changed} ticket")
    } else if job is :set_allowance_while_void(halves, change) {
      bench.key_in("*0 0 {allowance_keys(halves)}")
      _ = parked.offer(halves * 25)
      if model.stamp() is some(grade) { model.withdrawn.push(grade) }

      // She tries a sample, and falls back on the one that the ticket had.
      var wanted = model
      bench.key_in(wanted.attempt(:correct_sample(change)) else panic("any sample can be keyed"))
      if wanted.sample != model.sample { wanted = wanted.with_allowance(halves * 25) }
      expect (bench.desk.notice?.tone == :refused) != wanted.is_possible()
      if wanted.is_possible() { model = wanted } else { bench.key_in("x*0    ") }
      _ = model.offer(halves * 25)
    } else {
      var wanted = model
      bench.key_in(wanted.attempt(job) else continue)
      if model.stamp() is some(grade) and wanted.stamp() != grade { wanted.withdrawn.push(grade) }
      expect (bench.desk.notice?.tone == :refused) != wanted.is_possible()
      if wanted.is_possible() { model = wanted } else { bench.press(:cancel) }
    }

    ticket = bench.ticket()
    tally = ticket.tally()
    expect tally.dirty == model.dirty() * 50 and tally.unsorted == model.unsorted() * 50
    expect tally.lost == (model.lost else 0) * 50
    expect ticket.over() == (model.total() - model.counted().size) * 50
    expect ticket.struck_losses.map(loss => Int(loss.weight))
      == model.undone.map(halves => halves * 50)
    expect ticket.allowance == model.per_thousand
    expect ticket.struck_allowances.map(it => Int(it)) == model.old_allowances
    expect ticket.stamp() == model.stamp()
    expect ticket.withdrawn.map(withdrawal => withdrawal.grade) == model.withdrawn
    for material in Material.all {
      expect weight_found(ticket, material) == model.counted().count(it => it == material) * 50
    }
  }
}
