import ./book { Setup }
import ./examples { example_tickets }
import ./findings { weight_found }
import ./grading { Grade }
import ./hints { notice_text }
import ./keys { key_for }
import ./lines { Weighing }
import ./materials { Material }
import ./prompts { prompt_for }
import ./ticket { Ticket }

// A desk and its book, with no page round them.
data Bench { desk: Desk = Desk {}, book: Book = Book { tickets: [], setup: Setup {} } }

fn Bench.press(edit self, key: Key) {
  :done(some(effect)) = @desk.press(key, @book, Clock.now()) else return
  match effect {
    :write(ticket) => @file(ticket)
    :set_up(setup, changed) => {
      @book.setup = setup
      for ticket in changed { @file(ticket) }
    }
    :remove_examples => {
      @book.setup.wants_examples = false
      @book.tickets.retain(ticket => not ticket.is_example)
      @desk.catch_up(@book)
    }
    :print => {}
  }
}

fn Bench.file(edit self, ticket: Ticket) {
  @book.tickets.retain(other => other.number != ticket.number)
  @book.tickets.push(ticket)
  @book.tickets.sort_by(other => other.number)
}

// A space stands for Enter, and an x for Escape.
fn Bench.key_in(edit self, keys: Str) {
  for key in keys.chars {
    @press(if key == 'x' { :cancel } else { key_for("{key}", "") else :enter })
  }
}

fn Bench.ticket(self) -> Ticket { @book.ticket(@desk.current) else panic("no ticket is out") }

fn Bench.boxes(self) -> List<Text> { @desk.form.fields.map(field => field.text) }

fn after(keys: Str) -> Bench {
  var bench = Bench {}
  bench.key_in("14 207 60 {keys}")
  bench
}

test "the empty tub's weight comes off the reading" {
  bench = after("21 4 3.9 ")
  expect bench.ticket().tally().dirty == 250 and bench.boxes() == ["", "", ""]
}

test "a line goes whole on the ticket that's out, whichever tub it's in" {
  (tub, tare) = each(
    (11, 320),
    (12, 315),
    (13, 325),
    (21, 140),
    (22, 135),
    (23, 145),
    (31, 45),
    (32, 50),
    (33, 40),
  )
  bench = after("+ 2 2 60 + 3 3 60 +2 {tub} 6 7.25 ")
  weighing = Weighing { tub, material: :textiles, gross: 725, tare }
  expect bench.book.tickets.map(ticket => ticket.lines.size) == [0, 1, 0]
  expect bench.book.tickets[1].lines[0].current == weighing
}

test "doubled Enters change nothing" {
  expect after("  21  4  3.9   ").ticket() == after("21 4 3.9 ").ticket()
}

test "a wrong line stays as it was typed, with the cursor on what's wrong" {
  (line, box, reason) = each(
    ("99 4 3.9", 0, "There's no tub 99."),
    ("21 44 3.9", 1, "There's no material 44."),
    ("21 4 3..9", 2, "A weight is up to 999.99 kg, with at most two decimals."),
    ("21 4 1.4", 2, "Tub 21 weighs 1.40 kg empty, so the scale has to show more than that."),
    ("21 4 62.01", 2, "The tubs would be 0.61 kg over the sample, and the allowance is 0.60 kg."),
  )
  bench = after("{line} ")
  expect bench.boxes().join(" ") == line and bench.desk.form.at == box
  expect bench.desk.notice == Notice { tone: :refused, text: reason }
  expect bench.ticket().lines.is_empty()
}

test "typing on past a refusal loses neither line's keys, and enters nothing" {
  bench = after("99 4 3.9 11 1 20 ")
  expect bench.boxes() == ["9911", "41", "3.920"] and bench.ticket().lines.is_empty()
}

test "the menu doesn't swallow a point" {
  ticket = after("21 4 5//.5 ").ticket()
  expect ticket.lines.map(line => line.current?.gross else 0) == [550] and ticket.stamp() is none
}

test "nor does it swallow an Enter" {
  keys = each("21// 4 5 ", "21 4 5.// 11 1 9 ")
  expect after(keys) == after(keys.replace("/", ""))
}

test "8 is an ordinary digit once the examples are off the menu" {
  expect after("/8 21 4 2//8").boxes() == ["21", "4", "28"]
}

test "an Enter doesn't answer a question that the menu is covering" {
  expect after("/8/ ").desk.mode == :removing_examples
}

test "a ticket isn't opened on a wrong heading" {
  var bench = Bench {}
  bench.key_in(each("0 207 60 ", "1.5 207 60 ", "14 1000000 60 ", "14 207 0 ", "14 207 1000 "))
  expect bench.book.tickets.is_empty() and bench.desk.notice?.tone == :refused
}

test "a line that was put aside doesn't come back once it's written or cleared" {
  var bench = after("21 4 3" + each("***", "++-", "+++", "//4-", "//7", "++ +1 "))
  expect bench.boxes() == ["21", "4", "3"]
  (key, lines) = each((Key.enter, 1), (Key.cancel, 0))
  bench.press(key)
  bench.press(:enter)
  expect bench.boxes() == ["", "", ""] and bench.ticket().lines.size == lines
}

test "a late line can be corrected, and one that isn't there is refused" {
  var bench = after("31 3 1 ".repeat(11) + "21 4 3 *13 ")
  expect bench.desk.notice == Notice { tone: :refused, text: "There's no line 13 on this ticket." }
  bench.key_in("-2   4 ")
  expect bench.ticket().tally().dirty == 260 and bench.ticket().tally().clean == 605
}

test "with no truck waiting, a second + stays on her ticket" {
  expect after("11 1 60 /1++").desk.current == 1
}

test "a correction is dropped if its line is no longer on file" {
  var desk = copy after("21 4 3 * ").desk
  desk.catch_up(after("").book)
  expect desk == Desk { current: 1, mode: :weighing }
}

// Each set of boxes, with some of her typing in it. In the last three, the cursor has moved on to
// text that the page filled in.
const entries_under_way: List<Text> = [
  "21 4 2", "21 ", "+ 1 1 6", "*1", "*1   4", "*0   7", "+1", "/31", "/41", "/5 3", "/67 2", "/02",
  "*1 22 ", "*0 15 ", "/55 ",
]

test "in any set of boxes, one sign only lands, and what she types on saves nothing" {
  before = after("21 4 3 " + entries_under_way[each(0..entries_under_way.size)])
  (sign, at) = (each("/", "*", "+"), before.desk.form.at)
  var bench = copy before
  bench.key_in("{sign}7")
  expect bench.boxes()[at] == "{before.desk.form.fields[at].typed()}{sign}7"
  bench.key_in(" 1 2 ")
  expect bench.book == before.book and bench.desk.mode == before.desk.mode
}

test "in any set of boxes, a sign pressed twice does what one press does with nothing typed" {
  before = after("21 4 3 " + entries_under_way[each(0..entries_under_way.size)])
  sign = each("/", "*", "+")
  var twice = copy before, once = copy before
  twice.key_in(sign.repeat(2))
  once.desk.form = Form.blank(before.desk.form.fields.size)
  once.key_in(sign)
  expect Desk { ..twice.desk, form: once.desk.form, drafts: once.desk.drafts } == once.desk
  if twice.desk.mode == before.desk.mode {
    expect twice.desk.form == Form { ..before.desk.form, standing: once.desk.form.standing }
  }
}

test "text that the page filled in isn't her typing, and nor is a line that's put aside" {
  (keys, mode) = each(
    ("*1   *", Mode.weighing),
    ("/5 +", Mode.parking),
    ("21**+", Mode.parking),
    ("21//+", Mode.parking),
  )
  expect after("21 4 3 {keys}").desk.mode == mode
}

test "only the sign that ends the current box is taken back" {
  (keys, boxes) = each(("2+*+", "2+*+,,"), ("2/5/", "2/5/,,"), ("2+ +", "2+,+,"), ("2+//-", "2+,,"))
  expect after(keys).boxes().join(",") == boxes
}

test "Enter puts the cursor on a sign in an earlier box" {
  bench = after("21 +4 3 ")
  expect bench.desk.form.at == 1 and bench.desk.notice?.tone == :refused
}

test "a 0 strikes nothing out while another box has a sign in it" {
  var bench = after("21 4 3 *{each(0, 1)} 0")
  for key in [Key.next, :park, :previous, :enter] { bench.press(key) }
  expect bench.book == after("21 4 3 ").book and bench.desk.notice?.tone == :refused
}

test "the page's text comes back from under her signs, with another tab's change to it" {
  var bench = after("21 4 3 *1 22  +/")
  bench.book = after("21 4 3 *1   9 ").book
  bench.desk.catch_up(bench.book)
  bench.key_in("/-+")
  expect bench.boxes() == ["22", "4", "9.00"]
}

// Each kind of entry that saves something, as far as the key that's refused.
const refused_entries: List<Text> = [
  "21 4 0 ", "2 4 3 ", "+ 1 1 0 ", "+ 0 1 6 ", "*1   0 ", "*0   1 ", "/525  ", "/5 1 ", "/60 2 ",
  "/67 . ", "/05.1 ", "/0. ", "*1 +", "*0 +", "*1   4++", "*1 /1", "*0 /4",
]

type Move = add_digit | erase | enter | step_back | open_menu | turn_away | command | click | reload

test "what's typed on top of a refused entry is saved only once she has erased" (
  moves: List<Move>,
) {
  var bench = after("21 4 3 " + refused_entries[each(0..refused_entries.size)])
  var has_added = false, has_erased = false
  for move in moves {
    before = bench.desk.form
    match move {
      :add_digit => bench.key_in("1")
      :erase => bench.key_in("-")
      :step_back => bench.press(:previous)
      :open_menu => if bench.desk.shows_typing() { bench.key_in("//-") }
      :turn_away if bench.desk.mode.is_main_work() => bench.key_in("++-")
      :turn_away | :command | :click => if bench.desk.mode.is_correction() {
        presses = if bench.desk.shows_typing() { 2 } else { 1 }
        if move is :turn_away { bench.key_in("+".repeat(presses)) }
        if move is :command { bench.key_in("{"/".repeat(presses)}9") }
        if move is :click { _ = bench.desk.turn_to(none) }
        (has_added, has_erased) = (has_added and not has_erased, false)
      }
      :reload => bench.desk = json.decode<Desk>(json.encode(bench.desk))
      :enter => {
        for _ in before.fields { bench.press(:next) }
        outcome = bench.desk.press(:enter, bench.book, Clock.now())
        if outcome is :typed { continue }
        must_erase = has_added and not has_erased
        expect outcome is :refused or not must_erase
        notice = bench.desk.notice else panic("she is told how each entry ends")
        expect notice_text(notice, bench.desk, bench.book).contains("Erase first") == must_erase
        if outcome is :done(_) { return }
        (has_added, has_erased) = (must_erase, false)
      }
    }

    if bench.desk.form.is_blank() { return }
    if move is :add_digit { has_added = true }
    if move is :erase and bench.desk.form.fields != before.fields { has_erased = true }
  }
}

test "a - that only steps back or closes the menu hasn't erased anything" {
  var bench = after("21 4 ")
  for key in [Key.previous, :erase, :next] { bench.press(key) }
  bench.key_in(each("3 - 4  ", "3 4//-  "))
  expect bench.boxes() == ["21", "4", "3"] and bench.ticket().lines.is_empty()
}

test "Escape clears a refused entry, and the next one owes nothing to it" {
  expect after("21 4 0 11 x21 4 3 ") == after("21 4 3 ")
}

test "a refused number that only picks a ticket can be added to" {
  expect after("+ 2 2 60 +0 1 ").desk.current == 1
}

fn with_examples() -> Bench {
  book = Book { tickets: example_tickets(Clock.now()), setup: Setup {} }
  Bench { desk: Desk.at_newest(book), book }
}

test "a tab that slept through the examples' removal doesn't carry their typing to a real ticket" {
  var asleep = with_examples(), awake = with_examples()
  asleep.key_in("+1 33 5 2")
  awake.key_in("/8 1 100 50 ")
  asleep.desk.catch_up(awake.book)
  expect asleep.boxes() == ["", "", ""]
}

// Types over the chosen boxes, and presses Enter after every one.
fn typed_over(texts: [Text], is_chosen: [Bool]) -> Text {
  List.filled_by(texts.size, at => if is_chosen[at] { "{texts[at]} " } else { " " }).join("")
}

test "a change comes out the same however much of it was keyed before another tab's" (
  my_boxes: [Bool; 3],
  their_boxes: [Bool; 3],
  head_start: u8,
) {
  (opener, my_texts, their_texts) = each(
    ("*1 ", "31 5 7", "32 6 8"),
    ("*0 ", "15 208 70", "16 209 80"),
    ("/5", "5 25", "6 26"),
    ("/0", "2", "3"),
  )
  mine = typed_over(my_texts.words().list().map(it => "{it}"), my_boxes)
  theirs = typed_over(their_texts.words().list().map(it => "{it}"), their_boxes)
  pause = head_start % mine.size

  var bench = after("21 4 3 {opener}{mine[..pause]}")
  bench.book = after("21 4 3 {opener}{theirs}").book
  bench.desk.catch_up(bench.book)
  bench.key_in(mine[pause..])
  expect bench == after("21 4 3 {opener}{theirs}{opener}{mine}")
}

// Tubs go by the half kilogram in a sample of 20 kg, so they often land on a limit or overrun.
type Halves = Int where 1 <= it <= 24
type LineIndex = Int where 0 <= it <= 3
type AllowedHalves = Int where 0 <= it <= 2
type Miss = Int where -3 <= it <= 3

type Job =
  | weigh(Material, Halves)
  | correct(LineIndex, Material, Halves)
  | relabel(LineIndex, Material)
  | strike(LineIndex)
  | finish(Material, Miss)
  | correct_sample(Miss)
  | close_or_reopen
  | swap_trucks
  | set_allowance(AllowedHalves)
  | set_allowance_while_void(AllowedHalves, Miss)

data ModelLine { material: Material, halves: Int }

// Its weights are in half kilograms, and `per_thousand` is its allowance.
data Model {
  per_thousand: Int,
  sample: Int = 40,
  lines: List<ModelLine> = [],
  lost: Int? = none,
  undone: List<Int> = [],
  withdrawn: List<Grade> = [],
  old_allowances: List<Int> = [],
}

fn model_grade(dirty: Int, sample: Int) -> Grade {
  if dirty * 10 <= sample { :accept } else if dirty * 5 <= sample { :downgrade } else { :reject }
}

fn allowance_keys(halves: Int) -> Text { "/0{(F64(halves) * 2.5).to_fixed(1)} " }

fn keys_for(material: Material, halves: Int) -> Text {
  "32 {material.digit} {(F64(halves + 1) / 2.0).to_fixed(1)} "
}

// Does the job whether or not it's possible, and returns its keys. It's none if there's no such
// line.
fn Model.attempt(edit self, job: Job) -> Text? {
  match job {
    :weigh(material, halves) => @weigh(material, halves)
    :finish(material, miss) => @weigh(material, max(1, @sample - @total() + miss))
    :correct(at, material, halves) if at < @lines.size => @correct(at, material, halves)
    :relabel(at, material) if at < @lines.size => @correct(at, material, @lines[at].halves)
    :strike(at) if at < @lines.size => @correct(at, :glass, 0)
    :correct_sample(change) => {
      if @sample != 40 + change { @reopen() }
      @sample = 40 + change
      "*0   {(F64(@sample) / 2.0).to_fixed(1)} "
    }
    :close_or_reopen => {
      if @lost is none { @lost = @sample - @total() } else { @reopen() }
      "/9"
    }
    else => none
  }
}

fn Model.weigh(edit self, material: Material, halves: Int) -> Text {
  @lines.push(ModelLine { material, halves })
  keys_for(material, halves)
}

fn Model.correct(edit self, at: Int, material: Material, halves: Int) -> Text {
  if halves != @lines[at].halves { @reopen() }
  @lines[at] = ModelLine { material, halves }
  if halves == 0 { "*{at + 1} 0 " } else { "*{at + 1} {keys_for(material, halves)}" }
}

fn Model.reopen(edit self) {
  if @lost.take() is some(halves) { @undone.push(halves) }
}

fn Model.with_allowance(self, per_thousand: Int) -> Model {
  if per_thousand == @per_thousand { return self }
  Model { ..self, per_thousand, old_allowances: @old_allowances + [@per_thousand] }
}

// Returns whether the ticket changed.
fn Model.offer(edit self, per_thousand: Int) -> Bool {
  wanted = @with_allowance(per_thousand)
  if wanted == self or not wanted.is_possible() { return false }
  self = wanted
  true
}

fn Model.total(self) -> Int { @lines.sum(line => line.halves) }

fn Model.is_possible(self) -> Bool {
  allowed = @sample * @per_thousand / 1000
  lost = @lost else return @total() <= @sample + allowed
  0 < lost <= allowed and @total() + lost == @sample
}

// Each half kilogram that counts, in the order of the lines.
fn Model.counted(self) -> List<Material> {
  var halves = @lines.flat_map(line => List.filled(line.halves, line.material))
  halves.truncate(@sample)
  halves
}

fn Model.dirty(self) -> Int { @counted().count(material => material.digit >= '4') }

fn Model.unsorted(self) -> Int { @sample - @counted().size - (@lost else 0) }

fn Model.stamp(self) -> Grade? {
  best = model_grade(@dirty(), @sample)
  if best == model_grade(@dirty() + @unsorted(), @sample) { best } else { none }
}

test "two trucks' tickets agree with plain lists of what was keyed" (jobs: List<Job>) {
  var bench = Bench {}, model = Model { per_thousand: 50 }, parked = Model { per_thousand: 50 }
  bench.key_in("/05 1 1 20 + 2 2 20 ")
  for job in jobs {
    if job is :swap_trucks {
      bench.key_in("++")
      (model, parked) = (parked, model)
    } else if job is :set_allowance(halves) {
      bench.key_in(allowance_keys(halves))
      changed = [model.offer(halves * 25), parked.offer(halves * 25)].count(it => it)
      expect (bench.desk.notice?.text else "").contains("and {changed} ticket")
    } else if job is :set_allowance_while_void(halves, change) {
      bench.key_in("*0 0 {allowance_keys(halves)}")
      _ = parked.offer(halves * 25)
      if model.stamp() is some(grade) { model.withdrawn.push(grade) }

      // She tries a sample, and falls back on the one that the ticket had.
      var wanted = model
      bench.key_in(wanted.attempt(:correct_sample(change)) else panic("any sample can be keyed"))
      if wanted.sample != model.sample { wanted = wanted.with_allowance(halves * 25) }
      expect (bench.desk.notice?.tone == :refused) != wanted.is_possible()
      if wanted.is_possible() { model = wanted } else { bench.key_in("x*0    ") }
      _ = model.offer(halves * 25)
    } else {
      var wanted = model
      bench.key_in(wanted.attempt(job) else continue)
      if model.stamp() is some(grade) and wanted.stamp() != grade { wanted.withdrawn.push(grade) }
      expect (bench.desk.notice?.tone == :refused) != wanted.is_possible()
      if wanted.is_possible() { model = wanted } else { bench.press(:cancel) }
    }

    ticket = bench.ticket()
    tally = ticket.tally()
    expect tally.dirty == model.dirty() * 50 and tally.unsorted == model.unsorted() * 50
    expect tally.lost == (model.lost else 0) * 50
    expect ticket.over() == (model.total() - model.counted().size) * 50
    expect ticket.struck_losses.map(loss => Int(loss.weight))
      == model.undone.map(halves => halves * 50)
    expect ticket.allowance == model.per_thousand
    expect ticket.struck_allowances.map(it => Int(it)) == model.old_allowances
    expect ticket.stamp() == model.stamp()
    expect ticket.withdrawn.map(withdrawal => withdrawal.grade) == model.withdrawn
    for material in Material.all {
      expect weight_found(ticket, material) == model.counted().count(it => it == material) * 50
    }
  }
}

const bursts: List<Text> = [
  " ", " ", " ", "-", "*", "+", "/", ".", "0", "1", "2", "3", "4", "5", "6", "7", "8", "31 4 5 ",
  "11 1 12.5 ", "**", "++", "//", "9", "/9", "11 1 14.8 ", "31 4 .9 ", "/00 ", "/03 ",
]

test "however the pad is mashed, each box has its caption and all of it survives a reload" (
  picks: List<u8>,
) {
  var bench = with_examples()
  for pick in picks {
    bench.key_in(bursts[pick % bursts.size])
    desk = bench.desk
    shown = if desk.mode.has_boxes() and not desk.is_menu_open { desk.form.fields.size } else { 0 }
    expect prompt_for(desk, bench.book).captions.size == shown
    expect json.try_decode<Desk>(json.encode(desk)) == Desk { ..desk, notice: none }
  }

  for ticket in bench.book.tickets {
    expect json.try_decode<Ticket>(json.encode(ticket)) == ticket
  }
}

test "no two tickets ever have the same number, even if the first has been removed" (
  picks: List<u8>,
) {
  jobs: List<Text> = ["+ 1 1 20 ", "/8 ", "*0 0 ", "++"]
  var bench = with_examples()
  var used = Set<Int>()
  for pick in picks {
    for ticket in bench.book.tickets { used.add(ticket.number) }
    bench.key_in(jobs[pick % jobs.size])
    bench.press(:cancel)
    expect not used.has(bench.book.next_number())
  }
}

const stamp_movers: List<Text> = [
  "11 1 12.5 ", "21 5 11 ", "* 0 ", "*    ", "*0 0 ", "*0   70 ", "*0   60 ", "/55 11 ", "/526 70 ",
  "/510 20 ", "++", "11 1 12.2 21 5 4 ", "/9",
]

test "she hears of every stamp that lands or is withdrawn, on any ticket" (picks: List<u8>) {
  var bench = with_examples()
  for key in picks.map(pick => stamp_movers[pick % stamp_movers.size]).join("x").chars {
    before = bench.book.tickets.map(ticket => ticket.stamp())
    bench.key_in("{key}")
    var moved = List<Grade?>()
    for at, ticket in bench.book.tickets {
      if ticket.stamp() != before[at] { moved.push(before[at]) }
    }

    if moved.is_empty() { continue }
    expect bench.desk.notice?.tone.name
      == if moved.all(was => was is none) { "stamped" } else { "withdrawn" }
  }
}
