// The lines of a ticket, and what they add up to.
import json { Json }
import ./amounts { Weight }
import ./grading { Tally }
import ./materials { Material }

pub type TubCode = Int where 1 <= it <= 99

// The tub's empty weight is copied here, so that reweighing a tub doesn't rewrite old tickets.
pub data Weighing { tub: TubCode, material: Material, gross: Weight, tare: Weight }
  where tare < gross

pub Weighing is Json

pub fn Weighing.net(self) -> Weight {
  claim result + @tare == @gross

  @gross - @tare
}

// `struck` has what the line said before each correction. A line that has been struck out
// altogether has no `current`.
pub data Line { current: Weighing?, struck: List<Weighing> = [] }

pub Line is Json

pub fn net_of(weighing: Weighing?) -> Weight {
  claim result == (weighing?.gross else 0) - (weighing?.tare else 0)

  if weighing is some(weighed) { weighed.net() } else { 0 }
}

pub fn Line.corrected(self, replacement: Weighing?) -> Line {
  claim result.current == replacement
  claim if @current is some(was) {
    result.struck == @struck + [was]
  } else {
    result.struck == @struck
  }

  var struck = @struck
  if @current is some(was) { struck.push(was) }
  Line { current: replacement, struck }
}

pub fn Line.net(self) -> Weight {
  // What's struck through weighs nothing.
  claim result == (@current?.gross else 0) - (@current?.tare else 0)

  net_of(@current)
}

pub fn Line.dirt(self) -> Weight {
  claim result
    == if @current?.material is some(:glass | :paper | :bottles | :cans) { 0 } else { @net() }

  if @current is some(weighing) and weighing.material.is_contaminant { weighing.net() } else { 0 }
}

pub spec fn net_weight(lines: [Line]) -> Int { lines.sum(line => Int(line.net())) }

// What these lines leave of the sample, which is the most that the next one can count for.
pub spec fn left_after(sample: Weight, lines: [Line]) -> Int { max(0, sample - net_weight(lines)) }

pub spec fn dirty_weight(sample: Weight, lines: [Line]) -> Int {
  last = lines.last() else return 0
  earlier = lines[..lines.size - 1]
  dirty_weight(sample, earlier) + min(last.dirt(), left_after(sample, earlier))
}

// The tally is that of just these lines, with nothing written off as lost.
pub spec fn is_tally_of(sample: Weight, lines: [Line], tally: Tally) -> Bool {
  tally.sample == sample
    and tally.dirty == dirty_weight(sample, lines)
    and tally.clean + tally.dirty == min(net_weight(lines), sample)
    and tally.lost == 0
}

// The lines count in order, until the sample is used up. If it's closed out, what they leave is
// lost.
pub fn tally_of(sample: Weight, lines: [Line], is_closed: Bool = false) -> Tally {
  proved require sample > 0
  claim result.sample == sample and result.dirty == dirty_weight(sample, lines)
  claim result.lost + result.unsorted == left_after(sample, lines)
  claim if is_closed { result.unsorted == 0 } else { result.lost == 0 }
  claim never panics

  var tally = Tally.untouched(sample)
  for at, line in lines {
    invariant is_tally_of(sample, lines[..at], tally)

    _ = count_line(edit tally, line)
  }

  if is_closed { (tally.lost, tally.unsorted) = (tally.unsorted, 0) }
  tally
}

// Only this works out what a line counts for, which is its net weight, up to what's still unsorted.
// It moves that much out of the pile, and returns it.
pub fn count_line(edit tally: Tally, line: Line) -> Weight {
  counted = min(line.net(), tally.unsorted)
  if line.dirt() > 0 {
    (tally.dirty, tally.unsorted) = (tally.dirty + counted, tally.unsorted - counted)
  } else {
    (tally.clean, tally.unsorted) = (tally.clean + counted, tally.unsorted - counted)
  }

  counted
}
