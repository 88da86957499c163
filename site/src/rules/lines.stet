// The lines of a ticket, and what they add up to.
import json { Json }
import ./amounts { Weight }
import ./grading { Tally }
import ./materials { Material }

pub type TubCode = Int where 1 <= it <= 99

// The tub's empty weight is copied here, so that reweighing a tub doesn't rewrite old tickets.
pub data Weighing { tub: TubCode, material: Material, gross: Weight, tare: Weight }
  where tare < gross

pub Weighing is Json

pub fn Weighing.net(self) -> Weight {
  claim result + @tare == @gross

  @gross - @tare
}

// `struck` has what the line said before each correction. A line that has been struck out
// altogether has no `current`.
pub data Line { current: Weighing?, struck: List<Weighing> = [] }

pub Line is Json

pub fn net_of(weighing: Weighing?) -> Weight {
  claim result == (weighing?.gross else 0) - (weighing?.tare else 0)

  if weighing is some(weighed) { weighed.net() } else { 0 }
}

pub fn Line.corrected(self, replacement: Weighing?) -> Line {
  claim result.current == replacement
  claim if @current is some(was) {
    result.struck == @struck + [was]
  } else {
    result.struck == @struck
  }

  var struck = @struck
  if @current is some(was) { struck.push(was) }
  Line { current: replacement, struck }
}

pub fn Line.net(self) -> Weight {
  // What's struck through weighs nothing.
  claim result == (@current?.gross else 0) - (@current?.tare else 0)

  net_of(@current)
}

pub fn Line.dirt(self) -> Weight {
  claim result
    == if @current?.material is some(:glass | :paper | :bottles | :cans) { 0 } else { @net() }

  if @current is some(weighing) and weighing.material.is_contaminant { weighing.net() } else { 0 }
}

pub spec fn sorted_weight(lines: [Line]) -> Int { lines.sum(line => Int(line.net())) }

pub spec fn dirty_weight(lines: [Line]) -> Int { lines.sum(line => Int(line.dirt())) }

pub fn tally_of(sample: Weight, lines: [Line]) -> Tally {
  proved require sample > 0 and sorted_weight(lines) <= sample
  claim result.sample == sample and result.dirty == dirty_weight(lines)
  claim sorted_weight(lines) + result.unsorted == sample
  claim never panics

  var clean = 0, dirty = 0
  for at, line in lines {
    invariant clean >= 0 and clean + dirty == sorted_weight(lines[..at])
    invariant dirty >= 0 and dirty == dirty_weight(lines[..at])

    clean += line.net() - line.dirt()
    dirty += line.dirt()
  }

  Tally { sample, clean, dirty, unsorted: sample - clean - dirty }
}
