// The range of contamination, and when it's narrow enough to call the load.
import json { Json }
import ./amounts { Share, Weight, share_of, whole_share }

pub table Grade | label: Str  | past: Str {
  accept        | "Accept"    | "accepted"
  downgrade     | "Downgrade" | "downgraded"
  reject        | "Reject"    | "rejected"
}

pub Grade is Json

// The most contamination that each grade allows. A load that's exactly on a limit is within it.
pub data Limits { accept: Share, downgrade: Share } where 0 < accept < downgrade < whole_share

pub Limits is Json

pub fn Limits.grade(self, share: Share) -> Grade {
  if share <= @accept { :accept } else if share <= @downgrade { :downgrade } else { :reject }
}

// Where every part of a sample is. What's lost in sorting counts as sorted, and is no contaminant.
pub data Tally { sample: Weight, clean: Weight, dirty: Weight, lost: Weight = 0, unsorted: Weight }
  where sample > 0 and clean + dirty + lost + unsorted == sample

pub fn Tally.untouched(sample: Weight) -> Tally {
  Tally { sample, clean: 0, dirty: 0, unsorted: sample }
}

// The contamination if all that's unsorted proves clean.
pub fn Tally.best(self) -> Share {
  claim (result - 1) * @sample < @dirty * 1000 <= result * @sample

  share_of(@dirty, @sample)
}

// The contamination if all that's unsorted proves dirty.
pub fn Tally.worst(self) -> Share {
  claim (result - 1) * @sample < (@sample - @clean - @lost) * 1000 <= result * @sample

  share_of(@dirty + @unsorted, @sample)
}

// The grade of a sample that has been sorted to the end, with no rounding.
pub spec fn final_grade(dirty: Int, sample: Int, limits: Limits) -> Grade {
  if dirty * 1000 > limits.downgrade * sample { return :reject }
  if dirty * 1000 > limits.accept * sample { :downgrade } else { :accept }
}

// The load's grade, or none while the unsorted pile could still change it.
pub fn Tally.verdict(self, limits: Limits) -> Grade? {
  // No load is called wrongly: however much of the pile is dirty, the grade would be this one.
  claim if result is some(grade) {
    every found in 0..=@unsorted { final_grade(@dirty + found, @sample, limits) == grade }
  }

  // No driver waits for nothing: with no verdict, the pile really can go two ways.
  claim if result is none {
    final_grade(@dirty, @sample, limits) != final_grade(@dirty + @unsorted, @sample, limits)
  }

  grade = limits.grade(@best())
  if grade == limits.grade(@worst()) { grade } else { none }
}

// How much more of the pile has to prove clean or be lost, and how much dirty.
pub data Shortfall { clean: Weight, dirty: Weight }

// The least that would call the load as `grade`, or none if that's out of reach.
pub fn Tally.shortfall(self, grade: Grade, limits: Limits) -> Shortfall? {
  claim every later: Tally {
    if later.sample == @sample
        and later.clean + later.lost >= @clean + @lost
        and later.dirty >= @dirty {
      (later.verdict(limits) == grade)
        == (result is some(more)
          and later.clean + later.lost >= @clean + @lost + more.clean
          and later.dirty >= @dirty + more.dirty)
    }
  }

  most_accepted = limits.accept * @sample / whole_share
  most_downgraded = limits.downgrade * @sample / whole_share
  (least, most) = match grade {
    :accept => (0, most_accepted)
    :downgrade => (most_accepted + 1, most_downgraded)
    :reject => (most_downgraded + 1, @sample)
  }

  clean = max(0, @dirty + @unsorted - most)
  dirty = max(0, least - @dirty)
  if clean + dirty <= @unsorted { Shortfall { clean, dirty } } else { none }
}
