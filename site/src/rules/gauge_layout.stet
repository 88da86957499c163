// Where a share is drawn on the gauge. Drawn evenly, the two bands that matter most would be
// slivers, so each grade gets a third of the width, whatever the limits are.
import ./amounts { Share, whole_share }
import ./grading { Limits }

const band_width = 100.0 / 3.0

// As a percentage of the width, from the left.
pub fn position_of(share: Share, limits: Limits) -> F64 {
  grade = limits.grade(share)
  (from, to) = match grade {
    :accept => (0, limits.accept)
    :downgrade => (limits.accept, limits.downgrade)
    :reject => (limits.downgrade, whole_share)
  }

  (F64(Int(grade)) + F64(share - from) / F64(to - from)) * band_width
}

test "the limits fall at the thirds, and each band is even within itself" {
  limits = Limits { accept: 50, downgrade: 200 }
  shares: List<Share> = [0, 25, 50, 125, 200, 600, 1000]
  expect shares.map(share => position_of(share, limits).to_fixed(1))
    == ["0.0", "16.7", "33.3", "50.0", "66.7", "83.3", "100.0"]
}
