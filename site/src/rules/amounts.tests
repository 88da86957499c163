expect kilos(0) == "0.00" and kilos(305) == "3.05" and kilos(99_999) == "999.99"
expect percent(7) == "0.7" and percent(1000) == "100.0"

test "a weight is read in kilograms, however it's shortened" {
  expect read_weight("12") == 1200
  expect read_weight("12.") == 1200
  expect read_weight("12.5") == 1250
  expect read_weight(".05") == 5
  expect read_weight("012.340") == 1234
}

test "what isn't a weight is refused, and never rounded" {
  typed = each("", ".", "1.2.", "1..2", "1.234", "1000", "-1", "99999999999999999999999")
  expect read_weight(typed) is none
}

test "a share has one decimal, and is at most the whole" {
  expect read_share("7.5") == 75
  expect read_share("7.55") is none
  expect read_share("100.1") is none
}

test "what's shown reads back the same" (weight: Weight, share: Share) {
  expect read_weight(kilos(weight)) == weight
  expect read_share(percent(share)) == share
}

test "a share that's a hair over a tenth is shown as the next tenth" {
  expect share_of(600, 6000) == 100
  expect share_of(601, 6000) == 101
}
