const limits = Limits { accept: 100, downgrade: 200 }

// A sample of 60 kg, so the limits are at 6 kg and 12 kg.
fn sorted(clean: Weight, dirty: Weight) -> Tally {
  Tally { sample: 6000, clean, dirty, unsorted: 6000 - clean - dirty }
}

test "the range runs from all clean to all dirty" {
  expect (sorted(0, 0).best(), sorted(0, 0).worst()) == (0, 1000)
  expect (sorted(3000, 300).best(), sorted(3000, 300).worst()) == (50, 500)
}

test "a load that's exactly on a limit gets the better grade" {
  expect sorted(5399, 0).verdict(limits) is none
  expect sorted(5400, 0).verdict(limits) == :accept
  expect sorted(4800, 600).verdict(limits) is none
  expect sorted(4799, 601).verdict(limits) is none
  expect sorted(4800, 601).verdict(limits) == :downgrade
  expect sorted(0, 1200).verdict(limits) is none
  expect sorted(0, 1201).verdict(limits) == :reject
}

test "each grade says what it still needs" {
  tally = sorted(3000, 300)
  expect tally.shortfall(:accept, limits) == Shortfall { clean: 2400, dirty: 0 }
  expect tally.shortfall(:downgrade, limits) == Shortfall { clean: 1800, dirty: 301 }
  expect tally.shortfall(:reject, limits) == Shortfall { clean: 0, dirty: 901 }
  expect sorted(0, 601).shortfall(:accept, limits) is none
  expect sorted(4800, 0).shortfall(:reject, limits) is none
}
