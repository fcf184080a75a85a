// A tally of blocks of 1,000 bytes, on which the thorough coder saves these amounts.
fn tally_of(savings: [Size]) -> Tally {
  var tally = Tally {}
  for saving in savings {
    tally.add(Savings { size: 1000, quick: saving / 2, thorough: saving })
  }

  tally
}

fn Tally.out_of(self, block_count: Size, longest: Size = 1000) -> Forecast {
  @forecast(:thorough, 1000 * block_count, block_count, longest, usual_share: 0.3)
}

// The thorough coder's forecast for a group of such blocks, from samples that save these amounts.
pub fn forecast_of(savings: [Size], block_count: Size) -> Forecast {
  tally_of(savings).out_of(block_count)
}

fn Estimate.width(self) -> Int { @high - @low }

test "a group that was read whole is exact" {
  expect tally_of([100, 901]).out_of(2).estimate()
    == Estimate { low: 1001, likely: 1001, high: 1001 }
}

test "the unread blocks save the same share as the samples" {
  tally = tally_of([100, 300])
  expect tally.out_of(10).estimate().likely == 2000
  expect tally.forecast(:quick, 10_000, 10, 1000, usual_share: 0.3).estimate().likely == 1000
}

test "one sample rules out nothing" {
  expect tally_of([400]).out_of(10).estimate() == Estimate { low: 400, likely: 4000, high: 9400 }
}

test "samples that all agree still leave room for odd blocks" {
  // 2.25 * sqrt(2 * (1/100 + 1/10,000) / 100) is 3.1979%.
  expect tally_of(List.filled(100, 0)).out_of(10_100).estimate()
    == Estimate { low: 0, likely: 0, high: 319_786 }
}

test "the blocks that were missed may be the group's longest" {
  // That's four times the room that's left above.
  expect tally_of(List.filled(100, 0)).out_of(10_100, longest: 4000).estimate().high == 1_279_141
}

test "the range is wider if results vary, and narrower with more samples" {
  steady = tally_of(List.filled(100, 500))
  varied = tally_of(List.filled_by(100, i => i % 2 * 1000))
  longer = tally_of(List.filled_by(400, i => i % 2 * 1000))
  expect varied.variance(longest_to_mean: 1.0) > 10.0 * steady.variance(longest_to_mean: 1.0)
  expect varied.out_of(9999).estimate().width() > 4 * steady.out_of(9999).estimate().width()
  expect varied.out_of(9999).estimate().width() > 2 * longer.out_of(9999).estimate().width()
}

test "a group counts as varied if either coder's results vary" {
  var steady = Tally {}, only_quick = Tally {}, only_thorough = Tally {}
  for i in 0..100 {
    steady.add(Savings { size: 1000, quick: 500, thorough: 500 })
    only_quick.add(Savings { size: 1000, quick: i % 2 * 1000, thorough: 500 })
    only_thorough.add(Savings { size: 1000, quick: 500, thorough: i % 2 * 1000 })
  }

  expect only_quick.variance(longest_to_mean: 1.0) == only_thorough.variance(longest_to_mean: 1.0)
  expect only_quick.variance(longest_to_mean: 1.0) > 10.0 * steady.variance(longest_to_mean: 1.0)
}

test "a group with no samples could save anything, however many there are" {
  var sum = Forecast {}
  for _ in 0..100 { sum.add(Tally {}.out_of(1)) }
  expect sum.estimate() == Estimate { low: 0, likely: 30_000, high: 100_000 }
}

test "chance errors partly cancel between groups" {
  one = tally_of(List.filled(20, 500)).out_of(1000)
  var sum = Forecast {}
  for _ in 0..100 { sum.add(one) }
  expect (sum.estimate().width() - 10 * one.estimate().width()).abs() <= 20
}

test "what can't be read is guessed to save nothing, and may save everything" {
  var tally = tally_of([600, 600, 600])
  tally.add_lost(1000)
  expect tally.out_of(4).estimate() == Estimate { low: 1800, likely: 1800, high: 2800 }
  expect tally.out_of(8).estimate().likely == 3600
}

test "the range allows for chance in how much can't be read" {
  var tally = tally_of(List.filled(100, 500))
  for _ in 0..100 { tally.add_lost(1000) }

  // Half of the untried 10 MB is taken to be readable, and 2.25 deviations of that are 803 kB.
  // Those would save 402 kB, which combines with 80 kB for the doubt to give 410 kB.
  estimate = tally.out_of(10_200).estimate()
  expect estimate.likely == 2_550_000
  expect (estimate.likely - estimate.low) / 1000 == 409
  expect (estimate.high - estimate.likely - 5_100_000) / 1000 == 409
}

// The number of ways to choose `k` things from `n`.
fn ways(n: Int, k: Int) -> F64 {
  var product = 1.0
  for i in 0..k { product *= F64(n - i) / F64(i + 1) }
  product
}

// A group of blocks that vanish, blocks that don't shrink, and locked ones of 1,000 bytes.
data Makeup { vanishing: Size, vanishing_size: Size, solid: Size, solid_size: Size, locked: Size }

// Goes through every way that this many tries can come out, and adds up the chances of those whose
// range misses. As in `Group.draw`, the chance of a set of blocks goes by its size.
fn Makeup.chance_of_miss(self, tries: Size, locked_saving: Size) -> F64 {
  count = @vanishing + @solid + @locked
  size = @vanishing * @vanishing_size + @solid * @solid_size + @locked * 1000
  truth = @vanishing * @vanishing_size + @locked * locked_saving
  longest = max(max(@vanishing_size, @solid_size), 1000 * @locked.sign())
  var chance = 0.0
  for vanishing in 0..=min(tries, @vanishing) {
    for locked in max(tries - vanishing - @solid, 0)..=min(tries - vanishing, @locked) {
      solid = tries - vanishing - locked
      var tally = Tally {}
      for _ in 0..locked { tally.add_lost(1000) }
      for _ in 0..solid {
        tally.add(Savings { size: @solid_size, quick: 0, thorough: 0 })
      }

      for _ in 0..vanishing {
        tally.add(Savings { size: @vanishing_size, quick: 0, thorough: @vanishing_size })
      }

      estimate = tally.forecast(:thorough, size, count, longest, usual_share: 0.3).estimate()
      if not (estimate.low <= truth <= estimate.high) {
        sets = ways(@vanishing, vanishing) * ways(@solid, solid) * ways(@locked, locked)
        chance += sets * F64(tally.total.size + tally.lost) / F64(size) / ways(count - 1, tries - 1)
      }
    }
  }

  chance
}

test "a group's range holds 19 times in 20, whatever it's made of and however much was read" {
  set_time_limit(120s)
  (readable, locked) = each((10, 0), (100, 0), (10, 30), (30, 30), (50, 3))
  (vanishing_size, solid_size) = each((1000, 1000), (1000, 30), (30, 1000), (300, 1000))
  for vanishing in 0..=readable {
    makeup = Makeup { vanishing, vanishing_size, solid: readable - vanishing, solid_size, locked }
    for tries in 1..=readable + locked {
      for locked_saving in [0, 1000] { expect makeup.chance_of_miss(tries, locked_saving) <= 0.05 }
    }
  }
}
