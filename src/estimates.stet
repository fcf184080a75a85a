// Turns a group's samples into an estimate with a range, and adds up such estimates.
//
// What was measured is exact, and only the unread bytes are estimated. They're taken to save the
// same share as the samples did. The ranges are for groups that weren't picked by how their samples
// looked, and luck.stet allows for those that were.

import ./coders { Coder, Savings }

// A normal error is within this many standard deviations 39 times in 40. The ranges promise only 19
// in 20, because real errors aren't quite normal.
pub const deviations = 2.25

// A limit on one side has to hold 39 times in 40 by itself, even where the errors are lopsided.
const one_sided_deviations = 2.6

// Samples that all agree may just have missed the odd blocks out. So each end of a range is worked
// out as if this many more samples, as long as any in the group, had come in at that extreme.
const doubt = 2.0

// The bytes saved. The truth is from `low` to `high` at least 19 times in 20.
pub data Estimate { low: Size, likely: Size, high: Size } where low <= likely <= high

// The samples of one group. `lost` is the size of the blocks that were tried and couldn't be read.
pub type Tally {
  pub readonly samples: Size = 0,
  pub readonly total: Savings = Savings.zero(),
  pub readonly lost: Size = 0,
  lost_count: Size = 0,
  lost_squares: F64 = 0.0,
  size_squares: F64 = 0.0,
  moments: [Moments; 2] = [Moments {}; 2],  // for each coder
}

// Sums over the samples, of the saving squared and of the saving times the size.
data Moments { squares: F64 = 0.0, products: F64 = 0.0 }

pub fn Tally.new() -> Tally { Tally {} }

pub fn Tally.add(edit self, sample: Savings) {
  require sample.size > 0
  claim @total.size == old @total.size + sample.size and @lost == old @lost
  claim @total.quick == old @total.quick + sample.quick
  claim @total.thorough == old @total.thorough + sample.thorough

  @samples += 1
  @total = @total.plus(sample)

  size = F64(sample.size)
  @size_squares += size * size
  for coder in Coder.all {
    saving = F64(sample.by(coder))
    @moments[Int(coder)].squares += saving * saving
    @moments[Int(coder)].products += saving * size
  }
}

pub fn Tally.add_lost(edit self, size: Size) {
  @lost += size
  @lost_count += 1
  @lost_squares += F64(size).powi(2)
}

// The sum of the squares of how far each sample is from the share of them all, where 1 is the
// whole of an average sample.
fn Tally.scatter(self, coder: Coder) -> F64 {
  Moments { squares, products } = @moments[Int(coder)]
  share = @total.share(coder)
  mean_size = F64(@total.size) / F64(@samples)

  // Rounding can take the sum just below 0.
  max(squares - 2.0 * share * products + share * share * @size_squares, 0.0) / mean_size.powi(2)
}

// The variance of how many of the group's untried bytes can be read. It's 0 until a block is lost.
fn Tally.readable_variance(self, size: Size, block_count: Size) -> F64 {
  tried = F64(@total.size + @lost)
  tries = @samples + @lost_count
  if tries >= block_count { return 0.0 }

  share = F64(@total.size) / tried
  scatter = @size_squares * (1.0 - share).powi(2) + @lost_squares * share.powi(2)
  ((F64(size) - tried) / tried).powi(2) * scatter * F64(block_count) / F64(block_count - tries)
}

// How many of the group's untried bytes are guessed to be readable. It's the same share as of those
// that were tried.
pub fn Tally.readable(self, size: Size) -> F64 {
  require @samples > 0

  tried = @total.size + @lost
  F64(size - tried) * F64(@total.size) / F64(tried)
}

// How much the results vary from block to block, with an allowance for what few samples can miss.
// `longest_to_mean` is the size of the group's longest block over that of its average one. Blocks
// that can't be read count as steady, so that they don't attract the budget.
pub fn Tally.variance(self, longest_to_mean: F64) -> F64 {
  scatter = if @samples == 0 { 0.0 } else { max(@scatter(:quick), @scatter(:thorough)) }
  (scatter + doubt / 2.0 * longest_to_mean.powi(2)) / F64(max(@samples + @lost_count, 1))
}

// How far the truth may be from a guess, in one direction.
pub data Spread {
  variance: F64 = 0.0,  // of chance errors, which partly cancel between groups
  slack: F64 = 0.0,     // for errors that may go the same way in every group
}

fn Spread.plus(self, other: Spread) -> Spread {
  Spread { variance: @variance + other.variance, slack: @slack + other.slack }
}

fn Spread.margin(self) -> F64 { deviations * @variance.sqrt() + @slack }

// What one coder would save on some groups, in a form that can be added up.
pub type Forecast {
  pub readonly measured: Size = 0,  // the saving on the blocks that were read
  pub readonly unread: Size = 0,    // the size of the other blocks
  pub readonly guess: F64 = 0.0,    // the saving on those
  pub readonly below: Spread = Spread {},
  pub readonly above: Spread = Spread {},
}

// `size`, `block_count` and `longest` are the whole group's, here and below. `usual_share` is what
// it's guessed to save if none of it was tried.
pub fn Tally.forecast(
  self,
  coder: Coder,
  size: Size,
  block_count: Size,
  longest: Size,
  usual_share: F64,
) -> Forecast {
  require @total.size + @lost <= size
  claim result.measured == @total.by(coder) and result.unread == size - @total.size

  unread = size - @total.size
  known = Forecast { measured: @total.by(coder), unread }
  if @samples == 0 {
    return known.unsampled(if @lost > 0 { 0.0 } else { usual_share })
  }

  // What can't be read is guessed to save nothing, though it might save everything.
  readable = @readable(size)
  unreadable = F64(unread) - readable

  share = @total.share(coder)
  errors = @errors(coder, size, block_count, longest)
  above = errors.spread(room: 1.0 - share)
  Forecast {
    ..known,
    guess: share * readable,
    below: errors.spread(room: share),
    above: Spread { ..above, slack: above.slack + unreadable },
  }
}

// With no samples, the unread bytes are guessed to save `share`, and the range allows for anything.
fn Forecast.unsampled(self, share: F64) -> Forecast {
  guess = share * F64(@unread)
  below = Spread { slack: guess }
  Forecast { ..self, guess, below, above: Spread { slack: F64(@unread) - guess } }
}

// The ways in which a guess from samples can be wrong. The last two are in bytes that may be unlike
// the samples, and not in bytes saved.
data Errors {
  chance_variance: F64,  // because the blocks vary as the samples did
  odd_variance: F64,     // because of odd blocks that they missed, or more or fewer locked ones
  lean: F64,             // because their results decided how many were taken
}

// `room` is the share between the samples' and one extreme, of saving nothing or everything.
fn Errors.spread(self, room: F64) -> Spread {
  Spread { variance: @chance_variance + @odd_variance * room.powi(2), slack: @lean * room }
}

fn Tally.errors(self, coder: Coder, size: Size, block_count: Size, longest: Size) -> Errors {
  scatter = @scatter(coder)
  per_scatter = @variance_per_scatter(size, block_count)
  missed_variance = max(per_scatter * @missed_scatter(longest), @last_odd_variance(size, longest))
  Errors {
    chance_variance: per_scatter * scatter,
    odd_variance: missed_variance + @readable_variance(size, block_count),
    lean: @lean(scatter, size, longest),
  }
}

// What each unit of scatter adds to the variance of the saving on the readable bytes that are left.
fn Tally.variance_per_scatter(self, size: Size, block_count: Size) -> F64 {
  if @untried(size) == 0 { return 0.0 }

  // Errors cancel between the blocks that are left. But locked ones don't help with that, and short
  // ones only by their length, since the scatter is in average samples.
  samples = F64(@samples)
  readable = @readable(size)
  blocks_left = min(F64(block_count - @samples), samples * readable / F64(@total.size))
  readable.powi(2) * (1.0 / samples + 1.0 / blocks_left) / samples
}

// The scatter that the odd blocks of `doubt` would add, if they were a whole share from the others.
fn Tally.missed_scatter(self, longest: Size) -> F64 { doubt * @longest_in_samples(longest).powi(2) }

// However few blocks are left, one of them may be odd, and then all of it is.
fn Tally.last_odd_variance(self, size: Size, longest: Size) -> F64 {
  F64(min(longest, @untried(size))).powi(2)
}

// Groups whose first samples happen to agree get few more, and so aren't corrected. That leans the
// same way in all groups that are alike. It only shows in the ones that did vary, so each of those
// allows for up to its longest block's part of the samples, even if it was read whole. It's enough
// only because a slight scatter has just a slight chance to win a sample (see `Survey.offset`).
fn Tally.lean(self, scatter: F64, size: Size, longest: Size) -> F64 {
  how_varied = (scatter / (scatter + @missed_scatter(longest))).sqrt()
  F64(size) * how_varied * @longest_in_samples(longest) / F64(@samples)
}

// The longest block's size in average samples, but no more than all of them, since one block can't
// move the share further than to an extreme.
fn Tally.longest_in_samples(self, longest: Size) -> F64 {
  F64(@samples) * min(F64(longest) / F64(@total.size), 1.0)
}

fn Tally.untried(self, size: Size) -> Int { size - @total.size - @lost }

pub fn Forecast.new() -> Forecast { Forecast {} }

pub fn Forecast.add(edit self, other: Forecast) {
  @measured += other.measured
  @unread += other.unread
  @guess += other.guess
  @below = @below.plus(other.below)
  @above = @above.plus(other.above)
}

// How much wider a range has to be, for a reason that its own samples don't show.
pub data Allowance {
  variance_factor: F64 = 1.0,  // multiplies the variance of its chance errors
  below: F64 = 0.0,            // the bytes to add at its low end
  above: F64 = 0.0,            // and at its high end
}

pub fn Forecast.widen(edit self, allowance: Allowance) {
  @below.variance *= allowance.variance_factor
  @above.variance *= allowance.variance_factor
  @below.slack += allowance.below
  @above.slack += allowance.above
}

pub fn Forecast.estimate(self) -> Estimate {
  // It never says less than was measured, or more than if the unread bytes vanished. So once
  // everything has been read, all three figures are the measured one.
  claim @measured <= result.low and result.high <= @measured + @unread

  likely = @guess.round().to_int_clamped(0, @unread)
  Estimate {
    low: @measured + (@guess - @below.margin()).floor().to_int_clamped(0, likely),
    likely: @measured + likely,
    high: @measured + (@guess + @above.margin()).ceil().to_int_clamped(likely, @unread),
  }
}

// Of two coders' forecasts for the same groups, returns one whose `at_most` allows for either.
pub fn Forecast.or_higher(self, other: Forecast) -> Forecast {
  require @unread == other.unread
  claim result.measured == max(@measured, other.measured) and result.unread == @unread

  measured = max(@measured, other.measured)
  Forecast {
    measured,
    unread: @unread,
    guess: max(@reach_above(measured), other.reach_above(measured)),
    above: Spread { variance: max(@above.variance, other.above.variance) },
  }
}

// How far the saving may be above `level`, leaving aside chance errors.
fn Forecast.reach_above(self, level: Size) -> F64 { F64(@measured - level) + @guess + @above.slack }

pub fn Forecast.at_most(self) -> Size {
  claim @measured <= result <= @measured + @unread

  reach = @reach_above(@measured) + one_sided_deviations * @above.variance.sqrt()
  @measured + reach.ceil().to_int_clamped(0, @unread)
}
