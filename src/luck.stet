// Allows for the luck in picking folders by how their samples looked.
//
// The folders that look best were partly lucky, and those that look worst unlucky. So their errors
// lean one way, and their own ranges would miss too often. The more rivals a folder was picked
// from, the more that matters. A `Contest` widens the ranges of `--top` for it, and a `Selection`
// lowers what a plan is sure to free.

import ./estimates { Allowance, Forecast, deviations }
import ./findings { Row }

// The luckiest one in n of some normal errors average less than sqrt(2 ln n) deviations. A few
// samples are wrong by more, since the chance that they all miss a group's odd blocks falls only
// exponentially, and so that luck grows as ln n. This allows for both, where n is `odds`.
fn luck_squared(odds: F64) -> F64 {
  rarity = odds.ln()
  rarity * (2.0 + rarity)
}

// The same row, with ranges that hold though it was picked from `odds` times as many as were. Both
// ends move, even for the best, since it also looks better if its samples miss what can't be read.
fn as_picked(row: Row, odds: F64) -> Row {
  claim result.has_figures_of(row)

  variance_factor = 1.0 + luck_squared(odds) / deviations.powi(2)
  row.widened(_ => Allowance { variance_factor })
}

// The same row, with ranges that hold though `winner` was picked over its folders at those odds. If
// the winner was lucky, they were as unlucky. Its slack may also stand for odd blocks that their
// samples missed.
fn as_passed_over(row: Row, winner: Row, odds: F64) -> Row {
  claim result.has_figures_of(row)

  row.widened(coder => {
    picked = winner.forecast(coder)
    Allowance { above: (picked.below.variance * luck_squared(odds)).sqrt() + picked.above.slack }
  })
}

// The ends of the known folders' ranges, each in order. They're wide enough to all hold at once.
pub type Contest { lows: List<Size>, highs: List<Size> }

pub fn Contest.of(rows: [Row]) -> Contest {
  known = rows.filter(row => row.is_known())
  widest = known.map(row => as_picked(row, F64(known.size)))
  Contest { lows: widest.map(lowest).sorted(), highs: widest.map(highest).sorted() }
}

// Any folder whose range meets this one's could have had its place, and luck chose between them.
// That's so at every place, and whether or not any folder is cut.
pub fn Contest.as_placed(self, row: Row) -> Row {
  claim result.has_figures_of(row)

  if not row.is_known() { return row }

  widest = as_picked(row, F64(@lows.size))
  (its_low, its_high) = (lowest(widest), highest(widest))
  not_above = @lows.partition_point(low => low <= its_high)
  below = @highs.partition_point(high => high < its_low)
  as_picked(row, F64(not_above - below))
}

// The folders that were cut were partly unlucky, so the range of their `sum` would miss too often.
pub fn as_cut(sum: Row, cut: [Row], shown: [Row]) -> Row {
  claim result.has_figures_of(sum)

  // A shown folder doesn't count if it would beat all that were cut, whatever the luck on each
  // side.
  longest_odds = F64(shown.size + cut.size)
  lows = shown.map(row => lowest(as_picked(row, longest_odds)))
  highs = cut.map(row => highest(as_picked(row, longest_odds)))
  (some(least_shown), some(most_cut)) = (lows.min(), highs.max()) else return sum
  if least_shown > most_cut { return sum }

  contenders = F64(lows.count(low => low <= most_cut))
  rivals = F64(highs.count(high => high >= least_shown))

  // If few were cut, they were picked for looking worst. The shown folders' ranges can't show that
  // once they've been read whole.
  var widened = as_picked(sum, (contenders + rivals) / rivals)
  for i, low in lows {
    if low > most_cut { continue }
    widened = as_passed_over(widened, shown[i], (contenders + rivals) / contenders)
  }

  widened
}

// The ends of the range for the larger of the two savings.
pub fn lowest(row: Row) -> Size {
  max(row.outlook()?.quick.low else 0, row.outlook()?.thorough.low else 0)
}

pub fn highest(row: Row) -> Size {
  max(row.outlook()?.quick.high else 0, row.outlook()?.thorough.high else 0)
}

// Forecasts that were picked for a plan because they looked best. Their errors don't cancel as
// those in a total do.
pub type Selection {
  pub readonly likely: Size = 0,
  pub readonly at_least: Size = 0,  // what they're sure to save together
  sum: Forecast = Forecast.new(),
  picked: F64 = 0.0,  // the sum of their deviations
  offered: F64,       // the room for luck in all that could have been picked
}
  claim @at_least <= @likely

pub fn Selection.among(offered: F64) -> Selection { Selection { offered } }

pub fn Selection.add(edit self, forecast: Forecast) {
  claim @likely == old @likely + forecast.estimate().likely
  claim @at_least >= old @at_least + forecast.measured

  // No saving is negative, so what was sure still is, and so is what was measured.
  sure = @at_least + forecast.measured
  @likely += forecast.estimate().likely
  @sum.add(forecast)
  @picked += forecast.below.variance.sqrt()

  // The margin comes off the guesses as they were made. In `likely`, each may have been rounded up.
  least = F64(@sum.measured) + (@sum.guess - @margin()).floor()
  @at_least = least.to_int_clamped(sure, @likely)
}

// It counts the odds by deviations, so that folders with little to gain from luck hardly count as
// rivals.
fn Selection.margin(self) -> F64 {
  luck = if @picked > 0.0 { @picked.powi(2) * luck_squared(@offered / @picked) } else { 0.0 }
  (deviations.powi(2) * @sum.below.variance + luck).sqrt() + @sum.below.slack
}

// The room for luck in all of these folders. Each can be picked with either coder, so it has two
// chances to look better than it is.
pub fn room_in(rows: [Row]) -> F64 {
  rows.sum(row => {
    room = max(room_for_luck(row.forecast(:quick)), room_for_luck(row.forecast(:thorough)))
    if row.is_known() { 2.0 * room } else { 0.0 }
  })
}

// How much luck could have raised the estimate, in deviations. Results that vary attract samples,
// so the unlucky groups may have been read whole, and then only their slack shows it.
fn room_for_luck(forecast: Forecast) -> F64 {
  max(forecast.below.variance.sqrt(), forecast.below.slack)
}
