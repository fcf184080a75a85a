// Allows for the luck in picking folders by how their samples looked.
//
// The folders that look best were partly lucky, and those that look worst unlucky. So their errors
// lean one way, and their own ranges would miss too often. The more rivals a folder was picked
// from, the more that matters. A `Contest` widens the ranges of `--top` for it, and a `Selection`
// lowers what a plan is sure to free.

import ./estimates { Allowance, Forecast, deviations }
import ./findings { Outlook, Row }

// The luckiest one in n of some normal errors average less than sqrt(2 ln n) deviations. A few
// samples are wrong by more, since the chance that they all miss a group's odd blocks falls only
// exponentially, and so that luck grows as ln n. This allows for both, where n is `odds`.
fn luck_squared(odds: F64) -> F64 {
  rarity = odds.ln()
  rarity * (2.0 + rarity)
}

// The same row, with ranges that hold though it was picked from `odds` times as many as were. Both
// ends move, even for the best, since it also looks better if its samples miss what can't be read.
fn as_picked(row: Row, odds: F64) -> Row {
  claim result.has_figures_of(row)

  variance_factor = 1.0 + luck_squared(odds) / deviations.powi(2)
  row.widened(_ => Allowance { variance_factor })
}

// The same row, with ranges that hold though `winner` was picked over its folders at those odds. If
// the winner was lucky, they were as unlucky. Its slack may also stand for odd blocks that their
// samples missed.
fn as_passed_over(row: Row, winner: Row, odds: F64) -> Row {
  claim result.has_figures_of(row)

  row.widened(coder => {
    picked = winner.forecast(coder)
    Allowance { above: (picked.below.variance * luck_squared(odds)).sqrt() + picked.above.slack }
  })
}

// The known folders, as rivals for the places of `--top`. It keeps the ends of their widest ranges,
// each in order.
pub type Contest { lows: List<Size>, highs: List<Size> }

pub fn Contest.of(rows: [Row]) -> Contest {
  known = rows.filter(row => row.is_known())
  ranges = known.map(row => widest_range(row, known.size))
  Contest {
    lows: ranges.map(range => range.low).sorted(),
    highs: ranges.map(range => range.high).sorted(),
  }
}

// A place in the ranking is a range of savings. Any folder whose widest range meets that could have
// had the place, and luck chose between them. Returns how many there are.
fn Contest.rivals_for(self, place: Range) -> Int {
  not_above = @lows.partition_point(low => low <= place.high)
  below = @highs.partition_point(high => high < place.low)
  not_above - below
}

// A folder that's shown was picked from the rivals for its place, whether or not any folder is cut.
pub fn Contest.as_shown(self, row: Row) -> Row {
  claim result.has_figures_of(row)

  if not row.is_known() { return row }
  as_picked(row, F64(@rivals_for(widest_range(row, @lows.size))))
}

// `sum` is the row for the known folders that were `cut`, which lost to those that are `shown`. If
// there are any, the shown ones are all known too, since unknown folders rank last.
pub fn Contest.as_cut(self, sum: Row, cut: [Row], shown: [Row]) -> Row {
  claim result.has_figures_of(sum)

  // The place that they lost runs from the least that a shown folder may save to the most that a
  // cut one may. If there's no such place, luck had no say.
  high = cut.map(row => widest_range(row, @lows.size).high).max() else return sum
  shown_lows = shown.map(row => widest_range(row, @lows.size).low)
  low = shown_lows.min() else return sum
  if low > high { return sum }

  // Of the rivals for that place, the winners are shown and the others are cut.
  rivals = F64(@rivals_for(Range { low, high }))
  winners = F64(shown_lows.count(shown_low => shown_low <= high))

  // If few were cut, they were picked for looking worst. The shown folders' ranges can't show that
  // once they've been read whole.
  var widened = as_picked(sum, rivals / (rivals - winners))
  for i, shown_low in shown_lows {
    if shown_low <= high {
      widened = as_passed_over(widened, shown[i], rivals / winners)
    }
  }

  widened
}

pub data Range { low: Size, high: Size }

// The range for the larger of the row's two savings, which is what folders are ranked by.
pub fn range_of(row: Row) -> Range {
  Outlook { quick, thorough, .. } = row.outlook() else panic("only known folders are rivals")
  Range { low: max(quick.low, thorough.low), high: max(quick.high, thorough.high) }
}

// That range at the longest odds, so that those of all the known folders hold at once.
fn widest_range(row: Row, known_count: Size) -> Range { range_of(as_picked(row, F64(known_count))) }

// Forecasts that were picked for a plan because they looked best. Their errors don't cancel as
// those in a total do.
pub type Selection {
  pub readonly likely: Size = 0,
  pub readonly at_least: Size = 0,  // what they're sure to save together
  sum: Forecast = Forecast.new(),
  picked: F64 = 0.0,  // the sum of their deviations
  offered: F64,       // the room for luck in all that could have been picked
}
  claim @at_least <= @likely

pub fn Selection.among(offered: F64) -> Selection { Selection { offered } }

pub fn Selection.add(edit self, forecast: Forecast) {
  claim @likely == old @likely + forecast.estimate().likely
  claim @at_least >= old @at_least + forecast.measured

  // No saving is negative, so what was sure still is, and so is what was measured.
  sure = @at_least + forecast.measured
  @likely += forecast.estimate().likely
  @sum.add(forecast)
  @picked += forecast.below.variance.sqrt()

  // The margin comes off the guesses as they were made. In `likely`, each may have been rounded up.
  least = F64(@sum.measured) + (@sum.guess - @margin()).floor()
  @at_least = least.to_int_clamped(sure, @likely)
}

// It counts the odds by deviations, so that folders with little to gain from luck hardly count as
// rivals.
fn Selection.margin(self) -> F64 {
  luck = if @picked > 0.0 { @picked.powi(2) * luck_squared(@offered / @picked) } else { 0.0 }
  (deviations.powi(2) * @sum.below.variance + luck).sqrt() + @sum.below.slack
}

// The room for luck in all of these folders. Each can be picked with either coder, so it has two
// chances to look better than it is.
pub fn room_in(rows: [Row]) -> F64 {
  rows.sum(row => {
    room = max(room_for_luck(row.forecast(:quick)), room_for_luck(row.forecast(:thorough)))
    if row.is_known() { 2.0 * room } else { 0.0 }
  })
}

// How much luck could have raised the estimate, in deviations. Results that vary attract samples,
// so the unlucky groups may have been read whole, and then only their slack shows it.
fn room_for_luck(forecast: Forecast) -> F64 {
  max(forecast.below.variance.sqrt(), forecast.below.slack)
}
