// Says whether compression would free the space that's needed, and if so where to start.

import ./estimates { Forecast }
import ./findings { Row }
import ./plans { Step, picks_of, saved_by }
import ./sizes

// The space that the user must free.
pub data Need { size: NeededSize }
type NeededSize = Size where it >= 1

pub Need is Shown {
  fn text(self) -> Text { "{@size}" }
}

pub Need is FromText {
  misfit = "must be a size of at least 1 byte, such as 200MB"

  fn read(text: Str) -> Need? { Need { size: try NeededSize.of(try sizes.parse(text)) } }
}

pub type Verdict =
  | enough(plan: List<Step>)
  | not_enough(high: Size)
  | cannot_tell(low: Size, high: Size)

pub fn of(rows: [Row], need: Size) -> Verdict {
  require need > 0

  // The plan is from the first try that can free the need, and without one there's no `Enough`.
  spec first = plans.ranking(rows, :recommended)
  spec second = plans.ranking(rows, :most_space)
  claim match result {
    :enough(plan) => is_shortest(plan, if reaches(first, need) { first } else { second }, need)
    else => not reaches(first, need) and not reaches(second, need)
  }

  claim if result is :not_enough(high) { high == at_most(rows) and high < need }
  claim if result is :cannot_tell(low, high) {
    high == at_most(rows)
      and low < need <= high
      and (every step in second { step.at_least <= low })
      and (low == 0 or second.any(step => step.at_least == low))
  }

  // Nobody is sent to a folder that nothing is known of, or has one counted twice.
  claim if result is :enough(plan) {
    every j, step in plan {
      rows.get(step.pick.folder) is some(row)
        and row.sampled > 0
        and every i in 0..j { plan[i].pick.folder != step.pick.folder }
    }
  }

  // If everything was read, the verdict is right, and no folder can be dropped from the plan.
  claim if are_read_whole(rows) {
    match result {
      :enough(plan) => has_none_to_spare(plan, need)
      :not_enough(high) => high == best_saving(rows) and high < need
      :cannot_tell(_, _) => false
    }
  }

  if plan_from(plans.ranking(rows, :recommended), need) is some(plan) {
    proof if are_read_whole(rows) { none_can_be_dropped(plan, first, rows, :recommended, need) }
    return :enough(plan)
  }

  second_try = plans.ranking(rows, :most_space)
  if plan_from(second_try, need) is some(plan) {
    proof if are_read_whole(rows) { none_can_be_dropped(plan, second, rows, :most_space, need) }
    return :enough(plan)
  }

  high = at_most(rows)
  if high < need { return :not_enough(high) }

  // `at_least` never falls, so the last is the largest.
  :cannot_tell(second_try.last()?.at_least else 0, high)
}

// Returns the fewest steps from the top that are sure to free the need, if any are.
fn plan_from(steps: [Step], need: Size) -> List<Step>? {
  claim if result is some(plan) { is_shortest(plan, steps, need) } else { not reaches(steps, need) }

  last = try steps.find_where(step => step.at_least >= need)
  copy steps[..last + 1]
}

// Allows for the better coder in every folder, and for an unknown one to free its whole size.
fn at_most(rows: [Row]) -> Size {
  claim result >= rows.sum(row => least_allowed_for(row))
  claim if are_read_whole(rows) { result == best_saving(rows) }

  var known = Forecast.new(), unknown = 0
  for i, row in rows {
    invariant known.measured + unknown == rows[..i].sum(done => least_allowed_for(done))
    invariant if are_read_whole(rows) {
      known.unread == 0 and known.measured + unknown == best_saving(rows[..i])
    }

    if row.is_known() {
      known.add(row.forecast(:quick).or_higher(row.forecast(:thorough)))
    } else {
      unknown += row.size
    }
  }

  known.at_most() + unknown
}

spec fn reaches(steps: [Step], need: Int) -> Bool { steps.any(step => step.at_least >= need) }

// Whether the plan is the top of the ranking, down to the first step that's sure to free the need.
spec fn is_shortest(plan: [Step], ranking: [Step], need: Int) -> Bool {
  0 < plan.size <= ranking.size
    and plan == ranking[..plan.size]
    and every i, step in plan { (step.at_least >= need) == (i == plan.size - 1) }
}

spec fn are_read_whole(rows: [Row]) -> Bool {
  every row in rows { row.sampled == row.size }
}

// The estimates' sum, with the better coder in every folder.
spec fn best_saving(rows: [Row]) -> Int {
  rows.sum(row => max(row.outlook()?.quick.likely else 0, row.outlook()?.thorough.likely else 0))
}

spec fn least_allowed_for(row: Row) -> Int {
  if row.outlook() is none { return row.size }
  max(row.forecast(:quick).measured, row.forecast(:thorough).measured)
}

// Whether the plan's estimates reach the need, and wouldn't without any one of them.
spec fn has_none_to_spare(plan: [Step], need: Int) -> Bool {
  freed = saved_by(picks_of(plan))
  freed >= need and every step in plan { freed - step.pick.saves < need }
}

// The last step saves the least, and those above it fall short.
proof fn none_can_be_dropped(
  plan: [Step],
  ranking: [Step],
  rows: [Row],
  policy: plans.Policy,
  need: Int,
) {
  require are_read_whole(rows), need > 0, is_shortest(plan, ranking, need)
  require plans.are_ranked(picks_of(ranking), rows, policy), plans.add_up(ranking, rows)
  claim has_none_to_spare(plan, need)

  last = plan.size - 1
  picks = picks_of(ranking)
  prove picks_of(plan) == picks[..last + 1]
  prove if last > 0 { ranking[last - 1].at_least == saved_by(picks[..last]) }
}
