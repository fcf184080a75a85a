// Says whether compression would free the space that's needed, and if so where to start.

import ./budget
import ./estimates { Forecast }
import ./findings { Row }
import ./plans { Step }

// The space that the user must free.
pub data Need { size: NeededSize }
type NeededSize = Size where it >= 1

pub Need is Shown {
  fn text(self) -> Text { "{@size}" }
}

pub Need is FromText {
  misfit = "must be a size of at least 1 byte, such as 200MB"

  fn read(text: Str) -> Need? {
    Need { size: try NeededSize.of(try budget.parse_size(text)) }
  }
}

pub type Verdict =
  | enough(plan: List<Step>)
  | not_enough(high: Size)
  | cannot_tell(low: Size, high: Size)

pub fn of(rows: [Row], need: Size) -> Verdict {
  require need > 0

  if plan_from(plans.ranking(rows, :recommended), need) is some(plan) { return :enough(plan) }

  second_try = plans.ranking(rows, :most_space)
  if plan_from(second_try, need) is some(plan) { return :enough(plan) }

  high = at_most(rows)
  if high < need { return :not_enough(high) }

  // `at_least` never falls, so the last is the largest.
  :cannot_tell(second_try.last()?.at_least else 0, high)
}

// Returns the fewest steps from the top that are sure to free the need, if any are.
fn plan_from(steps: [Step], need: Size) -> List<Step>? {
  last = try steps.find_where(step => step.at_least >= need)
  copy steps[..last + 1]
}

// Allows for the better coder in every folder, and for an unknown one to free its whole size.
fn at_most(rows: [Row]) -> Size {
  var known = Forecast.new(), unknown = 0
  for row in rows {
    if row.outlook is none {
      unknown += row.size
    } else {
      known.add(row.forecast(:quick).or_higher(row.forecast(:thorough)))
    }
  }

  known.at_most() + unknown
}
