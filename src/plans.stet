// Ranks the folders that are worth compressing, and says what each run of them from the top is sure
// to free.

import ./coders { Coder }
import ./estimates { Selection }
import ./findings { Outlook, Row }

// `folder` is the position of its row, and `saves` is the coder's estimate there.
pub data Pick { folder: Size, coder: Coder, saves: Size }

// `so_far` and `at_least` are for this pick and those above it together.
pub data Step { pick: Pick, so_far: Size, at_least: Size }

pub type Policy =
  | recommended  // the folders whose `Use` is a coder, each with that one
  | most_space   // each folder that's estimated to save anything, with its better coder

pub fn ranking(rows: [Row], policy: Policy) -> List<Step> {
  var picks = List<Pick>()
  for folder, row in rows {
    if row.outlook is some(outlook) and policy.coder_for(outlook) is some(coder) {
      picks.push(Pick { folder, coder, saves: outlook.by(coder).likely })
    }
  }

  // The sort is stable, so ties stay in the table's order.
  picks.sort_by_int(pick => -pick.saves)

  var steps = List<Step>(), selection = Selection.among(offered(rows))
  for pick in picks {
    selection.add(rows[pick.folder].forecast(pick.coder))
    steps.push(Step { pick, so_far: selection.likely, at_least: selection.at_least })
  }

  steps
}

// A folder can be picked with either coder, so it has two chances to look better than it is.
fn offered(rows: [Row]) -> F64 {
  rows.sum(row => {
    room = max(row.forecast(:quick).room_for_luck(), row.forecast(:thorough).room_for_luck())
    if row.outlook is none { 0.0 } else { 2.0 * room }
  })
}

fn Policy.coder_for(self, outlook: Outlook) -> Coder? {
  match self {
    :recommended => outlook.coder
    :most_space if outlook.thorough.likely > outlook.quick.likely => :thorough
    :most_space => if outlook.quick.likely > 0 { :quick } else { none }
  }
}
