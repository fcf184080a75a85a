// Ranks the folders that are worth compressing, and says what each run of them from the top is sure
// to free.

import ./coders { Coder }
import ./findings { Outlook, Row }
import ./luck { Selection }

// `folder` is the position of its row, and `saves` is the coder's estimate there.
pub data Pick { folder: Size, coder: Coder, saves: Size }

// `so_far` and `at_least` are for this pick and those above it together.
pub data Step { pick: Pick, so_far: Size, at_least: Size }

pub type Policy =
  | recommended  // the folders whose `Use` is a coder, each with that one
  | most_space   // each folder that's estimated to save anything, with its better coder

pub fn ranking(rows: [Row], policy: Policy) -> List<Step> {
  claim are_ranked(picks_of(result), rows, policy) and add_up(result, rows)

  picks = ranked_picks(rows, policy)
  var steps = List<Step>(), selection = Selection.among(luck.room_in(rows))
  for i, pick in picks {
    invariant picks_of(steps) == picks[..i] and add_up(steps, rows)
    invariant selection.likely == saved_by(picks[..i])
    invariant selection.at_least == (steps.last()?.at_least else 0)
    invariant if are_exact(picks[..i], rows) { selection.at_least == selection.likely }

    selection.add(rows[pick.folder].forecast(pick.coder))
    steps.push(Step { pick, so_far: selection.likely, at_least: selection.at_least })
  }

  steps
}

fn ranked_picks(rows: [Row], policy: Policy) -> List<Pick> {
  claim are_ranked(result, rows, policy)

  var picks = List<Pick>()
  for folder, row in rows {
    invariant every pick in picks { pick.folder < folder and pick.is_from(rows, policy) }
    invariant picks.strictly_sorted((a, b) => a.folder < b.folder)

    // No folder that the policy takes has been skipped.
    invariant every i in 0..folder {
      if policy.choice(rows[i]) is not none { picks.any(pick => pick.folder == i) }
    }

    invariant saved_by(picks) == rows[..folder].sum(done => policy.saving(done))

    if row.outlook() is some(outlook) and policy.coder_for(outlook) is some(coder) {
      picks.push(Pick { folder, coder, saves: outlook.by(coder).likely })
    }
  }

  // The sort is stable, so ties stay in the table's order.
  picks.sort_by_int(pick => -pick.saves)
  picks
}

fn Policy.coder_for(self, outlook: Outlook) -> Coder? {
  match self {
    :recommended => outlook.coder
    :most_space if outlook.thorough.likely > outlook.quick.likely => :thorough
    :most_space => if outlook.quick.likely > 0 { :quick } else { none }
  }
}

// The coder that the policy takes the folder with. An unknown folder is never taken.
pub spec fn Policy.choice(self, row: Row) -> Coder? {
  Outlook { quick, thorough, coder } = try row.outlook()
  if self == :recommended { return coder }
  if max(quick.likely, thorough.likely) == 0 { return none }
  if quick.likely >= thorough.likely { :quick } else { :thorough }
}

pub spec fn Policy.saving(self, row: Row) -> Int {
  if @choice(row) is some(coder) and row.outlook() is some(outlook) {
    outlook.by(coder).likely
  } else {
    0
  }
}

pub spec fn Pick.is_from(self, rows: [Row], policy: Policy) -> Bool {
  rows.get(@folder) is some(row) and policy.choice(row) == @coder and @saves == policy.saving(row)
}

// Whether these are just the folders that the policy takes, each once and with its coder. The
// largest saving is first, and ties are in the table's order.
pub spec fn are_ranked(picks: [Pick], rows: [Row], policy: Policy) -> Bool {
  (every pick in picks { pick.is_from(rows, policy) })
    and (every i, row in rows {
      if policy.choice(row) is not none { picks.any(pick => pick.folder == i) }
    })
    and saved_by(picks) == rows.sum(row => policy.saving(row))
    and every j, later in picks {
      every i in 0..j {
        picks[i].saves > later.saves
          or (picks[i].saves == later.saves and picks[i].folder < later.folder)
      }
    }
}

// Whether `so_far` adds up the estimates, and `at_least` never falls or passes it, and equals it
// for as long as the folders were read whole.
pub spec fn add_up(steps: [Step], rows: [Row]) -> Bool {
  every i, step in steps {
    picks = picks_of(steps)[..i + 1]
    step.so_far == saved_by(picks)
      and step.at_least <= step.so_far
      and (every above in 0..i { steps[above].at_least <= step.at_least })
      and if are_exact(picks, rows) { step.at_least == step.so_far } else { true }
  }
}

pub spec fn picks_of(steps: [Step]) -> [Pick] { steps.map(step => step.pick) }

pub spec fn saved_by(picks: [Pick]) -> Int { picks.sum(pick => pick.saves) }

spec fn are_exact(picks: [Pick], rows: [Row]) -> Bool {
  every pick in picks {
    rows.get(pick.folder) is some(row) and row.sampled == row.size
  }
}
