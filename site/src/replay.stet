// Checks a finished round in the member's own browser, so that they needn't take the server's word.
import ../../share/drum
import ../../src/archive { Holding, Opened, PastVisit }

// A pull as the seed gives it, and the visit that was made to that kitchen.
pub data Step { pull: drum.Pull, holding: Holding, visit: PastVisit? }

pub data Replay { steps: List<Step>, seal_matches: Bool, visits_match: Bool }

pub fn of(seal: Str, opened: Opened) -> Replay {
  lots = opened.holdings.map(holding => holding.lots)
  steps = drum.draw(opened.seed, lots).map(pull => {
    holding = opened.holdings[pull.position]
    Step {
      pull,
      holding,
      visit: opened.visits.first_where(it => it.kitchen_id == holding.kitchen_id),
    }
  })

  Replay {
    seal_matches: drum.seal(opened.seed, lots) == seal,
    visits_match: steps.size == opened.visits.size and steps.all(step => step.visit is not none),
    steps,
  }
}
