// Plans the edits for a profile, or fails with a diagnosis.Refusal.
import ./candidates { Cutoff }
import ./compile
import ./diagnosis
import ./judge { Judge }
import ./menus { Answer, Menus }
import ./prerequisites
import ./puzzle { Puzzle }
import ./search { Budget, Outcome, Strategy }
import ./sharing { Sharing }

// If `is_shortest` is false, there may be a plan with fewer extra edits.
pub data Plan { edits: List<Answer>, is_shortest: Bool }

pub fn plan(
  menus: Menus,
  block: [u8],
  requests: [Answer],
  limits: Budget,
  cutoff: Cutoff = Cutoff {},
) -> Plan {
  // A search that stopped at a limit is never the reason for calling a profile impossible.
  claim if fails :impossible(:unreachable(_) | :ineffective(_)) {
    search.solve returned :impossible
  }

  // Nor is a plan called the shortest after the greedy search, or if any values were left out.
  claim if succeeds and result.is_shortest {
    last search.solve(searched, strategy, _) returned :found(edits)
      and edits == result.edits
      and strategy == :shortest
      and searched.has_every_value
  }

  sharing = Sharing.new(menus)
  diagnosis.check_shared_bits(menus, sharing, block, requests)
  editable = prerequisites.editable_questions(menus, sharing, requests)
  puzzle = compile.compile(menus, sharing, block, requests, editable, cutoff)

  shares = Shares.of(limits.states)
  attempt = search_for_plan(puzzle, limits.extra_edits, shares)
  if attempt.outcome is :found(edits) {
    return Plan { edits, is_shortest: attempt.strategy == :shortest and puzzle.has_every_value }
  }

  judge = Judge.new(menus, sharing, block, requests, cutoff)
  states = attempt.spare_states + shares.diagnosis
  if attempt.outcome is :stopped(limit) {
    fail diagnosis.after_limit(judge, requests, limit, states)
  }

  fail diagnosis.after_impossible(judge, requests, states)
}

// How the states are divided among the three jobs. Each also gets any that the one before left.
data Shares { shortest: Size, greedy: Size, diagnosis: Size }

fn Shares.of(states: Size) -> Shares {
  (first, last) = (states.ceil_div(10), states / 10)
  Shares { shortest: first, greedy: states - first - last, diagnosis: last }
}

// How the last search that was run came out.
data Attempt { strategy: Strategy, outcome: Outcome, spare_states: Size }

// Looks for a shortest plan, and settles for any if that runs out of states.
fn search_for_plan(puzzle: Puzzle, extra_edits: Size, shares: Shares) -> Attempt {
  var budget = Budget { extra_edits, states: shares.shortest }
  var outcome = search.solve(puzzle, :shortest, edit budget)
  budget.states += shares.greedy
  if outcome is not :stopped(:states | :states_and_extra_edits) {
    return Attempt { strategy: :shortest, outcome, spare_states: budget.states }
  }

  outcome = search.solve(puzzle, :greedy, edit budget)
  Attempt { strategy: :greedy, outcome, spare_states: budget.states }
}
