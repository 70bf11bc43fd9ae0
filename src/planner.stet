// Plans the edits for a profile, or says which of its answers are in the way.
import ./candidates { Cutoff }
import ./compile
import ./field { Field }
import ./judge { Judge }
import ./menus { Answer, Menus }
import ./prerequisites
import ./search { Budget, Limit }
import ./sharing { Sharing }

// The states are divided into this many shares. The search for a shortest plan gets one, one is
// kept for explaining a failure, and the greedy search gets the rest.
const shares = 10

const unlimited = 1 << 48  // more edits than a list can hold

// If `is_shortest` is false, there may be a plan with fewer extra edits.
pub data Plan { edits: List<Answer>, is_shortest: Bool }

pub type Refusal = impossible(Conflict) | gave_up(Doubt)

// Why a profile is impossible.
pub type Conflict =
  | locked(request: Answer, lock: Size)  // it would change the locked question at this index
  | clash(Answer, Answer)                // they give the same bits different values
  | unreachable(List<Answer>)            // no order of edits leaves all of these in place
  | ineffective(List<Answer>)            // none leaves them all in place and in effect

// Why a profile may be possible, though no plan was found.
pub type Doubt =
  | limit(Limit)
  | checksum  // no plan works without it, but storing it might make one work

pub fn plan(
  menus: Menus,
  block: [u8],
  requests: [Answer],
  limits: Budget,
  cutoff: Cutoff = Cutoff {},
) -> Plan {
  // A search that stopped at a limit is never the reason for calling a profile impossible.
  claim if fails :impossible(:unreachable(_) | :ineffective(_)) {
    search.solve returned :impossible
  }

  // Nor is a plan called the shortest after the greedy search, or if any values were left out.
  claim if succeeds and result.is_shortest {
    last search.solve(searched, strategy, _) returned :found(edits)
      and edits == result.edits
      and strategy == :shortest
      and searched.has_every_value
  }

  sharing = Sharing.new(menus)
  editable = prerequisites.editable_questions(menus, sharing, requests)
  check_shared_bits(menus, sharing, block, requests)

  puzzle = compile.compile(menus, sharing, block, requests, editable, cutoff)
  first_share = limits.states.ceil_div(shares)
  last_share = limits.states / shares
  var budget = Budget { ..limits, states: first_share }
  var outcome = search.solve(puzzle, :shortest, edit budget)
  budget.states += limits.states - first_share - last_share
  is_too_hard = outcome is :stopped(:states | :states_and_extra_edits)
  if is_too_hard { outcome = search.solve(puzzle, :greedy, edit budget) }

  // Whether some answers are impossible doesn't depend on the limit on extra edits.
  budget = Budget { extra_edits: unlimited, states: budget.states + last_share }
  judge = Judge.new(menus, sharing, block, requests, cutoff)
  suspects = match outcome {
    :found(edits) => return Plan { edits, is_shortest: puzzle.has_every_value and not is_too_hard }
    :stopped(limit) =>
      local_conflict(judge, requests, edit budget) else fail Refusal.gave_up(:limit(limit))
    :impossible => {
      if judge.may_be_down_to_the_sum(requests, edit budget) { fail Refusal.gave_up(:checksum) }
      copy requests
    }
  }

  culprits = narrowed(judge, suspects, edit budget)
  if judge.may_be_down_to_needs(culprits, edit budget) {
    fail Refusal.impossible(:ineffective(culprits))
  }

  fail Refusal.impossible(:unreachable(culprits))
}

// Refuses a request that disagrees with a locked setting or an earlier request.
fn check_shared_bits(menus: Menus, sharing: Sharing, block: [u8], requests: [Answer]) {
  var earlier = Map<Size, Answer>()
  for request in requests {
    field = menus.questions[request.question].field
    for index in sharing.questions_on(field) {
      other = menus.questions[index]
      if other.is_locked and disagree(field, request.value, other.field, other.field.load(block)) {
        is_own_lock = menus.questions[request.question].is_locked
        fail Refusal.impossible(
          :locked(request, if is_own_lock { request.question } else { index })
        )
      }

      if earlier.get(index) is some(rival)
          and disagree(field, request.value, other.field, rival.value) {
        fail Refusal.impossible(:clash(rival, request))
      }
    }

    earlier[request.question] = request
  }
}

// The fields have to overlap.
fn disagree(field: Field, value: u64, other: Field, other_value: u64) -> Bool {
  field.shared_bits(value, other) != other.shared_bits(other_value, field)
}

// Looks for a request that's impossible along with just its requested prerequisites. In a large
// profile, the search can run out of states on all the other answers before it shows that.
fn local_conflict(judge: Judge, requests: [Answer], edit budget: Budget) -> List<Answer>? {
  for request in requests {
    if budget.states == 0 { break }
    group = judge.with_prerequisites(request)
    if judge.is_impossible(group, edit budget) { return group }
  }

  none
}

// Narrows impossible requests down, by dropping ever shorter runs of them wherever the rest are
// still impossible. If the states run out, more are left than need be.
fn narrowed(judge: Judge, take suspects: List<Answer>, edit budget: Budget) -> List<Answer> {
  var run = suspects.size
  while run > 1 {
    run = run.ceil_div(2)
    var at = 0
    while at < suspects.size and budget.states > 0 {
      rest = suspects[..at] + suspects[min(at + run, suspects.size)..]
      if judge.is_impossible(rest, edit budget) { suspects = rest } else { at += run }
    }
  }

  suspects
}
