// Says why a profile has no plan, and which of its answers are in the way.
import ./field { Field }
import ./judge { Judge }
import ./menus { Answer, Menus }
import ./search { Budget, Limit }
import ./sharing { Sharing }

// Whether some answers are impossible doesn't depend on the limit on extra edits.
const unlimited = 1 << 48  // more edits than a list can hold

pub type Refusal = impossible(Conflict) | gave_up(Doubt)

// Why a profile is impossible.
pub type Conflict =
  | locked(request: Answer, lock: Size)  // it would change the locked question at this index
  | clash(Answer, Answer)                // they give the same bits different values
  | unreachable(List<Answer>)            // no order of edits leaves all of these in place
  | ineffective(List<Answer>)            // none leaves them all in place and in effect

// Why a profile may be possible, though no plan was found.
pub type Doubt =
  | limit(Limit)
  | checksum  // no plan works without it, but storing it might make one work

// Refuses a request that disagrees with a locked setting or an earlier request.
pub fn check_shared_bits(menus: Menus, sharing: Sharing, block: [u8], requests: [Answer]) {
  var earlier = Map<Size, Answer>()
  for request in requests {
    field = menus.questions[request.question].field
    for index in sharing.questions_on(field) {
      other = menus.questions[index]
      if other.is_locked and disagree(field, request.value, other.field, other.field.load(block)) {
        is_own_lock = menus.questions[request.question].is_locked
        fail Refusal.impossible(
          :locked(request, if is_own_lock { request.question } else { index })
        )
      }

      if earlier.get(index) is some(rival)
          and disagree(field, request.value, other.field, rival.value) {
        fail Refusal.impossible(:clash(rival, request))
      }
    }

    earlier[request.question] = request
  }
}

// The fields have to overlap.
fn disagree(field: Field, value: u64, other: Field, other_value: u64) -> Bool {
  field.shared_bits(value, other) != other.shared_bits(other_value, field)
}

// Explains a search that showed that there's no plan, using at most this many states.
pub fn after_impossible(judge: Judge, requests: [Answer], states: Size) -> Refusal {
  var budget = Budget { extra_edits: unlimited, states }
  if judge.may_be_down_to_the_sum(requests, edit budget) { return :gave_up(:checksum) }
  :impossible(blame(judge, requests, edit budget))
}

// Explains a search that stopped at a limit. A part of the profile may still be shown impossible.
pub fn after_limit(judge: Judge, requests: [Answer], limit: Limit, states: Size) -> Refusal {
  var budget = Budget { extra_edits: unlimited, states }
  suspects = local_conflict(judge, requests, edit budget) else return :gave_up(:limit(limit))
  :impossible(blame(judge, suspects, edit budget))
}

// Says which of these impossible requests are in the way, and how.
fn blame(judge: Judge, take suspects: List<Answer>, edit budget: Budget) -> Conflict {
  culprits = narrowed(judge, suspects, edit budget)
  if judge.may_be_down_to_needs(culprits, edit budget) { return :ineffective(culprits) }
  :unreachable(culprits)
}

// Looks for a request that's impossible along with just its requested prerequisites. In a large
// profile, the search can run out of states on all the other answers before it shows that.
fn local_conflict(judge: Judge, requests: [Answer], edit budget: Budget) -> List<Answer>? {
  for request in requests {
    if budget.states == 0 { break }
    group = judge.with_prerequisites(request)
    if judge.is_impossible(group, edit budget) { return group }
  }

  none
}

// Narrows impossible requests down, by dropping ever shorter runs of them wherever the rest are
// still impossible. If the states run out, more are left than need be.
fn narrowed(judge: Judge, take suspects: List<Answer>, edit budget: Budget) -> List<Answer> {
  var run = suspects.size
  while run > 1 {
    run = run.ceil_div(2)
    var at = 0
    while at < suspects.size and budget.states > 0 {
      rest = suspects[..at] + suspects[min(at + run, suspects.size)..]
      if judge.is_impossible(rest, edit budget) { suspects = rest } else { at += run }
    }
  }

  suspects
}
