// Plans the edits for a profile, or says which of its answers are in the way.
import ./candidates { Cutoff }
import ./compile
import ./field { Field }
import ./menus { Answer, Menus }
import ./prerequisites
import ./puzzle { Puzzle }
import ./seal
import ./search { Budget, Limit }
import ./sharing { Sharing }

// The states are divided into this many shares. The search for a shortest plan gets one, one is
// kept for explaining a failure, and the greedy search gets the rest.
const shares = 10

const unlimited = 1 << 48  // more edits than a list can hold

// If `is_shortest` is false, there may be a plan with fewer extra edits.
pub data Plan { edits: List<Answer>, is_shortest: Bool }

pub type Refusal = impossible(Conflict) | gave_up(Doubt)

// Why a profile is impossible.
pub type Conflict =
  | locked(request: Answer, lock: Size)  // it would change the locked question at this index
  | clash(Answer, Answer)                // they give the same bits different values
  | unreachable(List<Answer>)            // no order of edits leaves all of these in place
  | ineffective(List<Answer>)            // none leaves them all in place and in effect

// Why a profile may be possible, though no plan was found.
pub type Doubt =
  | limit(Limit)
  | checksum  // no plan works without it, but storing it might make one work

type Planner {
  menus: read Menus,
  block: [u8],
  sharing: Sharing,
  profile: Map<Size, Answer>,  // by question
  cutoff: Cutoff,
}

pub fn plan(
  menus: Menus,
  block: [u8],
  requests: [Answer],
  limits: Budget,
  cutoff: Cutoff = Cutoff {},
) -> Plan {
  // A search that stopped at a limit is never the reason for calling a profile impossible.
  claim if fails :impossible(:unreachable(_) | :ineffective(_)) {
    search.solve returned :impossible
  }

  // Nor is a plan called the shortest after the greedy search, or if any values were left out.
  claim if succeeds and result.is_shortest {
    last search.solve(searched, strategy, _) returned :found(edits)
      and edits == result.edits
      and strategy == :shortest
      and searched.has_every_value
  }

  sharing = Sharing.new(menus)
  editable = prerequisites.editable_questions(menus, sharing, requests)
  profile = Map.of(requests, request => (request.question, request))
  planner = Planner { menus, block, sharing, profile, cutoff }
  planner.check_shared_bits(requests)

  puzzle = compile.compile(menus, planner.sharing, block, requests, editable, cutoff)
  first_share = limits.states.ceil_div(shares)
  last_share = limits.states / shares
  var budget = Budget { ..limits, states: first_share }
  var outcome = search.solve(puzzle, :shortest, edit budget)
  budget.states += limits.states - first_share - last_share
  is_too_hard = outcome is :stopped(:states | :states_and_extra_edits)
  if is_too_hard { outcome = search.solve(puzzle, :greedy, edit budget) }

  // Whether some answers are impossible doesn't depend on the limit on extra edits, and mustn't
  // depend on bits that the checksum will replace.
  budget = Budget { extra_edits: unlimited, states: budget.states + last_share }
  firm_menus = seal.without_needs_on_the_sum(menus)
  judge = Planner { ..planner, menus: firm_menus }
  suspects = match outcome {
    :found(edits) => return Plan { edits, is_shortest: puzzle.has_every_value and not is_too_hard }
    :stopped(limit) =>
      judge.local_conflict(requests, edit budget) else fail Refusal.gave_up(:limit(limit))
    :impossible => {
      if sum_may_help(menus, firm_menus, requests)
          and not is_impossible(judge.puzzle(requests), edit budget) {
        fail Refusal.gave_up(:checksum)
      }

      copy requests
    }
  }

  culprits = judge.culprits(suspects, edit budget)
  if judge.may_be_down_to_needs(culprits, edit budget) {
    fail Refusal.impossible(:ineffective(culprits))
  }

  fail Refusal.impossible(:unreachable(culprits))
}

// Whether any of the answers is on the checksum's bits, or has a need that `firm_menus` leaves out.
fn sum_may_help(menus: Menus, firm_menus: Menus, requests: [Answer]) -> Bool {
  requests.any(request => {
    question = menus.questions[request.question]
    menus.is_under_the_sum(question.field)
      or question.needs != firm_menus.questions[request.question].needs
  })
}

// Whether these impossible requests might be possible if they didn't have to be in effect.
fn Planner.may_be_down_to_needs(self, requests: [Answer], edit budget: Budget) -> Bool {
  if requests.all(request => @menus.questions[request.question].needs.is_empty()) { return false }
  var lenient = copy @menus
  for edit question in lenient.questions { question.needs.clear() }
  not is_impossible(Planner { ..self, menus: lenient }.puzzle(requests), edit budget)
}

// Returns the puzzle for a part of the profile. Only the requested questions on its bits matter,
// with their prerequisites, and a cut-off on any other mustn't put its outcome in doubt. It leaves
// out any answer that the checksum might store.
fn Planner.puzzle(self, part: [Answer]) -> Puzzle {
  requests =
    part.filter(request => not @menus.is_under_the_sum(@menus.questions[request.question].field))
  sharers = requests
    .flat_map(request => @sharing.questions_on(@menus.questions[request.question].field))
    .filter_map(index => @profile.get(index))
  editable = prerequisites.editable_questions(@menus, @sharing, sharers)
  compile.compile(@menus, @sharing, @block, requests, editable, @cutoff, sharers)
}

// Refuses a request that disagrees with a locked setting or an earlier request.
fn Planner.check_shared_bits(self, requests: [Answer]) {
  var earlier = Map<Size, Answer>()
  for request in requests {
    field = @menus.questions[request.question].field
    for index in @sharing.questions_on(field) {
      other = @menus.questions[index]
      if other.is_locked and disagree(field, request.value, other.field, other.field.load(@block)) {
        is_own_lock = @menus.questions[request.question].is_locked
        fail Refusal.impossible(
          :locked(request, if is_own_lock { request.question } else { index })
        )
      }

      if earlier.get(index) is some(rival)
          and disagree(field, request.value, other.field, rival.value) {
        fail Refusal.impossible(:clash(rival, request))
      }
    }

    earlier[request.question] = request
  }
}

// The fields have to overlap.
fn disagree(field: Field, value: u64, other: Field, other_value: u64) -> Bool {
  field.shared_bits(value, other) != other.shared_bits(other_value, field)
}

// Looks for a request that's impossible along with just its requested prerequisites. In a large
// profile, the search can run out of states on all the other answers before it shows that.
fn Planner.local_conflict(self, requests: [Answer], edit budget: Budget) -> List<Answer>? {
  for request in requests {
    if budget.states == 0 { break }
    nearby = prerequisites.editable_questions(@menus, @sharing, [request])
    var group = nearby.filter_map(index => @profile.get(index))
    group.push_unique(request)  // A locked one can't be edited, but may need something.
    if is_impossible(@puzzle(group), edit budget) { return group }
  }

  none
}

// Narrows impossible requests down, by dropping ever shorter runs of them wherever the rest are
// still impossible. If the states run out, more are left than need be.
fn Planner.culprits(self, take suspects: List<Answer>, edit budget: Budget) -> List<Answer> {
  var run = suspects.size
  while run > 1 {
    run = run.ceil_div(2)
    var at = 0
    while at < suspects.size and budget.states > 0 {
      rest = suspects[..at] + suspects[min(at + run, suspects.size)..]
      if is_impossible(@puzzle(rest), edit budget) { suspects = rest } else { at += run }
    }
  }

  suspects
}

fn is_impossible(puzzle: Puzzle, edit budget: Budget) -> Bool {
  search.solve(puzzle, :greedy, edit budget) is :impossible
}
