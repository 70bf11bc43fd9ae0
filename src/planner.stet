// Plans the edits for a profile, or says which of its answers are in the way.
import ./compile
import ./field { Field }
import ./menus { Answer, Menus }
import ./prerequisites
import ./puzzle { Puzzle }
import ./search { Budget, Limit }
import ./sharing { Sharing }

// The search for a shortest plan may use one part in this many of the states.
const shortest_share = 10

// If `is_shortest` is false, there may be a plan with fewer extra edits.
pub data Plan { edits: List<Answer>, is_shortest: Bool }

pub type Refusal =
  | locked(request: Answer, lock: Size)  // it would change the locked question at this index
  | clash(Answer, Answer)                // they give the same bits different values
  | unreachable(List<Answer>)            // no order of edits leaves all of these in place
  | gave_up(Limit)

type Planner { menus: read Menus, block: [u8], sharing: Sharing, editable: List<Size> }

pub fn plan(menus: Menus, block: [u8], requests: [Answer], limits: Budget) -> Plan {
  sharing = Sharing.new(menus)
  editable = prerequisites.editable_questions(menus, sharing, requests)
  planner = Planner { menus, block, sharing, editable }
  planner.check_shared_bits(requests)

  puzzle = planner.puzzle(requests)
  share = limits.states.ceil_div(shortest_share)
  var budget = Budget { ..limits, states: share }
  var outcome = search.solve(puzzle, :shortest, edit budget)
  budget.states += limits.states - share
  is_too_hard = outcome is :stopped(:states)
  if is_too_hard { outcome = search.solve(puzzle, :greedy, edit budget) }
  match outcome {
    :found(edits) => Plan { edits, is_shortest: puzzle.has_every_value and not is_too_hard }
    :impossible => fail Refusal.unreachable(planner.culprits(requests, budget.states))
    :stopped(limit) => fail Refusal.gave_up(limit)
  }
}

fn Planner.puzzle(self, requests: [Answer]) -> Puzzle {
  compile.compile(@menus, @sharing, @block, requests, @editable)
}

// Refuses a request that disagrees with a locked setting or an earlier request.
fn Planner.check_shared_bits(self, requests: [Answer]) {
  var earlier = Map<Size, Answer>()
  for request in requests {
    field = @menus.questions[request.question].field
    for index in @sharing.questions_on(field) {
      other = @menus.questions[index]
      if other.is_locked and disagree(field, request.value, other.field, other.field.load(@block)) {
        is_own_lock = @menus.questions[request.question].is_locked
        fail Refusal.locked(request, if is_own_lock { request.question } else { index })
      }

      if earlier.get(index) is some(rival)
          and disagree(field, request.value, other.field, rival.value) {
        fail Refusal.clash(rival, request)
      }
    }

    earlier[request.question] = request
  }
}

// The fields have to overlap.
fn disagree(field: Field, value: u64, other: Field, other_value: u64) -> Bool {
  shared_bits(field, value, other) != shared_bits(other, other_value, field)
}

fn shared_bits(field: Field, value: u64, other: Field) -> u64 {
  mask = field.shared_mask(other)
  (value & mask) >> mask.trailing_zeros()
}

// Narrows impossible requests down, by dropping ever shorter runs of them wherever the rest are
// still impossible. If the states run out, more are left than need be.
fn Planner.culprits(self, requests: [Answer], states: Size) -> List<Answer> {
  var culprits = copy requests, run = requests.size
  var budget = Budget { extra_edits: states, states }  // Each extra edit takes a state.
  while run > 1 {
    run = run.ceil_div(2)
    var at = 0
    while at < culprits.size and budget.states > 0 {
      rest = culprits[..at] + culprits[min(at + run, culprits.size)..]
      if search.solve(@puzzle(rest), :greedy, edit budget) is :impossible {
        culprits = rest
      } else {
        at += run
      }
    }
  }

  culprits
}
