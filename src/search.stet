// A best-first search for a plan, over states of the block.
import ./estimate { Estimate }
import ./focus
import ./menus { Answer }
import ./puzzle { Cost, Puzzle, State }
import ./relevance { Relevance }
import ./trim

// What a search may still use. It takes from `states` as it goes.
pub data Budget { extra_edits: Size, states: Size }

// Either finds a plan if there is one and the budget lasts. They differ in what they try first.
pub type Strategy =
  | shortest  // A*, which finds the fewest extra edits, and then the fewest edits in all
  | greedy  // whatever seems closest to the goals, which takes far fewer states on a large profile

pub type Limit =
  | extra_edits
  | states
  | states_and_extra_edits  // the states ran out, and the extra edits may be too few as well
  | values

pub type Outcome = found(List<Answer>) | impossible | stopped(Limit)

// A way to reach a state: the parent's actions, and then its own.
type Node { parent: Size?, actions: List<Size>, state: Size, cost: Cost }

// A node that's waiting to be expanded. The lowest rank comes first.
type Waiting { rank: (Cost, Cost), node: Size }

fn comes_first(a: Waiting, b: Waiting) -> Bool { (a.rank, a.node) < (b.rank, b.node) }

// `bound` is the least that a plan through the node can cost, and `remaining` is the part of that
// which is still to come.
fn Strategy.rank(self, bound: Cost, remaining: Estimate) -> (Cost, Cost) {
  match self {
    // Breaking ties this way follows one good plan to its end, instead of starting them all.
    :shortest => (bound, remaining.cost)
    :greedy => (Cost { edits: remaining.landmarks }, bound)
  }
}

type Search {
  puzzle: read Puzzle,
  strategy: Strategy,
  max_extra_edits: Size,
  harmless: List<Size>,
  nodes: List<Node> = [],
  cheapest: Map<State, Cost> = Map(),  // a Node's state is a position in this
  queue: Heap<Waiting> = Heap(),
  was_cut_short: Bool = false,  // whether a node was dropped for its extra edits
}

pub fn solve(puzzle: Puzzle, strategy: Strategy, edit budget: Budget) -> Outcome {
  claim if result is :impossible { puzzle.has_every_value }

  var search = Search {
    puzzle,
    strategy,
    max_extra_edits: budget.extra_edits,
    harmless: focus.harmless_actions(puzzle),
  }

  search.reach(none, [], puzzle.start)
  while search.queue.pop(comes_first) is some(next) {
    node = search.nodes[next.node]
    if search.cheapest.value_at(node.state) < node.cost { continue }
    state = copy search.cheapest.key_at(node.state)
    openers = puzzle.first_unmet_goal(state) else return :found(search.edits_to(next.node))
    for number in focus.next_actions(puzzle, state, openers) {
      if budget.states == 0 {
        may_be_too_few = puzzle.may_take_more_than(budget.extra_edits)
        return :stopped(if may_be_too_few { :states_and_extra_edits } else { :states })
      }

      budget.states -= 1
      var successor = copy state
      puzzle.actions[number].apply(edit successor)
      search.reach(next.node, [number], successor)
    }
  }

  if search.was_cut_short { return :stopped(:extra_edits) }
  if puzzle.has_every_value { :impossible } else { :stopped(:values) }
}

// Follows the actions with any harmless ones, and queues the state that this leads to, unless it
// has been reached as cheaply before.
fn Search.reach(edit self, parent: Size?, take actions: List<Size>, take state: State) {
  @take_harmless(edit state, edit actions)
  Relevance.new(@puzzle, state).forget_the_rest(edit state)
  var cost = if parent is some(node) { @nodes[node].cost } else { Cost {} }
  for action in actions { cost = cost.plus(@puzzle.actions[action].cost()) }
  if @cheapest.get(state) is some(known) and known <= cost { return }
  remaining = estimate.remaining(@puzzle, state) else return
  bound = cost.plus(remaining.cost)
  if bound.extra_edits > @max_extra_edits {
    @was_cut_short = true
    return
  }

  position = @cheapest.position_or_insert(state, cost)
  @cheapest.value_at(position) = cost
  @queue.push(Waiting { rank: @strategy.rank(bound, remaining), node: @nodes.size }, comes_first)
  @nodes.push(Node { parent, actions, state: position, cost })
}

fn Search.take_harmless(self, edit state: [u64], edit taken: List<Size>) {
  // Prerequisites are usually earlier in the menus, so the second pass usually finds nothing.
  loop {
    count_before = taken.size
    for number in @harmless {
      action = @puzzle.actions[number]
      if action.would_change(state) and @puzzle.closed_gate(action, state) is none {
        action.apply(edit state)
        taken.push(number)
      }
    }

    if taken.size == count_before { return }
  }
}

fn Search.edits_to(self, last: Size) -> List<Answer> {
  var plan = List<Size>(), at: Size? = last
  while at is some(node) {
    plan.extend(@nodes[node].actions.reversed())
    at = @nodes[node].parent
  }

  plan.reverse()
  if @strategy == :greedy { plan = trim.trim(@puzzle, plan) }
  plan.map(action => @puzzle.actions[action].answer)
}
