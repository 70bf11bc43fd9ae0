// Puts what the final block has to meet in the order that the search works on it.
//
// That order goes by *turns*. A question's turn is its position among the editable ones, where each
// comes before its prerequisites. So what's inside a menu is dealt with before an answer that would
// close the menu. A requested answer has its question's turn. What the answers need has the turn of
// the first question that could provide it, or else a menu could be closed before that was met.
import ./cells { Cells, Fact, Facts }
import ./demands { Demands }
import ./menus { Answer, Menus }

// Both lists are in order of their turns.
pub data Agenda { goals: List<Goal>, forks: List<ForkTurn> }

// A fact that has to be true in the end. If it isn't requested, some answer needs it.
pub data Goal { fact: Size, turn: Size, is_requested: Bool }

// `root` is among the demands' terms.
pub data ForkTurn { root: Size, turn: Size }

// The requested answers' facts are added to `facts`.
pub fn Agenda.new(
  menus: Menus,
  cells: Cells,
  requests: [Answer],
  editable: [Size],
  demands: Demands,
  edit facts: Facts,
) -> Agenda {
  var goals = requested_goals(menus, cells, requests, editable, edit facts)
  turns = turns_by_cell(menus, cells, editable)
  for fact in demands.facts {
    goals.push(Goal { fact: facts.number(fact), turn: turns[fact.cell], is_requested: false })
  }

  goals.sort_by_int(goal => goal.turn)
  forks = demands.forks.map(root => {
    turn = demands.terms.facts_of([root]).map(fact => turns[facts.get(fact).cell]).min() else 0
    ForkTurn { root, turn }
  })

  Agenda { goals, forks: forks.sorted_by(fork => fork.turn) }
}

// Returns how many goals come before the fork, which is last in its turn.
pub fn Agenda.goals_before(self, fork: ForkTurn) -> Size {
  @goals.partition_point(goal => goal.turn <= fork.turn)
}

// Returns a goal for each cell of each answer. Locked questions take their turns after the others.
fn requested_goals(
  menus: Menus,
  cells: Cells,
  requests: [Answer],
  editable: [Size],
  edit facts: Facts,
) -> List<Goal> {
  values = Map.of(requests, request => (request.question, request.value))
  locked = values.keys().filter(index => menus.questions[index].is_locked)
  var goals = List<Goal>()
  for turn, index in editable + locked {
    value = values.get(index) else continue
    for part in cells.parts(menus.questions[index].field) {
      piece = part.of_value(value)
      fact = facts.number(Fact { cell: part.cell, low: piece, high: piece })
      goals.push(Goal { fact, turn, is_requested: true })
    }
  }

  goals
}

// Returns the turn of the first question on each cell, or 0 if there's none.
fn turns_by_cell(menus: Menus, cells: Cells, editable: [Size]) -> List<Size> {
  var turns = List.filled(cells.fields.size, Size(0))
  for turn, index in reverse editable {
    for part in cells.parts(menus.questions[index].field) { turns[part.cell] = turn }
  }

  turns
}
