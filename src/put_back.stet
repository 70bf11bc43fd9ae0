// Adds edits to a plan, to give the settings that it leaves over their old answers again.
//
// Wherever a restore goes in the plan, if the setting ends with its old answer, the rest of the
// final block is as it was. Nor can it have the last word on a requested bit that ends up right. It
// changes one only if a later edit was going to, and then the plan already enters that bit. So all
// that there is to check is the final block, and that each edit's question is available.
//
// A setting on the checksum's bits only needs its old answer once that's stored. Until then, those
// bits depend on where the restore goes, so what's in effect is checked for each place.
import bitset { BitSet }
import ./effect
import ./menus { Answer, Menus }
import ./rules
import ./seal
import ./sharing { Sharing }

// One edit of the finished plan, which is either the search's or a restore that was added here.
pub data Move { answer: Answer, is_restored: Bool = false }

// `obstacles` has the questions whose bits kept the restore from working. It's only worth trying
// again once another restore has touched one of them.
type Candidate { restore: Answer, obstacles: BitSet? = none }

// A plan as it's being added to.
type History {
  menus: read Menus,
  moves: List<Move>,
  replaced: List<u64>,  // the value that each move replaces
  end: List<u8>,
}

// Returns the plan's edits, with a restore added wherever one works.
pub fn restore(menus: Menus, start: [u8], requests: [Answer], edits: [Answer]) -> List<Move> {
  claim rules.planned(result) == edits

  sharing = Sharing.new(menus)
  var candidates = candidates_in_order(menus, start, requests, edits)
  var history = History { menus, moves: unrestored(edits), replaced: [], end: start }
  history.replay_from(0)
  is_sum_shared = menus.checksum is some(sum) and not sharing.questions_on(sum.field).is_empty()
  while candidates.find_where(candidate => candidate.obstacles is none) is some(next) {
    answer = candidates[next].restore
    field = menus.questions[answer.question].field
    if field.load(history.end) == answer.value {
      _ = candidates.remove(next)
      continue
    }

    var obstacles = BitSet.new()
    if history.ends_well(answer, requests, edit obstacles)
        and (not is_sum_shared or history.suits_the_sum(answer, start, requests, edit obstacles))
        and history.latest_place(answer, requests, edit obstacles) is some(at) {
      history.insert(at, answer)
      touched = sharing.questions_on(field)
      for edit candidate in candidates {
        if candidate.obstacles is some(others) and touched.any(other => others.has(other)) {
          candidate.obstacles = none
        }
      }
    } else {
      candidates[next].obstacles = obstacles
    }
  }

  history.moves
}

// Returns the plan's edits as they are.
pub fn unrestored(edits: [Answer]) -> List<Move> {
  claim rules.planned(result) == edits

  edits.map(answer => Move { answer })
}

// Returns the old answers of the unrequested questions that are edited, where they're allowed. The
// one whose first edit is latest comes first.
fn candidates_in_order(
  menus: Menus,
  start: [u8],
  requests: [Answer],
  edits: [Answer],
) -> List<Candidate> {
  var seen = Set.of(requests.map(request => request.question)), candidates = List<Candidate>()
  for change in edits {
    question = menus.questions[change.question]
    value = question.field.load(start)
    if seen.add(change.question) and question.allows(value) {
      candidates.push(Candidate { restore: Answer { ..change, value } })
    }
  }

  candidates.reversed()
}

// Whether the requested answers would still hold and be in effect, with this one restored.
fn History.ends_well(self, restore: Answer, requests: [Answer], edit obstacles: BitSet) -> Bool {
  field = @menus.questions[restore.question].field
  var end = copy @end
  field.store(edit end, restore.value)
  for request in requests {
    other = @menus.questions[request.question].field
    if other.overlaps(field) and other.load(end) != request.value { return false }
  }

  if @menus.is_under_the_sum(field) { return true }
  lapsed = effect.first_ineffective(@menus, requests, end) else return true
  needs = effect.needs_behind(@menus, requests.filter(request => request.question == lapsed))
  @add_named(needs.map(need => @menus.need_gates[need]), edit obstacles)
  false
}

// Whether the restore is still called for, and still works, once the checksum is stored. If the
// checksum already breaks a rule, the restore can do no harm, and may be part of the cure.
fn History.suits_the_sum(
  self,
  restore: Answer,
  start: [u8],
  requests: [Answer],
  edit obstacles: BitSet,
) -> Bool {
  field = @menus.questions[restore.question].field
  var restored = copy @end
  field.store(edit restored, restore.value)
  (before, after) = (seal.with_sum(@menus, @end), seal.with_sum(@menus, restored))
  if field.load(before) != restore.value and field.load(after) == restore.value {
    if seal.first_clash(@menus, start, requests, after) is none { return true }
    if seal.first_clash(@menus, start, requests, before) is not none { return true }
  }

  @add_edited(edit obstacles)  // Any other restore may change the sum.
  false
}

// Returns the most moves that can come before the restore.
fn History.latest_place(
  self,
  restore: Answer,
  requests: [Answer],
  edit obstacles: BitSet,
) -> Size? {
  question = @menus.questions[restore.question]
  obstacles.add(restore.question)
  @add_named(question.gates, edit obstacles)

  // A restore that fails does so anywhere back to the last edit on its bits.
  var block = copy @end, at = @moves.size, has_failed = false
  loop {
    if not has_failed and @menus.is_available(question, block) {
      if @works_at(at, block, restore, requests, edit obstacles) { return at }
      has_failed = true
    }

    // From before the question's own last edit, nothing of the restore would be left.
    at -= 1
    edited = @moves[at].answer.question
    if edited == restore.question { return none }
    field = @menus.questions[edited].field
    field.store(edit block, @replaced[at])
    if field.overlaps(question.field) { has_failed = false }
  }
}

// Whether the moves from here on can still be made after the restore, and leave it in place.
fn History.works_at(
  self,
  at: Size,
  before: [u8],
  restore: Answer,
  requests: [Answer],
  edit obstacles: BitSet,
) -> Bool {
  field = @menus.questions[restore.question].field
  var block = copy before
  field.store(edit block, restore.value)
  for move in @moves[at..] {
    question = @menus.questions[move.answer.question]
    if not @menus.is_available(question, block) {
      @add_named(question.gates, edit obstacles)
      return false
    }

    question.field.store(edit block, move.answer.value)
  }

  if not @menus.is_under_the_sum(field) { return field.load(block) == restore.value }
  @add_edited(edit obstacles)
  effect.first_ineffective(@menus, requests, block) is none
    and field.load(seal.with_sum(@menus, block)) == restore.value
}

fn History.add_edited(self, edit questions: BitSet) {
  for move in @moves { questions.add(move.answer.question) }
}

fn History.add_named(self, gates: [Size], edit questions: BitSet) {
  for gate in gates {
    for named in @menus.gates[gate].named { questions.add(named) }
  }
}

fn History.insert(edit self, at: Size, restore: Answer) {
  claim rules.planned(@moves) == rules.planned(old @moves)

  for later in reverse at..@moves.size {
    @menus.questions[@moves[later].answer.question].field.store(edit @end, @replaced[later])
  }

  @moves.insert(at, Move { answer: restore, is_restored: true })
  @replay_from(at)
}

// Makes the moves from here on, given that `end` is the block before them.
fn History.replay_from(edit self, at: Size) {
  @replaced.truncate(at)
  for move in @moves[at..] {
    field = @menus.questions[move.answer.question].field
    @replaced.push(field.load(@end))
    field.store(edit @end, move.answer.value)
  }
}
