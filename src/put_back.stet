// Adds edits to a plan, to give the settings that it leaves over their old answers again.
// `History.place_for` says when a restore is acceptable.
import bitset { BitSet }
import ./effect
import ./field { Field }
import ./menus { Answer, Menus }
import ./rules
import ./seal
import ./sharing { Sharing }

// One edit of the finished plan, which is either the search's or a restore that was added here.
pub data Move { answer: Answer, is_restored: Bool = false }

// `obstacles` has the questions whose bits kept the restore from working. It's only worth trying
// again once another restore has touched one of them.
type Candidate { restore: Answer, obstacles: BitSet? = none }

// A plan as it's being added to.
type History {
  menus: read Menus,
  sharing: read Sharing,
  start: [u8],
  requests: [Answer],
  moves: List<Move>,
  replaced: List<u64>,  // the value that each move replaces
  end: List<u8>,
}

// Returns the plan's edits, with a restore added wherever one works.
pub fn restore(menus: Menus, start: [u8], requests: [Answer], edits: [Answer]) -> List<Move> {
  claim rules.planned(result) == edits

  sharing = Sharing.new(menus)
  var candidates = candidates_in_order(menus, start, requests, edits)
  var history = History {
    menus,
    sharing,
    start,
    requests,
    moves: unrestored(edits),
    replaced: [],
    end: start,
  }

  history.replay_from(0)
  while candidates.find_where(candidate => candidate.obstacles is none) is some(next) {
    answer = candidates[next].restore
    field = menus.questions[answer.question].field
    if field.load(history.end) == answer.value {
      _ = candidates.remove(next)
      continue
    }

    var obstacles = BitSet.new()
    if history.place_for(answer, edit obstacles) is some(at) {
      history.insert(at, answer)
      touched = sharing.questions_on(field)
      for edit candidate in candidates {
        if candidate.obstacles is some(others) and touched.any(other => others.has(other)) {
          candidate.obstacles = none
        }
      }
    } else {
      candidates[next].obstacles = obstacles
    }
  }

  history.moves
}

// Returns the plan's edits as they are.
pub fn unrestored(edits: [Answer]) -> List<Move> {
  claim rules.planned(result) == edits

  edits.map(answer => Move { answer })
}

// Returns the old answers of the unrequested questions that are edited, where they're allowed. The
// one whose first edit is latest comes first.
fn candidates_in_order(
  menus: Menus,
  start: [u8],
  requests: [Answer],
  edits: [Answer],
) -> List<Candidate> {
  var seen = Set.of(requests.map(request => request.question)), candidates = List<Candidate>()
  for change in edits {
    question = menus.questions[change.question]
    value = question.field.load(start)
    if seen.add(change.question) and question.allows(value) {
      candidates.push(Candidate { restore: Answer { ..change, value } })
    }
  }

  candidates.reversed()
}

// Returns how many moves come before a candidate's restore, or none unless it's acceptable. It is
// if all of these are true:
// - The requested answers still hold, and are in effect.
// - Storing the checksum leaves the setting with its old answer, and does no new harm.
// - There's a place where the restore and the later moves can be made, and those don't undo it.
//
// Such a restore can't have the last word on a requested bit. It changes one only if a later edit
// was going to, and then the plan already enters that bit.
fn History.place_for(self, restore: Answer, edit obstacles: BitSet) -> Size? {
  field = @menus.questions[restore.question].field
  var hoped = copy @end
  field.store(edit hoped, restore.value)
  if not @keeps_answers(field, hoped) { return none }

  // Wherever the restore goes, if the setting ends with its old answer, the block ends as hoped.
  if not @menus.is_under_the_sum(field) {
    if not @keeps_answers_in_effect(hoped, edit obstacles) { return none }
    if not @suits_the_sum(restore, hoped, edit obstacles) { return none }
    return @latest_place(restore, edit obstacles, (end, edit _) => field.load(end) == restore.value)
  }

  // On the checksum's bits, that's so only once it's stored. Until then, those bits depend on where
  // the restore goes, so what's in effect is checked for each place.
  if not @suits_the_sum(restore, hoped, edit obstacles) { return none }
  @latest_place(restore, edit obstacles, (end, edit in_the_way) => {
    @add_edited(edit in_the_way)
    effect.first_ineffective(@menus, @requests, end) is none
      and field.load(seal.with_sum(@menus, end)) == restore.value
  })
}

// Whether the requested answers on this field's bits hold in the block.
fn History.keeps_answers(self, field: Field, block: [u8]) -> Bool {
  @requests.all(request => {
    other = @menus.questions[request.question].field
    not other.overlaps(field) or other.load(block) == request.value
  })
}

fn History.keeps_answers_in_effect(self, block: [u8], edit obstacles: BitSet) -> Bool {
  lapsed = effect.first_ineffective(@menus, @requests, block) else return true
  needs = effect.needs_behind(@menus, @requests.filter(request => request.question == lapsed))
  @add_named(needs.map(need => @menus.need_gates[need]), edit obstacles)
  false
}

// Whether the restore is still called for, and still works, once the checksum is stored. If the
// checksum already breaks a rule, the restore can do no harm, and may be part of the cure.
fn History.suits_the_sum(self, restore: Answer, hoped: [u8], edit obstacles: BitSet) -> Bool {
  sum = @menus.checksum else return true
  if @sharing.questions_on(sum.field).is_empty() { return true }  // It can't change any answer.

  field = @menus.questions[restore.question].field
  (before, after) = (seal.with_sum(@menus, @end), seal.with_sum(@menus, hoped))
  if field.load(before) != restore.value and field.load(after) == restore.value {
    if seal.first_clash(@menus, @start, @requests, after) is none { return true }
    if seal.first_clash(@menus, @start, @requests, before) is not none { return true }
  }

  @add_edited(edit obstacles)  // Any other restore may change the sum.
  false
}

// Returns the most moves that can come before the restore, so that it and the rest can be made, and
// lead to a block that `ends_well`.
fn History.latest_place(
  self,
  restore: Answer,
  edit obstacles: BitSet,
  ends_well: fn([u8], edit BitSet) -> Bool,
) -> Size? {
  question = @menus.questions[restore.question]
  obstacles.add(restore.question)
  @add_named(question.gates, edit obstacles)

  // A restore that fails does so anywhere back to the last edit on its bits.
  var block = copy @end, at = @moves.size, has_failed = false
  loop {
    if not has_failed and @menus.is_available(question, block) {
      if @end_with(restore, at, block, edit obstacles) is some(end)
          and ends_well(end, edit obstacles) {
        return at
      }

      has_failed = true
    }

    // From before the question's own last edit, nothing of the restore would be left.
    at -= 1
    edited = @moves[at].answer.question
    if edited == restore.question { return none }
    field = @menus.questions[edited].field
    field.store(edit block, @replaced[at])
    if field.overlaps(question.field) { has_failed = false }
  }
}

// Returns the block that the restore and the moves from here on make, or none if one is hidden.
fn History.end_with(
  self,
  restore: Answer,
  at: Size,
  before: [u8],
  edit obstacles: BitSet,
) -> List<u8>? {
  field = @menus.questions[restore.question].field
  var block = copy before
  field.store(edit block, restore.value)
  for move in @moves[at..] {
    question = @menus.questions[move.answer.question]
    if not @menus.is_available(question, block) {
      @add_named(question.gates, edit obstacles)
      return none
    }

    question.field.store(edit block, move.answer.value)
  }

  block
}

fn History.add_edited(self, edit questions: BitSet) {
  for move in @moves { questions.add(move.answer.question) }
}

fn History.add_named(self, gates: [Size], edit questions: BitSet) {
  for gate in gates {
    for named in @menus.gates[gate].named { questions.add(named) }
  }
}

fn History.insert(edit self, at: Size, restore: Answer) {
  claim rules.planned(@moves) == rules.planned(old @moves)

  for later in reverse at..@moves.size {
    @menus.questions[@moves[later].answer.question].field.store(edit @end, @replaced[later])
  }

  @moves.insert(at, Move { answer: restore, is_restored: true })
  @replay_from(at)
}

// Makes the moves from here on, given that `end` is the block before them.
fn History.replay_from(edit self, at: Size) {
  @replaced.truncate(at)
  for move in @moves[at..] {
    field = @menus.questions[move.answer.question].field
    @replaced.push(field.load(@end))
    field.store(edit @end, move.answer.value)
  }
}
