// Decides which questions a plan may edit.
import ./effect
import ./menus { Answer, Menus }
import ./sharing { Sharing }

type Visit = enter(Size) | leave(Size)

// Returns the requested questions and their prerequisites, apart from any that are locked. A
// prerequisite is a question on bits that are read by the conditions of one of the others, or by a
// need that's behind a request, even if that's a locked question's.
//
// Each comes before its own prerequisites, unless they form a cycle, and otherwise they tend to be
// in the menus' order.
pub fn editable_questions(menus: Menus, sharing: Sharing, requests: [Answer]) -> List<Size> {
  var visits = List<Visit>()
  for need in effect.needs_behind(menus, requests) {
    add_visits(menus, sharing, menus.need_gates[need], edit visits)
  }

  for index in requests.map(request => request.question).sorted() { visits.push(:enter(index)) }
  var is_seen = List.filled(menus.questions.size, false), finished = List<Size>()
  while visits.pop() is some(visit) {
    match visit {
      :leave(index) => finished.push(index)
      :enter(index) => {
        if is_seen[index] or menus.questions[index].is_locked { continue }
        is_seen[index] = true
        visits.push(:leave(index))
        for gate in menus.questions[index].gates { add_visits(menus, sharing, gate, edit visits) }
      }
    }
  }

  finished.reversed()
}

fn add_visits(menus: Menus, sharing: Sharing, gate: Size, edit visits: List<Visit>) {
  for named in menus.gates[gate].named {
    for other in sharing.questions_on(menus.questions[named].field) { visits.push(:enter(other)) }
  }
}
