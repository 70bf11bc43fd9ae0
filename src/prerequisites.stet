// Decides which questions a plan may edit.
import ./menus { Answer, Menus }
import ./sharing { Sharing }

type Visit = enter(Size) | leave(Size)

// Returns the requested questions and their prerequisites, apart from any that are locked. A
// prerequisite is a question on bits that the conditions of one of the others read.
//
// Each comes before its own prerequisites, unless they form a cycle, and otherwise they tend to be
// in the menus' order.
pub fn editable_questions(menus: Menus, sharing: Sharing, requests: [Answer]) -> List<Size> {
  var visits = requests.map(request => request.question).sorted().map(index => Visit.enter(index))
  var is_seen = List.filled(menus.questions.size, false), finished = List<Size>()
  while visits.pop() is some(visit) {
    match visit {
      :leave(index) => finished.push(index)
      :enter(index) => {
        if is_seen[index] or menus.questions[index].is_locked { continue }
        is_seen[index] = true
        visits.push(:leave(index))
        for gate in menus.questions[index].gates {
          for named in menus.gates[gate].named {
            field = menus.questions[named].field
            for other in sharing.questions_on(field) { visits.push(:enter(other)) }
          }
        }
      }
    }
  }

  finished.reversed()
}
