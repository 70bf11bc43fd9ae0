// Finds the questions that use any of a field's bits, without looking at all of them.
import ./field { Field, max_width }
import ./menus { Menus }

type Entry { field: Field, question: Size }
pub type Sharing { by_first_bit: List<Entry> }

pub fn Sharing.new(menus: Menus) -> Sharing {
  var entries = List<Entry>()
  for index, question in menus.questions {
    entries.push(Entry { field: question.field, question: index })
  }

  entries.sort_by_int(entry => entry.field.first_bit)
  Sharing { by_first_bit: entries }
}

pub fn Sharing.questions_on(self, field: Field) -> List<Size> {
  first =
    @by_first_bit.partition_point(entry => entry.field.first_bit + max_width <= field.first_bit)
  var questions = List<Size>()
  for entry in @by_first_bit[first..] {
    if entry.field.first_bit >= field.end_bit() { break }
    if entry.field.overlaps(field) { questions.push(entry.question) }
  }

  questions
}
