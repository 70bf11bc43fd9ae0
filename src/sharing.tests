import ./field { Width }
import ./menus { Question }

fn field_of(place: (u8, Width)) -> Field { Field { first_bit: place.0, width: place.1 } }

test "the questions on a field are those that a scan of every question finds" (
  places: List<(u8, Width)>,
  probe: (u8, Width),
) {
  questions =
    places.map(place => Question { name: "", field: field_of(place), allowed: :options([]) })
  var expected = List<Size>()
  for index, (first, width) in places {
    if max(Int(first), Int(probe.0)) < min(first + width, probe.0 + probe.1) {
      expected.push(index)
    }
  }

  sharing = Sharing.new(Menus { block_size: 40, questions })
  expect sharing.questions_on(field_of(probe)).sorted() == expected
}
