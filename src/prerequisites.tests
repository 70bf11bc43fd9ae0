import ./menu_file
import ./profile

fn editable_for(requests: Str) -> Text {
  menus = menu_file.parse("""
    size 8
    toggle Expert at 0
    toggle Fuse at 1 locked when Unrelated == on
    menu Storage when Expert == on
      toggle Raid at 2
      number Raw at 2
      toggle Level at 3 when Raid == on and Fuse == off
      toggle Speed at 3 when Raid == off
    end
    toggle Unrelated at 4
    toggle Hen at 5 when Egg == on
    toggle Egg at 6 when Hen == on
    """)
  editable = editable_questions(menus, Sharing.new(menus), profile.parse(requests, menus))
  editable.map(index => menus.questions[index].name).join(" ")
}

test "prerequisites include questions on the same bits, but not locked ones" {
  expect editable_for("Level = on") == "Level Raid Raw Expert"
}

test "a question that only shares a requested one's bits isn't a prerequisite" {
  expect editable_for("Speed = on") == "Speed Raid Raw Expert"
  expect editable_for("Raid = on") == "Raid Expert"
}

test "a requested question comes before the requested ones that reveal it" {
  expect editable_for("Expert = off\nUnrelated = on\nRaid = on") == "Raid Expert Unrelated"
}

test "a cycle is followed once" { expect editable_for("Hen = on") == "Hen Egg" }
