import random
import ./menu_file
import ./planner
import ./profile

const roomy = Budget { extra_edits: 1000, states: 100_000 }

// Returns the edits that take a block of zeros to the profile, or why there are none.
fn plan(questions: Str, answers: Str, budget: Budget = roomy, is_shortest: Bool = true) -> Text {
  menus = menu_file.parse("size 256\n{questions}")
  requests = profile.parse(answers, menus)
  found = planner.plan(menus, [0; 256], requests, budget) catch refusal {
    return match refusal {
      :impossible(_) => "impossible"
      :gave_up(:limit(limit)) => "out of {limit.name}"
      :gave_up(:checksum) => panic("these menus have no checksum")
    }
  }

  expect found.is_shortest == is_shortest
  found.edits.map(change => "{menus.questions[change.question].name}={change.value}").join(" ")
}

const chain = "toggle A at 0\ntoggle B at 1 when A == on\ntoggle C at 2 when B == on"

test "prerequisites come first, and are put back only if the profile says so" {
  expect plan(chain, "C = on") == "A=1 B=1 C=1"
  expect plan(chain, "B = off\nC = on") == "A=1 B=1 C=1 B=0"
  expect plan(chain, "C = off") == ""
}

test "the route with fewer extra edits wins" {
  expect plan("{chain}\ntoggle D at 3\ntoggle E at 4 when C == on or D == on", "E = on")
    == "D=1 E=1"
}

test "an answer is entered after the prerequisite that borrows its byte" {
  questions = "number Fan at 0\nnumber Code at 0\ntoggle Boost at 1 when Code == 42"
  expect plan(questions, "Fan = 3\nBoost = on") == "Code=42 Boost=1 Fan=3"
}

test "a hidden prerequisite can be pieced together from two other questions" {
  questions = """
    number Key at 0 width 16 when never
    number Low at 0
    number Whole at 0 width 16 step 256
    toggle Door at 2 when Key == 0x1234
    """
  expect plan(questions, "Door = on") == "Whole=4608 Low=52 Door=1"
}

test "questions that each wait for the other can't be set" {
  expect plan("toggle A at 0 when B == on\ntoggle B at 1 when A == on", "A = on") == "impossible"
}

test "a question that's hidden for good is refused without a search" {
  questions = "{chain}\ntoggle D at 3 when E == on\ntoggle E at 4 when C == on and D == on"
  expect plan(questions, "C = on\nD = on", Budget { ..roomy, states: 0 }) == "impossible"
}

test "a limit that's reached isn't reported as an impossible profile" {
  expect plan(chain, "C = on", Budget { ..roomy, extra_edits: 2 }) == "A=1 B=1 C=1"
  expect plan(chain, "C = on", Budget { ..roomy, extra_edits: 1 }) == "out of extra_edits"
  expect plan(chain, "C = on", Budget { ..roomy, states: 1 }) == "out of states"
}

test "running out of states blames the extra edits too, unless they're surely enough" {
  expect plan(chain, "C = on", Budget { extra_edits: 1, states: 0 }) == "out of extra_edits"
  expect plan(chain, "C = on", Budget { extra_edits: 2, states: 0 })
    == "out of states_and_extra_edits"
  expect plan(chain, "C = on", Budget { extra_edits: 1000, states: 0 }) == "out of states"

  // No extra edit could help here.
  questions = "number Low at 0\nnumber Word at 0 width 16"
  expect plan(questions, "Low = 1\nWord = 257", Budget { extra_edits: 0, states: 0 })
    == "out of states"
}

// Repeats some lines, with a different number in place of each # every time.
fn repeated(count: Size, template: Str) -> Text {
  List.filled_by(count, at => template.replace("#", "{at}")).join("\n")
}

fn edit_count(plan_text: Str) -> Int { plan_text.count("=") }

test "a number with few values has them all tried, however many pieces it's cut into" {
  bits = repeated(8, "toggle L# at 0 bit # when never\ntoggle H# at 1 bit # when never")
  questions = """
    number Code at 0 width 16 range 32766..32769
    toggle Left at 2 when Code == 32767
    toggle Right at 3 when Code == 32768
    """
  expect plan("{bits}\n{questions}", "Left = on\nRight = on")
    == "Code=32768 Right=1 Code=32767 Left=1"
}

test "a number with too many values to try can still take those that conditions name" {
  bits = repeated(8, "toggle L# at 0 bit # when never\ntoggle H# at 1 bit # when never")
  questions = """
    number Code at 0 width 16
    toggle Left at 2 when Code == 0x1234
    toggle Right at 3 when Code == 0xedcb
    """
  expect plan("{bits}\n{questions}", "Left = on\nRight = on", is_shortest: false)
    == "Code=4660 Left=1 Code=60875 Right=1"
}

// Forty submenus inside one menu. Trying every order would take 3^40 states.
test "unrelated edits are tried in only one order" {
  submenus = repeated(40, "toggle G# at 1# bit 0\ntoggle R# at 1# bit 1 when G# == on")
  questions = "toggle Top at 0\nmenu M when Top == on\n{submenus}\nend"
  answers = "Top = off\n{repeated(40, "R# = on")}"
  expect edit_count(plan(questions, answers, Budget { ..roomy, states: 2000 })) == 82
}

test "answers that disturb nothing take no states of their own, and are in the menus' order" {
  questions = "toggle Top at 0\n{repeated(40, "number N# at 1# when Top == on")}"
  answers = repeated(40, "N# = 7").lines().reversed().join("\n")
  expect plan(questions, answers, Budget { ..roomy, states: 1 })
    == "Top=1 {repeated(40, "N#=7").replace("\n", " ")}"
}

// The pages can be visited in any order, and there are 2^40 sets of them to have visited.
test "a selector is turned through its pages without trying every order" {
  questions = "number Page at 0\n{repeated(40, "toggle R# at 1# when Page == 1#")}"
  expect edit_count(plan(questions, "Page = 0\n{repeated(40, "R# = on")}")) == 81
}

// Each answer has two equally long routes, which differ only in prerequisites that are done with.
test "routes that met a goal in different ways are merged" {
  questions = repeated(40, """
    toggle A# at 1# bit 0
    toggle B# at 1# bit 1
    toggle C# at 1# bit 2 when A# == on
    toggle D# at 1# bit 3 when B# == on
    toggle R# at 1# bit 4 when C# == on or D# == on
    """)
  expect edit_count(plan(questions, repeated(40, "R# = on"))) == 120
}

// Either takes two extra edits. With the second, the estimate only sees one.
const two_routes: List<Text> = [
  "C# == on or D# == on",
  "(A# == on and E# == on) or (B# == on and F# == on)",
]

// The two routes to each answer stay different in the block, and there are 2^70 mixtures of them.
test "routes that put an answer in effect in different ways are merged" {
  questions = repeated(70, """
    toggle A# at 1# bit 0
    toggle B# at 1# bit 1
    toggle C# at 1# bit 2 needs A# == on
    toggle D# at 1# bit 3 needs B# == on
    toggle E# at 1# bit 5
    toggle F# at 1# bit 6
    toggle R# at 1# bit 4 needs {each(two_routes)}
    """)
  expect edit_count(plan(questions, repeated(70, "R# = off"))) == 140
}

test "a fork that's met isn't forgotten while a later edit could still undo it" {
  questions = """
    toggle A at 0
    toggle B at 1 when never
    toggle Kept at 2 needs A == off or B == on
    toggle Door at 3 when A == on
    """
  expect plan(questions, "Kept = off\nDoor = on") == "A=1 Door=1 A=0"
}

test "what answers need is met before the menu that it's in is closed" {
  need = each("B# == on", "B# == on or C# == on")
  submenus = repeated(40, """
    toggle A# at 1# bit 0
    toggle B# at 1# bit 1 when A# == on
    toggle C# at 1# bit 2 when A# == on
    toggle R# at 1# bit 3 needs {need}
    """)
  questions = "toggle Top at 0\nmenu M when Top == on\n{submenus}\nend"
  answers = "Top = off\n{repeated(40, "R# = off")}"
  expect edit_count(plan(questions, answers, Budget { ..roomy, states: 3000 })) == 82
}

test "routes are merged even while their menu's need has yet to be taken away and met again" {
  submenus = repeated(40, """
    toggle A# at 1# bit 0
    toggle B# at 1# bit 1
    toggle C# at 1# bit 2 needs A# == on
    toggle D# at 1# bit 3 needs B# == on
    toggle E# at 1# bit 5
    toggle F# at 1# bit 6
    toggle R# at 1# bit 4 needs {each(two_routes)}
    """)
  questions = """
    toggle Top at 0
    menu M needs Top == on
    {submenus}
    end
    toggle Door at 1 when Top == off and Key == on
    toggle Key at 2 when Top == on
    """
  expect edit_count(plan(questions, "Door = on\n{repeated(40, "R# = off")}")) == 85
}

test "a fork among hidden questions is met without trying each route" {
  questions = repeated(40, """
    toggle A# at 1# bit 0
    toggle B# at 1# bit 1
    toggle C# at 1# bit 2 when A# == on
    toggle D# at 1# bit 3 when B# == on
    toggle R# at 1# bit 4 needs C# == on or D# == on
    """)
  expect edit_count(plan(questions, repeated(40, "R# = off"), Budget { ..roomy, states: 1600 }))
    == 80
}

// Draws a chain in which each toggle waits for any of a few before it, and asks for the last. Some
// links may be a `when`, or else some toggles may start out on. Either way, the shortest plan turns
// on the rest of one way down, and has to be found without trying the others.
fn check_chain(seed: u64, when_percent: Int, on_percent: Int) {
  var rng = random.new(seed)
  (length, reach) = (rng.between(30, 120), rng.between(2, 4))
  start = List.filled_by(length, at => u8(Int(at < length - 1 and rng.below(100) < on_percent)))
  var text = "size {length}\n", fewest_edits = List<Int>()
  for at in 0..length {
    var links = List<Int>()
    if at >= reach {
      links = List.filled_by(reach, back => at - 1 - back)
      rng.shuffle(edit links)
      links.truncate(rng.between(2, reach))
    }

    keyword = if at < length - 1 and rng.below(100) < when_percent { "when" } else { "needs" }
    condition = links.map(link => "Q{link} == on").join(" or ")
    text.add("toggle Q{at} at {at}{if links.is_empty() { "" } else { " {keyword} {condition}" }}\n")
    fewest_edits.push(Int(start[at] == 0) + (links.map(link => fewest_edits[link]).min() else 0))
  }

  menus = menu_file.parse(text)
  requests = profile.parse("Q{length - 1} = on", menus)
  edits = fewest_edits[length - 1]

  // Each toggle that's on reveals more edits to try at every link. The search gets a tenth of
  // these.
  states = 10 * length * if on_percent == 0 { 10 } else { edits }
  found = planner.plan(menus, start, requests, Budget { ..roomy, states })
  expect found.is_shortest and found.edits.size == edits
}

test "a long chain of forks is followed without trying each way down" {
  for seed in 0..100 {
    check_chain(u64(seed), when_percent: 10 * (seed % 6), on_percent: 0)
  }
}

test "a long chain that's already on in places is followed without trying each way down" {
  for seed in 0..100 {
    check_chain(u64(seed), when_percent: 0, on_percent: 5 + 10 * (seed % 6))
  }
}
