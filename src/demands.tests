import random
import ./effect
import ./inputs { Inputs }
import ./menu_file
import ./profile
import ./worlds

data Built { cells: Cells, facts: List<Fact>, demands: Demands }

fn build(menus: Menus, requests: [Answer]) -> Built {
  cells = Cells.new(menus.questions.map(question => question.field))
  var facts = Facts.new()
  demands = Demands.new(menus, cells, requests, effect.needs_behind(menus, requests), edit facts)
  Built { cells, facts: facts.list(), demands }
}

fn demands_for(questions: Str, answers: Str) -> Demands {
  menus = menu_file.parse("size 9\nnumber A at 0\nnumber B at 1\n{questions}")
  build(menus, profile.parse(answers, menus)).demands
}

test "what there's no way around becomes one fact for each cell" {
  questions = "toggle C at 2 needs A >= 3 and B != 0\ntoggle D at 3 needs C == on and not A > 5"
  demands = demands_for(questions, "D = on")
  expect demands.forks == []
    and demands.facts == [
      Fact { cell: 2, low: 1, high: 1 },
      Fact { cell: 0, low: 3, high: 5 },
      Fact { cell: 1, low: 1, high: 255 },
    ]
}

test "a requested answer settles a fork" {
  questions = "toggle C at 2 needs A == 1 or B == 1"
  expect demands_for(questions, "C = on").forks.size == 1
  expect demands_for(questions, "C = on\nA = 1")
    == Demands { facts: [], forks: [], terms: Terms {} }
  expect demands_for(questions, "C = on\nA = 2").facts == [Fact { cell: 1, low: 1, high: 1 }]
}

test "a fact that another answer needs settles a fork" {
  questions = "toggle C at 2 needs A == 1 or B == 1\ntoggle D at 3 needs A > 1"
  demands = demands_for(questions, "C = on\nD = on")
  expect demands.forks == []
  expect demands.facts == [Fact { cell: 0, low: 2, high: 255 }, Fact { cell: 1, low: 1, high: 1 }]
}

test "needs that contradict each other leave a fork with no way to meet it" {
  questions = "toggle C at 2 needs A == 1\ntoggle D at 3 needs {each("A == 2", "A != 1")}"
  demands = demands_for(questions, each("C = on\nD = on", "C = on\nA = 2"))
  expect demands.forks == [0] and demands.terms == Terms { terms: [:any_of([])] }
}

test "a need with many ways down to it is stated once" {
  links = List.filled_by(99, at => "toggle Q{at + 2} at 2 needs Q{at + 1} == on or Q{at} == off")
  questions = "{links.join("\n")}\ntoggle Q1 at 3\ntoggle Q0 at 4\ntoggle Top at 5 needs Q100 == on"
  expect demands_for(questions, "Top = on").terms.terms.size < 400
}

test "a block with the answers meets the demands just when the model has them in effect" {
  for seed in 0..2000 {
    var rng = random.new(u64(seed))
    world = worlds.needy(rng.next())
    given = Inputs.of(world)
    built = build(given.menus, given.requests)
    var block = world.start
    for _ in 0..20 {
      setting = world.settings[rng.below(world.settings.size)]
      block = setting.written(block, setting.values()[rng.below(setting.values().size)])
      for (index, value) in world.requests { block = world.settings[index].written(block, value) }
      if not world.holds_answers(block) { continue }

      values = built.cells.fields.map(cell => cell.load(world.bytes_of(block)))
      terms = built.demands.terms
      is_met = terms.evaluate(fact => built.facts[fact].admits(values[built.facts[fact].cell]))
      expect world.are_in_effect(block)
        == (built.demands.facts.all(fact => fact.admits(values[fact.cell]))
          and built.demands.forks.all(root => is_met[root]))
    }
  }
}
