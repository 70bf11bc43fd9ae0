// Draws menus, a block and a profile for the model.
import random
import ./model { Kind, Menu, Rule, Setting, Sum, World, all_ones }

pub type Family = narrow | nested | wide | stacked | needy

pub fn Family.draw(self, seed: u64) -> World {
  match self {
    :narrow => narrow(seed)
    :nested => nested(seed)
    :wide => wide(seed)
    :stacked => stacked(seed)
    :needy => needy(seed)
  }
}

// Two bytes of numbers, with one condition for any menus.
fn narrow(seed: u64) -> World {
  var rng = random.new(seed), settings = List<Setting>(), next_bit = 3
  count = 3 + rng.below(6)
  for _ in 0..count {
    width = [1, 1, 1, 2, 2, 3, 4][rng.below(7)]
    is_shared = rng.below(4) == 0 or next_bit + width > 15
    first_bit = if is_shared { 3 + rng.below(min(next_bit - 2, 13 - width)) } else { next_bit }
    next_bit = max(next_bit, first_bit + width)
    is_limited = width > 1 and rng.below(3) == 0
    low = if is_limited { rng.below(2) } else { 0 }
    high = (1 << width) - 1 - if is_limited { rng.below(2) } else { 0 }
    step = if is_limited { 1 + rng.below(2) } else { 1 }
    settings.push(Setting {
      first_bit,
      width,
      kind: :number(low, high, step),
      is_locked: rng.below(16) == 0,
      menus: if settings.size > 1 and rng.below(3) == 0 { [settings.size] } else { [] },
    })
  }

  // Most rules look at earlier questions, so that long chains are common and cycles are possible.
  var requests = List<(Int, i128)>()
  for index in 0..count {
    reach = if rng.below(6) == 0 { count } else { index }
    if reach > 0 and rng.below(5) > 0 {
      settings[index].rule = narrow_rule(edit rng, settings[..reach], 2)
    }

    values = settings[index].values()
    if rng.below(3) == 0 or index == count - 1 {
      requests.push((index, values[rng.below(values.size)]))
    }
  }

  rng.shuffle(edit requests)
  menus = List.filled(count, Menu { rule: narrow_rule(edit rng, settings[..2], 1) })
  var world = World { size: 2, start: rng.below(1 << 16), settings, menus, requests }

  // Most questions start out hidden.
  for index in 0..count {
    rule = world.settings[index].rule else continue
    if world.is_true(rule, world.start) and rng.below(3) > 0 {
      world.settings[index].rule = :negate(rule)
    }
  }

  world
}

fn narrow_rule(edit rng: random.Rng, settings: [Setting], depth: Int) -> Rule {
  match if depth == 0 { 9 } else { rng.below(9) } {
    0 => :negate(narrow_rule(edit rng, settings, depth - 1))
    1 | 2 =>
      :both(narrow_rule(edit rng, settings, depth - 1), narrow_rule(edit rng, settings, depth - 1))
    3 | 4 => :either(
      narrow_rule(edit rng, settings, depth - 1),
      narrow_rule(edit rng, settings, depth - 1),
    )
    else => {
      index = rng.below(settings.size)
      symbol = ["==", "!=", "==", "<", "<=", ">", ">="][
        rng.below(if settings[index].width > 1 { 7 } else { 2 })
      ]
      :compare(index, symbol, rng.below(1 << settings[index].width))
    }
  }
}

// Small questions of every kind, in menus that nest and may be locked.
fn nested(seed: u64) -> World {
  var rng = random.new(seed), settings = List<Setting>(), next_bit = 0
  for _ in 0..4 + rng.below(6) {
    width = [1, 1, 1, 2, 3, 4, 8][rng.below(7)]
    first_bit = if rng.below(4) == 0 { rng.below(next_bit + 1) } else { next_bit }
    next_bit = max(next_bit, first_bit + width + rng.below(2))
    settings.push(Setting { first_bit, width, kind: few_values(edit rng, width) })
  }

  furnish(edit rng, settings)
}

// Fields of up to 64 bits that overlap anyhow. They allow few values, so the model can try them
// all.
fn wide(seed: u64) -> World {
  var rng = random.new(seed)
  settings = wide_places(edit rng).map(((first_bit, width)) => {
    Setting { first_bit, width, kind: few_values(edit rng, width) }
  })

  furnish(edit rng, settings)
}

// Small questions that are piled on the same few bits, so that extra edits often change answers.
fn stacked(seed: u64) -> World {
  var rng = random.new(seed)
  settings = List.filled_by(5 + rng.below(4), _ => {
    width = [1, 1, 2, 2, 3][rng.below(5)]
    is_whole = rng.below(2) == 0
    kind: Kind = if is_whole { :number(0, all_ones(width), 1) } else { few_values(edit rng, width) }
    Setting { first_bit: rng.below(8 - width), width, kind }
  })

  furnish(edit rng, settings)
}

// Menus of any other family, or of toggles alone, in which about half of the lines have `needs`.
pub fn needy(seed: u64) -> World {
  var rng = random.new(seed)
  var world = match rng.below(6) {
    0 => narrow(rng.next())
    1 => nested(rng.next())
    2 => wide(rng.next())
    3 => stacked(rng.next())
    else => {
      toggles = List.filled_by(6 + rng.below(4), first_bit => {
        Setting { first_bit, width: 1, kind: :toggle }
      })

      furnish(edit rng, toggles)
    }
  }

  for _ in world.settings {
    changed = with_one_more_need(edit rng, world)
    if not changed.has_loop() { world = changed }
  }

  // Hidden answers that the block already has are the ones that only `needs` can ask more of.
  for index, setting in copy world.settings {
    value = setting.value_in(world.start)
    is_free =
      not world.requests.any(((other, _)) => world.settings[other].mask() & setting.mask() != 0)
    if is_free and setting.allows(value) and rng.below(8) == 0 {
      world.requests.push((index, value))
    }
  }

  world
}

// Gives some line a `needs`, usually in place of its `when`. That may close a loop.
pub fn with_one_more_need(edit rng: random.Rng, take world: World) -> World {
  index = rng.below(world.settings.size)
  fresh = condition(edit rng, world, if rng.below(4) == 0 { world.settings.size } else { index })
  is_moved = rng.below(3) > 0
  if rng.below(3) == 0 and rng.choice(world.settings[index].menus) is some(number) {
    edit menu = world.menus[number]
    if menu.needs is none {
      menu.needs = if is_moved { menu.rule.take() } else { fresh }
    }
  } else {
    edit setting = world.settings[index]
    if setting.needs is none {
      setting.needs = if is_moved { setting.rule.take() } else { fresh }
    }
  }

  world
}

// A chain that's short enough for the model. Each question has a condition on the three before it,
// usually a `needs` that can be met in two ways.
pub fn chained(seed: u64) -> World {
  var rng = random.new(seed), settings = List<Setting>(), start = i128(0)
  for index in 0..7 + rng.below(3) {
    var setting = Setting { first_bit: 2 * index, width: 2, kind: :toggle }
    if rng.below(5) == 0 { setting.kind = :choice([0, 1, 2]) }
    if index >= 2 {
      var rule = Rule.either(link(edit rng, index), link(edit rng, index))
      if rng.below(4) == 0 { rule = :both(link(edit rng, index), rule) }
      if rng.below(4) == 0 { setting.rule = rule } else { setting.needs = rule }
    }

    if rng.below(5) == 0 { start = setting.written(start, 1) }
    settings.push(setting)
  }

  var requests: List<(Int, i128)> = [(settings.size - 1, 1)]
  if rng.below(2) == 0 { requests.push((rng.below(settings.size - 1), rng.below(2))) }
  World { size: 3, start, settings, requests }
}

fn link(edit rng: random.Rng, index: Int) -> Rule {
  earlier = rng.between(max(index - 3, 0), index - 1)
  match rng.below(10) {
    0 => :negate(:compare(earlier, "==", 0))
    1 => :compare(earlier, "==", 0)
    2 => :compare(earlier, "!=", 0)
    else => :compare(earlier, "==", 1)
  }
}

// Menus of any family with a checksum, which about half of the time is on some question's bits.
// It's usually right to begin with.
pub fn summed(seed: u64) -> World {
  var rng = random.new(seed)
  world = Family.all[rng.below(Family.all.size)].draw(rng.next())
  with_sum(edit rng, world)
}

pub fn with_sum(edit rng: random.Rng, take world: World) -> World {
  world.size = min(world.size + 2, 15)
  size = 1 + rng.below(2)
  offset = rng.below(world.size - size + 1)
  first = if rng.below(2) == 0 { 0 } else { rng.below(world.size) }
  world.sum = Sum { offset, size, first, last: rng.between(first, world.size - 1) }
  if rng.below(4) > 0 { world.start = world.sealed(world.start) }
  world
}

// The same, but the checksum is among the questions, and usually wrong. Any answer on its bits is
// one that storing it could give.
pub fn tangled(seed: u64) -> World {
  var rng = random.new(seed)
  var world = if rng.below(2) == 0 { narrow(rng.next()) } else { needy(rng.next()) }
  offset = world.settings[rng.below(world.settings.size)].first_bit / 8
  sum = Sum { offset, size: 1, first: 0, last: world.size - 1 }
  world.sum = sum
  wished = world.sealed(scrambled(edit rng, world))
  world.requests = world.requests.filter_map(((index, value)) => {
    setting = world.settings[index]
    answer = if setting.mask() & sum.mask() == 0 { value } else { setting.value_in(wished) }
    if setting.allows(answer) { (index, answer) } else { none }
  })

  world
}

// The same fields as `wide`, but most are numbers with a vast range, of which the model tries three
// values.
pub fn vast(seed: u64) -> World {
  var rng = random.new(seed)
  settings = wide_places(edit rng).map(((first_bit, width)) => {
    if width < 8 {
      return Setting { first_bit, width, kind: few_values(edit rng, width) }
    }

    (low, high, step) = long_range(edit rng, width, [1, 1, 1, 2, 3, 10][rng.below(6)])
    samples = List.filled_by(3, _ => {
      low + step * (random_bits(edit rng, width) % ((high - low) / step + 1))
    })

    Setting { first_bit, width, kind: :number(low, high, step), samples }
  })

  var world = furnish(edit rng, settings)
  for (index, value) in copy world.requests {
    if edit world.settings[index].samples is some(samples) { samples.push_unique(value) }
  }

  world
}

// A number that's past the program's own cut-off, though the model can still try all its values. It
// has either nine or ten pieces, or over 4,096 steps. A door waits for a pattern in those pieces.
pub fn crowded(seed: u64) -> World {
  var rng = random.new(seed)
  has_steps = rng.below(4) == 0
  width = if has_steps { 14 } else { 9 + rng.below(2) }
  (low, high, step) = long_range(edit rng, width, if has_steps { 3 } else { 1 })
  start = random_bits(edit rng, 16)

  // It's hidden once it has changed, which keeps the search short.
  is_unchanged = Rule.compare(0, "==", start & all_ones(width))
  code = Setting { first_bit: 0, width, kind: :number(low, high, step), rule: is_unchanged }
  var settings: List<Setting> = [code]
  for first_bit in 0..width by if has_steps { 2 } else { 1 } {
    rule: Rule? = if rng.below(8) == 0 { none } else { :nothing }
    settings.push(Setting { first_bit, width: 1, kind: :toggle, rule })
  }

  // The opposite pattern opens nothing, but leaves no piece with an obviously better value. The
  // key is seldom a value that the number is compared with, since those are always tried.
  key = random_bits(edit rng, width)
  var pattern = Rule.compare(0, "<=", key | random_bits(edit rng, width)), decoy = Rule.nothing
  if rng.below(2) == 0 {
    pattern = :compare(0, ">=", key & random_bits(edit rng, width))
  }

  for index in 1..settings.size {
    bit = settings[index].value_in(key)
    if rng.below(8) > 0 { pattern = :both(pattern, :compare(index, "==", bit)) }
    decoy = :both(decoy, :compare(index, "!=", bit))
  }

  settings.push(Setting { first_bit: 16, width: 1, kind: :toggle, rule: :either(pattern, decoy) })
  World { size: 3, start, requests: [(settings.size - 1, 1)], settings }
}

// A long number that's cut up by hidden flags, and doors that each wait for some value that it
// allows. A door may read it through a hidden question that has only some of its bits.
pub fn keypad(seed: u64) -> World {
  var rng = random.new(seed)
  width = [16, 32, 64][rng.below(3)]
  has_view = rng.below(2) == 0
  step = if has_view { 1 } else { [1, 1, 3, 10][rng.below(4)] }
  (low, high, _) = if has_view {
    (i128(0), all_ones(width), i128(1))
  } else {
    long_range(edit rng, width, step)
  }

  code = Setting { first_bit: 0, width, kind: :number(low, high, step) }
  view = Setting { first_bit: 3, width: width - 5, kind: :number(0, 0, 1), rule: :nothing }
  var settings: List<Setting> = [code, view], requests = List<(Int, i128)>()
  for first_bit in 0..width by 1 + rng.below(2) {
    settings.push(Setting { first_bit, width: 1, kind: :toggle, rule: :nothing })
  }

  index = Int(has_view)
  for door in 0..2 + rng.below(3) {
    key = low + step * (random_bits(edit rng, width) % ((high - low) / step + 1))
    value = settings[index].value_in(key)
    below = value - 1 - rng.below(step)
    above = value + 1 + rng.below(step)
    rule: Rule = if rng.below(2) == 0 or below < 0 or above > all_ones(settings[index].width) {
      :compare(index, "==", value)
    } else {
      :both(:compare(index, ">", below), :compare(index, "<", above))
    }

    requests.push((settings.size, 1))
    settings.push(Setting { first_bit: 64 + door, width: 1, kind: :toggle, rule })
  }

  World { size: 9, start: random_bits(edit rng, 64), settings, requests }
}

// Returns the limits and step of a range that has at least three quarters of a field's span.
fn long_range(edit rng: random.Rng, width: Int, step: Int) -> (i128, i128, i128) {
  if rng.below(2) == 0 { return (0, all_ones(width), step) }
  (random_bits(edit rng, width - 3), all_ones(width) - random_bits(edit rng, width - 3), step)
}

fn wide_places(edit rng: random.Rng) -> List<(Int, Int)> {
  List.filled_by(4 + rng.below(4), _ => {
    width = [1, 1, 8, 16, 32, 63, 64, 2 + rng.below(62)][rng.below(8)]
    first_bit = rng.below(121 - width)
    (if rng.below(2) == 0 { first_bit - first_bit % 8 } else { first_bit }, width)
  })
}

fn random_bits(edit rng: random.Rng, width: Int) -> i128 { i128(rng.next()) & all_ones(width) }

// Returns a kind that allows at most four values.
fn few_values(edit rng: random.Rng, width: Int) -> Kind {
  if width == 1 or rng.below(5) == 0 { return :toggle }
  if rng.below(2) == 0 {
    values = List.filled_by(1 + rng.below(4), _ => random_bits(edit rng, width))
    return :choice(Set.of(values).keys())
  }

  // The range may carry into a higher bit or reach the top, and needn't end on a step.
  before_carry = all_ones(1 + rng.below(width)) - rng.below(2)
  low = if rng.below(2) == 0 { before_carry } else { random_bits(edit rng, width - 1) }
  step = 1 + if rng.below(2) == 0 { 0 } else { random_bits(edit rng, width - 1) }
  :number(low, min(low + step * (1 + rng.below(3)) + rng.below(2) % step, all_ones(width)), step)
}

// Puts the questions in menus, and gives them locks, conditions, a block and a profile.
fn furnish(edit rng: random.Rng, take settings: List<Setting>) -> World {
  end_bit = settings.map(setting => setting.first_bit + setting.width).max() else 1
  size = end_bit.ceil_div(8)
  start = (random_bits(edit rng, 56) << 64 | random_bits(edit rng, 64)) & all_ones(8 * size)
  var world = World { size, start, settings }, open = List<Int>()
  if rng.below(2) == 0 { world.start = scrambled(edit rng, world) }

  // Most rules look at earlier questions, so that long chains are common and cycles are possible.
  count = world.settings.size
  for index in 0..count {
    reach = if rng.below(8) == 0 { count } else { index }
    while not open.is_empty() and rng.below(4) == 0 { open.pop() }
    while index > 0 and rng.below(4) == 0 {
      open.push(world.menus.size)
      is_locked = rng.below(12) == 0
      world.menus.push(Menu { is_locked, rule: condition(edit rng, world, reach) })
    }

    world.settings[index].menus = open
    world.settings[index].is_locked = rng.below(20) == 0
    world.settings[index].rule = condition(edit rng, world, reach)
  }

  // Answers that come from one block agree on the bits that they share.
  wished = scrambled(edit rng, world)
  for index, setting in world.settings {
    if rng.below(3) > 0 and index < count - 1 { continue }
    value = setting.value_in(if world.is_locked(setting) { world.start } else { wished })
    if setting.allows(value) {
      world.requests.push((index, value))
    } else if rng.below(4) == 0 {
      world.requests.push((index, some_value(edit rng, setting)))
    }
  }

  rng.shuffle(edit world.requests)
  world
}

fn some_value(edit rng: random.Rng, setting: Setting) -> i128 {
  rng.choice(setting.values()) else panic("a question allows some value")
}

// Returns the block after some allowed values are entered, with no regard for conditions or locks.
fn scrambled(edit rng: random.Rng, world: World) -> i128 {
  var block = world.start
  for _ in 0..2 * world.settings.size {
    setting = world.settings[rng.below(world.settings.size)]
    block = setting.written(block, some_value(edit rng, setting))
  }

  block
}

// Returns a condition on the first `reach` questions, or none. Most start out false, but could be
// met.
fn condition(edit rng: random.Rng, world: World, reach: Int) -> Rule? {
  if reach == 0 or rng.below(3) == 0 { return none }
  for _ in 0..8 {
    rule = likely_rule(edit rng, world, reach, 2)
    can_be_met = world.is_true(rule, scrambled(edit rng, world))
    if can_be_met and not world.is_true(rule, world.start) { return rule }
  }

  likely_rule(edit rng, world, reach, 2)
}

// Its comparisons are with values that edits could leave, or with their neighbors.
fn likely_rule(edit rng: random.Rng, world: World, reach: Int, depth: Int) -> Rule {
  if rng.below(25) == 0 { return :nothing }
  if depth > 0 and rng.below(5) < 2 {
    first = likely_rule(edit rng, world, reach, depth - 1)
    second = likely_rule(edit rng, world, reach, depth - 1)
    return match rng.below(5) {
      0 => :negate(:both(first, second))
      1 | 2 => :both(first, second)
      else => :either(first, second)
    }
  }

  index = rng.below(reach)
  setting = world.settings[index]
  value = setting.value_in(scrambled(edit rng, world))
  if setting.width == 1 or rng.below(2) == 0 {
    return :compare(index, ["==", "==", "!="][rng.below(3)], value)
  }

  neighbor = (value + rng.between(-1, 1)).clamp(0, all_ones(setting.width))
  :compare(index, ["<", "<=", ">", ">="][rng.below(4)], neighbor)
}
