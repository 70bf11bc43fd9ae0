// A slow and obvious planner for small random menus, which calls none of the program's code. Its
// block is two bytes, held as one number.
import random

pub type Rule =
  | compare(question: Int, symbol: Text, value: Int)
  | negate(Rule)
  | both(Rule, Rule)
  | either(Rule, Rule)

pub data Setting {
  first_bit: Int,
  width: Int,
  low: Int,
  high: Int,
  step: Int,
  is_locked: Bool,
  is_in_menu: Bool,
  rule: Rule?,
}

// Each request is a question's index and a value.
pub data World { settings: List<Setting>, menu_rule: Rule, start: Int, requests: List<(Int, Int)> }

pub fn Setting.mask(self) -> Int { ((1 << @width) - 1) << @first_bit }
pub fn Setting.value_in(self, block: Int) -> Int { (block & @mask()) >> @first_bit }

fn Setting.values(self) -> List<Int> {
  List.filled_by((@high - @low) / @step + 1, at => @low + at * @step)
}

pub fn random_world(seed: u64) -> World {
  var rng = random.new(seed), settings = List<Setting>(), next_bit = 3
  count = 3 + rng.below(6)
  for _ in 0..count {
    width = [1, 1, 1, 2, 2, 3, 4][rng.below(7)]
    is_shared = rng.below(4) == 0 or next_bit + width > 15
    first_bit = if is_shared { 3 + rng.below(min(next_bit - 2, 13 - width)) } else { next_bit }
    next_bit = max(next_bit, first_bit + width)
    is_limited = width > 1 and rng.below(3) == 0
    settings.push(Setting {
      first_bit,
      width,
      low: if is_limited { rng.below(2) } else { 0 },
      high: (1 << width) - 1 - if is_limited { rng.below(2) } else { 0 },
      step: if is_limited { 1 + rng.below(2) } else { 1 },
      is_locked: rng.below(16) == 0,
      is_in_menu: settings.size > 1 and rng.below(3) == 0,
      rule: none,
    })
  }

  // Most rules look at earlier questions, so that long chains are common and cycles are possible.
  var requests = List<(Int, Int)>()
  for index in 0..count {
    reach = if rng.below(6) == 0 { count } else { index }
    if reach > 0 and rng.below(5) > 0 {
      settings[index].rule = random_rule(edit rng, settings[..reach], 2)
    }

    values = settings[index].values()
    if rng.below(3) == 0 or index == count - 1 {
      requests.push((index, values[rng.below(values.size)]))
    }
  }

  rng.shuffle(edit requests)
  menu_rule = random_rule(edit rng, settings[..2], 1)
  var world = World { settings, menu_rule, start: rng.below(1 << 16), requests }

  // Most questions start out hidden.
  for index in 0..count {
    rule = world.settings[index].rule else continue
    if world.is_true(rule, world.start) and rng.below(3) > 0 {
      world.settings[index].rule = :negate(rule)
    }
  }

  world
}

fn random_rule(edit rng: random.Rng, settings: [Setting], depth: Int) -> Rule {
  match if depth == 0 { 9 } else { rng.below(9) } {
    0 => :negate(random_rule(edit rng, settings, depth - 1))
    1 | 2 =>
      :both(random_rule(edit rng, settings, depth - 1), random_rule(edit rng, settings, depth - 1))
    3 | 4 => :either(
      random_rule(edit rng, settings, depth - 1),
      random_rule(edit rng, settings, depth - 1),
    )
    else => {
      index = rng.below(settings.size)
      symbol = ["==", "!=", "==", "<", "<=", ">", ">="][
        rng.below(if settings[index].width > 1 { 7 } else { 2 })
      ]
      :compare(index, symbol, rng.below(1 << settings[index].width))
    }
  }
}

fn Rule.spelling(self) -> Text {
  match self {
    :compare(index, symbol, value) => "Q{index} {symbol} {value}"
    :negate(rule) => "not {rule.spelling()}"
    :both(a, b) => "({a.spelling()} and {b.spelling()})"
    :either(a, b) => "({a.spelling()} or {b.spelling()})"
  }
}

pub fn World.menu_text(self) -> Text {
  var text = "size 2\n"
  for index, setting in @settings {
    if setting.is_in_menu { text.add("menu M when {@menu_rule.spelling()}\n") }
    text.add("number Q{index} at {setting.first_bit / 8} bit {setting.first_bit % 8}")
    text.add(" width {setting.width} range {setting.low}..{setting.high} step {setting.step}")
    if setting.is_locked { text.add(" locked") }
    if setting.rule is some(rule) { text.add(" when {rule.spelling()}") }
    text.add(if setting.is_in_menu { "\nend\n" } else { "\n" })
  }

  text
}

pub fn World.profile_text(self) -> Text {
  @requests.map(((index, value)) => "Q{index} = {value}\n").join("")
}

pub fn bytes_of(block: Int) -> List<u8> { [u8(block % 256), u8(block / 256)] }

fn World.is_true(self, rule: Rule, block: Int) -> Bool {
  match rule {
    :compare(index, symbol, value) => {
      stored = @settings[index].value_in(block)
      if symbol == "!=" { return stored != value }
      symbol.has(if stored < value { '<' } else if stored > value { '>' } else { '=' })
    }
    :negate(inner) => not @is_true(inner, block)
    :both(a, b) => @is_true(a, block) and @is_true(b, block)
    :either(a, b) => @is_true(a, block) or @is_true(b, block)
  }
}

// Returns the block after an edit, or none if the edit breaks a rule.
pub fn World.edited(self, block: Int, index: Int, value: Int) -> Int? {
  setting = @settings[index]
  if setting.is_locked or not setting.values().has(value) { return none }
  if setting.is_in_menu and not @is_true(@menu_rule, block) { return none }
  if setting.rule is some(rule) and not @is_true(rule, block) { return none }
  changed = (block & ~setting.mask()) | (value << setting.first_bit)
  if @settings.any(other => other.is_locked and (changed ^ block) & other.mask() != 0) {
    return none
  }

  changed
}

pub fn World.is_done(self, block: Int) -> Bool {
  @requests.all(((index, value)) => @settings[index].value_in(block) == value)
}

fn World.bits_read(self, rule: Rule) -> Int {
  match rule {
    :compare(index, _, _) => @settings[index].mask()
    :negate(inner) => @bits_read(inner)
    :both(a, b) | :either(a, b) => @bits_read(a) | @bits_read(b)
  }
}

// The requested questions, and those on bits that their conditions read, and so on.
pub fn World.editable(self) -> List<Int> {
  var editable = List<Int>(), bits = 0
  for _ in @settings {
    for index, setting in @settings {
      is_wanted = setting.mask() & bits != 0 or @requests.any(request => request.0 == index)
      if setting.is_locked or not is_wanted { continue }
      editable.push_unique(index)
      if setting.is_in_menu { bits |= @bits_read(@menu_rule) }
      if setting.rule is some(rule) { bits |= @bits_read(rule) }
    }
  }

  editable
}

// Returns the fewest extra edits that meet the requests, and then the fewest edits in all, by
// trying every allowed value of these questions in every block that can be reached.
pub fn World.least_cost(self, editable: [Int]) -> (Int, Int)? {
  var costs = Map.of_pairs([(@start, (0, 0))]), pending = Deque<Int>()
  pending.push_back(@start)
  while pending.pop_front() is some(block) {
    for index in editable {
      for value in @settings[index].values() {
        next = @edited(block, index, value) else continue
        cost = (costs[block].0 + Int(not @requests.has((index, value))), costs[block].1 + 1)
        if costs.get(next) is some(known) and known <= cost { continue }
        costs[next] = cost
        pending.push_back(next)
      }
    }
  }

  costs.filter((block, _) => @is_done(block)).values().min()
}
