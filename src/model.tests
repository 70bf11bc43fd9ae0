// A slow and obvious planner for the random menus in worlds.tests, which calls none of the
// program's code. Its block is up to 15 bytes, held as one number.

pub type Rule =
  | compare(question: Int, symbol: Text, value: i128)
  | negate(Rule)
  | both(Rule, Rule)
  | either(Rule, Rule)
  | nothing  // `never`

pub type Kind = toggle | choice(List<i128>) | number(low: i128, high: i128, step: i128)

pub data Menu { is_locked: Bool = false, rule: Rule? = none, needs: Rule? = none }

pub data Setting {
  first_bit: Int,
  width: Int,
  kind: Kind,
  is_locked: Bool = false,
  menus: List<Int> = [],  // the indexes of those around it, outermost first
  rule: Rule? = none,
  needs: Rule? = none,
  samples: List<i128>? = none,  // the values to try, if it allows too many
}

pub data Sum { offset: Int, size: Int, first: Int, last: Int }  // all in bytes

// Each request is a question's index and a value.
pub data World {
  size: Size,
  start: i128,
  settings: List<Setting>,
  menus: List<Menu> = [],
  requests: List<(Int, i128)> = [],
  sum: Sum? = none,
}

pub fn all_ones(width: Int) -> i128 { (i128(1) << width) - 1 }

pub fn Setting.mask(self) -> i128 { all_ones(@width) << @first_bit }
pub fn Setting.value_in(self, block: i128) -> i128 { (block & @mask()) >> @first_bit }

pub fn Setting.written(self, block: i128, value: i128) -> i128 {
  (block & ~@mask()) | (value << @first_bit)
}

pub fn Setting.allows(self, value: i128) -> Bool {
  match @kind {
    :toggle => value == 0 or value == 1
    :choice(values) => values.has(value)
    :number(low, high, step) => low <= value <= high and value % step == low % step
  }
}

pub fn Setting.values(self) -> List<i128> {
  if @samples is some(samples) { return samples }
  match @kind {
    :toggle => [0, 1]
    :choice(values) => values
    :number(low, high, step) => List.filled_by(Int((high - low) / step + 1), at => low + at * step)
  }
}

// Returns what the files call a value. The listing has the same word for one that's allowed.
pub fn Setting.word(self, value: i128) -> Text {
  if @kind is :number(_, _, _) or not @allows(value) { return "{value}" }
  if @kind is :choice(_) { "v{value}" } else if value == 0 { "off" } else { "on" }
}

fn Setting.declaration(self, index: Int) -> Text {
  var place = "Q{index} at {@first_bit / 8}"
  has_bit = @first_bit % 8 != 0 or @width == 1
  if has_bit { place.add(" bit {@first_bit % 8}") }
  if @width != if has_bit { 1 } else { 8 } { place.add(" width {@width}") }
  match @kind {
    :toggle => "toggle {place}"
    :choice(values) => {
      "choice {place} options {values.map(value => "{@word(value)}={value}").join(" ")}"
    }
    :number(low, high, step) => {
      range = if low == 0 and high == all_ones(@width) { "" } else { " range {low}..{high}" }
      "number {place}{range}{if step == 1 { "" } else { " step {step}" }}"
    }
  }
}

fn World.spelling(self, rule: Rule) -> Text {
  match rule {
    :compare(index, symbol, value) => "Q{index} {symbol} {@settings[index].word(value)}"
    :negate(inner) => "not {@spelling(inner)}"
    :both(a, b) => "({@spelling(a)} and {@spelling(b)})"
    :either(a, b) => "({@spelling(a)} or {@spelling(b)})"
    :nothing => "never"
  }
}

fn World.line_end(self, is_locked: Bool, rule: Rule?, needs: Rule?) -> Text {
  var text = if is_locked { " locked" } else { "" }
  if rule is some(given) { text.add(" when {@spelling(given)}") }
  if needs is some(given) { text.add(" needs {@spelling(given)}") }
  text + "\n"
}

pub fn World.menu_text(self) -> Text {
  var text = "size {@size}\n", open = List<Int>()
  if @sum is some(sum) {
    width = if sum.size == 2 { " width 16" } else { "" }
    text.add("checksum Sum at {sum.offset}{width} over {sum.first}..{sum.last}\n")
  }

  for index, setting in @settings {
    while open != setting.menus.first_items(open.size) {
      open.pop()
      text.add("end\n")
    }

    for menu in setting.menus[open.size..] {
      open.push(menu)
      opened = @menus[menu]
      text.add("menu M{menu}{@line_end(opened.is_locked, opened.rule, opened.needs)}")
    }

    text.add(setting.declaration(index) + @line_end(setting.is_locked, setting.rule, setting.needs))
  }

  text + "end\n".repeat(open.size)
}

pub fn World.profile_text(self) -> Text {
  @requests.map(((index, value)) => "Q{index} = {@settings[index].word(value)}\n").join("")
}

pub fn World.bytes_of(self, block: i128) -> List<u8> {
  List.filled_by(@size, offset => u8((block >> (8 * offset)) & 0xff))
}

pub fn World.is_true(self, rule: Rule, block: i128) -> Bool {
  match rule {
    :compare(index, symbol, value) => {
      stored = @settings[index].value_in(block)
      if symbol == "!=" { return stored != value }
      symbol.has(if stored < value { '<' } else if stored > value { '>' } else { '=' })
    }
    :negate(inner) => not @is_true(inner, block)
    :both(a, b) => @is_true(a, block) and @is_true(b, block)
    :either(a, b) => @is_true(a, block) or @is_true(b, block)
    :nothing => false
  }
}

// The `needs` of a question and of the menus around it.
pub fn World.needs_of(self, setting: Setting) -> List<Rule> {
  (setting.menus.map(menu => @menus[menu].needs) + [setting.needs]).filter_map(rule => rule)
}

pub fn World.is_shown(self, setting: Setting, block: i128) -> Bool {
  for menu in setting.menus {
    if @menus[menu].rule is some(rule) and not @is_true(rule, block) { return false }
    if @menus[menu].needs is some(rule) and not @is_true(rule, block) { return false }
  }

  if setting.needs is some(rule) and not @is_true(rule, block) { return false }
  rule = setting.rule else return true
  @is_true(rule, block)
}

pub fn World.is_in_effect(self, setting: Setting, block: i128) -> Bool {
  @needs_of(setting).all(rule => @is_true_in_effect(rule, block))
}

fn World.is_true_in_effect(self, rule: Rule, block: i128) -> Bool {
  match rule {
    :compare(index, _, _) => @is_true(rule, block) and @is_in_effect(@settings[index], block)
    :negate(inner) => not @is_true_in_effect(inner, block)
    :both(a, b) => @is_true_in_effect(a, block) and @is_true_in_effect(b, block)
    :either(a, b) => @is_true_in_effect(a, block) or @is_true_in_effect(b, block)
    :nothing => false
  }
}

fn Rule.named(self) -> List<Int> {
  match self {
    :compare(index, _, _) => [index]
    :negate(inner) => inner.named()
    :both(a, b) | :either(a, b) => a.named() + b.named()
    :nothing => []
  }
}

// The questions that this one needs, directly or through others.
fn World.needed_by(self, index: Int) -> List<Int> {
  var needed = List<Int>(), pending: List<Int> = [index]
  while pending.pop() is some(next) {
    for named in @needs_of(@settings[next]).flat_map(rule => rule.named()) {
      if needed.has(named) { continue }
      needed.push(named)
      pending.push(named)
    }
  }

  needed
}

pub fn World.has_loop(self) -> Bool {
  for index in 0..@settings.size {
    if @needed_by(index).has(index) { return true }
  }

  false
}

pub fn World.is_locked(self, setting: Setting) -> Bool {
  setting.is_locked or setting.menus.any(menu => @menus[menu].is_locked)
}

// `owed` has the requested bits that an extra edit changed, and no requested edit has entered
// since.
pub data Progress { block: i128, owed: i128 = 0 }

fn World.requested_bits(self) -> i128 {
  var bits = i128(0)
  for (index, _) in @requests { bits |= @settings[index].mask() }
  bits
}

// Returns where an edit leads, or none if it breaks a rule.
pub fn World.edited(self, before: Progress, index: Int, value: i128) -> Progress? {
  block = before.block
  setting = @settings[index]
  if @is_locked(setting) or not setting.allows(value) { return none }
  if not @is_shown(setting, block) { return none }
  changed = setting.written(block, value)
  if @settings.any(other => @is_locked(other) and (changed ^ block) & other.mask() != 0) {
    return none
  }

  owed = if @requests.has((index, value)) {
    before.owed & ~setting.mask()
  } else {
    before.owed | ((changed ^ block) & @requested_bits())
  }

  Progress { block: changed, owed }
}

pub fn World.holds_answers(self, block: i128) -> Bool {
  @requests.all(((index, value)) => @settings[index].value_in(block) == value)
}

pub fn World.are_in_effect(self, block: i128) -> Bool {
  @requests.all(((index, _)) => @is_in_effect(@settings[index], block))
}

pub fn World.is_done(self, end: Progress) -> Bool {
  @holds_answers(end.block) and @are_in_effect(end.block) and end.owed == 0
}

// Returns the block that these edits make, or none unless they keep every rule.
pub fn World.end_of(self, edits: [(Int, i128)]) -> i128? {
  var now = Progress { block: @start }
  for (index, value) in edits { now = try @edited(now, index, value) }
  if @is_done(now) { now.block } else { none }
}

pub fn Sum.mask(self) -> i128 { all_ones(8 * @size) << (8 * @offset) }
pub fn Sum.value_in(self, block: i128) -> i128 { (block & @mask()) >> (8 * @offset) }

// Returns the block with its checksum made right.
pub fn World.sealed(self, block: i128) -> i128 {
  sum = @sum else return block
  others = block & ~sum.mask()
  total = @bytes_of(others)[sum.first..sum.last + 1].sum(byte => i128(byte))
  others | ((total & all_ones(8 * sum.size)) << (8 * sum.offset))
}

// Whether the question, or one that it needs, shares the checksum's bits.
pub fn World.rests_on_the_sum(self, index: Int) -> Bool {
  sum = @sum else return false
  (@needed_by(index) + [index]).any(other => @settings[other].mask() & sum.mask() != 0)
}

// Whether a plan that ends with this block still keeps the rules once it has its checksum.
pub fn World.survives_sealing(self, block: i128) -> Bool {
  end = @sealed(block)
  @holds_answers(end)
    and @are_in_effect(end)
    and @settings.all(setting => not @is_locked(setting) or (end ^ @start) & setting.mask() == 0)
}

// Returns the unrequested questions that were edited and end with another answer than they had, in
// the order of their first edits.
pub fn World.left_over(self, edits: [(Int, i128)], end: i128) -> List<Int> {
  Set.of(edits.map(change => change.0)).keys().filter(index => {
    setting = @settings[index]
    @requests.all(request => request.0 != index)
      and setting.value_in(end) != setting.value_in(@start)
  })
}

// Returns the edits with restores added, each with whether it's one. It tries every place for every
// left-over setting, and starts again after each that works.
pub fn World.put_back(self, plan: [(Int, i128)]) -> List<(Int, i128, Bool)> {
  var moves = plan.map(((index, value)) => (index, value, false))
  while @next_restore(moves.map(move => (move.0, move.1))) is some((at, index)) {
    moves.insert(at, (index, @settings[index].value_in(@start), true))
  }

  moves
}

// Returns where it goes, and the question.
pub fn World.next_restore(self, edits: [(Int, i128)]) -> (Int, Int)? {
  end = @end_of(edits) else panic("the plan breaks a rule")
  for index in @left_over(edits, @sealed(end)).reversed() {
    setting = @settings[index]
    for at in reverse 0..edits.size + 1 {
      ended = @end_of(edits[..at] + [(index, setting.value_in(@start))] + edits[at..]) else continue

      // A plan that its checksum spoils may go on being restored, but never against a request.
      is_harmless = not @survives_sealing(end)
        and @holds_answers(setting.written(ended, setting.value_in(@start)))
      if not @survives_sealing(ended) and not is_harmless { continue }
      if setting.value_in(@sealed(ended)) == setting.value_in(@start) { return (at, index) }
    }
  }

  none
}

fn World.bits_read(self, rule: Rule) -> i128 {
  match rule {
    :compare(index, _, _) => @settings[index].mask()
    :negate(inner) => @bits_read(inner)
    :both(a, b) | :either(a, b) => @bits_read(a) | @bits_read(b)
    :nothing => 0
  }
}

// The requested questions, and those on bits that they need or that their conditions read, and so
// on.
pub fn World.editable(self) -> List<Int> {
  var editable = List<Int>(), bits = i128(0)
  for (index, _) in @requests {
    for needed in @needed_by(index) { bits |= @settings[needed].mask() }
  }

  for _ in @settings {
    for index, setting in @settings {
      is_wanted = setting.mask() & bits != 0 or @requests.any(request => request.0 == index)
      if @is_locked(setting) or not is_wanted { continue }
      editable.push_unique(index)
      for menu in setting.menus {
        if @menus[menu].rule is some(rule) { bits |= @bits_read(rule) }
      }

      if setting.rule is some(rule) { bits |= @bits_read(rule) }
      for rule in @needs_of(setting) { bits |= @bits_read(rule) }
    }
  }

  editable
}

// Returns the fewest extra edits that meet the requests, and then the fewest edits in all, by
// trying every allowed value of these questions in every block that can be reached. Where a
// question has samples, the plan is real, but one that's better may be missed.
pub fn World.least_cost(self, editable: [Int], in_effect: Bool = true) -> (Int, Int)? {
  @ways_to_blocks(editable)
    .filter((block, _) => @holds_answers(block) and (not in_effect or @are_in_effect(block)))
    .values()
    .flat_map(found => found.filter(way => way.owed == 0).map(way => way.cost))
    .min()
}

// Returns each block that some plan ends with, before its checksum is stored.
pub fn World.endings(self) -> List<i128> {
  @ways_to_blocks(@editable())
    .filter((block, ways) => ways.any(way => @is_done(Progress { block, owed: way.owed })))
    .keys()
}

// Whether any edits, at any questions, would work once the checksum is stored. That has the last
// word on its own bits.
pub fn World.is_possible(self) -> Bool {
  sum_bits = @sum?.mask() else 0
  @ways_to_blocks(List.filled_by(@settings.size, index => index))
    .any((block, ways) => @survives_sealing(block) and ways.any(way => way.owed & ~sum_bits == 0))
}

fn World.ways_to_blocks(self, editable: [Int]) -> Map<i128, List<Way>> {
  var ways = Map<i128, List<Way>>(), pending = Deque<(Progress, (Int, Int))>()
  var tried = Set<(Int, i128, Way)>()
  _ = add_way(edit ways, Progress { block: @start }, (0, 0))
  pending.push_back((Progress { block: @start }, (0, 0)))
  while pending.pop_front() is some((now, spent)) {
    way = Way { owed: now.owed, cost: spent }
    if not ways[now.block].has(way) { continue }
    for index in editable {
      // Of the value that an edit replaces, only the requested bits affect where it leads.
      if not @is_shown(@settings[index], now.block) { continue }
      others = now.block & (~@settings[index].mask() | @requested_bits())
      if not tried.add((index, others, way)) { continue }
      for value in @settings[index].values() {
        next = @edited(now, index, value) else continue
        cost = (spent.0 + Int(not @requests.has((index, value))), spent.1 + 1)
        if add_way(edit ways, next, cost) { pending.push_back((next, cost)) }
      }
    }
  }

  ways
}

// One way to reach a block.
data Way { owed: i128, cost: (Int, Int) }

fn Way.is_as_good_as(self, other: Way) -> Bool { @cost <= other.cost and @owed & ~other.owed == 0 }

// Keeps just the best ways to each block, and returns whether this is one.
fn add_way(edit ways: Map<i128, List<Way>>, reached: Progress, cost: (Int, Int)) -> Bool {
  way = Way { owed: reached.owed, cost }
  edit known = ways.get_or_insert(reached.block, [])
  if known.any(other => other.is_as_good_as(way)) { return false }
  known.retain(other => not way.is_as_good_as(other))
  known.push(way)
  true
}
