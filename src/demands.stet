// Restates "these answers are in effect" as facts about the cells of the final block.
//
// Many questions can need the same one, so writing each need out in full could take exponential
// room. Instead there's a list of *terms*, each of which refers to earlier ones.
import bitset { BitSet }
import ./cells { Cells, Fact, Facts, Formula }
import ./menus { Answer, Condition, Menus }

// `facts` has at most one for each cell, and none for a requested cell. A *fork* is a demand
// that can be met in several ways, and `forks` has each as the index of an `any_of` among the
// terms.
pub data Demands { facts: List<Fact>, forks: List<Size>, terms: Terms }

pub type Terms { terms: List<Term> = [] }
type Term = fact(Size) | all_of(List<Size>) | any_of(List<Size>)

// These two terms come first in a Builder.
const always = 0
const impossible = 1

type Builder {
  menus: read Menus,
  cells: read Cells,
  known: Map<Size, Fact> = Map(),  // how cells have to end up, with the requested ones first
  facts: Facts = Facts.new(),
  terms: Map<Term, Size> = Map(),
  outcomes: Map<(Size, Bool), Size> = Map(),  // the terms for each need to be true, and false
}

// `needs` has all those behind the requests, in order. The demands' facts are added to `facts`.
pub fn Demands.new(
  menus: Menus,
  cells: Cells,
  requests: [Answer],
  needs: [Size],
  edit facts: Facts,
) -> Demands {
  var builder = Builder { menus, cells }
  for term in [Term.all_of([]), :any_of([])] { _ = builder.add(term) }
  for request in requests {
    for part in cells.parts(menus.questions[request.question].field) {
      piece = part.of_value(request.value)
      builder.known[part.cell] = Fact { cell: part.cell, low: piece, high: piece }
    }
  }

  // The second round starts from what the first has learned. Otherwise each fork in a menu would
  // repeat that menu's needs, and none could be settled before those were.
  requested_count = builder.known.size
  _ = builder.restate(requests, needs)
  forks = builder.restate(requests, needs)
  builder.demands(builder.known.values()[requested_count..], forks, edit facts)
}

// Adds the facts that there's no way around to those that are known, and returns the forks.
fn Builder.restate(edit self, requests: [Answer], needs: [Size]) -> List<Size> {
  for need in needs {
    for outcome in [true, false] {
      @outcomes[(need, outcome)] =
        @condition(@menus.gates[@menus.need_gates[need]].condition, outcome)
    }
  }

  var pending = requests.flat_map(request => @needs_of(request.question, true)).reversed()
  var forks = List<Size>(), seen = BitSet.new()
  while pending.pop() is some(term) {
    if not seen.add(term) { continue }
    match @terms.key_at(term) {
      :fact(number) => if not @learn(@facts.get(number)) { return [impossible] }
      :all_of(parts) => pending.extend(parts.reversed())
      :any_of(_) => forks.push(term)
    }
  }

  forks
}

// Returns false if the fact contradicts what's known.
fn Builder.learn(edit self, fact: Fact) -> Bool {
  edit known = @known.get_or_insert(fact.cell, fact)
  if not known.overlaps(fact) { return false }
  known = Fact { ..known, low: max(known.low, fact.low), high: min(known.high, fact.high) }
  true
}

fn Builder.needs_of(self, question: Size, outcome: Bool) -> List<Size> {
  @menus.questions[question].needs.map(need => {
    @outcomes.get((need, outcome)) else panic("a need comes after those that it depends on")
  })
}

// Returns the term for a `needs` condition to have this outcome.
fn Builder.condition(edit self, condition: Condition, outcome: Bool) -> Size {
  match condition {
    :compare(question, _, _, _) => {
      stored = @comparison(@facts.formula(@cells, condition, outcome))
      @join([stored] + @needs_of(question, outcome), takes_all: outcome)
    }
    :opposite(inner) => @condition(inner, not outcome)
    :all_of(parts) | :any_of(parts) => {
      terms = parts.map(part => @condition(part, outcome))
      @join(terms, takes_all: (condition is :all_of(_)) == outcome)
    }
  }
}

fn Builder.comparison(edit self, formula: Formula) -> Size {
  match formula {
    :fact(number) => {
      fact = @facts.get(number)
      known = @known.get(fact.cell) else return @add(:fact(number))
      if fact.admits(known.low) and fact.admits(known.high) { return always }
      if fact.overlaps(known) { @add(:fact(number)) } else { impossible }
    }
    :all_of(parts) | :any_of(parts) =>
      @join(parts.map(part => @comparison(part)), takes_all: formula is :all_of(_))
  }
}

fn Builder.join(edit self, parts: [Size], takes_all: Bool) -> Size {
  (neutral, decisive) = if takes_all { (always, impossible) } else { (impossible, always) }
  if parts.has(decisive) { return decisive }
  rest = Set.of(parts.filter(part => part != neutral)).keys()
  if rest.size == 1 { return rest[0] }
  @add(if takes_all { :all_of(rest) } else { :any_of(rest) })
}

fn Builder.add(edit self, take term: Term) -> Size { @terms.get_or_insert(term, @terms.size) }

// Keeps just the terms that the roots are made of.
fn Builder.demands(self, take required: List<Fact>, roots: [Size], edit facts: Facts) -> Demands {
  var is_used = BitSet.of(roots)
  for term in reverse 0..@terms.size {
    if is_used.has(term) and @terms.key_at(term) is :all_of(parts) | :any_of(parts) {
      for part in parts { is_used.add(part) }
    }
  }

  var terms = List<Term>(), moved_to = List.filled(@terms.size, Size(0))
  for term in is_used.list() {
    moved_to[term] = terms.size
    terms.push(match @terms.key_at(term) {
      :fact(number) => :fact(facts.number(@facts.get(number)))
      :all_of(parts) => :all_of(parts.map(part => moved_to[part]))
      :any_of(parts) => :any_of(parts.map(part => moved_to[part]))
    })
  }

  for fact in required { _ = facts.number(fact) }
  Demands { facts: required, forks: roots.map(root => moved_to[root]), terms: Terms { terms } }
}

// Returns whether each term is met.
pub fn Terms.evaluate(self, is_true: fn(Size) -> Bool) -> List<Bool> {
  var is_met = List.filled(@terms.size, false)
  for at, term in @terms {
    is_met[at] = match term {
      :fact(fact) => is_true(fact)
      :all_of(parts) => parts.all(part => is_met[part])
      :any_of(parts) => parts.any(part => is_met[part])
    }
  }

  is_met
}

// Returns the facts that these terms are made of.
pub fn Terms.facts_of(self, roots: [Size]) -> List<Size> {
  var seen = BitSet.new()
  @walk(roots, edit seen, (parts, edit pending) => pending.extend(parts))
}

// Returns false facts of which at least one has to be made true before any of these unmet terms
// can be met.
pub fn Terms.missing_facts(self, roots: [Size], is_met: [Bool]) -> List<Size> {
  var seen = BitSet.new()
  @walk(roots, edit seen, (parts, edit pending) => pending.push(first_unmet(parts, is_met)))
}

// An `all_of` that lacks more than one part, as each link in a chain of needs does. Its first unmet
// part is usually a comparison, and its last is what the compared question needs in turn.
data Link { first: Size, last: Size }

// Returns several lists like `missing_facts`' for an unmet term, going down a chain of needs. A
// link's first part is in one layer, and its last starts the next. This stops where some way down
// has no more links, or at terms that an earlier call followed.
pub fn Terms.missing_layers(
  self,
  root: Size,
  is_met: [Bool],
  edit followed: BitSet,
) -> List<List<Size>> {
  var layers = List<List<Size>>(), roots: List<Size> = [root], seen = BitSet.new()
  loop {
    var links = List<Link>()
    var facts = @walk(roots, edit seen, (parts, edit pending) => {
      link = Link { first: first_unmet(parts, is_met), last: last_unmet(parts, is_met) }
      if link.first == link.last { pending.push(link.first) } else { links.push(link) }
    })

    // A way down that leads to a term which was already reached still has this layer to cross.
    links.retain(link => not seen.has(link.last))
    is_last = not facts.is_empty() or links.is_empty() or links.any(link => followed.has(link.last))
    facts.append(@missing_facts(links.map(link => link.first), is_met))
    layers.push(facts)
    if is_last { break }
    roots = links.map(link => link.last)
  }

  followed.add_all(seen)
  layers
}

// Returns the facts that it reaches from these terms, skipping any term that's been seen. It
// follows every part of an `any_of`, and those of an `all_of` that `follow` adds to the pending
// terms.
fn Terms.walk(
  self,
  take pending: List<Size>,
  edit seen: BitSet,
  follow: fn([Size], edit List<Size>),
) -> List<Size> {
  var facts = List<Size>()
  while pending.pop() is some(term) {
    if not seen.add(term) { continue }
    match @terms[term] {
      :fact(fact) => facts.push(fact)
      :any_of(parts) => pending.extend(parts)
      :all_of(parts) => follow(parts, edit pending)
    }
  }

  facts
}

fn first_unmet(parts: [Size], is_met: [Bool]) -> Size {
  parts.first_where(part => not is_met[part]) else panic("the term is unmet")
}

fn last_unmet(parts: [Size], is_met: [Bool]) -> Size {
  parts.last_where(part => not is_met[part]) else panic("the term is unmet")
}
