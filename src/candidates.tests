import random
import ./cells { Cells, Fact }
import ./field { Field }

fn parts_of(widths: [Int]) -> List<Part> {
  var fields = List<Field>(), end = 0
  for width in widths {
    fields.push(Field { first_bit: end, width })
    end += width
  }

  Cells.new(fields).parts(Field { first_bit: 0, width: end })
}

fn bands_for(part: Part, low: u64, high: u64) -> Bands {
  Bands.new(part.max_value, none, [Fact { cell: part.cell, low, high }])
}

fn whole_range(high: u64) -> Allowed { :range(Range { low: 0, high, step: 1 }) }

test "a wide number has one candidate in each band, on a step and close to the start" {
  parts = parts_of([64])
  bands = [bands_for(parts[0], 1001, 2000)]
  subject = Subject { parts, bands, start: 40, locked_bits: 0 }
  expect subject.candidates(:range(Range { low: 0, high: u64.max_value(), step: 20 }), none)
    == Candidates { values: [40, 1020, 2020], is_complete: true }
}

test "a number keeps the cells that it needn't change" {
  parts = parts_of([7, 1, 8])
  bands = [bands_for(parts[0], 0, 127), bands_for(parts[1], 1, 1), bands_for(parts[2], 0, 255)]
  subject = Subject { parts, bands, start: 0x0100, locked_bits: 0 }
  expect subject.candidates(whole_range(0xffff), none).values == [0x0100, 0x0180]
}

test "too many combinations are cut short, but the request and the most helpful one stay" {
  parts = parts_of(List.filled(32, 1))
  bands = parts.map(part => bands_for(part, 1, 1))
  subject = Subject { parts, bands, start: 0, locked_bits: 0 }
  found = subject.candidates(whole_range(0xffff_ffff), 0x1234_5678)
  expect not found.is_complete and found.values.size == subject.cutoff.combinations + 2
  expect [1 << 31, 0x1234_5678, 0xffff_ffff].all(value => found.values.has(u64(value)))
}

type Piece = u8 where it < 16
type Step = u8 where 1 <= it <= 3

test "the candidates reach the same bands as all the allowed values do" (
  is_shared: Bool,
  is_locked: Bool,
  spans: [(Piece, Piece); 2],
  limits: (u8, u8),
  step: Step,
  start: u8,
) {
  parts = if is_shared { parts_of([4, 4]) } else { parts_of([8]) }
  bands = parts.map(part => {
    (a, b) = spans[part.cell]
    bands_for(part, min(a, b), max(a, b))
  })

  locked_bits: u64 = if is_shared and is_locked { 0x0f } else { 0 }
  subject = Subject { parts, bands, start, locked_bits }
  range = Range { low: min(limits.0, limits.1), high: max(limits.0, limits.1), step }
  legal = List
    .filled_by(256, n => u64(n))
    .filter(n => range.has(n) and (n ^ u64(start)) & locked_bits == 0)
  found = subject.candidates(:range(range), none)
  expect found.is_complete and found.values.all(value => legal.has(value))
  expect Set.of(found.values.map(n => subject.bands_of(n)))
    == Set.of(legal.map(n => subject.bands_of(n)))
}

// Cuts six bits into pieces, and gives them facts, goals and locks. Returns whether the candidates
// are called complete.
fn check_six_bits(seed: u64) -> Bool {
  var rng = random.new(seed), widths: List<Int> = [1]
  for _ in 0..5 {
    if rng.below(3) == 0 { widths.push(1) } else { widths[widths.size - 1] += 1 }
  }

  parts = parts_of(widths)
  var bands = List<Bands>(), wanted = List<Fact>(), locked_bits = u64(0)
  for part in parts {
    ends = List.filled_by(5, _ => rng.next() & part.max_value)
    facts = List.filled_by(rng.below(3), at => {
      Fact { cell: part.cell, low: min(ends[at], ends[at + 2]), high: max(ends[at], ends[at + 2]) }
    })

    goal: u64? = if rng.below(3) == 0 { ends[4] } else { none }
    if goal is some(value) {
      wanted.push(Fact { cell: part.cell, low: value, high: value })
    }

    wanted.extend(facts)
    bands.push(Bands.new(part.max_value, goal, facts))
    if rng.below(8) == 0 { locked_bits |= part.max_value << part.shift }
  }

  low = if rng.below(3) == 0 { 0 } else { rng.below(64) }
  high = if rng.below(3) == 0 { 63 } else { rng.between(low, 63) }
  step = [1, 1, 1, 2, 3, 7][rng.below(6)]
  start = rng.next() & 63
  cutoff = Cutoff { combinations: [2, 8, 256][rng.below(3)], steps: [0, 8][rng.below(2)] }
  range = Range { low: u64(low), high: u64(high), step: u64(step) }
  found = Subject { parts, bands, start, locked_bits, cutoff }.candidates(:range(range), none)

  legal = List
    .filled_by((high - low) / step + 1, at => u64(low + at * step))
    .filter(value => (value ^ start) & locked_bits == 0)
  expect found.values.all(value => legal.has(value))
  if not found.is_complete { return false }
  for value in legal {
    made = wanted.filter(fact => fact.admits(parts[fact.cell].of_value(value)))
    expect found.values.any(other => {
      made.all(fact => fact.admits(parts[fact.cell].of_value(other)))
    })
  }

  true
}

test "candidates are only called complete if one of them does all that any allowed value does" {
  set_time_limit(120s)
  complete_count = List.filled_by(30_000, seed => check_six_bits(u64(seed))).count(it => it)
  expect 15_000 < complete_count < 28_000
}
