import ./cells { Cells, Fact }
import ./field { Field }

fn parts_of(widths: [Int]) -> List<Part> {
  var fields = List<Field>(), end = 0
  for width in widths {
    fields.push(Field { first_bit: end, width })
    end += width
  }

  Cells.new(fields).parts(Field { first_bit: 0, width: end })
}

fn bands_for(part: Part, low: u64, high: u64) -> Bands {
  Bands.new(part.max_value, none, [Fact { cell: part.cell, low, high }])
}

fn whole_range(high: u64) -> Allowed { :range(Range { low: 0, high, step: 1 }) }

test "a wide number has one candidate in each band, on a step and close to the start" {
  parts = parts_of([64])
  bands = [bands_for(parts[0], 1001, 2000)]
  subject = Subject { parts, bands, start: 40, locked_bits: 0 }
  expect subject.candidates(:range(Range { low: 0, high: u64.max_value(), step: 20 }), none)
    == Candidates { values: [40, 1020, 2020], is_complete: true }
}

test "a number keeps the cells that it needn't change" {
  parts = parts_of([7, 1, 8])
  bands = [bands_for(parts[0], 0, 127), bands_for(parts[1], 1, 1), bands_for(parts[2], 0, 255)]
  subject = Subject { parts, bands, start: 0x0100, locked_bits: 0 }
  expect subject.candidates(whole_range(0xffff), none).values == [0x0100, 0x0180]
}

test "too many combinations are cut short, but the request and the most helpful one stay" {
  parts = parts_of(List.filled(32, 1))
  bands = parts.map(part => bands_for(part, 1, 1))
  subject = Subject { parts, bands, start: 0, locked_bits: 0 }
  found = subject.candidates(whole_range(0xffff_ffff), 0x1234_5678)
  expect not found.is_complete and found.values.size == subject.cutoff.combinations + 2
  expect [1 << 31, 0x1234_5678, 0xffff_ffff].all(value => found.values.has(u64(value)))
}

type Piece = u8 where it < 16
type Step = u8 where 1 <= it <= 3

test "the candidates reach the same bands as all the allowed values do" (
  is_shared: Bool,
  is_locked: Bool,
  spans: [(Piece, Piece); 2],
  limits: (u8, u8),
  step: Step,
  start: u8,
) {
  parts = if is_shared { parts_of([4, 4]) } else { parts_of([8]) }
  bands = parts.map(part => {
    (a, b) = spans[part.cell]
    bands_for(part, min(a, b), max(a, b))
  })

  locked_bits: u64 = if is_shared and is_locked { 0x0f } else { 0 }
  subject = Subject { parts, bands, start, locked_bits }
  range = Range { low: min(limits.0, limits.1), high: max(limits.0, limits.1), step }
  legal = List
    .filled_by(256, n => u64(n))
    .filter(n => range.has(n) and (n ^ u64(start)) & locked_bits == 0)
  found = subject.candidates(:range(range), none)
  expect found.is_complete and found.values.all(value => legal.has(value))
  expect Set.of(found.values.map(n => subject.bands_of(n)))
    == Set.of(legal.map(n => subject.bands_of(n)))
}
