// Picks the few values that are worth trying for a question.
//
// Two values that put each of the question's cells in the same band are alike to the search, so
// only the one that's closest to the block's is kept, and the requested one.
import ./bands { Bands }
import ./cells { Part }
import ./menus { Allowed, Range }

// A number that's shared among several cells can have too many combinations of bands to try.
// Tests lower these limits, so that small numbers reach them.
pub data Cutoff { combinations: Size = 256, steps: Size = 4096, takes_hints: Bool = true }

// A question's field, as the search sees it.
pub data Subject {
  parts: List<Part>,
  bands: [Bands],
  start: u64,
  locked_bits: u64,
  cutoff: Cutoff = Cutoff {},
  hints: List<u64> = [],  // values that conditions suggest, to try besides the combinations
}

// If `is_complete`, no allowed value that keeps the locked bits is more use than all of `values`.
pub data Candidates { values: List<u64>, is_complete: Bool }

// The values are in order of how little they change.
pub fn Subject.candidates(self, allowed: Allowed, request: u64?) -> Candidates {
  var found = match allowed {
    :options(options) => Candidates {
      values: options.map(option => option.value),
      is_complete: true,
    }
    :range(range) => @in_range(range)
  }

  if request is some(value) { found.values.push(value) }
  found.values.retain(value => (value ^ @start) & @locked_bits == 0)
  found.values.sort_by(value => @change(value))
  var seen = Set<(List<Size>, Bool)>()
  found.values.retain(value => seen.add((@bands_of(value), request == value)))
  found
}

// Returns the band that the value gives each part.
pub fn Subject.bands_of(self, value: u64) -> List<Size> {
  @parts.map(part => @bands[part.cell].band_of(part.of_value(value)))
}

// Changing fewer cells counts for more than staying close, since they hold other answers.
fn Subject.change(self, value: u64) -> (Int, u64) {
  (@parts.count(part => part.of_value(value ^ @start) != 0), distance(value, @start))
}

fn distance(a: u64, b: u64) -> u64 { max(a, b) - min(a, b) }

fn Subject.in_range(self, range: Range) -> Candidates {
  if @parts.size == 1 {
    points = @bands[@parts[0].cell].ends() + [@start]
    return Candidates { values: nearest_allowed(range, points), is_complete: true }
  }

  steps = (range.high - range.low) / range.step
  if range.step > 1 and steps < @cutoff.steps { return whole(range) }

  // Rounding to a step can carry a combination into other bands.
  var combinations: List<u64> = [@start], is_complete = range.step == 1
  var most_helpful = @start
  for part in @parts {
    pieces = @pieces(part, range)
    most_helpful = part.replace_in(most_helpful, most_helpful_piece(@bands[part.cell], pieces))
    combinations =
      combinations.flat_map(value => pieces.map(piece => part.replace_in(value, piece)))
    if combinations.size > @cutoff.combinations {
      // A short range has fewer values than its pieces have combinations.
      if steps < @cutoff.combinations { return whole(range) }
      combinations.sort_by(value => @change(value))
      combinations.truncate(@cutoff.combinations)
      is_complete = false
    }
  }

  combinations.push(most_helpful)
  if @cutoff.takes_hints { combinations.extend(@hints) }
  Candidates { values: nearest_allowed(range, combinations), is_complete }
}

fn whole(range: Range) -> Candidates {
  steps = Int((range.high - range.low) / range.step)
  values = List.filled_by(steps + 1, at => range.low + u64(at) * range.step)
  Candidates { values, is_complete: true }
}

// Returns a value of the part for each way that it can matter: by its band, and by how it compares
// with the same part of the range's limits. The closest to the block's comes first.
fn Subject.pieces(self, part: Part, range: Range) -> List<u64> {
  start = part.of_value(@start)
  if part.of_value(@locked_bits) != 0 { return [start] }

  var limits = List<u64>()
  if range.low > 0 { limits.push(part.of_value(range.low)) }
  if @parts.any(each_part => each_part.of_value(range.high) < each_part.max_value) {
    limits.push(part.of_value(range.high))
  }

  // If only the profile cares about the cell, nothing is gained by giving it another value.
  bands = @bands[part.cell]
  is_unconstrained = limits.is_empty() and range.step == 1 and bands.gate_facts.is_empty()
  if is_unconstrained and bands.goal is some(goal) { return [goal] }

  var pieces = bands.ends() + limits + [start]
  for limit in limits {
    if limit > 0 { pieces.push(limit - 1) }
    if limit < part.max_value { pieces.push(limit + 1) }
  }

  pieces.sort_by(piece => distance(piece, start))
  var seen = Set<(Size, List<(Bool, Bool)>)>()
  pieces.retain(piece => {
    seen.add((bands.band_of(piece), limits.map(limit => (piece < limit, piece > limit))))
  })

  pieces
}

fn most_helpful_piece(bands: Bands, pieces: [u64]) -> u64 {
  best = pieces.find_min_by(
    piece => (-bands.gate_facts.count(fact => fact.admits(piece)), bands.goal != piece)
  )
  pieces[best else panic("a part has at least one piece")]
}

// Returns the allowed values that are next to each point, on either side, or the point itself.
fn nearest_allowed(range: Range, points: [u64]) -> List<u64> {
  var values = List<u64>()
  for point in points {
    inside = point.clamp(range.low, range.high)
    below = inside - (inside - range.low) % range.step
    values.push(below)
    if below < inside and range.high - below >= range.step { values.push(below + range.step) }
  }

  values
}
