// Divides a cell's values into bands, inside which no fact tells one value from another. The search
// only keeps track of each cell's band, so a 64-bit number costs it no more than a toggle.
import ./cells { Fact }

pub type Bands {
  max_value: u64,
  starts: List<u64>,                    // in order, from 0
  pub readonly goal: u64?,              // what the profile asks of the cell
  pub readonly gate_facts: List<Fact>,  // what conditions ask of it
}

pub fn Bands.new(max_value: u64, goal: u64?, take gate_facts: List<Fact>) -> Bands {
  var spans = gate_facts.map(fact => (fact.low, fact.high)), starts: List<u64> = [0]
  if goal is some(value) { spans.push((value, value)) }
  for (low, high) in spans {
    starts.push(low)
    if high < max_value { starts.push(high + 1) }
  }

  starts.sort()
  starts.dedup()
  Bands { max_value, starts, goal, gate_facts }
}

pub fn Bands.count(self) -> Size { @starts.size }

pub fn Bands.band_of(self, value: u64) -> Size { @starts.partition_point(low => low <= value) - 1 }

// Returns the lowest and the highest value of each band.
pub fn Bands.ends(self) -> List<u64> { @starts + @starts[1..].map(low => low - 1) + [@max_value] }
