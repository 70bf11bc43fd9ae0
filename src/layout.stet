// Gives each cell its bands, and as few bits of a State as will number them.
import ./bands { Bands }
import ./cells { Cells, Fact }
import ./puzzle { PackedFact, Slot, Write }

pub type Layout {
  pub readonly bands: List<Bands>,
  pub readonly slots: List<Slot>,
  word_count: Size,
}

pub fn Layout.new(cells: Cells, gate_facts: [Fact], answer_facts: [Fact]) -> Layout {
  var facts_by_cell = List.filled(cells.fields.size, List<Fact>())
  for fact in gate_facts { facts_by_cell[fact.cell].push(fact) }
  answers_by_cell = Map.of(answer_facts, fact => (fact.cell, fact.low))

  var layout = Layout { bands: [], slots: [], word_count: 1 }, used_bits = 0
  for cell, field in cells.fields {
    bands = Bands.new(field.max_value(), answers_by_cell.get(cell), facts_by_cell[cell])
    width = max(u64(bands.count() - 1).bit_width(), 1)
    if used_bits + width > 64 {
      layout.word_count += 1
      used_bits = 0
    }

    layout.slots.push(Slot {
      word: layout.word_count - 1,
      mask: ((u64(1) << width) - 1) << used_bits,
    })

    layout.bands.push(bands)
    used_bits += width
  }

  layout
}

fn Layout.bits(self, cell: Size, value: u64) -> u64 {
  u64(@bands[cell].band_of(value)) << @slots[cell].mask.trailing_zeros()
}

pub fn Layout.write(self, cell: Size, value: u64) -> Write {
  Write { cell, slot: @slots[cell], bits: @bits(cell, value) }
}

pub fn Layout.fact(self, fact: Fact) -> PackedFact {
  PackedFact {
    cell: fact.cell,
    slot: @slots[fact.cell],
    low: @bits(fact.cell, fact.low),
    high: @bits(fact.cell, fact.high),
  }
}

pub fn Layout.pack(self, values: [u64]) -> List<u64> {
  var state = List.filled(@word_count, u64(0))
  for cell, value in values { state[@slots[cell].word] |= @bits(cell, value) }
  state
}
