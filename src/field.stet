// A run of bits in a settings block, which stores one unsigned number, lowest bit first.
//
// The block's bits are numbered from the lowest bit of its first byte, so a field of whole bytes is
// a little-endian number.

pub const max_width = 64

pub type Width = Int where 1 <= it <= max_width
pub data Field { first_bit: Size, width: Width }

pub fn Field.end_bit(self) -> Int { @first_bit + @width }

pub fn Field.overlaps(self, other: Field) -> Bool {
  @first_bit < other.end_bit() and other.first_bit < @end_bit()
}

pub fn Field.max_value(self) -> u64 { u64.max_value() >> (max_width - @width) }

// Returns a mask of the bits in this field's value that the other field uses too.
pub fn Field.shared_mask(self, other: Field) -> u64 {
  first_bit = max(@first_bit, other.first_bit)
  end_bit = min(@end_bit(), other.end_bit())
  if end_bit <= first_bit { return 0 }
  Field { first_bit, width: end_bit - first_bit }.max_value() << (first_bit - @first_bit)
}

// Returns what this field's value becomes when the other field, which overlaps it, is given one.
pub fn Field.overwritten(self, value: u64, other: Field, other_value: u64) -> u64 {
  mask = @shared_mask(other)
  (value & ~mask) | (other.shared_bits(other_value, self) << mask.trailing_zeros())
}

// Returns the part of this field's value that the other field, which overlaps it, uses too.
pub fn Field.shared_bits(self, value: u64, other: Field) -> u64 {
  mask = @shared_mask(other)
  (value & mask) >> mask.trailing_zeros()
}

pub fn Field.load(self, block: [u8]) -> u64 {
  require @end_bit() <= 8 * block.size
  claim @stores(block, result)
  claim result == @number_in(block)

  var value = u64(0)
  for place in 0..@width {
    invariant value == number_at(block, @first_bit, place) and value < 1 << place

    if read_bit(block, @first_bit + place) { value = with_bit(value, place) }
  }

  value
}

pub fn Field.store(self, edit block: [u8], value: u64) {
  require @end_bit() <= 8 * block.size, value <= @max_value()
  claim @stores(block, value)
  claim every bit in 0..8 * block.size {
    @covers(bit) or bit_at(block, bit) == bit_at(old block, bit)
  }

  claim every offset, byte in block {
    (@first_bit < 8 * offset + 8 and 8 * offset < @first_bit + @width)
      or byte == (old block)[offset]
  }

  claim block == @written(old block, value)

  for place in 0..@width {
    invariant every done in 0..place { bit_at(block, @first_bit + done) == has_bit(value, done) }

    put_bit(edit block, @first_bit + place, (value >> place) & 1 == 1)
  }
}

// Returns the bits of the block that storing this value would change.
pub fn Field.changed_bits(self, block: [u8], value: u64) -> List<Int> {
  require @end_bit() <= 8 * block.size
  claim every bit: Int {
    result.has(bit) == (@covers(bit) and bit_at(block, bit) != has_bit(value, bit - @first_bit))
  }

  var bits = List<Int>()
  for place in 0..@width {
    bit = @first_bit + place
    if read_bit(block, bit) != ((value >> place) & 1 == 1) { bits.push(bit) }
  }

  bits
}

pub fn Field.is_same_in(self, first: [u8], second: [u8]) -> Bool {
  require @end_bit() <= 8 * first.size, first.size == second.size
  claim result == every bit in @first_bit..@end_bit() { bit_at(first, bit) == bit_at(second, bit) }

  for bit in @first_bit..@end_bit() {
    if read_bit(first, bit) != read_bit(second, bit) { return false }
  }

  true
}

fn read_bit(block: [u8], bit: Size) -> Bool { (block[bit / 8] >> (bit % 8)) & 1 == 1 }

fn with_bit(value: u64, place: Int) -> u64 {
  require 0 <= place < max_width
  claim if value < 1 << place { result == value + (1 << place) }
  claim every other in 0..64 {
    has_bit(result, other) == (other == place or has_bit(value, other))
  }

  value | (u64(1) << place)
}

fn put_bit(edit block: [u8], bit: Size, is_set: Bool) {
  require bit < 8 * block.size
  claim block == with_bit_at(old block, bit, is_set)
  claim every other in 0..8 * block.size {
    bit_at(block, other) == if other == bit { is_set } else { bit_at(old block, other) }
  }

  mask = u8(1) << (bit % 8)
  block[bit / 8] = if is_set { block[bit / 8] | mask } else { block[bit / 8] & ~mask }
}

pub spec fn Field.covers(self, bit: Int) -> Bool { @first_bit <= bit < @first_bit + @width }

// Whether the field's bits in this block spell the value.
pub spec fn Field.stores(self, block: [u8], value: u64) -> Bool {
  every place in 0..max_width {
    has_bit(value, place) == (place < @width and bit_at(block, @first_bit + place))
  }
}

pub spec fn Field.number_in(self, block: [u8]) -> Int { number_at(block, @first_bit, @width) }

// Each bit is worth twice as much as the one before it.
spec fn number_at(block: [u8], first_bit: Int, width: Int) -> Int {
  if width <= 0 { return 0 }
  top = width - 1
  number_at(block, first_bit, top) + if bit_at(block, first_bit + top) { 1 << top } else { 0 }
}

// The block that `store` leaves. Its other claims say what's in it.
pub spec fn Field.written(self, block: [u8], value: u64) -> [u8] {
  with_number(block, @first_bit, @width, value)
}

spec fn with_number(block: [u8], first_bit: Int, width: Int, value: u64) -> [u8] {
  claim result.size == block.size

  if width <= 0 { return block }
  top = width - 1
  with_bit_at(with_number(block, first_bit, top, value), first_bit + top, has_bit(value, top))
}

spec fn with_bit_at(block: [u8], bit: Int, is_set: Bool) -> [u8] {
  if not 0 <= bit < 8 * block.size { return block }
  mask = u8(1) << (bit % 8)
  block.with_item_at(bit / 8, if is_set { block[bit / 8] | mask } else { block[bit / 8] & ~mask })
}

pub spec fn bit_at(block: [u8], bit: Int) -> Bool {
  0 <= bit < 8 * block.size and (block[bit / 8] >> (bit % 8)) & 1 == 1
}

spec fn has_bit(value: u64, place: Int) -> Bool { 0 <= place < 64 and (value >> place) & 1 == 1 }
