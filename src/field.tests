test "whole bytes are little-endian" {
  var block: List<u8> = [0xaa, 0x34, 0x12, 0xbb]
  field = Field { first_bit: 8, width: 16 }
  expect field.load(block) == 0x1234
  field.store(edit block, 0xbeef)
  expect block == [0xaa, 0xef, 0xbe, 0xbb]
}

test "a field can cross a byte's edge" {
  var block: List<u8> = [0xff, 0xff]
  Field { first_bit: 6, width: 4 }.store(edit block, 0b0110)
  expect block == [0b1011_1111, 0b1111_1101]
}

test "the widest field can span nine bytes" (value: u64) {
  var block = List.filled(9, u8(0xff))
  field = Field { first_bit: 3, width: 64 }
  field.store(edit block, value)
  expect field.load(block) == value
  expect block[0] & 0b111 == 0b111 and block[8] >> 3 == 0b11111
}

test "neighbors don't overlap" {
  field = Field { first_bit: 8, width: 8 }
  expect not field.overlaps(Field { first_bit: 0, width: 8 })
  expect not field.overlaps(Field { first_bit: 16, width: 1 })
  expect field.overlaps(Field { first_bit: 15, width: 2 })
}

test "a mask has just the bits that two fields share" {
  field = Field { first_bit: 8, width: 8 }
  expect field.shared_mask(Field { first_bit: 14, width: 8 }) == 0b1100_0000
  expect field.shared_mask(Field { first_bit: 0, width: 64 }) == 0xff
  expect field.shared_mask(Field { first_bit: 16, width: 1 }) == 0
}
