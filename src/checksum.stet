// The sum that the firmware tests at boot.
import ./field { Field }
import ./rules

// `field` is one or two whole bytes, which hold the sum of the bytes from `first` to `last`.
pub data Checksum { name: Text, field: Field, first: Size, last: Size }
  where field.first_bit % 8 == 0 and (field.width == 8 or field.width == 16) and first <= last

pub fn Checksum.right_value(self, block: [u8]) -> u64 {
  require @last < block.size
  claim result == rules.right_sum(self, block)

  var total = 0
  for offset in @first..@last + 1 {
    is_own = @field.first_bit <= 8 * offset < @field.end_bit()
    if not is_own { total += block[offset] }
  }

  u64(total % if @field.width == 8 { 256 } else { 65536 })
}
