part of parens

proof fn unpacks_by_bytes(bytes: [u8], index: Int, count: Int) {
  require 0 <= index < bytes.size, 0 <= count <= 8
  claim unpacked(bytes, 8 * index + count)
    == unpacked(bytes, 8 * index) + unpacked([bytes[index]], count)
}

proof fn sets_one_bit(before: [u8], after: [u8], position: Int) {
  require 0 <= position < 8 * before.size
  require after == before.with_item_at(position / 8, before[position / 8] | u8(1 << (position % 8)))
  claim every at in 0..8 * before.size {
    bit_at(after, at) == if at == position { 1 } else { bit_at(before, at) }
  }
}

proof fn high_bits_are_clear(bits: u64, bit: Int) {
  require bits < 1 << bits_per_copy, bits_per_copy <= bit < 64
  claim not has_bit(bits, bit)
}

proof fn merged_bit(byte: u8, bits: u64, shift: Int, bit: Int) {
  require bits < 1 << bits_per_copy, 0 <= shift < 8, 0 <= bit < 64
  claim has_bit(u64(byte) | u64(bits << shift), bit)
    == ((bit < 8 and Int(byte >> bit) % 2 == 1) or has_bit(bits, bit - shift))
}
