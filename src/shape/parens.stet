// Runs of parentheses, packed eight to a byte. The first is the lowest bit, and a 1 opens a node.
part parens_proofs

import cursor
import cursor/low_bits { bit_at }
import ../rope/contents { Run, Tally, count_size, read_count, write_count }
import ./summary { Paren, Search, Summary, summaries_join }

pub type Parens { bytes: List<u8> = [], pub readonly size: Size = 0 }
  claim @bytes.size == (@size + 7) / 8
  claim is_zero_from(@bytes, @size)  // The last byte is padded with zeros.

spec fn is_zero_from(bytes: [u8], start: Int) -> Bool {
  every at in start..8 * bytes.size { bit_at(bytes, at) == 0 }
}

// The parentheses that these bits stand for.
spec fn unpacked(bytes: [u8], size: Int) -> [Paren] {
  claim result.size == max(size, 0)

  range_list(0, size).map(at => if bit_at(bytes, at) == 1 { Paren.open } else { Paren.close })
}

pub spec fn Parens.listed(self) -> [Paren] {
  opaque

  claim result.size == @size

  unpacked(@bytes, @size)
}

pub fn Parens.new() -> Parens {
  claim result.listed() == []

  Parens {}
}

fn paren_in(byte: u8, bit: Int) -> Paren {
  if (byte >> bit) & 1 == 1 { :open } else { :close }
}

pub fn Parens.at(self, position: Size) -> Paren {
  require position < @size
  claim result == @listed()[position]

  paren_in(@bytes[position / 8], position % 8)
}

pub fn Parens.push(edit self, paren: Paren) {
  claim @listed() == (old self).listed() + [paren]

  if @size % 8 == 0 { @bytes.push(0) }
  spec before = @bytes
  if paren is :open {
    @bytes[@size / 8] |= u8(1 << (@size % 8))
    proof sets_one_bit(before, @bytes, @size)
  }

  @size += 1
}

// The most bits that fit in a word at any offset within a byte.
const bits_per_copy = 56

fn Parens.append_range(edit self, source: Parens, from: Size, to: Size) {
  require from <= to <= source.size
  claim @listed() == (old self).listed() + source.listed()[from..to]

  // The spare word lets the last bits be stored like the others.
  needed = (@size + to - from).ceil_div(8)
  @bytes.grow_to(needed + 8, 0)
  var start = from
  while start < to {
    invariant from <= start <= to and @size == old @size + start - from
    invariant every at in 0..old @size { bit_at(@bytes, at) == bit_at(old @bytes, at) }
    invariant every at in old @size..@size {
      bit_at(@bytes, at) == bit_at(source.bytes, at - old @size + from)
    }

    count = min(bits_per_copy, to - start)
    store_bits(edit @bytes, @size, load_bits(source.bytes, start, count))
    @size += count
    start += count
  }

  spec padded = @bytes
  @bytes.truncate(needed)
  prove every at in 0..8 * needed { bit_at(@bytes, at) == bit_at(padded, at) }
}

inline fn load_bits(bytes: [u8], start: Size, count: Size) -> u64 {
  require count <= bits_per_copy, start / 8 <= bytes.size
  claim every bit in 0..64 {
    has_bit(result, bit) == (bit < count and bit_at(bytes, start + bit) == 1)
  }

  claim result < 1 << bits_per_copy

  word = bytes[start / 8..].load_le64_padded()
  proof low_bits.padded_load_matches(word, bytes, start / 8)
  (word >> (start % 8)) & ((u64(1) << count) - 1)
}

inline fn store_bits(edit bytes: [u8], start: Size, bits: u64) {
  require start / 8 + 8 <= bytes.size
  proved require is_zero_from(bytes, start), bits < 1 << bits_per_copy
  claim every at in 0..8 * bytes.size {
    bit_at(bytes, at)
      == if at < start { bit_at(old bytes, at) } else { Int(has_bit(bits, at - start)) }
  }

  spec before = bytes
  word = u64(bytes[start / 8]) | (bits << (start % 8))
  bytes.store_le64(start / 8, word)
  proof low_bits.stored_word_matches(word, bytes, start / 8)
  prove every at in 0..8 * bytes.size {
    bit_at(bytes, at)
      == if at < start { bit_at(before, at) } else { Int(has_bit(bits, at - start)) }
  } by {
    if at / 8 < start / 8 or at / 8 >= start / 8 + 8 {
      if at >= start and at - start < 64 { high_bits_are_clear(bits, at - start) }
    } else {
      merged_bit(before[start / 8], bits, start % 8, at - 8 * (start / 8))
    }
  }
}

type ByteTable { summaries: List<Summary> }
  claim @summaries.size == 256
    and every byte in 0..256 { @summaries[byte].describes(unpacked([u8(byte)], 8)) }

fn ByteTable.new() -> ByteTable {
  var summaries = List<Summary>()
  for byte in 0..256 { summaries.push(summarize_bits(u8(byte), 8)) }
  ByteTable { summaries }
}

inline fn ByteTable.summary(self, byte: u8) -> Summary {
  claim result.describes(unpacked([byte], 8))

  @summaries[byte]
}

const byte_table = ByteTable()

fn summarize_bits(byte: u8, count: Size) -> Summary {
  require count <= 8
  claim result.describes(unpacked([byte], count))

  var total = Summary {}
  for bit in 0..count {
    paren = paren_in(byte, bit)
    prove unpacked([byte], bit + 1) == unpacked([byte], bit) + [paren]
    spec before = total
    total = total.then(paren.summary())
    proof summaries_join(before, unpacked([byte], bit), paren.summary(), [paren], total)
  }

  total
}

fn Parens.summarize(self) -> Summary {
  require @size < 1 << (8 * count_size)  // A stored summary's counts hold no more.
  claim result.describes(@listed())

  var total = Summary {}
  for index in 0..@size / 8 {
    // The total is true of the bytes so far, and joining the next one's summary keeps it so.
    invariant total.describes(unpacked(@bytes, 8 * index))

    next = byte_table.summary(@bytes[index])
    total = total.then(next)
    proof unpacks_by_bytes(@bytes, index, 8)
  }

  if @size % 8 == 0 { return total }
  spec whole_bytes = unpacked(@bytes, 8 * (@size / 8))
  last = summarize_bits(@bytes[@size / 8], @size % 8)
  both = total.then(last)
  proof summaries_join(total, whole_bytes, last, unpacked([@bytes[@size / 8]], @size % 8), both)
  both
}

// Carries the search on from `start`, until it's done or this run ends.
pub fn Parens.scan(self, start: Size, edit search: Search) {
  require start <= @size
  spec ahead = if (old search).goal is :rise(_) { @listed()[..start] } else { @listed()[start..] }
  claim search.resumes(old search)
  claim if (old search).faces(ahead) { search.has_crossed(old search, ahead.size) }

  if search.goal.is_leftward() {
    @scan_left(start, edit search)
  } else {
    @scan_right(start, edit search)
  }
}

inline fn Parens.byte_summary(self, start: Size) -> Summary {
  proved require start % 8 == 0, start + 8 <= @size
  claim result.describes(@listed()[start..start + 8])

  prove @listed()[start..start + 8] == unpacked([@bytes[start / 8]], 8)
  byte_table.summary(@bytes[start / 8])
}

fn Parens.scan_right(self, start: Size, edit search: Search) {
  proved require start <= @size, search.goal is not :rise(_)
  spec is_facing = (old search).faces(@listed()[start..])
  claim search.resumes(old search)
  claim if is_facing { search.has_crossed(old search, @size - start) }

  var at = start
  while at < @size and not search.is_done() {
    invariant start <= at <= @size and search.resumes(old search)
    invariant if is_facing {
      search.is_on_track() and search.distance() == (old search).distance() + at - start
    }

    while at % 8 == 0 and at + 8 < @size and search.skip(@byte_summary(at)) {
      invariant if is_facing {
        search.faces(@listed()[at..])
          and not search.has_arrived()
          and search.distance() == (old search).distance() + at - start
      }

      at += 8
    }

    search.step(@at(at))
    at += 1
  }
}

fn Parens.scan_left(self, start: Size, edit search: Search) {
  proved require start <= @size, search.goal is :rise(_)
  spec is_facing = (old search).faces(@listed()[..start])
  claim search.resumes(old search)
  claim if is_facing { search.has_crossed(old search, start) }

  var at = start
  while at > 0 and not search.is_done() {
    invariant 0 <= at <= start and search.resumes(old search)
    invariant if is_facing {
      search.is_on_track() and search.distance() == (old search).distance() + start - at
    }

    while at % 8 == 0 and at > 8 and search.skip(@byte_summary(at - 8)) {
      invariant 0 < at <= start and search.resumes(old search)
      invariant if is_facing {
        search.faces(@listed()[..at])
          and not search.has_arrived()
          and search.distance() == (old search).distance() + start - at
      }

      at -= 8
    }

    at -= 1
    search.step(@at(at))
  }
}

pub Parens is Run {
  Total = Summary

  spec fn symbols(self) -> [Paren] { @listed() }
  spec fn symbols_before(self, unit: Int) -> [Paren] { @listed()[..min(max(unit, 0), @size)] }

  fn empty() -> Parens { Parens {} }

  fn total(self) -> Summary { @summarize() }

  fn append(edit self, next: Parens) { @append_range(next, 0, next.size) }

  fn split_off(edit self, items: Size) -> Parens {
    rest = @slice(items, @size)
    self = @slice(0, items)
    rest
  }

  fn units(self) -> Size { @size }

  fn units_per_page(page_size: Size) -> Size { 8 * (page_size - count_size) }

  fn slice(self, from_unit: Size, to_unit: Size) -> Parens {
    var part = Parens {}
    part.append_range(self, from_unit, to_unit)
    part
  }

  fn encode(self) -> List<u8> {
    var page = List<u8>()
    write_count(@size, edit page)
    page.extend(@bytes)
    page
  }

  fn decode(edit page: cursor.Cursor) -> Parens {
    size = read_count(edit page)
    var bytes = copy page.bytes(size.ceil_div(8))

    // Appending relies on the padding being zeros, whatever the page has there.
    if size % 8 > 0 { bytes[size / 8] &= u8((1 << (size % 8)) - 1) }

    Parens { bytes, size }
  }
}
