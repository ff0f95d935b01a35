// Runs of parentheses, packed eight to a byte. The first is the lowest bit, and a 1 opens a node.
import cursor
import ../rope/contents { Run, Tally, count_size, read_count, write_count }
import ./summary { Paren, Search, Summary, summaries_join }

// The last byte is padded with zeros.
pub type Parens { bytes: List<u8> = [], pub readonly size: Size = 0 }

pub fn Parens.new() -> Parens { Parens {} }

fn paren_in(byte: u8, bit: Int) -> Paren {
  if (byte >> bit) & 1 == 1 { :open } else { :close }
}

pub fn Parens.at(self, position: Size) -> Paren {
  require position < @size

  paren_in(@bytes[position / 8], position % 8)
}

pub fn Parens.push(edit self, paren: Paren) {
  if @size % 8 == 0 { @bytes.push(0) }
  if paren is :open { @bytes[@size / 8] |= u8(1 << (@size % 8)) }
  @size += 1
}

// The most bits that fit in a word at any offset within a byte.
const bits_per_copy = 56

fn Parens.append_range(edit self, source: Parens, from: Size, to: Size) {
  require from <= to <= source.size

  // The spare word lets the last bits be stored like the others.
  needed = (@size + to - from).ceil_div(8)
  @bytes.grow_to(needed + 8, 0)
  for start in from..to by bits_per_copy {
    count = min(bits_per_copy, to - start)
    word = source.bytes[start / 8..].load_le64_padded() >> (start % 8)
    bits = word & ((u64(1) << count) - 1)
    @bytes.store_le64(@size / 8, u64(@bytes[@size / 8]) | (bits << (@size % 8)))
    @size += count
  }

  @bytes.truncate(needed)
}

// The parentheses that these bits stand for.
spec fn unpacked(bytes: [u8], size: Int) -> [Paren] {
  claim result.size == max(size, 0)

  range_list(0, size).map(at => {
    if ((bytes.get(at / 8) else 0) >> (at % 8)) & 1 == 1 { Paren.open } else { Paren.close }
  })
}

type ByteTable { summaries: List<Summary> }
  claim @summaries.size == 256
    and every byte in 0..256 { @summaries[byte].describes(unpacked([u8(byte)], 8)) }

fn ByteTable.new() -> ByteTable {
  var summaries = List<Summary>()
  for byte in 0..256 { summaries.push(summarize_bits(u8(byte), 8)) }
  ByteTable { summaries }
}

inline fn ByteTable.summary(self, byte: u8) -> Summary {
  claim result.describes(unpacked([byte], 8))

  @summaries[byte]
}

const byte_table = ByteTable()

fn summarize_bits(byte: u8, count: Size) -> Summary {
  require count <= 8
  claim result.describes(unpacked([byte], count))

  var total = Summary {}
  for bit in 0..count {
    paren = paren_in(byte, bit)
    prove unpacked([byte], bit + 1) == unpacked([byte], bit) + [paren]
    spec before = total
    total = total.then(paren.summary())
    proof summaries_join(before, unpacked([byte], bit), paren.summary(), [paren])
  }

  total
}

proof fn unpacks_by_bytes(bytes: [u8], index: Int, count: Int) {
  require 0 <= index < bytes.size, 0 <= count <= 8
  claim unpacked(bytes, 8 * index + count)
    == unpacked(bytes, 8 * index) + unpacked([bytes[index]], count)
}

fn Parens.summarize(self) -> Summary {
  require @size < 1 << (8 * count_size)  // A stored summary's counts hold no more.
  claim result.describes(unpacked(@bytes, @size))

  var total = Summary {}
  for index in 0..@size / 8 {
    // The total is true of the bytes so far, and joining the next one's summary keeps it so.
    invariant total.describes(unpacked(@bytes, 8 * index))

    next = byte_table.summary(@bytes[index])
    spec before = total
    total = total.then(next)
    proof unpacks_by_bytes(@bytes, index, 8)
    proof summaries_join(before, unpacked(@bytes, 8 * index), next, unpacked([@bytes[index]], 8))
  }

  if @size % 8 == 0 { return total }
  total.then(summarize_bits(@bytes[@size / 8], @size % 8))
}

// Carries the search on from `start`, until it's done or this run ends.
pub fn Parens.scan(self, start: Size, edit search: Search) {
  require start <= @size

  if search.goal.is_leftward() {
    @scan_left(start, edit search)
  } else {
    @scan_right(start, edit search)
  }
}

fn Parens.scan_right(self, start: Size, edit search: Search) {
  var at = start
  while at < @size and not search.is_done() {
    while at % 8 == 0 and at + 8 < @size and search.skip(byte_table.summary(@bytes[at / 8])) {
      at += 8
    }

    search.step(@at(at))
    at += 1
  }
}

fn Parens.scan_left(self, start: Size, edit search: Search) {
  var at = start
  while at > 0 and not search.is_done() {
    while at % 8 == 0 and at > 8 and search.skip(byte_table.summary(@bytes[at / 8 - 1])) { at -= 8 }
    at -= 1
    search.step(@at(at))
  }
}

pub Parens is Run {
  Total = Summary

  fn empty() -> Parens { Parens {} }

  fn total(self) -> Summary { @summarize() }

  fn append(edit self, next: Parens) { @append_range(next, 0, next.size) }

  fn split_off(edit self, items: Size) -> Parens {
    rest = @slice(items, @size)
    self = @slice(0, items)
    rest
  }

  fn units(self) -> Size { @size }

  fn units_per_page(page_size: Size) -> Size { 8 * (page_size - count_size) }

  fn slice(self, from_unit: Size, to_unit: Size) -> Parens {
    var part = Parens {}
    part.append_range(self, from_unit, to_unit)
    part
  }

  fn encode(self) -> List<u8> {
    var page = List<u8>()
    write_count(@size, edit page)
    page.extend(@bytes)
    page
  }

  fn decode(edit page: cursor.Cursor) -> Parens {
    size = read_count(edit page)
    Parens { bytes: page.bytes(size.ceil_div(8)), size }
  }
}
