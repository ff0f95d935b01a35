// Runs of names, one for each closing parenthesis.
//
// A run is the names' UTF-8 bytes, with end marks between them. A name has no control characters,
// so the bytes below 32 are free to be the marks, and the byte k ends 2^k names. All but the first
// of those are empty, so a million unnamed nodes in a row take seven bytes.
part names_proofs

import cursor
import ./rope/contents { Run, Tally, count_size, item_count, read_count, write_count }

// An unnamed node has the empty name.
pub type Name = Text where is_name(it), "can't have control characters"

pub fn is_name(text: Str) -> Bool { text.chars.all(char => Int(char) is not 0..=31 | 127..=159) }

const largest_mark: u8 = 31
const marks = ascii_set_where(byte => byte <= largest_mark)

fn names_ended_by(byte: u8) -> Size {
  if byte <= largest_mark { 1 << Int(byte) } else { 0 }
}

// What a run's bytes stand for: each name's own bytes, and then a zero.
spec fn spelled(bytes: [u8]) -> [u8] { bytes.flat_map(byte => spelled_byte(byte)) }

spec fn spelled_byte(byte: u8) -> List<u8> {
  if byte < 32 { ends(1 << Int(byte)) } else { [byte] }
}

spec fn ends(count: Int) -> List<u8> { repeated_byte(0, count) }

// A run that was read from one page may begin or end partway through a name.
pub type Names { bytes: List<u8> = [] }

pub spec fn Names.spelling(self) -> [u8] { spelled(@bytes) }

pub fn Names.new() -> Names {
  claim result.spelling() == []

  Names {}
}

pub fn Names.push(edit self, name: Str) {
  require is_name(name)
  claim @spelling() == (old self).spelling() + name.bytes + [0]

  proof names_have_no_marks(name)
  @bytes.extend(name)
  @push_mark(0)
}

// Equal marks merge, as the carries of a binary counter do.
fn Names.push_mark(edit self, mark: u8) {
  proved require mark <= largest_mark
  claim @spelling() == (old self).spelling() + ends(1 << Int(mark))

  var merged = mark
  while merged < largest_mark and @bytes.last() == merged {
    invariant @spelling() + ends(1 << Int(merged)) == (old self).spelling() + ends(1 << Int(mark))

    _ = @bytes.pop()
    merged += 1
  }

  @bytes.push(merged)
}

// Ends `count` more names, and rewrites the marks at the run's end in as few bytes as possible.
fn Names.end_names(edit self, count: Size) {
  claim @spelling() == (old self).spelling() + ends(count)

  var left = count
  while @bytes.last() is some(mark) and mark <= largest_mark {
    invariant @spelling() + ends(left) == (old self).spelling() + ends(count)

    left += names_ended_by(mark)
    _ = @bytes.pop()
  }

  while left > 0 {
    invariant @spelling() + ends(left) == (old self).spelling() + ends(count)

    mark = u8(min(u64(left).bit_width() - 1, Int(largest_mark)))
    @bytes.push(mark)
    left -= names_ended_by(mark)
  }
}

pub data NameCount { names: Size }

pub NameCount is Tally {
  Symbol = u8
  encoded_size = count_size

  spec fn ends_item(symbol: u8) -> Bool { symbol == 0 }
  spec fn is_true_of(self, run: [u8]) -> Bool { @names == item_count<NameCount>(run) }

  fn zero() -> NameCount { NameCount { names: 0 } }
  fn followed_by(self, next: NameCount) -> NameCount { NameCount { names: @names + next.names } }
  fn items(self) -> Size { @names }
  fn write(self, edit page: List<u8>) { write_count(@names, edit page) }
  fn read(edit page: cursor.Cursor) -> NameCount { NameCount { names: read_count(edit page) } }
}

pub Names is Run {
  Total = NameCount

  spec fn symbols(self) -> [u8] { @spelling() }

  spec fn symbols_before(self, unit: Int) -> [u8] {
    spelled(@bytes[..min(max(unit, 0), @bytes.size)])
  }

  fn empty() -> Names { Names {} }

  fn total(self) -> NameCount {
    proof marks_count_names(@bytes)
    NameCount { names: @bytes.sum(byte => names_ended_by(byte)) }
  }

  fn append(edit self, next: Names) {
    first_letter = next.bytes.skip(0, marks)
    proof marks_spell_ends(next.bytes[..first_letter])
    @end_names(next.bytes[..first_letter].sum(mark => names_ended_by(mark)))
    @bytes.extend(next.bytes[first_letter..])
  }

  fn split_off(edit self, items: Size) -> Names {
    var at = 0, ended = 0
    while ended < items {
      invariant 0 <= at <= @bytes.size and ended == @bytes[..at].sum(byte => names_ended_by(byte))
      invariant if at > 0 { ended - names_ended_by(@bytes[at - 1]) < items }

      ended += names_ended_by(@bytes[at])
      at += 1
    }

    proof spellings_split(@bytes, at)
    proof marks_count_names(@bytes[..at])
    spec counted = spelled(@bytes[..at])

    // The last mark that was counted may end names on both sides of the cut.
    var rest = Names {}
    rest.end_names(ended - items)
    rest.append(Names { bytes: @bytes.split_off(at) })
    if @bytes.pop() is some(mark) {
      prove counted == @spelling() + ends(1 << Int(mark))
      @end_names(names_ended_by(mark) - (ended - items))
      proof ends_join(names_ended_by(mark) - (ended - items), ended - items)
    }

    prove @spelling() + ends(ended - items) == counted
    proof ends_count_names(ended - items)
    rest
  }

  fn units(self) -> Size { @bytes.size }

  fn units_per_page(page_size: Size) -> Size { page_size - count_size }

  fn slice(self, from_unit: Size, to_unit: Size) -> Names {
    Names { bytes: @bytes[from_unit..to_unit] }
  }

  fn encode(self) -> List<u8> {
    var page = List<u8>()
    write_count(@bytes.size, edit page)
    page.extend(@bytes)
    page
  }

  fn decode(edit page: cursor.Cursor) -> Names {
    size = read_count(edit page)
    Names { bytes: page.bytes(size) }
  }
}

// Turns consecutive runs back into whole names.
pub type Unpacker { bytes: List<u8> = [], at: Size = 0, unnamed_ahead: Size = 0 }

// The spelling of all that it has yet to give.
pub spec fn Unpacker.rest(self) -> [u8] {
  ends(@unnamed_ahead) + spelled(@bytes[min(@at, @bytes.size)..])
}

pub fn Unpacker.new() -> Unpacker {
  claim result.rest() == []

  Unpacker {}
}

// Adds the next name to `name`. If the run ends first, it returns false, and should be called again
// after `refill`.
pub fn Unpacker.read_into(edit self, edit name: List<u8>) -> Bool {
  claim if result {
    name + [0] + @rest() == old name + (old self).rest()
  } else {
    name == old name + (old self).rest() and @rest() == []
  }

  claim name.has(0) == (old name).has(0)

  if @unnamed_ahead > 0 {
    @unnamed_ahead -= 1
    return true
  }

  end = @at + @bytes[@at..].find_in_or_end(marks)
  proof {
    letters_spell_themselves(@bytes[@at..end])
    spellings_split(@bytes[@at..], end - @at)
  }

  name.extend(@bytes[@at..end])
  @at = end
  mark = @bytes.get(end) else return false
  @unnamed_ahead = names_ended_by(mark) - 1
  proof ends_join(1, @unnamed_ahead)
  @at += 1
  true
}

pub fn Unpacker.refill(edit self, take next: Names) {
  claim if (old self).rest() == [] { @rest() == next.spelling() }

  @bytes = take next.bytes
  @at = 0
}
