// Runs of names, one for each closing parenthesis.
//
// A run is the names' UTF-8 bytes, with end marks between them. A name has no control characters,
// so the bytes below 32 are free to be the marks, and the byte k ends 2^k names. All but the first
// of those are empty, so a million unnamed nodes in a row take seven bytes.
import cursor
import ./rope/contents { Run, Tally, count_size, read_count, write_count }

// An unnamed node has the empty name.
pub type Name = Text where is_name(it), "can't have control characters"

pub fn is_name(text: Str) -> Bool { text.chars.all(char => Int(char) is not 0..=31 | 127..=159) }

const largest_mark: u8 = 31
const marks = ascii_set_where(byte => byte <= largest_mark)

fn names_ended_by(byte: u8) -> Size {
  if byte <= largest_mark { 1 << Int(byte) } else { 0 }
}

// A run that was read from one page may begin or end partway through a name.
pub type Names { bytes: List<u8> = [] }

pub fn Names.new() -> Names { Names {} }

pub fn Names.push(edit self, name: Str) {
  require is_name(name)

  @bytes.extend(name)
  @push_mark(0)
}

// Equal marks merge, as the carries of a binary counter do.
fn Names.push_mark(edit self, mark: u8) {
  var merged = mark
  while merged < largest_mark and @bytes.last() == merged {
    _ = @bytes.pop()
    merged += 1
  }

  @bytes.push(merged)
}

// Ends `count` more names, and rewrites the marks at the run's end in as few bytes as possible.
fn Names.end_names(edit self, count: Size) {
  var left = count
  while @bytes.last() is some(mark) and mark <= largest_mark {
    left += names_ended_by(mark)
    _ = @bytes.pop()
  }

  while left > 0 {
    mark = u8(min(u64(left).bit_width() - 1, Int(largest_mark)))
    @bytes.push(mark)
    left -= names_ended_by(mark)
  }
}

pub data NameCount { names: Size }

pub NameCount is Tally {
  encoded_size = count_size

  fn zero() -> NameCount { NameCount { names: 0 } }
  fn followed_by(self, next: NameCount) -> NameCount { NameCount { names: @names + next.names } }
  fn items(self) -> Size { @names }
  fn write(self, edit page: List<u8>) { write_count(@names, edit page) }
  fn read(edit page: cursor.Cursor) -> NameCount { NameCount { names: read_count(edit page) } }
}

pub Names is Run {
  Total = NameCount

  fn empty() -> Names { Names {} }

  fn total(self) -> NameCount {
    NameCount { names: @bytes.sum(byte => names_ended_by(byte)) }
  }

  fn append(edit self, next: Names) {
    first_letter = next.bytes.skip(0, marks)
    @end_names(next.bytes[..first_letter].sum(mark => names_ended_by(mark)))
    @bytes.extend(next.bytes[first_letter..])
  }

  fn split_off(edit self, items: Size) -> Names {
    var at = 0, ended = 0
    while ended < items {
      ended += names_ended_by(@bytes[at])
      at += 1
    }

    // The last mark that was counted may end names on both sides of the cut.
    var rest = Names {}
    rest.end_names(ended - items)
    rest.append(Names { bytes: @bytes.split_off(at) })
    if @bytes.pop() is some(mark) { @end_names(names_ended_by(mark) - (ended - items)) }
    rest
  }

  fn units(self) -> Size { @bytes.size }

  fn units_per_page(page_size: Size) -> Size { page_size - count_size }

  fn slice(self, from_unit: Size, to_unit: Size) -> Names {
    Names { bytes: @bytes[from_unit..to_unit] }
  }

  fn encode(self) -> List<u8> {
    var page = List<u8>()
    write_count(@bytes.size, edit page)
    page.extend(@bytes)
    page
  }

  fn decode(edit page: cursor.Cursor) -> Names {
    size = read_count(edit page)
    Names { bytes: page.bytes(size) }
  }
}

// Turns consecutive runs back into whole names.
pub type Unpacker { bytes: List<u8> = [], at: Size = 0, unnamed_ahead: Size = 0 }

pub fn Unpacker.new() -> Unpacker { Unpacker {} }

// Adds the next name to `name`. If the run ends first, it returns false, and should be called again
// after `refill`.
pub fn Unpacker.read_into(edit self, edit name: List<u8>) -> Bool {
  if @unnamed_ahead > 0 {
    @unnamed_ahead -= 1
    return true
  }

  end = @at + @bytes[@at..].find_in_or_end(marks)
  name.extend(@bytes[@at..end])
  @at = end
  mark = @bytes.get(end) else return false
  @unnamed_ahead = names_ended_by(mark) - 1
  @at += 1
  true
}

pub fn Unpacker.refill(edit self, take next: Names) {
  @bytes = take next.bytes
  @at = 0
}
