// A journal's format: its pages, then an Index, and then a trailer with that index's size and
// checksum.
part of page_file

data Index {
  old_file_size: Size,
  page_size: u16,
  numbers: List<PageNumber>,  // In the order that the journal has them.
  checksums: List<u32> = [],  // In the same order. A journal from an earlier version has none.

  // How the page file began before the change. An earlier version left this out too.
  old_first_page: List<u8> = [],
}

Index is Bytes { is_saved = true }

const trailer_size = 12

type Journal {
  file: io.File,
  index: Index,
  slots: Map<PageNumber, Size> = Map(),  // Where `index.numbers` has each page.
}

fn Journal.load(take file: io.File) -> Journal {
  index = read_index(file) else fail Damaged { problem: "its journal can't be read" }
  var slots = Map<PageNumber, Size>()
  for slot, number in index.numbers { slots[number] = slot }
  Journal { file, index, slots }
}

fn read_index(file: io.File) -> Index? {
  end = try Size.of(file.size() - trailer_size)
  trailer = try file.read_exact(end, trailer_size)
  size = try Size.of(trailer.load_le64(0))
  encoded = try file.read_exact(try Size.of(end - size), size)
  if crc.crc32c(0, encoded) != trailer.load_le32(8) { return none }
  bytes.try_decode<Index>(encoded)
}

// This ends the journal, so it comes after the last page.
fn Journal.write_index(self) {
  encoded = bytes.encode(@index)
  ending = concat([encoded, u64(encoded.size).le_bytes(), crc.crc32c(0, encoded).le_bytes()])
  @file.write_at(@index.numbers.size * @index.page_size, ending)
}

fn Journal.has(self, number: PageNumber) -> Bool { @slots.has(number) }

// Returns the start of a page, or none if it isn't there.
fn Journal.read(self, number: PageNumber, size: Size) -> List<u8>? {
  slot = try @slots.get(number)
  @file.read_exact(slot * @index.page_size, size)
}

// A page that's written again keeps its slot.
fn Journal.write(edit self, number: PageNumber, page: [u8]) {
  if not @has(number) {
    @slots[number] = @index.numbers.size
    @index.numbers.push(number)
    @index.checksums.push(0)
  }

  slot = @slots[number]
  @file.write_at(slot * @index.page_size, page)
  @index.checksums[slot] = crc.crc32c(0, page)
}

// The pages that it's about to replace may be the only good ones left.
fn Journal.verify_pages(self) {
  for slot, checksum in @index.checksums {
    page = @file.read_exact(slot * @index.page_size, @index.page_size)
    if page.map(contents => crc.crc32c(0, contents)) != checksum {
      fail Damaged { problem: "a page in its journal has the wrong checksum" }
    }
  }
}

// Whether these are the pages that it was written for, with any amount of it copied in.
fn Journal.is_for(self, pages: io.File) -> Bool {
  var new_file_size: Int = @index.old_file_size
  for number in @index.numbers {
    new_file_size = max(new_file_size, (Int(number) + 1) * @index.page_size)
  }

  if not (@index.old_file_size <= pages.size() <= new_file_size) { return false }
  if @index.old_first_page.is_empty() { return true }

  stored = pages.read_exact(0, first_page.size) else return false
  if not @has(0) { return stored == @index.old_first_page }
  written = @read(0, first_page.size) else return false
  first_page.may_be_between(stored, @index.old_first_page, written)
}
