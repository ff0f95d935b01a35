// Hands out pages, takes them back, and checks each one that's read.
//
// A page's checksum is kept in the reference to it, so a stale or misplaced page is caught as well
// as a garbled one. Page 0 holds the header, which has its own.
import bytes { Bytes }
import crc
import cursor
import io
import lru
import ./failures { Damaged, StrayJournal }
import ./first_page
import ./page_file { PageFile, PageNumber }

pub const min_page_size = first_page.size

// Pages smaller than a disk's blocks are for tests, which get tall ropes from little data.
pub type PageSize = u16 where it >= min_page_size

pub data PageRef { number: PageNumber, checksum: u32 }

pub const ref_size = 8

pub fn PageRef.write(self, edit page: List<u8>) {
  page.put_le32(@number)
  page.put_le32(@checksum)
}

pub fn PageRef.read(edit page: cursor.Cursor) -> PageRef {
  PageRef { number: page.le32(), checksum: page.le32() }
}

const end_of_list = PageRef { number: 0, checksum: 0 }

data Header {
  page_size: PageSize,
  page_count: PageNumber = 1,
  free_list: PageRef = end_of_list,
  roots: List<u8> = [],  // The caller's record of where its data starts.
}

Header is Bytes { is_saved = true }

fn Header.page(self) -> List<u8> {
  var page = first_page.stamped(bytes.encode(self))
  page.grow_to(@page_size, 0)
  page
}

fn Header.from_page(page: [u8]) -> Header? {
  bytes.try_decode<Header>(try first_page.header_in(page))
}

const cached_pages = 2048

pub type Pager {
  file: PageFile,
  header: Header,
  old_first_page: List<u8>,  // As it was when `header` was read from it.
  cache: lru.Lru<PageRef, List<u8>>,
  spare: List<PageNumber> = [],  // Free pages that the stored free list doesn't have.
  pub readonly reads: Int = 0,   // Pages that came from the disk, not counting the header.

  // Whether every rope page so far has read back as it was written. The proofs about ropes and
  // forests suppose this, and the checksums are what guards it as the program runs.
  pub readonly is_faithful: ProofOnly<Bool> = proof_only(true),
}

pub fn Pager.note_read(edit self, is_as_written: ProofOnly<Bool>) {
  claim @is_faithful == (old @is_faithful and is_as_written)

  @is_faithful = proof_only(@is_faithful and is_as_written)
}

// A bad read is never forgotten.
pub spec fn Pager.follows(self, before: Pager) -> Bool { before.is_faithful or not @is_faithful }

pub fn create(folder: Path, page_size: PageSize) {
  page_file.create(folder, Header { page_size }.page())
}

fn Pager.new(take file: PageFile) -> Pager {
  old_first_page = file.read(0, first_page.size)
  header = Header.from_page(old_first_page)
    else fail Damaged { problem: "its header can't be read" }
  Pager {
    file,
    header,
    old_first_page,
    cache: lru.Lru.new(max_entries: cached_pages, max_weight: cached_pages),
  }
}

pub fn open_to_read(folder: Path) -> Pager { Pager(page_file.open_to_read(folder)) }

// End the change with `commit` or `abandon`.
pub fn begin_change(folder: Path) -> Pager {
  var pager = Pager(page_file.open_to_change(folder))
  pager.file.begin(pager.header.page_size, pager.old_first_page)
  pager
}

pub fn Pager.page_size(self) -> PageSize { @header.page_size }

pub fn Pager.page_count(self) -> Size { @header.page_count }

pub fn Pager.roots(self) -> [u8] { @header.roots }

pub fn Pager.read<T: Owned>(
  edit self,
  ref: PageRef,
  decode: fn(edit cursor.Cursor) -> T fails cursor.Error,
) -> T {
  page = @cache.get(ref) else @fetch(ref)
  var input = cursor.new(page)
  decode(edit input) catch _ { fail Damaged { problem: "page {ref.number} overflows" } }
}

fn Pager.fetch(edit self, ref: PageRef) -> List<u8> {
  claim if succeeds { crc.crc32c(0, result) == ref.checksum }

  page = @file.read(ref.number, @page_size())
  if crc.crc32c(0, page) != ref.checksum {
    fail Damaged { problem: "page {ref.number} has the wrong checksum" }
  }

  @reads += 1
  _ = @cache.put(ref, page, weight: 1)
  page
}

// Stores the contents in a free page, padded with zeros.
pub fn Pager.write(edit self, take contents: List<u8>) -> PageRef {
  number = @allocate()
  @write_at(number, contents)
}

fn Pager.write_at(edit self, number: PageNumber, take page: List<u8>) -> PageRef {
  require page.size <= @page_size()

  page.grow_to(@page_size(), 0)
  @file.write(number, page)
  ref = PageRef { number, checksum: crc.crc32c(0, page) }
  _ = @cache.put(ref, page, weight: 1)
  ref
}

// The page may be reused at once, since the journal keeps its old contents safe until the commit.
pub fn Pager.release(edit self, ref: PageRef) { @spare.push(ref.number) }

fn Pager.allocate(edit self) -> PageNumber {
  if @spare.is_empty() and @header.free_list != end_of_list {
    (@spare, @header.free_list) = @read_free_list(@header.free_list)
  }

  if @spare.pop() is some(number) { return number }
  @header.page_count += 1
  @header.page_count - 1
}

// The free list is kept in free pages. Each has a reference to the next, a count and that many page
// numbers. This returns those with the page's own, and then the next.
fn Pager.read_free_list(edit self, ref: PageRef) -> (List<PageNumber>, PageRef) {
  @read(ref, (edit page) => {
    next = PageRef.read(edit page)
    var numbers: List<PageNumber> = [ref.number]
    for _ in 0..page.le16() { numbers.push(page.le32()) }
    (numbers, next)
  })
}

fn Pager.store_spare_pages(edit self) {
  numbers_per_page = (Int(@page_size()) - ref_size - 2) / 4
  while @spare.pop() is some(holder) {
    listed = @spare.split_off(max(@spare.size - numbers_per_page, 0))
    var page = List<u8>()
    @header.free_list.write(edit page)
    page.put_le16(u16(listed.size))
    for number in listed { page.put_le32(number) }
    @header.free_list = @write_at(holder, page)
  }
}

pub fn Pager.free_pages(edit self) -> List<PageNumber> {
  var free = copy @spare, ref = @header.free_list
  while ref != end_of_list {
    (numbers, next) = @read_free_list(ref)
    free.append(numbers)
    ref = next
  }

  free
}

pub fn Pager.commit(edit self, roots: [u8]) {
  claim before PageFile.checkpoint(_) { PageFile.commit returned _ }
  claim if succeeds { PageFile.commit returned _ }

  @store_spare_pages()
  @header.roots = roots

  // A change that changed nothing keeps the old stamp.
  if Header.from_page(@old_first_page) != @header { @file.write(0, @header.page()) }
  @file.commit()

  // The change has been made. To report a failure now would invite making it twice.
  @file.checkpoint() catch failure {
    match failure {
      io.Error(e) =>
        Log.line("warning: the change is saved, but stays in the journal until the next one: {e}")
      StrayJournal(e) =>
        Log.line("warning: the change was made, but the store was then overwritten: {e}")
      Damaged(e) => fail e
    }
  }
}

// A failure here would hide the one that ended the change, and the next change tries again.
pub fn Pager.abandon(self) {
  @file.discard_draft() catch _ {}
}
