// A file of pages that changes only through a redo journal. Its folder holds:
//
//   pages          the pages, as of the last checkpoint
//   journal.draft  the new pages of a change that's under way, or that was killed
//   journal        the same file once it's committed, until it has been copied into `pages`
//
// Renaming the draft is the commit. A journal is its pages, then an Index, and then that index's
// size and checksum.
//
// The folder's name may come to mean another store at any moment, so it's opened once, and its
// files are reached only through that handle.
import bytes { Bytes }
import crc
import io
import ./failures { Damaged, StrayJournal, Unconfirmed }
import ./first_page

pub type PageNumber = u32

data Index {
  old_file_size: Size,
  page_size: u16,
  numbers: List<PageNumber>,  // In the order that the journal has them.
  checksums: List<u32> = [],  // In the same order. A journal from an earlier version has none.

  // How the page file began before the change. An earlier version left this out too.
  old_first_page: List<u8> = [],
}

Index is Bytes { is_saved = true }

const trailer_size = 12

type Journal {
  file: io.File,
  old_file_size: Size,
  old_first_page: List<u8>,
  page_size: u16,
  offsets: Map<PageNumber, Size> = Map(),
  checksums: List<u32> = [],
}

// It holds the store's lock, which is on `pages`, until it's dropped. Readers share that, and a
// writer has it alone.
pub type PageFile {
  folder: io.Folder,
  pages: io.File,
  journal: Journal?,

  // A writer locks the folder too. If `pages` is replaced, that keeps the new file's users away
  // from this one's journal.
  folder_lock: io.Lock? = none,
}

pub fn create(path: Path, page: [u8]) {
  folder = io.Folder.open_or_create(path)

  // An earlier store's journal would make this one unusable.
  if folder.exists("journal") { fail folder.error("journal", :exists) }
  folder.save_new("pages", page)
}

// Whether that name still means this file.
fn is_named(file: io.File, name: Str, folder: io.Folder) -> Bool {
  folder.stat(name) is some(named) and named.is_same_file(file.stat())
}

// A reader looks through a committed journal, and so never has to write. It starts again if its
// pages were removed or replaced while it waited.
pub fn open_to_read(path: Path) -> PageFile {
  loop {
    folder = io.Folder.open_to_read(path)
    pages = folder.open("pages")
    pages.lock(shared: true)
    var journal: Journal? = none
    if folder.exists("journal") {
      _folder_lock = folder.lock(shared: true)
      journal = committed_journal(folder)
    }

    if not is_named(pages, "pages", folder) { continue }
    if journal is some(waiting) and not waiting.is_for(pages) {
      waiting.verify_pages()  // A damaged journal can look like a stray one.
      fail StrayJournal { name: folder.name_of("journal") }
    }

    return PageFile { folder, pages, journal }
  }
}

pub fn open_to_change(path: Path) -> PageFile {
  // Recovery touches the pages only once a power cut can't take the journal away.
  claim before PageFile.checkpoint(_) { io.Folder.sync(path: "") returned _ }

  folder = io.Folder.open_to_edit(path)
  pages = folder.open_to_write("pages", create: false)
  pages.lock()

  // This comes second, so that a writer that's waiting holds nobody up.
  folder_lock = folder.lock()
  journal = committed_journal(folder)
  if not is_named(pages, "pages", folder) { fail pages.error(:changed) }

  var file = PageFile { folder, pages, journal, folder_lock }
  if file.journal is some(waiting) {
    waiting.verify_pages()
    file.folder.sync()  // Its writer may have been killed before the rename was durable.
    file.checkpoint()
  }

  file
}

fn committed_journal(folder: io.Folder) -> Journal? {
  file = folder.open("journal") catch io.Error { reason: :missing, .. } { return none }
  index = read_index(file) else fail Damaged { problem: "its journal can't be read" }
  var journal = Journal {
    file,
    old_file_size: index.old_file_size,
    old_first_page: index.old_first_page,
    page_size: index.page_size,
    checksums: index.checksums,
  }

  for slot, number in index.numbers { journal.offsets[number] = slot * index.page_size }
  journal
}

fn read_index(file: io.File) -> Index? {
  end = try Size.of(file.size() - trailer_size)
  trailer = try file.read_exact(end, trailer_size)
  size = try Size.of(trailer.load_le64(0))
  encoded = try file.read_exact(try Size.of(end - size), size)
  if crc.crc32c(0, encoded) != trailer.load_le32(8) { return none }
  bytes.try_decode<Index>(encoded)
}

// The pages that it's about to replace may be the only good ones left.
fn Journal.verify_pages(self) {
  for slot, checksum in @checksums {
    page = @file.read_exact(slot * @page_size, @page_size)
    if page.map(contents => crc.crc32c(0, contents)) != checksum {
      fail Damaged { problem: "a page in its journal has the wrong checksum" }
    }
  }
}

// Whether these are the pages that it was written for, with any amount of it copied in.
fn Journal.is_for(self, pages: io.File) -> Bool {
  var new_file_size: Int = @old_file_size
  for number, _ in @offsets {
    new_file_size = max(new_file_size, (Int(number) + 1) * @page_size)
  }

  if not (@old_file_size <= pages.size() <= new_file_size) { return false }
  if @old_first_page.is_empty() { return true }

  stored = pages.read_exact(0, first_page.size) else return false
  offset = @offsets.get(0) else return stored == @old_first_page
  written = @file.read_exact(offset, first_page.size) else return false
  first_page.may_be_between(stored, @old_first_page, written)
}

// Returns a page's newest contents. Page 0 may be read with any size up to the real one.
pub fn PageFile.read(self, number: PageNumber, page_size: u16) -> List<u8> {
  page = if @journal is some(journal) and journal.offsets.get(number) is some(offset) {
    journal.file.read_exact(offset, page_size)
  } else {
    @pages.read_exact(Int(number) * page_size, page_size)
  }

  page else fail Damaged { problem: "page {number} is missing" }
}

pub fn PageFile.begin(edit self, page_size: u16, old_first_page: [u8]) {
  require @journal is none

  @discard_draft()
  file = @folder.create_new("journal.draft", replacing: "pages")
  @journal = Journal { file, old_file_size: @pages.size(), old_first_page, page_size }
}

pub fn PageFile.write(edit self, number: PageNumber, page: [u8]) {
  edit journal = @journal else panic("a change has begun")
  next_offset = journal.offsets.size * journal.page_size
  offset = journal.offsets.get_or_insert(number, next_offset)
  journal.file.write_at(offset, page)
  journal.checksums.grow_to(journal.offsets.size, 0)
  journal.checksums[offset / journal.page_size] = crc.crc32c(0, page)
}

pub fn PageFile.discard_draft(self) { @folder.remove("journal.draft", durable: false) }

// Once this returns, the change survives a kill or a power cut.
pub fn PageFile.commit(self) {
  // A journal gets its name only when it's on the disk, and that name is then synced too.
  claim before io.Folder.rename(_) {
    any io.File.sync(synced) returned _ {
      @journal is some(draft) and synced.name == draft.file.name
    }
  }

  claim before io.File.write_at(_, _, _) { io.File.sync never called }
  claim before io.Folder.sync(_, path) { io.Folder.rename returned _ and path.is_empty() }
  claim if succeeds { io.Folder.sync returned _ }

  journal = @journal else panic("a change has begun")
  index = Index {
    old_file_size: journal.old_file_size,
    page_size: journal.page_size,
    numbers: journal.offsets.keys(),
    checksums: journal.checksums,
    old_first_page: journal.old_first_page,
  }

  encoded = bytes.encode(index)
  ending = concat([encoded, u64(encoded.size).le_bytes(), crc.crc32c(0, encoded).le_bytes()])
  journal.file.write_at(journal.offsets.size * journal.page_size, ending)
  journal.file.sync()
  if not (is_named(@pages, "pages", @folder) and journal.is_for(@pages)) {
    fail @pages.error(:changed)
  }

  @folder.rename("journal.draft", "journal", durable: false)
  @folder.sync() catch cause { fail Unconfirmed { cause } }
}

// Copies the committed journal into `pages`. If this is cut short, it can simply be done again.
pub fn PageFile.checkpoint(edit self) {
  // The journal is removed only once its pages have been synced, or have themselves been removed.
  claim before io.Folder.remove(_) {
    any io.File.sync(synced) returned _ { synced.name == old @pages.name }
      or any io.File.sync(synced) failed e {
        synced.name == old @pages.name and e.reason is :missing
      }
  }

  claim before io.File.write_at(_, _, _) { io.File.sync never called }

  // Neither file is altered unless they've been found to belong together.
  claim before io.File.write_at(_, _, _) { Journal.is_for returned true }
  claim before io.File.resize(_, _) { Journal.is_for returned true }
  claim before io.Folder.remove(_) { Journal.is_for returned true }

  journal = @journal else panic("a change has been committed")
  if not journal.is_for(@pages) { fail StrayJournal { name: @folder.name_of("journal") } }

  // Blocks that an earlier try added, and then failed to sync, can't be trusted until they're cut
  // off.
  if @pages.size() > journal.old_file_size { @pages.resize(journal.old_file_size) }
  for number, _ in journal.offsets {
    @pages.write_at(Int(number) * journal.page_size, @read(number, journal.page_size))
  }

  // If the pages have been removed, their journal would only be in the way of the next ones.
  @pages.sync() catch io.Error { reason: :missing, .. } {}

  // If a power cut brings the journal back, it's still the latest, since each commit replaces it.
  if is_named(journal.file, "journal", @folder) { @folder.remove("journal", durable: false) }
  @journal = none
}
