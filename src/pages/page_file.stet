// A file of pages that changes only through a redo journal. Its folder holds:
//
//   pages          the pages, as of the last checkpoint
//   journal.draft  the new pages of a change that's under way, or that was killed
//   journal        the same file once it's committed, until it has been copied into `pages`
//
// Renaming the draft is the commit.
//
// The folder's name may come to mean another store at any moment, so it's opened once, and its
// files are reached only through that handle.
part journal

import bytes { Bytes }
import crc
import io
import ./failures { Damaged, StrayJournal, Unconfirmed }
import ./first_page

pub type PageNumber = u32

// Only its writer sees a draft. A committed journal is part of the store, for every command.
type JournalState = absent | draft(Journal) | committed(Journal)

// It holds the store's lock, which is on `pages`, until it's dropped. Readers share that, and a
// writer has it alone.
pub type PageFile {
  folder: io.Folder,
  pages: io.File,
  journal: JournalState,

  // A writer locks the folder too. If `pages` is replaced, that keeps the new file's users away
  // from this one's journal.
  folder_lock: io.Lock? = none,
}

pub fn create(path: Path, page: [u8]) {
  folder = io.Folder.open_or_create(path)

  // An earlier store's journal would make this one unusable.
  if folder.exists("journal") { fail folder.error("journal", :exists) }
  folder.save_new("pages", page)
}

// Whether that name still means this file.
fn is_named(file: io.File, name: Str, folder: io.Folder) -> Bool {
  folder.stat(name) is some(named) and named.is_same_file(file.stat())
}

// A reader looks through a committed journal, and so never has to write. It starts again if its
// pages were removed or replaced while it waited.
pub fn open_to_read(path: Path) -> PageFile {
  loop {
    folder = io.Folder.open_to_read(path)
    pages = folder.open("pages")
    pages.lock(shared: true)
    var journal = JournalState.absent
    if folder.exists("journal") {
      _folder_lock = folder.lock(shared: true)
      journal = committed_journal(folder)
    }

    if not is_named(pages, "pages", folder) { continue }
    if journal is :committed(waiting) and not waiting.is_for(pages) {
      waiting.verify_pages()  // A damaged journal can look like a stray one.
      fail StrayJournal { name: folder.name_of("journal") }
    }

    return PageFile { folder, pages, journal }
  }
}

pub fn open_to_change(path: Path) -> PageFile {
  // Recovery touches the pages only once a power cut can't take the journal away.
  claim before PageFile.checkpoint(_) { io.Folder.sync(path: "") returned _ }

  folder = io.Folder.open_to_edit(path)
  pages = folder.open_to_write("pages", create: false)
  pages.lock()

  // This comes second, so that a writer that's waiting holds nobody up.
  folder_lock = folder.lock()
  journal = committed_journal(folder)
  if not is_named(pages, "pages", folder) { fail pages.error(:changed) }

  var file = PageFile { folder, pages, journal, folder_lock }
  if file.journal is :committed(waiting) {
    waiting.verify_pages()
    file.folder.sync()  // Its writer may have been killed before the rename was durable.
    file.checkpoint()
  }

  file
}

fn committed_journal(folder: io.Folder) -> JournalState {
  file = folder.open("journal") catch io.Error { reason: :missing, .. } { return :absent }
  :committed(Journal.load(file))
}

// Returns a page's newest contents. Page 0 may be read with any size up to the real one.
pub fn PageFile.read(self, number: PageNumber, page_size: u16) -> List<u8> {
  page = if @journal is :draft(journal) | :committed(journal) and journal.has(number) {
    journal.read(number, page_size)
  } else {
    @pages.read_exact(Int(number) * page_size, page_size)
  }

  page else fail Damaged { problem: "page {number} is missing" }
}

pub fn PageFile.begin(edit self, page_size: u16, old_first_page: [u8]) {
  require @journal is :absent

  @discard_draft()
  file = @folder.create_new("journal.draft", replacing: "pages")
  index = Index { old_file_size: @pages.size(), page_size, numbers: [], old_first_page }
  @journal = :draft(Journal { file, index })
}

pub fn PageFile.write(edit self, number: PageNumber, page: [u8]) {
  :draft(draft) = edit @journal else panic("a change has begun")
  draft.write(number, page)
}

pub fn PageFile.discard_draft(self) { @folder.remove("journal.draft", durable: false) }

// Once this returns, the change survives a kill or a power cut.
pub fn PageFile.commit(edit self) {
  // A journal gets its name only when it's on the disk, and that name is then synced too.
  claim before io.Folder.rename(_) {
    any io.File.sync(synced) returned _ {
      old @journal is :draft(draft) and synced.name == draft.file.name
    }
  }

  claim before io.File.write_at(_, _, _) { io.File.sync never called }
  claim before io.Folder.sync(_, path) { io.Folder.rename returned _ and path.is_empty() }
  claim if succeeds { io.Folder.sync returned _ }

  :draft(draft) = replace(edit @journal, :absent) else panic("a change has begun")
  draft.write_index()
  draft.file.sync()
  if not (is_named(@pages, "pages", @folder) and draft.is_for(@pages)) {
    fail @pages.error(:changed)
  }

  @folder.rename("journal.draft", "journal", durable: false)
  @journal = :committed(draft)
  @folder.sync() catch cause { fail Unconfirmed { cause } }
}

// Copies the committed journal into `pages`. If this is cut short, it can simply be done again.
pub fn PageFile.checkpoint(edit self) {
  // The journal is removed only once its pages have been synced, or have themselves been removed.
  claim before io.Folder.remove(_) {
    any io.File.sync(synced) returned _ { synced.name == old @pages.name }
      or any io.File.sync(synced) failed e {
        synced.name == old @pages.name and e.reason is :missing
      }
  }

  claim before io.File.write_at(_, _, _) { io.File.sync never called }

  // Neither file is altered unless they've been found to belong together.
  claim before io.File.write_at(_, _, _) { Journal.is_for returned true }
  claim before io.File.resize(_, _) { Journal.is_for returned true }
  claim before io.Folder.remove(_) { Journal.is_for returned true }

  :committed(journal) = @journal else panic("a change has been committed")
  if not journal.is_for(@pages) { fail StrayJournal { name: @folder.name_of("journal") } }

  // Blocks that an earlier try added, and then failed to sync, can't be trusted until they're cut
  // off.
  index = journal.index
  if @pages.size() > index.old_file_size { @pages.resize(index.old_file_size) }
  for number in index.numbers {
    @pages.write_at(Int(number) * index.page_size, @read(number, index.page_size))
  }

  // If the pages have been removed, their journal would only be in the way of the next ones.
  @pages.sync() catch io.Error { reason: :missing, .. } {}

  // If a power cut brings the journal back, it's still the latest, since each commit replaces it.
  if is_named(journal.file, "journal", @folder) { @folder.remove("journal", durable: false) }
  @journal = :absent
}
