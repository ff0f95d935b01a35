// A file of pages that changes only through a redo journal. Its folder holds:
//
//   pages          the pages, as of the last checkpoint
//   journal.draft  the new pages of a change that's under way, or that was killed
//   journal        the same file once it's committed, until it has been copied into `pages`
//
// Renaming the draft is the commit.
part commit, journal, locks

import bytes { Bytes }
import crc
import io
import ./failures { Damaged, StrayJournal, Unconfirmed }
import ./first_page

const pages_name = "pages"
const draft_name = "journal.draft"
const journal_name = "journal"

pub type PageNumber = u32

// Only its writer sees a draft. A committed journal is part of the store, for every command.
type JournalState = absent | draft(Journal) | committed(Journal)

// It holds the store's lock, which is on `pages`, until it's dropped. Readers share that, and a
// writer has it alone.
pub type PageFile {
  folder: io.Folder,
  pages: io.File,
  journal: JournalState,

  // A writer locks the folder too. If `pages` is replaced, that keeps the new file's users away
  // from this one's journal.
  folder_lock: io.Lock? = none,
}

pub fn create(path: Path, page: [u8]) {
  folder = io.Folder.open_or_create(path)

  // An earlier store's journal would make this one unusable.
  if folder.exists(journal_name) { fail folder.error(journal_name, :exists) }
  folder.save_new(pages_name, page)
}

// A reader looks through a committed journal, and so never has to write.
pub fn open_to_read(path: Path) -> PageFile {
  file = lock_to_read(path)
  if file.journal is :committed(waiting) and not waiting.is_for(file.pages) {
    waiting.verify_pages()  // A damaged journal can look like a stray one.
    fail StrayJournal { name: file.folder.name_of(journal_name) }
  }

  file
}

// A writer first recovers any journal that's waiting.
pub fn open_to_change(path: Path) -> PageFile {
  // Recovery touches the pages only once a power cut can't take the journal away.
  claim before PageFile.checkpoint(_) { io.Folder.sync(path: "") returned _ }

  var file = lock_to_change(path)
  if file.journal is :committed(waiting) {
    waiting.verify_pages()
    file.folder.sync()  // Its writer may have been killed before the rename was durable.
    file.checkpoint()
  }

  file
}

fn committed_journal(folder: io.Folder) -> JournalState {
  file = folder.open(journal_name) catch io.Error { reason: :missing, .. } { return :absent }
  :committed(Journal.load(file))
}

// Returns a page's newest contents. Page 0 may be read with any size up to the real one.
pub fn PageFile.read(self, number: PageNumber, page_size: u16) -> List<u8> {
  page = if @journal is :draft(journal) | :committed(journal) and journal.has(number) {
    journal.read(number, page_size)
  } else {
    @pages.read_exact(Int(number) * page_size, page_size)
  }

  page else fail Damaged { problem: "page {number} is missing" }
}

pub fn PageFile.begin(edit self, page_size: u16, old_first_page: [u8]) {
  require @journal is :absent

  @discard_draft()
  file = @folder.create_new(draft_name, replacing: pages_name)
  index = Index { old_file_size: @pages.size(), page_size, numbers: [], old_first_page }
  @journal = :draft(Journal { file, index })
}

pub fn PageFile.write(edit self, number: PageNumber, page: [u8]) {
  :draft(draft) = edit @journal else panic("a change has begun")
  draft.write(number, page)
}

pub fn PageFile.discard_draft(self) { @folder.remove(draft_name, durable: false) }
