// Locks a store, and notices if it has been replaced.
//
// The folder's name may come to mean another store at any moment, so it's opened once, and its
// files are reached only through that handle.
part of page_file

// It starts again if its pages were removed or replaced while it waited.
fn lock_to_read(path: Path) -> PageFile {
  loop {
    folder = io.Folder.open_to_read(path)
    pages = folder.open(pages_name)
    pages.lock(shared: true)
    var journal = JournalState.absent
    if folder.exists(journal_name) {
      _folder_lock = folder.lock(shared: true)
      journal = committed_journal(folder)
    }

    file = PageFile { folder, pages, journal }
    if not file.is_replaced() { return file }
  }
}

// It fails if its pages were removed or replaced while it waited.
fn lock_to_change(path: Path) -> PageFile {
  folder = io.Folder.open_to_edit(path)
  pages = folder.open_to_write(pages_name, create: false)
  pages.lock()

  // This comes second, so that a writer that's waiting holds nobody up.
  folder_lock = folder.lock()
  journal = committed_journal(folder)
  file = PageFile { folder, pages, journal, folder_lock }
  if file.is_replaced() { fail file.pages.error(:changed) }
  file
}

// Whether the pages that it locked have been removed, or others have taken their name.
fn PageFile.is_replaced(self) -> Bool { not is_named(@pages, pages_name, @folder) }

// Whether that name still means this file.
fn is_named(file: io.File, name: Str, folder: io.Folder) -> Bool {
  folder.stat(name) is some(named) and named.is_same_file(file.stat())
}
