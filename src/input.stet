// Reads what `add` and `batch` are given: a file, or standard input if there's no path.
//
// A pipe is read to its end before the store is locked, since whatever feeds it may be reading the
// same store. A byte order mark at the start is dropped.
import io
import ./newick { byte_order_mark }

// Input that may be too large to hold in memory.
pub type Chunks { reader: io.Reader }

// Returns none at the end.
pub fn Chunks.next(edit self) -> List<u8>? { @reader.next() }

// A pipe's contents wait in a temporary file in the store's folder.
pub fn open_chunks(path: Path?, store: Path) -> Chunks {
  reader = io.reader_or_stdin(path)
  whole = if reader.size() is none { spooled(reader, store) } else { reader }
  Chunks { reader: without_mark(whole) }
}

pub fn read_all(path: Path?) -> List<u8> { without_mark(io.reader_or_stdin(path)).read_all() }

fn without_mark(take reader: io.Reader) -> io.Reader {
  _ = reader.fill(byte_order_mark.size)
  if reader.buffered().starts_with(byte_order_mark) { reader.skip(byte_order_mark.size) }
  reader
}

fn spooled(take pipe: io.Reader, store: Path) -> io.Reader {
  spool = create_unnamed(io.Folder.open_to_edit(store))
  while pipe.next() is some(chunk) { spool.add(chunk) }
  spool.into_reader()
}

// Makes a file and removes its name at once, so that it's gone when the command ends. Both steps go
// through the open folder. `file_changes.create_unnamed` goes by the folder's path, and so leaves
// its file behind if the folder is renamed between them.
fn create_unnamed(folder: io.Folder) -> io.File {
  name = "tmp-{Random.below(Int.max_value())}"
  file = folder.create_new(name, replacing: none, mode: 0o600)
  folder.remove(name, durable: false)
  file
}
