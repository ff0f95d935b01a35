// Stores for the engine's tests. They have the smallest pages, so little text makes tall ropes.
import ../pages/pager
import ./forest { Forest }

pub fn new_store(text: Str, folder: Path = "store") {
  forest.create(folder, pager.min_page_size)
  add_trees(text, folder)
}

pub fn open_new_store(text: Str, folder: Path = "store") -> Forest {
  new_store(text, folder)
  forest.open(folder)
}

pub fn add_trees(text: Str, folder: Path = "store") {
  var chunks = text.bytes.chunks(1000)
  forest.change(folder, (edit trees) => trees.import_text(false, () => chunks.next()?.list()))
}
