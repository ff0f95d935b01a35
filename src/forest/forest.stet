// The storage engine. A forest is two ropes in one file of pages: its shape, as parentheses, and
// its names. The nth name belongs to the nth closing parenthesis.
part audit, edits, search, text, walk

import cursor
import io
import ../names { Name, Names, Unpacker }
import ../newick
import ../pages/failures { Damaged }
import ../pages/page_file { PageNumber }
import ../pages/pager { PageSize, Pager }
import ../rope/contents { Run }
import ../rope/pieces
import ../rope/rope { Link }
import ../shape/answers
import ../shape/nodes { Node, Placement, exchanged, relocated, unwrapped, wrapped }
import ../shape/parens { Parens }
import ../shape/summary { Goal, Paren, Search, Summary, balances, depth, is_unmet_before, visits }
import ../tokens { Token, pair_up }
import ./stretch { Stretch }

pub type Forest { pages: Pager, shape: Link<Parens>? = none, names: Link<Names>? = none }
  claim every pub method { @pages.follows(old @pages) }

// Every page that it has read was as it had been written.
pub spec fn Forest.is_faithful(self) -> Bool { @pages.is_faithful }

pub spec fn Forest.parens(self) -> [Paren] { rope.symbols_in(@shape) }

// Its parentheses, each closing one with its node's name.
pub spec fn Forest.tokens(self) -> [Token] { stretch.stored_tokens(@shape, @names) }

// Every summary is true, the parentheses balance, and there's one name for each node.
pub spec fn Forest.is_intact(self) -> Bool {
  stretch.are_true(@shape, @names) and balances(@parens())
}

// Nothing has happened to it since `before`, but for reads.
pub spec fn Forest.is_same_as(self, before: Forest) -> Bool {
  identical(@shape, before.shape)
    and identical(@names, before.names)
    and @pages.follows(before.pages)
}

// If it was intact `before`, then it still is, unless a page has read back wrong.
pub spec fn Forest.is_kept_intact(self, before: Forest) -> Bool {
  @pages.follows(before.pages) and (@is_intact() or not before.is_intact() or not @is_faithful())
}

pub spec fn Forest.has(self, node: Node) -> Bool { @is_intact() and node.is_in(@parens()) }

pub spec fn Forest.holds(self, expected: [Token]) -> Bool { @is_intact() and @tokens() == expected }

pub fn create(folder: Path, page_size: PageSize = 4096) { pager.create(folder, page_size) }

pub fn open(folder: Path) -> Forest { load(pager.open_to_read(folder)) }

// Runs `work` as one commit. If it fails, the store stays as it was.
pub fn change<T: Owned, E>(folder: Path, work: fn(edit Forest) -> T fails E) -> T {
  claim if succeeds { Pager.commit returned _ }

  // The store's name is looked up once, since it may mean another store the next time. The rest of
  // these work through a folder or a file that's already open.
  claim io.Folder.open_to_edit.calls.size <= 1
  claim never uses files except [
    io.Folder.open_to_edit,
    io.Folder.lock,
    io.Folder.stat,
    io.Folder.open,
    io.Folder.open_to_write,
    io.Folder.create_new,
    io.Folder.rename,
    io.Folder.remove,
    io.Folder.sync,
    io.File.lock,
    io.File.stat,
    io.File.size,
    io.File.read_exact,
    io.File.write_at,
    io.File.resize,
    io.File.sync,
    io.Reader.next,
  ]

  var forest = load(pager.begin_change(folder))
  {
    outcome = work(edit forest)
    forest.commit()
    outcome
  } catch failure {
    forest.pages.abandon()
    fail failure
  }
}

// The roots' proof-only parts are left empty. See `rope.Written`.
fn load(take pages: Pager) -> Forest {
  claim if pages.roots().is_empty() { succeeds and result.holds([]) }

  roots = copy pages.roots()
  if roots.is_empty() { return Forest { pages } }

  var input = cursor.new(roots)
  {
    shape = rope.read_link<Parens>(edit input)
    Forest { pages, shape, names: rope.read_link<Names>(edit input) }
  } catch _ {
    fail Damaged { problem: "its roots can't be read" }
  }
}

fn Forest.commit(edit self) {
  claim before Pager.commit(_, _) { Forest.is_sound returned true }

  // The roots' tallies make this a test of the whole forest that needs no reads.
  if not @is_sound() {
    panic("edits keep the parentheses balanced, with a name for each pair")
  }

  var roots = List<u8>()
  if @shape is some(link) { link.write(edit roots) }
  if @names is some(link) { link.write(edit roots) }
  @pages.commit(roots)
}

fn Forest.is_sound(self) -> Bool {
  // So that test never stops a commit of an intact forest.
  claim if stretch.are_true(@shape, @names) { result == @is_intact() }

  @summary().is_balanced() and (@names?.items() else 0) == @node_count()
}

fn Forest.summary(self) -> Summary { @shape?.total else Summary {} }

pub fn Forest.node_count(self) -> Size { @summary().closes }

// A tree ends wherever the depth comes back to 0.
pub fn Forest.tree_count(self) -> Size { @summary().lows }

pub fn Forest.pages_read(self) -> Int { @pages.reads }
