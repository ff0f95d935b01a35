// famtree STORE COMMAND: the command that drives the engine in src/forest.
import cli
import file_changes
import io
import system
import ./forest/forest
import ./pages/page_file { Damaged }

// Stores family trees as packed parentheses, in the folder STORE.
data Options { store: cli.File, command: Command }

Options is cli.Cli { store as "STORE", command as "COMMAND" }

type Command =
  | init  // make an empty store
  // add the trees of a Newick file, or of - for standard input
  | add(file: cli.FileOrDash, AddOptions)
  | print  // print every tree as Newick

data AddOptions {
  drop_lengths: Bool,  // accept branch lengths, and leave them out
}

AddOptions is cli.Cli

// A pipe is read to its end before the store is locked, since whatever feeds it may be reading the
// same store.
fn open_whole(path: Path?, store: Path) -> io.Reader {
  var input = io.reader_or_stdin(path)
  if input.size() is not none { return input }

  spool = file_changes.create_unnamed(store)
  while input.next() is some(chunk) { spool.add(chunk) }
  spool.into_reader()
}

const byte_order_mark = "\u{feff}"

fn add_trees(store: Path, path: Path?, options: AddOptions) {
  var input = open_whole(path, store)
  _ = input.fill(byte_order_mark.size)
  if input.buffered().starts_with(byte_order_mark) { input.skip(byte_order_mark.size) }

  (had, has) = forest.change(store, (edit trees) => {
    before = trees.tree_count()
    trees.import_text(options.drop_lengths, () => input.next())
    (before, trees.tree_count())
  })

  Console.print(match has - had {
    0 => "added no trees"
    1 => "added tree {has}"
    else => "added trees {had + 1} to {has}"
  })
}

fn run(options: Options) {
  store = options.store.path()
  match options.command {
    :init => forest.create(store)
    :add(file, add) => add_trees(store, file.path(), add)
    :print => {
      var trees = forest.open(store)
      io.with_stdout(write => trees.print_all(write))
    }
  }
}

const refused: u8 = 1
const storage_failed: u8 = 3

fn main() -> u8 {
  options = cli.read<Options>("famtree") catch e { return cli.report(e) }
  run(options) catch failure {
    code = if failure is io.Error(_) | Damaged(_) { storage_failed } else { refused }
    return io.report(code, "famtree: {system.unquoted_line("{failure}")}")
  }

  0
}
