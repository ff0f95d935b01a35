// famtree STORE COMMAND: the command that drives the engine in src/forest.
import cli
import io
import system
import ./address { Address }
import ./changes { Change }
import ./forest/forest { Forest }
import ./input
import ./pages/failures { Damaged, StrayJournal, Unconfirmed }
import ./reports { ConsensusOptions, SupportOptions }
import ./typed_name { TypedName }

// Stores family trees as packed parentheses, in the folder STORE. A NODE is a tree's root, as in 3,
// a name in that tree, as in 3/Samoan, or a node's number there, as in 3:17.
data Options {
  store: cli.File,
  count_reads: Bool,  // say on standard error how many pages were read
  command: Command,
}

Options is cli.Cli { store as "STORE", command as "COMMAND" }

type Command =
  | init  // make an empty store
  | add(file: cli.FileOrDash, AddOptions)  // add a Newick file's trees (- is standard input)
  | print(node: Address?)  // print a subtree as Newick, or else every tree
  | find(name: SoughtName)  // list the nodes that have a name
  | show(node: Address)  // describe a node
  | ancestor(node: Address, other: Address)  // describe two nodes' nearest common ancestor
  | support(names: Languages, SupportOptions)  // count the trees where languages form a subgroup
  | consensus(ConsensusOptions)  // print the tree of the subgroups that most trees have
  | distance(tree: Int, other: Int)  // list the subgroups that only one of two trees has
  | change(Change)  // rearrange the trees, in one commit
  | batch(file: cli.FileOrDash)  // make a change for each line, all or none
  | check  // verify every page, and print the store's sizes

type SoughtName = TypedName where not it.name.is_empty(), "can't be empty"
type Languages = List<SoughtName> where it.size > 0

data AddOptions {
  drop_lengths: Bool,  // accept branch lengths, and leave them out
}

AddOptions is cli.Cli

data Store { folder: Path, counts_reads: Bool }

// Holds the store until `work` is done. Only `print` uses this directly: its answer can be as large
// as the store, so it's written as it's read, where `ask` would hold all of it in memory.
fn Store.read<E>(self, work: fn(edit Forest) fails E) {
  var trees = forest.open(@folder)
  work(edit trees)
  @report_reads(trees)
}

// Prints what `work` returns, once the store is unlocked, since whatever reads it may be changing
// the same store.
fn Store.ask<E>(self, work: fn(edit Forest) -> Text fails E) {
  // It only reads, under one lock, and prints nothing unless it has the whole answer.
  claim never uses files except [files.read, io.File.lock, io.Folder.lock]
  claim forest.open.calls.size <= 1
  claim before io.with_stdout(_) { Store.read returned _ }
  claim Console.print never called and io.write_stdout never called

  var answer = ""
  @read((edit trees) => answer = work(edit trees))
  io.with_stdout(write => write(answer))
}

// Prints what `work` returns, once its change has been committed.
fn Store.change<E>(self, work: fn(edit Forest) -> Text fails E) {
  // To report a failure after the commit would invite making the change twice. Buffered output that
  // gets lost sets the exit code too.
  claim if forest.change returned _ { succeeds }
  claim Console.print never called and io.with_stdout never called

  confirmation = forest.change(@folder, (edit trees) => {
    outcome = work(edit trees)
    @report_reads(trees)
    outcome
  })

  io.write_stdout("{confirmation}\n") catch e {
    Log.line("warning: the change is saved, but its confirmation was lost: {e}")
  }
}

fn Store.report_reads(self, trees: Forest) {
  if @counts_reads { Log.line("pages read: {trees.pages_read()}") }
}

fn add_trees(store: Store, path: Path?, options: AddOptions) {
  var chunks = input.open_chunks(path, store.folder)
  store.change((edit trees) => {
    had = trees.tree_count()
    trees.import_text(options.drop_lengths, () => chunks.next())
    match trees.tree_count() - had {
      0 => "added no trees"
      1 => "added tree {had + 1}"
      else => "added trees {had + 1} to {trees.tree_count()}"
    }
  })
}

fn run_batch(store: Store, path: Path?) {
  script = input.read_all(path)
  store.change((edit trees) => {
    count = changes.apply_lines(edit trees, script)
    "made {count.with_noun("change", "changes")}"
  })
}

fn run(options: Options) {
  claim if options.command is :support(_, _) | :consensus(_) | :distance(_, _) {
    forest.change never called and forest.create never called and Store.ask.calls.size == 1
  }

  store = Store { folder: options.store.path(), counts_reads: options.count_reads }
  match options.command {
    :init => forest.create(store.folder)
    :add(file, add) => add_trees(store, file.path(), add)
    :print(node) => store.read((edit trees) => reports.print(edit trees, node))
    :find(typed) => store.ask((edit trees) => reports.find(edit trees, typed.name))
    :show(node) => store.ask((edit trees) => reports.show(edit trees, node))
    :ancestor(a, b) => store.ask((edit trees) => reports.ancestor(edit trees, a, b))
    :support(names, given) => store.ask((edit trees) => reports.support(edit trees, names, given))
    :consensus(given) => store.ask((edit trees) => reports.consensus(edit trees, given))
    :distance(a, b) => store.ask((edit trees) => reports.distance(edit trees, a, b))
    :change(change) => store.change((edit trees) => change.apply(edit trees))
    :batch(file) => run_batch(store, file.path())
    :check => store.ask((edit trees) => reports.check(edit trees))
  }
}

const refused: u8 = 1
const storage_failed: u8 = 3
const unconfirmed: u8 = 4

fn main() -> u8 {
  options = cli.read<Options>("famtree") catch e { return cli.report(e) }
  run(options) catch failure {
    code = match failure {
      io.Error(_) | Damaged(_) | StrayJournal(_) => storage_failed
      Unconfirmed(_) => unconfirmed
      else => refused
    }

    return io.report(code, "famtree: {system.unquoted_line("{failure}")}")
  }

  0
}
