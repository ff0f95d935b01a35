// The commands that only read a forest.
import cli
import io
import ./address { Address }
import ./compare/consensus { majority_tree }
import ./compare/distance { differences }
import ./compare/selection { read_candidate, select, tree_number }
import ./compare/share { MinPercent }
import ./compare/support { Support, measure }
import ./forest/forest { Forest, Usage }
import ./shape/nodes { Node }
import ./typed_name { TypedName }

pub fn print(edit trees: Forest, subtree: Address?) {
  wanted = subtree else return io.with_stdout(write => trees.print_all(write))
  node = wanted.resolve(edit trees)
  io.with_stdout(write => trees.print(node, write))
}

pub fn find(edit trees: Forest, name: Str) -> Text {
  var lines = ""
  trees.find(name, (tree, number) => lines.add("{address.numbered(tree, number)}\n"))
  lines
}

pub fn show(edit trees: Forest, wanted: Address) -> Text {
  node = wanted.resolve(edit trees)
  describe(edit trees, node)
}

pub data Unrelated { a: Address, b: Address }

Unrelated is Shown {
  fn text(self) -> Text { "{@a} and {@b} are in different trees" }
}

pub fn ancestor(edit trees: Forest, a: Address, b: Address) -> Text {
  (first, second) = (a.resolve(edit trees), b.resolve(edit trees))
  shared = trees.common_ancestor(first, second) else fail Unrelated { a, b }
  describe(edit trees, shared)
}

fn describe(edit trees: Forest, node: Node) -> Text {
  location = trees.locate(node)
  name = trees.name_of(node)
  var lines = "node: {address.numbered(location.tree, location.number)}\n"
  if not name.is_empty() { lines.add("name: {name}\n") }
  if trees.ancestor(node, 1) is some(parent) {
    lines.add("parent: {address.of_node(edit trees, parent)}\n")
  }

  lines + "depth: {location.depth}\nnodes: {node.size()}\n"
}

pub data SupportOptions {
  from: Int?,  // the first tree to use
  to: Int?,    // the last tree to use
  list: Bool,  // print the subgroup's address in each tree that has it
}

pub SupportOptions is cli.Cli

pub fn support(edit trees: Forest, languages: [TypedName], options: SupportOptions) -> Text {
  selected = select(options.from, options.to, trees.tree_count())
  wanted = Set.of(languages.map(typed => Text(typed.name)))
  Support { share, left_out, addresses } = measure(edit trees, selected, wanted)
  if options.list { listed(addresses) } else { "support: {share}\nleft out: {left_out}\n" }
}

pub data ConsensusOptions {
  from: Int?,        // the first tree to use
  to: Int?,          // the last tree to use
  min: MinPercent?,  // keep only the subgroups that at least P percent of them have
}

pub ConsensusOptions is cli.Cli { min as "--min P" }

pub fn consensus(edit trees: Forest, options: ConsensusOptions) -> Text {
  selected = select(options.from, options.to, trees.tree_count())
  majority_tree(edit trees, selected, options.min)
}

pub fn distance(edit trees: Forest, a: Int, b: Int) -> Text {
  (first, second) = (tree_number(a, trees.tree_count()), tree_number(b, trees.tree_count()))
  addresses = differences(read_candidate(edit trees, first), read_candidate(edit trees, second))
  "distance: {addresses.size}\n{listed(addresses)}"
}

fn listed(addresses: [Address]) -> Text { addresses.map(each => "{each}\n").join("") }

pub fn check(edit trees: Forest) -> Text {
  Usage { page_size, shape_pages, name_pages, free_pages } = trees.check()
  var lines = "trees: {trees.tree_count()}\nnodes: {trees.node_count()}\n"
  lines.add("pages: {shape_pages} of shape, {name_pages} of names, {free_pages} free\n")
  if trees.node_count() > 0 {
    bits = F64(8 * page_size * shape_pages) / F64(trees.node_count())
    lines.add("shape bits per node: {bits.to_fixed(2)}\n")
  }

  lines
}
