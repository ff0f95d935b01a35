// The commands that only read a forest.
import io
import ./address { Address }
import ./forest/forest { Forest }
import ./shape/nodes { Node }

pub fn print(edit trees: Forest, subtree: Address?) {
  wanted = subtree else return io.with_stdout(write => trees.print_all(write))
  node = wanted.resolve(edit trees)
  io.with_stdout(write => trees.print(node, write))
}

pub fn find(edit trees: Forest, name: Str) {
  trees.find(name, (tree, number) => Console.print("{address.numbered(tree, number)}"))
}

pub fn show(edit trees: Forest, wanted: Address) {
  node = wanted.resolve(edit trees)
  describe(edit trees, node)
}

pub data Unrelated { a: Address, b: Address }

Unrelated is Shown {
  fn text(self) -> Text { "{@a} and {@b} are in different trees" }
}

pub fn ancestor(edit trees: Forest, a: Address, b: Address) {
  (first, second) = (a.resolve(edit trees), b.resolve(edit trees))
  shared = trees.common_ancestor(first, second) else fail Unrelated { a, b }
  describe(edit trees, shared)
}

fn describe(edit trees: Forest, node: Node) {
  location = trees.locate(node)
  name = trees.name_of(node)
  Console.print("node: {address.numbered(location.tree, location.number)}")
  if not name.is_empty() { Console.print("name: {name}") }
  if trees.ancestor(node, 1) is some(parent) {
    Console.print("parent: {address.of_node(edit trees, parent)}")
  }

  Console.print("depth: {location.depth}")
  Console.print("nodes: {node.size()}")
}

pub fn check(edit trees: Forest) {
  usage = trees.check()
  Console.print("trees: {trees.tree_count()}")
  Console.print("nodes: {trees.node_count()}")
  Console.print(
    "pages: {usage.shape_pages} of shape, {usage.name_pages} of names, {usage.free_pages} free"
  )
  if trees.node_count() > 0 {
    bits = F64(8 * usage.page_size * usage.shape_pages) / F64(trees.node_count())
    Console.print("shape bits per node: {bits.to_fixed(2)}")
  }
}
