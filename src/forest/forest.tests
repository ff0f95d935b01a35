import random
import system { FakeDisk }
import ./model { Model, random_model }

with Fs, Disk, FileInfo, FileControl = FakeDisk.new()

// With the smallest pages, a shape of this many nodes has three levels.
const tall = 9000

fn new_store(text: Str) {
  create("store", pager.min_page_size)
  add_trees(text)
}

fn add_trees(text: Str) {
  var chunks = text.bytes.chunks(1000)
  change("store", (edit forest) => forest.import_text(false, () => chunks.next()?.list()))
}

fn stored_text() -> Text {
  var forest = open("store"), text = List<u8>()
  forest.print_all(piece => text.extend(piece))
  text.utf8_lossy()
}

fn checked_usage() -> Usage {
  var forest = open("store")
  forest.check()
}

fn Forest.text_of(edit self, node: Node) -> Text {
  var text = List<u8>()
  @print(node, piece => text.extend(piece))
  text.utf8_lossy()
}

test "each tree prints back as it was imported" (seed: u32) {
  var rng = random.new(seed)
  first = random_model(edit rng, rng.below(tall))
  second = random_model(edit rng, rng.below(tall))
  new_store(first.text())
  add_trees(second.text())
  expect stored_text() == first.text() + second.text()

  var forest = open("store")
  lines = stored_text().lines().map(line => "{line}\n")
  for index, line in lines { expect forest.text_of(try forest.tree(index + 1)) == line }
  expect forest.tree(0) is none and forest.tree(lines.size + 1) is none
}

test "an empty forest prints nothing" {
  new_store(" ")
  expect stored_text() == "" and open("store").tree_count() == 0
}

test "an import with a mistake adds none of its trees" {
  new_store("(a,b);")
  expect add_trees("(c,d);".repeat(3000) + "(e") fails newick.BadText { .. }
  expect stored_text() == "(a,b);\n" and io.list_names("store") == ["pages"]
}

test "a tree may be far deeper than any stack" {
  text = "(".repeat(100_000) + "Rapanui" + ")".repeat(100_000) + ";\n"
  new_store(text)
  var forest = open("store")
  expect forest.text_of(try forest.tree(1)) == text
}

fn Forest.node_for(edit self, plain: Model, id: Int) -> Node {
  (tree, number) = plain.address(id)
  root = @tree(tree) else panic("the engine has the model's trees")
  @numbered(root, number) else panic("the engine has the model's nodes")
}

test "searches agree with following parent links" (seed: u32) {
  var rng = random.new(seed)
  plain = random_model(edit rng, tall)
  new_store(plain.text())
  var forest = open("store")
  expect forest.shape?.height == 2
  for _ in 0..20 {
    (a, b) = (try plain.random_node(edit rng), try plain.random_node(edit rng))
    node = forest.node_for(plain, a)
    expect forest.text_of(node) == plain.text_of(a)

    lineage = plain.lineage(a)
    (tree, number) = plain.address(a)
    expect forest.locate(node) == Location { tree, number, depth: lineage.size - 1 }

    levels = rng.below(lineage.size + 1)
    expect forest.ancestor(node, levels)
      == lineage.get(levels).map(id => forest.node_for(plain, id))

    others = Set.of(plain.lineage(b))
    shared = lineage.first_where(id => others.has(id)).map(id => forest.node_for(plain, id))
    other = forest.node_for(plain, b)
    expect forest.common_ancestor(node, other) == shared
    expect forest.common_ancestor(node, node) == node
  }
}

test "a search across a hundred leaves reads only the pages at its two ends" {
  new_store("(a,({",".repeat(100_000)}),b);")
  var forest = open("store")
  root = try forest.tree(1)
  a = try forest.numbered(root, 1)
  b = try forest.numbered(root, root.size() - 1)
  expect forest.common_ancestor(a, b) == root
  expect forest.shape?.height == 3 and forest.pages_read() == 7
}

test "a check accounts for every page" {
  new_store("(a,b);".repeat(1000))  // Each tree takes six bits and four bytes.
  expect checked_usage() == Usage { page_size: 256, shape_pages: 4, name_pages: 17, free_pages: 0 }
}

test "a check finds a false summary, and a lost page" {
  new_store("(a,b);")
  change("store", (edit forest) => if edit forest.shape is some(root) { root.total.lows = 2 })
  expect checked_usage() fails Damaged { problem: "page 1 doesn't match its summary" }

  change("store", (edit forest) => (forest.shape, forest.names) = (none, none))
  expect checked_usage() fails Damaged { problem: "a page is lost, or is used twice" }
}
