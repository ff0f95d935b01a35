import random
import system { FakeDisk }
import ../pages/failures { StrayJournal, Unconfirmed }
import ./model { Model, random_model }
import ./stores { add_trees, new_store, open_new_store }

with Fs, Disk, FileInfo, FileControl = FakeDisk.new()

// With the smallest pages, a shape of this many nodes has three levels.
const tall = 9000

fn stored_text() -> Text {
  var forest = open("store"), text = List<u8>()
  forest.print_all(piece => text.extend(piece))
  text.utf8_lossy()
}

fn checked_usage() -> Usage {
  var forest = open("store")
  forest.check()
}

fn Forest.text_of(edit self, node: Node) -> Text {
  var text = List<u8>()
  @print(node, piece => text.extend(piece))
  text.utf8_lossy()
}

test "each tree prints back as it was imported" (seed: u32) {
  var rng = random.new(seed)
  first = random_model(edit rng, rng.below(tall))
  second = random_model(edit rng, rng.below(tall))
  new_store(first.text())
  add_trees(second.text())
  expect stored_text() == first.text() + second.text()

  var forest = open("store")
  lines = stored_text().lines().map(line => "{line}\n")
  for index, line in lines { expect forest.text_of(try forest.tree(index + 1)) == line }
  expect forest.tree(0) is none and forest.tree(lines.size + 1) is none
}

test "an empty forest prints nothing" {
  new_store(" ")
  expect stored_text() == "" and open("store").tree_count() == 0
}

test "an import with a mistake adds none of its trees" {
  new_store("(a,b);")
  expect add_trees("(c,d);".repeat(3000) + "(e") fails newick.BadText { .. }
  expect stored_text() == "(a,b);\n" and io.list_names("store") == ["pages"]
}

test "a commit that fills the disk gives the space back" {
  new_store("(a,b);")
  io.sync("store")                           // The last journal's space comes back only now.
  Disk.free_bytes = 3 * pager.min_page_size  // That holds the journal's pages, but not its index.
  expect add_trees("(c,d);") fails io.Error { reason: :full, .. }
  expect stored_text() == "(a,b);\n" and io.list_names("store") == ["pages"]
}

test "a tree may be far deeper than any stack" {
  text = "(".repeat(100_000) + "Rapanui" + ")".repeat(100_000) + ";\n"
  var forest = open_new_store(text)
  expect forest.text_of(try forest.tree(1)) == text
}

fn Forest.node_for(edit self, plain: Model, id: Int) -> Node {
  (tree, number) = plain.address(id)
  root = @tree(tree) else panic("the engine has the model's trees")
  @numbered(root, number) else panic("the engine has the model's nodes")
}

test "searches agree with following parent links" (seed: u32) {
  var rng = random.new(seed)
  plain = random_model(edit rng, tall)
  var forest = open_new_store(plain.text())
  expect forest.shape?.height == 2
  for _ in 0..20 {
    (a, b) = (try plain.random_node(edit rng), try plain.random_node(edit rng))
    node = forest.node_for(plain, a)
    expect forest.text_of(node) == plain.text_of(a)

    lineage = plain.lineage(a)
    (tree, number) = plain.address(a)
    expect forest.locate(node) == Location { tree, number, depth: lineage.size - 1 }

    levels = rng.below(lineage.size + 1)
    expect forest.ancestor(node, levels)
      == lineage.get(levels).map(id => forest.node_for(plain, id))

    others = Set.of(plain.lineage(b))
    shared = lineage.first_where(id => others.has(id)).map(id => forest.node_for(plain, id))
    other = forest.node_for(plain, b)
    expect forest.common_ancestor(node, other) == shared
    expect forest.common_ancestor(node, node) == node
  }
}

test "a search by name lists just the nodes that have it" (seed: u32) {
  var rng = random.new(seed)
  var plain = random_model(edit rng, 2000)
  for edit node in plain.nodes {
    node.name = ["", "Lau", "Laulasi", "La", "lau"][rng.below(5)]
  }

  new_store(plain.text())

  var forest = open("store"), expected = List<(Int, Int)>(), found = List<(Int, Int)>()
  for index, root in plain.roots() {
    var numbers = List<Int>()
    for place, id in plain.members(root) {
      if plain.nodes[id].name == "Lau" { numbers.push(place + 1) }
    }

    expect forest.numbers_named(try forest.tree(index + 1), "Lau") == numbers
    for number in numbers { expected.push((index + 1, number)) }
  }

  forest.find("Lau", (tree, number) => found.push((tree, number)))
  expect found == expected
}

test "a search across a hundred leaves reads only the pages at its two ends" {
  var forest = open_new_store("(a,({",".repeat(100_000)}),b);")
  root = try forest.tree(1)
  a = try forest.numbered(root, 1)
  b = try forest.numbered(root, root.size() - 1)
  expect forest.common_ancestor(a, b) == root
  expect forest.shape?.height == 3 and forest.pages_read() == 7
}

test "a check accounts for every page" {
  new_store("(a,b);".repeat(1000))  // Each tree takes six bits and four bytes.
  expect checked_usage() == Usage { page_size: 256, shape_pages: 4, name_pages: 17, free_pages: 0 }
}

test "deleting a tall tree frees its pages at every level" {
  new_store("a;({"b,".repeat(100_000)});c;")
  expect open("store").shape?.height == 3
  change("store", (edit forest) => if forest.tree(2) is some(root) { forest.delete(root) })
  expect checked_usage() is Usage { shape_pages: 1, name_pages: 1, .. }
  expect stored_text() == "a;\nc;\n"
}

test "a check finds a false summary, and a lost page" {
  new_store("(a,b);")
  change("store", (edit forest) => if edit forest.shape is some(root) { root.total.lows = 2 })
  expect checked_usage() fails Damaged { problem: "page 1 doesn't match its summary" }

  change("store", (edit forest) => (forest.shape, forest.names) = (none, none))
  expect checked_usage() fails Damaged { problem: "a page is lost, or is used twice" }
}

type Action = move(Placement) | swap | prune | delete | rename | group | ungroup

const actions: List<Action> = [
  :move(:under),
  :move(:before),
  :move(:after),
  :swap,
  :prune,
  :delete,
  :rename,
  :group,
  :ungroup,
]

fn swap_in_both(edit forest: Forest, edit plain: Model, a: Int, b: Int) {
  (first, second) = (forest.node_for(plain, a), forest.node_for(plain, b))
  if a != b and (plain.lineage(a).has(b) or plain.lineage(b).has(a)) {
    expect forest.swap(first, second) fails WouldCycle {}
    return
  }

  plain.swap(a, b)
  expect forest.swap(first, second) == (forest.node_for(plain, a), forest.node_for(plain, b))
}

// Does the same to both, at random nodes.
fn act(edit forest: Forest, edit plain: Model, edit rng: random.Rng, action: Action) {
  // Most nodes have few descendants, so picking from a lineage makes large branches and cycles
  // common.
  picked = plain.random_node(edit rng) else return
  id = rng.choice(plain.lineage(picked)) else return
  node = forest.node_for(plain, id)
  name = "ŋ".repeat([0, 3, 400][rng.below(3)])
  match action {
    :move(placement) => {
      other = plain.random_node(edit rng) else return
      target = [id, picked, other, other][rng.below(4)]
      anchor = forest.node_for(plain, target)
      parent = if placement is :under { target } else { plain.nodes[target].parent }
      if plain.lineage(parent).has(id) {
        expect forest.move(node, placement, anchor) fails WouldCycle {}
        return
      }

      if target != id {
        plain.detach(id)
        plain.attach(id, parent, match placement {
          :under => plain.nodes[target].children.size
          :before => plain.birth_order(target)
          :after => plain.birth_order(target) + 1
        })
      }

      expect forest.move(node, placement, anchor) == forest.node_for(plain, id)
    }
    :swap => {
      other = plain.random_node(edit rng) else return
      swap_in_both(edit forest, edit plain, id, rng.choice(plain.lineage(other)) else return)
    }
    :prune => {
      plain.detach(id)
      plain.attach(id, 0, plain.roots().size)
      expect forest.prune(node) == forest.node_for(plain, id)
    }
    :delete => {
      plain.detach(id)
      forest.delete(node)
    }
    :rename => {
      plain.nodes[id].name = name
      forest.rename(node, name)
      expect forest.name_of(node) == name
    }
    :group => {
      parent = plain.group(id, name)
      expect forest.group(node, name) == forest.node_for(plain, parent)
    }
    :ungroup => {
      plain.ungroup(id)
      forest.ungroup(node)
    }
  }
}

// A smallest page has room for 2,000 parentheses or 7 links, and has to be four fifths full unless
// it's on the right edge.
fn expect_full_below(edit pages: Pager, link: Link<Parens>, is_edge: Bool) {
  if link.is_leaf() {
    expect link.items() >= if is_edge { 1 } else { 1600 }
    return
  }

  children = link.children(edit pages)
  expect children.size >= if is_edge { 1 } else { 5 }
  for index, child in children {
    expect_full_below(edit pages, child, is_edge and index == children.size - 1)
  }
}

fn Forest.expect_full_pages(edit self) {
  if @shape is some(root) { expect_full_below(edit @pages, root, is_edge: true) }
}

test "edits agree with relinking plain nodes" (seed: u32, is_tall: Bool) {
  var rng = random.new(seed)
  var plain = random_model(edit rng, if is_tall { tall } else { 8 })
  new_store(plain.text())
  for _ in 0..10 {
    change(
      "store",
      (edit forest) => for _ in 0..4 {
        act(edit forest, edit plain, edit rng, actions[rng.below(actions.size)])
        forest.expect_full_pages()
      },
    )

    expect stored_text() == plain.text()
    expect checked_usage() succeeds
  }
}

test "every pair of nodes in a small forest swaps as plain nodes do" (seed: u32) {
  var rng = random.new(seed)
  var plain = random_model(edit rng, 8)
  new_store(plain.text())
  for a in 1..=8 {
    for b in 1..=8 {
      // The second swap undoes the first, so that each pair starts from the same forest.
      for _ in 0..2 {
        change("store", (edit forest) => swap_in_both(edit forest, edit plain, a, b))
        expect stored_text() == plain.text()
      }
    }
  }

  expect checked_usage() succeeds
}

test "swaps of large branches agree with plain nodes, and keep pages full" (seed: u32) {
  var rng = random.new(seed)
  var plain = random_model(edit rng, tall)
  new_store(plain.text())
  change(
    "store",
    (edit forest) => for _ in 0..20 {
      act(edit forest, edit plain, edit rng, :swap)
      forest.expect_full_pages()
    },
  )

  expect stored_text() == plain.text()
  expect checked_usage() succeeds
}

test "pages stay full as deletes or ungroups thin a forest out, and as groups crowd it" {
  new_store("({",".repeat(18)});".repeat(600))  // Each tree has 20 nodes.
  (action, nodes_left) = each((Action.delete, 3000), (:ungroup, 11_550), (:group, 12_450))

  // A stride that's prime spreads the edits over every page.
  change(
    "store",
    (edit forest) => for turn in 0..450 {
      root = forest.tree(1 + turn * 101 % forest.tree_count()) else panic("it's one of the trees")
      match action {
        :delete => forest.delete(root)
        :ungroup => forest.ungroup(root)
        else => _ = forest.group(root, "")
      }

      forest.expect_full_pages()
    },
  )

  expect open("store").node_count() == nodes_left
  expect checked_usage() succeeds
}

const leaves =
  List.filled_by(1500, index => if index % 10 == 0 { "n{index}" } else { "" }).join(",")

const wide_trees = "(({leaves})a,({leaves})b)c;\n({leaves})d;\n"
const after_move = "(({leaves})b)c;\n({leaves},({leaves})a)d;\n"
const after_swap = "(({leaves})d,({leaves})b)c;\n({leaves})a;\n"

// Gives `rearrange` the nodes a and d of `wide_trees`, each of which spans many pages.
fn change_wide_trees<E>(rearrange: fn(edit Forest, Node, Node) fails E) {
  change("store", (edit forest) => {
    (first, second) = (forest.tree(1) else return, forest.tree(2) else return)
    branch = forest.numbered(first, first.size() / 2) else return
    rearrange(edit forest, branch, second)
  })
}

fn move_large_branch() {
  change_wide_trees((edit forest, a, d) => _ = forest.move(a, :under, d))
}

fn swap_large_branches() {
  change_wide_trees((edit forest, a, d) => _ = forest.swap(a, d))
}

// Cuts the power or fails a write at each step of `work` in turn, and then restarts. `work` has to
// be over by `last_step`.
fn expect_old_or_new(
  before: Str,
  after: Str,
  last_step: Size,
  work: fn() fails io.Error | Unconfirmed | StrayJournal | Damaged | WouldCycle | newick.BadText,
) {
  step = each(0..=last_step)
  Disk.garbles_torn_writes = true
  loses_power = each(true, false)
  if loses_power { Disk.power_loss_after = step } else { Disk.failing_changes = [step] }
  var allowed: List<Text> = [after]
  work() catch failure {
    expect failure is io.Error(_) | Unconfirmed(_)
    allowed = if failure is io.Error(_) { [before] } else { [before, after] }
    expect loses_power or not io.exists("store/journal.draft")
  }

  if step == last_step {
    expect allowed == [after] and io.list_names("store") == ["pages"]
  }

  Disk.failing_changes = []
  Disk.restart(each(0..3))
  survivor = stored_text()
  expect allowed.has(survivor)

  add_trees("e;")
  expect stored_text() == "{survivor}e;\n"
  expect checked_usage() succeeds
}

test "a power cut or a failed write at any step of a move leaves the old forest or the new" {
  new_store(wide_trees)
  expect_old_or_new(wide_trees, after_move, 50, move_large_branch)
}

test "a power cut or a failed write at any step of a swap leaves the old forest or the new" {
  new_store(wide_trees)
  expect_old_or_new(wide_trees, after_swap, 50, swap_large_branches)
}

const long_tree = "{"x".repeat(2000)};\n"

// Leaves a free list of two pages, the first of which has fewer pages than `long_tree` needs.
fn new_store_with_free_pages() {
  new_store("{wide_trees}{"y".repeat(16_000)};")
  change("store", (edit forest) => if forest.tree(3) is some(root) { forest.delete(root) })
}

test "a change uses up one page of the stored free list, and goes on to the next" {
  new_store_with_free_pages()
  file_size = io.read("store/pages").size
  expect checked_usage().free_pages == 62 + 7  // A full page of the list accounts for 62.

  add_trees(long_tree)
  expect checked_usage().free_pages < 62 and io.read("store/pages").size == file_size
}

test "a power cut or a failed write in a change that reuses free pages loses no tree or page" {
  new_store_with_free_pages()
  expect_old_or_new(wide_trees, wide_trees + long_tree, 50, () => add_trees(long_tree))
}

test "a second power cut, in recovery or in the change after it, keeps what survived the first" {
  new_store_with_free_pages()
  Disk.garbles_torn_writes = true

  // The first cut comes early or late in copying the move out of its journal.
  Disk.power_loss_after = each(27, 41)
  move_large_branch()
  Disk.restart(1)
  expect io.exists("store/journal")

  expect_old_or_new(after_move, after_move + long_tree, 70, () => add_trees(long_tree))
}
