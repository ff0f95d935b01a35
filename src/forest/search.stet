// Finds nodes by the forest's shape. Each search climbs one path of pages and comes down another.
part of forest

// Grows a run from `start` until it meets the goal, and returns its summary. Returns none if the
// forest ends first.
fn Forest.seek(edit self, start: Size, goal: Goal) -> Summary? {
  var search = Search(goal, proof_only([]))
  if @shape is some(root) and not search.is_done() {
    behind = if goal.is_leftward() { root.items() - start } else { start }
    search_below(edit @pages, root, behind, edit search)
  }

  if search.is_done() { search.passed } else { none }
}

// `behind` is how many of the subtree's parentheses the search has its back to as it starts.
fn search_below(edit pages: Pager, link: Link<Parens>, behind: Size, edit search: Search) {
  claim pages.follows(old pages)

  is_leftward = search.goal.is_leftward()
  if link.is_leaf() {
    link.run(edit pages).scan(if is_leftward { link.items() - behind } else { behind }, edit search)
    return
  }

  var children = link.children(edit pages), ignored = behind
  if is_leftward { children.reverse() }
  for child in children {
    if ignored >= child.items() {
      ignored -= child.items()
    } else if ignored > 0 or not search.skip(child.total) {
      search_below(edit pages, child, ignored, edit search)
      if search.is_done() { return }
      ignored = 0
    }
  }
}

// For a goal that a balanced forest is sure to meet.
fn Forest.reach(edit self, start: Size, goal: Goal) -> Summary {
  @seek(start, goal) else fail Damaged { problem: "its summaries don't match its parentheses" }
}

fn Forest.summary_before(edit self, position: Size) -> Summary { @reach(0, :length(position)) }

fn Forest.node_starting_at(edit self, start: Size) -> Node {
  Node { start, end: start + 1 + @reach(start + 1, :fall(1)).size() }
}

// Returns a tree's root. The first tree is number 1.
pub fn Forest.tree(edit self, number: Int) -> Node? {
  if not 1 <= number <= @tree_count() { return none }
  start = @reach(0, :siblings(number - 1)).size()
  @node_starting_at(start)
}

// A subtree's nodes are numbered from 1 as their names are printed, so its root comes last.
pub fn Forest.numbered(edit self, root: Node, number: Int) -> Node? {
  if not 1 <= number <= root.size() { return none }
  end = root.start + @reach(root.start, :closes(number)).size()
  Node { start: end - 1 - @reach(end - 1, :rise(1)).size(), end }
}

// A root has depth 0.
pub data Location { tree: Int, number: Int, depth: Int }

pub fn Forest.locate(edit self, node: Node) -> Location {
  before = @summary_before(node.start)
  earlier_trees = @reach(0, :siblings(before.lows))
  Location {
    tree: before.lows + 1,
    number: before.closes - earlier_trees.closes + node.size(),
    depth: before.end_depth(),
  }
}

// Level 0 is the node itself, and level 1 its parent.
pub fn Forest.ancestor(edit self, node: Node, levels: Size) -> Node? {
  leftward = try @seek(node.start, :rise(levels))
  rightward = @reach(node.end, :fall(levels))
  Node { start: node.start - leftward.size(), end: node.end + rightward.size() }
}

// The lowest node that has both in its subtree, or none if they're in different trees.
pub fn Forest.common_ancestor(edit self, a: Node, b: Node) -> Node? {
  (first, second) = if a.start <= b.start { (a, b) } else { (b, a) }

  // The way from inside one to inside the other climbs just as far as that ancestor.
  between = @reach(first.start + 1, :length(second.start - first.start))
  @ancestor(first, -between.lowest)
}
