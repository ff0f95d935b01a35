// Finds nodes by the forest's shape. Each search climbs one path of pages and comes down another.
part of forest

// Grows a run from `start` until it meets the goal, and returns its summary. Returns none if the
// forest ends first.
fn Forest.seek(edit self, start: Size, goal: Goal) -> Summary? {
  var search = Search(goal)
  if @shape is some(root) and not search.is_done() {
    behind = if goal.is_leftward() { root.items() - start } else { start }
    search_below(edit @pages, root, behind, edit search)
  }

  if search.is_done() { search.passed } else { none }
}

// `behind` is how many of the subtree's parentheses the search has its back to as it starts.
fn search_below(edit pages: Pager, link: Link<Parens>, behind: Size, edit search: Search) {
  is_leftward = search.goal.is_leftward()
  if link.is_leaf() {
    link.run(edit pages).scan(if is_leftward { link.items() - behind } else { behind }, edit search)
    return
  }

  var children = link.children(edit pages), ignored = behind
  if is_leftward { children.reverse() }
  for child in children {
    if ignored >= child.items() {
      ignored -= child.items()
    } else if ignored > 0 or not search.skip(child.total) {
      search_below(edit pages, child, ignored, edit search)
      if search.is_done() { return }
      ignored = 0
    }
  }
}

// For a goal that a balanced forest is sure to meet.
fn Forest.reach(edit self, start: Size, goal: Goal) -> Summary {
  @seek(start, goal) else fail Damaged { problem: "its summaries don't match its parentheses" }
}

fn Forest.summary_before(edit self, position: Size) -> Summary { @reach(0, :length(position)) }

fn Forest.node_starting_at(edit self, start: Size) -> Node {
  Node { start, end: start + 1 + @reach(start + 1, :fall(1)).size() }
}

// Returns a tree's root. The first tree is number 1.
pub fn Forest.tree(edit self, number: Int) -> Node? {
  if not 1 <= number <= @tree_count() { return none }
  start = @reach(0, :siblings(number - 1)).size()
  @node_starting_at(start)
}
