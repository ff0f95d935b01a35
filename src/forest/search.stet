// Finds nodes by the forest's shape. Each search climbs one path of pages and comes down another.
part of forest

// The parentheses that a search from `start` would pass, if it never stopped.
spec fn Forest.route(self, start: Int, goal: Goal) -> [Paren] {
  require 0 <= start <= @parens().size

  if goal is :rise(_) { @parens()[..start] } else { @parens()[start..] }
}

// Grows a run from `start` until it meets the goal, and returns its summary. Returns none if the
// forest ends first.
fn Forest.seek(edit self, start: Size, goal: Goal) -> Summary? {
  claim @is_same_as(old self)

  // So whatever it skipped, the answer wasn't there.
  claim if succeeds and @pages.is_faithful and @is_intact() and start <= @parens().size {
    match result {
      some(found) => found.is_answer(@route(start, goal), goal)
      none => is_unmet_before(@route(start, goal), goal, @route(start, goal).size + 1)
    }
  }

  var search =
    Search(goal, proof_only(if start <= @parens().size { @route(start, goal) } else { [] }))
  if @shape is some(root) and not search.is_done() {
    behind = if goal.is_leftward() { root.items() - start } else { start }
    search_below(edit @pages, root, behind, edit search)
  }

  proof if search.is_on_track() { summary.search_ends(search) }
  if search.is_done() { search.passed } else { none }
}

// `behind` is how many of the subtree's parentheses the search has its back to as it starts.
fn search_below(edit pages: Pager, link: Link<Parens>, behind: Size, edit search: Search) {
  spec below = link.written.symbols
  spec is_facing = link.is_true() and (old search).faces_rest(below, behind)
  claim pages.follows(old pages) and search.resumes(old search)
  claim if succeeds and pages.is_faithful and is_facing {
    search.has_crossed(old search, below.size - behind)
  }

  is_leftward = search.goal.is_leftward()
  if link.is_leaf() {
    link.run(edit pages).scan(if is_leftward { link.items() - behind } else { behind }, edit search)
    return
  }

  var children = link.children(edit pages), ignored = behind
  spec stored = children
  spec opened = pages
  if is_leftward { children.reverse() }
  for done, child in children {
    spec ahead = children_ahead(stored, done, is_leftward)

    invariant pages.follows(opened) and search.resumes(old search)
    invariant if pages.is_faithful and is_facing {
      search.faces_rest(ahead, ignored)
        and search.distance() >= (old search).distance()
        and search.distance() + ahead.size - ignored
          == (old search).distance() + below.size - behind
    }

    spec before = search
    spec further = children_ahead(stored, done + 1, is_leftward)
    proof if pages.is_faithful and is_facing {
      one_child_less(stored, done, is_leftward)
      prove child.is_true() and child.written.symbols.size == child.total.opens + child.total.closes
      summary.faces_in_turn(search, child.written.symbols, further, ignored)
    }

    if ignored >= child.items() {
      ignored -= child.items()
    } else if ignored > 0 or not search.skip(child.total) {
      search_below(edit pages, child, ignored, edit search)
      if search.is_done() { return }
      ignored = 0
    }
  }
}

// All that's below the children that a search has yet to come to.
spec fn children_ahead(children: [Link<Parens>], done: Int, is_leftward: Bool) -> [Paren] {
  if not 0 <= done <= children.size { return [] }
  rope.symbols_of(if is_leftward { children[..children.size - done] } else { children[done..] })
}

proof fn one_child_less(children: [Link<Parens>], done: Int, is_leftward: Bool) {
  require 0 <= done < children.size

  spec further = children_ahead(children, done + 1, is_leftward)
  claim children_ahead(children, done, is_leftward)
    == if is_leftward {
      further + children[children.size - done - 1].written.symbols
    } else {
      children[done].written.symbols + further
    }

  rope.one_more_link(children, children.size - done - 1)
  prove identical(children[done..], [children[done]] + children[done + 1..])
}

// For a goal that a balanced forest is sure to meet.
fn Forest.reach(edit self, start: Size, goal: Goal) -> Summary {
  claim @is_same_as(old self)
  claim if succeeds and @pages.is_faithful and @is_intact() and start <= @parens().size {
    result.is_answer(@route(start, goal), goal)
  }

  @seek(start, goal) else fail Damaged { problem: "its summaries don't match its parentheses" }
}

fn Forest.summary_before(edit self, position: Size) -> Summary { @reach(0, :length(position)) }

fn Forest.node_starting_at(edit self, start: Size) -> Node {
  claim @is_same_as(old self)
  claim if succeeds and @pages.is_faithful and @is_intact() and @parens().get(start) == Paren.open {
    @has(result) and result.start == start
  }

  rest = @reach(start + 1, :fall(1))
  proof if @pages.is_faithful and @is_intact() and start < @parens().size {
    answers.fall_ends(@parens(), start + 1, 1, rest)
  }

  Node { start, end: start + 1 + rest.size() }
}

// Returns a tree's root. The first tree is number 1.
pub fn Forest.tree(edit self, number: Int) -> Node? {
  claim @is_same_as(old self)
  claim if succeeds and @pages.is_faithful and @is_intact() {
    match result {
      some(root) => @has(root)
        and root.depth_in(@parens()) == 0
        and visits(@parens()[..root.start], 0) == number - 1
      none => not 1 <= number <= visits(@parens(), 0)
    }
  }

  if not 1 <= number <= @tree_count() { return none }
  earlier_trees = @reach(0, :siblings(number - 1))
  start = earlier_trees.size()
  proof if @pages.is_faithful and @is_intact() {
    answers.trees_end(@parens(), number - 1, earlier_trees)
    prove start < @parens().size
    answers.depth_moves_by_one(@parens(), start)
    prove @parens()[start] is :open
  }

  @node_starting_at(start)
}

// A subtree's nodes are numbered from 1 as their names are printed, so its root comes last.
pub fn Forest.numbered(edit self, root: Node, number: Int) -> Node? {
  claim @is_same_as(old self)
  claim if succeeds and @pages.is_faithful and @has(root) {
    match result {
      some(node) => @has(node)
        and root.covers(node)
        and @parens()[root.start..node.end].count_of(:close) == number
      none => not 1 <= number <= (root.end - root.start) / 2
    }
  }

  if not 1 <= number <= root.size() { return none }
  counted = @reach(root.start, :closes(number))
  end = root.start + counted.size()
  rest = @reach(end - 1, :rise(1))
  node = Node { start: end - 1 - rest.size(), end }
  proof if @pages.is_faithful and @has(root) {
    answers.closes_end(@parens(), root.start, number, counted)
    answers.rise_starts(@parens(), end - 1, 1, rest)
    answers.count_stays_inside(@parens(), root, node)
  }

  node
}

// A root has depth 0.
pub data Location { tree: Int, number: Int, depth: Int }

pub fn Forest.locate(edit self, node: Node) -> Location {
  claim @is_same_as(old self)

  // So `tree` and `numbered` lead from a printed address back to this node.
  claim if succeeds and @pages.is_faithful and @has(node) {
    result.depth == node.depth_in(@parens()) and every root: Node {
      if root.is_root_of(node, @parens()) {
        result.tree == visits(@parens()[..root.start], 0) + 1
          and result.number == @parens()[root.start..node.end].count_of(:close)
      }
    }
  }

  before = @summary_before(node.start)
  earlier_trees = @reach(0, :siblings(before.lows))
  proof if @pages.is_faithful and @has(node) {
    answers.length_dips(@parens(), 0, node.start, before)
    answers.trees_end(@parens(), before.lows, earlier_trees)
    prove every root: Node {
      if root.is_root_of(node, @parens()) {
        root.start == earlier_trees.opens + earlier_trees.closes
          and @parens()[root.start..node.end].count_of(:close)
            == before.closes - earlier_trees.closes + (node.end - node.start) / 2
      }
    } by {
      answers.tree_starts(@parens(), root, node, earlier_trees.opens + earlier_trees.closes)
    }
  }

  Location {
    tree: before.lows + 1,
    number: before.closes - earlier_trees.closes + node.size(),
    depth: before.end_depth(),
  }
}

// Level 0 is the node itself, and level 1 its parent.
pub fn Forest.ancestor(edit self, node: Node, levels: Size) -> Node? {
  claim @is_same_as(old self)
  claim if succeeds and @pages.is_faithful and @has(node) {
    match result {
      some(above) => @has(above)
        and above.covers(node)
        and above.depth_in(@parens()) == node.depth_in(@parens()) - levels
      none => node.depth_in(@parens()) < levels
    }
  }

  leftward = @seek(node.start, :rise(levels)) else {
    proof if @pages.is_faithful and @has(node) {
      answers.rise_stays_high(@parens(), node.start, levels, node.start + 1)
      prove depth(@parens()[..0]) > node.depth_in(@parens()) - levels
    }

    return none
  }

  rightward = @reach(node.end, :fall(levels))
  proof if @pages.is_faithful and @has(node) {
    answers.rise_starts(@parens(), node.start, levels, leftward)
    answers.fall_ends(@parens(), node.end, levels, rightward)
  }

  Node { start: node.start - leftward.size(), end: node.end + rightward.size() }
}

// The lowest node that has both in its subtree, or none if they're in different trees.
pub fn Forest.common_ancestor(edit self, a: Node, b: Node) -> Node? {
  claim @is_same_as(old self)
  claim if succeeds and @pages.is_faithful and @has(a) and @has(b) {
    nodes.is_lowest_over(result, @parens(), a, b)
  }

  (first, second) = if a.start <= b.start { (a, b) } else { (b, a) }

  // The way from inside one to inside the other climbs just as far as that ancestor.
  between = @reach(first.start + 1, :length(second.start - first.start))
  shared = @ancestor(first, -between.lowest)
  proof if @pages.is_faithful and @has(a) and @has(b) {
    answers.length_dips(@parens(), first.start + 1, second.start - first.start, between)

    // This is why that ancestor is the lowest.
    answers.lowest_dip_meets(@parens(), first, second, -between.lowest, shared)
  }

  shared
}
