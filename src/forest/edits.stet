// Rearranges a forest. An edit that moves a node returns its new position.
//
// Each edit claims exactly what the forest holds afterward, names and all, and that it's intact.
part of forest

// Makes any edit: it takes the forest apart, lets `rearrange` cut and insert, and joins it again.
fn Forest.splice<E>(edit self, rearrange: fn(edit Stretch, edit Pager) fails E) {
  var whole = stretch.take_apart(edit @pages, @shape, @names)
  rearrange(edit whole, edit @pages)
  (@shape, @names) = whole.join(edit @pages)
}

// `at` is a position in the forest without the node.
fn Forest.relocate(edit self, node: Node, at: Size) -> Node {
  spec before = (old self).tokens()
  claim if succeeds and @pages.is_faithful and (old self).has(node) {
    at + node.end - node.start <= before.size
      and @holds(relocated(before, node, at))
      and @has(result)
  }

  claim if succeeds {
    result.start == at and result.end == at + node.end - node.start
  }

  @splice((edit whole, edit pages) => {
    branch = whole.cut_out(edit pages, node.start, node.end)
    whole.insert(edit pages, at, branch)
  })

  moved = Node { start: at, end: at + node.end - node.start }
  proof if @pages.is_faithful and (old self).has(node) {
    prove @parens() == relocated((old self).parens(), node, at)
    nodes.moves_keep_balance((old self).parens(), node, at, moved)
    nodes.moves_lose_nothing(before, node, at)
  }

  moved
}

pub data WouldCycle {}

WouldCycle is Shown {
  fn text(self) -> Text { "a node can't move into its own subtree" }
}

// The node's run has gone to the gap before `before[gap]`, where it's now `moved`, and the rest are
// in the same order.
spec fn is_regrafted(after: [Token], before: [Token], node: Node, gap: Int, moved: Node) -> Bool {
  require node.start <= node.end <= before.size

  branch = before[node.start..node.end]
  if 0 <= gap <= node.start {
    after == before[..gap] + branch + before[gap..node.start] + before[node.end..]
      and moved.start == gap
  } else {
    node.end <= gap <= before.size
      and after == before[..node.start] + before[node.end..gap] + branch + before[gap..]
      and moved.end == gap
  }
}

// Moves a node, with all that's below it. The target may be in another tree.
pub fn Forest.move(edit self, node: Node, placement: Placement, target: Node) -> Node {
  claim if target.start < target.end and target.descends_from(node) {
    fails WouldCycle and stretch.take_apart never called
  }

  claim if target == node and placement is :under and (old self).has(node) {
    fails WouldCycle and stretch.take_apart never called
  }

  claim if fails WouldCycle and (old self).has(node) and (old self).has(target) {
    target.descends_from(node) or (target == node and placement is :under)
  }

  claim before Forest.relocate(_, moved, at) {
    moved == node and nodes.landing(node, placement, target) == at
  }

  spec before = (old self).tokens()
  claim if succeeds and @pages.is_faithful and (old self).has(node) and (old self).has(target) {
    @has(result)
      and @tokens()[result.start..result.end] == before[node.start..node.end]
      and match placement {
        :under => is_regrafted(@tokens(), before, node, target.end - 1, result)
        :before => is_regrafted(@tokens(), before, node, target.start, result)
        :after => is_regrafted(@tokens(), before, node, target.end, result)
      }
  }

  proof if @has(node) and @has(target) {
    nodes.only_cycles_are_refused(@parens(), node, placement, target)
  }

  at = nodes.landing(node, placement, target) else fail WouldCycle {}
  @relocate(node, at)
}

// Returns the two nodes' new positions, in the order that they were given.
fn Forest.exchange(edit self, left: Node, right: Node) -> (Node, Node) {
  require left.end <= right.start

  spec before = (old self).tokens()
  claim if succeeds and @pages.is_faithful and (old self).has(left) and (old self).has(right) {
    @holds(exchanged(before, left, right))
      and @has(result.0)
      and @has(result.1)
      and is_permutation(@tokens(), before)
      and visits(@parens(), 0) == visits((old self).parens(), 0)
  }

  claim if succeeds {
    result.0.start == right.end - (left.end - left.start)
      and result.0.end == right.end
      and result.1.start == left.start
      and result.1.end == left.start + right.end - right.start
  }

  left_length = left.end - left.start
  @splice((edit whole, edit pages) => {
    right_branch = whole.cut_out(edit pages, right.start, right.end)
    left_branch = whole.cut_out(edit pages, left.start, left.end)
    whole.insert(edit pages, right.start - left_length, left_branch)
    whole.insert(edit pages, left.start, right_branch)
  })

  new_left = Node { start: right.end - left_length, end: right.end }
  new_right = Node { start: left.start, end: left.start + right.end - right.start }
  proof if @pages.is_faithful and (old self).has(left) and (old self).has(right) {
    prove @tokens() == exchanged(before, left, right)
    prove @parens() == exchanged((old self).parens(), left, right)
    nodes.exchanges_keep_balance((old self).parens(), left, right, new_left, new_right)
    nodes.exchanges_keep_trees((old self).parens(), left, right)
    nodes.exchanges_lose_nothing(before, left, right)
  }

  (new_left, new_right)
}

// Two nodes trade places, each with all that's below it. Returns where `a` is now, and then `b`.
pub fn Forest.swap(edit self, a: Node, b: Node) -> (Node, Node) {
  spec is_nested = a.descends_from(b) or b.descends_from(a)
  spec had_both = (old self).has(a) and (old self).has(b)
  claim if had_both { (fails WouldCycle) == is_nested }
  claim if had_both and is_nested { stretch.take_apart never called }
  claim if a == b { succeeds and result == (a, b) and identical(self, old self) }

  spec before = (old self).tokens()
  claim if succeeds and @pages.is_faithful and had_both {
    @has(result.0)
      and @has(result.1)
      and @tokens()[result.0.start..result.0.end] == before[a.start..a.end]
      and @tokens()[result.1.start..result.1.end] == before[b.start..b.end]
      and if a.end <= b.start {
        @holds(exchanged(before, a, b)) and result.0.end == b.end and result.1.start == a.start
      } else if b.end <= a.start {
        @holds(exchanged(before, b, a)) and result.0.start == b.start and result.1.end == a.end
      } else {
        @holds(before)
      }
  }

  // No node, name or tree is gained or lost.
  claim if succeeds and @pages.is_faithful and had_both {
    is_permutation(@tokens(), before) and visits(@parens(), 0) == visits((old self).parens(), 0)
  }

  if a == b { return (a, b) }
  if a.end <= b.start { return @exchange(a, b) }
  if b.end > a.start { fail WouldCycle {} }  // Two nodes overlap only if one is below the other.
  (new_b, new_a) = @exchange(b, a)
  (new_a, new_b)
}

// Cuts a branch off, and keeps it as the forest's last tree.
pub fn Forest.prune(edit self, node: Node) -> Node {
  spec before = (old self).tokens()
  claim if succeeds and @pages.is_faithful and (old self).has(node) {
    @holds(before[..node.start] + before[node.end..] + before[node.start..node.end])
      and @has(result)
      and result.end == before.size
  }

  @relocate(node, @summary().size() - (node.end - node.start))
}

pub fn Forest.delete(edit self, node: Node) {
  spec before = (old self).tokens()
  claim if succeeds and @pages.is_faithful and (old self).has(node) {
    @holds(before[..node.start] + before[node.end..])
  }

  @splice((edit whole, edit pages) => whole.erase(edit pages, node.start, node.end))
  proof if @pages.is_faithful and (old self).has(node) {
    prove @parens() == (old self).parens()[..node.start] + (old self).parens()[node.end..]
    nodes.cut_keeps_balance((old self).parens(), node)
  }
}

pub fn Forest.rename(edit self, node: Node, name: Name) {
  spec before = (old self).tokens()
  claim if succeeds and @pages.is_faithful and (old self).has(node) {
    @holds(before.with_item_at(node.end - 1, Token.close(name.bytes)))
      and @parens() == (old self).parens()
  }

  @splice((edit whole, edit pages) => {
    whole.erase(edit pages, node.end - 1, node.end)
    whole.insert(edit pages, node.end - 1, stretch.closing(name))
  })

  proof if @pages.is_faithful and (old self).has(node) {
    nodes.node_has_own_pair((old self).parens(), node)
    prove @tokens() == before.with_item_at(node.end - 1, Token.close(name.bytes))
    prove @parens() == (old self).parens()
  }
}

// Puts a new node between this one and its parent, so that a branch can be grafted onto that edge.
// Returns the new node.
pub fn Forest.group(edit self, node: Node, name: Name) -> Node {
  spec before = (old self).tokens()
  claim if succeeds and @pages.is_faithful and (old self).has(node) {
    @holds(wrapped(before, node, Token.open, Token.close(name.bytes)))
      and @has(result)
      and result.start == node.start
  }

  @splice((edit whole, edit pages) => {
    whole.insert(edit pages, node.end, stretch.closing(name))
    whole.insert(edit pages, node.start, stretch.opening())
  })

  parent = Node { start: node.start, end: node.end + 2 }
  proof if @pages.is_faithful and (old self).has(node) {
    prove @tokens() == wrapped(before, node, Token.open, Token.close(name.bytes))
    prove @parens() == wrapped((old self).parens(), node, Paren.open, Paren.close)
    nodes.wrapping_keeps_balance((old self).parens(), node, parent)
  }

  parent
}

// Removes just this node. Its children take its place.
pub fn Forest.ungroup(edit self, node: Node) {
  spec before = (old self).tokens()
  claim if succeeds and @pages.is_faithful and (old self).has(node) {
    @holds(unwrapped(before, node))
  }

  @splice((edit whole, edit pages) => {
    whole.erase(edit pages, node.end - 1, node.end)
    whole.erase(edit pages, node.start, node.start + 1)
  })

  proof if @pages.is_faithful and (old self).has(node) {
    prove @parens() == unwrapped((old self).parens(), node)
    nodes.unwrapping_keeps_balance((old self).parens(), node)
  }
}
