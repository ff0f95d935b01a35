// Proofs that only cycles are refused, and that each kind of edit keeps a forest whole.
part of nodes

// A move is refused if it would put a node below itself, and never otherwise.
pub proof fn only_cycles_are_refused(
  forest: [Paren],
  node: Node,
  placement: Placement,
  target: Node,
) {
  require node.is_in(forest), target.is_in(forest)
  claim (landing(node, placement, target) is none)
    == (target.descends_from(node) or (target == node and placement is :under))
}

pub proof fn moves_lose_nothing<T: Exact>(forest: [T], node: Node, at: Int) {
  require node.start <= node.end <= forest.size, 0 <= at <= forest.size - (node.end - node.start)
  claim is_permutation(relocated(forest, node, at), forest)
}

// Wherever a node's run goes back in, the parentheses balance and the run is still a node.
pub proof fn moves_keep_balance(forest: [Paren], node: Node, at: Int, moved: Node) {
  require balances(forest), node.is_in(forest), 0 <= at <= forest.size - (node.end - node.start)
  require moved.start == at, moved.end == at + node.end - node.start
  claim balances(relocated(forest, node, at)) and moved.is_in(relocated(forest, node, at))

  cut_keeps_balance(forest, node)
  rest = forest[..node.start] + forest[node.end..]
  graft_keeps_balance(rest, at, forest[node.start..node.end])
  prove every end in moved.start..=moved.end {
    depth(relocated(forest, node, at)[..end])
      == depth(rest[..at]) + depth(forest[..end - at + node.start]) - depth(forest[..node.start])
  }
}

pub proof fn exchanges_lose_nothing<T: Exact>(forest: [T], left: Node, right: Node) {
  require left.start <= left.end <= right.start <= right.end <= forest.size
  claim is_permutation(exchanged(forest, left, right), forest)
}

// The parentheses still balance, and each run is still a node.
pub proof fn exchanges_keep_balance(
  forest: [Paren],
  left: Node,
  right: Node,
  new_left: Node,
  new_right: Node,
) {
  require balances(forest), left.is_in(forest), right.is_in(forest), left.end <= right.start
  require new_left.start == right.end - (left.end - left.start), new_left.end == right.end
  require new_right.start == left.start, new_right.end == left.start + right.end - right.start

  spec whole = exchanged(forest, left, right)
  claim balances(whole) and new_left.is_in(whole) and new_right.is_in(whole)

  climb = left.depth_in(forest) - right.depth_in(forest)
  prove every end in 0..=left.start { depth(whole[..end]) == depth(forest[..end]) }
  prove every end in new_right.start..=new_right.end {
    depth(whole[..end]) == depth(forest[..end - new_right.start + right.start]) + climb
  }

  prove every end in new_right.end..=new_left.start {
    depth(whole[..end]) == depth(forest[..end - new_right.end + left.end])
  }

  prove every end in new_left.start..=new_left.end {
    depth(whole[..end]) == depth(forest[..end - new_left.start + left.start]) - climb
  }

  prove every end in right.end..=whole.size { depth(whole[..end]) == depth(forest[..end]) }
}

// A node's run comes back down only at its end.
proof fn node_ends_once(forest: [Paren], node: Node, level: Int) {
  require node.is_in(forest), level <= 0
  claim visits(forest[node.start..node.end], level) == if level == 0 { 1 } else { 0 }

  inside = forest[node.start + 1..node.end - 1]
  node_has_own_pair(forest, node)
  summary.no_visits_below_lowest(inside, level - 1)
  summary.visits_of_joined([:open], inside, level)
}

// Putting a node's run into a gap adds a tree just if the gap is between trees.
proof fn graft_counts(front: [Paren], forest: [Paren], node: Node, back: [Paren]) {
  require node.is_in(forest), depth(front) >= 0
  claim visits(front + forest[node.start..node.end] + back, 0)
    == visits(front + back, 0) + if depth(front) == 0 { 1 } else { 0 }

  branch = forest[node.start..node.end]
  node_ends_once(forest, node, -depth(front))
  summary.visits_of_joined(front, branch, 0)
}

pub proof fn exchanges_keep_trees(forest: [Paren], left: Node, right: Node) {
  require balances(forest), left.is_in(forest), right.is_in(forest), left.end <= right.start
  claim visits(exchanged(forest, left, right), 0) == visits(forest, 0)

  (front, between, back) =
    (forest[..left.start], forest[left.end..right.start], forest[right.end..])
  (left_run, right_run) = (forest[left.start..left.end], forest[right.start..right.end])

  // Take both runs out, and put each back in the other's gap.
  prove forest == front + left_run + (between + right_run + back)
  graft_counts(front, forest, left, between + right_run + back)
  graft_counts(front + between, forest, right, back)
  graft_counts(front + between, forest, left, back)
  graft_counts(front, forest, right, between + left_run + back)
}

// A node's run starts with its own opening parenthesis, and ends with its closing one.
pub proof fn node_has_own_pair(forest: [Paren], node: Node) {
  require node.is_in(forest)
  claim forest[node.start] is :open and forest[node.end - 1] is :close

  prove depth(forest[..node.end - 1]) > depth(forest[..node.start])
}

pub proof fn wrapping_keeps_balance(forest: [Paren], node: Node, parent: Node) {
  require balances(forest),
    node.is_in(forest),
    parent.start == node.start,
    parent.end == node.end + 2

  spec whole = wrapped(forest, node, Paren.open, Paren.close)
  claim balances(whole) and parent.is_in(whole)

  prove every end in 0..=node.start { depth(whole[..end]) == depth(forest[..end]) }
  prove every end in node.start + 1..=node.end + 1 {
    depth(whole[..end]) == depth(forest[..end - 1]) + 1
  }

  prove every end in node.end + 2..=whole.size { depth(whole[..end]) == depth(forest[..end - 2]) }
}

pub proof fn unwrapping_keeps_balance(forest: [Paren], node: Node) {
  require balances(forest), node.is_in(forest)
  claim balances(unwrapped(forest, node))

  whole = unwrapped(forest, node)
  prove every end in 0..=node.start { depth(whole[..end]) == depth(forest[..end]) }
  prove every end in node.start..=node.end - 2 {
    depth(whole[..end]) == depth(forest[..end + 1]) - 1
  }

  prove every end in node.end - 2..=whole.size { depth(whole[..end]) == depth(forest[..end + 2]) }
}

pub proof fn cut_keeps_balance(forest: [Paren], node: Node) {
  require balances(forest), node.is_in(forest)
  claim balances(forest[node.start..node.end])
  claim balances(forest[..node.start] + forest[node.end..])

  rest = forest[..node.start] + forest[node.end..]
  prove every end in 0..=rest.size { depth(rest[..end]) >= 0 }
}

pub proof fn graft_keeps_balance(stock: [Paren], at: Int, branch: [Paren]) {
  require balances(stock), balances(branch), 0 <= at <= stock.size
  claim balances(stock[..at] + branch + stock[at..])

  whole = stock[..at] + branch + stock[at..]
  prove every end in 0..=whole.size { depth(whole[..end]) >= 0 }
}
