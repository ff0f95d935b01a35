// Nodes as runs of parentheses, and the rule for where one may move.
import ./summary { Paren, balances, depth }

// A node is the run from its opening parenthesis to just after its closing one. Any edit to the
// forest makes it stale.
pub data Node { start: Size, end: Size }

// How many nodes its subtree has.
pub fn Node.size(self) -> Size { (@end - @start) / 2 }

// The depth goes up at the node's start, and first comes back at its end.
pub spec fn Node.is_in(self, forest: [Paren]) -> Bool {
  @start + 2 <= @end <= forest.size
    and depth(forest[..@end]) == depth(forest[..@start])
    and every at in @start + 1..@end { depth(forest[..at]) > depth(forest[..@start]) }
}

pub spec fn Node.descends_from(self, other: Node) -> Bool {
  other.start < @start and @end < other.end
}

// Where a node goes: as a target's last child, or as its sibling.
pub type Placement = under | before | after

// Where the node's run goes back in, once it has been cut out. That's none if the move is refused.
pub fn landing(node: Node, placement: Placement, target: Node) -> Size? {
  gap: Size = match placement {
    :under => target.end - 1
    :before => target.start
    :after => target.end
  }

  if gap <= node.start { return gap }
  if gap >= node.end { return gap - (node.end - node.start) }
  none
}

// A move is refused if it would put a node below itself, and never otherwise.
pub proof fn only_cycles_are_refused(
  forest: [Paren],
  node: Node,
  placement: Placement,
  target: Node,
) {
  require node.is_in(forest), target.is_in(forest)
  claim (landing(node, placement, target) is none)
    == (target.descends_from(node) or (target == node and placement is :under))
}

pub spec fn spliced(forest: [Paren], node: Node, at: Int) -> [Paren] {
  require node.start <= node.end <= forest.size, 0 <= at <= forest.size - (node.end - node.start)

  rest = forest[..node.start] + forest[node.end..]
  rest[..at] + forest[node.start..node.end] + rest[at..]
}

// A move that's allowed leaves the parentheses balanced.
pub proof fn moves_keep_balance(forest: [Paren], node: Node, placement: Placement, target: Node) {
  require balances(forest), node.is_in(forest), target.is_in(forest)
  claim if landing(node, placement, target) is some(at) { balances(spliced(forest, node, at)) }

  cut_keeps_balance(forest, node)
  if landing(node, placement, target) is some(at) {
    graft_keeps_balance(forest[..node.start] + forest[node.end..], at, forest[node.start..node.end])
  }
}

proof fn cut_keeps_balance(forest: [Paren], node: Node) {
  require balances(forest), node.is_in(forest)
  claim balances(forest[node.start..node.end])
  claim balances(forest[..node.start] + forest[node.end..])

  rest = forest[..node.start] + forest[node.end..]
  prove every end in 0..=rest.size { depth(rest[..end]) >= 0 }
}

proof fn graft_keeps_balance(stock: [Paren], at: Int, branch: [Paren]) {
  require balances(stock), balances(branch), 0 <= at <= stock.size
  claim balances(stock[..at] + branch + stock[at..])

  whole = stock[..at] + branch + stock[at..]
  prove every end in 0..=whole.size { depth(whole[..end]) >= 0 }
}

// In (()(()))(), the node at 3 is the first root's second child.
test landing {
  Node { start: 3, end: 7 }, :before, Node { start: 1, end: 3 } => 1
  Node { start: 3, end: 7 }, :under, Node { start: 8, end: 10 } => 5
  Node { start: 3, end: 7 }, :after, Node { start: 3, end: 7 }  => 3
  Node { start: 3, end: 7 }, :under, Node { start: 3, end: 7 }  => none
  Node { start: 3, end: 7 }, :after, Node { start: 4, end: 6 }  => none
}
