// Nodes as runs of parentheses, the rule for where one may move, and what edits do to those runs.
part nodes_proofs

import ./summary { Paren, balances, depth, visits }

// A node is the run from its opening parenthesis to just after its closing one. Any edit to the
// forest makes it stale.
pub data Node { start: Size, end: Size }

// How many nodes its subtree has.
pub fn Node.size(self) -> Size { (@end - @start) / 2 }

// The depth goes up at the node's start, and first comes back at its end.
pub spec fn Node.is_in(self, forest: [Paren]) -> Bool {
  @start + 2 <= @end <= forest.size
    and depth(forest[..@end]) == depth(forest[..@start])
    and every at in @start + 1..@end { depth(forest[..at]) > depth(forest[..@start]) }
}

pub spec fn Node.descends_from(self, other: Node) -> Bool {
  other.start < @start and @end < other.end
}

// The other is this node, or is below it.
pub spec fn Node.covers(self, other: Node) -> Bool { @start <= other.start and other.end <= @end }

// A root has depth 0.
pub spec fn Node.depth_in(self, forest: [Paren]) -> Int {
  depth(forest[..min(@start, forest.size)])
}

pub spec fn Node.is_root_of(self, other: Node, forest: [Paren]) -> Bool {
  @is_in(forest) and @depth_in(forest) == 0 and @covers(other)
}

// `found` is the lowest node that covers both, or none if no node does.
pub spec fn is_lowest_over(found: Node?, forest: [Paren], a: Node, b: Node) -> Bool {
  (if found is some(node) {
    node.is_in(forest) and node.covers(a) and node.covers(b)
  } else {
    true
  })
    and every other: Node {
      if other.is_in(forest) and other.covers(a) and other.covers(b) {
        found is some(node) and other.covers(node)
      }
    }
}

// Where a node goes: as a target's last child, or as its sibling.
pub type Placement = under | before | after

// Where the node's run goes back in, once it has been cut out. That's none if the move is refused.
pub fn landing(node: Node, placement: Placement, target: Node) -> Size? {
  gap: Size = match placement {
    :under => target.end - 1
    :before => target.start
    :after => target.end
  }

  if gap <= node.start { return gap }
  if gap >= node.end { return gap - (node.end - node.start) }
  none
}

// These four say what a move, a swap, a group and an ungroup should leave.
pub spec fn relocated<T: Exact>(forest: [T], node: Node, at: Int) -> [T] {
  require node.start <= node.end <= forest.size, 0 <= at <= forest.size - (node.end - node.start)

  rest = forest[..node.start] + forest[node.end..]
  rest[..at] + forest[node.start..node.end] + rest[at..]
}

pub spec fn exchanged<T: Exact>(forest: [T], left: Node, right: Node) -> [T] {
  require left.start <= left.end <= right.start <= right.end <= forest.size

  forest[..left.start]
    + forest[right.start..right.end]
    + forest[left.end..right.start]
    + forest[left.start..left.end]
    + forest[right.end..]
}

pub spec fn wrapped<T: Exact>(forest: [T], node: Node, first: T, last: T) -> [T] {
  require node.start <= node.end <= forest.size

  forest[..node.start] + [first] + forest[node.start..node.end] + [last] + forest[node.end..]
}

pub spec fn unwrapped<T: Exact>(forest: [T], node: Node) -> [T] {
  require node.start + 2 <= node.end <= forest.size

  forest[..node.start] + forest[node.start + 1..node.end - 1] + forest[node.end..]
}

// In (()(()))(), the node at 3 is the first root's second child.
test landing {
  Node { start: 3, end: 7 }, :before, Node { start: 1, end: 3 } => 1
  Node { start: 3, end: 7 }, :under, Node { start: 8, end: 10 } => 5
  Node { start: 3, end: 7 }, :after, Node { start: 3, end: 7 }  => 3
  Node { start: 3, end: 7 }, :under, Node { start: 3, end: 7 }  => none
  Node { start: 3, end: 7 }, :after, Node { start: 4, end: 6 }  => none
}
