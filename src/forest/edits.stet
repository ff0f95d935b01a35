// Rearranges a forest. An edit that moves a node returns its new position.
part of forest

fn Forest.splice<E>(edit self, rearrange: fn(edit Stretch, edit Pager) fails E) {
  var whole = stretch.take_apart(edit @pages, @shape, @names)
  rearrange(edit whole, edit @pages)
  (@shape, @names) = whole.join(edit @pages)
}

// `at` is a position in the forest without the node.
fn Forest.relocate(edit self, node: Node, at: Size) -> Node {
  @splice((edit whole, edit pages) => {
    branch = whole.cut_out(edit pages, node.start, node.end)
    whole.insert(edit pages, at, branch)
  })

  Node { start: at, end: at + node.end - node.start }
}

pub data WouldCycle {}

WouldCycle is Shown {
  fn text(self) -> Text { "a node can't move into its own subtree" }
}

// Moves a node, with all that's below it. The target may be in another tree.
pub fn Forest.move(edit self, node: Node, placement: Placement, target: Node) -> Node {
  claim if target.start < target.end and target.descends_from(node) {
    fails WouldCycle and stretch.take_apart never called
  }

  claim before Forest.relocate(_, moved, at) {
    moved == node and nodes.landing(node, placement, target) == at
  }

  at = nodes.landing(node, placement, target) else fail WouldCycle {}
  @relocate(node, at)
}

// Cuts a branch off, and keeps it as the forest's last tree.
pub fn Forest.prune(edit self, node: Node) -> Node {
  @relocate(node, @summary().size() - (node.end - node.start))
}

pub fn Forest.delete(edit self, node: Node) {
  @splice((edit whole, edit pages) => whole.erase(edit pages, node.start, node.end))
}

pub fn Forest.rename(edit self, node: Node, name: Name) {
  @splice((edit whole, edit pages) => {
    whole.erase(edit pages, node.end - 1, node.end)
    whole.insert(edit pages, node.end - 1, stretch.closing(name))
  })
}

// Puts a new node between this one and its parent, so that a branch can be grafted onto that edge.
// Returns the new node.
pub fn Forest.group(edit self, node: Node, name: Name) -> Node {
  @splice((edit whole, edit pages) => {
    whole.insert(edit pages, node.end, stretch.closing(name))
    whole.insert(edit pages, node.start, stretch.opening())
  })

  Node { start: node.start, end: node.end + 2 }
}

// Removes just this node. Its children take its place.
pub fn Forest.ungroup(edit self, node: Node) {
  @splice((edit whole, edit pages) => {
    whole.erase(edit pages, node.end - 1, node.end)
    whole.erase(edit pages, node.start, node.start + 1)
  })
}
