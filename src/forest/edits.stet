// Each edit returns its node's new position, if the node is still there.
part of forest

fn Forest.splice<E>(edit self, rearrange: fn(edit Stretch, edit Pager) fails E) {
  var whole = stretch.take_apart(edit @pages, @shape, @names)
  rearrange(edit whole, edit @pages)
  (@shape, @names) = whole.join(edit @pages)
}

// `at` is a position in the forest without the node.
fn Forest.relocate(edit self, node: Node, at: Size) -> Node {
  @splice((edit whole, edit pages) => {
    branch = whole.cut_out(edit pages, node.start, node.end)
    whole.insert(edit pages, at, branch)
  })

  Node { start: at, end: at + node.end - node.start }
}

pub data WouldCycle {}

WouldCycle is Shown {
  fn text(self) -> Text { "a node can't move into its own subtree" }
}

// Moves a node, with all that's below it. The target may be in another tree.
pub fn Forest.move(edit self, node: Node, placement: Placement, target: Node) -> Node {
  claim if target.start < target.end and target.descends_from(node) {
    fails WouldCycle and Forest.relocate never called
  }

  claim before Forest.relocate(_, moved, at) {
    moved == node and nodes.landing(node, placement, target) == at
  }

  at = nodes.landing(node, placement, target) else fail WouldCycle {}
  @relocate(node, at)
}

// Cuts a branch off, and keeps it as the forest's last tree.
pub fn Forest.prune(edit self, node: Node) -> Node {
  @relocate(node, @summary().size() - (node.end - node.start))
}
