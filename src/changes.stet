// The commands that rearrange a forest.
import cli
import ./address { Address }
import ./forest/forest { Forest }
import ./shape/nodes { Node, Placement }

pub type Change =
  | move(node: Address, placement: Placement, target: Address)  // regraft a branch
  | prune(node: Address)  // cut a branch off, and keep it as the last tree

pub Change is cli.Cli

// Returns a line for the user. It has the node's new address, since changes renumber nodes.
pub fn Change.apply(self, edit trees: Forest) -> Text {
  match self {
    :move(wanted, placement, target) => {
      (node, anchor) = (wanted.resolve(edit trees), target.resolve(edit trees))
      moved = trees.move(node, placement, anchor)
      "moved to {address.of_node(edit trees, moved)}"
    }
    :prune(wanted) => {
      pruned = trees.prune(wanted.resolve(edit trees))
      "pruned to {address.of_node(edit trees, pruned)}"
    }
  }
}
