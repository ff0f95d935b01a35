// The commands that rearrange a forest.
import cli
import io
import shlex
import ./address { Address }
import ./forest/forest { Forest }
import ./pages/failures { Damaged }
import ./shape/nodes { Placement }
import ./typed_name { TypedName }

pub type Change =
  | move(node: Address, placement: Placement, target: Address)  // put it under, before or after
  | swap(node: Address, other: Address)  // let two branches trade places
  | prune(node: Address)  // cut a branch off, and keep it as the last tree
  | delete(node: Address)  // remove a branch, or a whole tree
  | rename(node: Address, name: TypedName)  // set a node's name
  | group(node: Address, name: TypedName?)  // put a new parent above a node
  | ungroup(node: Address)  // replace a node with its children

pub Change is cli.Cli

// Returns a line for the user. It has the node's new address, since changes renumber nodes.
pub fn Change.apply(self, edit trees: Forest) -> Text {
  claim if succeeds { trees.is_kept_intact(old trees) }

  match self {
    :move(wanted, placement, target) => {
      (node, anchor) = (wanted.resolve(edit trees), target.resolve(edit trees))
      moved = trees.move(node, placement, anchor)
      "moved to {address.of_node(edit trees, moved)}"
    }
    :swap(wanted, other) => {
      (a, b) = (wanted.resolve(edit trees), other.resolve(edit trees))
      (new_a, new_b) = trees.swap(a, b)
      "swapped to {address.of_node(edit trees, new_a)} and {address.of_node(edit trees, new_b)}"
    }
    :prune(wanted) => {
      pruned = trees.prune(wanted.resolve(edit trees))
      "pruned to {address.of_node(edit trees, pruned)}"
    }
    :delete(wanted) => {
      node = wanted.resolve(edit trees)
      trees.delete(node)
      "deleted {node.size().with_noun("node", "nodes")}"
    }
    :rename(wanted, typed) => {
      node = wanted.resolve(edit trees)
      trees.rename(node, typed.name)
      "renamed {address.of_node(edit trees, node)}"
    }
    :group(wanted, typed) => {
      parent = trees.group(wanted.resolve(edit trees), typed?.name else "")
      "grouped under {address.of_node(edit trees, parent)}"
    }
    :ungroup(wanted) => {
      trees.ungroup(wanted.resolve(edit trees))
      "ungrouped"
    }
  }
}

pub data RefusedLine { line: Int, reason: Text }

RefusedLine is Shown {
  fn text(self) -> Text { "line {@line}: {@reason}" }
}

// Makes the change on each line, and returns how many there were. Each sees those before it.
pub fn apply_lines(edit trees: Forest, script: [u8]) -> Int {
  claim if succeeds { trees.is_kept_intact(old trees) }

  // A line that's cut short can name another node, so a batch that ends in one changes nothing.
  claim if not script.is_empty() and script.last() != '\n' { fails and Change.apply never called }

  if script.last() is some(last) and last != '\n' {
    fail RefusedLine {
      line: script.count(byte => byte == '\n') + 1,
      reason: "it has no line ending, so the batch may be cut short",
    }
  }

  var line = 0, applied = 0
  for text in script.split('\n') {
    line += 1
    change = parse_line(text.strip_suffix("\r") else text, line) else continue
    _ = change.apply(edit trees) catch failure {
      if failure is io.Error(_) | Damaged(_) { fail failure }
      fail RefusedLine { line, reason: "{failure}" }
    }

    applied += 1
  }

  applied
}

// Returns none for a blank line or a comment.
fn parse_line(bytes: [u8], line: Int) -> Change? {
  text = bytes.utf8() else fail RefusedLine { line, reason: "it isn't UTF-8" }
  words = shlex.split(text, skip_comments: true)
    else fail RefusedLine { line, reason: "a quote is left open" }
  if words.is_empty() { return none }
  arguments = words.map(word => typed_name.as_argument(word))
  cli.parse<Change>("change", arguments.map(argument => argument[..])) catch e {
    fail RefusedLine { line, reason: "{e}" }
  }
}
