// How a user names a node: `3` is tree 3's root, `3/Samoan` is the node of that name in it, and
// `3:17` is its 17th node.
import ./forest/forest { Forest }
import ./shape/nodes { Node }
import ./shape/summary { Paren, visits }
import ./typed_name { TypedName }

pub data Address { tree: Size, within: Within }

pub type Within = root | named(TypedName) | numbered(Size)

fn parse_number(digits: Str) -> Size? { Size.of(try digits.to_u64()) }

pub Address is Shown, FromText {
  fn text(self) -> Text {
    match @within {
      :root => "{@tree}"
      :named(name) => "{@tree}/{name}"
      :numbered(number) => "{@tree}:{number}"
    }
  }

  fn read(text: Str) -> Address? {
    if text.cut('/') is (tree, some(name)) and not name.is_empty() {
      Address { tree: try parse_number(tree), within: :named(try TypedName.read(name)) }
    } else if text.cut(':') is (tree, some(number)) {
      Address { tree: try parse_number(tree), within: :numbered(try parse_number(number)) }
    } else {
      Address { tree: try parse_number(text), within: :root }
    }
  }
}

pub fn numbered(tree: Size, number: Size) -> Address { Address { tree, within: :numbered(number) } }

pub fn of_node(edit trees: Forest, node: Node) -> Address {
  claim trees.is_same_as(old trees)

  location = trees.locate(node)
  numbered(location.tree, location.number)
}

pub type Unresolved = missing(Address) | ambiguous(Address, count: Size, first: Address)

Unresolved is Shown {
  fn text(self) -> Text {
    match self {
      :missing(address) => "there's no node {address}"
      :ambiguous(address, count, first) => {
        "{address} could be any of {count} nodes, so give one's number, as in {first}"
      }
    }
  }
}

// Of a name, this says only that the node is in the right tree.
pub spec fn Address.leads_to(self, node: Node, root: Node, forest: [Paren]) -> Bool {
  node.is_in(forest)
    and root.is_root_of(node, forest)
    and visits(forest[..root.start], 0) + 1 == @tree
    and match @within {
      :root => node == root
      :numbered(number) => forest[root.start..node.end].count_of(:close) == number
      :named(_) => true
    }
}

pub fn Address.resolve(self, edit trees: Forest) -> Node {
  claim trees.is_same_as(old trees)
  claim if succeeds and trees.is_faithful() and trees.is_intact() {
    trees.has(result) and any root: Node { @leads_to(result, root, trees.parens()) }
  }

  root = trees.tree(@tree) else fail Unresolved.missing(self)
  number = match @within {
    :root => return root
    :numbered(given) => Int(given)
    :named(typed) => {
      found = trees.numbers_named(root, typed.name)
      first = found.first() else fail Unresolved.missing(self)
      if found.size > 1 {
        fail Unresolved.ambiguous(self, found.size, numbered(@tree, first))
      }

      first
    }
  }

  trees.numbered(root, number) else fail Unresolved.missing(self)
}

test "an address reads back, and other text is refused" {
  for text in ["3", "3:17", "3/Sa'a", "3/a:1/b"] { expect "{try Address.read(text)}" == text }
  for text in ["", "Samoan", "-1", "3:", "3/", "3:a", "3:1/a"] { expect Address.read(text) is none }
}
