// A plain forest of linked nodes for the engine to be compared with. It shares no code with it.
import random

pub data ModelNode { name: Text, parent: Int, children: List<Int> = [] }

// Node 0 isn't a real one. Its children are the trees' roots.
pub data Model { nodes: List<ModelNode> }

pub fn empty_model() -> Model { Model { nodes: [ModelNode { name: "", parent: 0 }] } }

// Most nodes hang from a recent one, so that trees get deep. A few names are longer than a page.
pub fn random_model(edit rng: random.Rng, size: Size) -> Model {
  var model = empty_model()
  reach = 1 + rng.below(30)
  for id in 1..=size {
    parent = match rng.below(400) {
      0 => 0
      1..=8 => rng.below(id)
      else => max(id - 1 - rng.below(reach), 0)
    }

    name = match rng.below(200) {
      0 => "ā".repeat(300) + "{id}"
      1..=60 => "n{id}"
      else => ""
    }

    model.nodes.push(ModelNode { name, parent })
    model.nodes[parent].children.push(id)
  }

  model
}

pub fn Model.roots(self) -> [Int] { @nodes[0].children }

pub fn Model.text(self) -> Text { @roots().map(root => @text_of(root)).join("") }

pub fn Model.text_of(self, id: Int) -> Text {
  var text = ""
  @write(id, edit text)
  text + ";\n"
}

fn Model.write(self, id: Int, edit text: Text) {
  for index, child in @nodes[id].children {
    text.add(if index == 0 { "(" } else { "," })
    @write(child, edit text)
  }

  if not @nodes[id].children.is_empty() { text.add(")") }
  text.add(@nodes[id].name)
}

// The subtree's nodes, with children before their parents.
pub fn Model.members(self, id: Int) -> List<Int> {
  var members = List<Int>(), waiting: List<Int> = [id]
  while waiting.pop() is some(next) {
    members.push(next)
    waiting.extend(@nodes[next].children)
  }

  members.reversed()
}

// The node, its parent and so on, up to its tree's root.
pub fn Model.lineage(self, id: Int) -> List<Int> {
  var line = List<Int>(), next = id
  while next != 0 {
    line.push(next)
    next = @nodes[next].parent
  }

  line
}

// The node's tree, and its number in that tree.
pub fn Model.address(self, id: Int) -> (Int, Int) {
  root = @lineage(id).last() else panic("it's a real node")
  tree = @roots().find(root) else panic("its root is in the forest")
  number = @members(root).find(id) else panic("it's below its root")
  (tree + 1, number + 1)
}

pub fn Model.random_node(self, edit rng: random.Rng) -> Int? {
  everything = @members(0)
  rng.choice(everything[..everything.size - 1])
}

pub fn Model.birth_order(self, id: Int) -> Int {
  @nodes[@nodes[id].parent].children.find(id) else panic("its parent lists it")
}

pub fn Model.detach(edit self, id: Int) {
  parent = @nodes[id].parent
  @nodes[parent].children.retain(child => child != id)
}

pub fn Model.attach(edit self, id: Int, parent: Int, index: Int) {
  @nodes[id].parent = parent
  @nodes[parent].children.insert(index, id)
}

// Each takes the other's parent, and its position among that parent's children.
pub fn Model.swap(edit self, a: Int, b: Int) {
  (a_parent, a_order) = (@nodes[a].parent, @birth_order(a))
  (b_parent, b_order) = (@nodes[b].parent, @birth_order(b))
  @nodes[a_parent].children[a_order] = b
  @nodes[b_parent].children[b_order] = a
  @nodes[a].parent = b_parent
  @nodes[b].parent = a_parent
}

// Returns the new parent.
pub fn Model.group(edit self, id: Int, name: Str) -> Int {
  added = @nodes.size
  @nodes.push(ModelNode { name, parent: 0 })
  @attach(added, @nodes[id].parent, @birth_order(id))
  @detach(id)
  @attach(id, added, 0)
  added
}

pub fn Model.ungroup(edit self, id: Int) {
  for child in copy @nodes[id].children { @attach(child, @nodes[id].parent, @birth_order(id)) }
  @detach(id)
}
