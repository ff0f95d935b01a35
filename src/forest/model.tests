// A plain forest of linked nodes for the engine to be compared with. It shares no code with it.
import random

pub data ModelNode { name: Text, parent: Int, children: List<Int> = [] }

// Node 0 isn't a real one. Its children are the trees' roots.
pub data Model { nodes: List<ModelNode> }

// Most nodes hang from a recent one, so that trees get deep. A few names are longer than a page.
pub fn random_model(edit rng: random.Rng, size: Size) -> Model {
  var model = Model { nodes: [ModelNode { name: "", parent: 0 }] }
  reach = 1 + rng.below(30)
  for id in 1..=size {
    parent = match rng.below(400) {
      0 => 0
      1..=8 => rng.below(id)
      else => max(id - 1 - rng.below(reach), 0)
    }

    name = match rng.below(200) {
      0 => "ā".repeat(300) + "{id}"
      1..=60 => "n{id}"
      else => ""
    }

    model.nodes.push(ModelNode { name, parent })
    model.nodes[parent].children.push(id)
  }

  model
}

pub fn Model.roots(self) -> [Int] { @nodes[0].children }

pub fn Model.text(self) -> Text { @roots().map(root => @text_of(root)).join("") }

pub fn Model.text_of(self, id: Int) -> Text {
  var text = ""
  @write(id, edit text)
  text + ";\n"
}

fn Model.write(self, id: Int, edit text: Text) {
  for index, child in @nodes[id].children {
    text.add(if index == 0 { "(" } else { "," })
    @write(child, edit text)
  }

  if not @nodes[id].children.is_empty() { text.add(")") }
  text.add(@nodes[id].name)
}
