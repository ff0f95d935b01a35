// Comparisons as README.md and NOTES.md word them, on linked nodes and whole sets of names. They
// share no code with the real ones.
import random
import ../forest/model { Model, ModelNode }

// Their order by bytes isn't their order here, or in a dictionary.
pub const sample_languages: List<Text> = [
  "Tongan", "Māori", "Mele", "lau", "Samoan", "Sa", "Ōpao", "Niuean", "Z9", "Z10", "Anuta",
  "Futuna",
]

fn Model.add_node(edit self, name: Str, parent: Int, index: Int) -> Int {
  @nodes.push(ModelNode { name, parent })
  @attach(@nodes.size - 1, parent, index)
  @nodes.size - 1
}

// Adds a tree of these languages. The fewer `swaps` there are, the more it agrees with the others
// that have the same `theme`.
pub fn add_tree(edit model: Model, edit rng: random.Rng, names: [Text], theme: u32, swaps: Size) {
  var leaves = names.list(), cuts = random.new(theme)
  for _ in 0..if names.is_empty() { 0 } else { swaps } {
    leaves.swap(rng.below(leaves.size), rng.below(leaves.size))
  }

  grow(edit model, edit rng, edit cuts, leaves, model.add_node("", 0, model.roots().size))
}

// It mixes in single children, unnamed leaves, and inner nodes that are named like languages.
fn grow(edit model: Model, edit rng: random.Rng, edit cuts: random.Rng, leaves: [Text], id: Int) {
  if leaves.size <= 1 and rng.below(4) > 0 {
    model.nodes[id].name = leaves.first() else ""
    return
  }

  if rng.below(3) == 0 { model.nodes[id].name = sample_languages[rng.below(3)] }
  cut = if leaves.size > 1 { 1 + cuts.below(leaves.size - 1) } else { leaves.size }
  for part in [leaves[..cut], leaves[cut..]] {
    child = model.add_node("", id, rng.below(model.nodes[id].children.size + 1))
    grow(edit model, edit rng, edit cuts, part, child)
    if not model.nodes[child].children.is_empty() and rng.below(6) == 0 { model.ungroup(child) }
  }
}

// The names on the leaves at or below a node, sorted.
fn languages_below(model: Model, id: Int) -> List<Text> {
  leaves = model.members(id).filter(member => model.nodes[member].children.is_empty())
  leaves.map(leaf => model.nodes[leaf].name).filter(name => name != "").sorted()
}

pub fn languages(model: Model, tree: Int) -> List<Text> {
  languages_below(model, model.roots()[tree - 1])
}

// Each subgroup, with the number of its lowest node.
pub fn subgroups(model: Model, tree: Int) -> Map<List<Text>, Int> {
  var found = Map<List<Text>, Int>()
  for index, id in model.members(model.roots()[tree - 1]) {
    below = languages_below(model, id)
    is_lowest = model.nodes[id].children.all(child => languages_below(model, child) != below)
    if is_lowest and not below.is_empty() { found[below] = index + 1 }
  }

  found
}
