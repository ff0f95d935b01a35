import random
import system { FakeDisk }
import ../forest/model { Model, empty_model }
import ../forest/stores { open_new_store }
import ./plain { sample_languages }
import ./support

with Fs, Disk, FileInfo, FileControl = FakeDisk.new()

fn random_trees(edit rng: random.Rng) -> Model {
  var model = empty_model()
  names = sample_languages[..1 + rng.below(sample_languages.size)]
  (themes, swaps) = (1 + rng.below(3), 1 + rng.below(4))
  first_theme = rng.below(1000)
  for _ in 0..=rng.below(12) {
    theme = u32(first_theme + rng.below(themes))
    plain.add_tree(edit model, edit rng, names, theme, rng.below(swaps))
  }

  model
}

fn consensus_of(model: Model, min_percent: MinPercent?, folder: Path = "store") -> Text {
  var trees = open_new_store(model.text(), folder)
  majority_tree(edit trees, Selection { first: 1, last: trees.tree_count() }, min_percent)
}

// Every subgroup that enough trees have, with its percentage.
fn plain_winners(model: Model, min_percent: Int) -> Map<List<Text>, Int> {
  total = model.roots().size
  var counts = Map<List<Text>, Int>()
  for tree in 1..=total {
    for names, _ in plain.subgroups(model, tree) { counts.increment(names) }
  }

  counts.retain((_, count) => count > total - count and 100 * count / total >= min_percent)
  for names in counts.keys() { counts[names] = 100 * counts[names] / total }
  counts
}

// The subtree's text, without its root's percentage.
fn plain_text(names: [Text], winners: Map<List<Text>, Int>) -> Text {
  if names is [only] { return only }
  var left = names.list(), children = List<Text>()
  while left.first() is some(least) {
    holders = winners.keys().filter(group => group.has(least) and group.size < names.size)
    child = holders.max_by(group => group.size) else panic("a language is a subgroup")
    children.push(plain_text(child, winners) + if child.size > 1 { "{winners[child]}" } else { "" })
    left.retain(name => not child.has(name))
  }

  "({children.join(",")})"
}

test "the consensus agrees with counting every subgroup, and with support" (
  seed: u32,
  min_percent: MinPercent?,
) {
  var rng = random.new(seed)
  model = random_trees(edit rng)
  winners = plain_winners(model, min_percent else 0)
  expect consensus_of(model, min_percent) == "{plain_text(plain.languages(model, 1), winners)};\n"

  var trees = forest.open("store")
  selected = Selection { first: 1, last: trees.tree_count() }
  for names, percent in winners {
    expect support.measure(edit trees, selected, Set.of(names)).share.percent() == percent
  }
}

test "reordering the trees, or any node's children, changes no consensus" (seed: u32) {
  var rng = random.new(seed)
  var model = random_trees(edit rng)
  before = consensus_of(model, none)
  for edit node in model.nodes { rng.shuffle(edit node.children) }
  expect consensus_of(model, none, "shuffled") == before
}
