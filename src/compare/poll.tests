import random
import ./order { Order }

// Here a subgroup has a bit for each of its languages, and a tree is a list of those.
type Bits = Int

fn members(tree: Outline) -> List<Bits> {
  tree.spans.map(span => tree.order.languages[span.start..span.end].sum(language => 1 << language))
}

fn overlap_partly(a: Bits, b: Bits) -> Bool { (a & b) != 0 and (a & b) != a and (a & b) != b }

// Any order, and any subgroups that fit together in it.
fn random_tree(edit rng: random.Rng, size: Size) -> Outline {
  var languages = List.filled_by(size, at => Size(at))
  rng.shuffle(edit languages)
  var tree = Outline {
    order: Order.of_languages(languages),
    spans: List.filled_by(size, at => Span.at(at)),
  }

  tree.spans.push_unique(Span { start: 0, end: size })
  for _ in 0..rng.below(3 * size) {
    tree.spans.push_unique(Span.at(rng.below(size)).joined(Span.at(rng.below(size))))
    found = members(tree)
    if found.any(other => overlap_partly(other, found[found.size - 1])) { _ = tree.spans.pop() }
  }

  tree.spans.sort_by_int(span => span.size())
  tree
}

fn Poll.standing(self, subgroup: Bits) -> Int {
  var strongest_rival = 0
  for at, running in members(@running) {
    if running == subgroup { return @leads[at] }
    if overlap_partly(running, subgroup) { strongest_rival = max(strongest_rival, @leads[at]) }
  }

  -strongest_rival
}

test "a vote raises its own subgroups' standing, and lowers no other's by more than one" (
  seed: u32,
) {
  var rng = random.new(seed)
  size = 1 + rng.below(7)
  choices = List.filled_by(1 + rng.below(6), _ => random_tree(edit rng, size))
  var poll = Poll(choices[0])
  for _ in 0..20 {
    tree = choices[rng.below(choices.size)]
    (before, voted) = (copy poll, members(tree))
    poll.vote(tree)
    expect poll.running.spans.size < 2 * size
    for subgroup in 1..1 << size {
      change = poll.standing(subgroup) - before.standing(subgroup)
      expect if voted.has(subgroup) { change == 1 } else { change >= -1 }
    }
  }
}

test "arranging a tree keeps its subgroups, and makes a span of each that fits in" (seed: u32) {
  var rng = random.new(seed)
  size = 1 + rng.below(12)
  (tree, guide) = (random_tree(edit rng, size), random_tree(edit rng, size))
  arranged = tree.arranged_like(guide.order)
  expect members(arranged) == members(tree)
  for at, span in guide.spans_in(arranged.order) {
    expect span is not none or members(tree).any(ours => overlap_partly(ours, members(guide)[at]))
  }
}
