import random
import system { FakeDisk }
import ../forest/model { Model, empty_model }
import ../forest/stores { open_new_store }
import ./plain { sample_languages }
import ./selection { read_candidate }

with Fs, Disk, FileInfo, FileControl = FakeDisk.new()

fn plain_only_in(model: Model, tree: Int, other: Int) -> List<Address> {
  theirs = plain.subgroups(model, other)
  ours = plain.subgroups(model, tree).filter((names, _) => not theirs.has(names))
  ours.values().sorted().map(number => address.numbered(tree, number))
}

test "distance agrees with comparing whole sets of names" (seed: u32) {
  var rng = random.new(seed), model = empty_model()
  names = sample_languages[..1 + rng.below(sample_languages.size)]
  for _ in 0..4 {
    plain.add_tree(edit model, edit rng, names, theme: u32(rng.below(2)), swaps: rng.below(4))
  }

  var trees = open_new_store(model.text())
  for a in 1..=4 {
    for b in 1..=4 {
      (first, second) = (read_candidate(edit trees, a), read_candidate(edit trees, b))
      expect differences(first, second) == plain_only_in(model, a, b) + plain_only_in(model, b, a)
    }
  }
}
