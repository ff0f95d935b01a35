import random
import system { FakeDisk }
import ../forest/model { empty_model }
import ../forest/stores { open_new_store }
import ./plain { sample_languages }

with Fs, Disk, FileInfo, FileControl = FakeDisk.new()

test "support agrees with looking through every tree's subgroups" (seed: u32) {
  var rng = random.new(seed), model = empty_model()
  count = 1 + rng.below(8)
  for _ in 0..count {
    names = sample_languages[..5].filter(_ => rng.below(5) > 0)
    plain.add_tree(edit model, edit rng, names, theme: seed, swaps: rng.below(3))
  }

  var trees = open_new_store(model.text())
  numbers = List.filled_by(count, at => at + 1)
  for members in 1..32 {
    wanted = [0, 1, 2, 3, 4].filter(at => (members >> at) % 2 == 1).map(at => sample_languages[at])
    having = numbers.filter(tree => wanted.all(name => plain.languages(model, tree).has(name)))
    expected = numbers.filter_map(tree => {
      address.numbered(tree, try plain.subgroups(model, tree).get(wanted.sorted()))
    })

    selected = Selection { first: 1, last: count }
    absent =
      wanted.first_where(name => numbers.all(tree => not plain.languages(model, tree).has(name)))
    if absent is some(name) {
      expect measure(edit trees, selected, Set.of(wanted)) fails :absent(named) and named == name
    } else if having.is_empty() {
      expect measure(edit trees, selected, Set.of(wanted)) fails :never_together
    } else {
      expect measure(edit trees, selected, Set.of(wanted)) == Support {
        share: Share { count: expected.size, total: having.size },
        left_out: count - having.size,
        addresses: expected,
      }
    }
  }
}
