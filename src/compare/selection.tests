import random
import system { FakeDisk }
import ../forest/model { empty_model }
import ../forest/stores { open_new_store }
import ./candidate { RepeatedLanguage }
import ./plain { sample_languages }

with Fs, Disk, FileInfo, FileControl = FakeDisk.new()

fn candidates(edit trees: Forest, first: Size, last: Size) -> List<Candidate> {
  var found = List<Candidate>()
  Selection { first, last }.each_candidate(edit trees, (take each) => found.push(each))
  found
}

test "a selected tree has the languages and subgroups that its nodes give" (seed: u32) {
  var rng = random.new(seed), model = empty_model()
  for _ in 0..8 {
    names = sample_languages[..rng.below(sample_languages.size + 1)]
    plain.add_tree(edit model, edit rng, names, theme: seed, swaps: 5)
  }

  var trees = open_new_store(model.text())
  first = 1 + rng.below(8)
  last = first + rng.below(9 - first)
  found = candidates(edit trees, first, last)
  expect found.map(each => Int(each.tree)) == List.filled_by(last - first + 1, at => first + at)
  for each in found {
    names = each.languages.keys()
    expect names.sorted() == plain.languages(model, each.tree)
    expect each.subgroups.map(group => {
      (names[group.span.start..group.span.end].sorted(), Int(group.number))
    }) == plain.subgroups(model, each.tree).into_list()
  }
}

test "a language on two leaves matters only in a selected tree" {
  var trees = open_new_store("(Lau,(Kwaio,Lau)); ((Lau)Lau,,); ((Kwaio,Lau),Kwaio);")
  expect candidates(edit trees, 2, 2).map(each => each.languages.keys()) == [["Lau"]]
  expect candidates(edit trees, 2, 3) fails RepeatedLanguage { tree: 3, language: "Kwaio" }
}
