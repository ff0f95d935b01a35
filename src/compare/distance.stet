// The subgroups on which two trees disagree.
import ../address { Address }
import ./candidate { Candidate, NoLanguages }

// The addresses of the subgroups that only one of the two has, with the first tree's first.
pub fn differences(first: Candidate, second: Candidate) -> List<Address> {
  claim succeeds == (first.languages == second.languages and not first.languages.is_empty())
  claim if succeeds { result == only_in(first, second) + only_in(second, first) }

  (ours, theirs) = (first.outline(first), second.outline(first))
  if first.languages.is_empty() { fail NoLanguages {} }
  proof {
    candidate.outlines_share_alike(first, ours, second, theirs, first)
    candidate.outlines_share_alike(second, theirs, first, ours, first)
  }

  unshared(first, ours.shared_with(theirs)) + unshared(second, theirs.shared_with(ours))
}

spec fn only_in(tree: Candidate, other: Candidate) -> [Address] {
  tree.subgroups.filter(group => not tree.shares(group, other)).map(group => tree.address_of(group))
}

fn unshared(tree: Candidate, are_shared: [Bool]) -> List<Address> {
  require are_shared.size == tree.subgroups.size
  claim every other: Candidate {
    if every at, subgroup in tree.subgroups { are_shared[at] == tree.shares(subgroup, other) } {
      result == only_in(tree, other)
    }
  }

  var addresses = List<Address>()
  for at, subgroup in tree.subgroups {
    if not are_shared[at] { addresses.push(tree.address_of(subgroup)) }
  }

  addresses
}
