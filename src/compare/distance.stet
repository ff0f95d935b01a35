// The subgroups on which two trees disagree.
import ../address { Address }
import ./candidate { Candidate, NoLanguages }

// The addresses of the subgroups that only one of the two has, with the first tree's first.
pub fn differences(first: Candidate, second: Candidate) -> List<Address> {
  (ours, theirs) = (first.outline(first), second.outline(first))
  if first.languages.is_empty() { fail NoLanguages {} }
  unshared(first, ours.shared_with(theirs)) + unshared(second, theirs.shared_with(ours))
}

fn unshared(tree: Candidate, are_shared: [Bool]) -> List<Address> {
  var addresses = List<Address>()
  for at, subgroup in tree.subgroups {
    if not are_shared[at] { addresses.push(tree.address_of(subgroup)) }
  }

  addresses
}
