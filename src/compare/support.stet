// In how many trees some languages form a subgroup.
import ../address { Address }
import ../forest/forest { Forest }
import ./candidate { Candidate, Subgroup }
import ./selection { Selection }
import ./share { Share }

pub data Support {
  share: Share,  // Of the trees that have all the languages.
  left_out: Size,
  addresses: List<Address>,
}

pub type Unanswerable = absent(Text) | never_together

Unanswerable is Shown {
  fn text(self) -> Text {
    match self {
      :absent(language) => "no selected tree has {language}"
      :never_together => "no selected tree has all of these languages"
    }
  }
}

pub fn measure(edit trees: Forest, selected: Selection, wanted: Set<Text>) -> Support {
  var unseen = wanted.keys(), eligible = 0, addresses = List<Address>()
  selected.each_candidate(edit trees, tree => {
    unseen.retain(language => not tree.languages.has(language))
    if tree.languages.has_all(wanted) { eligible += 1 }
    if subgroup_of(tree, wanted) is some(found) { addresses.push(tree.address_of(found)) }
  })

  if unseen.first() is some(language) { fail Unanswerable.absent(language) }
  if eligible == 0 { fail Unanswerable.never_together }
  Support {
    share: Share { count: addresses.size, total: eligible },
    left_out: selected.size() - eligible,
    addresses,
  }
}

// The subgroup that has just these languages.
fn subgroup_of(tree: Candidate, wanted: Set<Text>) -> Subgroup? {
  var start = tree.languages.size, end = 0
  for language in wanted {
    position = try tree.languages.position(language)
    (start, end) = (min(start, position), max(end, position + 1))
  }

  if end - start != wanted.size { return none }
  tree.subgroups.first_where(group => group.span.start == start and group.span.end == end)
}
