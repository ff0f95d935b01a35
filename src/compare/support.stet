// In how many trees some languages form a subgroup.
import ../address { Address }
import ../forest/forest { Forest }
import ./candidate { Candidate, Subgroup }
import ./selection { Selection }
import ./share { Share }

pub data Support {
  share: Share,  // Of the trees that have all the languages.
  left_out: Size,
  addresses: List<Address>,
}

pub type Unanswerable = absent(Text) | never_together

Unanswerable is Shown {
  fn text(self) -> Text {
    match self {
      :absent(language) => "no selected tree has {language}"
      :never_together => "no selected tree has all of these languages"
    }
  }
}

pub fn measure(edit trees: Forest, selected: Selection, wanted: Set<Text>) -> Support {
  var unseen = wanted.keys(), eligible = 0, addresses = List<Address>()
  selected.each_candidate(edit trees, tree => {
    unseen.retain(language => not tree.languages.has(language))
    if tree.languages.has_all(wanted) { eligible += 1 }
    if subgroup_of(tree, wanted) is some(found) { addresses.push(tree.address_of(found)) }
  })

  if unseen.first() is some(language) { fail Unanswerable.absent(language) }
  if eligible == 0 { fail Unanswerable.never_together }
  Support {
    share: Share { count: addresses.size, total: eligible },
    left_out: selected.size() - eligible,
    addresses,
  }
}

// The subgroup that has just these languages.
fn subgroup_of(tree: Candidate, wanted: Set<Text>) -> Subgroup? {
  claim match result {
    some(found) => tree.subgroups.has(found) and tree.gives(found, wanted)
    none => every subgroup in tree.subgroups { not tree.gives(subgroup, wanted) }
  }

  var start = tree.languages.size, end = 0
  for language in wanted {
    position = try tree.languages.position(language)
    (start, end) = (min(start, position), max(end, position + 1))
  }

  prove every subgroup in tree.subgroups {
    tree.gives(subgroup, wanted)
      == (subgroup.span.start == start and subgroup.span.end == end and end - start == wanted.size)
  } by {
    only_a_full_run_gives(tree, subgroup, wanted, start, end)
  }

  if end - start != wanted.size { return none }
  tree.subgroups.first_where(group => group.span.start == start and group.span.end == end)
}

// No shorter run than `start..end` has all the wanted languages.
spec fn is_tightest_run(languages: Set<Text>, wanted: Set<Text>, start: Int, end: Int) -> Bool {
  0 <= start <= languages.size
    and 0 <= end <= languages.size
    and (start == languages.size or wanted.has(languages.key_at(start)))
    and (end == 0 or wanted.has(languages.key_at(end - 1)))
    and every language in wanted {
      languages.position(language) is some(at) and start <= at < end
    }
}

proof fn only_a_full_run_gives(
  tree: Candidate,
  subgroup: Subgroup,
  wanted: Set<Text>,
  start: Int,
  end: Int,
) {
  require is_tightest_run(tree.languages, wanted, start, end)

  spec span = subgroup.span
  claim tree.gives(subgroup, wanted)
    == (span.start == start and span.end == end and end - start == wanted.size)

  if tree.gives(subgroup, wanted) {
    prove wanted.has(tree.languages.key_at(span.start))
    prove wanted.has(tree.languages.key_at(span.end - 1))
    pigeonhole(tree.languages.keys()[start..end], language => language, wanted.keys())
  }

  if span.start == start and span.end == end {
    pigeonhole_in_range(
      wanted.keys(),
      language => tree.languages.position(language) else 0,
      start,
      end,
    )
  }
}
