// Narrows any number of trees' subgroups to one tree's worth, which has every subgroup that's in
// more than half of them. Counting them all would take memory for each subgroup of each tree.
//
// This is Boyer and Moore's majority vote, as Jansson, Shen and Sung adapt it to trees. Two
// subgroups clash if they overlap and neither holds the other, so no tree has both. Call a
// subgroup's standing its lead if it's running, and otherwise minus the largest lead that clashes
// with it, or 0 if none does. A tree that has the subgroup raises that by one, and any other lowers
// it by at most one. So a majority ends above 0, and is running.
import ./outline { Outline }
import ./span { Span }

// The subgroups that are running, and each one's lead.
pub type Poll { pub readonly running: Outline, leads: List<Size> }

pub fn Poll.new(take first: Outline) -> Poll {
  Poll { leads: List.filled(first.spans.size, Size(1)), running: first }
}

pub fn Poll.vote(edit self, tree: Outline) {
  // In this order, each of the tree's subgroups that clashes with none of ours is a span.
  arranged = @running.arranged_like(tree.order)
  var votes = Set.of(tree.spans_in(arranged.order).filter_map(span => span))

  var entries = List<(Span, Size)>()
  for at, span in arranged.spans {
    lead = if votes.swap_remove(span) { @leads[at] + 1 } else { @leads[at] - 1 }
    if lead > 0 { entries.push((span, lead)) }
  }

  // One that has just dropped out still keeps its rivals from entering, or it would lose two steps.
  bridges = bridges_in(arranged)
  for span in votes {
    if not clashes(span, bridges) { entries.push((span, 1)) }
  }

  entries.sort_by_int(((span, _)) => span.size())
  @running = Outline { order: take arranged.order, spans: entries.map(((span, _)) => span) }
  @leads = entries.map(((_, lead)) => lead)
}

// For the gap before each position, and after the last, the smallest subgroup that's on both sides.
fn bridges_in(tree: Outline) -> List<Span?> {
  var bridges: List<Span?> = List.filled(tree.order.size() + 1, none)
  for child, above in tree.parents() {
    gap = tree.spans[child].end
    if above is some(parent) and gap < tree.spans[parent].end { bridges[gap] = tree.spans[parent] }
  }

  bridges
}

// A subgroup that clashes with a span bridges one of its ends, and stops inside it.
fn clashes(span: Span, bridges: [Span?]) -> Bool {
  (bridges[span.start] is some(left) and left.end < span.end)
    or (bridges[span.end] is some(right) and right.start > span.start)
}
