// The tree of the subgroups that most trees have.
import ../forest/forest { Forest }
import ../newick
import ./candidate { NoLanguages }
import ./order { Order }
import ./outline { Outline }
import ./poll { Poll }
import ./selection { Selection, read_candidate }
import ./share { MinPercent, Share }
import ./span { Span }

// Returns a line of Newick. It reads the trees twice: to find the finalists, and to count them.
pub fn majority_tree(edit trees: Forest, selected: Selection, min_percent: MinPercent?) -> Text {
  first = read_candidate(edit trees, selected.first)
  var poll = Poll(first.outline(first))
  if selected.rest() is some(others) {
    others.each_candidate(edit trees, tree => poll.vote(tree.outline(first)))
  }

  if first.languages.is_empty() { fail NoLanguages {} }
  var count = Count(poll.running)
  selected.each_candidate(edit trees, tree => count.add(tree.outline(first)))
  count.winners(min_percent).newick(first.languages.keys())
}

// How many trees have each of the finalists' subgroups.
type Count {
  finalists: Outline,
  having: List<Size>,
  total: Size = 0,
  counted: ProofOnly<List<Outline>> = proof_only([]),
}
  claim @total == @counted.size and @having.size == @finalists.spans.size
  claim every at, span in @finalists.spans { @having[at] == @trees_with(span) }

spec fn Count.trees_with(self, span: Span) -> Int {
  @counted.count(tree => tree.has(@finalists.order, span))
}

fn Count.new(take finalists: Outline) -> Count {
  Count { having: List.filled(finalists.spans.size, Size(0)), finalists }
}

fn Count.add(edit self, tree: Outline) {
  claim @counted == old @counted + [tree] and @finalists == old @finalists

  for at, is_shared in @finalists.shared_with(tree) {
    if is_shared { @having[at] += 1 }
  }

  @total += 1
  @counted = proof_only(@counted + [tree])
}

// There's a share for each of the outline's spans.
data Consensus { outline: Outline, shares: List<Share> }

fn Count.winners(self, min_percent: MinPercent?) -> Consensus {
  claim result.outline.order == @finalists.order and result.shares.size == result.outline.spans.size
  claim every at, span in result.outline.spans {
    result.shares[at].count == @trees_with(span) and result.shares[at].total == @total
  }

  claim result.outline.spans == @finalists.spans.filter(span => {
    2 * @trees_with(span) > @total and 100 * @trees_with(span) >= (min_percent else 0) * @total
  })

  var kept = Consensus { outline: Outline { order: @finalists.order, spans: [] }, shares: [] }
  for at, span in @finalists.spans {
    share = Share { count: @having[at], total: @total }
    if share.is_enough(min_percent) {
      kept.outline.spans.push(span)
      kept.shares.push(share)
    }
  }

  kept
}

// `names` has each language's name at its number.
fn Consensus.newick(self, names: [Text]) -> Text {
  by_name = List.filled_by(names.size, at => Size(at)).sorted_by(language => names[language][..])
  Outline { order, spans } = @outline.arranged_like(Order.of_languages(by_name))
  var opening = List.filled(names.size, 0)
  for span in spans { opening[span.start] += 1 }

  var closing_order = List.filled_by(spans.size, at => at)
  closing_order.sort_by(at => (spans[at].end, spans[at].size()))

  var printer = newick.Printer()
  for at in closing_order {
    span = spans[at]
    if span.size() == 1 {
      for _ in 0..opening[span.start] { printer.open_node() }
      printer.close_node(names[order.languages[span.start]])
    } else if span.size() < names.size {
      printer.close_node("{@shares[at].percent()}")
    } else {
      printer.close_node("")
    }
  }

  printer.output.into_text() else panic("names are UTF-8")
}
