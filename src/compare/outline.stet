// A tree's subgroups, in a form that can be matched exactly with another's in linear time.
import ./order { Order, only_a_full_hull_matches }
import ./span { Span }

// Each span comes after those that are inside it.
pub data Outline { order: Order, spans: List<Span> }

// One of its subgroups has just the languages that the span has in that order.
pub spec fn Outline.has(self, order: Order, span: Span) -> Bool {
  any own in @spans { order.matches(span, @order, own) }
}

// The languages from some position up to `end` all lie within `hull` in another order.
data Reach { end: Size, hull: Span }

// Each subgroup's span in another order, or none if its languages aren't together there.
pub fn Outline.spans_in(self, other: Order) -> List<Span?> {
  require other.size() == @order.size()
  claim result.size == @spans.size
  claim every index, span in @spans {
    every there: Span {
      @order.matches(span, other, there) == (result[index] == there)
    }
  }

  // By remembering the widest subgroup so far at each position, it crosses a child in one step.
  var widest = List.filled_by(other.size(), at => {
    Reach { end: at + 1, hull: Span.at(other.positions[@order.languages[at]]) }
  })

  var found = List<Span?>()
  for done, span in @spans {
    invariant widest.size == other.size() and every start, known in widest {
      start < known.end and @order.has_hull(Span { start, end: known.end }, other, known.hull)
    }

    invariant found.size == done and every index in 0..done {
      every there: Span {
        @order.matches(@spans[index], other, there) == (found[index] == there)
      }
    }

    var reach = widest[span.start]
    while reach.end < span.end {
      invariant span.start < reach.end
        and @order.has_hull(Span { start: span.start, end: reach.end }, other, reach.hull)

      next = widest[reach.end]
      reach = Reach { end: next.end, hull: reach.hull.joined(next.hull) }
    }

    if reach.end > span.end { panic("subgroups nest, and inner ones come first") }
    proof only_a_full_hull_matches(@order, span, other, reach.hull)
    widest[span.start] = reach
    found.push(if reach.hull.size() == span.size() { reach.hull } else { none })
  }

  found
}

// For each subgroup, whether the other tree has it too.
pub fn Outline.shared_with(self, other: Outline) -> List<Bool> {
  claim result.size == @spans.size
  claim every index, span in @spans { result[index] == other.has(@order, span) }

  theirs = Set.of(other.spans)
  @spans_in(other.order).map(found => found is some(span) and theirs.has(span))
}

// For each subgroup but the whole, the index of the smallest one around it.
pub fn Outline.parents(self) -> List<Size?> {
  var parents = List<Size?>()
  var widest: List<Size?> = List.filled(@order.size(), none)
  for index, span in @spans {
    var at = span.start
    while at < span.end and widest[at] is some(child) {
      parents[child] = index
      at = @spans[child].end
    }

    widest[span.start] = index
    parents.push(none)
  }

  parents
}

// The same subgroups at the same indexes, with siblings in the order that `guide` first meets them.
pub fn Outline.arranged_like(self, guide: Order) -> Outline {
  require guide.size() == @order.size()

  parents = @parents()
  var leaves = List.filled(guide.size(), Size(0))
  for index, span in @spans {
    if span.size() == 1 { leaves[@order.languages[span.start]] = index }
  }

  // A subgroup takes the next places in its parent when its first language is met.
  var taken = List.filled(@spans.size, Size(0)), starts = List.filled(@spans.size, Size(0))
  for language in guide.languages {
    var child = leaves[language]
    while parents[child] is some(parent) {
      starts[child] = taken[parent]
      taken[parent] += @spans[child].size()
      if starts[child] > 0 { break }
      child = parent
    }
  }

  for child, above in reverse parents {
    if above is some(parent) { starts[child] += starts[parent] }
  }

  Outline {
    order: Order.of_positions(leaves.map(leaf => starts[leaf])),
    spans: List.filled_by(@spans.size, at => Span {
      start: starts[at],
      end: starts[at] + @spans[at].size(),
    }),
  }
}
