// The trees in a comparison share their languages, which are numbered from 0. This is an order of
// those, and can be looked up both ways.
import ./span { Span }

pub type Order { pub readonly languages: List<Size>, pub readonly positions: List<Size> }
  where languages.size == positions.size
    and are_inverses(languages, positions)
    and are_inverses(positions, languages)

fn are_inverses(forward: [Size], backward: [Size]) -> Bool {
  every at in 0..forward.size { backward.get(forward[at]) == at }
}

fn inverse(forward: [Size]) -> List<Size> {
  var backward = List.filled(forward.size, Size(0))
  for at, value in forward { backward[value] = at }
  backward
}

pub fn Order.of_languages(take languages: List<Size>) -> Order {
  Order { positions: inverse(languages), languages }
}

pub fn Order.of_positions(take positions: List<Size>) -> Order {
  Order { languages: inverse(positions), positions }
}

pub fn Order.size(self) -> Size { @languages.size }

// The span has the same languages as `other_span` has in the other order.
pub spec fn Order.matches(self, span: Span, other: Order, other_span: Span) -> Bool {
  @size() == other.size()
    and span.end <= @size()
    and other_span.end <= @size()
    and every language in 0..@size() {
      span.has(@positions[language]) == other_span.has(other.positions[language])
    }
}

// In the other order, `hull` is the shortest span that has all of this one's languages.
pub spec fn Order.has_hull(self, span: Span, other: Order, hull: Span) -> Bool {
  @size() == other.size()
    and span.end <= @size()
    and hull.end <= @size()
    and span.has(@positions[other.languages[hull.start]])
    and span.has(@positions[other.languages[hull.end - 1]])
    and every at in span.start..span.end { hull.has(other.positions[@languages[at]]) }
}

// So comparing two sizes tells whether some languages are together in another order.
pub proof fn only_a_full_hull_matches(order: Order, span: Span, other: Order, hull: Span) {
  require order.has_hull(span, other, hull)
  claim every there: Span {
    order.matches(span, other, there) == (there == hull and hull.size() == span.size())
  }

  hull_has_room(order, span, other, hull)
  prove every there: Span {
    if order.matches(span, other, there) { there == hull }
  } by {
    prove span.has(order.positions[other.languages[there.start]])
    prove span.has(order.positions[other.languages[there.end - 1]])
  }

  if order.matches(span, other, hull) { hull_has_room(other, hull, order, span) }
}

proof fn hull_has_room(order: Order, span: Span, other: Order, hull: Span) {
  require order.size() == other.size(), span.end <= order.size(), hull.end <= order.size()
  require every at in span.start..span.end { hull.has(other.positions[order.languages[at]]) }
  claim span.size() <= hull.size()
  claim if span.size() == hull.size() { order.matches(span, other, hull) }

  members = order.languages[span.start..span.end]
  pigeonhole_in_range(
    members,
    language => other.positions.get(language) else 0,
    hull.start,
    hull.end,
  )
  if span.size() < hull.size() { return }
  prove every at in hull.start..hull.end { span.has(order.positions[other.languages[at]]) }
}
