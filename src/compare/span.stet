// With a tree's languages listed in the order of its leaves, each subgroup is one run of that list.
pub data Span { start: Size, end: Size } where start < end

pub fn Span.at(position: Size) -> Span { Span { start: position, end: position + 1 } }

pub fn Span.size(self) -> Size { @end - @start }

pub spec fn Span.has(self, position: Int) -> Bool { @start <= position < @end }

// The shortest span that covers both.
pub fn Span.joined(self, other: Span) -> Span {
  Span { start: min(@start, other.start), end: max(@end, other.end) }
}
