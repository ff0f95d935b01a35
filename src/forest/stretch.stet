// Part of a forest that's being edited: some parentheses, and the names of the nodes that close
// among them. Every edit goes through here, where the two can only be cut and joined together.
// That's what keeps each name with its node.
import ../names { Name, Names }
import ../pages/pager { Pager }
import ../rope/pieces { Pieces }
import ../rope/rope { Link, symbols_in }
import ../shape/parens { Parens }
import ../shape/summary { Paren }
import ../tokens { Token, pair_up, paired, pairs_join }

pub unique type Stretch { shape: Pieces<Parens>, labels: Pieces<Names> }

pub spec fn Stretch.tokens(self) -> [Token] {
  opaque

  paired(@shape.symbols(), @labels.symbols())
}

// Its summaries are true, and it has one name for each closing parenthesis.
pub spec fn Stretch.is_true(self) -> Bool {
  opaque

  @shape.is_true() and @labels.is_true() and pair_up(@shape.symbols(), @labels.symbols())
}

pub spec fn Stretch.holds(self, expected: [Token]) -> Bool { @is_true() and @tokens() == expected }

// The same two things, of a stored shape and its names.
pub spec fn stored_tokens(shape: Link<Parens>?, labels: Link<Names>?) -> [Token] {
  paired(symbols_in(shape), symbols_in(labels))
}

pub spec fn are_true(shape: Link<Parens>?, labels: Link<Names>?) -> Bool {
  rope.holds(shape, symbols_in(shape))
    and rope.holds(labels, symbols_in(labels))
    and pair_up(symbols_in(shape), symbols_in(labels))
}

pub fn take_apart(edit pages: Pager, shape: Link<Parens>?, labels: Link<Names>?) -> Stretch {
  claim pages.follows(old pages)
  claim if succeeds and pages.is_faithful and are_true(shape, labels) {
    result.holds(stored_tokens(shape, labels))
  }

  Stretch {
    shape: pieces.take_apart(edit pages, shape),
    labels: pieces.take_apart(edit pages, labels),
  }
}

pub fn opening() -> Stretch {
  claim result.holds([Token.open])

  of_paren(:open, Names())
}

pub fn closing(name: Name) -> Stretch {
  claim result.holds([Token.close(name.bytes)])

  var labels = Names()
  labels.push(name)
  proof names.names_have_no_marks(name)
  of_paren(:close, labels)
}

fn of_paren(paren: Paren, take labels: Names) -> Stretch {
  claim if pair_up([paren], labels.spelling()) { result.holds(paired([paren], labels.spelling())) }

  var shape = Parens()
  shape.push(paren)
  Stretch { shape: pieces.of_run(shape), labels: pieces.of_run(labels) }
}

fn Stretch.split_off(edit self, edit pages: Pager, at: Size) -> Stretch {
  spec before = (old self).tokens()
  claim pages.follows(old pages)
  claim if succeeds and pages.is_faithful and (old self).is_true() {
    at <= before.size and @holds(before[..at]) and result.holds(before[at..])
  }

  shape = @shape.split_off(edit pages, at)
  labels = @labels.split_off(edit pages, @shape.total().closes)
  proof if pages.is_faithful and (old self).is_true() {
    prove @shape.symbols().size == at
    pairs_join(@shape.symbols(), @labels.symbols(), shape.symbols(), labels.symbols())
  }

  Stretch { shape, labels }
}

fn Stretch.append(edit self, take next: Stretch) {
  claim if (old self).is_true() and next.is_true() { @holds((old self).tokens() + next.tokens()) }

  Stretch { shape, labels } = take next
  proof if @is_true() {
    pairs_join(@shape.symbols(), @labels.symbols(), shape.symbols(), labels.symbols())
  }

  @shape.append(shape)
  @labels.append(labels)
}

pub fn Stretch.cut_out(edit self, edit pages: Pager, start: Size, end: Size) -> Stretch {
  spec before = (old self).tokens()
  claim pages.follows(old pages)
  claim if succeeds and pages.is_faithful and (old self).is_true() {
    start <= end <= before.size
      and @holds(before[..start] + before[end..])
      and result.holds(before[start..end])
  }

  after = @split_off(edit pages, end)
  middle = @split_off(edit pages, start)
  @append(after)
  middle
}

pub fn Stretch.erase(edit self, edit pages: Pager, start: Size, end: Size) {
  spec before = (old self).tokens()
  claim pages.follows(old pages)
  claim if succeeds and pages.is_faithful and (old self).is_true() {
    start <= end <= before.size and @holds(before[..start] + before[end..])
  }

  Stretch { shape, labels } = @cut_out(edit pages, start, end)
  shape.discard(edit pages)
  labels.discard(edit pages)
}

pub fn Stretch.insert(edit self, edit pages: Pager, at: Size, take middle: Stretch) {
  spec before = (old self).tokens()
  claim pages.follows(old pages)
  claim if succeeds and pages.is_faithful and (old self).is_true() and middle.is_true() {
    at <= before.size and @holds(before[..at] + middle.tokens() + before[at..])
  }

  after = @split_off(edit pages, at)
  @append(middle)
  @append(after)
}

pub fn Stretch.join(take self, edit pages: Pager) -> (Link<Parens>?, Link<Names>?) {
  claim pages.follows(old pages)
  claim if succeeds and pages.is_faithful and @is_true() {
    are_true(result.0, result.1) and stored_tokens(result.0, result.1) == @tokens()
  }

  Stretch { shape, labels } = take self
  (shape.join(edit pages).finish(edit pages), labels.join(edit pages).finish(edit pages))
}
