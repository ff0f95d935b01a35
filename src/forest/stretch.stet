// Part of a forest that's being edited: some parentheses, and the names of the nodes that close
// among them. Here the two can only be cut and joined together, which keeps each name with its
// node. All of edits.stet goes through here. An import doesn't, since it only adds to their ends.
import ../names { Name, Names, names_have_no_marks }
import ../pages/pager { Pager }
import ../rope/pieces { Pieces }
import ../rope/rope { Link, symbols_in }
import ../shape/parens { Parens }
import ../shape/summary { Paren }
import ../tokens { Token, pair_up, paired, pairs_join }

pub unique type Stretch { shape: Pieces<Parens>, names: Pieces<Names> }

pub spec fn Stretch.tokens(self) -> [Token] {
  opaque

  paired(@shape.symbols(), @names.symbols())
}

// Its summaries are true, and it has one name for each closing parenthesis.
pub spec fn Stretch.is_true(self) -> Bool {
  opaque

  @shape.is_true() and @names.is_true() and pair_up(@shape.symbols(), @names.symbols())
}

pub spec fn Stretch.holds(self, expected: [Token]) -> Bool { @is_true() and @tokens() == expected }

// The same two things, of a stored shape and its names.
pub spec fn stored_tokens(shape: Link<Parens>?, names: Link<Names>?) -> [Token] {
  paired(symbols_in(shape), symbols_in(names))
}

pub spec fn are_true(shape: Link<Parens>?, names: Link<Names>?) -> Bool {
  rope.holds(shape, symbols_in(shape))
    and rope.holds(names, symbols_in(names))
    and pair_up(symbols_in(shape), symbols_in(names))
}

pub fn take_apart(edit pages: Pager, shape: Link<Parens>?, names: Link<Names>?) -> Stretch {
  claim pages.follows(old pages)
  claim if succeeds and pages.is_faithful and are_true(shape, names) {
    result.holds(stored_tokens(shape, names))
  }

  Stretch {
    shape: pieces.take_apart(edit pages, shape),
    names: pieces.take_apart(edit pages, names),
  }
}

pub fn opening() -> Stretch {
  claim result.holds([Token.open])

  of_paren(:open, Names())
}

pub fn closing(name: Name) -> Stretch {
  claim result.holds([Token.close(name.bytes)])

  var names = Names()
  names.push(name)
  proof names_have_no_marks(name)
  of_paren(:close, names)
}

fn of_paren(paren: Paren, take names: Names) -> Stretch {
  claim if pair_up([paren], names.spelling()) { result.holds(paired([paren], names.spelling())) }

  var shape = Parens()
  shape.push(paren)
  Stretch { shape: pieces.of_run(shape), names: pieces.of_run(names) }
}

fn Stretch.split_off(edit self, edit pages: Pager, at: Size) -> Stretch {
  spec before = (old self).tokens()
  claim pages.follows(old pages)
  claim if succeeds and pages.is_faithful and (old self).is_true() {
    at <= before.size and @holds(before[..at]) and result.holds(before[at..])
  }

  shape = @shape.split_off(edit pages, at)
  names = @names.split_off(edit pages, @shape.total().closes)
  proof if pages.is_faithful and (old self).is_true() {
    prove @shape.symbols().size == at
    pairs_join(@shape.symbols(), @names.symbols(), shape.symbols(), names.symbols())
  }

  Stretch { shape, names }
}

fn Stretch.append(edit self, take next: Stretch) {
  claim if (old self).is_true() and next.is_true() { @holds((old self).tokens() + next.tokens()) }

  Stretch { shape, names } = take next
  proof if @is_true() {
    pairs_join(@shape.symbols(), @names.symbols(), shape.symbols(), names.symbols())
  }

  @shape.append(shape)
  @names.append(names)
}

pub fn Stretch.cut_out(edit self, edit pages: Pager, start: Size, end: Size) -> Stretch {
  spec before = (old self).tokens()
  claim pages.follows(old pages)
  claim if succeeds and pages.is_faithful and (old self).is_true() {
    start <= end <= before.size
      and @holds(before[..start] + before[end..])
      and result.holds(before[start..end])
  }

  after = @split_off(edit pages, end)
  middle = @split_off(edit pages, start)
  @append(after)
  middle
}

pub fn Stretch.erase(edit self, edit pages: Pager, start: Size, end: Size) {
  spec before = (old self).tokens()
  claim pages.follows(old pages)
  claim if succeeds and pages.is_faithful and (old self).is_true() {
    start <= end <= before.size and @holds(before[..start] + before[end..])
  }

  Stretch { shape, names } = @cut_out(edit pages, start, end)
  shape.discard(edit pages)
  names.discard(edit pages)
}

pub fn Stretch.insert(edit self, edit pages: Pager, at: Size, take middle: Stretch) {
  spec before = (old self).tokens()
  claim pages.follows(old pages)
  claim if succeeds and pages.is_faithful and (old self).is_true() and middle.is_true() {
    at <= before.size and @holds(before[..at] + middle.tokens() + before[at..])
  }

  after = @split_off(edit pages, at)
  @append(middle)
  @append(after)
}

pub fn Stretch.join(take self, edit pages: Pager) -> (Link<Parens>?, Link<Names>?) {
  claim pages.follows(old pages)
  claim if succeeds and pages.is_faithful and @is_true() {
    are_true(result.0, result.1) and stored_tokens(result.0, result.1) == @tokens()
  }

  Stretch { shape, names } = take self
  (shape.join(edit pages).finish(edit pages), names.join(edit pages).finish(edit pages))
}
