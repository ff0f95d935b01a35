// Part of a forest that's being edited: some parentheses, and the names of the nodes that close
// among them. Every edit goes through here, where the two can only be cut and joined together.
// That's what keeps each name with its node.
import ../names { Name, Names }
import ../pages/pager { Pager }
import ../rope/pieces { Pieces }
import ../rope/rope { Link }
import ../shape/parens { Parens }
import ../shape/summary { Paren }

pub unique type Stretch { shape: Pieces<Parens>, labels: Pieces<Names> }

pub fn take_apart(edit pages: Pager, shape: Link<Parens>?, labels: Link<Names>?) -> Stretch {
  Stretch {
    shape: pieces.take_apart(edit pages, shape),
    labels: pieces.take_apart(edit pages, labels),
  }
}

pub fn opening() -> Stretch { of_paren(:open, Names()) }

pub fn closing(name: Name) -> Stretch {
  var labels = Names()
  labels.push(name)
  of_paren(:close, labels)
}

fn of_paren(paren: Paren, take labels: Names) -> Stretch {
  var shape = Parens()
  shape.push(paren)
  Stretch { shape: pieces.of_run(shape), labels: pieces.of_run(labels) }
}

fn Stretch.split_off(edit self, edit pages: Pager, at: Size) -> Stretch {
  shape = @shape.split_off(edit pages, at)
  labels = @labels.split_off(edit pages, @shape.total().closes)
  Stretch { shape, labels }
}

fn Stretch.append(edit self, take next: Stretch) {
  Stretch { shape, labels } = take next
  @shape.append(shape)
  @labels.append(labels)
}

pub fn Stretch.cut_out(edit self, edit pages: Pager, start: Size, end: Size) -> Stretch {
  after = @split_off(edit pages, end)
  middle = @split_off(edit pages, start)
  @append(after)
  middle
}

pub fn Stretch.erase(edit self, edit pages: Pager, start: Size, end: Size) {
  Stretch { shape, labels } = @cut_out(edit pages, start, end)
  shape.discard(edit pages)
  labels.discard(edit pages)
}

pub fn Stretch.insert(edit self, edit pages: Pager, at: Size, take middle: Stretch) {
  after = @split_off(edit pages, at)
  @append(middle)
  @append(after)
}

pub fn Stretch.join(take self, edit pages: Pager) -> (Link<Parens>?, Link<Names>?) {
  Stretch { shape, labels } = take self
  (shape.join(edit pages).finish(edit pages), labels.join(edit pages).finish(edit pages))
}
