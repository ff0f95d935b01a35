// A rope that has been taken apart, to be cut, rearranged and joined again.
//
// A cut opens only the pages on the path to its position. The subtrees on either side stay on the
// disk unread, so moving a billion items costs about as much as moving ten.
import ../pages/pager { Pager }
import ./builder { Builder }
import ./contents { Run, SymbolOf, Tally, is_items, item_count }
import ./rope { Link }

type Piece<R: Run> = stored(Link<R>) | loose(R, R.Total)

spec fn Piece.symbols<R: Run>(self) -> [SymbolOf<R.Total>] {
  match self {
    :stored(link) => link.written.symbols
    :loose(run, _) => run.symbols()
  }
}

spec fn Piece.is_true<R: Run>(self) -> Bool {
  match self {
    :stored(link) => link.is_true()
    :loose(run, total) => total.is_true_of(run.symbols())
  }
}

spec fn joined<R: Run>(parts: [Piece<R>]) -> [SymbolOf<R.Total>] {
  parts.flat_map(piece => piece.symbols())
}

spec fn are_true<R: Run>(parts: [Piece<R>]) -> Bool {
  every piece in parts { piece.is_true() }
}

proof fn parts_split<R: Run>(parts: [Piece<R>], at: Int) {
  require 0 <= at < parts.size
  claim joined(parts[..at + 1]) == joined(parts[..at]) + parts[at].symbols()
  claim joined(parts) == joined(parts[..at]) + parts[at].symbols() + joined(parts[at + 1..])
}

fn loose_piece<R: Run>(take run: R) -> Piece<R> {
  claim result.is_true() and result.symbols() == run.symbols()

  total = run.total()
  :loose(run, total)
}

fn Piece.total<R: Run>(self) -> R.Total {
  claim if @is_true() { result.is_true_of(@symbols()) }

  match self {
    :stored(link) => link.total
    :loose(_, total) => total
  }
}

// Pieces own their pages, so each has to end up joined or discarded, and can't be copied.
pub unique type Pieces<R: Run> { parts: List<Piece<R>> }

pub spec fn Pieces.symbols<R: Run>(self) -> [SymbolOf<R.Total>] { joined(@parts) }

// Every tally in it, and in the pages below it, is true.
pub spec fn Pieces.is_true<R: Run>(self) -> Bool { are_true(@parts) }

pub fn of_run<R: Run>(take run: R) -> Pieces<R> {
  claim result.is_true() and result.symbols() == run.symbols()

  Pieces { parts: [loose_piece(run)] }
}

// This frees the root, so the caller has to replace it.
pub fn take_apart<R: Run>(edit pages: Pager, root: Link<R>?) -> Pieces<R> {
  spec is_true = rope.holds(root, rope.symbols_in(root))
  claim pages.follows(old pages)
  claim if succeeds and pages.is_faithful and is_true {
    result.is_true() and result.symbols() == rope.symbols_in(root)
  }

  var pieces = Pieces<R> { parts: [] }
  if root is some(link) { pieces.parts.push(:stored(link)) }

  // Pages on the right edge may be nearly empty, so they mustn't end up in the middle as they are.
  while pieces.parts.last() is some(:stored(_)) { pieces.open(edit pages, pieces.parts.size - 1) }

  pieces
}

// Replaces a stored piece with its page's contents, and frees that page.
fn Pieces.open<R: Run>(edit self, edit pages: Pager, index: Size) {
  proved require index < @parts.size
  claim pages.follows(old pages)
  claim if succeeds {
    index <= @parts.size and identical(@parts[..index], (old @parts)[..index])
  }

  claim if succeeds and pages.is_faithful and (old self).is_true() {
    @is_true() and @symbols() == (old self).symbols()
  }

  proof parts_split(@parts, index)
  var after = @parts.split_off(index + 1)
  some(:stored(link)) = @parts.pop() else panic("only a stored piece is opened")
  spec before = @parts
  if link.is_leaf() {
    @parts.push(:loose(link.run(edit pages), link.total))
  } else {
    children = link.children(edit pages)
    for done, child in children {
      invariant @parts.size == index + done and identical(@parts[..index], before)
      invariant joined(@parts) == joined(before) + rope.symbols_of(children[..done])
      invariant if are_true(before) and rope.are_true(children) { are_true(@parts) }

      proof rope.one_more_link(children, done)
      @parts.push(:stored(child))
    }
  }

  pages.release(link.page)
  @parts.append(after)
}

pub fn Pieces.total<R: Run>(self) -> R.Total {
  claim if @is_true() { result.is_true_of(@symbols()) }

  var total = R.Total.zero()
  for done, piece in @parts {
    invariant if @is_true() { total.is_true_of(joined(@parts[..done])) }

    total = total.followed_by(piece.total())
  }

  total
}

// Keeps the first `items` items, and returns the rest.
pub fn Pieces.split_off<R: Run>(edit self, edit pages: Pager, items: Size) -> Pieces<R> {
  claim pages.follows(old pages)
  claim if succeeds and pages.is_faithful and (old self).is_true() {
    @is_true()
      and result.is_true()
      and @symbols() + result.symbols() == (old self).symbols()
      and is_items<R.Total>(@symbols(), items)
  }

  var index = 0, left = items
  while left > 0 {
    invariant pages.follows(old pages) and 0 <= index <= @parts.size
    invariant if pages.is_faithful and (old self).is_true() {
      @is_true()
        and @symbols() == (old self).symbols()
        and item_count<R.Total>(joined(@parts[..index])) + left == items
        and (left > 0 or is_items<R.Total>(joined(@parts[..index]), items))
    }

    size = @parts[index].total().items()
    proof parts_split(@parts, index)
    if size < left {
      left -= size
      index += 1
    } else if @parts[index] is :loose(run, _) {
      spec before = @parts
      var kept = copy run
      rest = kept.split_off(left)
      @parts[index] = loose_piece(kept)
      index += 1
      @parts.insert(index, loose_piece(rest))
      proof {
        prove identical(@parts[..index - 1], before[..index - 1])
        prove identical(@parts[index + 1..], before[index..])
        parts_split(@parts, index - 1)
        parts_split(@parts, index)
      }

      left = 0
    } else {
      @open(edit pages, index)
    }
  }

  prove identical(@parts, @parts[..index] + @parts[index..])
  Pieces { parts: @parts.split_off(index) }
}

pub fn Pieces.append<R: Run>(edit self, take next: Pieces<R>) {
  claim @symbols() == (old self).symbols() + next.symbols()
  claim if (old self).is_true() and next.is_true() { @is_true() }

  @parts.append(take next.parts)
}

// Joins the pieces, and leaves the builder open for more.
pub fn Pieces.join<R: Run>(take self, edit pages: Pager) -> Builder<R> {
  claim pages.follows(old pages)
  claim if succeeds and pages.is_faithful and @is_true() {
    result.is_true() and result.symbols() == @symbols()
  }

  var built = Builder<R>()
  for done, piece in @parts {
    invariant if pages.is_faithful and @is_true() {
      built.is_true() and built.symbols() == joined(@parts[..done])
    }

    match piece {
      :stored(link) => built.add_subtree(edit pages, link)
      :loose(run, _) => built.add_run(edit pages, run)
    }
  }

  built
}

pub fn Pieces.discard<R: Run>(take self, edit pages: Pager) {
  claim pages.follows(old pages)

  for piece in @parts {
    if piece is :stored(link) { release_subtree(edit pages, link) }
  }
}

fn release_subtree<R: Run>(edit pages: Pager, link: Link<R>) {
  claim pages.follows(old pages)

  if not link.is_leaf() {
    for child in link.children(edit pages) { release_subtree(edit pages, child) }
  }

  pages.release(link.page)
}
