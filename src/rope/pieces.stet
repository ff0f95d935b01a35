// A rope that has been taken apart, to be cut, rearranged and joined again.
//
// A cut opens only the pages on the path to its position. The subtrees on either side stay on the
// disk unread, so moving a billion items costs about as much as moving ten.
import ../pages/pager { Pager }
import ./builder { Builder }
import ./contents { Run, Tally }
import ./rope { Link }

type Piece<R: Run> = stored(Link<R>) | loose(R, R.Total)

fn loose_piece<R: Run>(take run: R) -> Piece<R> {
  total = run.total()
  :loose(run, total)
}

fn Piece.total<R: Run>(self) -> R.Total {
  match self {
    :stored(link) => link.total
    :loose(_, total) => total
  }
}

// Pieces own their pages, so each has to end up joined or discarded, and can't be copied.
pub unique type Pieces<R: Run> { parts: List<Piece<R>> }

pub fn of_run<R: Run>(take run: R) -> Pieces<R> { Pieces { parts: [loose_piece(run)] } }

// This frees the root, so the caller has to replace it.
pub fn take_apart<R: Run>(edit pages: Pager, root: Link<R>?) -> Pieces<R> {
  var pieces = Pieces<R> { parts: [] }
  if root is some(link) { pieces.parts.push(:stored(link)) }

  // Pages on the right edge may be nearly empty, so they mustn't end up in the middle as they are.
  while pieces.parts.last() is some(:stored(_)) { pieces.open(edit pages, pieces.parts.size - 1) }
  pieces
}

// Replaces a stored piece with its page's contents, and frees that page.
fn Pieces.open<R: Run>(edit self, edit pages: Pager, index: Size) {
  var after = @parts.split_off(index + 1)
  some(:stored(link)) = @parts.pop() else panic("only a stored piece is opened")
  if link.is_leaf() {
    @parts.push(:loose(link.run(edit pages), link.total))
  } else {
    for child in link.children(edit pages) { @parts.push(:stored(child)) }
  }

  pages.release(link.page)
  @parts.append(after)
}

pub fn Pieces.total<R: Run>(self) -> R.Total {
  var total = R.Total.zero()
  for piece in @parts { total = total.followed_by(piece.total()) }
  total
}

// Keeps the first `items` items, and returns the rest.
pub fn Pieces.split_off<R: Run>(edit self, edit pages: Pager, items: Size) -> Pieces<R> {
  var index = 0, left = items
  while left > 0 {
    size = @parts[index].total().items()
    if size < left {
      left -= size
      index += 1
    } else if @parts[index] is :loose(run, _) {
      var kept = copy run
      rest = kept.split_off(left)
      @parts[index] = loose_piece(kept)
      index += 1
      @parts.insert(index, loose_piece(rest))
      left = 0
    } else {
      @open(edit pages, index)
    }
  }

  Pieces { parts: @parts.split_off(index) }
}

pub fn Pieces.append<R: Run>(edit self, take next: Pieces<R>) { @parts.append(take next.parts) }

// Joins the pieces, and leaves the builder open for more.
pub fn Pieces.join<R: Run>(take self, edit pages: Pager) -> Builder<R> {
  var joined = Builder<R>()
  for piece in @parts {
    match piece {
      :stored(link) => joined.add_subtree(edit pages, link)
      :loose(run, _) => joined.add_run(edit pages, run)
    }
  }

  joined
}

pub fn Pieces.discard<R: Run>(take self, edit pages: Pager) {
  for piece in @parts {
    if piece is :stored(link) { release_subtree(edit pages, link) }
  }
}

fn release_subtree<R: Run>(edit pages: Pager, link: Link<R>) {
  if not link.is_leaf() {
    for child in link.children(edit pages) { release_subtree(edit pages, child) }
  }

  pages.release(link.page)
}
