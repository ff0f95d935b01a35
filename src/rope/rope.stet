// A long sequence, stored as a B+ tree that's indexed by position. Leaf pages hold runs of items,
// and branch pages hold links, each with a tally of everything below it.
import cursor
import ../pages/pager { PageRef, PageSize, Pager, ref_size }
import ./contents { Run, SymbolOf, Tally, after_items }

// A leaf has height 0. A whole rope is the link to its root, or none if it's empty.
pub data Link<R: Run> {
  page: PageRef,
  height: u8,
  total: R.Total,
  written: ProofOnly<Written<R>> = proof_only(Written { symbols: [], children: [] }),
}

// What was written below a link. It isn't stored, so the claims about a root that's read from the
// header are about any contents for which that root `is_true`.
pub spec data Written<R: Run> { symbols: List<SymbolOf<R.Total>>, children: List<Link<R>> }

pub spec fn symbols_of<R: Run>(links: [Link<R>]) -> [SymbolOf<R.Total>] {
  links.flat_map(link => link.written.symbols)
}

pub proof fn one_more_link<R: Run>(links: [Link<R>], at: Int) {
  require 0 <= at < links.size
  claim symbols_of(links[..at + 1]) == symbols_of(links[..at]) + links[at].written.symbols
}

// Its tally is true of all that's below it, and so is each tally in the pages below.
pub spec fn Link.is_true<R: Run>(self) -> Bool {
  @total.is_true_of(@written.symbols)
    and (@height == 0 or symbols_of(@written.children) == @written.symbols)
    and every child in @written.children { child.is_true() }
}

pub spec fn are_true<R: Run>(links: [Link<R>]) -> Bool {
  every link in links { link.is_true() }
}

// A whole rope has these contents, and true tallies.
pub spec fn holds<R: Run>(root: Link<R>?, symbols: [SymbolOf<R.Total>]) -> Bool {
  symbols_in(root) == symbols and if root is some(link) { link.is_true() } else { true }
}

pub spec fn symbols_in<R: Run>(root: Link<R>?) -> [SymbolOf<R.Total>] {
  if root is some(link) { link.written.symbols } else { [] }
}

pub fn Link.items<R: Run>(self) -> Size { @total.items() }

pub fn Link.is_leaf<R: Run>(self) -> Bool { @height == 0 }

pub fn links_per_page<R: Run>(page_size: PageSize) -> Size {
  (Int(page_size) - 2) / (ref_size + 1 + R.Total.encoded_size)
}

pub fn Link.write<R: Run>(self, edit page: List<u8>) {
  @page.write(edit page)
  page.push(@height)
  @total.write(edit page)
}

pub fn read_link<R: Run>(edit page: cursor.Cursor) -> Link<R> {
  Link { page: PageRef.read(edit page), height: page.u8(), total: R.Total.read(edit page) }
}

pub fn write_leaf<R: Run>(edit pages: Pager, run: R) -> Link<R> {
  claim pages.is_faithful == old pages.is_faithful
  claim if succeeds { result.is_true() and result.written.symbols == run.symbols() }

  Link {
    page: pages.write(run.encode()),
    height: 0,
    total: run.total(),
    written: proof_only(Written { symbols: run.symbols(), children: [] }),
  }
}

pub fn Link.run<R: Run>(self, edit pages: Pager) -> R {
  require @is_leaf()
  claim pages.follows(old pages)
  claim if succeeds {
    pages.is_faithful == (old pages.is_faithful and result.symbols() == @written.symbols)
  }

  run = pages.read(@page, (edit page) => R.decode(edit page))
  pages.note_read(proof_only(run.symbols() == @written.symbols))
  run
}

pub fn total_of<R: Run>(links: [Link<R>]) -> R.Total {
  claim if are_true(links) { result.is_true_of(symbols_of(links)) }

  var total = R.Total.zero()
  for done, link in links {
    invariant if are_true(links) { total.is_true_of(symbols_of(links[..done])) }

    total = total.followed_by(link.total)
  }

  total
}

pub fn write_branch<R: Run>(edit pages: Pager, children: [Link<R>]) -> Link<R> {
  claim pages.is_faithful == old pages.is_faithful
  claim if succeeds { result.written.symbols == symbols_of(children) }
  claim if succeeds and are_true(children) { result.is_true() }

  var page = List<u8>()
  page.put_le16(u16(children.size))
  for child in children { child.write(edit page) }
  Link {
    page: pages.write(page),
    height: children[0].height + 1,
    total: total_of(children),
    written: proof_only(Written { symbols: symbols_of(children), children }),
  }
}

spec fn are_stored_alike<R: Run>(a: [Link<R>], b: [Link<R>]) -> Bool {
  a.size == b.size and every at in 0..a.size {
    a[at].page == b[at].page and a[at].height == b[at].height and a[at].total == b[at].total
  }
}

pub fn Link.children<R: Run>(self, edit pages: Pager) -> List<Link<R>> {
  require not @is_leaf()
  claim pages.follows(old pages)
  claim if succeeds {
    pages.is_faithful == (old pages.is_faithful and are_stored_alike(result, @written.children))
  }

  claim if succeeds and pages.is_faithful and @is_true() {
    are_true(result) and symbols_of(result) == @written.symbols
  }

  var children = pages.read(@page, (edit page) => {
    var links = List<Link<R>>()
    for _ in 0..page.le16() { links.push(read_link<R>(edit page)) }
    links
  })

  // A page doesn't store its links' proof-only parts, so they come from the link to it.
  for at in 0..children.size {
    children[at].written = proof_only((@written.children.get(at) else self).written)
  }

  pages.note_read(proof_only(are_stored_alike(children, @written.children)))
  prove if pages.is_faithful { identical(children, @written.children) }
  children
}

// Reads a rope in order, a leaf at a time.
pub type Reader<R: Run> {
  ahead: List<Link<R>>,  // The next to be read is last.
  to_skip: Size,
}

spec fn Reader.unread<R: Run>(self) -> [SymbolOf<R.Total>] { symbols_of(@ahead.reversed()) }

// All that it has yet to return.
pub spec fn Reader.rest<R: Run>(self) -> [SymbolOf<R.Total>] {
  after_items<R.Total>(@unread(), @to_skip)
}

pub spec fn Reader.is_true<R: Run>(self) -> Bool { are_true(@ahead) }

pub fn reader<R: Run>(root: Link<R>?, start: Size) -> Reader<R> {
  claim if holds(root, symbols_in(root)) {
    result.is_true() and result.rest() == after_items<R.Total>(symbols_in(root), start)
  }

  Reader { ahead: if root is some(link) { [link] } else { [] }, to_skip: start }
}

pub fn Reader.next_run<R: Run>(edit self, edit pages: Pager) -> R? {
  claim pages.follows(old pages)
  claim if succeeds and pages.is_faithful and (old self).is_true() {
    @is_true()
      and (old self).rest() == match result {
        some(run) => run.symbols() + @rest()
        none => []
      }
  }

  while not @ahead.is_empty() {
    invariant if pages.is_faithful and (old self).is_true() {
      @is_true() and @rest() == (old self).rest()
    }

    spec before = self
    link = @ahead.remove(@ahead.size - 1)
    prove before.unread() == link.written.symbols + @unread()
    spec is_true = pages.is_faithful and (old self).is_true()
    prove if is_true { link.is_true() and @is_true() }

    // The leaf that ends the last skipped item is read, since the next item may begin in it.
    if link.items() < @to_skip {
      proof if is_true {
        contents.items_are_taken_from_front<R.Total>(link.written.symbols, @unread(), @to_skip)
      }

      @to_skip -= link.items()
    } else if link.is_leaf() {
      var run = link.run(edit pages)
      if @to_skip == 0 { return run }
      wanted = run.split_off(replace(edit @to_skip, 0))
      proof contents.items_are_taken_from_front<R.Total>(
        run.symbols(),
        wanted.symbols() + @unread(),
        before.to_skip,
      )
      return wanted
    } else {
      spec further = @ahead
      children = link.children(edit pages)
      @ahead.append(children.reversed())
      prove identical(@ahead.reversed(), children + further.reversed())
    }
  }

  none
}
