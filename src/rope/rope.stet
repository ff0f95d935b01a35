// A long sequence, stored as a B+ tree that's indexed by position. Leaf pages hold runs of items,
// and branch pages hold links, each with a tally of everything below it.
import cursor
import ../pages/pager { PageRef, PageSize, Pager, ref_size }
import ./contents { Run, Tally }

// A leaf has height 0. A whole rope is the link to its root, or none if it's empty.
pub data Link<R: Run> { page: PageRef, height: u8, total: R.Total }

pub fn Link.items<R: Run>(self) -> Size { @total.items() }

pub fn Link.is_leaf<R: Run>(self) -> Bool { @height == 0 }

pub fn links_per_page<R: Run>(page_size: PageSize) -> Size {
  (Int(page_size) - 2) / (ref_size + 1 + R.Total.encoded_size)
}

pub fn Link.write<R: Run>(self, edit page: List<u8>) {
  @page.write(edit page)
  page.push(@height)
  @total.write(edit page)
}

pub fn read_link<R: Run>(edit page: cursor.Cursor) -> Link<R> {
  Link { page: PageRef.read(edit page), height: page.u8(), total: R.Total.read(edit page) }
}

pub fn write_leaf<R: Run>(edit pages: Pager, run: R) -> Link<R> {
  Link { page: pages.write(run.encode()), height: 0, total: run.total() }
}

pub fn Link.run<R: Run>(self, edit pages: Pager) -> R {
  require @is_leaf()

  pages.read(@page, (edit page) => R.decode(edit page))
}

pub fn total_of<R: Run>(links: [Link<R>]) -> R.Total {
  var total = R.Total.zero()
  for link in links { total = total.followed_by(link.total) }
  total
}

pub fn write_branch<R: Run>(edit pages: Pager, children: [Link<R>]) -> Link<R> {
  var page = List<u8>()
  page.put_le16(u16(children.size))
  for child in children { child.write(edit page) }
  Link { page: pages.write(page), height: children[0].height + 1, total: total_of(children) }
}

pub fn Link.children<R: Run>(self, edit pages: Pager) -> List<Link<R>> {
  require not @is_leaf()

  pages.read(@page, (edit page) => {
    var children = List<Link<R>>()
    for _ in 0..page.le16() { children.push(read_link<R>(edit page)) }
    children
  })
}

// Reads a rope in order, a leaf at a time.
pub type Reader<R: Run> {
  ahead: List<Link<R>>,  // The next to be read is last.
  to_skip: Size,
}

pub fn reader<R: Run>(root: Link<R>?, start: Size) -> Reader<R> {
  Reader { ahead: if root is some(link) { [link] } else { [] }, to_skip: start }
}

pub fn Reader.next_run<R: Run>(edit self, edit pages: Pager) -> R? {
  while @ahead.pop() is some(link) {
    // The leaf that ends the last skipped item is read, since the next item may begin in it.
    if link.items() < @to_skip {
      @to_skip -= link.items()
    } else if link.is_leaf() {
      var run = link.run(edit pages)
      return if @to_skip == 0 { run } else { run.split_off(replace(edit @to_skip, 0)) }
    } else {
      @ahead.append(link.children(edit pages).reversed())
    }
  }

  none
}
