// Builds a rope from left to right, out of loose runs and whole subtrees of stored pages.
//
// Every page comes out at least four fifths full, except those on the rope's right edge.
import ../pages/pager { Pager }
import ./contents { Run }
import ./packing { fills_pages, page_loads }
import ./rope { Link }

// Once this many pages' worth of items are loose, they're written out.
const buffered_pages = 16

// What has been added, and isn't yet under a parent. In the rope's order that's the links of the
// greatest height, then each lower height's, and last the loose items.
pub type Builder<R: Run> { links_by_height: List<List<Link<R>>>, loose: R }

pub fn Builder.new<R: Run>() -> Builder<R> { Builder { links_by_height: [[]], loose: R.empty() } }

pub fn Builder.add_run<R: Run>(edit self, edit pages: Pager, run: R) {
  @loose.append(run)
  capacity = R.units_per_page(pages.page_size())
  full_pages = @loose.units() / capacity
  if full_pages >= buffered_pages { @write_leaves(edit pages, full_pages * capacity) }
}

// The subtree's pages all have to be full enough, so it mustn't hold an old rope's right edge.
pub fn Builder.add_subtree<R: Run>(edit self, edit pages: Pager, link: Link<R>) {
  @links_by_height.grow_to(Int(link.height) + 1, [])
  if @seal_below(edit pages, link.height) {
    @links_by_height[link.height].push(link)
  } else if link.is_leaf() {
    run = link.run(edit pages)
    pages.release(link.page)
    @add_run(edit pages, run)
  } else {
    children = link.children(edit pages)
    pages.release(link.page)
    for child in children { @add_subtree(edit pages, child) }
  }
}

// Gathers all that's lower than `height` under links of that height. Stops and returns false where
// that would leave a page too empty, so that it has to share with the next one.
fn Builder.seal_below<R: Run>(edit self, edit pages: Pager, height: u8) -> Bool {
  if not fills_pages(@loose.units(), R.units_per_page(pages.page_size())) { return false }
  @write_leaves(edit pages, @loose.units())

  capacity = rope.links_per_page<R>(pages.page_size())
  for lower in 0..Int(height) {
    if not fills_pages(@links_by_height[lower].size, capacity) { return false }
    @write_branches(edit pages, lower)
  }

  true
}

// Writes out the first `units` of what's loose.
fn Builder.write_leaves<R: Run>(edit self, edit pages: Pager, units: Size) {
  if units == 0 { return }
  var start = 0
  for load in page_loads(units, R.units_per_page(pages.page_size())) {
    @links_by_height[0].push(rope.write_leaf(edit pages, @loose.slice(start, start + load)))
    start += load
  }

  @loose = @loose.slice(units, @loose.units())
}

// Gives parents to the links of this height.
fn Builder.write_branches<R: Run>(edit self, edit pages: Pager, height: Size) {
  @links_by_height.grow_to(height + 2, [])
  links = replace(edit @links_by_height[height], [])
  var start = 0
  for load in page_loads(links.size, rope.links_per_page<R>(pages.page_size())) {
    @links_by_height[height + 1].push(rope.write_branch(edit pages, links[start..start + load]))
    start += load
  }
}

// Returns the root, or none if nothing was added.
pub fn Builder.finish<R: Run>(take self, edit pages: Pager) -> Link<R>? {
  @write_leaves(edit pages, @loose.units())
  var height = 0
  while @links_by_height.sum(links => links.size) > 1 {
    @write_branches(edit pages, height)
    height += 1
  }

  @links_by_height.flatten().first()
}
