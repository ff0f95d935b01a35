// Builds a rope from left to right, out of loose runs and whole subtrees of stored pages.
//
// Every page comes out at least four fifths full, except those on the rope's right edge.
part builder_proofs

import ../pages/pager { Pager }
import ./contents { Run, SymbolOf }
import ./packing { fills_pages, page_loads }
import ./rope { Link, are_true, symbols_of }

// Once this many pages' worth of items are loose, they're written out.
const buffered_pages = 16

// What has been added, and isn't yet under a parent. In the rope's order that's the links of the
// greatest height, then each lower height's, and last the loose items.
pub type Builder<R: Run> { links_by_height: List<List<Link<R>>>, loose: R }

spec fn links_at<R: Run>(levels: [List<Link<R>>], height: Int) -> [Link<R>] {
  if 0 <= height < levels.size { levels[height] } else { [] }
}

// All that's below the links of this height or more.
spec fn stacked<R: Run>(levels: [List<Link<R>>], height: Int) -> [SymbolOf<R.Total>] {
  decreases max(levels.size - height, 0)

  if height >= levels.size { return [] }
  stacked(levels, height + 1) + symbols_of(links_at(levels, height))
}

spec fn is_clear_below<R: Run>(levels: [List<Link<R>>], height: Int) -> Bool {
  every lower in 0..height { links_at(levels, lower).size == 0 }
}

pub spec fn Builder.symbols<R: Run>(self) -> [SymbolOf<R.Total>] {
  stacked(@links_by_height, 0) + @loose.symbols()
}

pub spec fn Builder.is_true<R: Run>(self) -> Bool {
  every links in @links_by_height { are_true(links) }
}

// It has what it had `before` and then `added`, and its tallies are still true.
pub spec fn Builder.extends<R: Run>(self, before: Builder<R>, added: [SymbolOf<R.Total>]) -> Bool {
  @symbols() == before.symbols() + added and (@is_true() or not before.is_true())
}

pub fn Builder.new<R: Run>() -> Builder<R> {
  claim result.is_true() and result.symbols() == []

  Builder { links_by_height: [[]], loose: R.empty() }
}

pub fn Builder.add_run<R: Run>(edit self, edit pages: Pager, run: R) {
  claim pages.is_faithful == old pages.is_faithful
  claim if succeeds { @extends(old self, run.symbols()) }

  @loose.append(run)
  capacity = R.units_per_page(pages.page_size())
  full_pages = @loose.units() / capacity
  if full_pages >= buffered_pages { @write_leaves(edit pages, full_pages * capacity) }
}

// The subtree's pages all have to be full enough, so it mustn't hold an old rope's right edge.
pub fn Builder.add_subtree<R: Run>(edit self, edit pages: Pager, link: Link<R>) {
  claim pages.follows(old pages)
  claim if succeeds and pages.is_faithful and link.is_true() {
    @extends(old self, link.written.symbols)
  }

  @make_level(Int(link.height))
  if @seal_below(edit pages, link.height) {
    @push_link(Int(link.height), link)
  } else if link.is_leaf() {
    run = link.run(edit pages)
    pages.release(link.page)
    @add_run(edit pages, run)
  } else {
    children = link.children(edit pages)
    pages.release(link.page)
    spec opened = pages
    for done, child in children {
      invariant pages.follows(opened)
      invariant if pages.is_faithful and link.is_true() {
        @extends(old self, symbols_of(children[..done]))
      }

      @add_subtree(edit pages, child)
    }
  }
}

fn Builder.make_level<R: Run>(edit self, height: Size) {
  claim @extends(old self, []) and identical(@loose, old @loose)
  claim stacked(@links_by_height, 0) == stacked(old @links_by_height, 0)
  claim if is_clear_below(old @links_by_height, height - 1) {
    is_clear_below(@links_by_height, height - 1)
  }

  @links_by_height.grow_to(height + 1, [])
}

// The link comes after every other link only if none is lower.
fn Builder.push_link<R: Run>(edit self, height: Size, link: Link<R>) {
  proved require is_clear_below(@links_by_height, height)
  claim stacked(@links_by_height, 0) == stacked(old @links_by_height, 0) + link.written.symbols
  claim is_clear_below(@links_by_height, height) and identical(@loose, old @loose)
  claim if (old self).is_true() and link.is_true() { @is_true() }

  @links_by_height[height].push(link)
  proof {
    clear_levels_add_nothing(old @links_by_height, height)
    clear_levels_add_nothing(@links_by_height, height)
  }
}

// Gathers all that's lower than `height` under links of that height. Stops and returns false where
// that would leave a page too empty, so that it has to share with the next one.
fn Builder.seal_below<R: Run>(edit self, edit pages: Pager, height: u8) -> Bool {
  claim pages.is_faithful == old pages.is_faithful
  claim if succeeds { @extends(old self, []) }
  claim if succeeds and result {
    @loose.symbols() == [] and is_clear_below(@links_by_height, height)
  }

  if not fills_pages(@loose.units(), R.units_per_page(pages.page_size())) { return false }
  @write_all_leaves(edit pages)

  capacity = rope.links_per_page<R>(pages.page_size())
  for lower in 0..Int(height) {
    // Each pass empties one more level.
    invariant @loose.symbols() == [] and is_clear_below(@links_by_height, lower)

    if not fills_pages(@links_by_height[lower].size, capacity) { return false }
    @write_branches(edit pages, lower)
  }

  true
}

fn Builder.write_all_leaves<R: Run>(edit self, edit pages: Pager) {
  claim pages.is_faithful == old pages.is_faithful
  claim if succeeds { @extends(old self, []) and @loose.symbols() == [] }

  @write_leaves(edit pages, @loose.units())
}

// Writes out the first `units` of what's loose.
fn Builder.write_leaves<R: Run>(edit self, edit pages: Pager, units: Size) {
  claim pages.is_faithful == old pages.is_faithful
  claim if succeeds { @extends(old self, []) }
  claim if succeeds and units > 0 {
    (old @loose).symbols_before(units) + @loose.symbols() == (old @loose).symbols()
  }

  if units == 0 { return }
  end = @loose.units()
  loads = page_loads(units, R.units_per_page(pages.page_size()))
  var start = 0
  for done, load in loads {
    invariant start == loads[..done].sum() and (@is_true() or not (old self).is_true())
    invariant stacked(@links_by_height, 0)
      == stacked(old @links_by_height, 0) + @loose.symbols_before(start)

    @push_link(0, rope.write_leaf(edit pages, @loose.slice(start, start + load)))
    start += load
  }

  @loose = @loose.slice(units, end)
}

// Gives parents to the links of this height.
fn Builder.write_branches<R: Run>(edit self, edit pages: Pager, height: Size) {
  proved require is_clear_below(@links_by_height, height)
  claim pages.is_faithful == old pages.is_faithful and identical(@loose, old @loose)
  claim if succeeds {
    @extends(old self, []) and is_clear_below(@links_by_height, height + 1)
  }

  @make_level(height + 1)
  spec before = @links_by_height
  links = replace(edit @links_by_height[height], [])
  proof {
    clear_levels_add_nothing(before, height)
    clear_levels_add_nothing(@links_by_height, height + 1)
    same_levels_stack_alike(before, @links_by_height, height + 1)
  }

  loads = page_loads(links.size, rope.links_per_page<R>(pages.page_size()))
  var start = 0
  for done, load in loads {
    invariant start == loads[..done].sum() and 0 <= start <= links.size
    invariant if (old self).is_true() { @is_true() and are_true(links) }
    invariant stacked(@links_by_height, 0) + symbols_of(links[start..]) == stacked(before, 0)

    @push_link(height + 1, rope.write_branch(edit pages, links[start..start + load]))
    prove links[start..] == links[start..start + load] + links[start + load..]
    start += load
  }
}

// Returns the root, or none if nothing was added.
pub fn Builder.finish<R: Run>(take self, edit pages: Pager) -> Link<R>? {
  claim pages.is_faithful == old pages.is_faithful
  claim if succeeds and @is_true() { rope.holds(result, @symbols()) }

  spec before = self
  @write_all_leaves(edit pages)
  var height = 0
  while @links_by_height.sum(links => links.size) > 1 {
    invariant pages.is_faithful == old pages.is_faithful and @extends(before, [])

    @write_branches(edit pages, height)
    height += 1
  }

  proof lone_link_has_everything(@links_by_height, 0)
  @links_by_height.flatten().first()
}
