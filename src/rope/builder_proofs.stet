part of builder

proof fn same_levels_stack_alike<R: Run>(a: [List<Link<R>>], b: [List<Link<R>>], height: Int) {
  require 0 <= height, a.size <= b.size
  require every higher in height..b.size { identical(links_at(a, higher), links_at(b, higher)) }
  decreases max(b.size - height, 0)
  claim stacked(a, height) == stacked(b, height)

  if height < b.size { same_levels_stack_alike(a, b, height + 1) }
}

proof fn clear_levels_add_nothing<R: Run>(levels: [List<Link<R>>], height: Int) {
  require 0 <= height, is_clear_below(levels, height)
  claim stacked(levels, 0) == stacked(levels, height)

  if height > 0 { clear_levels_add_nothing(levels, height - 1) }
}

proof fn lone_link_has_everything<R: Run>(levels: [List<Link<R>>], height: Int) {
  require 0 <= height <= levels.size, levels[height..].sum(links => links.size) <= 1

  spec links_left = levels[height..].flat_map(links => links)

  decreases levels.size - height

  claim links_left.size == levels[height..].sum(links => links.size)
  claim stacked(levels, height) == symbols_of(links_left)
  claim if every links in levels { are_true(links) } { are_true(links_left) }

  if height < levels.size {
    prove levels[height..] == [levels[height]] + levels[height + 1..]
    lone_link_has_everything(levels, height + 1)
  }
}
