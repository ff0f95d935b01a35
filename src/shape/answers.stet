// What each kind of answer says about the depths in the whole forest. This is only for proofs.
import ./nodes { Node, is_lowest_over }
import ./summary { Paren, Summary, balances, depth, is_unmet_before, leg, visits }

pub proof fn depth_moves_by_one(forest: [Paren], at: Int) {
  require 0 <= at < forest.size
  claim depth(forest[..at + 1]) == depth(forest[..at]) + if forest[at] is :open { 1 } else { -1 }
}

proof fn depth_between(forest: [Paren], start: Int, end: Int) {
  require 0 <= start <= end <= forest.size
  claim depth(forest[start..end]) == depth(forest[..end]) - depth(forest[..start])
}

pub proof fn fall_ends(forest: [Paren], start: Int, levels: Size, found: Summary) {
  require 0 <= start <= forest.size, found.is_answer(forest[start..], :fall(levels))

  spec end = start + found.opens + found.closes
  spec goal_depth = depth(forest[..start]) - levels
  claim end <= forest.size and depth(forest[..end]) == goal_depth
  claim every at in start..end { depth(forest[..at]) > goal_depth }

  prove every at in start..end { depth(forest[..at]) > goal_depth } by {
    prove leg(forest[start..], :fall(levels), 0, at - start) == forest[start..at]
    depth_between(forest, start, at)
  }

  if end > start { depth_moves_by_one(forest, end - 1) }
}

pub proof fn rise_stays_high(forest: [Paren], end: Int, levels: Size, distance: Int) {
  require 0 <= end <= forest.size, distance <= end + 1
  require is_unmet_before(forest[..end], :rise(levels), distance)
  claim every at in end - distance + 1..=end { depth(forest[..at]) > depth(forest[..end]) - levels }

  prove every at in end - distance + 1..=end {
    depth(forest[..at]) > depth(forest[..end]) - levels
  } by {
    prove leg(forest[..end], :rise(levels), 0, end - at) == forest[at..end]
  }
}

pub proof fn rise_starts(forest: [Paren], end: Int, levels: Size, found: Summary) {
  require 0 <= end <= forest.size, found.is_answer(forest[..end], :rise(levels))

  spec start = end - found.opens - found.closes
  spec goal_depth = depth(forest[..end]) - levels
  claim start >= 0 and depth(forest[..start]) == goal_depth
  claim every at in start + 1..=end { depth(forest[..at]) > goal_depth }

  rise_stays_high(forest, end, levels, end - start)
  if end > start { depth_moves_by_one(forest, start) }
}

pub proof fn closes_end(forest: [Paren], start: Int, count: Size, found: Summary) {
  require 0 <= start <= forest.size, count > 0, found.is_answer(forest[start..], :closes(count))

  spec end = start + found.opens + found.closes
  claim start < end <= forest.size and forest[end - 1] is :close
  claim forest[start..end].count_of(:close) == count

  prove leg(forest[start..], :closes(count), 0, end - start - 1).count_of(:close) < count
}

proof fn half_are_closes(forest: [Paren], node: Node) {
  require node.is_in(forest)
  claim 2 * forest[node.start..node.end].count_of(:close) == node.end - node.start

  summary.size_is_opens_and_closes(forest[node.start..node.end])
}

// Counting no more nodes than a subtree has never leads out of it.
pub proof fn count_stays_inside(forest: [Paren], root: Node, node: Node) {
  require root.is_in(forest), node.is_in(forest), root.start < node.end
  require 2 * forest[root.start..node.end].count_of(:close) <= root.end - root.start
  claim root.covers(node)

  half_are_closes(forest, root)
}

pub proof fn trees_end(forest: [Paren], count: Size, found: Summary) {
  require balances(forest), found.is_answer(forest, :siblings(count))

  spec end = found.opens + found.closes
  claim end <= forest.size and depth(forest[..end]) == 0 and visits(forest[..end], 0) == count

  if end > 0 {
    prove visits(leg(forest, :siblings(count), 0, end - 1), 0) < count
  }
}

proof fn visits_grow(forest: [Paren], start: Int, end: Int) {
  require 0 <= start <= end <= forest.size
  decreases end
  claim visits(forest[..start], 0) <= visits(forest[..end], 0)
  claim (visits(forest[..start], 0) == visits(forest[..end], 0))
    == every at in start + 1..=end { depth(forest[..at]) != 0 }

  if start < end { visits_grow(forest, start, end - 1) }
}

// A node's tree starts where all the trees that end before the node have ended.
pub proof fn tree_starts(forest: [Paren], root: Node, node: Node, start: Int) {
  require node.is_in(forest), root.is_root_of(node, forest), 0 <= start <= forest.size
  require depth(forest[..start]) == 0, visits(forest[..start], 0) == visits(forest[..node.start], 0)
  claim root.start == start
  claim forest[start..node.end].count_of(:close)
    == forest[..node.start].count_of(:close)
      - forest[..start].count_of(:close)
      + (node.end - node.start) / 2

  visits_grow(forest, root.start, node.start)
  visits_grow(forest, min(start, root.start), max(start, root.start))
  half_are_closes(forest, node)
}

pub proof fn length_dips(forest: [Paren], start: Int, count: Size, found: Summary) {
  require 0 <= start <= forest.size, found.is_answer(forest[start..], :length(count))

  spec lowest = depth(forest[..start]) + found.lowest
  claim start + count <= forest.size and found.describes(forest[start..start + count])
  claim every at in start..=start + count { depth(forest[..at]) >= lowest }
  claim any at in start..=start + count { depth(forest[..at]) == lowest }

  prove found.opens + found.closes == count by {
    if found.opens + found.closes > count {
      prove leg(forest[start..], :length(count), 0, count).size < count
    }
  }

  run = forest[start..start + count]
  prove every at in start..=start + count {
    depth(run[..at - start]) == depth(forest[..at]) - depth(forest[..start])
  }
}

// Two nodes' nearest common ancestor is as far above the first as the depth dips between them.
pub proof fn lowest_dip_meets(
  forest: [Paren],
  first: Node,
  second: Node,
  levels: Int,
  found: Node?,
) {
  spec level = first.depth_in(forest) - levels

  require balances(forest), first.is_in(forest), second.is_in(forest), first.start <= second.start
  require every at in first.start + 1..=second.start + 1 {
    depth(forest[..at]) >= depth(forest[..first.start + 1]) - levels
  }

  require any at in first.start + 1..=second.start + 1 {
    depth(forest[..at]) == depth(forest[..first.start + 1]) - levels
  }

  require match found {
    some(node) => node.is_in(forest) and node.covers(first) and node.depth_in(forest) == level
    none => level < 0
  }

  claim is_lowest_over(found, forest, first, second)
    and is_lowest_over(found, forest, second, first)
}
