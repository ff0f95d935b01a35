part of summary

pub proof fn size_is_opens_and_closes(run: [Paren]) {
  claim run.size == run.count_of(:open) + run.count_of(:close)
}

pub proof fn no_visits_below_lowest(run: [Paren], level: Int) {
  claim if level < lowest_depth(run) { visits(run, level) == 0 }

  if not run.is_empty() { no_visits_below_lowest(run[..run.size - 1], level) }
}

proof fn lowest_of_joined(a: [Paren], b: [Paren]) {
  claim lowest_depth(a + b) == min(lowest_depth(a), depth(a) + lowest_depth(b))

  if not b.is_empty() { lowest_of_joined(a, b[..b.size - 1]) }
}

pub proof fn visits_of_joined(a: [Paren], b: [Paren], level: Int) {
  claim visits(a + b, level) == visits(a, level) + visits(b, level - depth(a))

  if not b.is_empty() { visits_of_joined(a, b[..b.size - 1], level) }
}

proof fn answer_is_on_the_way(route: [Paren], goal: Goal, distance: Int) {
  require 0 <= distance <= route.size
  claim holds_answer(leg(route, goal, 0, distance), goal)
    == (meets(leg(route, goal, 0, distance), goal) or not is_unmet_before(route, goal, distance))

  run = leg(route, goal, 0, distance)
  if goal is :rise(_) {
    prove every start in 0..=distance { run[start..] == leg(route, goal, 0, distance - start) }
    prove every shorter in 0..=distance {
      leg(route, goal, 0, shorter) == run[distance - shorter..]
    }
  } else {
    prove every end in 0..=distance { run[..end] == leg(route, goal, 0, end) }
  }
}

proof fn goes_on(search: Search, next: Summary, both: Summary) {
  require search.expects(next), both == search.including(next)

  spec far = search.distance() + next.opens + next.closes
  claim both.describes(leg(search.route, search.goal, 0, far))

  seen = leg(search.route, search.goal, 0, search.distance())
  unseen = leg(search.route, search.goal, search.distance(), far)
  prove leg(search.route, search.goal, 0, far) == grown(seen, unseen, search.goal)

  // A leftward search adds each run at the front.
  if search.goal is :rise(_) {
    summaries_join(next, unseen, search.passed, seen, both)
  } else {
    summaries_join(search.passed, seen, next, unseen, both)
  }
}

// A search that faces two runs faces the near one, and then the far one once it has crossed that.
pub proof fn faces_in_turn(search: Search, near: [Paren], far: [Paren], behind: Int) {
  require search.faces_rest(grown(near, far, search.goal), behind)

  spec beyond = search.distance() + near.size - behind
  claim if behind >= near.size { search.faces_rest(far, behind - near.size) }
  claim if behind < near.size {
    search.faces_rest(near, behind)
      and beyond + far.size <= search.route.size
      and leg(search.route, search.goal, beyond, beyond + far.size) == far
  }
}

pub proof fn search_ends(search: Search) {
  require search.is_on_track()
  claim if search.has_arrived() {
    search.passed.is_answer(search.route, search.goal)
  } else {
    is_unmet_before(search.route, search.goal, search.distance() + 1)
  }
}
