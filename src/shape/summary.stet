// Depth summaries, and the rule that lets a search skip a run of parentheses by its summary alone.
//
// Depths are relative: a run starts at depth 0, wherever it is in the forest. So a page's summary
// stays true when the page is moved.
part summary_proofs

import cursor
import ../rope/contents { Tally, count_size, read_count, write_count }

pub type Paren = open | close

pub data Summary {
  opens: Size = 0,
  closes: Size = 0,
  lowest: Int = 0,  // The least depth in the run, counting its start, so it's never above 0.
  lows: Size = 0,   // How many of the run's parentheses leave the depth at `lowest`.
}

pub spec fn depth(run: [Paren]) -> Int { run.count_of(:open) - run.count_of(:close) }

pub spec fn lowest_depth(run: [Paren]) -> Int {
  claim every end in 0..=run.size { result <= depth(run[..end]) }
  claim any end in 0..=run.size { result == depth(run[..end]) }

  if run.is_empty() { 0 } else { min(lowest_depth(run[..run.size - 1]), depth(run)) }
}

// How many parentheses leave the depth at `level`.
pub spec fn visits(run: [Paren], level: Int) -> Int {
  claim result >= 0

  if run.is_empty() { return 0 }
  visits(run[..run.size - 1], level) + if depth(run) == level { 1 } else { 0 }
}

pub spec fn balances(run: [Paren]) -> Bool {
  depth(run) == 0 and every end in 0..=run.size { depth(run[..end]) >= 0 }
}

pub spec fn Summary.describes(self, run: [Paren]) -> Bool {
  claim if result { run.size == @opens + @closes } by { size_is_opens_and_closes(run) }

  @opens == run.count_of(:open)
    and @closes == run.count_of(:close)
    and @lowest == lowest_depth(run)
    and @lows == visits(run, @lowest)
}

pub fn Paren.summary(self) -> Summary {
  claim result.describes([self])

  match self {
    :open => Summary { opens: 1 }
    :close => Summary { closes: 1, lowest: -1, lows: 1 }
  }
}

pub fn Summary.size(self) -> Size { @opens + @closes }

pub fn Summary.end_depth(self) -> Int { @opens - @closes }

// The summary of this run followed by the next.
pub inline fn Summary.then(self, next: Summary) -> Summary {
  next_lowest = @end_depth() + next.lowest
  lowest = min(@lowest, next_lowest)
  own_lows = if @lowest == lowest { @lows } else { 0 }
  next_lows = if next_lowest == lowest { next.lows } else { 0 }
  Summary {
    opens: @opens + next.opens,
    closes: @closes + next.closes,
    lowest,
    lows: own_lows + next_lows,
  }
}

pub fn Summary.is_balanced(self) -> Bool {
  claim every run: List<Paren> {
    if @describes(run) { result == balances(run) }
  }

  @opens == @closes and @lowest == 0
}

spec fn Summary.is_stored_at(self, bytes: [u8]) -> Bool {
  bytes.size >= 4 * count_size
    and @opens == little_endian(bytes[..count_size])
    and @closes == little_endian(bytes[count_size..2 * count_size])
    and -@lowest == little_endian(bytes[2 * count_size..3 * count_size])
    and @lows == little_endian(bytes[3 * count_size..4 * count_size])
}

pub Summary is Tally {
  Symbol = Paren
  encoded_size = 4 * count_size

  spec fn ends_item(_symbol: Paren) -> Bool { true }
  spec fn is_true_of(self, run: [Paren]) -> Bool { @describes(run) }

  fn zero() -> Summary { Summary {} }

  fn followed_by(self, next: Summary) -> Summary {
    both = @then(next)
    prove every first: ProofOnly<List<Paren>> {
      every second: ProofOnly<List<Paren>> {
        if @describes(first) and next.describes(second) { both.describes(first + second) }
      }
    } by {
      summaries_join(self, first, next, second, both)
    }

    both
  }

  fn items(self) -> Size { @size() }

  fn write(self, edit page: List<u8>) {
    claim page.size == old page.size + 4 * count_size and (old page).is_prefix_of(page)
    claim @is_stored_at(page[old page.size..])

    for count in [Int(@opens), @closes, -@lowest, @lows] { write_count(count, edit page) }
  }

  fn read(edit page: cursor.Cursor) -> Summary {
    claim succeeds == (old page.rest.size >= 4 * count_size)
    claim if succeeds {
      result.is_stored_at(old page.rest) and page.rest == (old page.rest)[4 * count_size..]
    }

    Summary {
      opens: read_count(edit page),
      closes: read_count(edit page),
      lowest: -read_count(edit page),
      lows: read_count(edit page),
    }
  }
}

// A search grows a run from a starting place, and stops at the shortest that meets its goal.
pub type Goal =
  | length(Size)    // It has this many parentheses.
  | closes(Size)    // It closes this many nodes.
  | fall(Size)      // It ends this many levels below its start.
  | rise(Size)      // It ends this many levels above its start. Only this run grows leftward.
  | siblings(Size)  // It holds this many whole subtrees in a row, or else leaves their parent.

pub fn Goal.is_leftward(self) -> Bool { self is :rise(_) }

pub spec fn meets(run: [Paren], goal: Goal) -> Bool {
  match goal {
    :length(count) => run.size >= count
    :closes(count) => run.count_of(:close) >= count
    :fall(levels) => depth(run) <= -levels
    :rise(levels) => depth(run) >= levels
    :siblings(count) => depth(run) < 0 or visits(run, 0) >= count
  }
}

// Whether a search that grew to cover `run` would have stopped on the way.
pub spec fn holds_answer(run: [Paren], goal: Goal) -> Bool {
  if goal is :rise(_) {
    any start in 0..=run.size { meets(run[start..], goal) }
  } else {
    any end in 0..=run.size { meets(run[..end], goal) }
  }
}

pub inline fn Summary.reaches(self, goal: Goal) -> Bool {
  match goal {
    :length(count) => @size() >= count
    :closes(count) => @closes >= count
    :fall(levels) => @lowest <= -levels
    :rise(levels) => @end_depth() - levels >= @lowest
    :siblings(count) => @lowest < 0 or @lows >= count
  }
}

// Joining two summaries gives the summary of the joined runs.
pub proof fn summaries_join(a: Summary, a_run: [Paren], b: Summary, b_run: [Paren], both: Summary) {
  require a.describes(a_run), b.describes(b_run), both == a.then(b)
  claim both.describes(a_run + b_run)

  lowest_of_joined(a_run, b_run)
  visits_of_joined(a_run, b_run, lowest_depth(a_run + b_run))
  no_visits_below_lowest(a_run, lowest_depth(a_run + b_run))
  no_visits_below_lowest(b_run, lowest_depth(a_run + b_run) - depth(a_run))
}

// A summary says exactly whether its run holds the answer.
pub proof fn summary_decides(summary: Summary, run: [Paren], goal: Goal) {
  require summary.describes(run)
  claim summary.reaches(goal) == holds_answer(run, goal)

  prove every at in 0..=run.size {
    depth(run[at..]) == depth(run) - depth(run[..at]) and visits(run[..at], 0) <= visits(run, 0)
  }

  size_is_opens_and_closes(run)
}

// A search under way: what it's looking for, and the summary of what it has passed. Its route is
// all the parentheses on that side of its starting place, in the forest's order.
pub type Search {
  pub readonly goal: Goal,
  pub readonly passed: Summary = Summary {},
  pub readonly route: ProofOnly<List<Paren>>,
}

// The part of a route between two distances from the starting place.
pub spec fn leg(route: [Paren], goal: Goal, near: Int, far: Int) -> [Paren] {
  require 0 <= near <= far <= route.size

  if goal is :rise(_) { route[route.size - far..route.size - near] } else { route[near..far] }
}

pub spec fn is_unmet_before(route: [Paren], goal: Goal, distance: Int) -> Bool {
  opaque

  require distance <= route.size + 1

  every shorter in 0..distance { not meets(leg(route, goal, 0, shorter), goal) }
}

// It's the summary of the shortest run along the route that meets the goal.
pub spec fn Summary.is_answer(self, route: [Paren], goal: Goal) -> Bool {
  distance = @opens + @closes
  distance <= route.size
    and @describes(leg(route, goal, 0, distance))
    and meets(leg(route, goal, 0, distance), goal)
    and is_unmet_before(route, goal, distance)
}

pub spec fn Search.distance(self) -> Int { @passed.opens + @passed.closes }

// Its summary is true of the way that it has come, and it hasn't gone past the answer.
pub spec fn Search.is_on_track(self) -> Bool {
  opaque

  claim if result { @distance() <= @route.size }

  @distance() <= @route.size
    and @passed.describes(leg(@route, @goal, 0, @distance()))
    and is_unmet_before(@route, @goal, @distance())
}

// It's on track, and this run comes next.
pub spec fn Search.faces(self, run: [Paren]) -> Bool {
  @is_on_track()
    and @distance() + run.size <= @route.size
    and leg(@route, @goal, @distance(), @distance() + run.size) == run
}

pub spec fn Search.has_arrived(self) -> Bool {
  opaque

  @passed.is_answer(@route, @goal)
}

// It's on track, and what comes next is this run, apart from `behind` parentheses at its near end.
pub spec fn Search.faces_rest(self, run: [Paren], behind: Int) -> Bool {
  0 <= behind <= run.size and @faces(leg(run, @goal, behind, run.size))
}

// It's on track, and this is a true summary of what comes next.
pub spec fn Search.expects(self, next: Summary) -> Bool {
  far = @distance() + next.opens + next.closes
  @is_on_track() and far <= @route.size and next.describes(leg(@route, @goal, @distance(), far))
}

// It has gone on from `before` to the answer, or else for this many parentheses.
pub spec fn Search.has_crossed(self, before: Search, count: Int) -> Bool {
  @is_on_track()
    and before.distance() <= @distance() <= before.distance() + count
    and (@has_arrived() or @distance() == before.distance() + count)
}

pub spec fn Search.resumes(self, before: Search) -> Bool {
  @goal == before.goal and @route == before.route
}

pub fn Search.new(goal: Goal, route: ProofOnly<List<Paren>>) -> Search {
  claim result.is_on_track() and result.distance() == 0
  claim result.goal == goal and result.route == route

  Search { goal, route }
}

pub fn Search.is_done(self) -> Bool {
  claim if @is_on_track() { result == @has_arrived() }

  proof if @is_on_track() {
    summary_decides(@passed, leg(@route, @goal, 0, @distance()), @goal)
    answer_is_on_the_way(@route, @goal, @distance())
  }

  @passed.reaches(@goal)
}

spec fn grown(passed: [Paren], next: [Paren], goal: Goal) -> [Paren] {
  if goal is :rise(_) { next + passed } else { passed + next }
}

inline fn Search.including(self, next: Summary) -> Summary {
  if @goal.is_leftward() { next.then(@passed) } else { @passed.then(next) }
}

// Passes over the next run and returns true, unless the answer is in it. This is the only way that
// a search skips anything, whether it's a page or a byte.
pub inline fn Search.skip(edit self, next: Summary) -> Bool {
  claim every seen: List<Paren> {
    every unseen: List<Paren> {
      if (old @passed).describes(seen) and next.describes(unseen) {
        result == not holds_answer(grown(seen, unseen, @goal), @goal)
          and @passed.describes(if result { grown(seen, unseen, @goal) } else { seen })
      }
    }
  }

  claim @resumes(old self)
  claim if not result { self == old self }
  claim if result and (old self).expects(next) {
    @is_on_track()
      and not @has_arrived()
      and @distance() == (old self).distance() + next.opens + next.closes
  }

  both = @including(next)
  prove every seen: List<Paren> {
    every unseen: List<Paren> {
      if @passed.describes(seen) and next.describes(unseen) {
        both.describes(grown(seen, unseen, @goal))
          and both.reaches(@goal) == holds_answer(grown(seen, unseen, @goal), @goal)
      }
    }
  } by {
    // The joined summary is true in either direction, and a true summary decides.
    if @goal is :rise(_) {
      summaries_join(next, unseen, @passed, seen, both)
    } else {
      summaries_join(@passed, seen, next, unseen, both)
    }

    summary_decides(both, grown(seen, unseen, @goal), @goal)
  }

  if both.reaches(@goal) { return false }
  proof if @expects(next) {
    spec far = @distance() + next.opens + next.closes
    goes_on(self, next, both)
    summary_decides(both, leg(@route, @goal, 0, far), @goal)
    answer_is_on_the_way(@route, @goal, far)
  }

  @passed = both
  true
}

// Passes one parenthesis, which may be the answer.
pub fn Search.step(edit self, paren: Paren) {
  claim @resumes(old self) and @distance() == (old self).distance() + 1
  claim if (old self).faces([paren]) and not (old self).has_arrived() { @is_on_track() }

  next = paren.summary()
  both = @including(next)
  proof if @faces([paren]) { goes_on(self, next, both) }
  @passed = both
}
