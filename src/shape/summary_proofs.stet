part of summary

proof fn size_is_opens_and_closes(run: [Paren]) {
  claim run.size == run.count_of(:open) + run.count_of(:close)
}

proof fn no_visits_below_lowest(run: [Paren], level: Int) {
  claim if level < lowest_depth(run) { visits(run, level) == 0 }

  if not run.is_empty() { no_visits_below_lowest(run[..run.size - 1], level) }
}

proof fn lowest_of_joined(a: [Paren], b: [Paren]) {
  claim lowest_depth(a + b) == min(lowest_depth(a), depth(a) + lowest_depth(b))

  if not b.is_empty() { lowest_of_joined(a, b[..b.size - 1]) }
}

proof fn visits_of_joined(a: [Paren], b: [Paren], level: Int) {
  claim visits(a + b, level) == visits(a, level) + visits(b, level - depth(a))

  if not b.is_empty() { visits_of_joined(a, b[..b.size - 1], level) }
}
