import ./summary { Goal }

fn packed(run: [Paren]) -> Parens {
  var parens = Parens()
  for paren in run { parens.push(paren) }
  parens
}

// Generated lists are short, so each number stands for 32 parentheses.
fn expanded(words: [u32], tail: [Paren]) -> List<Paren> {
  words.flat_map(word => List.filled_by(32, bit => paren_in(u8.wrap(word >> bit), 0))) + tail
}

test "cutting and joining at any bit keeps every parenthesis" (
  words: List<u32>,
  tail: List<Paren>,
  place: u16,
) {
  run = expanded(words, tail)
  at = Int(place) % (run.size + 1)
  var left = packed(run)
  var right = left.split_off(at)
  expect left == packed(run[..at]) and right == packed(run[at..])

  right.append(left)
  expect right == packed(run[at..] + run[..at])
}

test "a padded page reads back" (words: List<u32>, tail: List<Paren>) {
  parens = packed(expanded(words, tail))
  var page = parens.encode()
  parens.total().write(edit page)

  var input = cursor.new(page)
  expect Parens.decode(edit input) == parens
  expect Summary.read(edit input) == parens.total()
}

test "bits after a page's last parenthesis are ignored" {
  var input = cursor.new([3, 0, 0, 0, 0, 0, 0b1111_1101])
  var parens = Parens.decode(edit input)
  parens.push(:close)
  expect parens == packed([:open, :close, :open, :close])
}

// How many parentheses a search passes, found by counting them one at a time.
fn plain_distance(run: [Paren], goal: Goal) -> Int? {
  var depth = 0, closes = 0, subtrees = 0
  for passed in 0..=run.size {
    is_met = match goal {
      :length(count) => passed == count
      :closes(count) => closes == count
      :fall(levels) => depth == -levels
      :rise(levels) => depth == levels
      :siblings(count) => subtrees == count or depth == -1
    }

    if is_met { return passed }

    paren = try run.get(passed)
    if paren is :open { depth += 1 } else { (depth, closes) = (depth - 1, closes + 1) }
    if depth == 0 { subtrees += 1 }
  }

  none
}

test "scanning by bytes stops where plain counting does" (
  words: List<u32>,
  tail: List<Paren>,
  place: u16,
) {
  run = expanded(words, tail)
  parens = packed(run)
  start = Int(place) % (run.size + 1)
  for n in 0..20 {
    for goal in [Goal.length(5 * n), :closes(3 * n), :fall(n), :rise(n), :siblings(n)] {
      var search = Search(goal, proof_only([]))
      parens.scan(start, edit search)

      ahead = if goal is :rise(_) { run[..start].reversed() } else { run[start..].list() }
      expected = plain_distance(ahead, goal)
      expect search.is_done() == (expected is not none)
      expect search.passed.size() == (expected else ahead.size)
    }
  }
}

test "a summary made by bytes equals one made by bits" (words: List<u32>, tail: List<Paren>) {
  run = expanded(words, tail)
  var expected = Summary {}
  for paren in run { expected = expected.then(paren.summary()) }
  expect packed(run).total() == expected
}
