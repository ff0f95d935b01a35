fn summary_of(text: Str) -> Summary {
  var total = Summary {}
  for byte in text.bytes {
    paren: Paren = if byte == '(' { :open } else { :close }
    total = total.then(paren.summary())
  }

  total
}

test summary_of {
  ""         => Summary { opens: 0, closes: 0, lowest: 0, lows: 0 }
  "(()())()" => Summary { opens: 4, closes: 4, lowest: 0, lows: 2 }
  "))()(("   => Summary { opens: 3, closes: 3, lowest: -2, lows: 2 }
  "(()"      => Summary { opens: 2, closes: 1, lowest: 0, lows: 0 }
}

test "equal counts aren't enough to balance" {
  expect summary_of("()(())").is_balanced() and summary_of("").is_balanced()
  expect not summary_of(")(").is_balanced() and not summary_of("(()").is_balanced()
}

test "a run that dips to the answer isn't skipped, though it ends higher" {
  var search = Search(:fall(1), proof_only([]))
  expect search.skip(summary_of("(()"))
  expect not search.skip(summary_of("))((("))
  expect search.passed == summary_of("(()")
}

test "a leftward search reads each run from its end" {
  var search = Search(:rise(1), proof_only([]))
  expect search.skip(summary_of("())"))
  expect search.skip(summary_of(")("))
  expect not search.skip(summary_of(")))(("))
}
