type Step = named | accented | unnamed(u8)

fn listed(steps: [Step]) -> List<Text> {
  var names = List<Text>()
  for step in steps {
    match step {
      :named => names.push("Tongan {names.size}")
      :accented => names.push("Māori")
      :unnamed(count) => names.grow_by(count, "")
    }
  }

  names
}

fn packed(names: [Text]) -> Names {
  var run = Names()
  for name in names { run.push(name) }
  run
}

// Reads the run three bytes at a time, so that names and even letters are split between pages.
fn unpacked(run: Names) -> List<Text> {
  var unpacker = Unpacker(), names = List<Text>(), name = List<u8>()
  for start in 0..run.units() by 3 {
    unpacker.refill(run.slice(start, min(start + 3, run.units())))
    while unpacker.read_into(edit name) { names.push(replace(edit name, []).utf8_lossy()) }
  }

  names
}

test "cutting and joining at any name keeps every name" (steps: List<Step>, place: u16) {
  names = listed(steps)
  at = Int(place) % (names.size + 1)
  var left = packed(names)
  var right = left.split_off(at)
  expect unpacked(left) == names[..at] and unpacked(right) == names[at..]
  expect left.total().names == at and right.total().names == names.size - at

  right.append(left)
  expect unpacked(right) == names[at..] + names[..at]
}

test "unnamed nodes take almost no room, however often they're cut and joined" {
  var run = packed(List.filled(1000, ""))
  for at in 0..1000 {
    rest = run.split_off(at)
    run.append(rest)
  }

  expect run.units() == 6 and run.total().names == 1000
}

test "a row of unnamed nodes can be longer than the largest mark" {
  var run = Names()
  run.end_names(1 << 33)
  run.push_mark(largest_mark)
  expect run.split_off(5).total().names == (5 << 31) - 5
}

test is_name {
  ""                    => true
  "'Are'are (Solomons)" => true
  "Hawaiʻi"             => true
  "two\nlines"          => false
}
