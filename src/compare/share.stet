// How many of some trees have a subgroup.
pub data Share { count: Size, total: Size } where count <= total and total > 0

// Rounded down.
pub fn Share.percent(self) -> Int { 100 * @count / @total }

pub Share is Shown {
  fn text(self) -> Text { "{@count} of {@total} ({@percent()}%)" }
}

expect "{Share { count: 2, total: 3 }}" == "2 of 3 (66%)"
