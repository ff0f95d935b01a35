// How many of some trees have a subgroup.
pub data Share { count: Size, total: Size } where count <= total and total > 0

// Rounded down.
pub fn Share.percent(self) -> Int {
  claim result * @total <= 100 * @count < (result + 1) * @total

  100 * @count / @total
}

pub type MinPercent = Int where 51 <= it <= 100

// Whether the subgroup belongs in the consensus.
pub fn Share.is_enough(self, min_percent: MinPercent?) -> Bool {
  claim result == (@count > @total - @count and 100 * @count >= (min_percent else 0) * @total)

  2 * @count > @total and @percent() >= (min_percent else 0)
}

pub Share is Shown {
  fn text(self) -> Text { "{@count} of {@total} ({@percent()}%)" }
}

expect "{Share { count: 2, total: 3 }}" == "2 of 3 (66%)"

test Share.is_enough {
  Share { count: 2, total: 4 }, none     => false
  Share { count: 101, total: 201 }, none => true
  Share { count: 101, total: 201 }, 51   => false
  Share { count: 2, total: 3 }, 66       => true
  Share { count: 2, total: 3 }, 67       => false
  Share { count: 1, total: 1 }, 100      => true
}
