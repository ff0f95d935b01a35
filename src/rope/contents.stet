// What a rope needs of the things that it stores.
import cursor

// What a branch page records about the items below each of its links.
//
// To a proof, contents are a list of symbols. An item is some symbols, the last of which ends it.
pub trait Tally: Plain + Equal {
  type Symbol: Plain + Equal
  const encoded_size: Size

  spec ends_item(symbol: Self.Symbol) -> Bool
  spec is_true_of(self, run: [Self.Symbol]) -> Bool

  zero() -> Self
    claim result.is_true_of([])

  followed_by(self, next: Self) -> Self
    claim every first: ProofOnly<List<Self.Symbol>> {
      every second: ProofOnly<List<Self.Symbol>> {
        if @is_true_of(first) and next.is_true_of(second) { result.is_true_of(first + second) }
      }
    }

  items(self) -> Size
    claim every run: ProofOnly<List<Self.Symbol>> {
      if @is_true_of(run) { result == item_count<Self>(run) }
    }

  write(self, edit page: List<u8>)
  read(edit page: cursor.Cursor) -> Self fails cursor.Error
}

pub type SymbolOf<T: Tally> = T.Symbol

pub spec fn item_count<T: Tally>(run: [T.Symbol]) -> Int {
  run.count(symbol => T.ends_item(symbol))
}

// The run is just this many items, with no part of another after them.
pub spec fn is_items<T: Tally>(run: [T.Symbol], items: Int) -> Bool {
  item_count<T>(run) == items and (run.size == 0 or T.ends_item(run[run.size - 1]))
}

// What's left once the first `items` items are taken away.
pub spec fn after_items<T: Tally>(run: [T.Symbol], items: Int) -> [T.Symbol] {
  decreases run.size
  claim result.size <= run.size and result == run[run.size - result.size..]
  claim if 0 <= items <= item_count<T>(run) { is_items<T>(run[..run.size - result.size], items) }

  if items <= 0 or run.size == 0 { return run }
  after_items<T>(run[1..], items - Int(T.ends_item(run[0])))
}

pub proof fn items_are_taken_from_front<T: Tally>(front: [T.Symbol], back: [T.Symbol], items: Int) {
  require item_count<T>(front) < items or is_items<T>(front, items)
  decreases front.size
  claim after_items<T>(front + back, items) == after_items<T>(back, items - item_count<T>(front))

  if front.size > 0 {
    items_are_taken_from_front<T>(front[1..], back, items - Int(T.ends_item(front[0])))
  }
}

// Consecutive items, held in memory in their packed form.
pub trait Run: Owned + Copy {
  type Total: Tally

  spec symbols(self) -> [SymbolOf<Self.Total>]
  spec symbols_before(self, unit: Int) -> [SymbolOf<Self.Total>]

  empty() -> Self
    claim result.symbols() == []

  total(self) -> Self.Total
    claim result.is_true_of(@symbols())

  append(edit self, next: Self)
    claim @symbols() == (old self).symbols() + next.symbols()

  // Keeps the first `items` items, and returns the rest.
  split_off(edit self, items: Size) -> Self
    claim @symbols() + result.symbols() == (old self).symbols()
    claim is_items<Self.Total>(@symbols(), items)

  // Space is counted in units of the run's choosing, such as bits. A page may end at any unit, even
  // inside an item.
  units(self) -> Size
    claim @symbols_before(0) == [] and @symbols_before(result) == @symbols()

  units_per_page(page_size: Size) -> Size

  slice(self, from_unit: Size, to_unit: Size) -> Self
    claim @symbols_before(from_unit) + result.symbols() == @symbols_before(to_unit)

  encode(self) -> List<u8>

  // The page may have padding after what `encode` wrote.
  decode(edit page: cursor.Cursor) -> Self fails cursor.Error
}

// Counts are stored in six bytes, which is enough for 32 terabytes of parentheses.
pub const count_size = 6

pub fn write_count(count: Int, edit page: List<u8>) {
  require 0 <= count < 1 << (8 * count_size)
  claim page.size == old page.size + count_size and (old page).is_prefix_of(page)
  claim little_endian(page[old page.size..]) == count

  page.extend(u64(count).le_bytes()[..count_size])
}

pub fn read_count(edit page: cursor.Cursor) -> Size {
  claim succeeds == (old page.rest.size >= count_size)
  claim if succeeds {
    result == little_endian((old page.rest)[..count_size])
      and page.rest == (old page.rest)[count_size..]
  }

  low = Int(page.le32())
  low + (Int(page.le16()) << 32)
}

test "a count of any size reads back" {
  count = each(0, 255, (1 << 32) - 1, 1 << 32, 0x1234_5678_9abc, (1 << 48) - 1)
  var page = List<u8>()
  write_count(count, edit page)
  var input = cursor.new(page)
  expect read_count(edit input) == count and input.is_at_end()
}
