// What a rope needs of the things that it stores.
import cursor

// What a branch page records about the items below each of its links.
pub trait Tally: Plain + Equal {
  const encoded_size: Size

  zero() -> Self
  followed_by(self, next: Self) -> Self
  items(self) -> Size
  write(self, edit page: List<u8>)
  read(edit page: cursor.Cursor) -> Self fails cursor.Error
}

// Consecutive items, held in memory in their packed form.
pub trait Run: Owned + Copy {
  type Total: Tally

  empty() -> Self
  total(self) -> Self.Total
  append(edit self, next: Self)

  // Keeps the first `items` items, and returns the rest.
  split_off(edit self, items: Size) -> Self

  // Space is counted in units of the run's choosing, such as bits. A page may end at any unit, even
  // inside an item.
  units(self) -> Size
  units_per_page(page_size: Size) -> Size
  slice(self, from_unit: Size, to_unit: Size) -> Self

  encode(self) -> List<u8>

  // The page may have padding after what `encode` wrote.
  decode(edit page: cursor.Cursor) -> Self fails cursor.Error
}

// Counts are stored in six bytes, which is enough for 32 terabytes of parentheses.
pub const count_size = 6

pub fn write_count(count: Int, edit page: List<u8>) {
  require 0 <= count < 1 << (8 * count_size)

  page.extend(u64(count).le_bytes()[..count_size])
}

pub fn read_count(edit page: cursor.Cursor) -> Size {
  low = Int(page.le32())
  low + (Int(page.le16()) << 32)
}
