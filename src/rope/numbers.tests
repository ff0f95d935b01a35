// Ropes of numbers, for tests. Only five fit in a leaf, so that short ropes have many pages.
import cursor
import ../names { NameCount }
import ../pages/pager { Pager }
import ./builder { Builder }
import ./contents { Run }
import ./rope { Link }

pub data Numbers { values: List<u32> }

pub Numbers is Run {
  Total = NameCount

  spec fn symbols(self) -> [u8] { repeated_byte(0, @values.size) }
  spec fn symbols_before(self, unit: Int) -> [u8] { repeated_byte(0, min(unit, @values.size)) }

  fn empty() -> Numbers { Numbers { values: [] } }
  fn total(self) -> NameCount { NameCount { names: @values.size } }
  fn append(edit self, next: Numbers) { @values.extend(next.values) }
  fn split_off(edit self, items: Size) -> Numbers { Numbers { values: @values.split_off(items) } }
  fn units(self) -> Size { @values.size }
  fn units_per_page(_page_size: Size) -> Size { 5 }

  fn slice(self, from_unit: Size, to_unit: Size) -> Numbers {
    Numbers { values: @values[from_unit..to_unit] }
  }

  fn encode(self) -> List<u8> {
    var page: List<u8> = [u8(@values.size)]
    for value in @values { page.put_le32(value) }
    page
  }

  fn decode(edit page: cursor.Cursor) -> Numbers {
    count = Int(page.u8())
    Numbers { values: page.bytes(4 * count).load_le32s(value => value) }
  }
}

pub fn new_pager() -> Pager {
  pager.create("store", pager.min_page_size)
  pager.begin_change("store")
}

pub fn counting(count: Size) -> List<u32> { List.filled_by(count, index => u32(index)) }

pub fn build(edit pages: Pager, values: [u32]) -> Link<Numbers>? {
  var built = Builder<Numbers>()
  for chunk in values.chunks(7) { built.add_run(edit pages, Numbers { values: chunk }) }
  built.finish(edit pages)
}

pub fn read_from(edit pages: Pager, root: Link<Numbers>?, start: Size) -> List<u32> {
  var reader = rope.reader(root, start), values = List<u32>()
  while reader.next_run(edit pages) is some(run) { values.extend(run.values) }
  values
}

// Expects level leaves, true tallies and full pages, and returns how many pages there are.
pub fn checked_page_count(edit pages: Pager, link: Link<Numbers>, is_edge: Bool = true) -> Int {
  if link.is_leaf() {
    expect link.run(edit pages).values.size == link.items()
    expect link.items() >= if is_edge { 1 } else { 4 }
    return 1
  }

  children = link.children(edit pages)
  expect children.sum(child => child.items()) == link.items()
  expect children.size >= if is_edge { 1 } else { 12 }  // A branch has room for 16.

  var count = 1
  for index, child in children {
    expect child.height + 1 == link.height
    count += checked_page_count(edit pages, child, is_edge and index == children.size - 1)
  }

  count
}
