import system { FakeDisk }

with Fs, Disk, FileInfo, FileControl = FakeDisk.new()

fn write_pages(count: Size) -> List<PageRef> {
  var pager = begin_change("store"), refs = List<PageRef>()
  for index in 0..count { refs.push(pager.write(u32(index).le_bytes())) }
  pager.commit("roots")
  refs
}

fn number_in(ref: PageRef) -> u32 {
  var pager = open_to_read("store")
  pager.read(ref, (edit page) => page.le32())
}

test "committed pages and roots read back, each from the disk once" {
  create("store", 256)
  refs = write_pages(3)
  var pager = open_to_read("store")
  for _ in 0..2 { expect pager.read(refs[2], (edit page) => page.le32()) == 2 }
  expect pager.roots() == "roots".bytes and pager.reads == 1
}

test "released pages are all reused before the file grows" {
  create("store", 256)
  count = each(1, 62, 63, 200)  // One page of the free list accounts for 62.
  released = write_pages(count)
  var pager = begin_change("store")
  for ref in released { pager.release(ref) }
  pager.commit([])
  expect pager.free_pages().sorted() == released.map(ref => ref.number)
  _ = take pager

  for index, ref in write_pages(count + 1) { expect number_in(ref) == index }
  expect io.read("store/pages").size == 256 * (count + 2)
}

test "a flipped bit in the header or a page is reported" {
  create("store", 256)
  refs = write_pages(1)
  var file = io.read("store/pages")
  file[each(0, 9, 12, 30, 256, 511)] ^= 1
  io.save("store/pages", file)
  expect number_in(refs[0]) fails Damaged { .. }
}

test "an abandoned change leaves nothing behind" {
  create("store", 256)
  before = io.read("store/pages")
  var pager = begin_change("store")
  _ = pager.write([1])
  pager.abandon()
  expect io.read("store/pages") == before and io.list_names("store") == ["pages"]
}
