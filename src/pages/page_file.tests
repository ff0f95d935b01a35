import system { FakeDisk }

with Fs, Disk, FileInfo, FileControl = FakeDisk.new()

const size: u16 = 4096

fn page_of(letter: u8) -> List<u8> { List.filled(size, letter) }

// Overwrites page 0, and adds two more.
fn draft_change() -> PageFile {
  var file = open_to_change("store")
  file.begin(size, file.read(0, first_page.size))
  file.write(1, page_of('x'))
  for number in 0..3 { file.write(u32(number), page_of('b')) }
  file
}

fn is_changed() -> Bool {
  file = open_to_read("store")
  if file.read(0, size) == page_of('a') { return false }
  for number in 0..3 { expect file.read(u32(number), size) == page_of('b') }
  true
}

test "only its writer sees a draft" {
  create("store", page_of('a'))
  expect draft_change().read(1, size) == page_of('b')
  expect not is_changed()
  expect open_to_read("store").read(1, size) fails Damaged { problem: "page 1 is missing" }
}

test "readers see a commit at once, and the next writer copies it in" {
  create("store", page_of('a'))
  draft_change().commit()
  expect is_changed() and io.read("store/pages") == page_of('a')

  _ = open_to_change("store")
  expect is_changed() and io.list_names("store") == ["pages"]
}

// Runs `work` with the power set to fail after that many steps, and returns whether it finished.
fn finishes_within(
  steps: Size,
  work: fn() fails io.Error | Damaged | StrayJournal | Unconfirmed,
) -> Bool {
  Disk.garbles_torn_writes = true
  Disk.power_loss_after = steps
  work() catch failure {
    expect failure is io.Error(_) | Unconfirmed(_)
    return false
  }

  true
}

test "a power cut at any step leaves all of a change or none" {
  create("store", page_of('a'))
  var is_committed = false
  _ = finishes_within(each(0..20), () => {
    var file = draft_change()
    file.commit()
    is_committed = true
    file.checkpoint()
  })

  Disk.restart(each(0..10))
  survived = is_changed()
  expect survived or not is_committed

  _ = open_to_change("store")
  expect is_changed() == survived
}

test "power cuts at any two steps of recovery lose nothing" {
  create("store", page_of('a'))
  draft_change().commit()
  last_step = 8
  for _ in 0..2 {
    steps = each(0..=last_step)
    has_recovered = finishes_within(steps, () => _ = open_to_change("store"))
    expect has_recovered or steps < last_step
    Disk.restart(each(0..4))
    expect is_changed()
  }

  _ = open_to_change("store")
  expect io.read("store/pages") == List.filled(3 * Int(size), u8('b'))
  expect not io.exists("store/journal")
}

test "a power cut in recovery from a kill leaves all of a change or none" {
  create("store", page_of('a'))
  draft_change().commit()

  // This is what a kill leaves if it comes just before the commit's last sync.
  io.rename("store/journal", "store/journal.draft")
  io.rename("store/journal.draft", "store/journal", durable: false)

  has_recovered = finishes_within(each(0..=8), () => _ = open_to_change("store"))
  Disk.restart(each(0..20))
  survived = is_changed()
  expect survived or not has_recovered

  _ = open_to_change("store")
  expect io.read("store/pages") == if survived { page_of('b').repeat(3) } else { page_of('a') }
}

test "a journal that a power cut brings back never undoes a later change" {
  create("store", page_of('a'))
  draft_change().commit()
  _ = open_to_change("store")  // This removes the journal, and doesn't sync that.

  last_step = 14
  steps = each(0..=last_step)
  var is_committed = false
  has_finished = finishes_within(steps, () => {
    var file = open_to_change("store")
    file.begin(size, file.read(0, first_page.size))
    for number in [1, 3] { file.write(u32(number), page_of('c')) }
    file.commit()
    is_committed = true
    file.checkpoint()
  })

  expect has_finished or steps < last_step
  Disk.restart(each(0..20))
  _ = open_to_change("store")
  letters = io.read("store/pages")
  expect letters == "bcbc".bytes.flat_map(letter => page_of(letter))
    or (not is_committed and letters == "bbb".bytes.flat_map(letter => page_of(letter)))
}

test "a commit whose last sync failed says that its change was made" {
  create("store", page_of('a'))
  var file = draft_change()
  Disk.syncs_before_failure = 1
  expect file.commit() fails Unconfirmed { .. }
  _ = take file
  expect is_changed()
}

test "a checkpoint whose sync failed is done again from the journal" {
  create("store", page_of('a'))
  draft_change().commit()
  Disk.syncs_before_failure = 1
  expect open_to_change("store") fails io.Error { .. }

  Disk.syncs_before_failure = none
  _ = open_to_change("store")
  Disk.restart(0)
  io.remove("store/journal")
  expect is_changed()
}

test "a journal that's cut short is reported, and never ignored" {
  create("store", page_of('a'))
  draft_change().commit()
  journal = io.read("store/journal")
  io.save("store/journal", journal[..each(0, 5, 4096, journal.size - 1)])
  expect open_to_read("store") fails Damaged { .. }
  expect open_to_change("store") fails Damaged { .. }
}

test "a garbled page in a journal isn't copied over a good one" {
  create("store", page_of('a'))
  draft_change().commit()
  var journal = io.read("store/journal")
  journal[5000] ^= 1
  io.save("store/journal", journal)
  expect open_to_change("store") fails Damaged { .. }
  expect io.read("store/pages") == page_of('a')
}

test "recovery changes no file if any byte of its journal is damaged" (
  from_end: u16,
  bit: u8,
  was_copied: Bool,
) {
  create("store", page_of('a'))
  draft_change().commit()
  var journal = io.read("store/journal")
  if was_copied { _ = open_to_change("store") }  // A power cut can still bring the journal back.
  pages = io.read("store/pages")

  journal[journal.size - 1 - Int(from_end) % journal.size] ^= u8(1) << (bit % 8)
  io.save("store/journal", journal)
  expect open_to_change("store") fails Damaged { .. }
  expect io.read("store/pages") == pages and io.read("store/journal") == journal
}

// The two earlier formats are spelled out here, so that no change to the real one can alter them.
// In the first, a journal's pages had no checksums.
data IndexWithoutChecksums { old_file_size: Size, page_size: u16, numbers: List<PageNumber> }

IndexWithoutChecksums is Bytes

// The second had those, but didn't say how the page file began.
data IndexWithoutFirstPage {
  old_file_size: Size,
  page_size: u16,
  numbers: List<PageNumber>,
  checksums: List<u32>,
}

IndexWithoutFirstPage is Bytes

fn save_old_journal(pages: [u8], index: [u8]) {
  trailer = concat([u64(index.size).le_bytes(), crc.crc32c(0, index).le_bytes()])
  io.save("store/journal", concat([pages, index, trailer]))
}

test "a journal from before pages had checksums is still recovered" {
  create("store", page_of('a'))
  index = IndexWithoutChecksums { old_file_size: size, page_size: size, numbers: [0] }
  save_old_journal(page_of('b'), bytes.encode(index))
  _ = open_to_change("store")
  expect io.read("store/pages") == page_of('b')
}

test "a journal from before they named their pages is recovered if the file's size fits it" {
  (page_count, fits) = each((1, false), (2, true), (3, true), (4, true), (5, false))
  pages = page_of('a').repeat(page_count)
  create("store", pages)
  index = IndexWithoutFirstPage {
    old_file_size: 2 * Int(size),
    page_size: size,
    numbers: [2, 3, 0],
    checksums: List.filled(3, crc.crc32c(0, page_of('b'))),
  }

  save_old_journal(page_of('b').repeat(3), bytes.encode(index))
  _ = open_to_change("store") catch _ {
    expect not fits and io.read("store/pages") == pages
    return
  }

  expect fits and io.read("store/pages") == "babb".bytes.flat_map(letter => page_of(letter))
}

test "a new store never replaces an old one, or inherits its journal" {
  create("store", page_of('a'))
  expect create("store", page_of('c')) fails io.Error { reason: :exists, .. }

  draft_change().commit()
  io.remove("store/pages")
  expect create("store", page_of('c')) fails io.Error { reason: :exists, .. }
}

test "a checkpoint leaves a journal that came with the pages that replaced its own" {
  create("store", page_of('a'))
  draft_change().commit()
  io.rename("store", "other")

  create("store", page_of('c'))
  var file = draft_change()
  file.commit()
  for name in ["pages", "journal"] { io.rename("other/{name}", "store/{name}") }
  file.checkpoint()
  _ = take file
  expect is_changed()
}
