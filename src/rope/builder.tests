import system { FakeDisk }
import ./numbers { Numbers, build, checked_page_count, counting, new_pager, read_from }

with Fs, Disk, FileInfo, FileControl = FakeDisk.new()

test "a rope of any height reads back from any position" {
  var pages = new_pager()
  values = counting(each(1, 5, 6, 80, 81, 1280, 1281))
  root = try build(edit pages, values)
  expect checked_page_count(edit pages, root) == pages.page_count() - 1
  for start in [0, 1, values.size / 2, values.size] {
    expect read_from(edit pages, root, start) == values[start..]
  }
}

test "an empty rope has no pages" {
  var pages = new_pager()
  expect build(edit pages, []) is none and pages.page_count() == 1
}

test "a short run shares its neighbors' pages" {
  var pages = new_pager(), built = Builder<Numbers>()
  subtree = try build(edit pages, counting(1280))
  built.add_run(edit pages, Numbers { values: [7] })
  built.add_subtree(edit pages, subtree)
  root = try built.finish(edit pages)
  expect read_from(edit pages, root, 1) == counting(1280)
  expect checked_page_count(edit pages, root) == pages.page_count() - 1
}
