import system { FakeDisk }
import ./numbers { Numbers, build, checked_page_count, counting, new_pager, read_from }

with Fs, Disk, FileInfo, FileControl = FakeDisk.new()

// What happens to the items between two cuts.
type Fate = to_end | discarded | replaced(u8)

data Splice { first_cut: u16, second_cut: u16, fate: Fate }

test "splices match a plain list, keep pages full and leak none" (splices: List<Splice>) {
  var pages = new_pager(), model = counting(1500)
  var root = build(edit pages, model)
  for splice in splices {
    start = Int(splice.first_cut) % (model.size + 1)
    end = start + Int(splice.second_cut) % (model.size - start + 1)
    var front = take_apart(edit pages, root)
    var middle = front.split_off(edit pages, start)
    back = middle.split_off(edit pages, end - start)
    match splice.fate {
      :to_end => {
        front.append(back)
        front.append(middle)
        model = model[..start] + model[end..] + model[start..end]
      }
      :discarded => {
        middle.discard(edit pages)
        front.append(back)
        model = model[..start] + model[end..]
      }
      :replaced(count) => {
        middle.discard(edit pages)
        front.append(of_run(Numbers { values: counting(count) }))
        front.append(back)
        model = model[..start] + counting(count) + model[end..]
      }
    }

    root = front.join(edit pages).finish(edit pages)
    expect read_from(edit pages, root, 0) == model

    used = if root is some(link) { checked_page_count(edit pages, link) } else { 0 }
    expect 1 + used + pages.free_pages().size == pages.page_count()
  }
}

test "swapping the halves of a long rope reads only pages near the seams" {
  var pages = new_pager()
  values = counting(20_000)
  root = build(edit pages, values)
  pages.commit([])
  _ = take pages

  var reopened = pager.begin_change("store")
  var front = take_apart(edit reopened, root)
  var back = front.split_off(edit reopened, 9_999)
  back.append(front)
  swapped = back.join(edit reopened).finish(edit reopened)
  expect reopened.page_count() > 4000 and reopened.reads < 40
  expect read_from(edit reopened, swapped, 0) == values[9_999..] + values[..9_999]
}
