// Reads a whole store, and checks everything that searches and edits take on trust.
part of forest

// Branch pages count toward their ropes.
pub data Usage { page_size: Size, shape_pages: Size, name_pages: Size, free_pages: Size }

pub fn Forest.check(edit self) -> Usage {
  var shape_pages = List<PageNumber>(), name_pages = List<PageNumber>()
  if @shape is some(root) { check_subtree(edit @pages, root, edit shape_pages) }
  if @names is some(root) { check_subtree(edit @pages, root, edit name_pages) }
  if not @is_sound() {
    fail Damaged { problem: "its parentheses and names don't pair up" }
  }

  free_pages = @pages.free_pages()
  after_header = List.filled_by(@pages.page_count() - 1, index => PageNumber(index + 1))
  if (shape_pages + name_pages + free_pages).sorted() != after_header {
    fail Damaged { problem: "a page is lost, or is used twice" }
  }

  Usage {
    page_size: @pages.page_size(),
    shape_pages: shape_pages.size,
    name_pages: name_pages.size,
    free_pages: free_pages.size,
  }
}

fn check_subtree<R: Run>(edit pages: Pager, link: Link<R>, edit visited: List<PageNumber>) {
  claim pages.follows(old pages)

  visited.push(link.page.number)
  is_true = if link.is_leaf() {
    link.run(edit pages).total() == link.total
  } else {
    children = link.children(edit pages)
    for child in children { check_subtree(edit pages, child, edit visited) }
    rope.total_of(children) == link.total and children.all(child => child.height == link.height - 1)
  }

  if not is_true {
    fail Damaged { problem: "page {link.page.number} doesn't match its summary" }
  }
}
