// Which trees a comparison uses.
import ../forest/forest { Forest }
import ./candidate { Candidate }

// One or more trees in a row.
pub data Selection { first: Size, last: Size } where 1 <= first <= last

pub fn Selection.size(self) -> Size { @last - @first + 1 }

// All but the first, if there are any.
pub fn Selection.rest(self) -> Selection? {
  if @first < @last { Selection { first: @first + 1, last: @last } } else { none }
}

pub type BadSelection = no_tree(Int) | empty

BadSelection is Shown {
  fn text(self) -> Text {
    match self {
      :no_tree(number) => "there's no tree {number}"
      :empty => "no trees are selected"
    }
  }
}

// Refuses a number that's no tree's.
pub fn tree_number(typed: Int, tree_count: Size) -> Size {
  claim succeeds == (1 <= typed <= tree_count)
  claim if succeeds { result == typed }

  if not 1 <= typed <= tree_count { fail BadSelection.no_tree(typed) }
  typed
}

pub fn select(from: Int?, to: Int?, tree_count: Size) -> Selection {
  spec start = from else 1
  spec end = to else tree_count
  claim succeeds == (1 <= start <= end <= tree_count)
  claim if succeeds { result.first == start and result.last == end }

  for bound in [from, to] {
    if bound is some(number) { _ = tree_number(number, tree_count) }
  }

  (first, last) = (from else 1, to else tree_count)
  if first > last { fail BadSelection.empty }
  Selection { first, last }
}

// Visits the trees in order, and holds only one at a time.
pub fn Selection.each_candidate<E>(self, edit trees: Forest, visit: fn(take Candidate) fails E) {
  first_root = trees.tree(@first) else fail BadSelection.no_tree(@first)
  last_root = trees.tree(@last) else fail BadSelection.no_tree(@last)
  var reader = candidate.Reader(@first)
  trees.walk(first_root.start, last_root.end, (paren, name) => match paren {
    :open => reader.open_node()
    :close => if reader.close_node(name) is some(whole) { visit(whole) }
  })
}

pub fn read_candidate(edit trees: Forest, number: Size) -> Candidate {
  var found: Candidate? = none
  Selection { first: number, last: number }.each_candidate(edit trees, (take tree) => found = tree)
  found else panic("a root's parentheses balance")
}

test "a bound has to be a tree's number, and a selection can't be empty" {
  expect select(none, none, 5) == Selection { first: 1, last: 5 }
  expect select(5, none, 5) == Selection { first: 5, last: 5 }
  expect select(none, 1, 5) == Selection { first: 1, last: 1 }
  expect select(0, 2, 5) fails :no_tree(0)
  expect select(2, 6, 5) fails :no_tree(6)
  expect select(3, 2, 5) fails :empty
  expect select(none, none, 0) fails :empty
}
