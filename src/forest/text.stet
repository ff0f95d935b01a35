// A forest's text: importing trees, printing them, and reading and finding names.
part of forest

const print_buffer_size = 1 << 16

// Adds trees at the forest's end. `next_text` gives the text in pieces, and then none.
pub fn Forest.import_text<E>(edit self, drops_lengths: Bool, next_text: fn() -> List<u8>? fails E) {
  // The trees that were there stay as they were.
  claim if succeeds and @pages.is_faithful and (old self).is_intact() {
    @is_intact() and (old self).tokens().is_prefix_of(@tokens())
  }

  var shape = pieces.take_apart(edit @pages, @shape).join(edit @pages)
  var names = pieces.take_apart(edit @pages, @names).join(edit @pages)
  var parser = newick.Parser(drops_lengths)
  spec var added_names = List<u8>()
  while next_text() is some(text) {
    invariant parser.is_sound()
      and parser.parsed() == parser.drained
      and pair_up(parser.drained, added_names)
    invariant if @pages.is_faithful and (old self).is_intact() {
      shape.is_true()
        and shape.symbols() == (old self).parens() + parser.drained
        and names.is_true()
        and names.symbols() == rope.symbols_in(old @names) + added_names
    }

    parser.feed(text)
    (more_shape, more_names) = parser.drain()
    spec added_names = added_names + more_names.spelling()
    shape.add_run(edit @pages, more_shape)
    names.add_run(edit @pages, more_names)
  }

  parser.finish()
  @shape = shape.finish(edit @pages)
  @names = names.finish(edit @pages)
  proof if @pages.is_faithful and (old self).is_intact() {
    tokens.pairs_join((old self).parens(), rope.symbols_in(old @names), parser.drained, added_names)
    nodes.graft_keeps_balance((old self).parens(), (old self).parens().size, parser.drained)
  }
}

pub fn Forest.print(edit self, node: Node, write: fn([u8]) fails io.Error) {
  @print_run(node.start, node.end, write)
}

pub fn Forest.print_all(edit self, write: fn([u8]) fails io.Error) {
  @print_run(0, @summary().size(), write)
}

fn Forest.print_run(edit self, start: Size, end: Size, write: fn([u8]) fails io.Error) {
  var printer = newick.Printer()
  @walk(start, end, (paren, name) => {
    if paren is :open { printer.open_node() } else { printer.close_node(name) }
    if printer.output.size >= print_buffer_size {
      write(printer.output)
      printer.output.clear()
    }
  })

  write(printer.output)
}

pub fn Forest.name_of(edit self, node: Node) -> Text {
  var found = List<u8>()
  @walk(node.end - 1, node.end, (_, name) => found.extend(name))
  found.into_text() else fail Damaged { problem: "a name isn't UTF-8" }
}

// The numbers of the subtree's nodes that have this name. Names have no index, so it reads them
// all.
pub fn Forest.numbers_named(edit self, root: Node, wanted: Str) -> List<Int> {
  var numbers = List<Int>()
  @find_in_run(root.start, root.end, wanted, (_, number) => numbers.push(number))
  numbers
}

// Calls `found` with the tree and the number of each node that has this name.
pub fn Forest.find<E>(edit self, wanted: Str, found: fn(Int, Int) fails E) {
  @find_in_run(0, @summary().size(), wanted, found)
}

fn Forest.find_in_run<E>(
  edit self,
  start: Size,
  end: Size,
  wanted: Str,
  found: fn(Int, Int) fails E,
) {
  var tree = 1, number = 0, depth = 0
  @walk(start, end, (paren, name) => match paren {
    :open => depth += 1
    :close => {
      (depth, number) = (depth - 1, number + 1)
      if name == wanted.bytes { found(tree, number) }
      if depth == 0 { (tree, number) = (tree + 1, 0) }
    }
  })
}
