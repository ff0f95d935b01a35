// Streams trees in from Newick text, and out again.
part of forest

const print_buffer_size = 1 << 16

// Adds trees at the forest's end. `next_text` gives the text in pieces, and then none.
pub fn Forest.import_text<E>(edit self, drops_lengths: Bool, next_text: fn() -> List<u8>? fails E) {
  var shape = pieces.take_apart(edit @pages, @shape).join(edit @pages)
  var labels = pieces.take_apart(edit @pages, @names).join(edit @pages)
  var parser = newick.Parser(drops_lengths)
  while next_text() is some(text) {
    parser.feed(text)
    (more_shape, more_labels) = parser.drain()
    shape.add_run(edit @pages, more_shape)
    labels.add_run(edit @pages, more_labels)
  }

  parser.finish()
  @shape = shape.finish(edit @pages)
  @names = labels.finish(edit @pages)
}

type NameReader { runs: rope.Reader<Names>, unpacker: Unpacker = Unpacker(), name: List<u8> = [] }

// Reads the names of the nodes that close from this position on.
fn Forest.names_from(edit self, position: Size) -> NameReader {
  first = @summary_before(position).closes
  NameReader { runs: rope.reader(@names, first) }
}

// Puts the next name in `name`.
fn NameReader.advance(edit self, edit pages: Pager) {
  @name.clear()
  while not @unpacker.read_into(edit @name) {
    @unpacker.refill(@runs.next_run(edit pages) else fail Damaged { problem: "names are missing" })
  }
}

pub fn Forest.print(edit self, node: Node, write: fn([u8]) fails io.Error) {
  @print_run(node.start, node.end, write)
}

pub fn Forest.print_all(edit self, write: fn([u8]) fails io.Error) {
  @print_run(0, @summary().size(), write)
}

fn Forest.print_run(edit self, start: Size, end: Size, write: fn([u8]) fails io.Error) {
  var shape = rope.reader(@shape, start), labels = @names_from(start)
  var printer = newick.Printer(), left = end - start
  while left > 0 {
    run = shape.next_run(edit @pages) else fail Damaged { problem: "parentheses are missing" }
    count = min(run.size, left)
    for at in 0..count {
      match run.at(at) {
        :open => printer.open_node()
        :close => {
          labels.advance(edit @pages)
          printer.close_node(labels.name)
        }
      }

      if printer.output.size >= print_buffer_size {
        write(printer.output)
        printer.output.clear()
      }
    }

    left -= count
  }

  write(printer.output)
}
