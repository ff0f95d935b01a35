// Reads the shape and the names side by side, in order. Printing, finding names and every
// comparison rest on this.
part of forest

// Visits each parenthesis from `start` to `end`. A closing one comes with its node's name.
pub fn Forest.walk<E>(edit self, start: Size, end: Size, visit: fn(Paren, [u8]) fails E) {
  spec is_intact = (old self).is_intact() and start <= end <= (old self).parens().size
  claim @is_same_as(old self)

  earlier = @summary_before(start)
  var shape = rope.reader(@shape, start), names = rope.reader(@names, earlier.closes)
  var unpacker = Unpacker(), name = List<u8>(), left = end - start
  proof if @pages.is_faithful and is_intact {
    answers.length_dips(@parens(), 0, start, earlier)
    tokens.pairs_resume(@parens(), rope.symbols_in(@names), start)
    prove shape.rest() == @parens()[start..]
  }

  while left > 0 {
    invariant @is_same_as(old self) and left <= end - start
    invariant if @pages.is_faithful and is_intact {
      left >= 0
        and shape.is_true()
        and names.is_true()
        and (left == 0 or shape.rest() == @parens()[end - left..])
        and @resumes_at(end - left, unpacker.rest() + names.rest())
    }

    run = shape.next_run(edit @pages) else fail Damaged { problem: "parentheses are missing" }
    count = min(run.size, left)
    spec opened = @pages
    for at in 0..count {
      spec position = end - left + at

      invariant @is_same_as(old self) and @pages.follows(opened)
      invariant if @pages.is_faithful and is_intact {
        names.is_true() and @resumes_at(position, unpacker.rest() + names.rest())
      }

      paren = run.at(at)
      name.clear()
      if paren is :close { read_name(edit @pages, edit names, edit unpacker, edit name) }

      proof if @pages.is_faithful and is_intact {
        prove paren == @parens()[position]
        tokens.first_pair(@parens()[position..], name, unpacker.rest() + names.rest())
      }

      stored: ProofOnly<Token?> =
        proof_only(if @pages.is_faithful and is_intact { some(@tokens()[position]) } else { none })
      visit_token(paren, name, stored, visit)
    }

    left -= count
  }
}

// The names in `spelling` are those of the closing parentheses from `position` on.
spec fn Forest.resumes_at(self, position: Int, spelling: [u8]) -> Bool {
  0 <= position <= @parens().size
    and tokens.paired(@parens()[position..], spelling) == @tokens()[position..]
}

// A walk visits only through here, so it has to prove that it gives what's stored at that position.
inline fn visit_token<E>(
  paren: Paren,
  name: [u8],
  stored: ProofOnly<Token?>,
  visit: fn(Paren, [u8]) fails E,
) {
  proved require if stored is some(token) {
    token == if paren is :open { Token.open } else { Token.close(name) }
  }

  visit(paren, name)
}

inline fn read_name(
  edit pages: Pager,
  edit names: rope.Reader<Names>,
  edit unpacker: Unpacker,
  edit name: List<u8>,
) {
  proved require name.size == 0
  spec before = (old unpacker).rest() + (old names).rest()
  claim pages.follows(old pages)
  claim if succeeds and pages.is_faithful and (old names).is_true() {
    names.is_true() and not name.has(0) and before == name + [0] + unpacker.rest() + names.rest()
  }

  while not unpacker.read_into(edit name) {
    invariant if pages.is_faithful and (old names).is_true() {
      names.is_true() and before == name + unpacker.rest() + names.rest()
    }

    more = names.next_run(edit pages) else fail Damaged { problem: "names are missing" }
    unpacker.refill(more)
  }
}
