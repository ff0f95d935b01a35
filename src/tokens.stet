// What a shape and its names mean together. This is only for claims.
import ./names { NameCount }
import ./rope/contents { after_items, is_items, item_count }
import ./shape/summary { Paren }

// A parenthesis. A closing one carries its node's name, so the name goes wherever it goes.
pub spec type Token = open | close(List<u8>)

pub spec fn Token.paren(self) -> Paren {
  if self is :open { Paren.open } else { Paren.close }
}

pub spec fn shape_of(run: [Token]) -> [Paren] { run.map(token => token.paren()) }

// A spelling has a zero after each name.
spec fn first_name_size(spelling: [u8]) -> Int {
  claim 0 <= result <= spelling.size and not spelling[..result].has(0)
  claim result == spelling.size or spelling[result] == 0

  spelling.find_where(byte => byte == 0) else spelling.size
}

// Gives the nth name to the nth closing parenthesis.
pub spec fn paired(shape: [Paren], spelling: [u8]) -> [Token] {
  decreases shape.size
  claim result.size == shape.size
  claim shape_of(result) == shape

  if shape.size == 0 { return [] }
  if shape[0] is :open { return [Token.open] + paired(shape[1..], spelling) }
  size = first_name_size(spelling)
  [Token.close(spelling[..size])] + paired(shape[1..], spelling[min(size + 1, spelling.size)..])
}

// There's one name for each closing parenthesis, and nothing is left over.
pub spec fn pair_up(shape: [Paren], spelling: [u8]) -> Bool {
  is_items<NameCount>(spelling, shape.count_of(:close))
}

// If the fronts pair up, then what follows them is paired as it would be on its own.
pub proof fn pairs_join(shape: [Paren], spelling: [u8], more_shape: [Paren], more_spelling: [u8]) {
  require pair_up(shape, spelling)
  decreases shape.size
  claim paired(shape + more_shape, spelling + more_spelling)
    == paired(shape, spelling) + paired(more_shape, more_spelling)
  claim pair_up(shape + more_shape, spelling + more_spelling) == pair_up(more_shape, more_spelling)

  if shape.size == 0 { return }

  if shape[0] is :open {
    pairs_join(shape[1..], spelling, more_shape, more_spelling)
    return
  }

  size = first_name_size(spelling)
  prove first_name_size(spelling + more_spelling) == size
  prove item_count<NameCount>(spelling[..size]) == 0
  pairs_join(shape[1..], spelling[size + 1..], more_shape, more_spelling)
}

// Skipping one name for each closing parenthesis that's skipped leaves the rest paired as they
// were.
pub proof fn pairs_resume(shape: [Paren], spelling: [u8], at: Int) {
  require pair_up(shape, spelling), 0 <= at <= shape.size

  spec rest = after_items<NameCount>(spelling, shape[..at].count_of(:close))
  claim paired(shape[at..], rest) == paired(shape, spelling)[at..]

  front = spelling[..spelling.size - rest.size]
  pairs_join(shape[..at], front, shape[at..], rest)
}

pub proof fn first_pair(shape: [Paren], name: [u8], rest: [u8]) {
  require shape.size > 0, not name.has(0)
  claim if shape[0] is :close {
    paired(shape, name + [0] + rest) == [Token.close(name)] + paired(shape[1..], rest)
  } else {
    paired(shape, rest) == [Token.open] + paired(shape[1..], rest)
  }
}

pub proof fn one_name_pairs(name: [u8]) {
  require not name.has(0)
  claim pair_up([:close], name + [0]) and paired([:close], name + [0]) == [Token.close(name)]
}
