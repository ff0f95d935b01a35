// Newick text, such as `((Samoan,Tuvaluan)Nuclear,Tongan)Polynesian;`.
//
// Newick puts a name after its node's children, which is the order that the store keeps. So both
// directions stream, and neither needs a stack, however deep a tree is.
import ./names { Names, is_name }
import ./shape/parens { Parens }
import ./shape/summary { Paren, balances, depth }
import ./tokens { pair_up }

const punctuation = ascii_set("()[],:;' \t\r\n")

// It's dropped from the start of a file, so a name that starts with one has to be quoted.
pub const byte_order_mark = "\u{feff}"

pub table Mistake | message: Str {
  stray_open      | "a `(` has to start a node"
  stray_close     | "a `)` has no `(`"
  stray_comma     | "a `,` is outside the parentheses"
  stray_bracket   | "a `]` has no `[`"
  unclosed        | "a `(` has no `)`"
  unquoted        | "a name with spaces or apostrophes has to be quoted, as in 'Hawai''i'"
  bad_name        | "a name has to be UTF-8, with no control characters"
  has_length      | "branch lengths aren't stored, so pass --drop-lengths to leave them out"
  bad_length      | "a branch length has to be a number"
  unfinished      | "the text ends inside a tree, a quoted name or a comment"
}

pub data BadText { line: Int, column: Int, mistake: Mistake }

BadText is Shown {
  fn text(self) -> Text { "line {@line}, byte {@column}: {@mistake.message}" }
}

type Place =
  | before_node
  | before_name  // After a node's children.
  | bare_name
  | quoted_name
  | after_quote  // A second quote here stands for an apostrophe.
  | after_name
  | length

pub type Parser {
  drops_lengths: Bool,
  shape: Parens = Parens(),
  names: Names = Names(),
  place: Place = :before_node,
  depth: Size = 0,
  comment_depth: Size = 0,
  name: List<u8> = [],
  length: List<u8> = [],
  line: Int = 1,
  column: Int = 0,
  pub readonly drained: ProofOnly<List<Paren>> = proof_only([]),
}

pub spec fn Parser.parsed(self) -> [Paren] { @drained + @shape.listed() }

// How many nodes are open, apart from the one whose name is being read.
spec fn Parser.level(self) -> Int {
  depth(@parsed()) - if @place is :before_node { 0 } else { 1 }
}

// It has closed no node that it hadn't opened, and holds a name for each closing parenthesis.
spec fn Parser.has_sound_output(self) -> Bool {
  never_dips(@parsed()) and pair_up(@shape.listed(), @names.spelling())
}

spec fn never_dips(run: [Paren]) -> Bool {
  every end in 0..=run.size { depth(run[..end]) >= 0 }
}

proof fn one_more_paren(run: [Paren], paren: Paren) {
  claim never_dips(run + [paren]) == (never_dips(run) and depth(run + [paren]) >= 0)
}

pub spec fn Parser.is_sound(self) -> Bool { @has_sound_output() and @level() == @depth }

pub fn Parser.new(drops_lengths: Bool = false) -> Parser {
  claim result.is_sound() and result.parsed() == []

  Parser { drops_lengths }
}

// The text may be cut into pieces at any byte.
pub fn Parser.feed(edit self, text: [u8]) {
  claim @drained == old @drained
  claim if succeeds and (old self).is_sound() { @is_sound() }

  for byte in text {
    @column += 1
    @accept(byte) catch mistake { fail BadText { line: @line, column: @column, mistake } }
    if byte == '\n' { (@line, @column) = (@line + 1, 0) }
  }
}

// Hands over what has been parsed since the last call.
pub fn Parser.drain(edit self) -> (Parens, Names) {
  claim @drained == old @drained + result.0.listed() and @parsed() == @drained
  claim if (old self).is_sound() {
    @is_sound() and pair_up(result.0.listed(), result.1.spelling())
  }

  @drained = proof_only(@parsed())
  (replace(edit @shape, Parens()), replace(edit @names, Names()))
}

pub fn Parser.finish(self) {
  claim if succeeds and @is_sound() { balances(@parsed()) }

  if @place is not :before_node or @depth > 0 or @comment_depth > 0 {
    fail BadText { line: @line, column: @column + 1, mistake: :unfinished }
  }
}

inline fn Parser.accept(edit self, byte: u8) {
  claim if succeeds and (old self).is_sound() { @is_sound() }

  if @place is :quoted_name {
    if byte == '\'' { @place = :after_quote } else { @name.push(byte) }
    return
  }

  match byte {
    '[' => {
      @comment_depth += 1
      @accept_gap()
    }
    ']' => @comment_depth = Size.of(@comment_depth - 1) else fail Mistake.stray_bracket
    _ if @comment_depth > 0 => {}
    ' ' | '\t' | '\r' | '\n' => @accept_gap()
    '(' => {
      if @place is not :before_node { fail Mistake.stray_open }
      @open_node()
      @depth += 1
    }
    ')' => {
      @depth = Size.of(@depth - 1) else fail Mistake.stray_close
      @close_node(:before_name)
    }
    ',' => if @depth > 0 { @close_node(:before_node) } else { fail Mistake.stray_comma }
    ';' => if @depth == 0 { @close_node(:before_node) } else { fail Mistake.unclosed }
    else => @accept_label(byte)
  }
}

// A space or a comment ends a name.
fn Parser.accept_gap(edit self) {
  if @place is :bare_name | :after_quote { @place = :after_name }
  if @place is :length { @length.push(' ') }
}

inline fn Parser.accept_label(edit self, byte: u8) {
  @open_leaf_if_due()
  match (@place, byte) {
    (:length, _) => @length.push(byte)
    (_, ':') => if @drops_lengths { @place = :length } else { fail Mistake.has_length }
    (:before_name, '\'') => @place = :quoted_name
    (:after_quote, '\'') => {
      @name.push(byte)
      @place = :quoted_name
    }
    (:before_name | :bare_name, _) if byte != '\'' => {
      @name.push(byte)
      @place = :bare_name
    }
    else => fail Mistake.unquoted
  }
}

// Newick writes no parentheses for a leaf.
inline fn Parser.open_leaf_if_due(edit self) {
  if @place is :before_node {
    @open_node()
    @place = :before_name
  }
}

inline fn Parser.open_node(edit self) {
  claim @parsed() == (old self).parsed() + [Paren.open]
  claim if (old self).has_sound_output() { @has_sound_output() }

  proof one_more_paren(@parsed(), :open)
  @shape.push(:open)
}

fn Parser.close_node(edit self, next: Place) {
  claim if succeeds and (old self).has_sound_output() and (old self).level() >= 0 {
    @has_sound_output() and depth(@parsed()) == (old self).level() and @place == next
  }

  @open_leaf_if_due()
  if @place is :length and @length.trim().to_float() is none { fail Mistake.bad_length }
  name = @name.utf8() else fail Mistake.bad_name
  if not is_name(name) { fail Mistake.bad_name }
  proof {
    one_more_paren(@parsed(), :close)
    names.names_have_no_marks(name)
    tokens.one_name_pairs(name.bytes)
    if @has_sound_output() {
      tokens.pairs_join(@shape.listed(), @names.spelling(), [:close], name.bytes + [0])
    }
  }

  @names.push(name)
  @shape.push(:close)
  @name.clear()
  @length.clear()
  @place = next
}

// Writes a line for each tree.
pub type Printer { pub output: List<u8> = [], depth: Size = 0, previous: Paren = :close }

pub fn Printer.new() -> Printer { Printer {} }

pub fn Printer.open_node(edit self) {
  if @depth > 0 {
    @output.push(if @previous is :open { '(' } else { ',' })
  }

  @depth += 1
  @previous = :open
}

pub fn Printer.close_node(edit self, name: [u8]) {
  if @previous is :close { @output.push(')') }
  if name.find_in(punctuation) is none and not name.starts_with(byte_order_mark) {
    @output.extend(name)
  } else {
    @output.extend(concat(["'", name.replace("'", "''"), "'"]))
  }

  @depth -= 1
  @previous = :close
  if @depth == 0 { @output.extend(";\n") }
}
