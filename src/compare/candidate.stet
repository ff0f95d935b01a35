// A tree as comparisons see it: its languages, and the subgroups that they form.
import ../address { Address }
import ../pages/failures { Damaged }
import ../shape/summary { Paren }
import ./order { Order }
import ./outline { Outline }
import ./span { Span }

// `number` is that of the lowest node that gives the subgroup.
pub data Subgroup { span: Span, number: Size }

pub data Candidate {
  tree: Size,
  languages: Set<Text> = Set(),    // In the order of their leaves.
  subgroups: List<Subgroup> = [],  // Each once, in the order of their numbers.
}

// The subgroup has these languages, and no others.
pub spec fn Candidate.gives(self, subgroup: Subgroup, wanted: Set<Text>) -> Bool {
  subgroup.span.end <= @languages.size
    and @languages.has_all(wanted)
    and every at in 0..@languages.size {
      subgroup.span.has(at) == wanted.has(@languages.key_at(at))
    }
}

pub fn Candidate.address_of(self, subgroup: Subgroup) -> Address {
  address.numbered(@tree, subgroup.number)
}

// The other tree has a subgroup of the same languages.
pub spec fn Candidate.shares(self, subgroup: Subgroup, other: Candidate) -> Bool {
  any theirs in other.subgroups {
    subgroup.span.end <= @languages.size
      and theirs.span.end <= other.languages.size
      and every language in @languages { @puts(language, subgroup) == other.puts(language, theirs) }
  }
}

spec fn Candidate.puts(self, language: Text, subgroup: Subgroup) -> Bool {
  @languages.position(language) is some(at) and subgroup.span.has(at)
}

pub spec fn Candidate.is_outlined_by(self, outline: Outline, first: Candidate) -> Bool {
  outline.spans == @subgroups.map(group => group.span)
    and outline.order.size() == first.languages.size
    and @languages == first.languages
    and every number in 0..first.languages.size {
      @languages.position(first.languages.key_at(number)) == outline.order.positions[number]
    }
}

pub proof fn outlines_share_alike(
  a: Candidate,
  ours: Outline,
  b: Candidate,
  theirs: Outline,
  first: Candidate,
) {
  require a.is_outlined_by(ours, first), b.is_outlined_by(theirs, first)
  claim every subgroup in a.subgroups {
    a.shares(subgroup, b) == theirs.has(ours.order, subgroup.span)
  }
}

// Numbers each language by its position in `first`, which has to have the same ones.
pub fn Candidate.outline(self, first: Candidate) -> Outline {
  claim succeeds == (@languages == first.languages)
  claim if succeeds { @is_outlined_by(result, first) }

  var numbers = List<Size>()
  for language in @languages {
    number = first.languages.position(language)
      else fail OtherLanguages { tree: @tree, first: first.tree, language, holder: @tree }
    numbers.push(number)
  }

  if numbers.size < first.languages.size {
    language = first.languages.difference(@languages).key_at(0)
    fail OtherLanguages { tree: @tree, first: first.tree, language, holder: first.tree }
  }

  Outline { order: Order.of_languages(numbers), spans: @subgroups.map(group => group.span) }
}

pub data OtherLanguages { tree: Size, first: Size, language: Text, holder: Size }

OtherLanguages is Shown {
  fn text(self) -> Text {
    "tree {@tree}'s languages differ from tree {@first}'s: only tree {@holder} has {@language}"
  }
}

pub data NoLanguages {}

NoLanguages is Shown {
  fn text(self) -> Text { "the selected trees have no languages" }
}

pub data RepeatedLanguage { tree: Size, language: Text }

RepeatedLanguage is Shown {
  fn text(self) -> Text { "tree {@tree} has {@language} on more than one leaf" }
}

// Nodes that were opened with no language between them. They share one entry, so that a tree's
// depth costs no memory.
data OpenNodes { start: Size, count: Size }

// Turns a walk over whole trees into candidates.
pub type Reader {
  current: Candidate,
  open: List<OpenNodes> = [],
  closed_nodes: Size = 0,
  previous: Paren = :close,
}

pub fn Reader.new(first_tree: Size) -> Reader { Reader { current: Candidate { tree: first_tree } } }

pub fn Reader.open_node(edit self) {
  start = @current.languages.size
  if edit @open.last() is some(innermost) and innermost.start == start {
    innermost.count += 1
  } else {
    @open.push(OpenNodes { start, count: 1 })
  }

  @previous = :open
}

// Returns the candidate, if this node was its root.
pub fn Reader.close_node(edit self, name: [u8]) -> Candidate? {
  if @previous is :open and not name.is_empty() { @add_language(name) }
  @previous = :close
  @closed_nodes += 1

  OpenNodes { start, count } = @open.pop() else fail Damaged { problem: "a node never opens" }
  if count > 1 { @open.push(OpenNodes { start, count: count - 1 }) }
  @add_subgroup_from(start)
  if not @open.is_empty() { return none }

  @closed_nodes = 0
  replace(edit @current, Candidate { tree: @current.tree + 1 })
}

fn Reader.add_language(edit self, name: [u8]) {
  language = name.utf8() else fail Damaged { problem: "a name isn't UTF-8" }
  if not @current.languages.add(language) {
    fail RepeatedLanguage { tree: @current.tree, language }
  }
}

fn Reader.add_subgroup_from(edit self, start: Size) {
  end = @current.languages.size
  if start == end { return }

  // If a lower node gave the same subgroup, then no other has been added since.
  span = Span { start, end }
  if @current.subgroups.last()?.span != span {
    @current.subgroups.push(Subgroup { span, number: @closed_nodes })
  }
}
