import ./names { Unpacker }
import ./rope/contents { Run }

// Parses the text a byte at a time, and prints it back.
fn reprint(text: [u8], drops_lengths: Bool = false) -> Text {
  var parser = Parser(drops_lengths)
  for byte in text { parser.feed([byte]) }
  parser.finish()
  (shape, names) = parser.drain()
  expect shape.total().is_balanced() and shape.total().closes == names.total().names

  var printer = Printer(), unpacker = Unpacker()
  unpacker.refill(names)
  for at in 0..shape.size {
    if shape.at(at) is :open {
      printer.open_node()
    } else {
      var name = List<u8>()
      expect unpacker.read_into(edit name)
      printer.close_node(name)
    }
  }

  printer.output.utf8_lossy()
}

test "tidy text prints back as it was" {
  text = each(
    "",
    ";\n",
    "Tongan;\n",
    "();\n(,(,));\n",
    "((Samoan,Māori)Nuclear_Polynesian,Tongan)PPn;\n(Hawaiʻi);\n",
    "('''Are''are','Sa''a','(a, [b]): c;')'Southeast Solomonic';\n",
  )
  expect reprint(text) == text
}

test "spaces, comments and needless quotes are dropped" {
  expect reprint(" [&R] ( 'a' ,\r\n\tb[it's [so] (;] ) '' ; c;") == "(a,b);\nc;\n"
}

test "branch lengths are dropped only on request" {
  text = "(a:0.5,'b':[&rate=1] 1e-3 ,:2):0;"
  expect reprint(text) fails BadText { line: 1, column: 3, mistake: :has_length }
  expect reprint(text, drops_lengths: true) == "(a,b,);\n"
}

fn mistake_in(text: [u8]) -> Mistake? {
  _ = reprint(text, drops_lengths: true) catch e { return e.mistake }
  none
}

test mistake_in {
  "(a)(b);"   => :stray_open
  "a(b);"     => :stray_open
  "(a));"     => :stray_close
  "a,b;"      => :stray_comma
  "a];"       => :stray_bracket
  "((a);"     => :unclosed
  "Rapa Nui;" => :unquoted
  "Sa'a;"     => :unquoted
  "'a' 'b';"  => :unquoted
  "'a'b;"     => :unquoted
  "'a\nb';"   => :bad_name
  [0xff, ';'] => :bad_name
  "a:1 2;"    => :bad_length
  "a:;"       => :bad_length
  "(a,b)"     => :unfinished
  "(a,"       => :unfinished
  "'a;"       => :unfinished
  "a; [b"     => :unfinished
}

test "a mistake has its line and column" {
  expect reprint("a;\n(b));") fails BadText { line: 2, column: 4, mistake: :stray_close }
}

test "every short text is refused, or else balances and prints as text that reads back" {
  alphabet = "(),;a' "
  for code in 0..alphabet.size.pow(5) {
    text = List.filled_by(5, place => alphabet[code / alphabet.size.pow(place) % alphabet.size])
    printed = reprint(concat([text, ";"])) catch _ { continue }
    expect reprint(printed) == printed
  }
}
