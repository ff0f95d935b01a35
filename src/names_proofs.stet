part of names

pub proof fn names_have_no_marks(name: Str) {
  require is_name(name)
  claim every byte in name.bytes { byte > largest_mark }

  prove every at in 0..name.size { name.bytes[at] > largest_mark } by {
    utf8_chars_join(name.bytes[..at], name.bytes[at..])
    prove name.bytes == name.bytes[..at] + name.bytes[at..]
    prove utf8_chars(name.bytes[at..])[0] == name.bytes[at]
    prove utf8_chars(name.bytes)[utf8_chars(name.bytes[..at]).size] == name.bytes[at]
  }
}

proof fn spellings_split(bytes: [u8], at: Int) {
  require 0 <= at <= bytes.size
  claim spelled(bytes) == spelled(bytes[..at]) + spelled(bytes[at..])
}

proof fn letters_spell_themselves(bytes: [u8]) {
  require every byte in bytes { byte > largest_mark }
  claim spelled(bytes) == bytes

  if bytes.size > 0 { letters_spell_themselves(bytes[..bytes.size - 1]) }
}

proof fn ends_join(a: Int, b: Int) {
  require a >= 0, b >= 0
  claim ends(a) + ends(b) == ends(a + b)
}

proof fn ends_count_names(count: Int) {
  require count >= 0
  claim item_count<NameCount>(ends(count)) == count
}

proof fn marks_spell_ends(bytes: [u8]) {
  require every byte in bytes { byte <= largest_mark }
  claim spelled(bytes) == ends(bytes.sum(mark => names_ended_by(mark)))

  if bytes.size > 0 {
    earlier = bytes[..bytes.size - 1]
    marks_spell_ends(earlier)
  }
}

proof fn marks_count_names(bytes: [u8]) {
  claim item_count<NameCount>(spelled(bytes)) == bytes.sum(byte => names_ended_by(byte))

  if bytes.size > 0 { marks_count_names(bytes[..bytes.size - 1]) }
}
