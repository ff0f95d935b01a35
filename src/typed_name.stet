// A name as a command takes it. Arguments arrive with stand-in characters for some of their bytes,
// and this is the one place that turns those back.
import system
import ./names { Name }

pub data TypedName { name: Name }

pub TypedName is Shown, FromText {
  misfit = "has to be UTF-8, with no control characters"

  fn text(self) -> Text { as_argument(@name) }

  fn read(argument: Str) -> TypedName? {
    TypedName { name: try Name.of(try system.raw_name_bytes(argument).into_text()) }
  }
}

// How this word would arrive if it were typed on the command line.
pub fn as_argument(word: Str) -> Text { system.decode_file_name(word) }
