// The trees in a comparison share their languages, which are numbered from 0. This is an order of
// those, and can be looked up both ways.
pub type Order { pub readonly languages: List<Size>, pub readonly positions: List<Size> }
  where are_inverses(languages, positions) and are_inverses(positions, languages)

fn are_inverses(forward: [Size], backward: [Size]) -> Bool {
  every at in 0..forward.size { backward.get(forward[at]) == at }
}

pub fn Order.of_languages(take languages: List<Size>) -> Order {
  var positions = List.filled(languages.size, Size(0))
  for position, language in languages { positions[language] = position }
  Order { languages, positions }
}

pub fn Order.size(self) -> Size { @languages.size }
