// The trees in a comparison share their languages, which are numbered from 0. This is an order of
// those, and can be looked up both ways.
pub type Order { pub readonly languages: List<Size>, pub readonly positions: List<Size> }
  where are_inverses(languages, positions) and are_inverses(positions, languages)

fn are_inverses(forward: [Size], backward: [Size]) -> Bool {
  every at in 0..forward.size { backward.get(forward[at]) == at }
}

fn inverse(forward: [Size]) -> List<Size> {
  var backward = List.filled(forward.size, Size(0))
  for at, value in forward { backward[value] = at }
  backward
}

pub fn Order.of_languages(take languages: List<Size>) -> Order {
  Order { positions: inverse(languages), languages }
}

pub fn Order.of_positions(take positions: List<Size>) -> Order {
  Order { languages: inverse(positions), positions }
}

pub fn Order.size(self) -> Size { @languages.size }
