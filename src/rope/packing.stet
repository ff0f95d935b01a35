// Decides how contents are shared among pages. Keeping pages four fifths full is what holds a shape
// near two bits for each node.

fn least_fill(capacity: Size) -> Size { capacity * 4 / 5 }

// Whether this many units can be shared out so that every page is full enough.
pub fn fills_pages(units: Size, capacity: Size) -> Bool {
  require capacity > 0

  // So mending a seam takes in only a few of its neighbors.
  claim if units >= 4 * capacity { result }

  units >= units.ceil_div(capacity) * least_fill(capacity)
}

// How many units go in each page.
pub fn page_loads(units: Size, capacity: Size) -> List<Size> {
  require capacity > 0

  claim result.sum() == units
  claim result.size == units.ceil_div(capacity)
  claim every load in result { 0 < load <= capacity }
  claim every page in 0..result.size - 1 { result[page] >= capacity * 4 / 5 }
  claim if fills_pages(units, capacity) {
    every load in result { load >= capacity * 4 / 5 }
  }

  // Each page takes all that it can, while leaving this much for each later one.
  reserve = if fills_pages(units, capacity) { max(least_fill(capacity), 1) } else { 1 }
  count = units.ceil_div(capacity)
  var loads = List<Size>(), left = units
  for page in 0..count {
    invariant loads.sum() + left == units
    invariant (count - page) * reserve <= left <= (count - page) * capacity
    invariant fills_pages(units, capacity) or page == count or left == units - page * capacity
    invariant every load in loads { reserve <= load <= capacity }

    load = min(capacity, left - (count - page - 1) * reserve)
    loads.push(load)
    left -= load
  }

  loads
}

test page_loads {
  0, 100   => []
  30, 100  => [30]
  130, 100 => [100, 30]
  170, 100 => [90, 80]
  401, 100 => [81, 80, 80, 80, 80]
}
