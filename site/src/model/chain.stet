// Finds everything that can be reached from `start`, a link at a time.
pub fn reachable<T: Copy + Equal + Owned>(
  items: [T],
  start: T,
  are_linked: pure fn(T, T) -> Bool,
) -> List<T> {
  claim result.first() == start
  claim every i in 1..result.size {
    items.has(result[i]) and result[..i].any(earlier => are_linked(earlier, result[i]))
  }

  claim every reached in result {
    every item in items {
      if are_linked(reached, item) { result.has(item) }
    }
  }

  var found: List<T> = [start]
  while items.first_where(item => not found.has(item) and found.any(it => are_linked(it, item)))
      is some(next) {
    found.push(next)
  }

  found
}
