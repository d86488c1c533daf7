// Finds everything that can be reached from `starts`, a link at a time, with the nearest first.
pub fn reachable<T: Copy + Equal + Owned>(
  items: [T],
  starts: [T],
  are_linked: pure fn(T, T) -> Bool,
) -> List<T> {
  claim every start in starts { result.has(start) }
  claim every reached in result { starts.has(reached) or items.has(reached) }
  claim every i, reached in result {
    starts.has(reached) or result[..i].any(earlier => are_linked(earlier, reached))
  }

  claim every reached in result {
    every item in items {
      if are_linked(reached, item) { result.has(item) }
    }
  }

  var found = List<T>(), next = 0
  for start in starts {
    if not found.has(start) { found.push(start) }
  }

  while next < found.size {
    // All that's linked to those before `next` has been found.
    invariant every reached in found[..next] {
      every item in items {
        if are_linked(reached, item) { found.has(item) }
      }
    }

    from = copy found[next]
    for at, item in items {
      invariant every seen in items[..at] {
        if are_linked(from, seen) { found.has(seen) }
      }

      if are_linked(from, item) and not found.has(item) { found.push(item) }
    }

    next += 1
  }

  found
}
