// Finds the pockets that have an open path to the air.
import ./caves
import ./grid { are_neighbors, columns, is_in_last_row, is_on_top, share_a_wall }

// Whether a chain of burst pockets, each beside the last, leads from this one to the top in
// `steps` steps.
pub spec fn reaches_air(burst: [Bool], index: Size, steps: Int) -> Bool {
  decreases steps

  if index >= burst.size or not burst[index] { return false }
  if steps <= 0 { return is_in_last_row(index, burst.size) }
  any next in 0..burst.size {
    share_a_wall(index, next) and reaches_air(burst, next, steps - 1)
  }
}

pub spec fn has_open_path(burst: [Bool], index: Size) -> Bool {
  any steps: Size { reaches_air(burst, index, steps) }
}

// For each pocket, how many steps its gas takes to reach the top, or none if it's sealed in. The
// search spreads inward from the surface.
pub fn steps_to_air(burst: [Bool]) -> List<Size?> {
  require burst.size % columns == 0

  claim result.size == burst.size
  claim every i in 0..burst.size {
    if result[i] is some(steps) { reaches_air(burst, i, steps) }
  }

  claim every i in 0..burst.size { (result[i] is not none) == has_open_path(burst, i) }

  // The rest are sealed in, so the rule about sealed caves covers every pocket that has no path.
  claim caves.is_sealed(burst, result.map(steps => steps is none))

  var found: List<Size?> = List.filled(burst.size, none)
  var frontier = List<Size>()
  for index in 0..burst.size {
    if burst[index] and is_on_top(index, burst.size) {
      found[index] = 0
      frontier.push(index)
    }
  }

  while frontier.pop() is some(from) {
    // The surface is found, and each pocket that's found is either waiting or has been spread from.
    invariant has_the_surface(burst, found)
    invariant every i in 0..burst.size {
      found[i] is none or frontier.has(i) or has_spread_from(burst, found, i)
    }

    steps = found[from] else panic("only pockets that have been found join the frontier")
    for next in [from - columns, from - 1, from + 1, from + columns] {
      if 0 <= next < burst.size
          and are_neighbors(next, from)
          and burst[next]
          and found[next] is none {
        found[next] = steps + 1
        frontier.push(next)
      }
    }
  }

  prove every i in 0..burst.size {
    every steps: Size {
      if reaches_air(burst, i, steps) { found[i] is not none }
    }
  } by {
    misses_no_path(burst, found, i, steps)
  }

  found
}

spec fn has_the_surface(burst: [Bool], found: [Size?]) -> Bool {
  found.size == burst.size and every i in 0..burst.size {
    if burst[i] and is_in_last_row(i, burst.size) { found[i] is not none }
  }
}

spec fn has_spread_from(burst: [Bool], found: [Size?], from: Size) -> Bool {
  found.size == burst.size and every i in 0..burst.size {
    if burst[i] and share_a_wall(i, from) { found[i] is not none }
  }
}

// A search that has the surface, and can spread no further, has the far end of every path.
proof fn misses_no_path(burst: [Bool], found: [Size?], index: Size, steps: Int) {
  require has_the_surface(burst, found)
  require every i in 0..burst.size { found[i] is none or has_spread_from(burst, found, i) }
  decreases steps

  claim if reaches_air(burst, index, steps) { found[index] is not none }

  if steps > 0 {
    prove every next in 0..burst.size {
      if reaches_air(burst, next, steps - 1) { found[next] is not none }
    } by {
      misses_no_path(burst, found, next, steps - 1)
    }
  }
}
