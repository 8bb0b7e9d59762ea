// What it means for a cave to be sealed, and how much water it holds. This is only for proofs.
import ./cell { Cell }
import ./grid { is_in_last_row, share_a_wall }
import ./vents { reaches_air }

// A cave is any set of pockets, which are marked in `cave`. It's walled in if none of its burst
// pockets is beside a burst one outside it.
pub spec fn is_walled_in(burst: [Bool], cave: [Bool]) -> Bool {
  cave.size == burst.size and every a in 0..burst.size {
    every b in 0..burst.size {
      if burst[a] and burst[b] and share_a_wall(a, b) { cave[a] == cave[b] }
    }
  }
}

// It's sealed if it has no hole in the surface either.
pub spec fn is_sealed(burst: [Bool], cave: [Bool]) -> Bool {
  is_walled_in(burst, cave)
    and every i in 0..burst.size { not (cave[i] and burst[i] and is_in_last_row(i, burst.size)) }
}

// The liquid and steam in the cells that `cave` marks.
pub spec fn water_held(cells: [Cell], cave: [Bool]) -> Int {
  range_list(0, cells.size).sum(i => held_at(cells, cave, i))
}

pub spec fn held_at(cells: [Cell], cave: [Bool], index: Int) -> Int {
  if cells.get(index) is some(c) and cave.get(index) == true { c.liquid + c.steam } else { 0 }
}

// ## Lemmas

pub proof fn no_path_leaves(burst: [Bool], cave: [Bool], index: Size, steps: Int) {
  require is_sealed(burst, cave)
  decreases steps

  claim if reaches_air(burst, index, steps) { not cave[index] }

  if steps > 0 {
    prove every next in 0..burst.size {
      if reaches_air(burst, next, steps - 1) { not cave[next] }
    } by {
      no_path_leaves(burst, cave, next, steps - 1)
    }
  }
}

pub proof fn holds_the_same(before: [Cell], after: [Cell], cave: [Bool]) {
  require after.size == before.size
  require every i in 0..before.size { held_at(after, cave, i) == held_at(before, cave, i) }

  claim water_held(after, cave) == water_held(before, cave)
}

pub proof fn one_cell_changes(before: [Cell], after: [Cell], cave: [Bool], at: Size) {
  require at < before.size and after.size == before.size
  require every i in 0..before.size { i == at or after[i] == before[i] }

  claim water_held(after, cave) - held_at(after, cave, at)
    == water_held(before, cave) - held_at(before, cave, at)

  sum_differs_at(
    range_list(0, before.size),
    at,
    i => held_at(after, cave, i),
    i => held_at(before, cave, i),
  )
}
