// Reads a picture of the left of a dish, top row first, in which # is a burst pocket.
fn burst_in(picture: [Str]) -> List<Bool> {
  picture.reversed().flat_map(row => List.filled_by(columns, x => x < row.size and row[x] == '#'))
}

fn open_count(picture: [Str]) -> Int {
  steps_to_air(burst_in(picture)).count(steps => steps is not none)
}

expect open_count([]) == 0

test "a winding crack is open all the way down" {
  expect open_count(["#....", "#.###", "###.#"]) == 9
}

test "a cave under a whole crust is sealed, and so is one that only meets a crack at a corner" {
  expect open_count([".....", "#####", "#####"]) == 0
  expect open_count(["#....", ".####", ".####"]) == 1
}

test "a path doesn't wrap around from one side of the dish to the other" {
  expect open_count(["#", ".......................#"]) == 1
}

test "the search finds just what a slow sweep does" (rows: [u32; 5]) {
  burst = List.filled_by(5 * columns, i => ((rows[i / columns] >> (i % columns)) & 1) == 1)
  var open = List.filled_by(burst.size, i => burst[i] and i / columns == 4)
  var before = List<Bool>()
  while open != before {
    before = open
    for i in 0..burst.size {
      beside = (i % columns > 0 and open[i - 1]) or (i % columns < columns - 1 and open[i + 1])
      above_or_below = open.get(i + columns) == true or (i >= columns and open[i - columns])
      if burst[i] and (beside or above_or_below) { open[i] = true }
    }
  }

  expect steps_to_air(burst).map(steps => steps is not none) == open
}
