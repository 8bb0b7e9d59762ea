// How the tests cook for a given number of stars, with just the buttons and the right arrow.
import ./guests { Guest }

// The times are in seconds. `pause` comes between the oven and the walk, and times the doors.
pub data Recipe { folds: Int, pour: Int, oven: Int, bake: Int, pause: Int }

// These are for Wednesday's orders.
pub table recipe_for(guest: Guest, stars: Int) -> Recipe? {
  :odile     | 6 => Recipe { folds: 0, pour: 4, oven: 195, bake: 24, pause: 0 }
  :odile     | 9 => Recipe { folds: 8, pour: 6, oven: 178, bake: 30, pause: 2 }
  :colonel   | 6 => Recipe { folds: 8, pour: 6, oven: 195, bake: 22, pause: 1 }
  :colonel   | 7 => Recipe { folds: 8, pour: 6, oven: 195, bake: 24, pause: 0 }
  :colonel   | 9 => Recipe { folds: 8, pour: 6, oven: 195, bake: 24, pause: 1 }
  :margot    | 6 => Recipe { folds: 8, pour: 6, oven: 195, bake: 24, pause: 1 }
  :margot    | 8 => Recipe { folds: 8, pour: 6, oven: 195, bake: 28, pause: 1 }
  :professor | 6 => Recipe { folds: 0, pour: 4, oven: 195, bake: 24, pause: 0 }
  :professor | 7 => Recipe { folds: 8, pour: 6, oven: 178, bake: 32, pause: 2 }
  :critic    | 2 => Recipe { folds: 0, pour: 4, oven: 195, bake: 16, pause: 1 }
  :critic    | 5 => Recipe { folds: 0, pour: 4, oven: 195, bake: 22, pause: 0 }
  :critic    | 6 => Recipe { folds: 8, pour: 6, oven: 195, bake: 24, pause: 1 }
  :critic    | 7 => Recipe { folds: 8, pour: 6, oven: 195, bake: 28, pause: 1 }
  _          | _ => none
}
