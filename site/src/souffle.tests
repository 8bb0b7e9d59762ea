import ./measures { Water, measure, water_in }

const gale = Climate { temperature: -10_000, breeze: 400 }

fn filled(rows: Int, air: Size = 360) -> Souffle {
  var dish = Souffle()
  for _ in 0..rows { dish.pour_row([air; columns], 1) }
  dish
}

fn left_in(take dish: Souffle, climate: Climate, seconds: Int) -> Souffle {
  for _ in 0..seconds * cell.ticks_per_second { dish.tick(climate) }
  dish
}

fn baked(degrees: Int, seconds: Int) -> Souffle {
  left_in(filled(13), heat.oven_at(degrees), seconds)
}

test "the bowl runs out after fourteen rows" {
  expect filled(20).rows() == 14 and filled(20).in_bowl == 0
}

test "batter that's tipped back pours again just as it did the first time" {
  var dish = filled(each(0, 1, 5, 14))
  dish.tip_back()
  expect dish == Souffle()
}

test "water that escaped before the batter was tipped back stays gone, however it's poured again" {
  var dish = filled(6)
  for rows in [0, 3, 14, 5] {
    dish = left_in(dish, heat.oven_at(60), 5)
    dish.jolt(3000)
    dish = left_in(dish, heat.oven_at(60), 1)
    warm = water_in(dish)
    cooled = Water { liquid: warm.liquid + warm.steam, steam: 0, escaped: warm.escaped }
    expect warm.escaped > 0 and (warm.steam > 0 or dish.rows() == 0)

    dish.tip_back()
    expect dish.rows() == 0 and water_in(dish) == cooled
    for _ in 0..rows { dish.pour_row([360; columns], 1) }
    expect dish.rows() == rows and water_in(dish) == cooled
    expect dish.cells.all(c => (c.escaped - warm.escaped / cell_count).abs() <= 1)
  }
}

test "it rises, browns and sets from the outside in" {
  dish = baked(190, 27)
  found = measure(dish)
  expect measure(filled(13)).rise < 0 and found.rise > 45
  expect 70 < found.crust < 130
  expect dish.cells[6 * columns].is_set and not dish.cells[6 * columns + 12].is_set
}

test "flat batter hardly rises" {
  expect measure(left_in(filled(13, air: 120), heat.oven_at(190), 27)).rise < 0
}

test "a fierce oven burns the top before the middle cooks, and a slow one leaves it pale" {
  (fierce, slow) = (measure(baked(250, 20)), measure(baked(140, 45)))
  expect fierce.crust > 170 and fierce.raw > 10
  expect slow.crust < 40 and slow.raw == 0
}

test "it sinks as it waits, and faster in a draft" {
  dish = baked(190, 27)
  calm = measure(left_in(dish, heat.still_room, 10)).rise
  expect measure(left_in(dish, gale, 10)).rise + 10 < calm < measure(dish).rise
}

test "an underbaked one falls below the rim, where a set one stays above it" {
  expect measure(left_in(baked(190, 10), heat.still_room, 90)).rise < 0
  expect measure(left_in(baked(190, 30), heat.still_room, 90)).rise > 10
}

test "a hard jolt opens paths, and steam escapes by them" {
  var shaken = baked(190, 27)
  steady = left_in(shaken, heat.still_room, 8)
  shaken.jolt(600)
  shaken = left_in(shaken, heat.still_room, 8)
  expect water_in(shaken).escaped > water_in(steady).escaped
  expect measure(shaken).rise + 10 < measure(steady).rise
}

test "a burst pocket keeps its gas until the one above it bursts too" {
  var dish = filled(2)
  dish.cells[5].is_burst = true
  dish = left_in(dish, heat.oven_at(60), 10)
  expect dish.cells[5].steam > 0 and water_in(dish).escaped == 0

  dish.cells[columns + 5].is_burst = true
  dish = left_in(dish, heat.oven_at(60), 10)
  expect dish.cells[5].escaped > 0 and dish.cells[5].air == 0
  expect dish.open_pockets().count(is_open => is_open) == 2
}

test "steam doesn't cross a whole pocket to reach a hole in the crust" {
  var dish = filled(3)
  (sealed, hole) = (5, 2 * columns + 5)
  for index in [sealed, hole] { dish.cells[index].is_burst = true }
  dish = left_in(dish, heat.oven_at(60), 20)
  expect dish.cells[hole].air == 0 and dish.cells[sealed].steam > 0
  expect dish.cells[sealed].liquid + dish.cells[sealed].steam == 10_000
}

test "steam spreads through a sealed cave, but not past a corner or around the dish's side" {
  // The corner cell has the most air, and so makes the most steam.
  var dish = filled(3)
  dish.cells[0].air = 600
  dish = left_in(dish, heat.oven_at(60), 10)
  cave = [0, 1, columns]
  cracks = [2 * columns + 1, columns - 1, 2 * columns - 1, 3 * columns - 1]
  for index in cave { dish.cells[index].is_burst = true }
  for index in cracks { dish.cells[index].is_burst = true }
  dish = left_in(dish, heat.oven_at(60), 20)

  held = cave.map(index => dish.cells[index].liquid + dish.cells[index].steam)
  expect held.sum() == 30_000 and held.all(water => water != 10_000)
  expect cracks.all(index => dish.cells[index].escaped > 0)
}

test "the spoon lets the steam out of the middle" {
  var dish = baked(190, 27)
  middle = 7 * columns + 17
  expect dish.cells[middle].escaped == 0
  dish.pierce()
  expect left_in(dish, heat.still_room, 1).cells[middle].escaped > 0
}

test "an oven just below the setting point never sets anything" {
  set_time_limit(60s)
  expect baked(79, 600).cells.all(c => 78_000 < c.hottest <= 79_000 and not c.is_set)
}

test "a dish that's forgotten in the fiercest oven boils dry, and the bowl's water is left" {
  set_time_limit(60s)
  expect water_in(baked(250, 900)) == Water { liquid: 240_000, steam: 0, escaped: 3_120_000 }
}

// For ten seconds, no cell gets hotter than both the air and the hottest cell, except by the 0.015
// °C that each unit of steam gives back as it condenses.
fn watch_heat(edit dish: Souffle, climate: Climate) {
  for _ in 0..200 {
    before = dish.cells
    hottest = before.map(c => c.temperature).max() else return
    dish.tick(climate)
    for index, c in dish.cells {
      condensed = c.liquid - before[index].liquid
      expect c.temperature <= max(hottest, climate.temperature) + 15 * condensed
    }
  }
}

test "condensing steam can take a cell just past the air's temperature" {
  var dish = filled(1, air: 0)
  watch_heat(edit dish, Climate { temperature: 101_000, breeze: 357 })
  expect dish.cells[0].hottest == 101_003
}

// Each unit of steam took 0.015 °C from the cell that made it.
fn heat_in(dish: Souffle) -> Int {
  dish.cells.sum(c => c.temperature + 15 * (c.steam + c.escaped))
}

test "with no air to carry it, heat is neither made nor lost, however much steam condenses" {
  set_time_limit(60s)
  var dish = baked(250, each(10, 20, 40))
  dish.jolt(each(0, 400))
  expect heat_in(left_in(dish, Climate { temperature: 0, breeze: 0 }, 20)) == heat_in(dish)
}

// These cover all that the bowl, the oven and the windows can give.
type Air = Size where it <= 1000
type Degrees = Int where -15 <= it <= 250
type Breeze = Int where 75 <= it <= 625
type Treatment = pour([Air; columns]) | leave(Degrees, Breeze) | jolt(u16) | pierce | tip_back

test "no treatment makes it panic, or makes heat from nowhere" (treatments: [Treatment; 12]) {
  set_time_limit(60s)
  var dish = Souffle()
  for treatment in treatments {
    match treatment {
      :pour(air) => {
        var row: [Size; columns] = [0; columns]
        for column, amount in air { row[column] = amount }
        dish.pour_row(row, 1)
      }
      :leave(degrees, breeze) =>
        watch_heat(edit dish, Climate { temperature: degrees * 1000, breeze })
      :jolt(force) => dish.jolt(force)
      :pierce => dish.pierce()
      :tip_back => if not dish.has_begun_to_set() { dish.tip_back() }
    }

    expect dish.cells.all(c => c.pocket >= 0)
  }
}
