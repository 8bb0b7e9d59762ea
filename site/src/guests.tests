import ./heat
import ./menu { wednesday_wish }
import ./souffle { Souffle }

fn stars_given(found: Measures) -> (Int, Int, Int) {
  verdict = judge(found, wednesday_wish(:odile))
  (verdict.height.stars, verdict.crust.stars, verdict.middle.stars)
}

test "full marks reach to the edges of what was ordered, and no further" {
  expect stars_given(Measures { rise: 46, crust: 72, soft: 39, raw: 3 }) == (3, 3, 3)
  expect stars_given(Measures { rise: 60, crust: 128, soft: 21, raw: 0 }) == (3, 3, 3)
  expect stars_given(Measures { rise: 45, crust: 71, soft: 40, raw: 0 }) == (2, 2, 2)
}

test "raw batter and a cinder get nothing" {
  expect stars_given(Measures { rise: -5 }) == (0, 0, 0)
  cinder = judge(Measures { rise: 5, crust: 900, soft: 0, raw: 0 }, wednesday_wish(:colonel))
  expect cinder.stars() == 0 and cinder.crust.remark == "Is this coal?"
}

test "one guest's perfect middle is another's soup" {
  found = Measures { rise: 40, crust: 100, soft: 42, raw: 0 }
  expect judge(found, wednesday_wish(:colonel)).stars() == 9
  expect judge(found, wednesday_wish(:professor)).middle
    == Mark { stars: 0, remark: "More of a soup." }
}

// These are what the professor finds after 20 and 22 seconds at 185 °C.
test "a raw center doesn't beat one that was baked a little longer" {
  raw = judge(Measures { rise: 40, soft: 57, raw: 6 }, wednesday_wish(:professor)).middle
  runny = judge(Measures { rise: 40, soft: 51, raw: 0 }, wednesday_wish(:professor)).middle
  expect runny == Mark { stars: 0, remark: "More of a soup." }
  expect raw == Mark { stars: 0, remark: "The center is raw." }
}

// Bakes a full dish until just this many of its 336 cells have yet to set. The air is lopsided, so
// that the cells don't set in pairs.
fn dish_with_unset(count: Int) -> Measures {
  var air: [Size; 24] = [360; 24]
  air[..10].fill(100)
  for degrees in 140..=250 {
    var dish = Souffle()
    for _ in 0..14 { dish.pour_row(air, 1) }
    while dish.cells.count(c => not c.is_set) > count { dish.tick(heat.oven_at(degrees)) }
    if dish.cells.count(c => not c.is_set) == count { return measures.measure(dish) }
  }

  panic("no oven leaves just that many")
}

test "a dish with a few soft cells is a little firm, and only one with none is dry" {
  set_time_limit(60s)
  nearly = dish_with_unset(each(1, 3, 4))
  expect 100 - nearly.soft == 99 and nearly.raw == 0
  expect judge(nearly, wednesday_wish(:professor)).middle
    == Mark { stars: 2, remark: "A little firm." }
  expect judge(nearly, wednesday_wish(:odile)).middle == Mark { stars: 0, remark: "Far too firm." }

  dry = dish_with_unset(0)
  expect 100 - dry.soft == 100
  expect judge(dry, wednesday_wish(:professor)).middle
    == Mark { stars: 1, remark: "Dry right through." }
}

fn crust_mark(wanted: Crust, crust: Int) -> Mark {
  judge(Measures { rise: 40, crust }, Wish { crust: wanted, middle: :creamy, rise: 40 }).crust
}

test "a blond or a dark crust loses a star for each step away from what was ordered" {
  expect [40, 70, 25, 39, 71, 85, 10, 24, 86, 100, 9, 101].map(at => crust_mark(:blond, at).stars)
    == [3, 3, 2, 2, 2, 2, 1, 1, 1, 1, 0, 0]
  expect [130, 180, 105, 129, 181, 205, 80, 104, 206, 230, 79, 231].map(
    at => crust_mark(:dark, at).stars
  ) == [3, 3, 2, 2, 2, 2, 1, 1, 1, 1, 0, 0]
}

test "the remarks follow the crust that was ordered" {
  expect [5, 30, 55, 80, 100, 300].map(at => crust_mark(:blond, at).remark) == [
    "Has it met the oven?", "A shade pale.", "Beautifully blond.", "A shade dark.",
    "I asked for blond.", "I asked for blond.",
  ]
  expect [5, 55, 100, 150, 170, 300].map(at => crust_mark(:golden, at).remark) == [
    "Has it met the oven?", "A shade pale.", "Perfectly golden.", "A shade dark.",
    "Rather scorched.", "Is this coal?",
  ]
  expect [100, 120, 155, 190, 220, 300].map(at => crust_mark(:dark, at).remark) == [
    "I asked for dark.", "A shade pale.", "Gloriously dark.", "A shade too dark.",
    "Rather scorched.", "Is this coal?",
  ]
}

test "no guest calls a blond or a dark crust golden" {
  for wanted in Crust.all {
    for crust in 0..=400 {
      is_called_golden = crust_mark(wanted, crust).remark.contains("golden")
      expect is_called_golden == (wanted == :golden and 72 <= crust <= 128)
    }
  }
}
