// Back in the bowl.
import test_tabs { css, role, wait }
import ../helpers { Recipe }
import ./helpers/shots { is_white, is_yellow, look }
import ./helpers/visits {
  deliver, evening_sign, fold, let_chef_serve, open_restaurant, pour_a_row, pour_until, readings,
  skip, stage_title, tally, thursday_open, wait_for_advice,
}

with test_tabs

test "Back in the bowl is there just when Pour is" {
  set_time_limit(15m)
  tab = open_restaurant()
  tab.click("Watch the chef")
  for words in ["Fold", "Fill", "A fierce oven", "Hurry", "The spoon", "of 9 stars"] {
    wait_for_advice(tab, words)
    expect [tab.is_visible("Back in the bowl"), tab.is_visible("Pour")] == [words == "Fill"; 2]
  }
}

test "with nothing poured, Back in the bowl just returns to folding" {
  set_time_limit(6m)
  tab = open_restaurant()
  fold(tab, 3)
  expect readings(tab) == ["77%", "49%"]
  tab.click("Fill the dish")
  tab.click("Back in the bowl")
  wait(1s)
  expect stage_title(tab) == "Fold" and readings(tab) == ["77%", "49%"]
}

test "a full dish that's tipped back after two folds can be folded six more times, and rises" {
  set_time_limit(15m)
  tab = open_restaurant()
  fold(tab, 2)
  expect readings(tab) == ["66%", "34%"]
  pour_until(tab, "100%")
  skip(tab, 2s)
  poured = look(tab, 78, 76, 96)
  expect is_yellow(poured.color(40, 52)) and not is_yellow(poured.color(24, 80))

  tab.click("Back in the bowl")
  skip(tab, 2s)
  expect stage_title(tab) == "Fold" and readings(tab) == ["66%", "34%"]

  // There's bare china at the bottom of the dish, and batter up to the top of the bowl.
  tipped = look(tab, -10, 78, 68)
  expect is_white(tipped.color(40, 52))
  expect tipped.column(12, 56, 64.5).all(c => c.r > 190 and c.g > 140)
  tab.set_gpu_drawing(false)

  fold(tab, 6)
  expect readings(tab) == ["96%", "89%"]
  pour_until(tab, "100%")
  tab.click("Into the oven")
  let_chef_serve(tab)
  height = tab.texts(css("#review small"))[0]
  expect (height.strip_prefix("Height, ")?.strip_suffix(" mm")?.to_int() else 0) >= 60
}

test "overworked batter stays overworked, however often it's tipped back" {
  set_time_limit(15m)
  tab = open_restaurant()
  fold(tab, 20)
  expect readings(tab) == ["81%", "98%"] and tab.has_text(role(:status), "That's too much!")
  for _ in 0..10 {
    pour_until(tab, "35%")
    tab.click("Back in the bowl")
    wait(500ms)
    expect readings(tab) == ["81%", "98%"] and tab.has_text(role(:status), "That's too much!")
  }
}

test "tipping back switches Pour off" {
  set_time_limit(6m)
  tab = open_restaurant()
  pour_until(tab, "21%")
  expect tab.attribute("Pour", "aria-pressed") == "true"
  tab.click("Back in the bowl")
  tab.click("Fill the dish")
  wait(5s)
  expect tab.attribute("Pour", "aria-pressed") == "false"
  expect readings(tab) == ["0%"] and tab.is_disabled("Into the oven")
}

test "tipping back asks nothing and keeps the order, the tally and the spares, even with none left" {
  set_time_limit(15m)
  (wasted, sign) = each((1, "1 spare batch"), (2, "No spare batter: serve what you pour"))
  tab = open_restaurant(saved: thursday_open)
  for _ in 0..wasted {
    pour_a_row(tab)
    tab.click("Fresh batter")
    tab.click("Throw it away uses a spare")
  }

  let_chef_serve(tab)
  tab.click("Next guest")
  ticket = tab.texts(css("#ticket > *"))
  expect ticket[0] == "Table 2 · The Colonel" and ticket[2].ends_with("blond, creamy")
  pour_until(tab, "42%")
  tab.click("Back in the bowl")
  expect tab.count(css("dialog")) == 0 and stage_title(tab) == "Fold"
  expect tab.texts(css("#ticket > *")) == ticket
  expect tally(tab) == "★ 9 of 45" and evening_sign(tab) == "Thursday · {sign}"

  // This batch has been poured, so a new one isn't free.
  tab.click("Fresh batter")
  expect tab.texts(css("dialog h2"))
    == [if wasted == 1 { "Throw this batter away?" } else { "No spare batter" }]
  tab.click("Keep it")

  deliver(tab, Recipe { folds: 8, pour: 6, oven: 155, bake: 34, pause: 0 })
  wait_for_advice(tab, "of 9 stars")
  expect tab.is_visible("Next guest") and evening_sign(tab) == "Thursday · {sign}"
}
