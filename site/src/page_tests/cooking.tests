// The buttons that fold, pour and bake.
import test_tabs { BrowserTab, wait }
import ./helpers/visits {
  heat_reading, open_restaurant, pour_for, pour_until, readings, wait_for_advice,
}

with test_tabs

fn heat_for_next_dish(tab: BrowserTab) -> Int {
  pour_for(tab, 3s)
  tab.click("Into the oven")
  heat_reading(tab)
}

test "six quick presses of Fold once make no more folds than three do" {
  set_time_limit(6m)
  tab = open_restaurant()
  for _ in 0..each(3, 6) { tab.click("Fold once") }
  wait(6s)
  expect readings(tab) == ["76%", "49%"]
}

test "a dish can go in the oven at 35%, but not at 28%" {
  set_time_limit(6m)
  (poured, is_enough) = each(("28%", false), ("35%", true))
  tab = open_restaurant()
  pour_until(tab, poured)
  tab.click("Pour")
  wait(1s)
  expect readings(tab) == [poured] and tab.is_enabled("Into the oven") == is_enough
}

test "the oven keeps its heat for the next batch and the next guest, but not through a reload" {
  set_time_limit(15m)
  tab = open_restaurant()
  expect heat_for_next_dish(tab) == 185
  tab.type("Oven heat", "210")
  tab.click("Fresh batter")
  tab.click("Throw it away")
  expect heat_for_next_dish(tab) == 210

  wait(2s)
  tab.click("Take it out")
  tab.key_down("right")
  wait_for_advice(tab, "of 9 stars")
  tab.key_up("right")
  tab.click("Next guest")
  expect heat_for_next_dish(tab) == 210

  tab.reload()
  wait(500ms)
  expect heat_for_next_dish(tab) == 185
}
