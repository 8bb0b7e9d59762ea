// Starting an order again, with Fresh batter or Try again.
import test_tabs { css, wait }
import ./helpers/twins { open_twin }
import ./helpers/visits {
  evening_sign, figures, fold, let_chef_serve, open_restaurant, pick_up_early, pour_a_row, pour_for,
  readings, tally, thursday_open, wait_for_advice,
}

with test_tabs

// ## The question

test "Fresh batter stops the bake to ask, unless the dish is empty" {
  set_time_limit(6m)
  var twin = open_twin()
  tab = copy twin.tab
  twin.pour_and_bake(4s)
  twin.play(10s)

  before = figures(tab)
  tab.click("Fresh batter")
  expect tab.texts(css("dialog button")) == ["Keep it", "Throw it away"]
  expect tab.is_focused("Keep it")
  wait(1m)
  tab.click("Keep it")
  expect figures(tab) == before
  twin.play(3s)
  _ = twin.read_figures()
  expect figures(tab) != before

  tab.click("Fresh batter")
  tab.click("Throw it away")
  expect tab.texts(css("#ticket small")) == ["Table 1 · Madame Odile"]
  expect readings(tab) == ["27%", "0%"]

  fold(tab, 1)
  expect readings(tab) != ["27%", "0%"]
  tab.click("Fresh batter")
  expect tab.count(css("dialog")) == 0 and readings(tab) == ["27%", "0%"]
}

test "Escape keeps a verdict and its stars, and Try again doesn't ask" {
  set_time_limit(6m)
  tab = open_restaurant()
  tab.click("Watch the chef")
  wait_for_advice(tab, "9 of 9 stars")
  tab.click("Fresh batter")
  wait(20s)  // The chef would have moved on by now.
  tab.press("escape")
  wait(500ms)
  expect tab.count(css("dialog")) == 0 and tally(tab) == "★ 9 of 45"
  expect tab.texts(css("#review q")) == ["It towers!", "Perfectly golden.", "Just as I asked."]
  expect tab.attribute("Watch the chef", "aria-pressed") == "true"

  tab.click("Try again")
  expect tab.count(css("dialog")) == 0 and tally(tab) == "★ 0 of 45"
}

test "an arrow key that's let go while Fresh batter asks doesn't stay down" {
  set_time_limit(6m)
  tab = open_restaurant()
  pick_up_early(tab)
  tab.key_down("left")
  tab.click("Fresh batter")
  wait(2s)
  tab.key_up("left")
  tab.click("Keep it")
  wait(2s)
  expect tab.is_visible("Into the oven")
}

test "a finger or a mouse that lets go while Fresh batter asks doesn't stay down" {
  set_time_limit(6m)
  is_finger = each(false, true)
  tab = open_restaurant()
  tab.click("Fill the dish")
  if is_finger {
    tab.finger_down(css("canvas"), 100, 100)
  } else {
    tab.point_at(css("canvas"), 100, 100)
    tab.pointer_down()
  }

  wait(2s)
  tab.press_in("Fresh batter", "enter")
  poured = readings(tab)
  wait(1s)
  if is_finger { tab.finger_up() } else { tab.pointer_up() }
  tab.click("Keep it")
  wait(2s)
  expect readings(tab) == poured and poured != ["0%"]
}

// ## The spares

test "Thursday has two spares, and after those, poured batter has to be served" {
  set_time_limit(15m)
  tab = open_restaurant(saved: thursday_open)
  fold(tab, 1)
  tab.click("Fresh batter")
  expect evening_sign(tab) == "Thursday · 2 spare batches" and readings(tab) == ["27%", "0%"]

  pour_a_row(tab)
  tab.click("Fresh batter")
  tab.click("Keep it")
  expect evening_sign(tab) == "Thursday · 2 spare batches"
  tab.click("Fresh batter")
  tab.click("Throw it away uses a spare")
  expect evening_sign(tab) == "Thursday · 1 spare batch"

  let_chef_serve(tab)
  tab.click("Try again uses a spare")
  expect evening_sign(tab) == "Thursday · No spare batter: serve what you pour"

  pour_a_row(tab)
  tab.click("Fresh batter")
  expect tab.is_disabled("Throw it away no spares left")
  expect tab.has_text(css("dialog"), "what you've poured has to be served")
  tab.click("Keep it")
  let_chef_serve(tab)
  expect tab.is_disabled("Try again no spares left")

  tab.click("Next guest")
  fold(tab, 1)
  expect readings(tab) != ["27%", "0%"]
  tab.click("Fresh batter")
  expect tab.count(css("dialog")) == 0 and readings(tab) == ["27%", "0%"]
  pour_for(tab, 6s)
  expect readings(tab) == ["100%"]
}
