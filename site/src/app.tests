// Opening the page, and a first soufflé. The rest of its tests are in page_tests/, by subject.
import test_tabs { css, open_tab, role, wait }
import ./hazards
import ./page_tests/helpers/shots { is_yellow, look }
import ./page_tests/helpers/twins { open_twin }
import ./page_tests/helpers/visits { fold, open_restaurant, readings, tally, wait_for_advice }

with test_tabs

fn is_door_lamp_red(now: World) -> Bool { hazards.doors_at(now.order.time())[0].is_in_the_way() }

// The door has swung to a different place by the time that a slower cook gets to it.
test "the first soufflé in README.md plays out as it says, for a quick cook and a slow one" {
  set_time_limit(15m)
  delay = each(250ms, 1s)
  var twin = open_twin()
  tab = copy twin.tab
  for _ in 0..8 {
    twin.click("Fold once", :fold)
    twin.play(750ms + delay)
  }

  expect readings(tab) == ["96%", "89%"]
  twin.click("Fill the dish", :fill)
  twin.click("Pour", :pour)
  twin.play_until(_ => readings(tab) == ["100%"])
  twin.play(delay)
  twin.click("Into the oven", :bake)
  twin.play_until(_ => tab.has_text(role(:status), "Now! Grab the dish."))
  expect 30 < twin.world.order.stage_time() < 33 and tab.texts(css("output")) == ["185 °C"]
  twin.play(delay)
  twin.click("Take it out", :take_out)

  twin.play_until(now => not is_door_lamp_red(now))
  twin.play_until(is_door_lamp_red)
  twin.play(250ms)
  tab.key_down("right")
  wait_for_advice(tab, "of 9 stars")
  expect tab.texts(css("#review q")) == ["It towers!", "A shade dark.", "Just as I asked."]
  expect tally(tab) == "★ 8 of 45"
}

test "a browser without WebGPU is told so" {
  expect open_tab("/").is_visible("This page needs WebGPU.")
}

test "a reload begins a new evening" {
  set_time_limit(6m)
  tab = open_restaurant()
  tab.click("Watch the chef")
  wait_for_advice(tab, "9 of 9 stars")
  tab.click("Next guest")
  tab.reload()
  expect tab.texts(css("#tally, #ticket small")) == ["★ 0 of 45", "Table 1 · Madame Odile"]
}

test "the batter is still there after the GPU is lost" {
  set_time_limit(6m)
  tab = open_restaurant()
  fold(tab, 1)
  folded = readings(tab)
  tab.lose_gpu(missing_for: 1s)
  wait(5s)
  expect readings(tab) == folded and folded[0] != "27%"
  expect is_yellow(look(tab, -10, 78, 68).color(-7, 52))
}
