// Taking over from the chef.
import test_tabs { BrowserTab, becomes_true, css, wait }
import ./helpers/twins { open_twin }
import ./helpers/visits {
  double_click_at, evening_sign, hold_key, open_restaurant, pour_until, readings, second_reading,
  stage_title, thursday_open, wait_for_advice,
}

with test_tabs

type Interruption = switch_off | held_arrow | tapped_arrow

fn watch_for_a_second() -> BrowserTab {
  tab = open_restaurant()
  tab.click("Watch the chef")
  wait(1s)
  expect readings(tab) == ["54%", "17%"]
  tab
}

// ## While he folds

test "the chef's folding stops when he's switched off, or an arrow key takes over" {
  set_time_limit(6m)
  tab = watch_for_a_second()
  match Interruption.all[each(0..3)] {
    :switch_off => tab.click("Watch the chef")
    :held_arrow => tab.key_down("left")
    :tapped_arrow => tab.press("left")
  }

  wait(5s)
  expect readings(tab) == ["54%", "17%"]
  expect tab.attribute("Watch the chef", "aria-pressed") == "false"
}

test "Fold once takes over with one fold, and two quick presses of one's own still make two" {
  set_time_limit(6m)
  tab = watch_for_a_second()
  tab.click("Fold once")
  wait(5s)
  expect 17 < second_reading(tab) <= 50

  tab.click("Fresh batter")
  tab.click("Fold once")
  tab.click("Fold once")
  wait(5s)
  expect readings(tab) == ["66%", "34%"]
}

// ## While he pours

test "the chef pours nothing once he's switched off, so Fresh batter is still free" {
  set_time_limit(6m)
  tab = open_restaurant(saved: thursday_open)
  tab.click("Watch the chef")
  expect becomes_true(20s, () => tab.count(css("#task [aria-pressed=true]")) == 1)
  expect readings(tab) == ["0%"]
  tab.click("Watch the chef")
  wait(5s)
  expect tab.attribute("Pour", "aria-pressed") == "false" and readings(tab) == ["0%"]
  tab.click("Fresh batter")
  expect tab.count(css("dialog")) == 0 and stage_title(tab) == "Fold"
  expect evening_sign(tab) == "Thursday · 2 spare batches"
}

test "Pour takes over from the chef by switching his pouring off" {
  set_time_limit(6m)
  tab = open_restaurant(saved: thursday_open)
  tab.click("Watch the chef")
  expect becomes_true(20s, () => readings(tab) == ["21%"])
  tab.click("Pour")
  wait(5s)
  expect tab.attribute("Pour", "aria-pressed") == "false" and readings(tab) == ["21%"]
}

test "tipping back takes over from the chef, and leaves the gauges as he left them" {
  set_time_limit(6m)
  var twin = open_twin()
  tab = copy twin.tab
  twin.watch_the_chef()
  twin.play_until(now => now.order.souffle.rows() >= 4)
  expect tab.attribute("Pour", "aria-pressed") == "true"

  tab.click("Back in the bowl")
  wait(5s)
  expect tab.attribute("Watch the chef", "aria-pressed") == "false" and stage_title(tab) == "Fold"
  left = [twin.world.order.bowl.air / 4, twin.world.order.bowl.evenness() * 100]
  expect readings(tab) == left.map(percent => "{percent.to_int_clamped()}%")
}

// ## Once the dish has left the counter

test "turning up the oven takes over from the chef" {
  set_time_limit(6m)
  tab = open_restaurant()
  tab.click("Watch the chef")
  wait_for_advice(tab, "A fierce oven")
  tab.type("Oven heat", "250")
  wait(1s)
  expect tab.texts(css("output")) == ["250 °C"]
  expect tab.attribute("Watch the chef", "aria-pressed") == "false"
}

test "Put it down takes over from the chef, and a double click on it doesn't reach Pour" {
  set_time_limit(6m)
  tab = open_restaurant()
  pour_until(tab, "42%")
  tab.click("Into the oven")
  wait(2s)
  tab.click("Take it out")
  hold_key(tab, "left", 3s)
  tab.click("Watch the chef")
  expect tab.attribute("Watch the chef", "aria-pressed") == "true"
  double_click_at(tab, "Put it down", 15)
  wait(3s)
  expect tab.attribute("Watch the chef", "aria-pressed") == "false"
  expect stage_title(tab) == "Fill" and readings(tab) == ["42%"]
}

// ## What doesn't take over

test "Show heat, Sound and a right click leave the chef cooking, to the same verdict" {
  set_time_limit(6m)
  tab = watch_for_a_second()
  if each(false, true) {
    tab.click("Show heat")
    tab.click("Sound")
    tab.right_click(css("canvas"))
    switches = ["Show heat", "Sound", "Watch the chef"]
    expect switches.map(label => tab.attribute(label, "aria-pressed") else "")
      == ["true", "false", "true"]
  }

  wait_for_advice(tab, "9 of 9 stars")
  expect tab.texts(css("#review small")) == ["Height, 54 mm", "Crust, 110%", "Middle, 68% set"]
}
