// A second press never works the control that has just taken the first one's place.
import test_tabs { BrowserTab, css, wait }
import ./helpers/visits {
  double_click_at, heat_reading, open_restaurant, open_with_full_dish, pour_for, second_reading,
  stage_title,
}

with test_tabs

// Presses twice, a share of the way across a button. A finger pauses in between.
fn press_twice(tab: BrowserTab, label: Str, share: F64, finger_pause: Duration?) {
  box = tab.bounding_box(label)
  pause = finger_pause else return double_click_at(tab, label, box.width * share)
  for _ in 0..2 {
    tab.finger_down(css("main"), box.x + box.width * share, box.y + 15)
    tab.finger_up()
    wait(pause)
  }
}

// These buttons each give way to other controls, and lead to a stage.
const round_of_buttons: List<(Text, Text)> = [
  ("Fill the dish", "Fill"),
  ("Back in the bowl", "Fold"),
  ("Fill the dish", "Fill"),
  ("Into the oven", "Bake"),
  ("Take it out", "Hurry"),
  ("Into the oven", "Bake"),
]

test "a second Enter leaves the dish on its way to the oven, and a later one takes it out" {
  set_time_limit(6m)
  tab = open_restaurant()
  pour_for(tab, 6s)
  tab.press_in("Into the oven", "enter")
  wait(250ms)
  expect tab.is_focused("Take it out")
  tab.press("enter")
  wait(1750ms)
  expect tab.is_focused("Take it out")
  tab.press("enter")
  expect tab.is_visible("Into the oven")
}

test "a double click on Into the oven bakes at 185 °C, wherever it lands" {
  set_time_limit(15m)
  tab = open_with_full_dish(each(390, 1000, 1280, 1920), 720)
  width = tab.bounding_box("Into the oven").width
  double_click_at(tab, "Into the oven", each(15.0, width / 2, width - 15))
  expect stage_title(tab) == "Bake" and tab.texts(css("output")) == ["185 °C"]
  expect tab.is_focused("Take it out")
  wait(29s)
  expect 95 <= second_reading(tab) <= 103
}

test "a click on the slider, a second after the dish goes in, sets the heat" {
  set_time_limit(6m)
  tab = open_with_full_dish(1280, 720)
  tab.click("Into the oven")
  wait(1s)
  tab.point_at("Oven heat", tab.bounding_box("Oven heat").width - 3, 12)
  tab.pointer_down()
  tab.pointer_up()
  expect heat_reading(tab) > 240 and tab.texts(css("output")) == ["{heat_reading(tab)} °C"]
}

test "no second press works the control that has just taken a button's place, in any window" {
  set_time_limit(30m)
  finger_pause: Duration? = each(none, some(100ms), some(450ms))
  tab = open_restaurant()
  for width in [320, 577, 961, 1280] {
    tab.resize(width, 568)
    for share in [0.1, 0.5, 0.9] {
      for (label, stage) in round_of_buttons {
        if stage == "Bake" and tab.is_visible("Pour") {
          tab.click("Pour")
          wait(2500ms)
        }

        press_twice(tab, label, share, finger_pause)
        wait(if stage == "Bake" { 1500ms } else { 500ms })
        heat = if stage == "Bake" { heat_reading(tab) } else { 185 }
        switched_on = tab.count(css("#task [aria-pressed=true]"))
        expect (width, share, label, stage_title(tab), heat, switched_on)
          == (width, share, label, stage, 185, 0)
      }

      tab.click("Fresh batter")
      tab.click("Throw it away")
    }
  }
}
