// The page fits its window, from a phone upward.
import test_tabs { css, open_blank_tab }
import ./helpers/visits { open_restaurant, pour_for, stage_title, wait_for_advice }

with test_tabs

test "the page fits a phone" {
  set_time_limit(6m)
  tab = open_restaurant()
  tab.resize(390, 780)
  pour_for(tab, 3s)
  tab.click("Into the oven")
  expect not tab.overflows_horizontally(css("header"))
    and not tab.overflows_horizontally(css("footer"))
  water = tab.bounding_box(css("#water"))
  expect water.y + water.height <= 780
}

test "the whole line about water shows on a narrow phone" {
  set_time_limit(6m)
  tab = open_restaurant()
  tab.resize(320, 568)
  pour_for(tab, 3s)
  tab.click("Into the oven")
  water = tab.bounding_box(css("#water"))
  expect water.y + water.height <= 568
}

test "the three buttons for filling show whole on a narrow phone, and the keyboard can tip back" {
  set_time_limit(6m)
  tab = open_blank_tab()
  if each(false, true) { tab.add_touch_screen() }
  tab.resize(320, 568)
  tab.visit("/")
  tab.click("Fill the dish")
  var edge: F64 = 0
  for label in ["Pour", "Back in the bowl", "Into the oven"] {
    box = tab.bounding_box(label)
    expect box.x > edge and box.y + box.height <= 568 and not tab.overflows_horizontally(label)
    edge = box.x + box.width
  }

  expect edge <= 320 and not tab.overflows_horizontally(css("#task .row"))
  expect tab.is_focused("Pour")
  tab.press("tab")
  expect tab.is_focused("Back in the bowl")
  tab.press("enter")
  expect stage_title(tab) == "Fold"
}

test "all of the panel is in the window, at each stage and on each side of each change of layout" {
  set_time_limit(15m)
  tab = open_restaurant()
  tab.click("Watch the chef")
  for words in ["Fold", "Fill", "A fierce oven", "Hurry", "of 9 stars"] {
    wait_for_advice(tab, words)
    for width in [320, 360, 576, 577, 960, 961] {
      tab.resize(width, 568)
      outside = tab.bounding_boxes(css("footer *"))
        .count(box => box.x + box.width > F64(width) or box.y + box.height > 568)
      expect (words, width, outside) == (words, width, 0)
    }
  }
}

test "the smallest windows that README.md gives have room for the picture and the panel" {
  set_time_limit(15m)
  tab = open_restaurant()
  tab.click("Watch the chef")
  for words in ["Fold", "Fill", "A fierce oven", "Hurry", "of 9 stars"] {
    wait_for_advice(tab, words)
    for (width, height) in [(320, 420), (577, 300), (961, 280)] {
      tab.resize(width, height)
      outside = tab.bounding_boxes(css("footer *"))
        .count(box => box.x + box.width > F64(width) or box.y + box.height > F64(height))
      has_room = tab.bounding_box(css("canvas")).height >= 105
      expect (words, width, outside, has_room) == (words, width, 0, true)
    }
  }
}

test "the top bar and the book fit every width of window" {
  set_time_limit(6m)
  tab = open_restaurant()
  tab.click("Evenings")
  for width in [320, 360, 416, 417, 576, 577, 768, 769, 960, 961] {
    tab.resize(width, 568)
    outside = tab.bounding_boxes(css("header > *, #book, #book button"))
      .count(box => box.x + box.width > F64(width) or box.y + box.height > 568)
    expect (width, outside, tab.overflows_horizontally(css("header"))) == (width, 0, false)
  }
}
