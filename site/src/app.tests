// Opening the page. The rest of its tests are in page_tests/, by subject.
import test_tabs { css, open_tab, wait }
import ./page_tests/helpers/visits { fold, open_restaurant, readings, tally, wait_for_advice }
import ./page_tests/helpers/shots { is_yellow, look }

with test_tabs

test "a browser without WebGPU is told so" {
  expect open_tab("/").is_visible("This page needs WebGPU.")
}

test "a reload begins a new evening" {
  set_time_limit(120s)
  tab = open_restaurant()
  tab.click("Watch the chef")
  wait_for_advice(tab, "9 of 9 stars")
  tab.click("Next guest")
  tab.reload()
  expect tab.texts(css("#tally, #ticket small")) == ["★ 0 of 45", "Table 1 · Madame Odile"]
}

test "the batter is still there after the GPU is lost" {
  set_time_limit(120s)
  tab = open_restaurant()
  fold(tab, 1)
  folded = readings(tab)
  tab.lose_gpu(missing_for: 1s)
  wait(5s)
  expect readings(tab) == folded and folded[0] != "27%"
  expect is_yellow(look(tab, -10, 78, 68).color(-7, 52))
}
