import test_tabs { css, open_blank_tab, wait }

test "the soufflé rises above its dish" with test_tabs {
  set_time_limit(120s)
  tab = open_blank_tab()
  tab.add_gpu()
  tab.resize(400, 400)
  tab.visit("/")
  wait(50ms)
  expect tab.color_at(css("canvas"), 346.0, 235.0).g > 150
  expect tab.color_at(css("canvas"), 346.0, 210.0).g < 90
  tab.set_gpu_drawing(false)
  tab.set_frame_rate(15)
  wait(12s)
  tab.set_gpu_drawing(true)
  wait(150ms)
  expect tab.color_at(css("canvas"), 346.0, 210.0).g > 150
}
