// What the GPU draws, read back a pixel at a time.
import shading { vec2 }
import test_tabs { BrowserTab, TestColor, becomes_true, css, role, wait }
import ../hand { Pointer }
import ../world { Arrows }
import ./helpers/shots {
  Shot, is_black, is_blue, is_bright, is_brown, is_chalk, is_chestnut, is_crumb, is_golden, is_red,
  is_white, is_yellow, look,
}
import ./helpers/twins { open_twin }
import ./helpers/visits {
  hold_key, open_restaurant, pick_up_early, pour_for, readings, second_reading, skip, tally,
  wait_for_advice,
}

with test_tabs

// Counts the dark pixels in a patch of crumb by the rim, on the first table.
fn dark_pockets(table: Shot) -> Int {
  List
    .filled_by(16, k => table.color(412 + F64(k % 4), 59 + F64(k / 4)))
    .count(color => color.g < 135)
}

// The color just under the crown of an unfolded soufflé, once the Crust gauge has reached a
// reading.
fn top_when_browned(tab: BrowserTab, crust: Int) -> TestColor {
  tab.set_gpu_drawing(false)
  expect becomes_true(60s, () => second_reading(tab) >= crust)
  look(tab, 122, 66, 58).color(122, 62.5)
}

// How far to the right of the dish's middle the top of the soufflé is drawn.
fn lean(dish: Shot) -> F64 {
  top = dish.places_across(22, -18, 18, c => is_yellow(c) and c.r > 215 and c.b < 150)
  top.sum() / F64(top.size)
}

// This looks beside the soufflé and above it, since it's the same color inside.
fn crumbs_around(dish: Shot) -> Int {
  List.filled_by(8, k => 15 + 3 * F64(k)).sum(y => {
    if y > 31 {
      dish.places_across(y, -28, 28, is_crumb).size
    } else {
      dish.places_across(y, -30, -19, is_crumb).size + dish.places_across(y, 19, 30, is_crumb).size
    }
  })
}

// ## The kitchen

test "the bowl shows whites on the base, and the spatula follows a drag" {
  set_time_limit(6m)
  tab = open_restaurant()
  expect tab.texts(css("#ticket > *"))
    == ["Table 1 · Madame Odile", "Gruyère", "46 mm, golden, creamy"]
  expect readings(tab) == ["27%", "0%"]
  shot = look(tab, -10, 78, 68)
  expect is_white(shot.color(8, 63.5)) and is_yellow(shot.color(0, 53))
  expect is_red(shot.color(0, 72.5))

  // This is a dot of the loop that shows how to fold.
  expect shot.color(1.33, 52.58).g < shot.color(0, 53).g - 20

  shot.point_at(0, 54)
  tab.pointer_down()
  wait(500ms)
  expect is_red(shot.color(0, 54)) and not is_red(shot.color(0, 72.5))
  expect readings(tab)[0] != "27%"
}

test "batter pours into the dish, and rises and browns in the oven" {
  set_time_limit(15m)
  tab = open_restaurant()
  for _ in 0..4 {
    tab.click("Fold once")
    tab.click("Fold once")
    wait(1750ms)
  }

  expect tab.has_text(role(:status), "ready for the dish")
  tab.click("Fill the dish")
  expect tab.is_disabled("Into the oven")
  wait(2s)
  counter = look(tab, 24, 81, 80)
  expect is_white(counter.color(52, 56))
  tab.click("Pour")
  wait(750ms)
  expect is_yellow(counter.color(44.5, 72))
  skip(tab, 5s)
  expect is_yellow(look(tab, 78, 76, 96).color(52, 56)) and readings(tab) == ["100%"]

  tab.click("Into the oven")
  expect tab.texts(css("#water"))
    == ["Center 20 °C · Water 100.0% liquid, 0.0% steam, 0.0% escaped"]
  tab.type("Oven heat", "250")
  expect tab.is_visible("250 °C")
  skip(tab, 2s)
  oven = look(tab, 122, 66, 58)
  expect oven.color(122, 70).g < 90
  expect is_yellow(oven.color(122, 41.5))
  tab.click("Show heat")
  wait(500ms)
  expect is_blue(oven.color(122, 56))
  tab.click("Show heat")

  skip(tab, 17s)
  expect is_yellow(look(tab, 122, 66, 58).color(122, 68))
  expect List.filled_by(10, k => 72 + F64(k) / 2).any(y => is_brown(oven.color(122, y)))
  expect List.filled_by(10, k => 113 + F64(k) * 2).any(x => oven.color(x, 78).b > 60)  // Steam.
  expect tab.has_text(role(:status), "scorching")
}

test "blond, golden, dark and scorched tops are told apart by their color" {
  set_time_limit(15m)
  tab = open_restaurant()
  pour_for(tab, 6s)
  tab.click("Into the oven")
  expect is_yellow(top_when_browned(tab, 35))
  expect is_yellow(top_when_browned(tab, 55))
  expect is_golden(top_when_browned(tab, 95))
  expect is_chestnut(top_when_browned(tab, 150)) and is_chestnut(top_when_browned(tab, 172))
  expect top_when_browned(tab, 206).r < 110
  expect is_black(top_when_browned(tab, 240))
}

// ## The way to the table

test "the arrows beside a dish that's standing still point to the guest's table" {
  set_time_limit(6m)
  tab = open_restaurant()
  tab.resize(800, 640)
  pick_up_early(tab)
  kitchen = look(tab, 122, 66, 166)
  expect kitchen.places_across(58, 76, 107, is_chalk).is_empty()

  // An arrow's point is further right than its barbs.
  point = kitchen.places_across(58, 137, 168, is_bright).last() else panic("no arrows on the right")
  for y in [55.0, 61.0] {
    barb = kitchen.places_across(y, 137, 168, is_bright).last() else panic("no barbs")
    expect point - 5 < barb < point - 1
  }
}

test "a door swings and signals, and beyond it are a window, a table and a guest" {
  set_time_limit(15m)
  tab = open_restaurant()
  pick_up_early(tab)
  kitchen = look(tab, 122, 66, 166)
  expect is_red(kitchen.color(220, 134)) and not is_red(kitchen.color(195, 72))
  skip(tab, 500ms)
  expect look(tab, 122, 66, 166).color(220, 134).g > 200 and is_red(kitchen.color(195, 72))

  skip(tab, 1750ms)
  hold_key(tab, "right", 3s)
  room = look(tab, 392, 66, 166)
  expect is_blue(room.color(315, 122))
  expect is_yellow(room.color(420, 124)) and is_white(room.color(426, 30))
  expect is_yellow(room.color(392, 54))

  // A gust lifts the curtain, and blows blue air and snow across the wallpaper.
  expect becomes_true(7s, () => room.color(281, 76).g > 120 and room.color(272, 100).b > 85)

  // These are the chef's apron and his hat, and Madame Odile's dress and her spoon.
  expect is_blue(room.color(358, 34)) and room.color(362, 111).g > 170
  expect is_blue(room.color(467, 50)) and is_white(room.color(441, 60))
}

test "the soufflé leans back as it sets off, and throws crumbs when the door knocks it" {
  set_time_limit(30m)
  var twin = open_twin()
  tab = copy twin.tab
  twin.resize(800, 640)
  twin.watch_the_chef()
  twin.play(30s)
  twin.click("Take it out", :take_out)
  twin.play(2500ms)  // From here, a run meets the door as it shuts.
  at_rest = lean(twin.look_at_dish())

  twin.key_down("right", Arrows { right: 1 })
  walking = twin.look_at_dish()
  expect at_rest.abs() < 1 and lean(walking) < at_rest - 1.5
  expect crumbs_around(walking) == 0

  canvas = tab.bounding_box(css("canvas"))
  tab.point_at(css("canvas"), canvas.width * 0.9, canvas.height * 0.55)
  tab.pointer_down()
  twin.world.press(Pointer { id: 1, at: vec2(0.9, 0.55) })
  tab.set_gpu_drawing(false)
  twin.play_until(now => now.order.tray.stagger > 0 or now.order.stage != :carrying)
  expect tab.has_text(role(:status), "Ouch!")
  expect crumbs_around(twin.look_at_dish()) >= 8
}

// ## The table

test "a perfectly golden top is a dome of crust from shoulder to shoulder, and nowhere black" {
  set_time_limit(15m)
  tab = open_restaurant()
  tab.click("Watch the chef")
  wait_for_advice(tab, "The spoon")
  wait(500ms)
  table = look(tab, 422, 73, 72)

  // Each line runs up from the rim, through the crumb and the crust, to the red wallpaper.
  var tops = List<Int>()
  for x in [409.0, 411.0, 415.0, 420.0, 425.0, 429.0, 431.0] {
    colors = table.column(x, 59.5, 75)
    top = colors.find_where(c => c.g < 80) else panic("no wallpaper")
    expect is_golden(colors[top - 2]) and is_golden(colors[top - 3])
    expect colors[..top - 3].any(c => is_yellow(c) and c.g > colors[top - 2].g + 60)
    expect not colors.any(is_black)
    tops.push(top)
  }

  expect tops[0] < tops[1] < tops[2] < tops[3] and tops[3] > tops[4] > tops[5] > tops[6]
}

test "the chef serves a guest, whose spoon digs in, and the next order comes" {
  set_time_limit(15m)
  tab = open_restaurant()
  tab.click("Watch the chef")
  wait_for_advice(tab, "The spoon")
  tab.click("Watch the chef")
  wait(3250ms)
  table = look(tab, 422, 73, 72)

  // The hole is hollow. The red wallpaper shows through its mouth, and it's shaded at the side,
  // with cream behind and at the bottom.
  expect is_red(table.color(422, 68)) and is_brown(table.color(418.7, 62))
  expect is_yellow(table.color(422.5, 60)) and is_yellow(table.color(422, 56.5))

  // The spoonful lies along the spoon, from its crust to its cream, and doesn't stand up out of it.
  expect is_white(table.color(430, 74.7))
  expect is_golden(table.color(426.5, 77.5))
  expect is_yellow(table.color(430, 77.5)) and is_yellow(table.color(432.5, 77))
  expect table.column(429, 81.5, 86).all(c => c.g < 120)

  expect dark_pockets(table) == 0
  expect table.color(402, 69).g > table.color(402, 69).r

  wait_for_advice(tab, "9 of 9 stars")
  expect not is_yellow(look(tab, 422, 73, 72).color(430, 77.5))
  expect tab.texts(css("#review q")) == ["It towers!", "Perfectly golden.", "Just as I asked."]
  expect tally(tab) == "★ 9 of 45"
  expect tab.is_visible("The chef's dish: its stars don't go in the book.")

  tab.click("Next guest")
  expect tab.texts(css("#ticket > *"))
    == ["Table 2 · The Colonel", "Chocolate", "40 mm, golden, molten"]
  expect tally(tab) == "★ 9 of 45"
  skip(tab, 3s)
  expect look(tab, -10, 78, 68).color(0, 53).g < 70
}

test "dragging the dish hard into a door bursts its pockets, and the guest notices" {
  set_time_limit(15m)
  tab = open_restaurant()
  tab.click("Watch the chef")
  wait_for_advice(tab, "Now!")
  oven = look(tab, 122, 66, 58)
  oven.point_at(122, 68)
  tab.pointer_down()
  skip(tab, 2s)  // From here, a run meets the door as it shuts.
  oven.point_at(175, 68)
  wait_for_advice(tab, "Ouch!")
  wait_for_advice(tab, "of 9 stars")
  table = look(tab, 422, 73, 72)
  expect dark_pockets(table) >= 3
  expect tab.texts(css("#review q"))[0] != "It towers!"
}
