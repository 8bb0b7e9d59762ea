import shading { vec2 }
import test_tabs { BrowserTab, TestColor, becomes_true, css, open_blank_tab, open_tab, role, wait }
import ./cues { Cue }
import ./guests { Guest, usual_wish }
import ./helpers { Recipe, recipe_for }
import ./order { Controls }
import ./page_tests/helpers/visits {
  deliver, double_click_at, evening_sign, figures, fold, friday_open, heat_reading, hold_key,
  let_chef_serve, open_restaurant, open_with_full_dish, pick_up_early, pour_a_row, pour_for,
  pour_until, read_book, readings, second_reading, skip, stage_title, tally, thursday_open,
  wait_for_advice,
}
import ./page_tests/helpers/shots {
  Shot, look, is_white, is_yellow, is_red, is_brown, is_blue, is_golden, is_chestnut, is_black,
  is_bright, is_chalk, is_crumb,
}
import ./page_tests/helpers/twins { Twin, open_twin }
import ./plan
import ./world { press_on }

with test_tabs

test "a browser without WebGPU is told so" {
  expect open_tab("/").is_visible("This page needs WebGPU.")
}

test "the bowl shows whites on the base, and the spatula follows a drag" {
  set_time_limit(120s)
  tab = open_restaurant()
  expect tab.texts(css("#ticket > *"))
    == ["Table 1 · Madame Odile", "Gruyère", "46 mm, golden, creamy"]
  expect readings(tab) == ["27%", "0%"]
  shot = look(tab, -10, 78, 68)
  expect is_white(shot.color(8, 63.5)) and is_yellow(shot.color(0, 53))
  expect is_red(shot.color(0, 72.5))

  // This is a dot of the loop that shows how to fold.
  expect shot.color(1.33, 52.58).g < shot.color(0, 53).g - 20

  shot.point_at(0, 54)
  tab.pointer_down()
  wait(500ms)
  expect is_red(shot.color(0, 54)) and not is_red(shot.color(0, 72.5))
  expect readings(tab)[0] != "27%"
}

test "batter pours into the dish, and rises and browns in the oven" {
  set_time_limit(300s)
  tab = open_restaurant()
  for _ in 0..4 {
    tab.click("Fold once")
    tab.click("Fold once")
    wait(1750ms)
  }

  expect tab.has_text(role(:status), "ready for the dish")
  tab.click("Fill the dish")
  expect tab.is_disabled("Into the oven")
  wait(2s)
  counter = look(tab, 24, 81, 80)
  expect is_white(counter.color(52, 56))
  tab.click("Pour")
  wait(750ms)
  expect is_yellow(counter.color(44.5, 72))
  skip(tab, 5s)
  expect is_yellow(look(tab, 78, 76, 96).color(52, 56)) and readings(tab) == ["100%"]

  tab.click("Into the oven")
  expect tab.texts(css("#water"))
    == ["Center 20 °C · Water 100.0% liquid, 0.0% steam, 0.0% escaped"]
  tab.type("Oven heat", "250")
  expect tab.is_visible("250 °C")
  skip(tab, 2s)
  oven = look(tab, 122, 66, 58)
  expect oven.color(122, 70).g < 90
  expect is_yellow(oven.color(122, 41.5))
  tab.click("Show heat")
  wait(500ms)
  expect is_blue(oven.color(122, 56))
  tab.click("Show heat")

  skip(tab, 17s)
  expect is_yellow(look(tab, 122, 66, 58).color(122, 68))
  expect List.filled_by(10, k => 72 + F64(k) / 2).any(y => is_brown(oven.color(122, y)))
  expect List.filled_by(10, k => 113 + F64(k) * 2).any(x => oven.color(x, 78).b > 60)  // Steam.
  expect tab.has_text(role(:status), "scorching")
}

test "steam condenses out of the oven, but escaped water stays gone and set egg stays set" {
  set_time_limit(300s)
  var twin = open_twin()
  twin.pour_and_bake(4s)
  twin.play(18s)
  hot = twin.read_figures()
  expect hot.steam > hot.escaped + 0.5 and hot.escaped > 0.5
  expect twin.world.order.souffle.in_bowl > 0  // What's left in the bowl has to count as liquid.

  twin.click("Take it out", :take_out)
  twin.play(40s)
  cooled = twin.read_figures()
  expect cooled.steam < hot.steam / 2 and cooled.escaped >= hot.escaped
  expect 0 < hot.set <= cooled.set < 100

  twin.click("Into the oven", :bake)
  twin.play(1s)
  expect twin.read_figures().set == cooled.set
  twin.play(35s)
  dried = twin.read_figures()
  expect dried.escaped > dried.steam + 5 and dried.set == 100
}

test "the water on the page adds up to 100% all through a bake" {
  set_time_limit(120s)
  tab = open_restaurant()
  pour_for(tab, 4s)
  tab.click("Into the oven")
  for _ in 0..20 {
    wait(1s)
    line = tab.texts(css("#water"))[0]
    percents = line.split(' ').list().filter_map(word => (try word.strip_suffix("%")).to_float())
    expect percents.sum().to_fixed(1) == "100.0"
  }
}

test "a soufflé that rises off the end of the scale still shows as high enough" {
  set_time_limit(300s)
  tab = open_restaurant()
  fold(tab, 12)
  pour_for(tab, 6s)
  tab.click("Into the oven")
  tab.type("Oven heat", "140")
  expect tab.count(css(".gauge.good")) == 0
  expect becomes_true(60s, () => readings(tab)[0] == "71 mm")
  expect tab.count(css(".gauge.good"), showing: "Height") == 1
}

test "the arrow keys carry the dish each way" {
  set_time_limit(120s)
  tab = open_restaurant()
  pick_up_early(tab)

  // The oven is out of reach from as high as the dish goes, but not from as low.
  for (key, is_at_oven) in [("up", false), ("down", true), ("left", false), ("right", true)] {
    hold_key(tab, key, 1s)
    expect tab.is_visible("Into the oven") == is_at_oven
  }
}

test "the arrows beside a dish that's standing still point to the guest's table" {
  set_time_limit(120s)
  tab = open_restaurant()
  tab.resize(800, 640)
  pick_up_early(tab)
  kitchen = look(tab, 122, 66, 166)
  expect kitchen.places_across(58, 76, 107, is_chalk).is_empty()

  // An arrow's point is further right than its barbs.
  point = kitchen.places_across(58, 137, 168, is_bright).last() else panic("no arrows on the right")
  for y in [55.0, 61.0] {
    barb = kitchen.places_across(y, 137, 168, is_bright).last() else panic("no barbs")
    expect point - 5 < barb < point - 1
  }
}

test "a door swings and signals, and beyond it are a window, a table and a guest" {
  set_time_limit(300s)
  tab = open_restaurant()
  pick_up_early(tab)
  kitchen = look(tab, 122, 66, 166)
  expect is_red(kitchen.color(220, 134)) and not is_red(kitchen.color(195, 72))
  skip(tab, 500ms)
  expect look(tab, 122, 66, 166).color(220, 134).g > 200 and is_red(kitchen.color(195, 72))

  skip(tab, 1750ms)
  hold_key(tab, "right", 3s)
  room = look(tab, 392, 66, 166)
  expect is_blue(room.color(315, 122))
  expect is_yellow(room.color(420, 124)) and is_white(room.color(426, 30))
  expect is_yellow(room.color(392, 54))

  // A gust lifts the curtain, and blows blue air and snow across the wallpaper.
  expect becomes_true(7s, () => room.color(281, 76).g > 120 and room.color(272, 100).b > 85)

  // These are the chef's apron and his hat, and Madame Odile's dress and her spoon.
  expect is_blue(room.color(358, 34)) and room.color(362, 111).g > 170
  expect is_blue(room.color(467, 50)) and is_white(room.color(441, 60))
}

// Counts the dark pixels in a patch of crumb by the rim, on the first table.
fn dark_pockets(table: Shot) -> Int {
  List
    .filled_by(16, k => table.color(412 + F64(k % 4), 59 + F64(k / 4)))
    .count(color => color.g < 135)
}

test "the chef serves a guest, whose spoon digs in, and the next order comes" {
  set_time_limit(300s)
  tab = open_restaurant()
  tab.click("Watch the chef")
  wait_for_advice(tab, "The spoon")
  tab.click("Watch the chef")
  wait(3250ms)
  table = look(tab, 422, 73, 72)

  // The hole is hollow. The red wallpaper shows through its mouth, and it's shaded at the side,
  // with cream behind and at the bottom.
  expect is_red(table.color(422, 68)) and is_brown(table.color(418.7, 62))
  expect is_yellow(table.color(422.5, 60)) and is_yellow(table.color(422, 56.5))

  // The spoonful lies along the spoon, from its crust to its cream, and doesn't stand up out of it.
  expect is_white(table.color(430, 74.7))
  expect is_golden(table.color(426.5, 77.5))
  expect is_yellow(table.color(430, 77.5)) and is_yellow(table.color(432.5, 77))
  expect table.column(429, 81.5, 86).all(c => c.g < 120)

  expect dark_pockets(table) == 0
  expect table.color(402, 69).g > table.color(402, 69).r

  wait_for_advice(tab, "9 of 9 stars")
  expect not is_yellow(look(tab, 422, 73, 72).color(430, 77.5))
  expect tab.texts(css("#review q")) == ["It towers!", "Perfectly golden.", "Just as I asked."]
  expect tally(tab) == "★ 9 of 45"
  expect tab.is_visible("The chef's dish: its stars don't go in the book.")

  tab.click("Next guest")
  expect tab.texts(css("#ticket > *"))
    == ["Table 2 · The Colonel", "Chocolate", "40 mm, golden, molten"]
  expect tally(tab) == "★ 9 of 45"
  skip(tab, 3s)
  expect look(tab, -10, 78, 68).color(0, 53).g < 70
}

test "a perfectly golden top is a dome of crust from shoulder to shoulder, and nowhere black" {
  set_time_limit(300s)
  tab = open_restaurant()
  tab.click("Watch the chef")
  wait_for_advice(tab, "The spoon")
  wait(500ms)
  table = look(tab, 422, 73, 72)

  // Each line runs up from the rim, through the crumb and the crust, to the red wallpaper.
  var tops = List<Int>()
  for x in [409.0, 411.0, 415.0, 420.0, 425.0, 429.0, 431.0] {
    colors = table.column(x, 59.5, 75)
    top = colors.find_where(c => c.g < 80) else panic("no wallpaper")
    expect is_golden(colors[top - 2]) and is_golden(colors[top - 3])
    expect colors[..top - 3].any(c => is_yellow(c) and c.g > colors[top - 2].g + 60)
    expect not colors.any(is_black)
    tops.push(top)
  }

  expect tops[0] < tops[1] < tops[2] < tops[3] and tops[3] > tops[4] > tops[5] > tops[6]
}

// The color just under the crown of an unfolded soufflé, once the Crust gauge has reached a
// reading.
fn top_when_browned(tab: BrowserTab, crust: Int) -> TestColor {
  tab.set_gpu_drawing(false)
  expect becomes_true(60s, () => second_reading(tab) >= crust)
  look(tab, 122, 66, 58).color(122, 62.5)
}

test "blond, golden, dark and scorched tops are told apart by their color" {
  set_time_limit(300s)
  tab = open_restaurant()
  pour_for(tab, 6s)
  tab.click("Into the oven")
  expect is_yellow(top_when_browned(tab, 35))
  expect is_yellow(top_when_browned(tab, 55))
  expect is_golden(top_when_browned(tab, 95))
  expect is_chestnut(top_when_browned(tab, 150)) and is_chestnut(top_when_browned(tab, 172))
  expect top_when_browned(tab, 206).r < 110
  expect is_black(top_when_browned(tab, 240))
}

// How far to the right of the dish's middle the top of the soufflé is drawn.
fn lean(dish: Shot) -> F64 {
  top = dish.places_across(22, -18, 18, c => is_yellow(c) and c.r > 215 and c.b < 150)
  top.sum() / F64(top.size)
}

// This looks beside the soufflé and above it, since it's the same color inside.
fn crumbs_around(dish: Shot) -> Int {
  List.filled_by(8, k => 15 + 3 * F64(k)).sum(y => {
    if y > 31 {
      dish.places_across(y, -28, 28, is_crumb).size
    } else {
      dish.places_across(y, -30, -19, is_crumb).size + dish.places_across(y, 19, 30, is_crumb).size
    }
  })
}

test "the soufflé leans back as it sets off, and throws crumbs when the door knocks it" {
  set_time_limit(600s)
  var twin = open_twin()
  tab = copy twin.tab
  twin.resize(800, 640)
  twin.watch_the_chef()
  twin.play(30s)
  twin.click("Take it out", :take_out)
  twin.play(2500ms)  // From here, a run meets the door as it shuts.
  at_rest = lean(twin.look_at_dish())

  twin.key_down("right", Arrows { right: 1 })
  walking = twin.look_at_dish()
  expect at_rest.abs() < 1 and lean(walking) < at_rest - 1.5
  expect crumbs_around(walking) == 0

  canvas = tab.bounding_box(css("canvas"))
  tab.point_at(css("canvas"), canvas.width * 0.9, canvas.height * 0.55)
  tab.pointer_down()
  twin.world.press(Pointer { id: 1, at: vec2(0.9, 0.55) })
  tab.set_gpu_drawing(false)
  twin.play_until(now => now.order.tray.stagger > 0 or now.order.stage != :carrying)
  expect tab.has_text(role(:status), "Ouch!")
  expect crumbs_around(twin.look_at_dish()) >= 8
}

test "dragging the dish hard into a door bursts its pockets, and the guest notices" {
  set_time_limit(300s)
  tab = open_restaurant()
  tab.click("Watch the chef")
  wait_for_advice(tab, "Now!")
  oven = look(tab, 122, 66, 58)
  oven.point_at(122, 68)
  tab.pointer_down()
  skip(tab, 2s)  // From here, a run meets the door as it shuts.
  oven.point_at(175, 68)
  wait_for_advice(tab, "Ouch!")
  wait_for_advice(tab, "of 9 stars")
  table = look(tab, 422, 73, 72)
  expect dark_pockets(table) >= 3
  expect tab.texts(css("#review q"))[0] != "It towers!"
}

test "Fresh batter stops the bake to ask, unless the dish is empty" {
  set_time_limit(120s)
  var twin = open_twin()
  tab = copy twin.tab
  twin.pour_and_bake(4s)
  twin.play(10s)

  before = figures(tab)
  tab.click("Fresh batter")
  expect tab.texts(css("dialog button")) == ["Keep it", "Throw it away"]
  expect tab.is_focused("Keep it")
  wait(1m)
  tab.click("Keep it")
  expect figures(tab) == before
  twin.play(3s)
  _ = twin.read_figures()
  expect figures(tab) != before

  tab.click("Fresh batter")
  tab.click("Throw it away")
  expect tab.texts(css("#ticket small")) == ["Table 1 · Madame Odile"]
  expect readings(tab) == ["27%", "0%"]

  fold(tab, 1)
  expect readings(tab) != ["27%", "0%"]
  tab.click("Fresh batter")
  expect tab.count(css("dialog")) == 0 and readings(tab) == ["27%", "0%"]
}

test "Escape keeps a verdict and its stars, and Try again doesn't ask" {
  set_time_limit(120s)
  tab = open_restaurant()
  tab.click("Watch the chef")
  wait_for_advice(tab, "9 of 9 stars")
  tab.click("Fresh batter")
  wait(20s)  // The chef would have moved on by now.
  tab.press("escape")
  wait(500ms)
  expect tab.count(css("dialog")) == 0 and tally(tab) == "★ 9 of 45"
  expect tab.texts(css("#review q")) == ["It towers!", "Perfectly golden.", "Just as I asked."]
  expect tab.attribute("Watch the chef", "aria-pressed") == "true"

  tab.click("Try again")
  expect tab.count(css("dialog")) == 0 and tally(tab) == "★ 0 of 45"
}

test "an arrow key that's let go while Fresh batter asks doesn't stay down" {
  set_time_limit(120s)
  tab = open_restaurant()
  pick_up_early(tab)
  tab.key_down("left")
  tab.click("Fresh batter")
  wait(2s)
  tab.key_up("left")
  tab.click("Keep it")
  wait(2s)
  expect tab.is_visible("Into the oven")
}

test "a finger or a mouse that lets go while Fresh batter asks doesn't stay down" {
  set_time_limit(120s)
  is_finger = each(false, true)
  tab = open_restaurant()
  tab.click("Fill the dish")
  if is_finger {
    tab.finger_down(css("canvas"), 100, 100)
  } else {
    tab.point_at(css("canvas"), 100, 100)
    tab.pointer_down()
  }

  wait(2s)
  tab.press_in("Fresh batter", "enter")
  poured = readings(tab)
  wait(1s)
  if is_finger { tab.finger_up() } else { tab.pointer_up() }
  tab.click("Keep it")
  wait(2s)
  expect readings(tab) == poured and poured != ["0%"]
}

test "turning up the oven takes over from the chef" {
  set_time_limit(120s)
  tab = open_restaurant()
  tab.click("Watch the chef")
  wait_for_advice(tab, "A fierce oven")
  tab.type("Oven heat", "250")
  wait(1s)
  expect tab.texts(css("output")) == ["250 °C"]
  expect tab.attribute("Watch the chef", "aria-pressed") == "false"
}

test "a second Enter leaves the dish on its way to the oven, and a later one takes it out" {
  set_time_limit(120s)
  tab = open_restaurant()
  pour_for(tab, 6s)
  tab.press_in("Into the oven", "enter")
  wait(250ms)
  expect tab.is_focused("Take it out")
  tab.press("enter")
  wait(1750ms)
  expect tab.is_focused("Take it out")
  tab.press("enter")
  expect tab.is_visible("Into the oven")
}

test "a reload begins a new evening" {
  set_time_limit(120s)
  tab = open_restaurant()
  tab.click("Watch the chef")
  wait_for_advice(tab, "9 of 9 stars")
  tab.click("Next guest")
  tab.reload()
  expect tab.texts(css("#tally, #ticket small")) == ["★ 0 of 45", "Table 1 · Madame Odile"]
}

test "a second finger on the screen neither pulls the dish nor drops it" {
  set_time_limit(120s)
  tab = open_restaurant()
  pour_for(tab, 8s)
  kitchen = Shot { tab, x: 78, y: 76, height: 96 }
  (dish, oven, stray) = (kitchen.pixel(46, 56), kitchen.pixel(122, 56), kitchen.pixel(20, 100))
  tab.finger_down(css("canvas"), dish.0, dish.1)
  wait(500ms)
  tab.finger_move(css("canvas"), oven.0, oven.1)
  wait(2s)

  // This button is only there while the dish is being held at the oven.
  tab.finger_down(css("canvas"), stray.0, stray.1, finger: 2)
  tab.finger_move(css("canvas"), stray.0 + 20, stray.1, finger: 2)
  wait(1s)
  expect tab.is_visible("Into the oven")
  tab.finger_up(finger: 2)
  wait(500ms)
  expect tab.is_visible("Into the oven")

  tab.finger_up()
  wait(500ms)
  expect tab.is_visible("Take it out")
}

test "a press on the dish as the view pulls back from the bowl doesn't send it to the oven" {
  set_time_limit(120s)
  tab = open_restaurant()
  pour_until(tab, "78%")
  wait_for_advice(tab, "That's plenty")
  tab.click("Pour")
  Shot { tab, x: 24, y: 81, height: 80 }.point_at(46, 62)
  tab.pointer_down()
  wait(3s)
  expect tab.has_text(role(:status), "still raw") and is_yellow(look(tab, 78, 76, 96).color(36, 56))
  tab.pointer_up()
  wait(500ms)
  expect tab.is_visible("Pour") and readings(tab) == ["85%"]
}

test "the batter is still there after the GPU is lost" {
  set_time_limit(120s)
  tab = open_restaurant()
  fold(tab, 1)
  folded = readings(tab)
  tab.lose_gpu(missing_for: 1s)
  wait(5s)
  expect readings(tab) == folded and folded[0] != "27%"
  expect is_yellow(look(tab, -10, 78, 68).color(-7, 52))
}

test "the page fits a phone" {
  set_time_limit(120s)
  tab = open_restaurant()
  tab.resize(390, 780)
  pour_for(tab, 3s)
  tab.click("Into the oven")
  expect not tab.overflows_horizontally(css("header"))
    and not tab.overflows_horizontally(css("footer"))
  water = tab.bounding_box(css("#water"))
  expect water.y + water.height <= 780
}

test "the whole line about water shows on a narrow phone" {
  set_time_limit(120s)
  tab = open_restaurant()
  tab.resize(320, 568)
  pour_for(tab, 3s)
  tab.click("Into the oven")
  water = tab.bounding_box(css("#water"))
  expect water.y + water.height <= 568
}

test "all of the panel is in the window, at each stage and on each side of each change of layout" {
  set_time_limit(300s)
  tab = open_restaurant()
  tab.click("Watch the chef")
  for words in ["Fold", "Fill", "A fierce oven", "Hurry", "of 9 stars"] {
    wait_for_advice(tab, words)
    for width in [320, 360, 576, 577, 960, 961] {
      tab.resize(width, 568)
      outside = tab.bounding_boxes(css("footer *"))
        .count(box => box.x + box.width > F64(width) or box.y + box.height > 568)
      expect (words, width, outside) == (words, width, 0)
    }
  }
}

test "the smallest windows that README.md gives have room for the picture and the panel" {
  set_time_limit(300s)
  tab = open_restaurant()
  tab.click("Watch the chef")
  for words in ["Fold", "Fill", "A fierce oven", "Hurry", "of 9 stars"] {
    wait_for_advice(tab, words)
    for (width, height) in [(320, 420), (577, 300), (961, 280)] {
      tab.resize(width, height)
      outside = tab.bounding_boxes(css("footer *"))
        .count(box => box.x + box.width > F64(width) or box.y + box.height > F64(height))
      has_room = tab.bounding_box(css("canvas")).height >= 105
      expect (words, width, outside, has_room) == (words, width, 0, true)
    }
  }
}

// ## The evenings

fn serve(tab: BrowserTab, guest: Guest, stars: Int) {
  deliver(tab, recipe_for(guest, stars) else panic("no recipe"))
  wait(6s)
  expect tab.texts(css("#task strong")) == ["{stars} of 9 stars"]
}

// Serves the guests from the first on, and moves on from all but the Critic. The recipes are timed
// from a fresh bowl.
fn earn(tab: BrowserTab, each_guest: [Int]) {
  tab.click("Fresh batter")
  for index, stars in each_guest {
    serve(tab, Guest.all[index], stars)
    if index < 4 { tab.click("Next guest") }
  }
}

test "a Wednesday of 30 opens Thursday, and a worse retry doesn't take that away" {
  set_time_limit(600s)
  tab = open_restaurant()
  expect tab.texts(css("#evening")) == ["Wednesday"]
  earn(tab, [6, 6, 6, 6])
  expect read_book(tab) == ["—", "shut", "shut", "shut"]
  serve(tab, :critic, 5)
  expect read_book(tab) == ["29 of 45", "shut", "shut", "shut"]
  expect tab.count(css("#credit")) == 0

  tab.click("Another evening")
  expect tab.texts(css("#book small")) == [
    "Every crust golden",
    "Needs 30 stars on Wednesday",
    "Needs 30 stars on Thursday",
    "Needs 30 stars on Friday",
  ]
  tab.press("escape")

  tab.click("Try again")
  serve(tab, :critic, 6)
  expect read_book(tab) == ["30 of 45", "—", "shut", "shut"]
  tab.click("Try again")
  serve(tab, :critic, 2)
  expect tally(tab) == "★ 26 of 45" and read_book(tab) == ["30 of 45", "—", "shut", "shut"]

  tab.click("Another evening")
  tab.click("Begin Thursday")
  expect tab.count(css("dialog")) == 0 and tab.texts(css("#evening strong")) == ["Thursday"]

  tab.reload()
  expect evening_sign(tab) == "Thursday · 2 spare batches"
  expect tab.texts(css("#ticket > *"))
    == ["Table 1 · Madame Odile", "Gruyère", "45 mm, dark, molten"]
  expect read_book(tab) == ["30 of 45", "—", "shut", "shut"]
}

test "the top bar and the book fit every width of window" {
  set_time_limit(120s)
  tab = open_restaurant()
  tab.click("Evenings")
  for width in [320, 360, 416, 417, 576, 577, 768, 769, 960, 961] {
    tab.resize(width, 568)
    outside = tab.bounding_boxes(css("header > *, #book, #book button"))
      .count(box => box.x + box.width > F64(width) or box.y + box.height > 568)
    expect (width, outside, tab.overflows_horizontally(css("header"))) == (width, 0, false)
  }
}

test "two tabs share the book, and the later, worse evening doesn't replace the better" {
  set_time_limit(900s)
  first = open_restaurant(saved: `{"bests":[20,null,null,null]}`)
  second = open_restaurant()
  expect read_book(second) == ["20 of 45", "shut", "shut", "shut"]
  second.hide()
  earn(first, [9, 9, 8, 7, 7])
  first.hide()
  second.show()
  wait(1s)
  earn(second, [6, 7, 8, 6, 6])
  first.show()
  expect (tally(first), tally(second)) == ("★ 40 of 45", "★ 33 of 45")
  for tab in [first, second] { expect read_book(tab) == ["40 of 45", "—", "shut", "shut"] }
  for tab in [first, second] {
    tab.reload()
    expect read_book(tab) == ["40 of 45", "—", "shut", "shut"]
  }
}

test "a best that another tab's save wipes out at the same moment is saved again" {
  set_time_limit(120s)
  tab = open_tab("/")
  tab.store(:local, "book", `{"bests":[40,12,null,null]}`)
  tab.store(:local, "book", `{"bests":[33,31,null,null]}`)
  expect read_book(tab) == ["40 of 45", "31 of 45", "—", "shut"]
  tab.reload()
  expect read_book(tab) == ["40 of 45", "31 of 45", "—", "shut"]
  expect tab.texts(css("#evening strong")) == ["Friday"]
}

test "a browser that refuses to save still opens Thursday for that visit, and the page says so" {
  set_time_limit(600s)
  tab = open_restaurant(can_save: false)
  earn(tab, [6, 7, 6, 6, 6])
  expect read_book(tab) == ["31 of 45", "—", "shut", "shut"]
  expect tab.has_text(role(:alert), "The book wasn't saved.") and tab.stored(:local, "book") is none

  tab.set_storage_full(false)
  tab.click("Another evening")
  expect tab.has_text(css("#book"), "The book wasn't saved.")
  tab.click("Begin Thursday")
  expect tab.texts(css("#evening strong")) == ["Thursday"]
  expect tab.count(css(".trouble")) == 0 and tab.stored(:local, "book") is not none
}

test "a saved book that's garbage is reported, and Wednesday begins with an empty one" {
  set_time_limit(120s)
  tab = open_blank_tab()
  tab.store(
    :local,
    "book",
    each(
      "%garbage",
      "",
      "null",
      `{}`,
      `{"bests":[31]}`,
      `{"bests":[46,null,null,null]}`,
      `{"bests":[-1,null,null,null]}`,
      `{"bests":["40",null,null,null]}`,
    ),
  )
  tab.visit("/")
  expect tab.has_text(css(".trouble"), "couldn't be read")
  expect tab.texts(css("#evening")) == ["Wednesday"]
  expect read_book(tab) == ["—", "shut", "shut", "shut"]
}

test "Thursday has two spares, and after those, poured batter has to be served" {
  set_time_limit(300s)
  tab = open_restaurant(saved: thursday_open)
  fold(tab, 1)
  tab.click("Fresh batter")
  expect evening_sign(tab) == "Thursday · 2 spare batches" and readings(tab) == ["27%", "0%"]

  pour_a_row(tab)
  tab.click("Fresh batter")
  tab.click("Keep it")
  expect evening_sign(tab) == "Thursday · 2 spare batches"
  tab.click("Fresh batter")
  tab.click("Throw it away uses a spare")
  expect evening_sign(tab) == "Thursday · 1 spare batch"

  let_chef_serve(tab)
  tab.click("Try again uses a spare")
  expect evening_sign(tab) == "Thursday · No spare batter: serve what you pour"

  pour_a_row(tab)
  tab.click("Fresh batter")
  expect tab.is_disabled("Throw it away no spares left")
  expect tab.has_text(css("dialog"), "what you've poured has to be served")
  tab.click("Keep it")
  let_chef_serve(tab)
  expect tab.is_disabled("Try again no spares left")

  tab.click("Next guest")
  fold(tab, 1)
  expect readings(tab) != ["27%", "0%"]
  tab.click("Fresh batter")
  expect tab.count(css("dialog")) == 0 and readings(tab) == ["27%", "0%"]
  pour_for(tab, 6s)
  expect readings(tab) == ["100%"]
}

test "the book stops a bake, and choosing an evening asks before it throws the bake away" {
  set_time_limit(300s)
  tab = open_restaurant(saved: thursday_open)
  pour_a_row(tab)
  tab.click("Fresh batter")
  tab.click("Throw it away uses a spare")
  let_chef_serve(tab)
  tab.click("Next guest")
  pour_for(tab, 6s)
  tab.click("Into the oven")
  wait(10s)

  before = figures(tab)
  tab.click("Evenings")
  wait(1m)
  tab.click("Close")
  expect figures(tab) == before

  tab.click("Evenings")
  tab.click("Begin Thursday")
  expect tab.is_visible("Throw this evening away?") and tab.is_focused("Keep it")
  tab.press("escape")
  wait(2s)
  expect not tab.is_visible("Throw this evening away?") and figures(tab) == before
  expect tally(tab) == "★ 9 of 45" and evening_sign(tab) == "Thursday · 1 spare batch"

  tab.click("Begin Thursday")
  tab.click("Throw it away")
  expect tab.count(css("dialog")) == 0
  expect tab.texts(css("#tally, #ticket small")) == ["★ 0 of 45", "Table 1 · Madame Odile"]
  expect evening_sign(tab) == "Thursday · 2 spare batches"
  expect read_book(tab) == ["30 of 45", "—", "shut", "shut"]
}

// On a phone, walks the Colonel's soufflé from the oven until the first trolley's sign comes up.
fn set_off_on_friday() -> Twin {
  var twin = open_twin(saved: friday_open)
  twin.resize(390, 780)
  twin.watch_the_chef()
  twin.play_until(now => now.order.guest == :colonel and now.order.stage == :carrying)
  twin.key_down("right", Arrows { right: 1 })
  while not twin.tab.is_visible("Trolley! Lift the dish") { twin.play(250ms) }
  twin
}

test "on a phone, a sign comes two seconds before a trolley's knock, and the dish can be lifted over" {
  set_time_limit(600s)
  var twin = set_off_on_friday()
  tab = copy twin.tab
  sign = tab.bounding_box(css("#trolley"))
  expect sign.x >= 0
    and sign.x + sign.width <= 390
    and sign.overlaps(tab.bounding_box(css("canvas")))
  expect twin.world.take_cues().last() == some(Cue.trolley_bell)

  var frames = 0, burst = 0
  while not tab.has_text(role(:status), "Ouch! Lift the dish over the trolley.") {
    expect tab.is_visible("Trolley! Lift the dish")
    burst = twin.world.order.souffle.cells.count(c => c.is_burst)
    twin.play(250ms)
    frames += 1
  }

  expect frames > 8 and twin.world.order.trolleys()[0].speed < 0
  expect twin.world.order.souffle.cells.count(c => c.is_burst) > burst + 10

  // On a phone the crumbs are three pixels wide, and the draft tints them, so the twin says where
  // to look.
  dish = twin.look_at_dish()
  crumbs = twin.world.puffs.shapes()
    .filter(puff => puff.finish == :bright)
    .map(crumb => crumb.center - twin.world.order.tray.at)
  expect crumbs
      .map(at => dish.color(F64(at.x), F64(at.y)))
      .count(c => c.r > 235 and 200 < c.g < 225 and 125 < c.b < 165)
    >= 8

  // These are the cake's cherry and the bottle.
  trolley = vec2(twin.world.order.trolleys()[0].x, 0) - twin.world.order.tray.at
  expect is_red(dish.color(F64(trolley.x), F64(trolley.y) + 62))
  bottle = dish.color(F64(trolley.x) - 13.5, F64(trolley.y) + 53)
  expect bottle.g > bottle.r + 20

  tab.key_down("up")
  wait_for_advice(tab, "The spoon")
  expect tab.count(css("#trolley")) == 0
}

test "the up arrow, held from the warning on, passes a trolley with no jolt" {
  set_time_limit(600s)
  var twin = set_off_on_friday()
  tab = copy twin.tab
  _ = twin.world.take_cues()
  twin.key_down("up", Arrows { right: 1, up: 1 })
  twin.play(1s)
  expect tab.is_visible("Trolley! Keep it high")
  while twin.world.order.stage == :carrying {
    expect tab.has_text(role(:status), "Hurry") and not tab.has_text(role(:status), "Ouch!")
    twin.play(250ms)
  }

  expect tab.has_text(role(:status), "The spoon")
  expect not twin.world.take_cues().any(cue => cue is :thud(_))
}

test "while a dark order bakes at 150%, the Crust gauge is green and no hint speaks of scorching" {
  set_time_limit(300s)
  tab = open_restaurant(saved: thursday_open)
  pour_for(tab, 6s)
  tab.click("Into the oven")
  var crust = 0, readings_near_150 = 0
  while crust < 190 {
    wait(500ms)
    crust = second_reading(tab)
    expect (tab.count(css(".gauge.good"), showing: "Crust") == 1) == (130 <= crust <= 180)
    expect tab.has_text(role(:status), "scorch") == (crust > 187)
    if 145 <= crust <= 155 { readings_near_150 += 1 }
  }

  expect readings_near_150 > 0
}

test "Saturday's orders are drawn again by a reload, and by choosing it" {
  set_time_limit(300s)
  tab = open_restaurant(saved: `{"bests":[30,30,30,null]}`)
  is_by_reload = each(false, true)
  var first_orders = Set<Text>()
  for _ in 0..6 {
    if is_by_reload {
      tab.reload()
    } else {
      tab.click("Evenings")
      tab.click("Begin Saturday")
    }

    expect evening_sign(tab) == "Saturday · 2 spare batches"
    _ = first_orders.add(tab.texts(css("#ticket span"))[0])
  }

  expect first_orders.size >= 3
}

// ## Back in the bowl

test "a full dish that's tipped back after two folds can be folded six more times, and rises" {
  set_time_limit(300s)
  tab = open_restaurant()
  fold(tab, 2)
  expect readings(tab) == ["66%", "34%"]
  pour_until(tab, "100%")
  skip(tab, 2s)
  poured = look(tab, 78, 76, 96)
  expect is_yellow(poured.color(40, 52)) and not is_yellow(poured.color(24, 80))

  tab.click("Back in the bowl")
  skip(tab, 2s)
  expect stage_title(tab) == "Fold" and readings(tab) == ["66%", "34%"]

  // There's bare china at the bottom of the dish, and batter up to the top of the bowl.
  tipped = look(tab, -10, 78, 68)
  expect is_white(tipped.color(40, 52))
  expect tipped.column(12, 56, 64.5).all(c => c.r > 190 and c.g > 140)
  tab.set_gpu_drawing(false)

  fold(tab, 6)
  expect readings(tab) == ["96%", "89%"]
  pour_until(tab, "100%")
  tab.click("Into the oven")
  let_chef_serve(tab)
  height = tab.texts(css("#review small"))[0]
  expect (height.strip_prefix("Height, ")?.strip_suffix(" mm")?.to_int() else 0) >= 60
}

test "with nothing poured, Back in the bowl just returns to folding" {
  set_time_limit(120s)
  tab = open_restaurant()
  fold(tab, 3)
  expect readings(tab) == ["77%", "49%"]
  tab.click("Fill the dish")
  tab.click("Back in the bowl")
  wait(1s)
  expect stage_title(tab) == "Fold" and readings(tab) == ["77%", "49%"]
}

test "overworked batter stays overworked, however often it's tipped back" {
  set_time_limit(300s)
  tab = open_restaurant()
  fold(tab, 20)
  expect readings(tab) == ["81%", "98%"] and tab.has_text(role(:status), "That's too much!")
  for _ in 0..10 {
    pour_until(tab, "35%")
    tab.click("Back in the bowl")
    wait(500ms)
    expect readings(tab) == ["81%", "98%"] and tab.has_text(role(:status), "That's too much!")
  }
}

test "tipping back switches Pour off" {
  set_time_limit(120s)
  tab = open_restaurant()
  pour_until(tab, "21%")
  expect tab.attribute("Pour", "aria-pressed") == "true"
  tab.click("Back in the bowl")
  tab.click("Fill the dish")
  wait(5s)
  expect tab.attribute("Pour", "aria-pressed") == "false"
  expect readings(tab) == ["0%"] and tab.is_disabled("Into the oven")
}

test "tipping back asks nothing and keeps the order, the tally and the spares, even with none left" {
  set_time_limit(300s)
  (wasted, sign) = each((1, "1 spare batch"), (2, "No spare batter: serve what you pour"))
  tab = open_restaurant(saved: thursday_open)
  for _ in 0..wasted {
    pour_a_row(tab)
    tab.click("Fresh batter")
    tab.click("Throw it away uses a spare")
  }

  let_chef_serve(tab)
  tab.click("Next guest")
  ticket = tab.texts(css("#ticket > *"))
  expect ticket[0] == "Table 2 · The Colonel" and ticket[2].ends_with("blond, creamy")
  pour_until(tab, "42%")
  tab.click("Back in the bowl")
  expect tab.count(css("dialog")) == 0 and stage_title(tab) == "Fold"
  expect tab.texts(css("#ticket > *")) == ticket
  expect tally(tab) == "★ 9 of 45" and evening_sign(tab) == "Thursday · {sign}"

  // This batch has been poured, so a new one isn't free.
  tab.click("Fresh batter")
  expect tab.texts(css("dialog h2"))
    == [if wasted == 1 { "Throw this batter away?" } else { "No spare batter" }]
  tab.click("Keep it")

  deliver(tab, Recipe { folds: 8, pour: 6, oven: 155, bake: 34, pause: 0 })
  wait_for_advice(tab, "of 9 stars")
  expect tab.is_visible("Next guest") and evening_sign(tab) == "Thursday · {sign}"
}

test "tipping back takes over from the chef, and leaves the gauges as he left them" {
  set_time_limit(120s)
  var twin = open_twin()
  tab = copy twin.tab
  twin.watch_the_chef()
  twin.play_until(now => now.order.souffle.rows() >= 4)
  expect tab.attribute("Pour", "aria-pressed") == "true"

  tab.click("Back in the bowl")
  wait(5s)
  expect tab.attribute("Watch the chef", "aria-pressed") == "false" and stage_title(tab) == "Fold"
  left = [twin.world.order.bowl.air / 4, twin.world.order.bowl.evenness() * 100]
  expect readings(tab) == left.map(percent => "{percent.to_int_clamped()}%")
}

test "Back in the bowl is there just when Pour is" {
  set_time_limit(300s)
  tab = open_restaurant()
  tab.click("Watch the chef")
  for words in ["Fold", "Fill", "A fierce oven", "Hurry", "The spoon", "of 9 stars"] {
    wait_for_advice(tab, words)
    expect [tab.is_visible("Back in the bowl"), tab.is_visible("Pour")] == [words == "Fill"; 2]
  }
}

test "the three buttons for filling show whole on a narrow phone, and the keyboard can tip back" {
  set_time_limit(120s)
  tab = open_blank_tab()
  if each(false, true) { tab.add_touch_screen() }
  tab.resize(320, 568)
  tab.visit("/")
  tab.click("Fill the dish")
  var edge: F64 = 0
  for label in ["Pour", "Back in the bowl", "Into the oven"] {
    box = tab.bounding_box(label)
    expect box.x > edge and box.y + box.height <= 568 and not tab.overflows_horizontally(label)
    edge = box.x + box.width
  }

  expect edge <= 320 and not tab.overflows_horizontally(css("#task .row"))
  expect tab.is_focused("Pour")
  tab.press("tab")
  expect tab.is_focused("Back in the bowl")
  tab.press("enter")
  expect stage_title(tab) == "Fold"
}

// ## The controls

test "the dish stops by the oven when a mouse or a finger that grabbed it comes straight back" {
  set_time_limit(300s)
  (width, height, pixels) = each((1280, 720, 300.0), (390, 780, 120.0))
  tab = open_with_full_dish(width, height)
  tab.click("Into the oven")
  wait(29s)
  var press = Shot { tab, x: 122, y: 66, height: 58 }.press(122, 62, is_finger: width == 390)
  tab.set_frame_rate(20)
  for way in [pixels, -pixels] { press.slide(way, 300ms) }
  tab.set_frame_rate(4)

  // The view follows the dish, so the left side of the oven's flue shows where the dish stands.
  shown = max(166, 190 * tab.bounding_box(css("canvas")).height / F64(width))
  var flues = List<F64>()
  for time in [3500ms, 4500ms] {
    skip(tab, time)
    flue = look(tab, 0, 66, shown).places_across(133, -90, 10, is_black).first()
    flues.push(flue else panic("no flue on the left"))
  }

  expect flues[0] == flues[1] and flues[0] <= -7
}

test "a double click on Into the oven bakes at 185 °C, wherever it lands" {
  set_time_limit(300s)
  tab = open_with_full_dish(each(390, 1000, 1280, 1920), 720)
  width = tab.bounding_box("Into the oven").width
  double_click_at(tab, "Into the oven", each(15.0, width / 2, width - 15))
  expect stage_title(tab) == "Bake" and tab.texts(css("output")) == ["185 °C"]
  expect tab.is_focused("Take it out")
  wait(29s)
  expect 95 <= second_reading(tab) <= 103
}

test "a click on the slider, a second after the dish goes in, sets the heat" {
  set_time_limit(120s)
  tab = open_with_full_dish(1280, 720)
  tab.click("Into the oven")
  wait(1s)
  tab.point_at("Oven heat", tab.bounding_box("Oven heat").width - 3, 12)
  tab.pointer_down()
  tab.pointer_up()
  expect heat_reading(tab) > 240 and tab.texts(css("output")) == ["{heat_reading(tab)} °C"]
}

// Presses twice, a share of the way across a button. A finger pauses in between.
fn press_twice(tab: BrowserTab, label: Str, share: F64, finger_pause: Duration?) {
  box = tab.bounding_box(label)
  pause = finger_pause else return double_click_at(tab, label, box.width * share)
  for _ in 0..2 {
    tab.finger_down(css("main"), box.x + box.width * share, box.y + 15)
    tab.finger_up()
    wait(pause)
  }
}

// These buttons each give way to other controls, and lead to a stage.
const round_of_buttons: List<(Text, Text)> = [
  ("Fill the dish", "Fill"),
  ("Back in the bowl", "Fold"),
  ("Fill the dish", "Fill"),
  ("Into the oven", "Bake"),
  ("Take it out", "Hurry"),
  ("Into the oven", "Bake"),
]

test "no second press works the control that has just taken a button's place, in any window" {
  set_time_limit(600s)
  finger_pause: Duration? = each(none, some(100ms), some(450ms))
  tab = open_restaurant()
  for width in [320, 577, 961, 1280] {
    tab.resize(width, 568)
    for share in [0.1, 0.5, 0.9] {
      for (label, stage) in round_of_buttons {
        if stage == "Bake" and tab.is_visible("Pour") {
          tab.click("Pour")
          wait(2500ms)
        }

        press_twice(tab, label, share, finger_pause)
        wait(if stage == "Bake" { 1500ms } else { 500ms })
        heat = if stage == "Bake" { heat_reading(tab) } else { 185 }
        switched_on = tab.count(css("#task [aria-pressed=true]"))
        expect (width, share, label, stage_title(tab), heat, switched_on)
          == (width, share, label, stage, 185, 0)
      }

      tab.click("Fresh batter")
      tab.click("Throw it away")
    }
  }
}

test "a raw dish that's dragged back to the counter is put down at any pace, and can be tipped back" {
  set_time_limit(300s)
  tab = open_with_full_dish(1280, 720)
  kitchen = Shot { tab, x: 78, y: 76, height: 96 }
  for time in [250ms, 500ms, 1s, 2s] {
    tab.click("Into the oven")
    tab.set_frame_rate(20)
    wait(1600ms)
    tab.click("Take it out")
    wait(1500ms)
    var press = kitchen.press(122, 58)
    press.slide(kitchen.pixel(46, 58).0 - press.x, time)
    tab.pointer_up()
    tab.set_frame_rate(4)
    wait(3s)
    expect (time, stage_title(tab), readings(tab)) == (time, "Fill", ["100%"])
    expect tab.attribute("Pour", "aria-pressed") == "false"
    tab.click("Back in the bowl")
    expect readings(tab) == ["96%", "89%"]
    pour_until(tab, "100%")
  }
}

// ## Taking over from the chef

fn watch_for_a_second() -> BrowserTab {
  tab = open_restaurant()
  tab.click("Watch the chef")
  wait(1s)
  expect readings(tab) == ["54%", "17%"]
  tab
}

type Interruption = switch_off | held_arrow | tapped_arrow

test "the chef's folding stops when he's switched off, or an arrow key takes over" {
  set_time_limit(120s)
  tab = watch_for_a_second()
  match Interruption.all[each(0..3)] {
    :switch_off => tab.click("Watch the chef")
    :held_arrow => tab.key_down("left")
    :tapped_arrow => tab.press("left")
  }

  wait(5s)
  expect readings(tab) == ["54%", "17%"]
  expect tab.attribute("Watch the chef", "aria-pressed") == "false"
}

test "Fold once takes over with one fold, and two quick presses of one's own still make two" {
  set_time_limit(120s)
  tab = watch_for_a_second()
  tab.click("Fold once")
  wait(5s)
  expect 17 < second_reading(tab) <= 50

  tab.click("Fresh batter")
  tab.click("Fold once")
  tab.click("Fold once")
  wait(5s)
  expect readings(tab) == ["66%", "34%"]
}

test "the chef pours nothing once he's switched off, so Fresh batter is still free" {
  set_time_limit(120s)
  tab = open_restaurant(saved: thursday_open)
  tab.click("Watch the chef")
  expect becomes_true(20s, () => tab.count(css("#task [aria-pressed=true]")) == 1)
  expect readings(tab) == ["0%"]
  tab.click("Watch the chef")
  wait(5s)
  expect tab.attribute("Pour", "aria-pressed") == "false" and readings(tab) == ["0%"]
  tab.click("Fresh batter")
  expect tab.count(css("dialog")) == 0 and stage_title(tab) == "Fold"
  expect evening_sign(tab) == "Thursday · 2 spare batches"
}

test "Pour takes over from the chef by switching his pouring off" {
  set_time_limit(120s)
  tab = open_restaurant(saved: thursday_open)
  tab.click("Watch the chef")
  expect becomes_true(20s, () => readings(tab) == ["21%"])
  tab.click("Pour")
  wait(5s)
  expect tab.attribute("Pour", "aria-pressed") == "false" and readings(tab) == ["21%"]
}

// ## Put it down

test "the keyboard alone can put a raw dish back, top it up and serve it" {
  set_time_limit(300s)
  tab = open_restaurant()
  tab.press_in("Fill the dish", "enter")
  tab.press("enter")
  expect becomes_true(6s, () => readings(tab) == ["42%"])
  tab.press_in("Into the oven", "enter")
  wait(2s)
  tab.press("enter")
  expect stage_title(tab) == "Hurry" and not tab.is_visible("Put it down")

  hold_key(tab, "left", 3s)
  expect tab.is_focused("Put it down")
  tab.press("enter")
  wait(1s)
  expect stage_title(tab) == "Fill" and readings(tab) == ["42%"]
  expect tab.attribute("Pour", "aria-pressed") == "false" and tab.is_visible("Back in the bowl")

  tab.press("enter")
  expect becomes_true(6s, () => readings(tab) == ["100%"])
  tab.press_in("Into the oven", "enter")
  wait(29s)
  tab.press("enter")
  hold_key(tab, "left", 3s)
  expect stage_title(tab) == "Hurry" and tab.count(css("#task button")) == 0

  tab.key_down("right")
  wait_for_advice(tab, "of 9 stars")
}

// The stage that a world would come to, if its dish were pressed in the middle and let go.
fn stage_on_letting_go(take world: World) -> order.Stage {
  press_on(edit world, world.order.tray.at + vec2(0, 5))
  world.step()
  world.release(1)
  world.step()
  world.order.stage
}

test "wherever the keys leave a dish, there's a button for what letting go of it there would do" {
  set_time_limit(300s)
  baking = each(2s, 10s)
  var twin = open_twin()
  tab = copy twin.tab
  twin.pour_and_bake(3s)
  twin.play(baking)
  twin.click("Take it out", :take_out)

  // The dish goes to the counter and back a little at a time: level, high up and low down.
  left = ("left", Arrows { right: -1 })
  right = ("right", Arrows { right: 1 })
  up = ("up", Arrows { up: 1 })
  down = ("down", Arrows { up: -1 })
  var stages = Set<order.Stage>()
  for (key, arrows) in [left, up, right, left, down, down, right] {
    for _ in 0..4 {
      twin.key_down(key, arrows)
      twin.play(250ms)
      tab.key_up(key)
      twin.world.steer(Arrows {})
      twin.play(750ms)

      stage = stage_on_letting_go(twin.world)
      _ = stages.add(stage)
      expected: List<Text> = match stage {
        :filling => ["Put it down"]
        :baking => ["Into the oven"]
        else => []
      }

      // A pointer can reach the oven's mouth with a dish that the keys have to lower first.
      is_too_high = stage == :baking and (twin.world.order.tray.at - plan.oven_place).length() >= 28
      expect tab.texts(css("#task button")) == expected
        or (is_too_high and twin.world.order.tray.at.y > 55)
    }
  }

  expect stages.has(:baking) and stages.has(:filling) == (baking == 2s)
}

test "Put it down takes over from the chef, and a double click on it doesn't reach Pour" {
  set_time_limit(120s)
  tab = open_restaurant()
  pour_until(tab, "42%")
  tab.click("Into the oven")
  wait(2s)
  tab.click("Take it out")
  hold_key(tab, "left", 3s)
  tab.click("Watch the chef")
  expect tab.attribute("Watch the chef", "aria-pressed") == "true"
  double_click_at(tab, "Put it down", 15)
  wait(3s)
  expect tab.attribute("Watch the chef", "aria-pressed") == "false"
  expect stage_title(tab) == "Fill" and readings(tab) == ["42%"]
}
