// What the gauges and the hints say.
import test_tabs { becomes_true, css, role, wait }
import ./helpers/twins { open_twin }
import ./helpers/visits { fold, open_restaurant, pour_for, readings, second_reading, thursday_open }

with test_tabs

// ## Water

test "steam condenses out of the oven, but escaped water stays gone and set egg stays set" {
  set_time_limit(15m)
  var twin = open_twin()
  twin.pour_and_bake(4s)
  twin.play(18s)
  hot = twin.read_figures()
  expect hot.steam > hot.escaped + 0.5 and hot.escaped > 0.5
  expect twin.world.order.souffle.in_bowl > 0  // What's left in the bowl has to count as liquid.

  twin.click("Take it out", :take_out)
  twin.play(40s)
  cooled = twin.read_figures()
  expect cooled.steam < hot.steam / 2 and cooled.escaped >= hot.escaped
  expect 0 < hot.set <= cooled.set < 100

  twin.click("Into the oven", :bake)
  twin.play(1s)
  expect twin.read_figures().set == cooled.set
  twin.play(35s)
  dried = twin.read_figures()
  expect dried.escaped > dried.steam + 5 and dried.set == 100
}

test "the water on the page adds up to 100% all through a bake" {
  set_time_limit(6m)
  tab = open_restaurant()
  pour_for(tab, 4s)
  tab.click("Into the oven")
  for _ in 0..20 {
    wait(1s)
    line = tab.texts(css("#water"))[0]
    percents = line.split(' ').list().filter_map(word => (try word.strip_suffix("%")).to_float())
    expect percents.sum().to_fixed(1) == "100.0"
  }
}

// ## The green ranges

test "a soufflé that rises off the end of the scale still shows as high enough" {
  set_time_limit(15m)
  tab = open_restaurant()
  fold(tab, 12)
  pour_for(tab, 6s)
  tab.click("Into the oven")
  tab.type("Oven heat", "140")
  expect tab.count(css(".gauge.good")) == 0
  expect becomes_true(60s, () => readings(tab)[0] == "71 mm")
  expect tab.count(css(".gauge.good"), showing: "Height") == 1
}

test "while a dark order bakes at 150%, the Crust gauge is green and no hint speaks of scorching" {
  set_time_limit(15m)
  tab = open_restaurant(saved: thursday_open)
  pour_for(tab, 6s)
  tab.click("Into the oven")
  var crust = 0, readings_near_150 = 0
  while crust < 190 {
    wait(500ms)
    crust = second_reading(tab)
    expect (tab.count(css(".gauge.good"), showing: "Crust") == 1) == (130 <= crust <= 180)
    expect tab.has_text(role(:status), "scorch") == (crust > 187)
    if 145 <= crust <= 155 { readings_near_150 += 1 }
  }

  expect readings_near_150 > 0
}
