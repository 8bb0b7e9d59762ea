// Carrying the dish with the keys, a mouse or a finger, and putting it down.
import shading { vec2 }
import test_tabs { BrowserTab, becomes_true, css, role, wait }
import ../cues { Cue }
import ../order { Stage }
import ../plan
import ../world { Arrows, World, press_on }
import ./helpers/shots { Shot, is_black, is_red, is_yellow, look }
import ./helpers/twins { Twin, open_twin }
import ./helpers/visits {
  friday_open, hold_key, open_restaurant, open_with_full_dish, pick_up_early, pour_for, pour_until,
  readings, skip, stage_title, wait_for_advice,
}

with test_tabs

// Bakes a full dish for a time, and takes it out.
fn taken_out_after(baking: Duration) -> BrowserTab {
  tab = open_restaurant()
  pour_until(tab, "100%")
  tab.click("Into the oven")
  wait(baking)
  tab.click("Take it out")
  tab
}

// Reads the hint on every frame, until the dish has reached its table.
fn is_said_on_the_way(tab: BrowserTab, words: Str) -> Bool {
  var is_said = false
  while stage_title(tab) == "Hurry" {
    if tab.has_text(role(:status), words) { is_said = true }
    wait(250ms)
  }

  expect stage_title(tab) == "The spoon"
  is_said
}

// The stage that a world would come to, if its dish were pressed in the middle and let go.
fn stage_on_letting_go(take world: World) -> Stage {
  press_on(edit world, world.order.tray.at + vec2(0, 5))
  world.step()
  world.release(1)
  world.step()
  world.order.stage
}

// On a phone, walks the Colonel's soufflé from the oven until the first trolley's sign comes up.
fn set_off_on_friday() -> Twin {
  var twin = open_twin(saved: friday_open)
  twin.resize(390, 780)
  twin.watch_the_chef()
  twin.play_until(now => now.order.guest == :colonel and now.order.stage == :carrying)
  twin.key_down("right", Arrows { right: 1 })
  while not twin.tab.is_visible("Trolley! Lift the dish") { twin.play(250ms) }
  twin
}

// ## The arrow keys

test "the arrow keys carry the dish each way" {
  set_time_limit(6m)
  tab = open_restaurant()
  pick_up_early(tab)

  // The oven is out of reach from as high as the dish goes, but not from as low.
  for (key, is_at_oven) in [("up", false), ("down", true), ("left", false), ("right", true)] {
    hold_key(tab, key, 1s)
    expect tab.is_visible("Into the oven") == is_at_oven
  }
}

test "the left and right arrows cancel each other, until one is let go" {
  set_time_limit(6m)
  tab = taken_out_after(10s)
  tab.key_down("left")
  tab.key_down("right")
  wait(3s)
  expect tab.is_visible("Into the oven")
  tab.key_up("left")
  wait(1s)
  expect not tab.is_visible("Into the oven")
}

// ## The pointer

test "a press on the dish as the view pulls back from the bowl doesn't send it to the oven" {
  set_time_limit(6m)
  tab = open_restaurant()
  pour_until(tab, "78%")
  wait_for_advice(tab, "That's plenty")
  tab.click("Pour")
  Shot { tab, x: 24, y: 81, height: 80 }.point_at(46, 62)
  tab.pointer_down()
  wait(3s)
  expect tab.has_text(role(:status), "still raw") and is_yellow(look(tab, 78, 76, 96).color(36, 56))
  tab.pointer_up()
  wait(500ms)
  expect tab.is_visible("Pour") and readings(tab) == ["85%"]
}

test "a second finger on the screen neither pulls the dish nor drops it" {
  set_time_limit(6m)
  tab = open_restaurant()
  pour_for(tab, 8s)
  kitchen = Shot { tab, x: 78, y: 76, height: 96 }
  (dish, oven, stray) = (kitchen.pixel(46, 56), kitchen.pixel(122, 56), kitchen.pixel(20, 100))
  tab.finger_down(css("canvas"), dish.0, dish.1)
  wait(500ms)
  tab.finger_move(css("canvas"), oven.0, oven.1)
  wait(2s)

  // This button is only there while the dish is being held at the oven.
  tab.finger_down(css("canvas"), stray.0, stray.1, finger: 2)
  tab.finger_move(css("canvas"), stray.0 + 20, stray.1, finger: 2)
  wait(1s)
  expect tab.is_visible("Into the oven")
  tab.finger_up(finger: 2)
  wait(500ms)
  expect tab.is_visible("Into the oven")

  tab.finger_up()
  wait(500ms)
  expect tab.is_visible("Take it out")
}

test "the dish stops by the oven when a mouse or a finger that grabbed it comes straight back" {
  set_time_limit(15m)
  (width, height, pixels) = each((1280, 720, 300.0), (390, 780, 120.0))
  tab = open_with_full_dish(width, height)
  tab.click("Into the oven")
  wait(29s)
  var press = Shot { tab, x: 122, y: 66, height: 58 }.press(122, 62, is_finger: width == 390)
  tab.set_frame_rate(20)
  for way in [pixels, -pixels] { press.slide(way, 300ms) }
  tab.set_frame_rate(4)

  // The view follows the dish, so the left side of the oven's flue shows where the dish stands.
  shown = max(166, 190 * tab.bounding_box(css("canvas")).height / F64(width))
  var flues = List<F64>()
  for time in [3500ms, 4500ms] {
    skip(tab, time)
    flue = look(tab, 0, 66, shown).places_across(133, -90, 10, is_black).first()
    flues.push(flue else panic("no flue on the left"))
  }

  expect flues[0] == flues[1] and flues[0] <= -7
}

// ## Running and drafts

test "a pointer at the edge of the picture is told not to run, and the right arrow never is" {
  set_time_limit(6m)
  is_by_pointer = each(false, true)
  tab = taken_out_after(20s)
  wait(2s)
  if is_by_pointer {
    canvas = tab.bounding_box(css("canvas"))
    tab.point_at(css("canvas"), canvas.width - 1, canvas.height / 2)
    tab.pointer_down()
  } else {
    tab.key_down("right")
  }

  expect is_said_on_the_way(tab, "Not so fast! Every step is a jolt.") == is_by_pointer
}

test "the hint warns of the draft on the way to the Colonel's table" {
  set_time_limit(15m)
  tab = open_restaurant()
  tab.click("Watch the chef")
  wait_for_advice(tab, "of 9 stars")
  wait_for_advice(tab, "Hurry")
  expect tab.texts(css("#ticket small")) == ["Table 2 · The Colonel"]
  tab.key_down("right")
  expect is_said_on_the_way(tab, "Brr! Duck below the sill, or push on.")
}

// ## Putting a raw dish down

test "a raw dish that's dragged back to the counter is put down at any pace, and can be tipped back" {
  set_time_limit(15m)
  tab = open_with_full_dish(1280, 720)
  kitchen = Shot { tab, x: 78, y: 76, height: 96 }
  for time in [250ms, 500ms, 1s, 2s] {
    tab.click("Into the oven")
    tab.set_frame_rate(20)
    wait(1600ms)
    tab.click("Take it out")
    wait(1500ms)
    var press = kitchen.press(122, 58)
    press.slide(kitchen.pixel(46, 58).0 - press.x, time)
    tab.pointer_up()
    tab.set_frame_rate(4)
    wait(3s)
    expect (time, stage_title(tab), readings(tab)) == (time, "Fill", ["100%"])
    expect tab.attribute("Pour", "aria-pressed") == "false"
    tab.click("Back in the bowl")
    expect readings(tab) == ["96%", "89%"]
    pour_until(tab, "100%")
  }
}

test "the keyboard alone can put a raw dish back, top it up and serve it" {
  set_time_limit(15m)
  tab = open_restaurant()
  tab.press_in("Fill the dish", "enter")
  tab.press("enter")
  expect becomes_true(6s, () => readings(tab) == ["42%"])
  tab.press_in("Into the oven", "enter")
  wait(2s)
  tab.press("enter")
  expect stage_title(tab) == "Hurry" and not tab.is_visible("Put it down")

  hold_key(tab, "left", 3s)
  expect tab.is_focused("Put it down")
  tab.press("enter")
  wait(1s)
  expect stage_title(tab) == "Fill" and readings(tab) == ["42%"]
  expect tab.attribute("Pour", "aria-pressed") == "false" and tab.is_visible("Back in the bowl")

  tab.press("enter")
  expect becomes_true(6s, () => readings(tab) == ["100%"])
  tab.press_in("Into the oven", "enter")
  wait(29s)
  tab.press("enter")
  hold_key(tab, "left", 3s)
  expect stage_title(tab) == "Hurry" and tab.count(css("#task button")) == 0

  tab.key_down("right")
  wait_for_advice(tab, "of 9 stars")
}

test "wherever the keys leave a dish, there's a button for what letting go of it there would do" {
  set_time_limit(15m)
  baking = each(2s, 10s)
  var twin = open_twin()
  tab = copy twin.tab
  twin.pour_and_bake(3s)
  twin.play(baking)
  twin.click("Take it out", :take_out)

  // The dish goes to the counter and back a little at a time: level, high up and low down.
  left = ("left", Arrows { right: -1 })
  right = ("right", Arrows { right: 1 })
  up = ("up", Arrows { up: 1 })
  down = ("down", Arrows { up: -1 })
  var stages = Set<Stage>()
  for (key, arrows) in [left, up, right, left, down, down, right] {
    for _ in 0..4 {
      twin.key_down(key, arrows)
      twin.play(250ms)
      tab.key_up(key)
      twin.world.steer(Arrows {})
      twin.play(750ms)

      stage = stage_on_letting_go(twin.world)
      _ = stages.add(stage)
      expected: List<Text> = match stage {
        :filling => ["Put it down"]
        :baking => ["Into the oven"]
        else => []
      }

      // A pointer can reach the oven's mouth with a dish that the keys have to lower first.
      is_too_high = stage == :baking and (twin.world.order.tray.at - plan.oven_place).length() >= 28
      expect tab.texts(css("#task button")) == expected
        or (is_too_high and twin.world.order.tray.at.y > 55)
    }
  }

  expect stages.has(:baking) and stages.has(:filling) == (baking == 2s)
}

// ## Trolleys

test "on a phone, a sign comes two seconds before a trolley's knock, and the dish can be lifted over" {
  set_time_limit(30m)
  var twin = set_off_on_friday()
  tab = copy twin.tab
  sign = tab.bounding_box(css("#trolley"))
  expect sign.x >= 0
    and sign.x + sign.width <= 390
    and sign.overlaps(tab.bounding_box(css("canvas")))
  expect twin.world.take_cues().last() == some(Cue.trolley_bell)

  var frames = 0, burst = 0
  while not tab.has_text(role(:status), "Ouch! Lift the dish over the trolley.") {
    expect tab.is_visible("Trolley! Lift the dish")
    burst = twin.world.order.souffle.cells.count(c => c.is_burst)
    twin.play(250ms)
    frames += 1
  }

  expect frames > 8 and twin.world.order.trolleys()[0].speed < 0
  expect twin.world.order.souffle.cells.count(c => c.is_burst) > burst + 10

  // On a phone the crumbs are three pixels wide, and the draft tints them, so the twin says where
  // to look.
  dish = twin.look_at_dish()
  crumbs = twin.world.puffs.shapes()
    .filter(puff => puff.finish == :bright)
    .map(crumb => crumb.center - twin.world.order.tray.at)
  expect crumbs
      .map(at => dish.color(F64(at.x), F64(at.y)))
      .count(c => c.r > 235 and 200 < c.g < 225 and 125 < c.b < 165)
    >= 8

  // These are the cake's cherry and the bottle.
  trolley = vec2(twin.world.order.trolleys()[0].x, 0) - twin.world.order.tray.at
  expect is_red(dish.color(F64(trolley.x), F64(trolley.y) + 62))
  bottle = dish.color(F64(trolley.x) - 13.5, F64(trolley.y) + 53)
  expect bottle.g > bottle.r + 20

  tab.key_down("up")
  wait_for_advice(tab, "The spoon")
  expect tab.count(css("#trolley")) == 0
}

test "the up arrow, held from the warning on, passes a trolley with no jolt" {
  set_time_limit(30m)
  var twin = set_off_on_friday()
  tab = copy twin.tab
  _ = twin.world.take_cues()
  twin.key_down("up", Arrows { right: 1, up: 1 })
  twin.play(1s)
  expect tab.is_visible("Trolley! Keep it high")
  while twin.world.order.stage == :carrying {
    expect tab.has_text(role(:status), "Hurry") and not tab.has_text(role(:status), "Ouch!")
    twin.play(250ms)
  }

  expect tab.has_text(role(:status), "The spoon")
  expect not twin.world.take_cues().any(cue => cue is :thud(_))
}
