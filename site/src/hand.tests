// Dragging the dish, tried through the whole world, since it's the moving view that makes it hard.
import ./plan
import ./world {
  Arrows, World, bake_for, expect_no_jolt, expect_on_counter, expect_to_stay, frame,
  full_dish_in_oven, laptop, phone, pointer_at, poured, press_on, run_until, seen_at, slide_to,
  wait,
}

// ## Dishes to drag

// The places where a dish can be at rest, each soon after something has set the view moving.
type Rest = on_counter | in_oven | taken_out | after_walking

fn resting(rest: Rest, is_raw: Bool, aspect: F32, steps_later: u8) -> World {
  var world = poured(5, aspect: aspect)
  if rest != :on_counter {
    bake_for(edit world, if is_raw { 90 } else { 360 })
  }

  if rest is :taken_out | :after_walking { world.command(:take_out) }
  if rest == :after_walking {
    world.steer(Arrows { right: -1 })
    _ = frame(edit world, 30)
    world.steer(Arrows {})
    _ = frame(edit world, 50)
  }

  _ = frame(edit world, Int(steps_later) / 2)
  world
}

// This runs from a tall phone to a very wide window.
fn aspect_of(shape: u8) -> F32 { 0.6 + F32(shape) / 100 }

// The view is on its way from the bowl to the whole kitchen.
fn pressed_after_pouring(steps_later: Int) -> World {
  var world = poured(12)
  _ = frame(edit world, steps_later)
  press_on(edit world, vec2(46, 58))
  world
}

// Bakes for 29 seconds, presses on the dish, and at once drags it to the right and back.
fn grabbed_and_brought_back(picture: Vec2, pixels: F32, steps: Int) -> World {
  var world = full_dish_in_oven(picture, 29 * 60)
  press_on(edit world, plan.oven_place + vec2(0, 10))
  for way in [pixels, -pixels] {
    slide_to(edit world, pointer_at(world) + vec2(way, 0) / picture, steps)
  }

  world
}

// Takes the dish out after 1.6 seconds, and lets the view settle on the kitchen.
fn taken_out_raw() -> World {
  var world = full_dish_in_oven(laptop, 96)
  world.command(:take_out)
  wait(edit world, 2)
  world
}

// ## Ways to drag them

fn point_on_dish(world: World, spot: (u8, u8)) -> Vec2 {
  world.order.tray.at + (vec2(F32(spot.0), F32(spot.1)) / 255 - vec2(0.5, 0)) * vec2(26, 24)
}

// Takes the pointer evenly to a place in the room, wherever that's seen as the view moves.
fn track_to(edit world: World, place: Vec2, steps: Int) {
  from = world.camera.to_world(pointer_at(world))
  for step in 1..=steps {
    slide_to(edit world, seen_at(world, from.mix(place, F32(step) / F32(steps))), 0)
    world.step()
  }
}

// A move to a point of the picture. One of no steps is over before the next frame.
data Stroke { to: (u8, u8), steps: StrokeSteps }
type StrokeSteps = Int where 0 <= it <= 40

fn wander(edit world: World, strokes: [Stroke]) {
  for stroke in strokes {
    slide_to(edit world, vec2(F32(stroke.to.0), F32(stroke.to.1)) / 255, stroke.steps)
  }
}

// Drags the dish about, and lets go in the same frame as the pointer reaches a place.
fn wander_and_let_go(edit world: World, strokes: [Stroke], place: Vec2, steps: Int) {
  wander(edit world, strokes)
  slide_to(edit world, seen_at(world, place), steps)
  slide_to(edit world, seen_at(world, place), 0)
  world.release(1)
}

// Lets time pass, and says whether the dish was clear of the door and the table all the while.
fn is_left_alone(edit world: World, seconds: Int) -> Bool {
  for _ in 0..seconds * 60 {
    world.step()
    if world.order.tray.stagger > 0 or world.order.stage == :tasting { return false }
  }

  true
}

// ## A still pointer leaves a resting dish where it is

test "the dish stays put under a still pointer, on the counter and as the camera leaves the oven" {
  var world = World()
  world.command(:fill)
  world.command(:pour)
  wait(edit world, 9)
  press_on(edit world, vec2(50, 53))
  wait(edit world, 3)
  expect world.order.stage == :carrying and (world.order.tray.at - plan.dish_place).length() < 1

  slide_to(edit world, seen_at(world, vec2(126, 53)), 0)
  wait(edit world, 2)
  world.release(1)
  wait(edit world, 12)
  press_on(edit world, vec2(130, 52))
  wait(edit world, 3)
  expect world.order.stage == :carrying and (world.order.tray.at - plan.oven_place).length() < 1
}

test "a dish that's pressed just after pouring stays on the counter, and can be topped up" {
  var world = pressed_after_pouring(each(0, 18, 30, 60))
  expect_to_stay(edit world, plan.dish_place, 3)
  expect world.order.stage == :carrying
  world.release(1)
  expect_to_stay(edit world, plan.dish_place, 1)
  world.command(:pour)
  wait(edit world, 3)
  expect world.order.stage == :filling and world.order.souffle.rows() == 14
}

test "a raw dish that's pressed in the oven stays there, and bakes again when it's let go" {
  var world = poured(14)
  wait(edit world, 2)
  bake_for(edit world, 120)
  press_on(edit world, vec2(122, 58))
  expect_to_stay(edit world, plan.oven_place, 3)
  expect world.order.stage == :carrying
  world.release(1)
  expect_to_stay(edit world, plan.oven_place, 1)
  expect world.order.stage == :baking
}

test "a press that follows the pouring within one frame still picks the dish up" {
  var world = World()
  world.command(:fill)
  press_on(edit world, plan.bowl_place)
  run_until(edit world, now => now.order.souffle.rows() == 12)
  world.release(1)
  press_on(edit world, vec2(46, 58))
  expect_to_stay(edit world, plan.dish_place, 3)
  expect world.order.stage == :carrying and world.order.souffle.rows() == 12
}

test "a press on the dish as it slides to the oven doesn't stop it" {
  var world = full_dish_in_oven(laptop, 0)
  expect_no_jolt(edit world, each(3, 9, 15))
  press_on(edit world, world.order.tray.at + vec2(0, 10))
  expect_no_jolt(edit world, 180)
  expect world.order.stage == :baking and (world.order.tray.at - plan.oven_place).length() < 1
}

test "a still pointer holds a resting dish still, whatever the view and the window do" (
  is_raw: Bool,
  shapes: (u8, u8),
  steps_later: u8,
  spot: (u8, u8),
) {
  set_time_limit(120s)
  var world = resting(Rest.all[each(0..4)], is_raw, aspect_of(shapes.0), steps_later)
  place = world.order.tray.at
  press_on(edit world, point_on_dish(world, spot))
  expect_to_stay(edit world, place, 1)
  world.camera.aspect = aspect_of(shapes.1)
  expect_to_stay(edit world, place, 2)
  expect world.order.stage == :carrying
}

test "a finger that slips by a few pixels moves the dish no further than that" (
  is_raw: Bool,
  shape: u8,
  steps_later: u8,
  slip: (i8, i8),
) {
  set_time_limit(120s)
  var world = resting(Rest.all[each(0..4)], is_raw, aspect_of(shape), steps_later)
  place = world.order.tray.at
  press_on(edit world, place + vec2(0, 10))
  _ = frame(edit world, 5)
  moved = vec2(F32(slip.0), F32(slip.1)) / 128 * 0.4 / world.camera.size()
  slide_to(edit world, pointer_at(world) + moved, 0)
  expect_to_stay(edit world, place, 3)
}

test "a raw dish that's eased out of the kitchen's view stays put as the view comes after it" {
  var world = resting(:on_counter, true, 2.4, 255)
  press_on(edit world, plan.dish_place + vec2(0, 10))
  world.step()
  track_to(edit world, vec2(160, 58), 600)
  track_to(edit world, vec2(164.8, 58), 600)
  wait(edit world, 3)
  expect world.camera.center.x < 79
  track_to(edit world, vec2(165.1, 58), 1)
  expect_to_stay(edit world, vec2(165, 48), 3)
  expect world.camera.center.x > 164
}

// ## Dragging to the oven

test "a dish that's pressed just after pouring can be dragged to where the oven is now seen" {
  var world = pressed_after_pouring(each(0, 18, 30, 60))
  _ = frame(edit world, each(1, 20, 180))
  slide_to(edit world, seen_at(world, vec2(122, 60)), 0)
  _ = frame(edit world, each(1, 60))
  world.release(1)
  wait(edit world, 2)
  expect world.order.stage == :baking and (world.order.tray.at - plan.oven_place).length() < 1
}

test "a drag to the oven bakes the dish, whenever it's begun and however the view has moved" (
  shape: u8,
  steps: (u8, u8, u8),
  spot: (u8, u8),
) {
  set_time_limit(120s)
  var world = resting(:on_counter, true, aspect_of(shape), steps.0)
  press_on(edit world, point_on_dish(world, spot))
  _ = frame(edit world, Int(steps.1) + 1)
  track_to(edit world, vec2(122, 70), Int(steps.2) + 1)
  world.release(1)
  world.step()
  expect world.order.stage == :baking
}

test "letting go over the oven puts the dish in, even in the frame that the pointer gets there" (
  shape: u8,
  spot: (u8, u8),
  steps: StrokeSteps,
) {
  set_time_limit(120s)
  var world = resting(:on_counter, true, aspect_of(shape), 255)
  press_on(edit world, point_on_dish(world, spot))
  wander_and_let_go(edit world, [], vec2(122, 70), steps)
  wait(edit world, 1)
  expect world.order.stage == :baking
}

// ## Putting a raw dish down

test "a drag from the oven puts a raw dish back on the counter, whenever it's begun" (
  shape: u8,
  steps: (u8, u8, u8),
) {
  set_time_limit(120s)
  var world = resting(:in_oven, true, aspect_of(shape), steps.0 / 8)
  press_on(edit world, plan.oven_place + vec2(0, 10))
  _ = frame(edit world, Int(steps.1) + 1)
  track_to(edit world, plan.dish_place + vec2(0, 10), Int(steps.2) + 1)
  wait(edit world, 2)
  world.release(1)
  world.step()
  expect world.order.stage == :filling
}

test "a raw dish that's let go as the pointer reaches the counter is put down" {
  set_time_limit(120s)
  var world = taken_out_raw()
  press_on(edit world, plan.oven_place + vec2(0, 10))
  slide_to(edit world, seen_at(world, plan.dish_place + vec2(0, 10)), each(15, 30, 60, 120))
  world.release(1)
  expect_on_counter(edit world, 14)
}

// The pointer is let go anywhere on the dish as it would stand, or above that.
test "however a raw dish has been dragged, letting go over its place puts it down there" (
  shape: u8,
  steps_later: u8,
  spots: [(u8, u8); 2],
  strokes: [Stroke; 2],
  steps: StrokeSteps,
) {
  set_time_limit(120s)
  var world = resting(Rest.all[each(0..4)], true, aspect_of(shape), steps_later / 8)
  press_on(edit world, point_on_dish(world, spots[0]))
  spot = (vec2(F32(spots[1].0), F32(spots[1].1)) / 255 - vec2(0.5, 0)) * vec2(36, 50)
  wander_and_let_go(edit world, strokes, plan.dish_place + spot, steps)
  expect_on_counter(edit world, 5)
}

test "a baked dish that's let go over the counter is still being carried" {
  var world = full_dish_in_oven(laptop, 29 * 60)
  world.command(:take_out)
  wait(edit world, 2)
  press_on(edit world, plan.oven_place + vec2(0, 10))
  slide_to(edit world, seen_at(world, plan.dish_place + vec2(0, 10)), 30)
  run_until(edit world, now => now.order.tray.at.x < 47)
  slide_to(edit world, seen_at(world, plan.dish_place + vec2(0, 10)), 1)
  world.release(1)
  wait(edit world, 3)
  expect world.order.stage == :carrying
}

test "Put it down lets go for a pointer that's still holding the dish, which then pours nothing" {
  var world = resting(:on_counter, true, 1.6, 255)
  press_on(edit world, plan.dish_place + vec2(0, 10))
  wait(edit world, 1)
  expect world.order.stage == :carrying
  world.command(:put_down)
  expect_on_counter(edit world, 5)
}

// ## Leading a dish that the view follows

// The speeds are in cell widths a second, and the pointer's lead is a share of the picture's width.
test "a pointer that's held ahead carries the dish down the room, faster the further ahead" {
  (lead, speed) = each((F32(0.05), F32(19.8)), (F32(0.15), F32(59.5)))
  var world = resting(:taken_out, false, 1.6, 0)
  wait(edit world, 4)
  press_on(edit world, plan.oven_place + vec2(0, 10))
  world.step()
  slide_to(edit world, pointer_at(world) + vec2(lead, 0), 0)
  run_until(edit world, now => now.order.tray.at.x > 390)
  expect world.order.tray.velocity.x.is_near(speed, 0.5)
}

test "a dish that's grabbed from the oven stops when the pointer comes straight back" {
  set_time_limit(120s)
  (picture, pixels, steps) =
    each((laptop, F32(300), 18), (laptop, F32(100), 30), (phone, F32(120), 18))
  var world = grabbed_and_brought_back(picture, pixels, steps)
  _ = frame(edit world, 4 * 60)  // So sudden a turn is a jolt.
  place = world.order.tray.at
  expect world.order.tray.is_resting() and place.x >= plan.oven_place.x
  expect_to_stay(edit world, place, 5)
}

test "a dish that's been stopped goes whichever way the pointer is then dragged" {
  set_time_limit(120s)
  var world = grabbed_and_brought_back(laptop, 300, 18)
  wait(edit world, each(0, 4))
  from = world.order.tray.at.x
  pixels = each(F32(150), 60, -60, -150)
  slide_to(edit world, pointer_at(world) + vec2(pixels, 0) / laptop, 18)
  wait(edit world, 1)
  expect (world.order.tray.at.x - from) * pixels.sign() > 10
}

// Nobody comes back to the very same pixel, so the pointer misses by up to 1.5% of the picture.
test "however a grabbed dish is dragged about, it stops when the pointer is back where it pressed" (
  is_raw: Bool,
  shape: u8,
  steps_later: u8,
  spot: (u8, u8),
  strokes: [Stroke; 3],
  steps_back: StrokeSteps,
  miss: i8,
) {
  set_time_limit(120s)
  var world = resting(Rest.all[each(1..4)], is_raw, aspect_of(shape), steps_later)
  press_on(edit world, point_on_dish(world, spot))
  pressed = pointer_at(world)
  wander(edit world, strokes)
  slide_to(edit world, pressed + vec2(F32(miss) / 128 * 0.015 / aspect_of(shape), 0), steps_back)
  from = world.order.tray.at.x
  if not is_left_alone(edit world, 4) { return }
  place = world.order.tray.at
  expect world.order.tray.is_resting() and world.order.stage == :carrying

  // In the kitchen, a raw dish comes to rest under the pointer, however far that is.
  expect is_raw or (place.x - from).abs() < 30
  if is_left_alone(edit world, 5) { expect (world.order.tray.at - place).length() < 1 }
}

test "a baked dish never walks away from the side that the pointer has been dragged to" (
  shape: u8,
  steps_later: u8,
  spot: (u8, u8),
  strokes: [Stroke; 3],
  is_on_dish: Bool,
) {
  set_time_limit(120s)
  var world = resting(:taken_out, false, aspect_of(shape), steps_later)

  // A press on the dish is measured from where it began, and any other from the dish.
  press_on(edit world, if is_on_dish { point_on_dish(world, spot) } else { vec2(150, 60) })
  start = if is_on_dish { pointer_at(world).x } else { 0.5 }
  wander(edit world, strokes)
  lead = (pointer_at(world).x - start) * aspect_of(shape)
  if lead.abs() <= 0.02 {
    if is_left_alone(edit world, 4) { expect world.order.tray.is_resting() }
  } else if is_left_alone(edit world, 2) {
    // A dish that has reached the counter's end overshoots it a little, and comes back.
    dish = world.order.tray
    expect dish.velocity.x * lead.sign() > -1 or dish.at.x < plan.dish_place.x + 1
  }
}

test "a raw dish that's flung just past the kitchen's view stops there when the pointer comes back" {
  var world = resting(:in_oven, true, 2.49, 0)
  press_on(edit world, point_on_dish(world, (0, 0)))
  pressed = pointer_at(world)
  wander(edit world, [Stroke { to: (207, 0), steps: 3 }, Stroke { to: (248, 0), steps: 40 }])
  slide_to(edit world, pressed, 0)
  from = world.order.tray.at.x
  wait(edit world, 4)
  expect from > 165 and (world.order.tray.at.x - from).abs() < 1
}

// ## The arrow keys

test "the arrow keys never run, in either direction or on a slant" {
  var world = resting(:taken_out, false, 1.6, 0)
  for right in [-1, 1] {
    world.steer(Arrows { right, up: each(-1..=1) })
    for _ in 0..55 {
      world.step()
      expect not world.order.tray.is_running()
    }

    expect world.order.tray.velocity.x * F32(right) > 20
  }
}
