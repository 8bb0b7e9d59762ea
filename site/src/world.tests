import ./bowl { Bowl }
import ./helpers { Recipe, recipe_for }

fn run_until(edit world: World, is_done: fn(World) -> Bool) {
  for _ in 0..600 * 60 {
    if is_done(world) { return }
    world.step()
  }

  panic("it didn't happen in ten minutes")
}

test "an evening adds up its five guests' stars, and then starts afresh" {
  set_time_limit(120s)
  var world = World()
  world.toggle_chef()
  run_until(edit world, now => now.stars_from(:critic) is not none)
  expect world.stars_tonight() == 45
  world.next_guest()
  expect world.order.guest == :odile and world.stars_tonight() == 0
}

test "trying again gives the stars back, and nobody is skipped unfed" {
  set_time_limit(60s)
  var world = World()
  world.toggle_chef()
  run_until(edit world, now => now.stars_tonight() > 0)
  world.start_again()
  world.next_guest()
  expect world.order.guest == :odile and world.stars_tonight() == 0
}

test "the bell rings once as it finishes baking, and the verdict is heard last" {
  set_time_limit(60s)
  var world = World(), heard = List<Cue>()
  world.toggle_chef()
  while world.stars_tonight() == 0 {
    world.step()
    heard += world.take_cues()
  }

  expect heard.count(cue => cue == :bell) == 1 and heard.has(:plop) and heard.has(:pop)
  expect heard.last() == some(Cue.applause(9))
}

// What the page plays after a frame of this many steps.
fn frame(edit world: World, steps: Int) -> List<Cue> {
  for _ in 0..steps { world.step() }
  world.take_cues()
}

test "the bell rings for every guest on a machine that draws four frames a second" {
  set_time_limit(120s)
  var world = World(), heard = List<Cue>()
  world.toggle_chef()
  while world.stars_from(:critic) is none { heard += frame(edit world, 15) }
  expect heard.count(cue => cue == :bell) == 5
}

fn wait(edit world: World, seconds: Int) {
  for _ in 0..seconds * 60 { world.step() }
}

fn seen_at(world: World, place: Vec2) -> Vec2 {
  (place - world.camera.center) / world.camera.size() * vec2(1, -1) + 0.5
}

pub fn press_on(edit world: World, place: Vec2) {
  world.press(Pointer { id: 1, at: seen_at(world, place) })
}

test "the dish stays put under a still pointer, on the counter and as the camera leaves the oven" {
  var world = World()
  world.command(:fill)
  world.command(:pour)
  wait(edit world, 9)
  press_on(edit world, vec2(50, 53))
  wait(edit world, 3)
  expect world.order.stage == :carrying and (world.order.tray.at - plan.dish_place).length() < 1

  slide_to(edit world, seen_at(world, vec2(126, 53)), 0)
  wait(edit world, 2)
  world.release(1)
  wait(edit world, 12)
  press_on(edit world, vec2(130, 52))
  wait(edit world, 3)
  expect world.order.stage == :carrying and (world.order.tray.at - plan.oven_place).length() < 1
}

type Move =
  | press(x: u8, y: u8)
  | release
  | fill
  | pour
  | tip_back
  | bake
  | take_out
  | put_down
  | watch

fn make(edit world: World, move: Move) {
  match move {
    :press(x, y) => world.press(Pointer { id: 1, at: vec2(F32(x), F32(y)) / 128 - 0.5 })
    :release => world.release(1)
    :fill => world.command(:fill)
    :pour => world.command(:pour)
    :tip_back => world.command(:tip_back)
    :bake => world.command(:bake)
    :take_out => world.command(:take_out)
    :put_down => world.command(:put_down)
    :watch => world.toggle_chef()
  }
}

test "whatever the player does, the dish stays in the restaurant" (moves: [Move; 10]) {
  set_time_limit(120s)
  var world = poured(5, keeps_pouring: true)
  for move in moves {
    make(edit world, move)
    for _ in 0..40 { world.step() }
    at = world.order.tray.at
    expect 20 < at.x < plan.far_wall and 20 < at.y < 92
  }
}

test "whatever the player has done, the chef can finish the order" (moves: [Move; 6]) {
  set_time_limit(300s)
  var world = poured(5, keeps_pouring: true)
  world.command(:bake)
  for move in moves {
    make(edit world, move)
    wait(edit world, 1)
  }

  if not world.is_demo { world.toggle_chef() }
  run_until(edit world, now => now.order.verdict is not none)
}

// The proofs say nothing of a step that panics, so this plays on with a hot dish too.
test "whatever the player does to a half-baked dish, its set cells stay set" (moves: [Move; 10]) {
  set_time_limit(120s)
  var world = poured(5, keeps_pouring: true)
  world.command(:bake)
  run_until(edit world, now => now.order.souffle.cells.any(c => c.is_set))
  for move in moves {
    before = world.order.souffle.cells
    make(edit world, move)
    wait(edit world, 1)
    for index, was in before {
      now = world.order.souffle.cells[index]
      expect (now.is_set or not was.is_set) and 0 <= now.ticks_hot - was.ticks_hot <= 20
    }
  }
}

type FrameSteps = Int where 1 <= it <= 15

test "the same sounds are heard however the steps fall into frames" (frames: [FrameSteps; 12]) {
  set_time_limit(120s)
  var slow = poured(5, keeps_pouring: true)

  // Running with the dish makes a thud at every stride.
  bake_for(edit slow, 120)
  slow.command(:take_out)
  slow.press(Pointer { id: 1, at: vec2(2, 0.5) })
  _ = slow.take_cues()
  var fast = copy slow
  for steps in frames {
    var heard = List<Cue>()
    for _ in 0..steps { heard += frame(edit fast, 1) }
    expect frame(edit slow, steps) == heard
  }
}

fn fold(edit world: World, times: Int) {
  for _ in 0..times {
    world.command(:fold)
    wait(edit world, 1)
  }
}

// Switches Pour off again, unless it's to be left on.
fn pour_rows(edit world: World, rows: Int, keeps_pouring: Bool = false) {
  world.command(:fill)
  world.command(:pour)
  run_until(edit world, now => now.order.souffle.rows() == rows)
  if not keeps_pouring { world.command(:pour) }
}

// A first visit's dish, on the counter just as its last row lands. Five rows are enough to bake.
fn poured(rows: Int, folds: Int = 0, aspect: F32 = 1.6, keeps_pouring: Bool = false) -> World {
  var world = World()
  world.camera.aspect = aspect
  fold(edit world, folds)
  pour_rows(edit world, rows, keeps_pouring: keeps_pouring)
  world
}

fn bake_for(edit world: World, steps: Int) {
  world.command(:bake)
  _ = frame(edit world, steps)
}

// Lets time pass, and expects the dish to stay within a cell's width of a place, with no jolt.
fn expect_to_stay(edit world: World, place: Vec2, seconds: Int) {
  for _ in 0..seconds * 60 {
    expect_no_jolt(edit world, 1)
    expect (world.order.tray.at - place).length() < 1
  }
}

// The view is on its way from the bowl to the whole kitchen.
fn pressed_after_pouring(steps_later: Int) -> World {
  var world = poured(12)
  _ = frame(edit world, steps_later)
  press_on(edit world, vec2(46, 58))
  world
}

test "a dish that's pressed just after pouring stays on the counter, and can be topped up" {
  var world = pressed_after_pouring(each(0, 18, 30, 60))
  expect_to_stay(edit world, plan.dish_place, 3)
  expect world.order.stage == :carrying
  world.release(1)
  expect_to_stay(edit world, plan.dish_place, 1)
  world.command(:pour)
  wait(edit world, 3)
  expect world.order.stage == :filling and world.order.souffle.rows() == 14
}

test "a dish that's pressed just after pouring can be dragged to where the oven is now seen" {
  var world = pressed_after_pouring(each(0, 18, 30, 60))
  _ = frame(edit world, each(1, 20, 180))
  slide_to(edit world, seen_at(world, vec2(122, 60)), 0)
  _ = frame(edit world, each(1, 60))
  world.release(1)
  wait(edit world, 2)
  expect world.order.stage == :baking and (world.order.tray.at - plan.oven_place).length() < 1
}

test "a raw dish that's pressed in the oven stays there, and bakes again when it's let go" {
  var world = poured(14)
  wait(edit world, 2)
  bake_for(edit world, 120)
  press_on(edit world, vec2(122, 58))
  expect_to_stay(edit world, plan.oven_place, 3)
  expect world.order.stage == :carrying
  world.release(1)
  expect_to_stay(edit world, plan.oven_place, 1)
  expect world.order.stage == :baking
}

test "a press that follows the pouring within one frame still picks the dish up" {
  var world = World()
  world.command(:fill)
  press_on(edit world, plan.bowl_place)
  run_until(edit world, now => now.order.souffle.rows() == 12)
  world.release(1)
  press_on(edit world, vec2(46, 58))
  expect_to_stay(edit world, plan.dish_place, 3)
  expect world.order.stage == :carrying and world.order.souffle.rows() == 12
}

// The places where a dish can be at rest, each soon after something has set the view moving.
type Rest = on_counter | in_oven | taken_out | after_walking

fn resting(rest: Rest, is_raw: Bool, aspect: F32, steps_later: u8) -> World {
  var world = poured(5, aspect: aspect)
  if rest != :on_counter {
    bake_for(edit world, if is_raw { 90 } else { 360 })
  }

  if rest is :taken_out | :after_walking { world.command(:take_out) }
  if rest == :after_walking {
    world.steer(Arrows { right: -1 })
    _ = frame(edit world, 30)
    world.steer(Arrows {})
    _ = frame(edit world, 50)
  }

  _ = frame(edit world, Int(steps_later) / 2)
  world
}

// This runs from a tall phone to a very wide window.
fn aspect_of(shape: u8) -> F32 { 0.6 + F32(shape) / 100 }

fn point_on_dish(world: World, spot: (u8, u8)) -> Vec2 {
  world.order.tray.at + (vec2(F32(spot.0), F32(spot.1)) / 255 - vec2(0.5, 0)) * vec2(26, 24)
}

test "a still pointer holds a resting dish still, whatever the view and the window do" (
  is_raw: Bool,
  shapes: (u8, u8),
  steps_later: u8,
  spot: (u8, u8),
) {
  set_time_limit(120s)
  var world = resting(Rest.all[each(0..4)], is_raw, aspect_of(shapes.0), steps_later)
  place = world.order.tray.at
  press_on(edit world, point_on_dish(world, spot))
  expect_to_stay(edit world, place, 1)
  world.camera.aspect = aspect_of(shapes.1)
  expect_to_stay(edit world, place, 2)
  expect world.order.stage == :carrying
}

test "a finger that slips by a few pixels moves the dish no further than that" (
  is_raw: Bool,
  shape: u8,
  steps_later: u8,
  slip: (i8, i8),
) {
  set_time_limit(120s)
  var world = resting(Rest.all[each(0..4)], is_raw, aspect_of(shape), steps_later)
  place = world.order.tray.at
  press_on(edit world, place + vec2(0, 10))
  _ = frame(edit world, 5)
  moved = vec2(F32(slip.0), F32(slip.1)) / 128 * 0.4 / world.camera.size()
  slide_to(edit world, pointer_at(world) + moved, 0)
  expect_to_stay(edit world, place, 3)
}

// Takes the pointer evenly to a place in the room, wherever that's seen as the view moves.
fn track_to(edit world: World, place: Vec2, steps: Int) {
  from = world.camera.to_world(pointer_at(world))
  for step in 1..=steps {
    slide_to(edit world, seen_at(world, from.mix(place, F32(step) / F32(steps))), 0)
    world.step()
  }
}

test "a drag to the oven bakes the dish, whenever it's begun and however the view has moved" (
  shape: u8,
  steps: (u8, u8, u8),
  spot: (u8, u8),
) {
  set_time_limit(120s)
  var world = resting(:on_counter, true, aspect_of(shape), steps.0)
  press_on(edit world, point_on_dish(world, spot))
  _ = frame(edit world, Int(steps.1) + 1)
  track_to(edit world, vec2(122, 70), Int(steps.2) + 1)
  world.release(1)
  world.step()
  expect world.order.stage == :baking
}

test "a drag from the oven puts a raw dish back on the counter, whenever it's begun" (
  shape: u8,
  steps: (u8, u8, u8),
) {
  set_time_limit(120s)
  var world = resting(:in_oven, true, aspect_of(shape), steps.0 / 8)
  press_on(edit world, plan.oven_place + vec2(0, 10))
  _ = frame(edit world, Int(steps.1) + 1)
  track_to(edit world, plan.dish_place + vec2(0, 10), Int(steps.2) + 1)
  wait(edit world, 2)
  world.release(1)
  world.step()
  expect world.order.stage == :filling
}

// The speeds are in cell widths a second, and the pointer's lead is a share of the picture's width.
test "a pointer that's held ahead carries the dish down the room, faster the further ahead" {
  (lead, speed) = each((F32(0.05), F32(19.8)), (F32(0.15), F32(59.5)))
  var world = resting(:taken_out, false, 1.6, 0)
  wait(edit world, 4)
  press_on(edit world, plan.oven_place + vec2(0, 10))
  world.step()
  slide_to(edit world, pointer_at(world) + vec2(lead, 0), 0)
  run_until(edit world, now => now.order.tray.at.x > 390)
  expect world.order.tray.velocity.x.is_near(speed, 0.5)
}

test "a raw dish that's eased out of the kitchen's view stays put as the view comes after it" {
  var world = resting(:on_counter, true, 2.4, 255)
  press_on(edit world, plan.dish_place + vec2(0, 10))
  world.step()
  track_to(edit world, vec2(160, 58), 600)
  track_to(edit world, vec2(164.8, 58), 600)
  wait(edit world, 3)
  expect world.camera.center.x < 79
  track_to(edit world, vec2(165.1, 58), 1)
  expect_to_stay(edit world, vec2(165, 48), 3)
  expect world.camera.center.x > 164
}

fn expect_no_jolt(edit world: World, steps: Int) {
  expect not frame(edit world, steps).any(cue => cue is :thud(_))
}

test "Take it out does nothing just after Into the oven, and works two seconds after" {
  var world = full_dish_in_oven(laptop, 0)
  steps_later = each(3, 9, 15)
  expect_no_jolt(edit world, steps_later)
  world.command(:take_out)
  expect_no_jolt(edit world, 120 - steps_later)
  expect world.order.stage == :baking and world.order.souffle.cells[0].temperature > 30_000

  world.command(:take_out)
  expect_to_stay(edit world, plan.oven_place, 2)
  expect world.order.stage == :carrying
}

test "a press on the dish as it slides to the oven doesn't stop it" {
  var world = full_dish_in_oven(laptop, 0)
  expect_no_jolt(edit world, each(3, 9, 15))
  press_on(edit world, world.order.tray.at + vec2(0, 10))
  expect_no_jolt(edit world, 180)
  expect world.order.stage == :baking and (world.order.tray.at - plan.oven_place).length() < 1
}

test "keeping the batter goes on from the same moment, and throwing it away keeps the guest" {
  set_time_limit(60s)
  var world = World()
  world.toggle_chef()
  run_until(edit world, now => now.order.guest == :colonel and now.order.stage == :baking)
  wait(edit world, 10)
  var unasked = copy world
  world.ask_for_fresh_batter()
  world.steer(Arrows { right: 1 })
  wait(edit world, 60)
  world.answer(:keep)
  expect world == unasked
  expect frame(edit world, 60) == frame(edit unasked, 60) and world == unasked and world.is_demo

  throw_away(edit world)
  expect world.order.guest == :colonel and world.stars_tonight() == 9
  expect world.order.stage == :folding and world.order.souffle.cells.is_empty()

  wait(edit world, 2)
  expect world.order.bowl != Bowl()
  world.ask_for_fresh_batter()
  expect world.pause is none and world.order.bowl == Bowl()
}

test "the arrow keys never run, in either direction or on a slant" {
  var world = resting(:taken_out, false, 1.6, 0)
  for right in [-1, 1] {
    world.steer(Arrows { right, up: each(-1..=1) })
    for _ in 0..55 {
      world.step()
      expect not world.order.tray.is_running()
    }

    expect world.order.tray.velocity.x * F32(right) > 20
  }
}

// Cooks from a fresh bowl, and stops as the dish reaches the table.
fn deliver(edit world: World, recipe: Recipe) {
  fold(edit world, recipe.folds)
  world.command(:fill)
  world.command(:pour)
  wait(edit world, recipe.pour)
  world.command(:bake)
  world.command(:heat(recipe.oven))
  wait(edit world, recipe.bake)
  world.command(:take_out)
  wait(edit world, recipe.pause)
  world.steer(Arrows { right: 1 })
  run_until(edit world, now => now.order.stage == :tasting)
  world.steer(Arrows {})
}

fn deliver_for(edit world: World, stars: Int) {
  deliver(edit world, recipe_for(world.order.guest, stars) else panic("no recipe"))
}

fn hear_verdict(edit world: World) -> Int {
  run_until(edit world, now => now.order.spoken_verdict() is not none)
  world.stars_from(world.order.guest) else panic("it was spoken")
}

// Serves each of the next guests, and moves on from all but the Critic.
fn earn(edit world: World, each_guest: [Int]) {
  for stars in each_guest {
    deliver_for(edit world, stars)
    expect hear_verdict(edit world) == stars
    if not world.order.guest.is_last() { world.next_guest() }
  }
}

test "an evening is entered each time that its fifth verdict is spoken, and a best never falls" {
  set_time_limit(120s)
  var world = World()
  earn(edit world, [6, 6, 6, 6])
  deliver_for(edit world, 5)
  run_until(edit world, now => now.order.verdict is not none)
  expect world.book == Book()
  expect hear_verdict(edit world) == 5
  expect world.book.best(:wednesday) == 29 and not world.book.is_open(:thursday)

  world.start_again()
  earn(edit world, [6])
  expect world.book.best(:wednesday) == 30
  expect world.book.is_open(:thursday) and not world.book.is_open(:friday)

  world.start_again()
  earn(edit world, [2])
  expect world.stars_tonight() == 26 and world.book.best(:wednesday) == 30
}

test "the chef's dishes count in the tally, but not in the book" {
  set_time_limit(120s)
  var world = World()
  world.toggle_chef()
  expect hear_verdict(edit world) == 9 and world.is_chefs_dish
  world.toggle_chef()
  world.next_guest()
  earn(edit world, [7])

  world.toggle_chef()
  wait(edit world, 1)
  deliver(edit world, Recipe { folds: 8, pour: 6, oven: 195, bake: 28, pause: 0 })
  expect hear_verdict(edit world) == 8 and world.is_chefs_dish
  world.next_guest()
  earn(edit world, [7])

  deliver_for(edit world, 6)
  world.toggle_chef()
  wait(edit world, 3)
  world.toggle_chef()
  expect hear_verdict(edit world) == 6 and not world.is_chefs_dish
  expect world.stars_tonight() == 37 and world.book.best(:wednesday) == 20

  world.toggle_chef()
  run_until(edit world, now => now.order.guest == :odile)
  run_until(edit world, now => now.stars_from(:critic) is not none)
  expect world.stars_tonight() == 45 and world.evening.night == :wednesday
  expect world.book.best(:wednesday) == 20 and not world.book.is_open(:thursday)
}

test "a dish is the chef's after a moment at any stage, and a fresh bowl is only if he stays" {
  stage = each(order.Stage.folding, :filling, :baking, :carrying)
  var world = World()
  if stage != :folding { pour_rows(edit world, 5) }
  if stage is :baking | :carrying { world.command(:bake) }
  wait(edit world, 2)
  if stage == :carrying { world.command(:take_out) }
  expect world.order.stage == stage and not world.is_chefs_dish

  world.toggle_chef()
  stays = each(false, true)
  if not stays { world.toggle_chef() }
  expect world.is_chefs_dish
  throw_away(edit world)
  expect world.is_chefs_dish == stays
}

fn choose_from_book(edit world: World, night: Night) {
  world.open_book()
  world.choose(night)
}

test "a shut evening can't be chosen, and an open one only asks if there's something to lose" {
  set_time_limit(120s)
  var world = World()
  choose_from_book(edit world, :thursday)
  expect world.evening.night == :wednesday and world.pause == some(Pause.book)

  world.close_book()
  fold(edit world, 1)
  choose_from_book(edit world, :wednesday)
  expect world.pause is none and world.order.bowl == Bowl()

  pour_rows(edit world, 1)
  choose_from_book(edit world, :wednesday)
  expect world.pause == some(Pause.leaving(:wednesday))
  world.answer(:throw_away)

  earn(edit world, [6])
  choose_from_book(edit world, :wednesday)
  expect world.pause == some(Pause.leaving(:wednesday)) and world.stars_tonight() == 6
  world.answer(:keep)
  world.close_book()

  earn(edit world, [6, 6, 6, 6])
  var retrying = copy world
  retrying.start_again()
  choose_from_book(edit retrying, :thursday)
  expect retrying.pause == some(Pause.leaving(:thursday))

  choose_from_book(edit world, :thursday)
  expect world.pause is none and world.evening.night == :thursday and world.stars_tonight() == 0
}

test "nothing moves while the book is open, and the arrow keys don't stop the chef" {
  set_time_limit(60s)
  var world = World()
  world.toggle_chef()
  wait(edit world, 25)
  unread = copy world
  world.open_book()
  world.steer(Arrows { up: 1 })
  wait(edit world, 60)
  world.choose(:wednesday)
  wait(edit world, 60)
  world.answer(:keep)
  world.close_book()
  expect world == unread and world.order.stage == :baking
}

// Begins on this evening, which is the furthest that's open.
fn world_on(night: Night) -> World {
  var book = Book()
  for before in Night.all[..Int(night)] { book.enter(before, 30) }
  World(book: book)
}

fn throw_away(edit world: World) {
  world.ask_for_fresh_batter()
  world.answer(:throw_away)
}

test "on Wednesday, ten retries in a row all work" {
  set_time_limit(120s)
  var world = World()
  for _ in 0..10 {
    deliver(edit world, Recipe { folds: 0, pour: 3, oven: 185, bake: 2, pause: 0 })
    _ = hear_verdict(edit world)
    world.start_again()
    expect world.order.stage == :folding and world.evening.spares is none
  }
}

test "tipping back is free, but throwing that batter away still asks and takes a spare" {
  var world = world_on(:thursday)
  world.command(:fill)
  world.command(:tip_back)
  world.ask_for_fresh_batter()
  expect world.pause is none and world.evening.spares == 2

  for spares in [2, 1, 0] {
    pour_rows(edit world, 2)
    world.command(:tip_back)
    expect world.pause is none and world.evening.spares == spares

    // Tipping back an empty dish doesn't make the batch new.
    world.command(:fill)
    world.command(:tip_back)
    world.ask_for_fresh_batter()
    expect world.pause == some(Pause.fresh_batter)
    world.answer(:throw_away)
    expect world.evening.spares == max(spares - 1, 0) and world.order.has_poured() == (spares == 0)
  }
}

test "on Wednesday, Fresh batter acts at once on batter that's been tipped back" {
  var world = poured(2, folds: 1)
  world.command(:tip_back)
  world.ask_for_fresh_batter()
  expect world.pause is none and world.order.bowl == Bowl()
}

test "a finger that's still holding the bowl as it's tipped back neither stirs nor pours" {
  var world = World()
  world.command(:fill)
  press_on(edit world, vec2(0, 55))
  wait(edit world, 2)
  expect world.order.souffle.rows() > 0
  world.command(:tip_back)
  world.drag(Pointer { id: 1, at: vec2(0.6, 0.8) })
  wait(edit world, 2)
  expect world.order.bowl == Bowl()
  world.command(:fill)
  wait(edit world, 5)
  expect world.order.souffle.rows() == 0

  world.release(1)
  press_on(edit world, vec2(0, 55))
  wait(edit world, 2)
  expect world.order.souffle.rows() > 0
}

test "whatever the player has done, all that's on the counter can be tipped back" (
  moves: [Move; 10],
) {
  set_time_limit(120s)
  var world = poured(5, keeps_pouring: true)
  for move in moves {
    make(edit world, move)
    _ = frame(edit world, 40)
    var tipped = copy world
    tipped.command(:tip_back)
    if world.order.stage != :filling {
      var taken_over = copy world
      if world.is_demo { taken_over.toggle_chef() }
      expect tipped == taken_over
      continue
    }

    wait(edit tipped, 1)
    expect tipped.order.stage == :folding and tipped.order.souffle.in_bowl == 24 * 14
    expect tipped.order.bowl.air == world.order.bowl.air
    expect tipped.order.bowl.whites == world.order.bowl.whites
  }
}

type Waste = fresh_batter | tip_back | throw_away | try_again | serve

type Wastes = List<Waste> where it.size <= 8

// The test keeps its own count of the batches, and then has the chef finish the evening.
test "however batter is wasted, seven batches at most are poured, and all five guests are served" (
  wastes: Wastes,
) {
  set_time_limit(300s)
  var world = world_on(:thursday), spares = 2, batches = 0, is_poured = false
  for waste in wastes {
    if world.order.guest.is_last() { break }
    if waste != :fresh_batter and world.order.souffle.cells.is_empty() {
      if not is_poured { batches += 1 }
      is_poured = true
      pour_rows(edit world, 1)
    }

    if waste is :try_again | :serve and world.order.stage != :tasting {
      world.toggle_chef()
      _ = hear_verdict(edit world)
      world.toggle_chef()
    }

    if waste == :tip_back { world.command(:tip_back) }
    was_empty = world.order.souffle.cells.is_empty()
    match waste {
      :fresh_batter | :tip_back | :throw_away => throw_away(edit world)
      :try_again => world.start_again()
      :serve => world.next_guest()
    }

    is_retry = is_poured and waste != :serve
    is_poured = is_retry and spares == 0
    expect world.order.has_poured() == is_poured
    expect world.order.souffle.cells.is_empty() == (not is_poured or was_empty)
    if is_retry and spares > 0 { spares -= 1 }
    expect world.evening.spares == spares
  }

  waiting = 5 - Int(world.order.guest) - (if is_poured { 1 } else { 0 })
  world.toggle_chef()
  run_until(edit world, now => now.own_total() is not none)
  expect batches + waiting == 7 - spares
}

test "only Friday and Saturday have trolleys" {
  set_time_limit(60s)
  night = Night.all[each(0..4)]
  var world = world_on(night)
  dash = Recipe { folds: 0, pour: 3, oven: 185, bake: 5, pause: 0 }
  deliver(edit world, dash)
  _ = hear_verdict(edit world)
  world.next_guest()

  pour_rows(edit world, 5)
  bake_for(edit world, 5 * 60)
  world.command(:take_out)
  world.steer(Arrows { right: 1 })
  has_rung = frame(edit world, 15 * 60).has(:trolley_bell)
  is_held_up = world.order.stage == :carrying
  expect [has_rung, is_held_up] == [night is :friday | :saturday; 2]
}

// Leaves the chef alone until the fifth verdict, and expects all the stars and no jolt.
fn expect_a_perfect_evening(edit world: World) {
  while world.own_total() is none { expect_no_jolt(edit world, 60) }
  expect world.stars_tonight() == 45
}

test "left alone, the chef earns 45 with no knock on each evening, and then repeats it" {
  set_time_limit(120s)
  night = Night.all[each(0..4)]
  var world = world_on(night)
  world.toggle_chef()
  for _ in 0..2 {
    expect_a_perfect_evening(edit world)
    run_until(edit world, now => now.order.guest == :odile)
    expect world.evening.night == night and world.evening.spares == night.spares
  }

  expect world.book.best(night) == 0
}

test "twenty Saturdays each have five different pairs, which a retry keeps and the chef can cook" {
  set_time_limit(300s)
  var world = world_on(:saturday)
  var seen = Set<(guests.Crust, guests.Middle)>()
  var menus = Set<List<guests.Wish>>()
  for count in 0..20 {
    if count % 4 == 0 {
      world = World(book: world.book, luck: 1000 * count)
    } else {
      choose_from_book(edit world, :saturday)
    }

    wishes = copy world.evening.wishes
    pairs = wishes.map(wish => (wish.crust, wish.middle))
    expect Set.of(pairs).size == 5
    for pair in pairs { _ = seen.add(pair) }
    _ = menus.add(wishes)

    pour_rows(edit world, 1)
    throw_away(edit world)
    world.toggle_chef()
    _ = hear_verdict(edit world)
    world.start_again()
    expect world.evening.spares == 0 and world.order.wish == wishes[0]
    expect_a_perfect_evening(edit world)
    expect world.evening.wishes == wishes
  }

  expect seen.size == 9 and menus.size == 20
}

// ## Grabbing the dish from the oven

// The picture's size in pixels, in windows of 1280 by 720 and 390 by 780.
const laptop = vec2(1280, 553)

const phone = vec2(390, 472)

fn full_dish_in_oven(picture: Vec2, steps: Int) -> World {
  var world = poured(14, folds: 8, aspect: picture.x / picture.y)
  wait(edit world, 2)
  bake_for(edit world, steps)
  world
}

// Bakes for 29 seconds, presses on the dish, and at once drags it to the right and back.
fn grabbed_and_brought_back(picture: Vec2, pixels: F32, steps: Int) -> World {
  var world = full_dish_in_oven(picture, 29 * 60)
  press_on(edit world, plan.oven_place + vec2(0, 10))
  for way in [pixels, -pixels] {
    slide_to(edit world, pointer_at(world) + vec2(way, 0) / picture, steps)
  }

  world
}

test "a dish that's grabbed from the oven stops when the pointer comes straight back" {
  set_time_limit(120s)
  (picture, pixels, steps) =
    each((laptop, F32(300), 18), (laptop, F32(100), 30), (phone, F32(120), 18))
  var world = grabbed_and_brought_back(picture, pixels, steps)
  _ = frame(edit world, 4 * 60)  // So sudden a turn is a jolt.
  place = world.order.tray.at
  expect world.order.tray.is_resting() and place.x >= plan.oven_place.x
  expect_to_stay(edit world, place, 5)
}

test "a dish that's been stopped goes whichever way the pointer is then dragged" {
  set_time_limit(120s)
  var world = grabbed_and_brought_back(laptop, 300, 18)
  wait(edit world, each(0, 4))
  from = world.order.tray.at.x
  pixels = each(F32(150), 60, -60, -150)
  slide_to(edit world, pointer_at(world) + vec2(pixels, 0) / laptop, 18)
  wait(edit world, 1)
  expect (world.order.tray.at.x - from) * pixels.sign() > 10
}

// A move to a point of the picture. One of no steps is over before the next frame.
data Stroke { to: (u8, u8), steps: StrokeSteps }

type StrokeSteps = Int where 0 <= it <= 40

fn pointer_at(world: World) -> Vec2 { world.pointer?.at else panic("it wasn't pressed") }

// Moves the pointer evenly to a point of the picture, and lets no time pass once it's there. With
// no steps, it gets there before the next frame.
fn slide_to(edit world: World, at: Vec2, steps: Int) {
  from = pointer_at(world)
  for step in 1..=steps {
    world.step()
    world.drag(Pointer { id: 1, at: from.mix(at, F32(step) / F32(steps)) })
  }

  world.drag(Pointer { id: 1, at })
}

fn wander(edit world: World, strokes: [Stroke]) {
  for stroke in strokes {
    slide_to(edit world, vec2(F32(stroke.to.0), F32(stroke.to.1)) / 255, stroke.steps)
  }
}

// Lets time pass, and says whether the dish was clear of the door and the table all the while.
fn is_left_alone(edit world: World, seconds: Int) -> Bool {
  for _ in 0..seconds * 60 {
    world.step()
    if world.order.tray.stagger > 0 or world.order.stage == :tasting { return false }
  }

  true
}

// Nobody comes back to the very same pixel, so the pointer misses by up to 1.5% of the picture.
test "however a grabbed dish is dragged about, it stops when the pointer is back where it pressed" (
  is_raw: Bool,
  shape: u8,
  steps_later: u8,
  spot: (u8, u8),
  strokes: [Stroke; 3],
  steps_back: StrokeSteps,
  miss: i8,
) {
  set_time_limit(120s)
  var world = resting(Rest.all[each(1..4)], is_raw, aspect_of(shape), steps_later)
  press_on(edit world, point_on_dish(world, spot))
  pressed = pointer_at(world)
  wander(edit world, strokes)
  slide_to(edit world, pressed + vec2(F32(miss) / 128 * 0.015 / aspect_of(shape), 0), steps_back)
  from = world.order.tray.at.x
  if not is_left_alone(edit world, 4) { return }
  place = world.order.tray.at
  expect world.order.tray.is_resting() and world.order.stage == :carrying

  // In the kitchen, a raw dish comes to rest under the pointer, however far that is.
  expect is_raw or (place.x - from).abs() < 30
  if is_left_alone(edit world, 5) { expect (world.order.tray.at - place).length() < 1 }
}

test "a baked dish never walks away from the side that the pointer has been dragged to" (
  shape: u8,
  steps_later: u8,
  spot: (u8, u8),
  strokes: [Stroke; 3],
  is_on_dish: Bool,
) {
  set_time_limit(120s)
  var world = resting(:taken_out, false, aspect_of(shape), steps_later)

  // A press on the dish is measured from where it began, and any other from the dish.
  press_on(edit world, if is_on_dish { point_on_dish(world, spot) } else { vec2(150, 60) })
  start = if is_on_dish { pointer_at(world).x } else { 0.5 }
  wander(edit world, strokes)
  lead = (pointer_at(world).x - start) * aspect_of(shape)
  if lead.abs() <= 0.02 {
    if is_left_alone(edit world, 4) { expect world.order.tray.is_resting() }
  } else if is_left_alone(edit world, 2) {
    // A dish that has reached the counter's end overshoots it a little, and comes back.
    dish = world.order.tray
    expect dish.velocity.x * lead.sign() > -1 or dish.at.x < plan.dish_place.x + 1
  }
}

test "a raw dish that's flung just past the kitchen's view stops there when the pointer comes back" {
  var world = resting(:in_oven, true, 2.49, 0)
  press_on(edit world, point_on_dish(world, (0, 0)))
  pressed = pointer_at(world)
  wander(edit world, [Stroke { to: (207, 0), steps: 3 }, Stroke { to: (248, 0), steps: 40 }])
  slide_to(edit world, pressed, 0)
  from = world.order.tray.at.x
  wait(edit world, 4)
  expect from > 165 and (world.order.tray.at.x - from).abs() < 1
}

// ## Putting a raw dish down

// Takes the dish out after 1.6 seconds, and lets the view settle on the kitchen.
fn taken_out_raw() -> World {
  var world = full_dish_in_oven(laptop, 96)
  world.command(:take_out)
  wait(edit world, 2)
  world
}

fn expect_on_counter(edit world: World, rows: Int) {
  for _ in 0..3 * 60 {
    world.step()
    expect world.order.stage != :baking
  }

  expect world.order.stage == :filling and (world.order.tray.at - plan.dish_place).length() < 0.5
  expect world.order.souffle.rows() == rows and not world.order.keeps_pouring
}

test "a raw dish that's let go as the pointer reaches the counter is put down" {
  set_time_limit(120s)
  var world = taken_out_raw()
  press_on(edit world, plan.oven_place + vec2(0, 10))
  slide_to(edit world, seen_at(world, plan.dish_place + vec2(0, 10)), each(15, 30, 60, 120))
  world.release(1)
  expect_on_counter(edit world, 14)
}

test "a baked dish that's let go over the counter is still being carried" {
  var world = full_dish_in_oven(laptop, 29 * 60)
  world.command(:take_out)
  wait(edit world, 2)
  press_on(edit world, plan.oven_place + vec2(0, 10))
  slide_to(edit world, seen_at(world, plan.dish_place + vec2(0, 10)), 30)
  run_until(edit world, now => now.order.tray.at.x < 47)
  slide_to(edit world, seen_at(world, plan.dish_place + vec2(0, 10)), 1)
  world.release(1)
  wait(edit world, 3)
  expect world.order.stage == :carrying
}

// Drags the dish about, and lets go in the same frame as the pointer reaches a place.
fn wander_and_let_go(edit world: World, strokes: [Stroke], place: Vec2, steps: Int) {
  wander(edit world, strokes)
  slide_to(edit world, seen_at(world, place), steps)
  slide_to(edit world, seen_at(world, place), 0)
  world.release(1)
}

// The pointer is let go anywhere on the dish as it would stand, or above that.
test "however a raw dish has been dragged, letting go over its place puts it down there" (
  shape: u8,
  steps_later: u8,
  spots: [(u8, u8); 2],
  strokes: [Stroke; 2],
  steps: StrokeSteps,
) {
  set_time_limit(120s)
  var world = resting(Rest.all[each(0..4)], true, aspect_of(shape), steps_later / 8)
  press_on(edit world, point_on_dish(world, spots[0]))
  spot = (vec2(F32(spots[1].0), F32(spots[1].1)) / 255 - vec2(0.5, 0)) * vec2(36, 50)
  wander_and_let_go(edit world, strokes, plan.dish_place + spot, steps)
  expect_on_counter(edit world, 5)
}

test "letting go over the oven puts the dish in, even in the frame that the pointer gets there" (
  shape: u8,
  spot: (u8, u8),
  steps: StrokeSteps,
) {
  set_time_limit(120s)
  var world = resting(:on_counter, true, aspect_of(shape), 255)
  press_on(edit world, point_on_dish(world, spot))
  wander_and_let_go(edit world, [], vec2(122, 70), steps)
  wait(edit world, 1)
  expect world.order.stage == :baking
}

test "Put it down lets go for a pointer that's still holding the dish, which then pours nothing" {
  var world = resting(:on_counter, true, 1.6, 255)
  press_on(edit world, plan.dish_place + vec2(0, 10))
  wait(edit world, 1)
  expect world.order.stage == :carrying
  world.command(:put_down)
  expect_on_counter(edit world, 5)
}

// ## Taking over from the chef

type Takeover = switch_off | arrow | tap | command(Command)

type ChefsSteps = Int where 1 <= it <= 720

// He folds for the first six seconds or so, and pours for the next five.
test "however and whenever the player takes over, the batter only gets what that control asks for" (
  steps: ChefsSteps,
  takeover: Takeover,
) {
  set_time_limit(120s)
  var world = World()
  world.toggle_chef()
  _ = frame(edit world, steps)
  left = copy world.order
  match takeover {
    :switch_off => world.toggle_chef()
    :arrow => world.steer(Arrows { up: 1 })
    :tap => {
      press_on(edit world, plan.bowl_place)
      world.release(1)
    }
    :command(command) => world.command(command)
  }

  wait(edit world, 3)
  expect not world.is_demo
  if takeover == :command(:fold) and left.stage == :folding {
    expect world.order.bowl.evenness() > left.bowl.evenness()
    expect world.order.bowl.evenness() < left.bowl.evenness() + 0.3
  } else {
    expect world.order.bowl.air == left.bowl.air and world.order.bowl.whites == left.bowl.whites
  }

  starts_pouring = takeover == :command(:pour) and not left.keeps_pouring
  expect world.order.keeps_pouring == starts_pouring
  if not starts_pouring and takeover != :command(:tip_back) {
    expect world.order.souffle.rows() == left.souffle.rows()
  }
}
