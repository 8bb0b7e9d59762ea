import ./bowl { Bowl }
import ./helpers { Recipe, recipe_for }
import ./plan

// ## Letting time pass

// What the page plays after a frame of this many steps.
pub fn frame(edit world: World, steps: Int) -> List<Cue> {
  for _ in 0..steps { world.step() }
  world.take_cues()
}

pub fn wait(edit world: World, seconds: Int) {
  for _ in 0..seconds * 60 { world.step() }
}

pub fn run_until(edit world: World, is_done: fn(World) -> Bool) {
  for _ in 0..600 * 60 {
    if is_done(world) { return }
    world.step()
  }

  panic("it didn't happen in ten minutes")
}

pub fn expect_no_jolt(edit world: World, steps: Int) {
  expect not frame(edit world, steps).any(cue => cue is :thud(_))
}

// Lets time pass, and expects the dish to stay within a cell's width of a place, with no jolt.
pub fn expect_to_stay(edit world: World, place: Vec2, seconds: Int) {
  for _ in 0..seconds * 60 {
    expect_no_jolt(edit world, 1)
    expect (world.order.tray.at - place).length() < 1
  }
}

pub fn expect_on_counter(edit world: World, rows: Int) {
  for _ in 0..3 * 60 {
    world.step()
    expect world.order.stage != :baking
  }

  expect world.order.stage == :filling and (world.order.tray.at - plan.dish_place).length() < 0.5
  expect world.order.souffle.rows() == rows and not world.order.keeps_pouring
}

// ## Cooking

// The picture's size in pixels, in windows of 1280 by 720 and 390 by 780.
pub const laptop = vec2(1280, 553)

pub const phone = vec2(390, 472)

fn fold(edit world: World, times: Int) {
  for _ in 0..times {
    world.command(:fold)
    wait(edit world, 1)
  }
}

// Switches Pour off again, unless it's to be left on.
fn pour_rows(edit world: World, rows: Int, keeps_pouring: Bool = false) {
  world.command(:fill)
  world.command(:pour)
  run_until(edit world, now => now.order.souffle.rows() == rows)
  if not keeps_pouring { world.command(:pour) }
}

// A first visit's dish, on the counter just as its last row lands. Five rows are enough to bake.
pub fn poured(rows: Int, folds: Int = 0, aspect: F32 = 1.6, keeps_pouring: Bool = false) -> World {
  var world = World()
  world.camera.aspect = aspect
  fold(edit world, folds)
  pour_rows(edit world, rows, keeps_pouring: keeps_pouring)
  world
}

pub fn bake_for(edit world: World, steps: Int) {
  world.command(:bake)
  _ = frame(edit world, steps)
}

pub fn full_dish_in_oven(picture: Vec2, steps: Int) -> World {
  var world = poured(14, folds: 8, aspect: picture.x / picture.y)
  wait(edit world, 2)
  bake_for(edit world, steps)
  world
}

// Cooks from a fresh bowl, and stops as the dish reaches the table.
fn deliver(edit world: World, recipe: Recipe) {
  fold(edit world, recipe.folds)
  world.command(:fill)
  world.command(:pour)
  wait(edit world, recipe.pour)
  world.command(:bake)
  world.command(:heat(recipe.oven))
  wait(edit world, recipe.bake)
  world.command(:take_out)
  wait(edit world, recipe.pause)
  world.steer(Arrows { right: 1 })
  run_until(edit world, now => now.order.stage == :tasting)
  world.steer(Arrows {})
}

fn deliver_for(edit world: World, stars: Int) {
  deliver(edit world, recipe_for(world.order.guest, stars) else panic("no recipe"))
}

fn hear_verdict(edit world: World) -> Int {
  run_until(edit world, now => now.order.spoken_verdict() is not none)
  world.stars_from(world.order.guest) else panic("it was spoken")
}

// Serves each of the next guests, and moves on from all but the Critic.
fn earn(edit world: World, each_guest: [Int]) {
  for stars in each_guest {
    deliver_for(edit world, stars)
    expect hear_verdict(edit world) == stars
    if not world.order.guest.is_last() { world.next_guest() }
  }
}

fn throw_away(edit world: World) {
  world.ask_for_fresh_batter()
  world.answer(:throw_away)
}

// ## Evenings

// Begins on this evening, which is the furthest that's open.
fn world_on(night: Night) -> World {
  var book = Book()
  for before in Night.all[..Int(night)] { book.enter(before, 30) }
  World(book: book)
}

fn choose_from_book(edit world: World, night: Night) {
  world.open_book()
  world.choose(night)
}

// ## The pointer

pub fn seen_at(world: World, place: Vec2) -> Vec2 {
  (place - world.camera.center) / world.camera.size() * vec2(1, -1) + 0.5
}

pub fn pointer_at(world: World) -> Vec2 { world.pointer?.at else panic("it wasn't pressed") }

pub fn press_on(edit world: World, place: Vec2) {
  world.press(Pointer { id: 1, at: seen_at(world, place) })
}

// Moves the pointer evenly to a point of the picture, and lets no time pass once it's there. With
// no steps, it gets there before the next frame.
pub fn slide_to(edit world: World, at: Vec2, steps: Int) {
  from = pointer_at(world)
  for step in 1..=steps {
    world.step()
    world.drag(Pointer { id: 1, at: from.mix(at, F32(step) / F32(steps)) })
  }

  world.drag(Pointer { id: 1, at })
}

// ## Whatever the player does

type Move =
  | press(x: u8, y: u8)
  | release
  | fill
  | pour
  | tip_back
  | bake
  | take_out
  | put_down
  | watch

fn make(edit world: World, move: Move) {
  match move {
    :press(x, y) => world.press(Pointer { id: 1, at: vec2(F32(x), F32(y)) / 128 - 0.5 })
    :release => world.release(1)
    :fill => world.command(:fill)
    :pour => world.command(:pour)
    :tip_back => world.command(:tip_back)
    :bake => world.command(:bake)
    :take_out => world.command(:take_out)
    :put_down => world.command(:put_down)
    :watch => world.toggle_chef()
  }
}

test "whatever the player does, the dish stays in the restaurant" (moves: [Move; 10]) {
  set_time_limit(120s)
  var world = poured(5, keeps_pouring: true)
  for move in moves {
    make(edit world, move)
    for _ in 0..40 { world.step() }
    at = world.order.tray.at
    expect 20 < at.x < plan.far_wall and 20 < at.y < 92
  }
}

// The proofs say nothing of a step that panics, so this plays on with a hot dish too.
test "whatever the player does to a half-baked dish, its set cells stay set" (moves: [Move; 10]) {
  set_time_limit(120s)
  var world = poured(5, keeps_pouring: true)
  world.command(:bake)
  run_until(edit world, now => now.order.souffle.cells.any(c => c.is_set))
  for move in moves {
    before = world.order.souffle.cells
    make(edit world, move)
    wait(edit world, 1)
    for index, was in before {
      now = world.order.souffle.cells[index]
      expect (now.is_set or not was.is_set) and 0 <= now.ticks_hot - was.ticks_hot <= 20
    }
  }
}

test "whatever the player has done, the chef can finish the order" (moves: [Move; 6]) {
  set_time_limit(300s)
  var world = poured(5, keeps_pouring: true)
  world.command(:bake)
  for move in moves {
    make(edit world, move)
    wait(edit world, 1)
  }

  if not world.is_demo { world.toggle_chef() }
  run_until(edit world, now => now.order.verdict is not none)
}

test "whatever the player has done, all that's on the counter can be tipped back" (
  moves: [Move; 10],
) {
  set_time_limit(120s)
  var world = poured(5, keeps_pouring: true)
  for move in moves {
    make(edit world, move)
    _ = frame(edit world, 40)
    var tipped = copy world
    tipped.command(:tip_back)
    if world.order.stage != :filling {
      var taken_over = copy world
      if world.is_demo { taken_over.toggle_chef() }
      expect tipped == taken_over
      continue
    }

    wait(edit tipped, 1)
    expect tipped.order.stage == :folding and tipped.order.souffle.in_bowl == 24 * 14
    expect tipped.order.bowl.air == world.order.bowl.air
    expect tipped.order.bowl.whites == world.order.bowl.whites
  }
}

// ## Sounds

type FrameSteps = Int where 1 <= it <= 15

test "the bell rings once as it finishes baking, and the verdict is heard last" {
  set_time_limit(60s)
  var world = World(), heard = List<Cue>()
  world.toggle_chef()
  while world.stars_tonight() == 0 {
    world.step()
    heard += world.take_cues()
  }

  expect heard.count(cue => cue == :bell) == 1 and heard.has(:plop) and heard.has(:pop)
  expect heard.last() == some(Cue.applause(9))
}

test "the bell rings for every guest on a machine that draws four frames a second" {
  set_time_limit(120s)
  var world = World(), heard = List<Cue>()
  world.toggle_chef()
  while world.stars_from(:critic) is none { heard += frame(edit world, 15) }
  expect heard.count(cue => cue == :bell) == 5
}

test "the same sounds are heard however the steps fall into frames" (frames: [FrameSteps; 12]) {
  set_time_limit(120s)
  var slow = poured(5, keeps_pouring: true)

  // Running with the dish makes a thud at every stride.
  bake_for(edit slow, 120)
  slow.command(:take_out)
  slow.press(Pointer { id: 1, at: vec2(2, 0.5) })
  _ = slow.take_cues()
  var fast = copy slow
  for steps in frames {
    var heard = List<Cue>()
    for _ in 0..steps { heard += frame(edit fast, 1) }
    expect frame(edit slow, steps) == heard
  }
}

// ## The controls

type Takeover = switch_off | arrow | tap | command(Command)

type ChefsSteps = Int where 1 <= it <= 720

test "Take it out does nothing just after Into the oven, and works two seconds after" {
  var world = full_dish_in_oven(laptop, 0)
  steps_later = each(3, 9, 15)
  expect_no_jolt(edit world, steps_later)
  world.command(:take_out)
  expect_no_jolt(edit world, 120 - steps_later)
  expect world.order.stage == :baking and world.order.souffle.cells[0].temperature > 30_000

  world.command(:take_out)
  expect_to_stay(edit world, plan.oven_place, 2)
  expect world.order.stage == :carrying
}

test "a finger that's still holding the bowl as it's tipped back neither stirs nor pours" {
  var world = World()
  world.command(:fill)
  press_on(edit world, vec2(0, 55))
  wait(edit world, 2)
  expect world.order.souffle.rows() > 0
  world.command(:tip_back)
  world.drag(Pointer { id: 1, at: vec2(0.6, 0.8) })
  wait(edit world, 2)
  expect world.order.bowl == Bowl()
  world.command(:fill)
  wait(edit world, 5)
  expect world.order.souffle.rows() == 0

  world.release(1)
  press_on(edit world, vec2(0, 55))
  wait(edit world, 2)
  expect world.order.souffle.rows() > 0
}

// He folds for the first six seconds or so, and pours for the next five.
test "however and whenever the player takes over, the batter only gets what that control asks for" (
  steps: ChefsSteps,
  takeover: Takeover,
) {
  set_time_limit(120s)
  var world = World()
  world.toggle_chef()
  _ = frame(edit world, steps)
  left = copy world.order
  match takeover {
    :switch_off => world.toggle_chef()
    :arrow => world.steer(Arrows { up: 1 })
    :tap => {
      press_on(edit world, plan.bowl_place)
      world.release(1)
    }
    :command(command) => world.command(command)
  }

  wait(edit world, 3)
  expect not world.is_demo
  if takeover == :command(:fold) and left.stage == :folding {
    expect world.order.bowl.evenness() > left.bowl.evenness()
    expect world.order.bowl.evenness() < left.bowl.evenness() + 0.3
  } else {
    expect world.order.bowl.air == left.bowl.air and world.order.bowl.whites == left.bowl.whites
  }

  starts_pouring = takeover == :command(:pour) and not left.keeps_pouring
  expect world.order.keeps_pouring == starts_pouring
  if not starts_pouring and takeover != :command(:tip_back) {
    expect world.order.souffle.rows() == left.souffle.rows()
  }
}

// ## Orders and spares

type Waste = fresh_batter | tip_back | throw_away | try_again | serve

type Wastes = List<Waste> where it.size <= 8

// Leaves the chef alone until the fifth verdict, and expects all the stars and no jolt.
fn expect_a_perfect_evening(edit world: World) {
  while world.own_total() is none { expect_no_jolt(edit world, 60) }
  expect world.stars_tonight() == 45
}

test "an evening adds up its five guests' stars, and then starts afresh" {
  set_time_limit(120s)
  var world = World()
  world.toggle_chef()
  run_until(edit world, now => now.stars_from(:critic) is not none)
  expect world.stars_tonight() == 45
  world.next_guest()
  expect world.order.guest == :odile and world.stars_tonight() == 0
}

test "left alone, the chef earns 45 with no knock on each evening, and then repeats it" {
  set_time_limit(120s)
  night = Night.all[each(0..4)]
  var world = world_on(night)
  world.toggle_chef()
  for _ in 0..2 {
    expect_a_perfect_evening(edit world)
    run_until(edit world, now => now.order.guest == :odile)
    expect world.evening.night == night and world.evening.spares == night.spares
  }

  expect world.book.best(night) == 0
}

test "only Friday and Saturday have trolleys" {
  set_time_limit(60s)
  night = Night.all[each(0..4)]
  var world = world_on(night)
  dash = Recipe { folds: 0, pour: 3, oven: 185, bake: 5, pause: 0 }
  deliver(edit world, dash)
  _ = hear_verdict(edit world)
  world.next_guest()

  pour_rows(edit world, 5)
  bake_for(edit world, 5 * 60)
  world.command(:take_out)
  world.steer(Arrows { right: 1 })
  has_rung = frame(edit world, 15 * 60).has(:trolley_bell)
  is_held_up = world.order.stage == :carrying
  expect [has_rung, is_held_up] == [night is :friday | :saturday; 2]
}

test "twenty Saturdays each have five different pairs, which a retry keeps and the chef can cook" {
  set_time_limit(300s)
  var world = world_on(:saturday)
  var seen = Set<(guests.Crust, guests.Middle)>()
  var menus = Set<List<guests.Wish>>()
  for count in 0..20 {
    if count % 4 == 0 {
      world = World(book: world.book, luck: 1000 * count)
    } else {
      choose_from_book(edit world, :saturday)
    }

    wishes = copy world.evening.wishes
    pairs = wishes.map(wish => (wish.crust, wish.middle))
    expect Set.of(pairs).size == 5
    for pair in pairs { _ = seen.add(pair) }
    _ = menus.add(wishes)

    pour_rows(edit world, 1)
    throw_away(edit world)
    world.toggle_chef()
    _ = hear_verdict(edit world)
    world.start_again()
    expect world.evening.spares == 0 and world.order.wish == wishes[0]
    expect_a_perfect_evening(edit world)
    expect world.evening.wishes == wishes
  }

  expect seen.size == 9 and menus.size == 20
}

test "trying again gives the stars back, and nobody is skipped unfed" {
  set_time_limit(60s)
  var world = World()
  world.toggle_chef()
  run_until(edit world, now => now.stars_tonight() > 0)
  world.start_again()
  world.next_guest()
  expect world.order.guest == :odile and world.stars_tonight() == 0
}

test "on Wednesday, ten retries in a row all work" {
  set_time_limit(120s)
  var world = World()
  for _ in 0..10 {
    deliver(edit world, Recipe { folds: 0, pour: 3, oven: 185, bake: 2, pause: 0 })
    _ = hear_verdict(edit world)
    world.start_again()
    expect world.order.stage == :folding and world.evening.spares is none
  }
}

test "on Wednesday, Fresh batter acts at once on batter that's been tipped back" {
  var world = poured(2, folds: 1)
  world.command(:tip_back)
  world.ask_for_fresh_batter()
  expect world.pause is none and world.order.bowl == Bowl()
}

test "tipping back is free, but throwing that batter away still asks and takes a spare" {
  var world = world_on(:thursday)
  world.command(:fill)
  world.command(:tip_back)
  world.ask_for_fresh_batter()
  expect world.pause is none and world.evening.spares == 2

  for spares in [2, 1, 0] {
    pour_rows(edit world, 2)
    world.command(:tip_back)
    expect world.pause is none and world.evening.spares == spares

    // Tipping back an empty dish doesn't make the batch new.
    world.command(:fill)
    world.command(:tip_back)
    world.ask_for_fresh_batter()
    expect world.pause == some(Pause.fresh_batter)
    world.answer(:throw_away)
    expect world.evening.spares == max(spares - 1, 0) and world.order.has_poured() == (spares == 0)
  }
}

// The test keeps its own count of the batches, and then has the chef finish the evening.
test "however batter is wasted, seven batches at most are poured, and all five guests are served" (
  wastes: Wastes,
) {
  set_time_limit(300s)
  var world = world_on(:thursday), spares = 2, batches = 0, is_poured = false
  for waste in wastes {
    if world.order.guest.is_last() { break }
    if waste != :fresh_batter and world.order.souffle.cells.is_empty() {
      if not is_poured { batches += 1 }
      is_poured = true
      pour_rows(edit world, 1)
    }

    if waste is :try_again | :serve and world.order.stage != :tasting {
      world.toggle_chef()
      _ = hear_verdict(edit world)
      world.toggle_chef()
    }

    if waste == :tip_back { world.command(:tip_back) }
    was_empty = world.order.souffle.cells.is_empty()
    match waste {
      :fresh_batter | :tip_back | :throw_away => throw_away(edit world)
      :try_again => world.start_again()
      :serve => world.next_guest()
    }

    is_retry = is_poured and waste != :serve
    is_poured = is_retry and spares == 0
    expect world.order.has_poured() == is_poured
    expect world.order.souffle.cells.is_empty() == (not is_poured or was_empty)
    if is_retry and spares > 0 { spares -= 1 }
    expect world.evening.spares == spares
  }

  waiting = 5 - Int(world.order.guest) - (if is_poured { 1 } else { 0 })
  world.toggle_chef()
  run_until(edit world, now => now.own_total() is not none)
  expect batches + waiting == 7 - spares
}

// ## Questions and the book

test "keeping the batter goes on from the same moment, and throwing it away keeps the guest" {
  set_time_limit(60s)
  var world = World()
  world.toggle_chef()
  run_until(edit world, now => now.order.guest == :colonel and now.order.stage == :baking)
  wait(edit world, 10)
  var unasked = copy world
  world.ask_for_fresh_batter()
  world.steer(Arrows { right: 1 })
  wait(edit world, 60)
  world.answer(:keep)
  expect world == unasked
  expect frame(edit world, 60) == frame(edit unasked, 60) and world == unasked and world.is_demo

  throw_away(edit world)
  expect world.order.guest == :colonel and world.stars_tonight() == 9
  expect world.order.stage == :folding and world.order.souffle.cells.is_empty()

  wait(edit world, 2)
  expect world.order.bowl != Bowl()
  world.ask_for_fresh_batter()
  expect world.pause is none and world.order.bowl == Bowl()
}

test "nothing moves while the book is open, and the arrow keys don't stop the chef" {
  set_time_limit(60s)
  var world = World()
  world.toggle_chef()
  wait(edit world, 25)
  unread = copy world
  world.open_book()
  world.steer(Arrows { up: 1 })
  wait(edit world, 60)
  world.choose(:wednesday)
  wait(edit world, 60)
  world.answer(:keep)
  world.close_book()
  expect world == unread and world.order.stage == :baking
}

test "a shut evening can't be chosen, and an open one only asks if there's something to lose" {
  set_time_limit(120s)
  var world = World()
  choose_from_book(edit world, :thursday)
  expect world.evening.night == :wednesday and world.pause == some(Pause.book)

  world.close_book()
  fold(edit world, 1)
  choose_from_book(edit world, :wednesday)
  expect world.pause is none and world.order.bowl == Bowl()

  pour_rows(edit world, 1)
  choose_from_book(edit world, :wednesday)
  expect world.pause == some(Pause.leaving(:wednesday))
  world.answer(:throw_away)

  earn(edit world, [6])
  choose_from_book(edit world, :wednesday)
  expect world.pause == some(Pause.leaving(:wednesday)) and world.stars_tonight() == 6
  world.answer(:keep)
  world.close_book()

  earn(edit world, [6, 6, 6, 6])
  var retrying = copy world
  retrying.start_again()
  choose_from_book(edit retrying, :thursday)
  expect retrying.pause == some(Pause.leaving(:thursday))

  choose_from_book(edit world, :thursday)
  expect world.pause is none and world.evening.night == :thursday and world.stars_tonight() == 0
}

// ## Stars

test "an evening is entered each time that its fifth verdict is spoken, and a best never falls" {
  set_time_limit(120s)
  var world = World()
  earn(edit world, [6, 6, 6, 6])
  deliver_for(edit world, 5)
  run_until(edit world, now => now.order.verdict is not none)
  expect world.book == Book()
  expect hear_verdict(edit world) == 5
  expect world.book.best(:wednesday) == 29 and not world.book.is_open(:thursday)

  world.start_again()
  earn(edit world, [6])
  expect world.book.best(:wednesday) == 30
  expect world.book.is_open(:thursday) and not world.book.is_open(:friday)

  world.start_again()
  earn(edit world, [2])
  expect world.stars_tonight() == 26 and world.book.best(:wednesday) == 30
}

test "the chef's dishes count in the tally, but not in the book" {
  set_time_limit(120s)
  var world = World()
  world.toggle_chef()
  expect hear_verdict(edit world) == 9 and world.is_chefs_dish
  world.toggle_chef()
  world.next_guest()
  earn(edit world, [7])

  world.toggle_chef()
  wait(edit world, 1)
  deliver(edit world, Recipe { folds: 8, pour: 6, oven: 195, bake: 28, pause: 0 })
  expect hear_verdict(edit world) == 8 and world.is_chefs_dish
  world.next_guest()
  earn(edit world, [7])

  deliver_for(edit world, 6)
  world.toggle_chef()
  wait(edit world, 3)
  world.toggle_chef()
  expect hear_verdict(edit world) == 6 and not world.is_chefs_dish
  expect world.stars_tonight() == 37 and world.book.best(:wednesday) == 20

  world.toggle_chef()
  run_until(edit world, now => now.order.guest == :odile)
  run_until(edit world, now => now.stars_from(:critic) is not none)
  expect world.stars_tonight() == 45 and world.evening.night == :wednesday
  expect world.book.best(:wednesday) == 20 and not world.book.is_open(:thursday)
}

test "a dish is the chef's after a moment at any stage, and a fresh bowl is only if he stays" {
  stage = each(order.Stage.folding, :filling, :baking, :carrying)
  var world = World()
  if stage != :folding { pour_rows(edit world, 5) }
  if stage is :baking | :carrying { world.command(:bake) }
  wait(edit world, 2)
  if stage == :carrying { world.command(:take_out) }
  expect world.order.stage == stage and not world.is_chefs_dish

  world.toggle_chef()
  stays = each(false, true)
  if not stays { world.toggle_chef() }
  expect world.is_chefs_dish
  throw_away(edit world)
  expect world.is_chefs_dish == stays
}
