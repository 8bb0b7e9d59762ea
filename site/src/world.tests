// The helpers that play a world, for its parts' tests too, and the tests of time passing.
import ./helpers { Recipe, recipe_for }
import ./plan

// ## Letting time pass

// What the page plays after a frame of this many steps.
pub fn frame(edit world: World, steps: Int) -> List<Cue> {
  for _ in 0..steps { world.step() }
  world.take_cues()
}

pub fn wait(edit world: World, seconds: Int) {
  for _ in 0..seconds * 60 { world.step() }
}

pub fn run_until(edit world: World, is_done: fn(World) -> Bool) {
  for _ in 0..600 * 60 {
    if is_done(world) { return }
    world.step()
  }

  panic("it didn't happen in ten minutes")
}

pub fn expect_no_jolt(edit world: World, steps: Int) {
  expect not frame(edit world, steps).any(cue => cue is :thud(_))
}

// Lets time pass, and expects the dish to stay within a cell's width of a place, with no jolt.
pub fn expect_to_stay(edit world: World, place: Vec2, seconds: Int) {
  for _ in 0..seconds * 60 {
    expect_no_jolt(edit world, 1)
    expect (world.order.tray.at - place).length() < 1
  }
}

pub fn expect_on_counter(edit world: World, rows: Int) {
  for _ in 0..3 * 60 {
    world.step()
    expect world.order.stage != :baking
  }

  expect world.order.stage == :filling and (world.order.tray.at - plan.dish_place).length() < 0.5
  expect world.order.souffle.rows() == rows and not world.order.keeps_pouring
}

// ## Cooking

// The picture's size in pixels, in windows of 1280 by 720 and 390 by 780.
pub const laptop = vec2(1280, 553)
pub const phone = vec2(390, 472)

fn fold(edit world: World, times: Int) {
  for _ in 0..times {
    world.command(:fold)
    wait(edit world, 1)
  }
}

// Switches Pour off again, unless it's to be left on.
fn pour_rows(edit world: World, rows: Int, keeps_pouring: Bool = false) {
  world.command(:fill)
  world.command(:pour)
  run_until(edit world, now => now.order.souffle.rows() == rows)
  if not keeps_pouring { world.command(:pour) }
}

// A first visit's dish, on the counter just as its last row lands. Five rows are enough to bake.
pub fn poured(rows: Int, folds: Int = 0, aspect: F32 = 1.6, keeps_pouring: Bool = false) -> World {
  var world = World()
  world.camera.aspect = aspect
  fold(edit world, folds)
  pour_rows(edit world, rows, keeps_pouring: keeps_pouring)
  world
}

pub fn bake_for(edit world: World, steps: Int) {
  world.command(:bake)
  _ = frame(edit world, steps)
}

pub fn full_dish_in_oven(picture: Vec2, steps: Int) -> World {
  var world = poured(14, folds: 8, aspect: picture.x / picture.y)
  wait(edit world, 2)
  bake_for(edit world, steps)
  world
}

// Cooks from a fresh bowl, and stops as the dish reaches the table.
fn deliver(edit world: World, recipe: Recipe) {
  fold(edit world, recipe.folds)
  world.command(:fill)
  world.command(:pour)
  wait(edit world, recipe.pour)
  world.command(:bake)
  world.command(:heat(recipe.oven))
  wait(edit world, recipe.bake)
  world.command(:take_out)
  wait(edit world, recipe.pause)
  world.steer(Arrows { right: 1 })
  run_until(edit world, now => now.order.stage == :tasting)
  world.steer(Arrows {})
}

fn deliver_for(edit world: World, stars: Int) {
  deliver(edit world, recipe_for(world.order.guest, stars) else panic("no recipe"))
}

fn hear_verdict(edit world: World) -> Int {
  run_until(edit world, now => now.order.spoken_verdict() is not none)
  world.stars_from(world.order.guest) else panic("it was spoken")
}

// Serves each of the next guests, and moves on from all but the Critic.
fn earn(edit world: World, each_guest: [Int]) {
  for stars in each_guest {
    deliver_for(edit world, stars)
    expect hear_verdict(edit world) == stars
    if not world.order.guest.is_last() { world.next_guest() }
  }
}

fn throw_away(edit world: World) {
  world.ask_for_fresh_batter()
  world.answer(:throw_away)
}

// ## Evenings

// Begins on this evening, which is the furthest that's open.
fn world_on(night: Night) -> World {
  var book = Book()
  for before in Night.all[..Int(night)] { book.enter(before, 30) }
  World(book: book)
}

fn choose_from_book(edit world: World, night: Night) {
  world.open_book()
  world.choose(night)
}

// ## The pointer

pub fn seen_at(world: World, place: Vec2) -> Vec2 {
  (place - world.camera.center) / world.camera.size() * vec2(1, -1) + 0.5
}

pub fn pointer_at(world: World) -> Vec2 { world.hand.pointer?.at else panic("it wasn't pressed") }

pub fn press_on(edit world: World, place: Vec2) {
  world.press(Pointer { id: 1, at: seen_at(world, place) })
}

// Moves the pointer evenly to a point of the picture, and lets no time pass once it's there. With
// no steps, it gets there before the next frame.
pub fn slide_to(edit world: World, at: Vec2, steps: Int) {
  from = pointer_at(world)
  for step in 1..=steps {
    world.step()
    world.drag(Pointer { id: 1, at: from.mix(at, F32(step) / F32(steps)) })
  }

  world.drag(Pointer { id: 1, at })
}

// ## Whatever the player does

type Move =
  | press(x: u8, y: u8)
  | release
  | fill
  | pour
  | tip_back
  | bake
  | take_out
  | put_down
  | watch

fn make(edit world: World, move: Move) {
  match move {
    :press(x, y) => world.press(Pointer { id: 1, at: vec2(F32(x), F32(y)) / 128 - 0.5 })
    :release => world.release(1)
    :fill => world.command(:fill)
    :pour => world.command(:pour)
    :tip_back => world.command(:tip_back)
    :bake => world.command(:bake)
    :take_out => world.command(:take_out)
    :put_down => world.command(:put_down)
    :watch => world.toggle_chef()
  }
}

test "whatever the player does, the dish stays in the restaurant" (moves: [Move; 10]) {
  set_time_limit(120s)
  var world = poured(5, keeps_pouring: true)
  for move in moves {
    make(edit world, move)
    for _ in 0..40 { world.step() }
    at = world.order.tray.at
    expect 20 < at.x < plan.far_wall and 20 < at.y < 92
  }
}

// The proofs say nothing of a step that panics, so this plays on with a hot dish too.
test "whatever the player does to a half-baked dish, its set cells stay set" (moves: [Move; 10]) {
  set_time_limit(120s)
  var world = poured(5, keeps_pouring: true)
  world.command(:bake)
  run_until(edit world, now => now.order.souffle.cells.any(c => c.is_set))
  for move in moves {
    before = world.order.souffle.cells
    make(edit world, move)
    wait(edit world, 1)
    for index, was in before {
      now = world.order.souffle.cells[index]
      expect (now.is_set or not was.is_set) and 0 <= now.ticks_hot - was.ticks_hot <= 20
    }
  }
}

test "whatever the player has done, the chef can finish the order" (moves: [Move; 6]) {
  set_time_limit(300s)
  var world = poured(5, keeps_pouring: true)
  world.command(:bake)
  for move in moves {
    make(edit world, move)
    wait(edit world, 1)
  }

  if not world.is_chef_cooking { world.toggle_chef() }
  run_until(edit world, now => now.order.verdict is not none)
}

test "whatever the player has done, all that's on the counter can be tipped back" (
  moves: [Move; 10],
) {
  set_time_limit(120s)
  var world = poured(5, keeps_pouring: true)
  for move in moves {
    make(edit world, move)
    _ = frame(edit world, 40)
    var tipped = copy world
    tipped.command(:tip_back)
    if world.order.stage != :filling {
      var taken_over = copy world
      if world.is_chef_cooking { taken_over.toggle_chef() }
      expect tipped == taken_over
      continue
    }

    wait(edit tipped, 1)
    expect tipped.order.stage == :folding and tipped.order.souffle.in_bowl == 24 * 14
    expect tipped.order.bowl.air == world.order.bowl.air
    expect tipped.order.bowl.whites == world.order.bowl.whites
  }
}

// ## Sounds

type FrameSteps = Int where 1 <= it <= 15

test "the bell rings once as it finishes baking, and the verdict is heard last" {
  set_time_limit(60s)
  var world = World(), heard = List<Cue>()
  world.toggle_chef()
  while world.stars_tonight() == 0 {
    world.step()
    heard += world.take_cues()
  }

  expect heard.count(cue => cue == :bell) == 1 and heard.has(:plop) and heard.has(:pop)
  expect heard.last() == some(Cue.applause(9))
}

test "the bell rings for every guest on a machine that draws four frames a second" {
  set_time_limit(120s)
  var world = World(), heard = List<Cue>()
  world.toggle_chef()
  while world.stars_from(:critic) is none { heard += frame(edit world, 15) }
  expect heard.count(cue => cue == :bell) == 5
}

test "the same sounds are heard however the steps fall into frames" (frames: [FrameSteps; 12]) {
  set_time_limit(120s)
  var slow = poured(5, keeps_pouring: true)

  // Running with the dish makes a thud at every stride.
  bake_for(edit slow, 120)
  slow.command(:take_out)
  slow.press(Pointer { id: 1, at: vec2(2, 0.5) })
  _ = slow.take_cues()
  var fast = copy slow
  for steps in frames {
    var heard = List<Cue>()
    for _ in 0..steps { heard += frame(edit fast, 1) }
    expect frame(edit slow, steps) == heard
  }
}
