import ./cues
import ./grid
import ./hand { Grip }
import ./menu { wednesday_wish }

fn run(edit order: Order, seconds: F32, controls: Controls = Controls {}) {
  for _ in 0..(seconds * 60).to_int_clamped() { _ = order.step(controls) }
}

const tipping_the_bowl = Controls { gesture: :press(vec2(0, 90)) }

// A pointer that goes straight to places in the room, with no view to move under it.
data Finger { grip: Grip = :open, at: Vec2 = Vec2.zero() }

// The finger is held at a place for one step, or lifts if there's none.
fn Finger.step(edit self, edit order: Order, place: Vec2?) -> Jolt? {
  @at = place else @at
  gesture = if place is none { @grip.let_go(@at) } else { @grip.hold(@at, order) }
  order.step(Controls { gesture })
}

fn Finger.hold(edit self, edit order: Order, seconds: F32, place: Vec2?) {
  for _ in 0..(seconds * 60).to_int_clamped() { _ = @step(edit order, place) }
}

fn Finger.lift(edit self, edit order: Order, seconds: F32) { @hold(edit order, seconds, none) }

// Goes to one place, moves evenly to another, and lets go without a pause.
fn Finger.drag(edit self, edit order: Order, from: Vec2, to: Vec2, steps: Int) {
  for step in 0..=steps { _ = @step(edit order, from.mix(to, F32(step) / F32(steps))) }
  _ = @step(edit order, none)
}

fn poured_for(seconds: F32) -> Order {
  var order = Order(:odile, wednesday_wish(:odile), 190, 1)
  order.start_filling()
  run(edit order, seconds, controls: tipping_the_bowl)
  run(edit order, 1)
  order
}

test "batter pours only while the pointer is held, and a splash isn't enough to bake" {
  var splash = poured_for(1.6)
  splash.bake()
  expect splash.souffle.rows() == 3 and splash.stage == :filling
  expect poured_for(9).souffle.rows() == grid.most_rows
}

test "holding the pointer on the dish pours to the end without picking it up" {
  var order = Order(:odile, wednesday_wish(:odile), 190, 1), finger = Finger {}
  order.start_filling()
  finger.hold(edit order, 8, vec2(46, 58))
  expect order.souffle.in_bowl == 0 and order.stage == :filling
}

test "the dish is dragged into the oven, and only heats once it's let go" {
  var order = poured_for(9), finger = Finger {}
  finger.hold(edit order, 0.1, vec2(46, 58))
  finger.hold(edit order, 4, vec2(122, 58))
  expect order.stage == :carrying and order.souffle.cells[0].temperature == 20_000

  finger.lift(edit order, 5)
  hot = order.souffle.cells[0].temperature
  expect order.stage == :baking and hot > 70_000

  finger.hold(edit order, 5, vec2(122, 58))
  expect order.stage == :carrying and order.souffle.cells[0].temperature < hot
}

test "a drag of one second gets the dish into the oven" {
  var order = poured_for(9), finger = Finger {}
  finger.drag(edit order, vec2(46, 56), vec2(122, 56), 60)
  expect order.stage == :baking
}

// A point in a box of this size, measured from the middle of its bottom edge.
fn point_in(size: Vec2, place: (u8, u8)) -> Vec2 {
  (vec2(F32(place.0), F32(place.1)) / 255 - vec2(0.5, 0)) * size
}

test "letting go over the oven puts the dish in, at any pace" (
  from: (u8, u8),
  to: (u8, u8),
  steps: u8,
) {
  set_time_limit(120s)
  var order = poured_for(2.5), finger = Finger {}
  on_dish = plan.dish_place + point_in(vec2(26, 15), from)
  finger.drag(edit order, on_dish, plan.oven_place + point_in(plan.oven_size, to), Int(steps) + 1)
  expect order.stage == :baking
}

test "a dish can't be thrown into the oven from beyond the kitchen door" {
  var order = poured_for(2.5), finger = Finger {}
  finger.hold(edit order, 0.1, vec2(46, 56))
  finger.hold(edit order, 12, vec2(290, 56))
  expect order.tray.at.x > 280
  finger.drag(edit order, vec2(290, 56), vec2(122, 56), 5)
  expect order.stage == :carrying
}

test "a half-filled dish can be topped up after a press has picked it up" {
  var order = poured_for(2.5), finger = Finger {}
  expect order.souffle.rows() == 6
  finger.hold(edit order, 1, vec2(46, 56))
  finger.lift(edit order, 1)
  finger.hold(edit order, 5, vec2(24, 87))
  expect order.souffle.rows() == 14
}

test "raw batter that's put back on the counter can be topped up, wherever it has been" (
  stops: [(u8, u8); 2],
) {
  set_time_limit(120s)
  var order = poured_for(2.5), finger = Finger {}
  finger.hold(edit order, 0.1, vec2(46, 56))
  for stop in stops {
    finger.hold(edit order, 1, vec2(78, 28) + point_in(vec2(160, 96), stop))
  }

  finger.hold(edit order, 2, vec2(46, 56))
  finger.lift(edit order, 1)
  expect order.souffle.rows() == 6 and (order.tray.at - plan.dish_place).length() < 0.5
  finger.hold(edit order, 1, vec2(24, 87))
  expect order.souffle.rows() > 6
}

test "folds that were cut short by filling don't go on after tipping back, but new ones do" (
  steps: u8,
) {
  set_time_limit(120s)
  var order = Order(:odile, wednesday_wish(:odile), 190, 1)
  for _ in 0..3 { order.fold_once() }
  for _ in 0..steps / 2 { _ = order.step(Controls {}) }
  folded = copy order.bowl
  order.start_filling()
  run(edit order, 1.6, controls: tipping_the_bowl)
  order.tip_back()
  run(edit order, 3)
  expect order.stage == :folding and order.souffle == Souffle()
  expect order.bowl.air == folded.air and order.bowl.whites == folded.whites

  order.fold_once()
  run(edit order, 1)
  expect order.bowl.air > folded.air and order.bowl.evenness() > folded.evenness()
}

test "streaky batter pours the same cells each time, so tipping it back doesn't mix it" {
  var order = poured_for(9)
  first = copy order.souffle
  order.tip_back()
  order.start_filling()
  run(edit order, 9, controls: tipping_the_bowl)
  expect order.souffle.cells.map(c => (c.air, c.wall)) == first.cells.map(c => (c.air, c.wall))
}

// Takes the dish from the oven at the last step that it would still reach the counter raw, and lets
// go of it there while it's still moving.
fn put_back_warm(oven: OvenSetting) -> Order {
  var baking = poured_for(9), warmest: Order? = none
  baking.oven = oven
  baking.bake()
  while baking.is_raw() {
    run(edit baking, 0.05)
    var order = copy baking, finger = Finger {}
    finger.hold(edit order, 0.02, vec2(122, 58))
    if order.stage != :carrying { continue }
    while order.tray.at.x > 54 { finger.hold(edit order, 0.02, vec2(46, 64)) }
    finger.lift(edit order, 0.02)
    if order.stage == :filling { warmest = order }
  }

  warmest else panic("it never got back raw")
}

test "the warmest dish that can be put back on the counter can be tipped back, and then settles" {
  set_time_limit(120s)
  var order = put_back_warm(each(140, 185, 220))
  expect order.souffle.cells.any(c => c.hottest > 60_000) and not order.tray.is_resting()
  run(edit order, each(F32(0), 1, 60))
  order.tip_back()
  expect order.stage == :folding and order.souffle.in_bowl == grid.cell_count
  run(edit order, 2)
  expect order.tray.is_resting() and (order.tray.at - plan.dish_place).length() < 0.1
}

test "water that a warm dish lost at the kitchen door is still gone when it's poured again" {
  set_time_limit(60s)
  var order = Order(:odile, wednesday_wish(:odile), coolest_oven, 1), finger = Finger {}
  for _ in 0..8 {
    order.fold_once()
    run(edit order, 1)
  }

  order.start_filling()
  run(edit order, 9, controls: tipping_the_bowl)
  order.bake()
  run(edit order, 2)
  finger.hold(edit order, 0.1, vec2(122, 58))
  for _ in 0..4 {
    finger.hold(edit order, 1, vec2(260, 58))
    finger.hold(edit order, 1, vec2(160, 58))
  }

  finger.hold(edit order, 6, vec2(46, 58))
  finger.lift(edit order, 1)
  lost = measures.water_in(order.souffle).escaped
  expect order.stage == :filling and lost > 0

  order.tip_back()
  order.start_filling()
  run(edit order, 9, controls: tipping_the_bowl)
  expect order.souffle.in_bowl == 0 and order.souffle.cells.sum(c => c.escaped) == lost
  expect order.souffle.cells.sum(c => c.liquid + c.steam) == 3_360_000 - lost
}

test "nothing can be tipped back once the dish has left the counter" {
  var order = poured_for(9)
  order.bake()
  for stage in [Stage.baking, :carrying, :tasting] {
    before = copy order
    order.tip_back()
    expect order == before and order.stage == stage
    run(edit order, 2)
    order.take_out()
    if stage == :carrying {
      run(edit order, 20, controls: Controls { steering: vec2(90, 0) })
    }
  }
}

test "a press beside the oven doesn't take the dish out" {
  var order = poured_for(9), finger = Finger {}
  order.bake()
  finger.hold(edit order, 3, vec2(170, 58))
  expect order.stage == :baking
}

// Runs the order, and keeps its own count of the steps that each cell begins at 80 °C or more. A
// cell needs 450 of them to set, which is 7.5 seconds.
fn run_timed(
  edit order: Order,
  edit hot_steps: [Int],
  edit finger: Finger,
  seconds: Int,
  place: Vec2? = none,
) {
  for _ in 0..seconds * 60 {
    for index, c in order.souffle.cells {
      if c.temperature >= 80_000 { hot_steps[index] += 1 }
    }

    _ = finger.step(edit order, place)
    expect order.souffle.cells.map(c => c.is_set) == hot_steps.map(steps => steps >= 450)
  }
}

fn set_count(order: Order) -> Int { order.souffle.cells.count(c => c.is_set) }

test "a half-baked dish that cools and goes back in the oven carries on from where it stopped" {
  set_time_limit(60s)
  var order = poured_for(9), finger = Finger {}, hot_steps = List.filled(grid.cell_count, 0)
  order.bake()
  run_timed(edit order, edit hot_steps, edit finger, 18)

  is_by_hand = each(false, true)
  place = if is_by_hand { some(vec2(122, 58)) } else { none }
  if not is_by_hand { order.take_out() }
  run_timed(edit order, edit hot_steps, edit finger, 40, place: place)
  half_baked = set_count(order)
  expect order.stage == :carrying and order.souffle.cells.all(c => c.temperature < 80_000)
  expect 0 < half_baked < grid.cell_count / 2 and hot_steps.any(steps => 0 < steps < 450)

  if not is_by_hand { order.bake() }
  run_timed(edit order, edit hot_steps, edit finger, 40)
  expect order.stage == :baking and set_count(order) == grid.cell_count
}

test "nothing more is poured once the dish has left the counter, even with Pour left on" {
  var order = Order(:odile, wednesday_wish(:odile), 190, 1), finger = Finger {}
  order.start_filling()
  order.set_pouring(true)
  while not order.can_bake() { _ = order.step(Controls {}) }
  if each(false, true) { order.bake() } else { finger.hold(edit order, 0.1, vec2(46, 56)) }
  finger.hold(edit order, 3, vec2(80, 80))
  expect order.souffle.rows() == 5
}

// The dish is thrown at the oven from anywhere in the kitchen, at any speed that a drag can give
// it.
test "the dish comes out at rest in the oven, within 1.5 seconds, however soon it's asked for" (
  stop: (u8, u8),
  steps: u8,
  is_by_hand: Bool,
) {
  set_time_limit(120s)
  var order = poured_for(2.5), finger = Finger {}
  finger.hold(edit order, 0.1, vec2(46, 56))
  place = vec2(100, 28) + point_in(vec2(130, 96), stop)
  finger.hold(edit order, F32(steps) / 128, place)
  finger.drag(edit order, vec2(122, 60), vec2(122, 60), 1)
  expect order.stage == :baking

  for _ in 0..90 {
    if order.stage != :baking { break }
    if not is_by_hand { order.take_out() }
    on_dish = if is_by_hand { some(order.tray.at + vec2(0, 10)) } else { none }
    expect finger.step(edit order, on_dish) is none
  }

  expect order.stage == :carrying
  for _ in 0..120 {
    held = if finger.grip is :on_dish(offset) { some(order.tray.at + offset) } else { none }
    expect finger.step(edit order, held) is none
    expect (order.tray.at - plan.oven_place).length() < 1
  }
}

// A baked dish that has just been taken out, on an evening with trolleys.
fn among_trolleys(guest: Guest, steps_later: Int) -> Order {
  var order = Order(guest, wednesday_wish(guest), 190, 1, has_trolleys: true)
  order.start_filling()
  run(edit order, 2.5, controls: tipping_the_bowl)
  order.bake()
  run(edit order, 5 + F32(steps_later) / 60)
  order.take_out()
  order
}

// At 99.9 a walk is as brisk as it can be. After each knock, the dish is lifted over the trolley.
test "each trolley's bell and sign come two seconds before its knock, at any walk" (
  steps_later: u8,
  is_brisk: Bool,
) {
  set_time_limit(120s)
  var order = among_trolleys(:critic, 2 * Int(steps_later))
  speed: F32 = if is_brisk { 99.9 } else { 90 }
  var rung = List<F32>(), knocks = 0, lifted_until: F32 = 0
  while order.stage == :carrying {
    before = cues.listen(order)
    height: F32 = if order.tray.at.x < lifted_until { 80 } else { 48 }
    jolt = order.step(Controls {
      steering: vec2(speed, ((height - order.tray.at.y) * 2.5).clamp(-50, 50)),
    })

    if cues.between(before, cues.listen(order), jolt) is some(:trolley_bell)
        and rung.size < 3
        and order.trolley_warnings().has(plan.trolley_runs[rung.size]) {
      rung.push(order.time())
    }

    if rung.size > knocks {
      expect order.trolley_warnings().has(plan.trolley_runs[knocks])
    }

    if jolt?.cause == :trolley and order.tray.at.x > lifted_until {
      expect order.time() - rung[knocks] >= 2
      lifted_until = plan.trolley_runs[knocks] + 70
      knocks += 1
    }
  }

  expect knocks == 3
}

test "a dish on its way back is warned too, and one whose table comes first is never warned" {
  set_time_limit(60s)
  var order = among_trolleys(:margot, 0)
  while order.tray.at.x < 900 {
    run(edit order, 0.1, controls: Controls { steering: vec2(90, 50) })
  }

  while order.tray.at.x > 800 {
    run(edit order, 0.1, controls: Controls { steering: vec2(-90, 0) })
  }

  expect order.trolley_warnings() == [535, 859]

  var first = among_trolleys(:odile, 0)
  while first.verdict is none {
    expect first.step(Controls { steering: vec2(90, 0) })?.cause != :trolley
    expect first.trolley_warnings().is_empty()
  }
}
