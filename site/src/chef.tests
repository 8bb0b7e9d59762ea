import ./guests { Guest, Verdict, Wish }
import ./menu { wednesday_wish }

// The chef cooks. If there's a `speed`, he then goes straight to the table at that speed.
fn served(guest: Guest, speed: F32? = none) -> (Verdict, List<tray.Jolt>) {
  var order = Order(guest, wednesday_wish(guest), 190, 1), jolts = List<tray.Jolt>()
  for _ in 0..180 * 60 {
    var controls = play(edit order)
    if speed is some(pace) { controls.steering.x = pace }
    if order.step(controls) is some(jolt) { jolts.push(jolt) }
    if order.verdict is some(verdict) { return (verdict, jolts) }
  }

  panic("the soufflé never arrived")
}

test "a careful cook can get nine stars from every guest, without a jolt" {
  set_time_limit(60s)
  (verdict, jolts) = served(Guest.all[each(0..5)])
  expect verdict.stars() == 9
  expect jolts.is_empty()
}

test "both charging and dawdling cost height" {
  set_time_limit(60s)
  expect served(:critic, speed: 150).0.height.stars < 2
  expect served(:critic, speed: 35).0.height.stars < 2
}

test "running up to the table lands the dish with a jolt" {
  set_time_limit(60s)
  var order = Order(:odile, wednesday_wish(:odile), 190, 1), last: tray.Jolt? = none
  while order.stage != :carrying { _ = order.step(play(edit order)) }
  while order.stage == :carrying { last = order.step(Controls { steering: vec2(150, 0) }) }
  expect last is some(jolt) and jolt.cause == :landing and jolt.force > 150
}

test "the spoon opens the middle, after the guest has judged it" {
  set_time_limit(60s)
  var order = Order(:odile, wednesday_wish(:odile), 190, 1), before = copy order
  while order.verdict is none {
    before = order
    _ = order.step(play(edit order))
  }

  middle = 7 * 24 + 17
  expect order.verdict?.found == measure(before.souffle)
  expect order.souffle.open_pockets()[middle] and not before.souffle.open_pockets()[middle]
}

// Leaves the chef alone with an order, and expects no jolt.
fn left_alone(take order: Order) -> Verdict {
  while order.verdict is none { expect order.step(play(edit order)) is none }
  order.verdict else panic("it was tasted")
}

test "the chef can bring any crust and middle to any table, past the trolleys" {
  set_time_limit(60s)
  wish = Wish { crust: Crust.all[each(0..3)], middle: Middle.all[each(0..3)], rise: 20 }
  expect left_alone(Order(Guest.all[each(0..5)], wish, 190, 1, has_trolleys: true)).stars() == 9
}

// The Critic's dish, which comes out of the oven after this many steps.
fn taken_out_after(steps: Int) -> Order {
  var order = Order(:critic, wednesday_wish(:critic), 190, 1, has_trolleys: true)
  order.start_filling()
  order.set_pouring(true)
  while not order.can_bake() { _ = order.step(Controls {}) }
  order.bake()
  for _ in 0..steps { _ = order.step(Controls {}) }
  order.take_out()
  order
}

type BakingSteps = Int where 400 <= it <= 3000

test "the chef is never jolted, however the doors and the trolleys fall" (steps: BakingSteps) {
  set_time_limit(120s)
  _ = left_alone(taken_out_after(steps))
}

test "the chef doesn't stop in the kitchen doorway when he can only just get through" {
  set_time_limit(60s)
  _ = left_alone(taken_out_after(each(797, 2520)))
}

test "the chef lifts a low dish that he's handed near a trolley, and gets it to the table" (
  steps: BakingSteps,
  ahead: u8,
) {
  set_time_limit(120s)
  var order = taken_out_after(steps)
  while order.tray.at.x < 330 + F32(ahead) / 2.5 {
    _ = order.step(Controls { steering: vec2(90, -50) })
  }

  _ = left_alone(order)
}
