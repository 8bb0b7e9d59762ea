import ./guests { Guest, Verdict, usual_wish }

// The chef cooks. If there's a `speed`, he then goes straight to the table at that speed.
fn served(guest: Guest, speed: F32? = none) -> (Verdict, List<tray.Jolt>) {
  var order = Order(guest, usual_wish(guest), 190, 1), jolts = List<tray.Jolt>()
  for _ in 0..180 * 60 {
    var controls = play(edit order)
    if speed is some(pace) { controls.steering.x = pace }
    if order.step(controls) is some(jolt) { jolts.push(jolt) }
    if order.verdict is some(verdict) { return (verdict, jolts) }
  }

  panic("the soufflé never arrived")
}

test "a careful cook can get nine stars from every guest, without a jolt" {
  set_time_limit(60s)
  (verdict, jolts) = served(Guest.all[each(0..5)])
  expect verdict.stars() == 9
  expect jolts.is_empty()
}

test "both charging and dawdling cost height" {
  set_time_limit(60s)
  expect served(:critic, speed: 150).0.height.stars < 2
  expect served(:critic, speed: 35).0.height.stars < 2
}

test "running up to the table lands the dish with a jolt" {
  set_time_limit(60s)
  var order = Order(:odile, usual_wish(:odile), 190, 1), last: tray.Jolt? = none
  while order.stage != :carrying { _ = order.step(play(edit order)) }
  while order.stage == :carrying { last = order.step(Controls { steering: vec2(150, 0) }) }
  expect last is some(jolt) and jolt.cause == :landing and jolt.force > 150
}

test "the spoon opens the middle, after the guest has judged it" {
  set_time_limit(60s)
  var order = Order(:odile, usual_wish(:odile), 190, 1), before = copy order
  while order.verdict is none {
    before = order
    _ = order.step(play(edit order))
  }

  middle = 7 * 24 + 17
  expect order.verdict?.found == measure(before.souffle)
  expect order.souffle.open_pockets()[middle] and not before.souffle.open_pockets()[middle]
}
