import ./chef
import ./order { Controls, Order }

fn slips(night: Night) -> List<Text> {
  wishes_for(night, 1).map(wish => "{wish.crust.label} and {wish.middle.label}")
}

test "Wednesday's, Thursday's and Friday's orders are the ones on the card" {
  expect slips(:wednesday) == [
    "golden and creamy",
    "golden and molten",
    "golden and creamy",
    "golden and just set",
    "golden and creamy",
  ]
  expect wishes_for(:wednesday, 1).map(wish => wish.rise) == [46, 40, 38, 42, 34]
  expect slips(:thursday) == [
    "dark and molten",
    "blond and creamy",
    "golden and just set",
    "blond and molten",
    "dark and creamy",
  ]
  expect slips(:friday) == slips(:wednesday)
}

// The chef starts after the bowl has stood for `idle` steps. He must earn nine stars with no jolt,
// and have no more than a fifth of his height to spare.
fn expect_just_in_reach(guest: Guest, wish: Wish, has_trolleys: Bool, seed: Int, idle: Int) {
  var order = Order(guest, wish, 185, seed, has_trolleys: has_trolleys)
  for _ in 0..idle { _ = order.step(Controls {}) }
  while order.verdict is none { expect order.step(chef.play(edit order)) is none }
  expect order.verdict is some(verdict)
    and verdict.stars() == 9
    and wish.rise * 5 >= verdict.found.rise * 4
}

test "every order that Friday or Saturday can bring is just within the chef's reach" {
  set_time_limit(60s)
  (guest, (crust, middle)) = (Guest.all[each(0..5)], pairs[each(0..9)])
  expect_just_in_reach(guest, past_trolleys(guest, crust, middle), true, Int(guest) + 1, 0)
}

// Only an evening's first bowl can stand waiting for him.
test "the chef earns nine stars from Thursday on, whatever the batch and whenever he's left alone" (
  seed: u16,
  idle: u8,
  guest: Guest,
) {
  set_time_limit(120s)
  night = each(Night.thursday, :saturday)
  wish = wishes_for(night, seed)[Int(guest)]
  expect_just_in_reach(
    guest,
    wish,
    night.has_trolleys,
    seed,
    if guest == :odile { 15 * Int(idle) } else { 0 },
  )
}
