fn airy_cell() -> Cell { Cell { air: 350, pocket: 350, wall: 600 } }

// Brings the cell toward a temperature by up to a fifth of a degree a tick, and keeps it there.
fn hold_at(edit cell: Cell, degrees: Int, seconds: Int) {
  for _ in 0..seconds * ticks_per_second {
    cell.tick((degrees * degree - cell.temperature).clamp(-200, 200))
  }
}

test "warmth turns water to steam, which swells the pocket" {
  var cell = airy_cell()
  hold_at(edit cell, 75, 20)
  expect cell.steam > 500 and cell.liquid == water_per_cell - cell.steam
  expect cell.pocket > 900
}

test "a cell that's only warm never sets, and falls all the way back" {
  var cell = airy_cell()
  hold_at(edit cell, 79, 120)
  expect not cell.is_set and not cell.is_raw()
  hold_at(edit cell, 20, 60)
  expect cell.pocket < 370
}

test "a cell sets on its 150th hot tick" {
  var cell = airy_cell()
  for _ in 0..150 {
    expect not cell.is_set
    cell.temperature = 80_000
    cell.tick(0)
  }

  expect cell.is_set
}

test "a set wall holds most of its height in the cold" {
  var cell = airy_cell()
  hold_at(edit cell, 90, 30)
  risen = cell.pocket
  hold_at(edit cell, 0, 60)
  expect cell.is_set and cell.steam < 20
  expect risen * 3 / 5 < cell.pocket < risen
}

test "a jolt bursts a swollen pocket, and spares a small one" {
  var small = airy_cell(), swollen = airy_cell()
  hold_at(edit swollen, 78, 20)
  small.shake(700)
  swollen.shake(700)
  expect swollen.is_burst and not small.is_burst
}
