import ./menu { wednesday_wish }
import ./order { Controls }

test "no steam is seen until some escapes, and then it's over the dish" {
  var baking = Order(:odile, wednesday_wish(:odile), 220, 1), puffs = Puffs()
  baking.start_filling()
  baking.set_pouring(true)
  for step in 0..25 * 60 {
    if step == 6 * 60 { baking.bake() }
    _ = baking.step(Controls {})
    puffs.step(baking)
    expect puffs.all.is_empty() or baking.souffle.cells.any(c => c.escaped > 0)
  }

  expect puffs.all.size > 10
  expect puffs.all.all(puff => 100 < puff.at.x < 144 and puff.at.y > 63)
}
