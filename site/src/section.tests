import ./heat

test "the picture is as tall as the cells are, and has a dome while it rises" {
  var dish = Souffle()
  for _ in 0..13 { dish.pour_row([360; columns], 1) }
  for _ in 0..500 { dish.tick(heat.oven_at(190)) }

  surface = patches(dish, 0)[12 * columns..].map(patch => patch.top)
  expect surface.sum().is_near(F32(dish.cells.sum(c => c.height())) / 1000, 0.5)
  expect surface[12] > surface[0] and surface[12] > surface[23]
}
