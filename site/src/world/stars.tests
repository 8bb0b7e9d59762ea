import ../helpers { Recipe }

test "an evening is entered each time that its fifth verdict is spoken, and a best never falls" {
  set_time_limit(120s)
  var world = World()
  earn(edit world, [6, 6, 6, 6])
  deliver_for(edit world, 5)
  run_until(edit world, now => now.order.verdict is not none)
  expect world.book == Book()
  expect hear_verdict(edit world) == 5
  expect world.book.best(:wednesday) == 29 and not world.book.is_open(:thursday)

  world.start_again()
  earn(edit world, [6])
  expect world.book.best(:wednesday) == 30
  expect world.book.is_open(:thursday) and not world.book.is_open(:friday)

  world.start_again()
  earn(edit world, [2])
  expect world.stars_tonight() == 26 and world.book.best(:wednesday) == 30
}

test "the chef's dishes count in the tally, but not in the book" {
  set_time_limit(120s)
  var world = World()
  world.toggle_chef()
  expect hear_verdict(edit world) == 9 and world.is_chefs_dish
  world.toggle_chef()
  world.next_guest()
  earn(edit world, [7])

  world.toggle_chef()
  wait(edit world, 1)
  deliver(edit world, Recipe { folds: 8, pour: 6, oven: 195, bake: 28, pause: 0 })
  expect hear_verdict(edit world) == 8 and world.is_chefs_dish
  world.next_guest()
  earn(edit world, [7])

  deliver_for(edit world, 6)
  world.toggle_chef()
  wait(edit world, 3)
  world.toggle_chef()
  expect hear_verdict(edit world) == 6 and not world.is_chefs_dish
  expect world.stars_tonight() == 37 and world.book.best(:wednesday) == 20

  world.toggle_chef()
  run_until(edit world, now => now.order.guest == :odile)
  run_until(edit world, now => now.stars_from(:critic) is not none)
  expect world.stars_tonight() == 45 and world.evening.night == :wednesday
  expect world.book.best(:wednesday) == 20 and not world.book.is_open(:thursday)
}

test "a dish is the chef's after a moment at any stage, and a fresh bowl is only if he stays" {
  stage = each(order.Stage.folding, :filling, :baking, :carrying)
  var world = World()
  if stage != :folding { pour_rows(edit world, 5) }
  if stage is :baking | :carrying { world.command(:bake) }
  wait(edit world, 2)
  if stage == :carrying { world.command(:take_out) }
  expect world.order.stage == stage and not world.is_chefs_dish

  world.toggle_chef()
  stays = each(false, true)
  if not stays { world.toggle_chef() }
  expect world.is_chefs_dish
  throw_away(edit world)
  expect world.is_chefs_dish == stays
}
