import ../bowl { Bowl }

test "keeping the batter goes on from the same moment, and throwing it away keeps the guest" {
  set_time_limit(60s)
  var world = World()
  world.toggle_chef()
  run_until(edit world, now => now.order.guest == :colonel and now.order.stage == :baking)
  wait(edit world, 10)
  var unasked = copy world
  world.ask_for_fresh_batter()
  world.steer(Arrows { right: 1 })
  wait(edit world, 60)
  world.answer(:keep)
  expect world == unasked
  expect frame(edit world, 60) == frame(edit unasked, 60)
    and world == unasked
    and world.is_chef_cooking

  throw_away(edit world)
  expect world.order.guest == :colonel and world.stars_tonight() == 9
  expect world.order.stage == :folding and world.order.souffle.cells.is_empty()

  wait(edit world, 2)
  expect world.order.bowl != Bowl()
  world.ask_for_fresh_batter()
  expect world.pause is none and world.order.bowl == Bowl()
}

test "nothing moves while the book is open, and the arrow keys don't stop the chef" {
  set_time_limit(60s)
  var world = World()
  world.toggle_chef()
  wait(edit world, 25)
  unread = copy world
  world.open_book()
  world.steer(Arrows { up: 1 })
  wait(edit world, 60)
  world.choose(:wednesday)
  wait(edit world, 60)
  world.answer(:keep)
  world.close_book()
  expect world == unread and world.order.stage == :baking
}

test "a shut evening can't be chosen, and an open one only asks if there's something to lose" {
  set_time_limit(120s)
  var world = World()
  choose_from_book(edit world, :thursday)
  expect world.evening.night == :wednesday and world.pause == some(Pause.book)

  world.close_book()
  fold(edit world, 1)
  choose_from_book(edit world, :wednesday)
  expect world.pause is none and world.order.bowl == Bowl()

  pour_rows(edit world, 1)
  choose_from_book(edit world, :wednesday)
  expect world.pause == some(Pause.leaving(:wednesday))
  world.answer(:throw_away)

  earn(edit world, [6])
  choose_from_book(edit world, :wednesday)
  expect world.pause == some(Pause.leaving(:wednesday)) and world.stars_tonight() == 6
  world.answer(:keep)
  world.close_book()

  earn(edit world, [6, 6, 6, 6])
  var retrying = copy world
  retrying.start_again()
  choose_from_book(edit retrying, :thursday)
  expect retrying.pause == some(Pause.leaving(:thursday))

  choose_from_book(edit world, :thursday)
  expect world.pause is none and world.evening.night == :thursday and world.stars_tonight() == 0
}
