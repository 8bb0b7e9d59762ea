import ../bowl { Bowl }
import ../helpers { Recipe }

type Waste = fresh_batter | tip_back | throw_away | try_again | serve
type Wastes = List<Waste> where it.size <= 8

// Leaves the chef alone until the fifth verdict, and expects all the stars and no jolt.
fn expect_a_perfect_evening(edit world: World) {
  while world.own_total() is none { expect_no_jolt(edit world, 60) }
  expect world.stars_tonight() == 45
}

// ## One guest after another

test "an evening adds up its five guests' stars, and then starts afresh" {
  set_time_limit(120s)
  var world = World()
  world.toggle_chef()
  run_until(edit world, now => now.stars_from(:critic) is not none)
  expect world.stars_tonight() == 45
  world.next_guest()
  expect world.order.guest == :odile and world.stars_tonight() == 0
}

test "left alone, the chef earns 45 with no knock on each evening, and then repeats it" {
  set_time_limit(120s)
  night = Night.all[each(0..4)]
  var world = world_on(night)
  world.toggle_chef()
  for _ in 0..2 {
    expect_a_perfect_evening(edit world)
    run_until(edit world, now => now.order.guest == :odile)
    expect world.evening.night == night and world.evening.spares == night.spares
  }

  expect world.book.best(night) == 0
}

test "only Friday and Saturday have trolleys" {
  set_time_limit(60s)
  night = Night.all[each(0..4)]
  var world = world_on(night)
  dash = Recipe { folds: 0, pour: 3, oven: 185, bake: 5, pause: 0 }
  deliver(edit world, dash)
  _ = hear_verdict(edit world)
  world.next_guest()

  pour_rows(edit world, 5)
  bake_for(edit world, 5 * 60)
  world.command(:take_out)
  world.steer(Arrows { right: 1 })
  has_rung = frame(edit world, 15 * 60).has(:trolley_bell)
  is_held_up = world.order.stage == :carrying
  expect [has_rung, is_held_up] == [night is :friday | :saturday; 2]
}

test "twenty Saturdays each have five different pairs, which a retry keeps and the chef can cook" {
  set_time_limit(300s)
  var world = world_on(:saturday)
  var seen = Set<(guests.Crust, guests.Middle)>()
  var menus = Set<List<guests.Wish>>()
  for count in 0..20 {
    if count % 4 == 0 {
      world = World(book: world.book, luck: 1000 * count)
    } else {
      choose_from_book(edit world, :saturday)
    }

    wishes = copy world.evening.wishes
    pairs = wishes.map(wish => (wish.crust, wish.middle))
    expect Set.of(pairs).size == 5
    for pair in pairs { _ = seen.add(pair) }
    _ = menus.add(wishes)

    pour_rows(edit world, 1)
    throw_away(edit world)
    world.toggle_chef()
    _ = hear_verdict(edit world)
    world.start_again()
    expect world.evening.spares == 0 and world.order.wish == wishes[0]
    expect_a_perfect_evening(edit world)
    expect world.evening.wishes == wishes
  }

  expect seen.size == 9 and menus.size == 20
}

// ## Retries and spares

test "trying again gives the stars back, and nobody is skipped unfed" {
  set_time_limit(60s)
  var world = World()
  world.toggle_chef()
  run_until(edit world, now => now.stars_tonight() > 0)
  world.start_again()
  world.next_guest()
  expect world.order.guest == :odile and world.stars_tonight() == 0
}

test "on Wednesday, ten retries in a row all work" {
  set_time_limit(120s)
  var world = World()
  for _ in 0..10 {
    deliver(edit world, Recipe { folds: 0, pour: 3, oven: 185, bake: 2, pause: 0 })
    _ = hear_verdict(edit world)
    world.start_again()
    expect world.order.stage == :folding and world.evening.spares is none
  }
}

test "on Wednesday, Fresh batter acts at once on batter that's been tipped back" {
  var world = poured(2, folds: 1)
  world.command(:tip_back)
  world.ask_for_fresh_batter()
  expect world.pause is none and world.order.bowl == Bowl()
}

test "tipping back is free, but throwing that batter away still asks and takes a spare" {
  var world = world_on(:thursday)
  world.command(:fill)
  world.command(:tip_back)
  world.ask_for_fresh_batter()
  expect world.pause is none and world.evening.spares == 2

  for spares in [2, 1, 0] {
    pour_rows(edit world, 2)
    world.command(:tip_back)
    expect world.pause is none and world.evening.spares == spares

    // Tipping back an empty dish doesn't make the batch new.
    world.command(:fill)
    world.command(:tip_back)
    world.ask_for_fresh_batter()
    expect world.pause == some(Pause.fresh_batter)
    world.answer(:throw_away)
    expect world.evening.spares == max(spares - 1, 0) and world.order.has_poured() == (spares == 0)
  }
}

// The test keeps its own count of the batches, and then has the chef finish the evening.
test "however batter is wasted, seven batches at most are poured, and all five guests are served" (
  wastes: Wastes,
) {
  set_time_limit(300s)
  var world = world_on(:thursday), spares = 2, batches = 0, is_poured = false
  for waste in wastes {
    if world.order.guest.is_last() { break }
    if waste != :fresh_batter and world.order.souffle.cells.is_empty() {
      if not is_poured { batches += 1 }
      is_poured = true
      pour_rows(edit world, 1)
    }

    if waste is :try_again | :serve and world.order.stage != :tasting {
      world.toggle_chef()
      _ = hear_verdict(edit world)
      world.toggle_chef()
    }

    if waste == :tip_back { world.command(:tip_back) }
    was_empty = world.order.souffle.cells.is_empty()
    match waste {
      :fresh_batter | :tip_back | :throw_away => throw_away(edit world)
      :try_again => world.start_again()
      :serve => world.next_guest()
    }

    is_retry = is_poured and waste != :serve
    is_poured = is_retry and spares == 0
    expect world.order.has_poured() == is_poured
    expect world.order.souffle.cells.is_empty() == (not is_poured or was_empty)
    if is_retry and spares > 0 { spares -= 1 }
    expect world.evening.spares == spares
  }

  waiting = 5 - Int(world.order.guest) - (if is_poured { 1 } else { 0 })
  world.toggle_chef()
  run_until(edit world, now => now.own_total() is not none)
  expect batches + waiting == 7 - spares
}
