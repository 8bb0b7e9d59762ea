import ../bowl { Bowl }
import ../plan

type Takeover = switch_off | arrow | tap | command(Command)
type ChefsSteps = Int where 1 <= it <= 720

test "Take it out does nothing just after Into the oven, and works two seconds after" {
  var world = full_dish_in_oven(laptop, 0)
  steps_later = each(3, 9, 15)
  expect_no_jolt(edit world, steps_later)
  world.command(:take_out)
  expect_no_jolt(edit world, 120 - steps_later)
  expect world.order.stage == :baking and world.order.souffle.cells[0].temperature > 30_000

  world.command(:take_out)
  expect_to_stay(edit world, plan.oven_place, 2)
  expect world.order.stage == :carrying
}

test "a finger that's still holding the bowl as it's tipped back neither stirs nor pours" {
  var world = World()
  world.command(:fill)
  press_on(edit world, vec2(0, 55))
  wait(edit world, 2)
  expect world.order.souffle.rows() > 0
  world.command(:tip_back)
  world.drag(Pointer { id: 1, at: vec2(0.6, 0.8) })
  wait(edit world, 2)
  expect world.order.bowl == Bowl()
  world.command(:fill)
  wait(edit world, 5)
  expect world.order.souffle.rows() == 0

  world.release(1)
  press_on(edit world, vec2(0, 55))
  wait(edit world, 2)
  expect world.order.souffle.rows() > 0
}

// He folds for the first six seconds or so, and pours for the next five.
test "however and whenever the player takes over, the batter only gets what that control asks for" (
  steps: ChefsSteps,
  takeover: Takeover,
) {
  set_time_limit(120s)
  var world = World()
  world.toggle_chef()
  _ = frame(edit world, steps)
  left = copy world.order
  match takeover {
    :switch_off => world.toggle_chef()
    :arrow => world.steer(Arrows { up: 1 })
    :tap => {
      press_on(edit world, plan.bowl_place)
      world.release(1)
    }
    :command(command) => world.command(command)
  }

  wait(edit world, 3)
  expect not world.is_chef_cooking
  if takeover == :command(:fold) and left.stage == :folding {
    expect world.order.bowl.evenness() > left.bowl.evenness()
    expect world.order.bowl.evenness() < left.bowl.evenness() + 0.3
  } else {
    expect world.order.bowl.air == left.bowl.air and world.order.bowl.whites == left.bowl.whites
  }

  starts_pouring = takeover == :command(:pour) and not left.keeps_pouring
  expect world.order.keeps_pouring == starts_pouring
  if not starts_pouring and takeover != :command(:tip_back) {
    expect world.order.souffle.rows() == left.souffle.rows()
  }
}
