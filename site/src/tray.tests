fn pull(edit tray: Tray, x: F32, y: F32, steps: Int, doors: [Door] = []) -> List<Jolt> {
  var jolts = List<Jolt>()
  for _ in 0..steps {
    if tray.carry(vec2(x, y), doors, 1.0 / 60) is some(jolt) { jolts.push(jolt) }
  }

  jolts
}

test "starting, walking and stopping jolt nothing" {
  var tray = Tray(vec2(300, 55))
  expect pull(edit tray, 90, 0, 120).is_empty()
  expect pull(edit tray, 0, 0, 120).is_empty()
  expect tray.at.x.is_near(480, 1)
}

test "running jolts at each step, and turning back at a run is worse" {
  var tray = Tray(vec2(300, 55))
  run = pull(edit tray, 500, 0, 120)
  expect run.count(jolt => jolt.cause == :footfall) >= 7
  expect pull(edit tray, -500, 0, 30).any(jolt => jolt.cause == :lurch and jolt.force > 200)
}

test "a shut door knocks once and bars the way, and an open one doesn't" {
  var blocked = Tray(vec2(150, 55)), free = Tray(vec2(150, 55))
  knocks = pull(edit blocked, 90, 0, 70, doors: [Door { hinge: 220, angle: 0, spin: 0 }])
  expect knocks.count(jolt => jolt.cause == :door and jolt.force > 300) == 1
  expect blocked.at.x < 206
  expect pull(edit free, 90, 0, 120, doors: [Door { hinge: 220, angle: 1.2, spin: 0 }]).is_empty()
  expect free.at.x > 300
}

test "crouching is slow, and takes the soufflé below the sills" {
  var tray = Tray(vec2(300, 55))
  _ = pull(edit tray, 500, -500, 180)
  expect tray.velocity.x.is_near(62, 1) and tray.crown().y < plan.sill - 12
}
