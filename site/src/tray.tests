fn pull(edit tray: Tray, x: F32, y: F32, steps: Int, doors: [Door] = []) -> List<Jolt> {
  var jolts = List<Jolt>()
  for _ in 0..steps {
    if tray.carry(vec2(x, y), doors, [], 1.0 / 60) is some(jolt) { jolts.push(jolt) }
  }

  jolts
}

test "starting, walking and stopping jolt nothing" {
  var tray = Tray(vec2(300, 55))
  expect pull(edit tray, 90, 0, 120).is_empty()
  expect pull(edit tray, 0, 0, 120).is_empty()
  expect tray.at.x.is_near(480, 1)
}

test "running jolts at each step, and turning back at a run is worse" {
  var tray = Tray(vec2(300, 55))
  run = pull(edit tray, 500, 0, 120)
  expect run.count(jolt => jolt.cause == :footfall) >= 7
  expect pull(edit tray, -500, 0, 30).any(jolt => jolt.cause == :lurch and jolt.force > 200)
}

test "a shut door knocks once and bars the way, and an open one doesn't" {
  var blocked = Tray(vec2(150, 55)), free = Tray(vec2(150, 55))
  knocks = pull(edit blocked, 90, 0, 70, doors: [Door { hinge: 220, angle: 0, spin: 0 }])
  expect knocks.count(jolt => jolt.cause == :door and jolt.force > 300) == 1
  expect blocked.at.x < 206
  expect pull(edit free, 90, 0, 120, doors: [Door { hinge: 220, angle: 1.2, spin: 0 }]).is_empty()
  expect free.at.x > 300
}

test "crouching is slow, and takes the soufflé below the sills" {
  var tray = Tray(vec2(300, 55))
  _ = pull(edit tray, 500, -500, 180)
  expect tray.velocity.x.is_near(62, 1) and tray.crown().y < plan.sill - 12
}

// Carries the dish among the real doors and trolleys, and keeps the time.
fn pull_among(edit tray: Tray, edit time: F32, x: F32, y: F32, steps: Int) -> List<Jolt> {
  var jolts = List<Jolt>()
  for _ in 0..steps {
    time += 1.0 / 60
    (doors, trolleys) = (hazards.doors_at(time), hazards.trolleys_at(time))
    if tray.carry(vec2(x, y), doors, trolleys, 1.0 / 60) is some(jolt) { jolts.push(jolt) }
  }

  jolts
}

test "each dining room has a trolley, which keeps a dish's width from the doors' swing and off the tables" {
  for step in 0..600 {
    for room, trolley in hazards.trolleys_at(F32(step) / 60) {
      (left, right) = (trolley.x - 17, trolley.x + 17)
      expect left > plan.doors[room] + hazards.door_width + 29.9
      expect right < (plan.doors.get(room + 1) else plan.far_wall) - hazards.door_width - 30

      // A dish has reached its table when it's within 24 of the middle.
      expect plan.tables.all(table => right < table - 24 - 15 or left > table + 24 + 15)
    }
  }
}

test "a trolley knocks a level or crouched dish, which can always be lifted over it or drawn back" (
  moment: u16,
  pushing: u8,
  height: u8,
) {
  room = each(0..3)
  middle = plan.trolley_runs[room]
  var tray = Tray(vec2(middle - 70, 28 + F32(height) / 8)), time = F32(moment) / 60
  var knocks = List<Jolt>()
  while knocks.is_empty() and tray.at.x < middle + 70 {
    knocks = pull_among(edit tray, edit time, 90, 0, 1)
  }

  expect knocks is [knock] and knock.cause == :trolley and knock.force >= 120

  // Walking on into it for a while neither gets through nor ends in the doorway.
  expect pull_among(edit tray, edit time, 90, 0, 2 * Int(pushing)).all(jolt => jolt.cause != :door)
  expect tray.at.x < hazards.trolleys_at(time)[room].x

  // The doors are left out here, since one that's shut bars the way back as it always has.
  var drawn_back = copy tray
  for step in 1..=60 {
    _ = drawn_back.carry(vec2(-90, 0), [], hazards.trolleys_at(time + F32(step) / 60), 1.0 / 60)
  }

  expect drawn_back.at.x < tray.at.x - 20

  _ = pull_among(edit tray, edit time, 90, 50, 240)
  expect tray.at.x > middle + 70
}

test "the up arrow clears a trolley with no jolt, from a stand, a walk or a crouch" (
  moment: u16,
  steps_walked: u8,
) {
  var tray = Tray(vec2(340, each(F32(28), 48))), time = F32(moment) / 60
  expect pull_among(edit tray, edit time, 90, 0, Int(steps_walked) / 8).is_empty()
  expect pull_among(edit tray, edit time, 90, 50, 200).is_empty() and tray.at.x > 600
}

test "a trolley rolls under a dish that's held high, and knocks one that's lowered onto it" (
  moment: u16,
) {
  var tray = Tray(vec2(535, 70)), time = F32(moment) / 60
  expect pull_among(edit tray, edit time, 0, 0, 600).is_empty() and tray.at == vec2(535, 70)
  expect hazards.climate_at(tray.crown(), time).temperature < 20_000  // The draft still reaches it.
  expect pull_among(edit tray, edit time, 0, -50, 180).any(jolt => jolt.cause == :trolley)
  expect abs(tray.at.x - hazards.trolleys_at(time)[0].x) > 30
}
