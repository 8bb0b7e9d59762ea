// The swinging doors, the trolleys and the drafts. They have no state, since the time alone says
// what each is doing.
import shading { Vec2, abs, mix, sin, smoothstep, vec2 }
import ./cell { degree }
import ./heat { Climate }
import ./plan

pub const door_width: F32 = 34
pub const draft_reach: F32 = 72
pub const lamp_height: F32 = 118

// A door that has swung further than this is out of the way.
pub const clear_angle: F32 = 0.72

// `angle` is zero when the door is shut, and `spin` is how fast that's changing.
pub data Door { hinge: F32, angle: F32, spin: F32 }

pub fn doors_at(time: F32) -> List<Door> {
  plan.doors.map(hinge => {
    pace = 1.05 + hinge / 5000
    phase = time * pace + hinge
    Door { hinge, angle: 1.45 * sin(phase), spin: 1.45 * pace * phase.cos() }
  })
}

pub fn Door.is_in_the_way(self) -> Bool { abs(@angle) < clear_angle }

pub fn Door.edge(self) -> F32 { @hinge + sin(@angle) * door_width }

pub fn Door.edge_speed(self) -> F32 { @angle.cos() * @spin * door_width }

pub const trolley_half_width: F32 = 17

// The top of a trolley's load.
pub const trolley_top: F32 = 64

// How far a trolley rolls to each side of the middle of its run.
pub const trolley_reach: F32 = 33

pub data Trolley { x: F32, speed: F32 }

pub fn trolleys_at(time: F32) -> List<Trolley> {
  plan.trolley_runs.map(middle => {
    pace = 0.8 + middle / 8000
    phase = time * pace + middle
    Trolley { x: middle + trolley_reach * sin(phase), speed: trolley_reach * pace * phase.cos() }
  })
}

// How hard the wind is blowing in at a window, from 0 to 1.
pub fn gust_at(window: F32, time: F32) -> F32 {
  0.12 + 0.88 * smoothstep(-0.5, 0.4, sin(time * 0.95 + window * 0.37))
}

// How much of a draft there is at a place, from 0 to 1. There's shelter under the sills.
pub fn draft_at(at: Vec2, time: F32) -> F32 {
  plan.windows.sum(
    window => gust_at(window, time) * smoothstep(draft_reach, 35, abs(at.x - window))
  ) * smoothstep(plan.sill - 12, plan.sill + 4, at.y)
}

pub fn climate_at(at: Vec2, time: F32) -> Climate {
  lamplight = plan.tables.sum(x => smoothstep(55, 15, (at - vec2(x, lamp_height)).length()))
  draft = draft_at(at, time)
  Climate {
    temperature: (mix(20 + 50 * lamplight, -15, draft) * degree).to_int_clamped(),
    breeze: heat.still_room.breeze + (draft * 550).to_int_clamped(),
  }
}

test "a window is bitter in a gust, but not below its sill, and a lamp is warm" {
  coldest =
    List.filled_by(70, k => F32(k) / 10).max_by(time => gust_at(325, time)) else panic("no times")
  expect climate_at(vec2(325, 80), coldest) == Climate { temperature: -15_000, breeze: 625 }
  expect climate_at(vec2(325, 48), coldest) == heat.still_room
  expect climate_at(vec2(420, 105), coldest).temperature == 70_000
}
