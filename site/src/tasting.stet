// How the tasting is acted out: a ruler goes up, and the spoon digs, shows what it found, and is
// eaten from. The spoonful is only in the picture, and takes no cells from the dish.
import shading { Vec2, mix, smoothstep, vec2 }
import ./guest_art { mouth, resting_hand }
import ./measures { measure }
import ./order { Order, spoon_time, verdict_time }
import ./plan
import ./section { china_thickness, half_width, rim }
import ./section_art { Spoonful }
import ./sketch { Shape, box, line, oval, placed }

const silver = 0xdfe6f0
const handle = vec2(15, 6)

// `spoon` is its bowl, measured from the floor under the table. `level` is 1 while that's held flat
// under a spoonful, and `gape` is the guest's mouth.
pub data Pose { spoon: Vec2, hand: Vec2, level: F32 = 0, gape: F32, spoonful: Spoonful }

pub const waiting = Pose {
  spoon: resting_hand + vec2(-2, 13),
  hand: resting_hand,
  gape: 0,
  spoonful: Spoonful {},
}

pub fn pose_of(order: Order) -> Pose {
  if order.stage != :tasting { return waiting }
  time = order.stage_time() - spoon_time
  last = verdict_time - spoon_time
  (raised, dug) = (smoothstep(-1.1, -0.4, time), smoothstep(-0.4, 0.4, time))
  (lifted, carried) = (smoothstep(0.5, 1.5, time), smoothstep(last - 1, last - 0.4, time))
  (eaten, lowered) =
    (smoothstep(last - 0.8, last - 0.3, time), smoothstep(last - 0.2, last + 0.6, time))

  found = order.verdict?.found else measure(order.souffle)
  (height, softness) = (rim + F32(found.rise) / 5, F32(found.soft) / 30)
  (tip, length) = (vec2(2, height * 0.42), height * 0.63)

  // The piece shrinks to fit the spoon as it comes clear, and a long one falls on its side.
  laid = smoothstep(0.7, 1.4, time)
  size = mix(1, min(9.2 / length, 0.62), laid) * (1 - eaten)
  pit = tip + vec2(0, plan.table_top + china_thickness)
  spoon = waiting.spoon
    .mix(pit + vec2(2, 20), raised)
    .mix(pit, dug)
    .mix(pit + vec2(8, 19), lifted)
    .mix(mouth - vec2(4, 0.5), carried)
    .mix(waiting.spoon, lowered)
  grip = (resting_hand - waiting.spoon)
    .mix(handle, raised)
    .mix(vec2(14, -2), lifted)
    .mix(vec2(-12, -4), carried)
    .mix(resting_hand - waiting.spoon, lowered)
  Pose {
    spoon,
    hand: spoon + grip,
    level: lifted * (1 - lowered),
    gape: max(carried, lifted * 0.4) * (1 - smoothstep(last - 0.3, last - 0.1, time)),
    spoonful: if time < 0.5 {
      Spoonful {}
    } else {
      Spoonful {
        tip,
        length,
        moved: spoon - pit + vec2(0, (1 + min(length / 2, 2.4) * size - length / 2) * laid),
        angle: if length > 8 { laid * 1.4 } else { 0 },
        size,
        softness: min(softness, 1.4),
        ooze: smoothstep(1, 5, time),
      }
    },
  }
}

pub fn spoon(pose: Pose, table_x: F32) -> List<Shape> {
  along = pose.hand - pose.spoon
  placed(
    [
      line(pose.spoon, pose.hand, 1, silver),
      oval(pose.spoon.x, pose.spoon.y, 10, 3.6, silver)
        .turned(along.y.atan2(along.x) * (1 - pose.level)),
    ],
    vec2(table_x, 0),
  )
}

// It's marked in centimeters from the rim, and is green where a soufflé earns three stars. A red
// mark keeps the height that was judged, since the soufflé goes on sinking.
pub fn ruler(order: Order) -> List<Shape> {
  if order.stage != :tasting { return [] }
  fine = F32(order.wish.rise) / 5
  var shapes: List<Shape> = [
    box(0, -rim - china_thickness, 3, rim + china_thickness + 15, 0xe8c48a),
    box(0, fine, 2.4, 14.7 - fine, 0x7cc468).finished(:flat),
  ]
  for k in 0..=7 {
    shapes.push(box(0.6, F32(k) * 2, 1.6, 0.25, 0x2a1814, rounding: 0).finished(:flat))
  }

  if order.verdict is some(verdict) {
    shapes.push(box(0.8, F32(verdict.found.rise) / 5 - 0.4, 5.5, 0.8, 0xe02a1e))
  }

  alpha = smoothstep(0.6, 1.1, order.stage_time())
  placed(
    shapes.map(shape => Shape { ..shape, alpha }),
    order.tray.at + vec2(-half_width - 5.5, rim + china_thickness),
  )
}
