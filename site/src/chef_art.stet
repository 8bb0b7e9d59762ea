// The chef as he is drawn, keeping up with whatever is being moved. No rule depends on this.
import math { tau }
import shading { Vec2, abs, direction, mix, saturate, sin, smoothstep, vec2 }
import ./bowl_art
import ./figure { Face, limb }
import ./order { Order, step_seconds }
import ./plan
import ./sketch { Shape, box, disc, line, oval, placed }

const skin = 0xf0b890
const whites = 0xfffaf0
const ground: F32 = -10

// `hand` is measured from the floor under him, and `alarm` fades after a jolt.
pub type ChefFigure {
  x: F32 = -42,
  hand: Vec2 = vec2(28, 90),
  hip: F32 = 38,
  pace: F32 = 0,
  pub alarm: F32 = 0,
}

pub fn ChefFigure.new() -> ChefFigure { ChefFigure {} }

pub fn ChefFigure.follow(edit self, order: Order) {
  (place, hand) = post(order)
  speed = ((place - @x) * 9).clamp(-190, 190)
  @x += speed * step_seconds
  @pace = mix(@pace, saturate(abs(speed) / 35), 0.2)
  @hip = mix(@hip, hip_height(order), 0.15)
  @hand = @hand.mix(hand.map(at => at - vec2(@x, 0)) else vec2(11, @hip + 14), 0.45)
  @alarm = max(@alarm - step_seconds, 0)
}

// He crouches to carry the dish low, and to peer into the oven.
fn hip_height(order: Order) -> F32 {
  match order.stage {
    :baking => 20
    :carrying => mix(15, 38, smoothstep(26, 50, order.tray.at.y))
    else => 38
  }
}

// Where he should stand, and what he should be holding.
fn post(order: Order) -> (F32, Vec2?) {
  match order.stage {
    :folding => (plan.bowl_place.x - 42, bowl_art.handhold(order))
    :filling => (plan.bowl_place.x - 20, bowl_art.handhold(order))
    :baking => (plan.oven_place.x - 47, none)
    :carrying => (order.tray.at.x - 33 + order.tray.velocity.x / 9, order.tray.at - vec2(5, 2.5))
    :tasting => (order.guest.table_x() - 46, none)
  }
}

pub fn ChefFigure.shapes(self, order: Order) -> List<Shape> {
  phase = @x / plan.stride * tau / 2
  hip = vec2(0, @hip + sin(order.time() * 2) * 0.3 - abs(phase.cos()) * @pace * 2)
  shoulder = hip + vec2(2 + @pace * 3, 34)
  joy = order.spoken_verdict().map(verdict => figure.joy_for(verdict.stars()))
    else (0.5 - @alarm * 1.5)
  face = Face { skin, joy, gape: @alarm, time: order.time() }

  var shapes: List<Shape> = [oval(2, ground - 2, 70, 9, 0).finished(:mist, alpha: 0.7)]
  shapes += leg(hip, phase, @pace, 4) + leg(hip, phase + tau / 2, @pace, -4)
  shapes += torso(hip, shoulder)
  shapes += placed(figure.head(face) + figure.moustache(0x3a2418) + toque(), shoulder + vec2(2, 17))
  shapes += limb(shoulder - vec2(2, 3), @hand - vec2(2, 0.5), -38, 7.5, whites)
  shapes.push(oval(@hand.x, @hand.y, 8, 5.5, skin))
  placed(shapes, vec2(@x, 0))
}

fn leg(hip: Vec2, phase: F32, pace: F32, stance: F32) -> List<Shape> {
  swing = direction(-phase)
  foot = vec2(mix(stance, swing.x * 15, pace), ground + 3 + max(swing.y, 0) * 7 * pace)
  limb(hip + vec2(stance * 0.7, 0), foot, 46, 10, 0x3d4560)
    + [oval(foot.x + 3, foot.y - 2.5, 15, 6, 0x2a1814)]
}

fn torso(hip: Vec2, shoulder: Vec2) -> List<Shape> {
  middle = hip.mix(shoulder, 0.5)
  var shapes: List<Shape> = [box(middle.x, hip.y - 6, 26, 46, whites, rounding: 10, taper: 0.14)]
  for k in 0..3 {
    shapes.push(disc(middle + vec2(9.5 - F32(k), F32(k) * 7 - 2), 1.7, 0x3d4560))
  }

  shapes + [
    box(middle.x, hip.y - 12, 30, 19, 0x3f6fb0, rounding: 2, taper: 0.04),
    line(shoulder + vec2(-5, 6), shoulder + vec2(7, 5), 4.5, 0xd8402e),
    oval(shoulder.x + 9, shoulder.y + 1.5, 3.5, 7, 0xd8402e).turned(0.5),
  ]
}

fn toque() -> List<Shape> {
  [
    oval(-8, 18, 12, 12, whites),
    oval(6, 19, 12, 12, whites),
    oval(-1, 21, 14, 14, whites),
    box(-1, 7.8, 18.5, 7.5, whites, rounding: 1.2).turned(0.06),
  ]
}
