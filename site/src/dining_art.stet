// The dining rooms' tables, lamps and doors.
import math
import shading { abs, cos, direction, noise, sin, smoothstep, vec2 }
import ./hazards { Door, Trolley, clear_angle, door_width, lamp_height }
import ./kitchen_art { brass }
import ./plan { table_top }
import ./sketch { Shape, box, disc, line, oval, placed }

pub const dark_wood = 0x54301e
const linen = 0xfff8ec
const lintel: F32 = 126

pub fn table_at(x: F32, time: F32) -> List<Shape> {
  var shapes: List<Shape> = [
    oval(10, -4, 130, 12, 0).finished(:mist, alpha: 0.7),
    box(0, -3, 5, 30, dark_wood),
    box(0, -5, 26, 4, dark_wood, taper: 0.4),
    box(0, table_top - 25, 68, 25, linen, rounding: 2, taper: 0.04),
  ]
  for k in -2..=2 {
    shapes.push(
      box(F32(k) * 13.5, table_top - 24.7, 2, 19, 0xd9cdbd, taper: 0.9).finished(:flat, alpha: 0.6)
    )
  }

  shapes.push(box(0, table_top - 5, 66.5, 5, 0xc23b3b, rounding: 1.5))
  placed(shapes + placed(candle(time + x), vec2(-26, table_top)) + lamp(), vec2(x, 0))
}

fn candle(time: F32) -> List<Shape> {
  flicker = noise(vec2(time * 6, 0))
  [
    box(0, 0, 4, 3, brass, taper: 0.5),
    box(0, 3, 2, 10, linen),
    oval(0, 15, 24, 24, 0xffa040).finished(:glow, alpha: 0.2 + flicker * 0.1),
    Shape {
      ..oval(0, 15.2, 1.7, 4, 0xffe9a0),
      taper: 0.5,
      angle: flicker * 0.5 - 0.25,
      finish: :bright,
    },
  ]
}

fn lamp() -> List<Shape> {
  [
    line(vec2(0, lamp_height + 10), vec2(0, plan.ceiling - 4), 0.9, brass),
    oval(0, lamp_height - 6, 96, 76, 0xffb050).finished(:glow, alpha: 0.22),
    oval(0, lamp_height, 7, 7, 0xfff6d0).finished(:bright),
    box(0, lamp_height, 19, 11, 0xf0a648, rounding: 1.5, taper: 0.42).finished(:bright),
    box(0, lamp_height - 0.6, 28, 1.6, brass),
  ]
}

const silver = 0xdfe6f0

// It's as wide and as tall as what knocks the dish.
pub fn trolley(of: Trolley) -> List<Shape> {
  (end, shelf) = (hazards.trolley_half_width, hazards.trolley_top - 22)
  var shapes: List<Shape> = [oval(0, -12, 56, 9, 0).finished(:mist, alpha: 0.7)]
  for x in [2.5 - end, end - 2.5] {
    (hub, spoke) = (vec2(x, -7), direction(-of.x / 4.5) * 3)
    shapes.extend([
      line(hub, vec2(x, shelf), 2, brass),
      disc(hub, 9, 0x2a1814),
      line(hub - spoke, hub + spoke, 1.2, brass),
    ])
  }

  for k in 0..5 {
    shapes.push(box(-5, 9.5 + F32(k) * 2, 15, 1.8, linen, rounding: 0.9))
  }

  shapes += [
    oval(8, 14, 9, 10, 0xf0a648),
    box(0, 7, 2 * end, 2.5, dark_wood),
    box(0, shelf - 12, 2 * end, 12, linen, rounding: 1.5),
    box(0, shelf - 3, 2 * end, 3, 0x27467f),
  ]
  placed(shapes + placed(trolley_load(), vec2(0, shelf)), vec2(of.x, 0))
}

// A bottle, a cake on a stand, and a coffee pot.
fn trolley_load() -> List<Shape> {
  [
    box(-13.5, 0, 6, 14, 0x2f8a4a, rounding: 2),
    box(-13.5, 13, 2.6, 9, brass, taper: 0.1),
    box(-13.5, 4, 5.4, 5, linen).finished(:flat),
    box(0, 0, 5, 4, silver, taper: 0.5),
    box(0, 4, 19, 1.4, silver),
    box(0, 5.4, 16, 7, 0xf4a6b8, rounding: 1.5),
    box(0, 12.2, 11, 6, linen, rounding: 1.5),
    disc(vec2(0, 20), 4, 0xd8202e),
    disc(vec2(13.5, 20.5), 3, silver),
    box(13.5, 0, 6, 19.5, silver, rounding: 2, taper: 0.2),
  ]
}

// The leaf swings toward the viewer as it shuts, so it's seen edge on when it's in the way. The
// lamp over it is red then, and green when it's clear.
pub fn door(of: Door) -> List<Shape> {
  reach = sin(of.angle) * door_width
  (width, drop) = (abs(reach) + 4, 15 * cos(of.angle))
  signal: u32 = if of.is_in_the_way() { 0xff3b2a } else { 0x5dea7a }
  danger = smoothstep(clear_angle + 0.35, clear_angle, abs(of.angle))
  leaf = [
    panel(width / 2 - 2, 61 - drop / 2, width, 120 + drop, drop, 0xb8482e),
    panel(width / 2 - 2, 42 - drop / 3, width * 0.7, 38, drop * 0.25, 0x9c3a24),
    panel(width / 2 - 2, 11 - drop * 0.6, width * 0.85, 13, drop * 0.1, brass),
    oval(width / 2 - 2, 92, width * 0.58, 22, brass),
    oval(width / 2 - 2, 92, width * 0.47, 18, 0xbfe0e8),
  ]
  frame = [
    oval(0, -9, 100, 20, 0xff3b2a).finished(:glow, alpha: danger * 0.35),
    box(0, -1, 11, lintel + 2, dark_wood),
    box(0, lintel, 24, plan.ceiling - lintel - 3, dark_wood, taper: -0.25),
    oval(0, lintel + 8, 10, 10, brass),
    oval(0, lintel + 8, 7.5, 7.5, signal).finished(:bright),
    oval(0, lintel + 8, 36, 36, signal).finished(:glow, alpha: 0.3),
  ]
  placed(frame, vec2(of.hinge, 0))
    + placed(leaf, vec2(of.hinge, 0), facing: if reach < 0 { -1 } else { 1 })
}

// A rectangle in perspective, whose right edge is taller than its middle by `growth`.
fn panel(x: F32, y: F32, width: F32, height: F32, growth: F32, color: u32) -> Shape {
  box(x, y - width / 2, height, width, color, taper: growth / height * 0.6).turned(math.tau / 4)
}
