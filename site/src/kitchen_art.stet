// The kitchen's furniture, and its oven.
import shading { Vec2, direction, noise, random, vec2 }
import ./plan { counter_top, oven_place, oven_size }
import ./sketch { Shape, box, disc, line, oval, placed }

pub const brass = 0xe0b050
const copper = 0xd2763e
const iron = 0x33303a
const enamel = 0x27467f
const pine = 0xb57c48

pub fn furniture() -> List<Shape> {
  counter()
    + placed(eggs(), vec2(-62, counter_top))
    + placed(pans(), vec2(34, 130))
    + placed(shelf(), vec2(-48, 112))
}

fn counter() -> List<Shape> {
  var shapes: List<Shape> = [box(-44, -3, 244, counter_top, 0x35607a)]
  for k in 0..6 {
    x = -144 + F32(k) * 40
    shapes.extend([
      box(x, 2, 35, 26, 0x437590),
      box(x, 31, 35, 9, 0x437590),
      box(x, 34.6, 10, 1.8, brass, rounding: 0.9),
      oval(x + 13, 22, 2.6, 2.6, brass),
    ])
  }

  shapes + [box(-44, counter_top - 4.5, 250, 4.5, pine, rounding: 1.2)]
}

fn eggs() -> List<Shape> {
  [
    oval(-6, 7, 6, 8, 0xf3d8b6).turned(0.3),
    oval(6, 7, 6, 8, 0xe0ab78).turned(-0.4),
    oval(0, 8, 6, 8, 0xfff5e6),
    box(0, 0, 19, 6.5, 0xc99a55, rounding: 1.5, taper: -0.15),
    box(-24, 0, 17, 22, 0xeadfc6, rounding: 4, taper: 0.1),
    oval(-24, 10, 9, 9, 0xc8483c),
  ]
}

fn pans() -> List<Shape> {
  var shapes: List<Shape> = [line(vec2(-38, 0), vec2(38, 0), 1.5, brass)]
  for k in 0..4 {
    size = 17 - F32(k) * 2.2
    at = vec2(-28 + F32(k) * 19, -9 - size / 2)
    shapes.extend([
      line(vec2(at.x, 0.5), at, 2, iron),
      disc(at, size, copper),
      disc(at, size - 3.5, 0xe89558),
      disc(at + vec2(-2, 2), size * 0.6, 0xffe0b0).finished(:glow, alpha: 0.35),
    ])
  }

  shapes
}

fn shelf() -> List<Shape> {
  var shapes: List<Shape> = [box(0, -2.5, 70, 2.5, pine)]
  contents: [u32; 5] = [0xf5b429, 0x5c2d18, 0xdd3562, 0x8fb53c, 0xf6851f]
  for k, color in contents {
    (x, height) = (F32(k) * 13 - 26, 11 + random(k) * 6)
    shapes.extend([
      box(x, 0, 10, height, 0xd5ecec, rounding: 2),
      box(x, 0.8, 8.4, height * 0.7, color, rounding: 1.5),
      box(x, height - 0.5, 8, 2.4, pine),
      box(x, 3.5, 5.5, 3, 0xfff5e0).finished(:flat),
    ])
  }

  shapes
}

// `heat` runs from 0 at the lowest setting to 1 at the highest.
pub fn oven(heat: F32, time: F32) -> List<Shape> {
  var shapes: List<Shape> = [
    box(0, 60, 15, plan.ceiling - counter_top - 62, iron),
    box(0, 56, 50, 14, copper, taper: 0.35),
    box(0, -counter_top - 3, 72, counter_top + 60, enamel, rounding: 4),
    box(0, 54, 76, 3, brass, rounding: 1.5),
    box(0, -44, 56, 20, 0x315497, rounding: 2),
    line(vec2(-20, -28), vec2(20, -28), 1.8, brass),
    box(0, -10, oven_size.x + 4, oven_size.y + 12, brass, rounding: 6),
    box(0, -8, oven_size.x, oven_size.y + 8, 0x2a0f0c, rounding: 4.5).finished(:bright),
    oval(0, 8, 76, 84, 0xff5a14).finished(:glow, alpha: 0.1 + heat * 0.4),
  ]
  shapes += flames(heat, time) + placed(dial(heat), vec2(0, -17))
  shapes.push(box(0, -1.2, oven_size.x, 1.2, 0x8a7f7a))
  placed(shapes, oven_place)
}

fn flames(heat: F32, time: F32) -> List<Shape> {
  var shapes = List<Shape>()
  for k in -7..=7 {
    x = F32(k) * 3
    height = (2.5 + heat * 6) * (0.6 + 0.7 * noise(vec2(x, time * 7)))
    shapes.extend([
      Shape { ..oval(x, -7.6 + height / 2, 2.3, height, 0xff8a1e), taper: 0.5, finish: :bright },
      oval(x, -7.5 + height / 4, 1.3, height / 2, 0xffe98a).finished(:bright),
    ])
  }

  shapes
}

fn dial(heat: F32) -> List<Shape> {
  var shapes: List<Shape> = [oval(0, 0, 11.5, 11.5, brass), oval(0, 0, 9.5, 9.5, 0xfff5e0)]
  for k in 0..7 {
    shapes.push(disc(direction(3.6 - F32(k) * 0.68) * 3.6, 0.7, iron))
  }

  shapes + [line(Vec2.zero(), direction(3.6 - heat * 4.08) * 3.4, 0.8, 0xd0281e).finished(:flat)]
}
