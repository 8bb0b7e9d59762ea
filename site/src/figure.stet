// The parts that the chef and the guests have in common. They're drawn facing right.
import shading { Vec2, abs, fract, vec2 }
import ./sketch { Shape, line, oval }

const ink = 0x2a1814

// `joy` runs from -1, which is dismay, to 1, and `gape` is how far the mouth is open.
pub data Face { skin: u32, joy: F32, gape: F32 = 0, time: F32 }

// No stars is dismay, and all nine is delight.
pub fn joy_for(stars: Int) -> F32 { F32(stars) / 4.5 - 1 }

// A head around the origin.
pub fn head(face: Face) -> List<Shape> {
  skull: List<Shape> = [
    oval(0, 0, 21, 22, face.skin),
    oval(-8.6, -1, 3.8, 5, face.skin),
    oval(-2.5, -3.2, 9, 7, 0xd8503c).finished(:mist, alpha: 0.4),
  ]
  skull + eye(0.5, 1, face) + eye(7, -1, face) + mouth(face) + [oval(5.6, -1.2, 5, 4.2, face.skin)]
}

fn eye(x: F32, side: F32, face: Face) -> List<Shape> {
  worry = side * min(face.joy, 0) * -0.8
  brow =
    line(vec2(x - 1.5, 5.4 - worry + face.gape), vec2(x + 1.5, 5.4 + worry + face.gape), 0.7, ink)
  if face.joy > 0.9 { return curve(vec2(x, 2.8), 1.6, -1) + [brow] }
  if fract(face.time * 0.27) > 0.96 { return curve(vec2(x, 1.6), 1.6, 0.5) + [brow] }
  [oval(x, 2.2, 3.5, 4, 0xffffff).finished(:flat), oval(x + 0.6, 1.7, 1.9, 2.2, ink), brow]
}

fn mouth(face: Face) -> List<Shape> {
  if face.gape > 0.1 {
    return [oval(3.6, -6.8, 3 + face.gape * 2.5, face.gape * 5.5, 0x6a1c1c)]
  }

  curve(vec2(3.4, -6.6 - face.joy), 2.4 + abs(face.joy), face.joy * 1.9)
}

// An arc whose ends are higher than its middle by `bend`.
fn curve(middle: Vec2, half_width: F32, bend: F32) -> List<Shape> {
  List.filled_by(6, k => {
    (from, to) = (F32(k) / 3 - 1, F32(k + 1) / 3 - 1)
    size = vec2(half_width, bend)
    line(middle + vec2(from, from * from) * size, middle + vec2(to, to * to) * size, 0.65, ink)
  })
}

pub fn moustache(color: u32) -> List<Shape> {
  [oval(1.8, -4, 6.5, 2.4, color).turned(0.15), oval(7.8, -4, 5.5, 2.4, color).turned(-0.15)]
}

// An arm or a leg, which bends in the middle to one side or, if `length` is negative, to the other.
pub fn limb(from: Vec2, to: Vec2, length: F32, width: F32, color: u32) -> List<Shape> {
  span = to - from
  slack = max(length * length - span.length_squared(), 0).sqrt() / 2
  joint = from.mix(to, 0.5) + span.normalize_or_zero().perpendicular() * slack * length.sign()
  [line(from, joint, width, color), line(joint, to, width * 0.85, color)]
}
