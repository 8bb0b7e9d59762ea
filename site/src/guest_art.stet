// The guests in their chairs. Each is drawn facing right, and then mirrored to face the kitchen.
import shading { Vec2, sin, vec2 }
import ./dining_art { dark_wood }
import ./figure { Face, limb, moustache }
import ./guests { Guest }
import ./kitchen_art { brass }
import ./sketch { Shape, box, disc, line, oval, placed }

// How far a guest sits from the middle of the table.
const seat: F32 = 41

// These are measured from the floor under the middle of the table.
pub const mouth = vec2(seat - 5, 77)
pub const resting_hand = vec2(23, 47)

data Looks { skin: u32, hair: u32, clothes: u32 }

table looks_of(guest: Guest) -> Looks {
  :odile     => Looks { skin: 0xf6c9a8, hair: 0xd9d9e6, clothes: 0x1f8f9c }
  :colonel   => Looks { skin: 0xeaa080, hair: 0xf2eee6, clothes: 0x2c4a9c }
  :margot    => Looks { skin: 0xd99c6c, hair: 0x4a2416, clothes: 0xe86c8c }
  :professor => Looks { skin: 0x9a6240, hair: 0x55505a, clothes: 0xd09a32 }
  :critic    => Looks { skin: 0xe8cdb8, hair: 0x1c1820, clothes: 0x2c2a36 }
}

// `hand` is measured as `resting_hand` is.
pub fn seated(guest: Guest, joy: F32, gape: F32, hand: Vec2, time: F32) -> List<Shape> {
  looks = looks_of(guest)
  own_time = time + guest.table_x() * 0.01
  face = figure.head(Face { skin: looks.skin, joy, gape, time: own_time })
  wrist = vec2(seat - hand.x, hand.y)
  var shapes = chair() + limb(vec2(0, 31), vec2(17, 1), 46, 9.5, looks.clothes)
  shapes.extend([
    oval(20, -2, 13, 5, 0x2a1814),
    box(0, 26, 23, 48, looks.clothes, rounding: 9, taper: 0.08),
  ])
  shapes += placed(
    behind_head(guest, looks.hair) + face + trimmings(guest, looks),
    vec2(1.5, 84 + sin(own_time * 1.7) * 0.35),
  )
  shapes += limb(vec2(-1, 65), wrist, -33, 6.5, looks.clothes) + [disc(wrist, 6, looks.skin)]
  placed(shapes, vec2(guest.table_x() + seat, 0), facing: -1)
}

fn chair() -> List<Shape> {
  [
    line(vec2(-12, 24), vec2(-15, -3), 3, dark_wood),
    line(vec2(9, 24), vec2(10, -3), 3, dark_wood),
    line(vec2(-12, 26), vec2(-16, 68), 5, 0xc99a3c),
    box(-1, 22, 27, 5, 0xc99a3c, rounding: 2.5),
  ]
}

fn behind_head(guest: Guest, hair: u32) -> List<Shape> {
  match guest {
    :odile => [oval(-7, 13, 12, 11, hair), oval(-2, 3, 23, 22, hair)]
    :margot => [
      oval(-14, 2, 9, 15, hair).turned(-0.5),
      oval(11, 4, 7, 13, hair).turned(0.5),
      oval(-1, 2, 23, 23, hair),
    ]
    :professor => [oval(-2.5, 5, 27, 25, hair)]
    :colonel | :critic => [oval(-2.5, 2, 19, 19, hair)]
  }
}

fn trimmings(guest: Guest, looks: Looks) -> List<Shape> {
  fringe = oval(-1, 9.3, 17, 6, looks.hair).turned(0.12)
  match guest {
    :odile => pearls() + [fringe, oval(-8.6, -4.5, 2, 2.6, brass)]
    :colonel => moustache(looks.hair) + [
      box(-0.5, 7.5, 18, 9, 0xc23b3b, rounding: 1, taper: 0.06),
      box(-0.5, 7.5, 19.4, 2.6, brass),
      line(vec2(2, 7.6), vec2(13, 6.8), 1.4, 0x1c1820),
      oval(7, -21, 3.4, 3.4, brass),
    ]
    :margot => bow(vec2(-6, 12), 0xffd84a) + [fringe]
    :professor => spectacles() + bow(vec2(3, -12.5), 0x1f8f9c)
    :critic => spectacles() + [
      oval(-2, 10.3, 24, 7, 0x8e2c3a).turned(0.18),
      line(vec2(-7, -11.5), vec2(6, -12.5), 4.5, 0xf2eee6),
      line(vec2(6, -13), vec2(8, -30), 3.6, 0xf2eee6),
    ]
  }
}

fn pearls() -> List<Shape> {
  List.filled_by(
    8,
    k => disc(vec2(F32(k) * 1.8 - 5.5, -11.5 - sin(F32(k) * 0.43) * 3.5), 2.1, 0xffffff),
  )
}

fn bow(at: Vec2, color: u32) -> List<Shape> {
  [
    oval(at.x - 3, at.y, 5.5, 4.2, color),
    oval(at.x + 3, at.y, 5.5, 4.2, color),
    disc(at, 2.4, color),
  ]
}

fn spectacles() -> List<Shape> {
  [
    line(vec2(-8, 1.8), vec2(-2.4, 2.6), 0.5, brass),
    oval(0.6, 2.1, 6.2, 5.8, 0xdff0ff).finished(:solid, alpha: 0.35),
    oval(7, 2.1, 6.2, 5.8, 0xdff0ff).finished(:solid, alpha: 0.35),
  ]
}
