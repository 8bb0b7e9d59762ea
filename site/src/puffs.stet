// The steam that leaves the soufflé, and the crumbs that a jolt throws off.
import shading { Vec2, direction, random, sin, vec2 }
import ./order { Order, step_seconds }
import ./section
import ./sketch { Shape, disc, oval }

const water_per_puff = 420

// `age` runs from 0 to 1.
data Puff { at: Vec2, velocity: Vec2, is_crumb: Bool = false, age: F32 = 0 }

// `shown` is how much of the escaped water has had its puff.
pub type Puffs { all: List<Puff> = [], shown: Int = 0, count: Int = 0 }

pub fn Puffs.new() -> Puffs { Puffs {} }

pub fn Puffs.step(edit self, order: Order) {
  escaped = order.souffle.escaped()
  if escaped - @shown >= water_per_puff {
    @shown = escaped
    @add_steam(order)
  }

  for edit puff in @all {
    pull = if puff.is_crumb { vec2(0, -160) } else { vec2(sin(puff.at.y * 0.5) * 9, 4) }
    puff.velocity += pull * step_seconds
    puff.at += puff.velocity * step_seconds
    puff.age += step_seconds * (if puff.is_crumb { 1.1 } else { 0.6 })
  }

  @all.retain(puff => puff.age < 1)
}

pub fn Puffs.add_crumbs(edit self, at: Vec2, force: F32) {
  for _ in 0..(force / 12).to_int_clamped(1, 40) {
    outward = direction(@chance() * 3.14)
    @all.push(Puff {
      at: at + outward * vec2(12, 4),
      velocity: outward * (25 + @chance() * 50),
      is_crumb: true,
    })
  }
}

// Steam is only seen above a surface pocket that has burst.
fn Puffs.add_steam(edit self, order: Order) {
  mouths = section.vent_mouths(order.souffle)
  if mouths.is_empty() { return }
  mouth = mouths[(@chance() * F32(mouths.size)).to_int_clamped(0, mouths.size - 1)]
  @all.push(Puff {
    at: order.tray.at + mouth + vec2(0, section.china_thickness),
    velocity: order.tray.velocity * 0.4 + vec2(mouth.x * 0.1, 5 + @chance() * 4),
  })
}

fn Puffs.chance(edit self) -> F32 {
  @count += 1
  random(@count)
}

pub fn Puffs.shapes(self) -> List<Shape> {
  @all.map(puff => if puff.is_crumb {
    disc(puff.at, 1.9 - puff.age, 0xffd88a).finished(:bright, alpha: 1 - puff.age.powi(4))
  } else {
    oval(puff.at.x, puff.at.y + 2, 1.8 + puff.age * 7, 7 + puff.age * 9, 0xfff8f0)
      .turned((puff.velocity.x * -0.1).clamp(-0.5, 0.5))
      .finished(:mist, alpha: 0.22 * (1 - puff.age).powi(2))
  })
}
