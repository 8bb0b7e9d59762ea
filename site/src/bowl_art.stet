// Paints the copper bowl, cut down the middle, with its spatula and the stream that it pours.
import gpu
import graphics as g
import shading {
  Quad, Rgb, Rgba, Vec2, abs, direction, exp, mix, noise, sin, smoothstep, srgb, vec2, white,
}
import ./bowl { radius }
import ./flavor { paler }
import ./grid
import ./order { Order }
import ./paint { coverage, nearest_speck, over }
import ./plan
import ./sketch { Shape, line }

const copper = srgb(0xe58a4c)
const dark_copper = srgb(0x6e2f18)

// `level` is the batter's surface, which stays flat as the bowl tips, and `air` runs from 0 to 1.
pub type Picture {
  whites: g.Grid<F32>,
  center: Vec2,
  angle: F32,
  level: F32,
  air: F32,
  base: Rgb,
  spatula: Vec2,
}

pub fn Picture.new(order: Order) -> Picture {
  var whites = g.Grid.filled(bowl.across, bowl.down, F32(0))
  whites.cells = gpu.Buffer.of(order.bowl.whites)
  Picture {
    whites,
    center: center_of(order),
    angle: angle_of(order),
    level: level_of(order),
    air: order.bowl.air / bowl.most_air,
    base: srgb(order.guest.flavor.base),
    spatula: order.bowl.spatula,
  }
}

fn level_of(order: Order) -> F32 {
  bowl.depth * (F32(order.souffle.in_bowl) / grid.cell_count).pow(0.7) - radius
}

// At its full tilt, the bowl's lip is down at the batter.
fn angle_of(order: Order) -> F32 {
  (-level_of(order) / (radius + 0.5)).asin() * smoothstep(0, 1, order.tilt)
}

fn center_of(order: Order) -> Vec2 {
  over_dish = plan.dish_place + vec2(-3 - radius * angle_of(order).cos(), 39)
  plan.bowl_place.mix(over_dish, smoothstep(0, 1, order.lift))
}

// After tipping back, the chef puts the bowl down first.
fn has_spatula(order: Order) -> Bool { order.stage == :folding and order.lift <= 0 }

// Where the chef holds the spatula, or the bowl once he has lifted it.
pub fn handhold(order: Order) -> Vec2 {
  if has_spatula(order) {
    return plan.bowl_place + order.bowl.spatula + handle_direction(order) * 26
  }

  center_of(order) - direction(0.35 - angle_of(order)) * (radius + 2)
}

fn handle_direction(order: Order) -> Vec2 {
  (vec2(-14, 26) - order.bowl.spatula).normalize_or_zero()
}

pub fn utensils(order: Order) -> List<Shape> {
  if has_spatula(order) {
    (tip, along) = (plan.bowl_place + order.bowl.spatula, handle_direction(order))
    return [
      line(tip, tip + along * 29, 1.7, 0xe0b078),
      Shape { ..line(tip, tip + along * 4, 5.4, 0xd8402e), rounding: 1.8 },
    ]
  }

  if order.tilt < 1 { return [] }
  lip = center_of(order) + direction(-angle_of(order)) * (radius + 1)
  foot = vec2(
    lip.x + 1.5 + sin(order.time() * 11) * 0.5,
    plan.counter_top + 2.4 + F32(order.souffle.rows()) * 0.55,
  )
  color = paler(srgb(order.guest.flavor.base), 0.42)
  [line(lip - vec2(4, -0.4), lip + vec2(0, 0.4), 1.8, 0), line(lip, foot, 2.4, 0)].map(
    shape => Shape { ..shape, color, finish: :bright }
  )
}

pub fn Picture.draw(self, edit pass: g.RenderPass, blur: F32) {
  pass.draw_quads(
    gpu.Buffer.of([@center]),
    :premultiplied,
    center => Quad.square(center, radius + 4),
    (pixel, center) => @color_at(pixel.position_2d() - center, blur),
  )
}

fn Picture.color_at(self, at: Vec2, blur: F32) -> Rgba {
  upright = at.rotate(direction(@angle))
  hollow = max(at.length() - radius - 0.5, upright.y)
  shine = exp(-((at.x / radius + 0.4) * 2.5).powi(2))
  var color = dark_copper.mix(copper, 0.1 + shine * 0.4).opaque() * coverage(hollow, blur)

  // Airy batter stands higher, and the spatula drags the surface as it goes through.
  dent = exp(-((at - @spatula) / 5).length_squared()) * (@spatula.y - @level) * 0.6
  swell = (@air - 0.4 + noise(vec2(at.x * 0.3, @air * 6))) * 1.5 * smoothstep(-radius, -6, @level)
  color =
    over(color, @batter_at(at, blur), coverage(max(hollow, at.y - @level - swell - dent), blur))

  wall = max(abs(at.length() - radius - 0.7) - 0.75, upright.y)
  metal = min(wall, vec2(abs(upright.x) - radius - 1, upright.y).length() - 1.1)
  over(color, dark_copper.mix(copper, coverage(metal + 0.25, blur)), coverage(metal, blur))
}

fn Picture.batter_at(self, at: Vec2, blur: F32) -> Rgb {
  place = vec2(at.x / (2 * radius) + 0.5, (at.y + radius) / bowl.depth)
  whites = @whites.sample(place, mix)
  relief = whites - @whites.sample(place + vec2(-0.006, 0.025), mix)
  batter = paler(@base, smoothstep(0.05, 1.05, whites)) * (0.94 + relief * 0.4)
    * (1 - 0.25 * smoothstep(radius - 3, radius, at.length()))

  // Shifting the bubbles by the whites makes them swim as the batter is stirred.
  (offset, size) = nearest_speck(at * 0.62 + whites * 0.35)
  bubble_radius = (size + @air - 1) * 0.3
  bubble = coverage(offset.length() - bubble_radius, blur) * smoothstep(0, 0.04, bubble_radius)
  batter.mix(
    (batter * 0.75).mix(
      batter.mix(white, 0.5),
      coverage((offset - vec2(0.03, -0.06)).length() - bubble_radius * 0.85, 0.08),
    ),
    bubble,
  )
}
