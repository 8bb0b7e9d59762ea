// The walls and floors of the kitchen and the three dining rooms, and the roof over them.
import shading { Rgb, Vec2, abs, cos, floor, modulo, noise, sin, smoothstep, srgb, vec2 }
import ./light { light_at }
import ./paint { box_distance, coverage, nearest_speck, scatter, stripe_distance }
import ./plan

const tile = srgb(0x7db5b0)
const grout = srgb(0xb9d3c8)
const burgundy = srgb(0x8e2c3a)
const bottle_green = srgb(0x276852)
const plum = srgb(0x54397c)
const gilt = srgb(0xdcae5a)
const walnut = srgb(0x633a24)
const oak = srgb(0x9c6338)
const ivory = srgb(0xe9dfc8)
const slate = srgb(0x38414f)
const night = srgb(0x101a3c)
const snow = srgb(0xdde8ff)

const wainscot_top: F32 = 46

pub fn color_at(at: Vec2, camera_x: F32, time: F32, blur: F32) -> Rgb {
  if at.y > plan.ceiling + 8 { return roof(at, time, blur) }
  surface = if at.y < 0 {
    floor_at(at, camera_x, blur)
  } else if at.y > plan.ceiling - 4 or at.x > plan.far_wall {
    walnut * (0.75 + 0.25 * sin(max(at.y - plan.ceiling, at.x - plan.far_wall) * 1.6))
  } else if at.x < plan.doors[0] {
    tiles(at, blur)
  } else if at.y < wainscot_top {
    wainscot(at, blur)
  } else {
    wallpaper(at, blur)
  }

  surface * light_at(at)
}

fn tiles(at: Vec2, blur: F32) -> Rgb {
  size = vec2(14, 7)
  shifted = at + vec2(floor(at.y / size.y) * size.x / 2, 0)
  square = (shifted / size).map(floor)
  inside = shifted - (square + 0.5) * size
  distance = box_distance(inside, size / 2 - 0.2, 0.7)
  glaze = tile * (0.62 + 0.14 * scatter(square) + smoothstep(-1, 0, distance) * inside.y * 0.035)
  (grout * 0.7).mix(glaze, coverage(distance, blur))
}

fn wallpaper(at: Vec2, blur: F32) -> Rgb {
  paper = if at.x < plan.doors[1] {
    burgundy
  } else if at.x < plan.doors[2] {
    bottle_green
  } else {
    plum
  }

  weave = cos(at.x * 0.36) + cos(at.y * 0.22)
  trellis = smoothstep(0.1 + blur * 0.2, 0.02, abs(abs(weave) - 0.35))
  (paper * (0.8 + 0.05 * weave)).mix(
    gilt,
    trellis * 0.07 + smoothstep(1.88, 1.94, abs(weave)) * 0.3,
  )
}

fn wainscot(at: Vec2, blur: F32) -> Rgb {
  inside = vec2(modulo(at.x, 30) - 15, at.y - 23)
  panel = box_distance(inside, vec2(11, 15), 1)
  grain = 0.8 + 0.25 * noise(at * vec2(0.9, 0.05))
  wood = walnut * grain
    * (1 - 0.25 * coverage(panel, blur) - coverage(abs(panel) - 0.6, blur) * inside.y * 0.03)
  wood.mix(gilt * 0.6, coverage(abs(at.y - wainscot_top + 1) - 0.6, blur))
}

// The boards run toward a point in front of the camera, which gives the floor its depth.
fn floor_at(at: Vec2, camera_x: F32, blur: F32) -> Rgb {
  nearness = 1 - at.y / 90
  ground = vec2(camera_x + (at.x - camera_x) / nearness, 260 / nearness)
  shadow = 0.45 + 0.55 * smoothstep(0, -9, at.y)
  if at.x < plan.doors[0] {
    return slate.mix(ivory, coverage(sin(ground.x * 0.2) * sin(ground.y * 0.2), blur * 0.3))
      * shadow
  }

  board = scatter(vec2(floor(ground.x / 10), 3))
  gap = coverage(stripe_distance(ground.x, 10) - 0.15, blur * 2)
  oak * (0.6 + 0.25 * board + 0.15 * noise(ground * vec2(1.2, 0.06)) - 0.35 * gap) * shadow
}

fn roof(at: Vec2, time: F32, blur: F32) -> Rgb {
  drift = at.y - plan.ceiling - 12 - noise(at * 0.05) * 4
  night.mix(snow * 0.7, max(coverage(drift, blur), snowfall(at, time, blur)))
}

// How much of a pixel is hidden by falling snow.
pub fn snowfall(at: Vec2, time: F32, blur: F32) -> F32 {
  var flakes: F32 = 0
  for layer in 1..=3 {
    spacing = 4 + 3 * F32(layer)
    wind = vec2(time * 0.5 + sin(time * 0.7 + at.y * 0.06 + F32(layer)) * 0.3, time * 0.9)
    (offset, size) = nearest_speck(at / spacing + wind)
    flakes = max(
      flakes,
      coverage((offset.length() - 0.02 - size * 0.04) * spacing, blur + 0.3) * 0.3 * F32(layer),
    )
  }

  flakes
}
