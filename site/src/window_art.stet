// The windows, with Paris in the snow outside, and the drafts that they let in.
import gpu
import graphics as g
import shading {
  Quad, Rgb, Rgba, Vec2, abs, exp, floor, fract, noise, random, saturate, sin, smoothstep, srgb,
  transparent, vec2,
}
import ./backdrop { snowfall }
import ./hazards { draft_reach, gust_at }
import ./light { light_at }
import ./paint { box_distance, coverage, over, scatter, stripe_distance }
import ./plan
import ./sketch { Shape, disc, oval }

const high_sky = srgb(0x16245c)
const low_sky = srgb(0x6283c4)
const rooftops = srgb(0x1a2142)
const frost = srgb(0xe2efff)
const lamplight = srgb(0xffcf70)
const paintwork = srgb(0xf2ead8)
const curtain = srgb(0xf0c66c)

pub fn draw(edit pass: g.RenderPass, camera_x: F32, time: F32, blur: F32) {
  pass.draw_quads(
    gpu.Buffer.of(plan.windows),
    :premultiplied,
    x => Quad.rectangle(vec2(x, plan.sill + 36), vec2(124, 88), 0),
    (pixel, x) => color_at(pixel.position_2d(), x, camera_x, time, blur),
  )
}

fn color_at(place: Vec2, window: F32, camera_x: F32, time: F32, blur: F32) -> Rgba {
  (at, light) = (place - vec2(window, plan.sill), light_at(place))
  opening = max(box_distance(at - vec2(0, 20), vec2(26, 52), 25), -at.y)
  bars = min(abs(at.x) - 0.7, stripe_distance(at.y, 24) - 0.4)
  rime = smoothstep(-9, 1, opening + noise(at * 0.4) * 5 - 3 - at.y * 0.06) * 0.5
  glass = city(at + vec2((window - camera_x) * 0.2, 0), window, time, blur).mix(frost, rime)

  var color = over(transparent, paintwork * light, coverage(opening - 2.5, blur))
  color = over(color, glass, coverage(max(opening, -bars), blur))
  color = over(
    color,
    paintwork * light * 1.2,
    coverage(box_distance(at + vec2(0, 1.5), vec2(33, 1.5), 1), blur),
  )
  color = with_curtains(color, at, light, gust_at(window, time), time, blur)
  over(
    color,
    curtain * light * 0.6,
    coverage(box_distance(at - vec2(0, 76.5), vec2(42, 1), 1), blur),
  )
}

fn city(at: Vec2, window: F32, time: F32, blur: F32) -> Rgb {
  var color = low_sky.mix(high_sky, smoothstep(5, 60, at.y))
  if window == plan.windows[1] or window == plan.windows[3] {
    moon = (at - vec2(9, 55)).length() - 5.5
    color = color.mix(frost, max(coverage(moon, blur), 0.2 * exp(-abs(moon) * 0.2)))
  } else {
    color = color.mix(
      lamplight,
      coverage(tower_distance(at - vec2(-9, 10)), blur) * (0.45 + 0.4 * noise(at * 1.5 + time * 2)),
    )
  }

  along = at.x + window
  skyline =
    at.y - 7 - 11 * scatter(vec2(floor(along / 12), 1)) - min(stripe_distance(along, 12) * 1.6, 4)
  is_lit = scatter((vec2(along, at.y) / 4).map(floor)) > 0.68 and skyline < -4
  pane = box_distance((vec2(along, at.y) / 4).map(fract) * 4 - 2, vec2(0.6, 1), 0)
  house = rooftops
    .mix(frost * 0.6, coverage(-skyline - 1, blur))
    .mix(lamplight, if is_lit { coverage(pane, blur) } else { 0 })
  color.mix(house, coverage(skyline, blur)).mix(frost, snowfall(at, time, blur))
}

fn tower_distance(at: Vec2) -> F32 {
  spire = max(abs(at.x) - 11 * exp(-at.y / 14), at.y - 50)
  decks = min(
    box_distance(at - vec2(0, 12), vec2(5.8, 0.5), 0),
    box_distance(at - vec2(0, 22), vec2(3.2, 0.5), 0),
  )
  max(min(spire, decks), 4.6 - (at - vec2(0, 4.5)).length())
}

// A gust lifts the curtains outward, so they warn of a draft from across the room.
fn with_curtains(under: Rgba, at: Vec2, light: Rgb, gust: F32, time: F32, blur: F32) -> Rgba {
  drop = saturate((76 - at.y) / 78)
  billow = gust * drop * (drop * 17 + sin(at.y * 0.16 + time * 7 + at.x * 0.03) * 2.5)
  across = abs(at.x) - 31 - billow
  folds = sin(across * 1.5 + drop * 2)
  hem = -4 + gust * (12 + across * 0.6) + folds * 0.7
  distance = max(abs(across) - 7.5, max(hem - at.y, at.y - 76))
  over(under, curtain * light * (0.85 + 0.25 * folds), coverage(distance, blur))
}

// Cold air and snow, blowing out to both sides of a window.
pub fn draft(window: F32, time: F32) -> List<Shape> {
  gust = gust_at(window, time)
  var shapes: List<Shape> = [
    oval(window, 90, draft_reach * 2.9, 100, 0x5c9cff).finished(:glow, alpha: gust * 0.2),
  ]
  for k in 0..44 {
    age = fract(time * (0.5 + random(k) * 0.4) + random(k + 50))
    side: F32 = if k % 2 == 0 { -1 } else { 1 }
    at = vec2(
      window + side * age * draft_reach,
      plan.sill + 2 + random(k + 100) * 52 * (1 - age * 0.6) + sin(age * 7 + F32(k)) * 3,
    )
    alpha = sin(age * 3.14) * gust
    shapes.push(
      oval(at.x - side * 9, at.y + 1.5, 30, 1.3, 0xcfe6ff)
        .turned(side * -0.16)
        .finished(:mist, alpha: alpha * 0.4)
    )
    shapes.push(disc(at, 0.7 + random(k + 150), 0xffffff).finished(:bright, alpha: alpha))
  }

  shapes
}
