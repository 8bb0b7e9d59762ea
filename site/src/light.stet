// The light that falls on everything: bright in the kitchen, warm by the lamps and cold by the
// windows.
import shading { Rgb, Vec2, rgb, smoothstep, vec2 }
import ./plan

pub fn light_at(at: Vec2) -> Rgb {
  var light = rgb(0.42, 0.38, 0.42)
  for x in plan.tables { light += rgb(0.95, 0.72, 0.4) * pool(at - vec2(x, 85), 75) }
  for x in plan.windows { light += rgb(0.1, 0.32, 0.65) * pool(at - vec2(x, 80), 65) }
  for x in plan.doors { light += rgb(0.4, 0.32, 0.2) * pool(at - vec2(x, 100), 70) }

  kitchen = rgb(0.45, 0.42, 0.42) + rgb(0.6, 0.55, 0.45) * pool(at - vec2(45, 85), 170)
  kitchen.mix(light, smoothstep(-30, 30, at.x - plan.doors[0]))
}

fn pool(offset: Vec2, radius: F32) -> F32 {
  (1 + offset.length_squared() / (2 * radius * radius)).powi(-3)
}
