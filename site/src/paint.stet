// Small tools for shaders. A distance to a shape is negative inside it.
import shading { Rgb, Rgba, Vec2, abs, fract, saturate, vec2 }

pub fn box_distance(at: Vec2, half_size: Vec2, rounding: F32) -> F32 {
  outside = at.abs() - half_size + rounding
  outside.max(Vec2.zero()).length() + min(max(outside.x, outside.y), 0) - rounding
}

// This is only exact near the edge, which is where it matters.
pub fn oval_distance(at: Vec2, radii: Vec2) -> F32 {
  scaled = (at / radii).length() + 0.0001
  scaled * (scaled - 1) / ((at / (radii * radii)).length() + 0.0001)
}

pub fn line_distance(at: Vec2, from: Vec2, to: Vec2) -> F32 {
  span = to - from
  along = saturate((at - from).dot(span) / (span.length_squared() + 0.0001))
  (at - from - span * along).length()
}

// How much of a pixel that's `blur` wide is inside a shape.
pub fn coverage(distance: F32, blur: F32) -> F32 { saturate(0.5 - distance / blur) }

// Lays a color over a premultiplied one.
pub fn over(under: Rgba, color: Rgb, alpha: F32) -> Rgba { under.mix(color.opaque(), alpha) }

// The distance to the nearest multiple of `spacing`.
pub fn stripe_distance(x: F32, spacing: F32) -> F32 {
  abs(fract(x / spacing + 0.5) - 0.5) * spacing
}

// A number from 0 to 1 for each square of a pattern.
pub fn scatter(square: Vec2) -> F32 {
  mixed = (square * vec2(0.1031, 0.0973) + 0.37).map(fract)
  spread = mixed + mixed.dot(vec2(mixed.y, mixed.x) + 33.33)
  fract((spread.x + spread.y) * spread.x)
}

// The offset from the nearest of some scattered points, one to each unit square, and a number from
// 0 to 1 that belongs to that point.
pub fn nearest_speck(at: Vec2) -> (Vec2, F32) {
  square = at.map(x => x.floor())
  place = vec2(scatter(square), scatter(square + 17)) * 0.4 + 0.3
  (at - square - place, scatter(square + 41))
}
