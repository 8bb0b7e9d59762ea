// Furniture and people are collages of boxes, ovals and glows, which one shader paints.
import gpu
import graphics as g
import shading { Quad, Rgb, Rgba, Vec2, direction, saturate, smoothstep, srgb, vec2 }
import ./light { light_at }
import ./paint { box_distance, coverage, oval_distance }

// A solid is shaded and outlined, and a flat is only lit by the room. A bright one makes its own
// light. A mist has no edge, and a glow is a mist that adds light.
pub type Finish = solid | flat | bright | mist | glow

// `taper` is how much narrower the top is than the middle.
pub data Shape {
  center: Vec2,
  half_size: Vec2,
  color: Rgb,
  is_oval: Bool = false,
  rounding: F32 = 0,
  taper: F32 = 0,
  angle: F32 = 0,
  finish: Finish = :solid,
  alpha: F32 = 1,
}

// A box is placed by the middle of its bottom edge.
pub fn box(
  x: F32,
  bottom: F32,
  width: F32,
  height: F32,
  color: u32,
  rounding: F32 = 0.5,
  taper: F32 = 0,
) -> Shape {
  Shape {
    center: vec2(x, bottom + height / 2),
    half_size: vec2(width, height) / 2,
    color: srgb(color),
    rounding,
    taper,
  }
}

pub fn oval(x: F32, y: F32, width: F32, height: F32, color: u32) -> Shape {
  Shape {
    center: vec2(x, y),
    half_size: vec2(width, height) / 2,
    color: srgb(color),
    is_oval: true,
  }
}

pub fn disc(at: Vec2, width: F32, color: u32) -> Shape { oval(at.x, at.y, width, width, color) }

pub fn line(from: Vec2, to: Vec2, width: F32, color: u32) -> Shape {
  span = to - from
  Shape {
    center: from.mix(to, 0.5),
    half_size: vec2(span.length() + width, width) / 2,
    color: srgb(color),
    rounding: width / 2,
    angle: span.y.atan2(span.x),
  }
}

pub fn Shape.turned(self, angle: F32) -> Shape { Shape { ..self, angle: @angle + angle } }

pub fn Shape.finished(self, finish: Finish, alpha: F32 = 1) -> Shape {
  Shape { ..self, finish, alpha }
}

// Moves shapes that were drawn around the origin. A `facing` of -1 mirrors them.
pub fn placed(shapes: [Shape], at: Vec2, facing: F32 = 1) -> List<Shape> {
  shapes.map(shape => Shape {
    ..shape,
    center: at + shape.center * vec2(facing, 1),
    angle: shape.angle * facing,
  })
}

// Later shapes cover earlier ones. `blur` is the size of a pixel.
pub fn draw(edit pass: g.RenderPass, shapes: [Shape], blur: F32) {
  pass.draw_quads(
    gpu.Buffer.of(shapes),
    :premultiplied,
    shape => Quad.rectangle(
      shape.center,
      (shape.half_size * vec2(1 + shape.taper.abs(), 1) + blur) * 2,
      shape.angle,
    ),
    (pixel, shape) => shape.color_at(pixel.position_2d(), blur),
  )
}

fn Shape.color_at(self, place: Vec2, blur: F32) -> Rgba {
  at = (place - @center).rotate(direction(-@angle))
  share = at / @half_size
  size = @half_size * vec2(max(1 - @taper * share.y, 0.01), 1)
  distance = if @is_oval { oval_distance(at, size) } else { box_distance(at, size, @rounding) }
  alpha = coverage(distance, blur) * @alpha
  haze = saturate(1 - share.length_squared()).powi(3) * @alpha
  shading = (0.92 + 0.08 * share.y - 0.14 * smoothstep(-2.5, 0, distance))
    * (0.55 + 0.45 * coverage(distance + 0.28, blur))
  match @finish {
    :solid => (@color * light_at(place) * shading).opaque() * alpha
    :flat => (@color * light_at(place)).opaque() * alpha
    :bright => @color.opaque() * alpha
    :mist => @color.opaque() * haze
    :glow => (@color * haze).with_alpha(0)
  }
}
