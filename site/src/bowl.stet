// The mixing bowl, where a spatula folds whipped whites and air into the base. Places are measured
// from the middle of the bowl's rim.
import math { tau }
import shading { Vec2, direction, mix, noise, saturate, smoothstep, vec2 }
import ./grid { columns, most_rows }

pub const radius: F32 = 19
pub const surface: F32 = -3
pub const depth: F32 = radius + surface

// The whites are tracked on a grid that covers the batter.
pub const across = 95
pub const down = 40
const spacing: F32 = 0.4

// The grid is a rectangle, and these are the points that lie inside the bowl.
const batter_points =
  List.filled_by(across * down, i => i).filter(i => place_of(i).length() < radius)

// How far from itself the spatula moves the batter.
const reach: F32 = 13

pub const most_air: F32 = 400
pub const gentle_speed: F32 = 120

// The Air gauge turns green at this percentage of the most air, which is 368. The batter is only
// ready at 95%, so the gauge is green a little before the hint says so, or the chef stops folding.
pub const light_percent = 92
const ready_air: F32 = 380

// The Evenness gauge turns green here, and the batter is ready once it's past the same mark.
pub const even_percent = 85

// The foam stands this much stirring before it starts to break down.
const patience: F32 = 400

// `whites` is their share of the batter at each point, from the bottom left. `carried` is how much
// air the spatula still has behind it, from 0 to 1, and `work` is how much the batter has been
// stirred.
pub type Bowl {
  pub readonly whites: List<F32>,
  pub readonly air: F32 = 110,
  pub readonly spatula: Vec2 = fold_path(0),
  pub readonly speed: F32 = 0,
  stirred_from: Vec2 = fold_path(0),
  carried: F32 = 1,
  work: F32 = 0,
}

// The whites begin in a lumpy layer on top of the base.
pub fn Bowl.new() -> Bowl {
  Bowl {
    whites: List.filled_by(across * down, index => {
      at = place_of(index)
      smoothstep(-0.3, 0.3, at.y + 7 + 5 * noise(at * 0.22))
    }),
  }
}

// A textbook fold: down one side, along the bottom, and up and over. It takes one whole `turn`.
pub fn fold_path(turn: F32) -> Vec2 {
  vec2(10 * (turn * 2.4).sin(), -5.5) + direction((0.25 - turn) * tau) * vec2(8, 9.5)
}

pub fn Bowl.move_spatula(edit self, toward: Vec2, seconds: F32) {
  gap = within_reach(toward) - @spatula
  to = @spatula + gap.normalize_or_zero() * min(gap.length() * 25, 2 * gentle_speed) * seconds
  @speed = mix(@speed, (to - @spatula).length() / seconds, 0.2)
  @spatula = to
  if to.y > surface { @carried = 1 }

  // Stirring in strokes of a fixed length makes the marbling depend on the path, and not on its
  // pace.
  while (to - @stirred_from).length() >= 1 {
    stroke = (to - @stirred_from).normalize_or_zero()
    @stirred_from += stroke
    if @stirred_from.y < surface { @stir(stroke) }
  }
}

pub fn Bowl.is_ready(self) -> Bool { @air > ready_air and @evenness() > F32(even_percent) / 100 }

pub fn Bowl.is_overworked(self) -> Bool { @work > patience }

// From 0, when the whites and the base are apart, to 1, when no streaks are left.
pub fn Bowl.evenness(self) -> F32 {
  samples = @samples()
  mean = samples.sum() / F32(samples.size)
  saturate(1 - samples.sum(whites => (whites - mean).abs()) / F32(samples.size) / 0.45)
}

// The air in each cell of a row of the dish. Most of it is in the whites, so streaky batter has
// flat patches and fragile ones.
pub fn Bowl.air_for_row(self, row: Size) -> [Size; columns] {
  samples = @samples()
  mean = samples.sum() / F32(samples.size)
  var air: [Size; columns] = [0; columns]
  for column in 0..columns {
    air[column] =
      (@air * (0.35 + 0.65 * samples[row * columns + column] / mean)).to_int_clamped(0, 1000)
  }

  air
}

// The whites in each part of the batter that will become a cell. The top is poured first.
fn Bowl.samples(self) -> List<F32> {
  List.filled_by(grid.cell_count, index => {
    y = surface - (F32(index / columns) + 0.5) / most_rows * (depth - 2)
    half_width = (radius * radius - y * y).sqrt() - 1
    @whites_at(vec2(((F32(index % columns) + 0.5) / columns * 2 - 1) * half_width, y))
  })
}

fn Bowl.stir(edit self, stroke: Vec2) {
  var stirred = List.filled_by(across * down, index => {
    at = place_of(index)
    if (at - @stirred_from).length_squared() >= reach * reach { return @whites[index] }
    @whites_at(at - flow_at(at, @stirred_from, stroke))
  })

  restore_total(edit stirred, batter_points.sum(index => @whites[index]))
  @whites = stirred

  @work += 1 + min((max(@speed - gentle_speed, 0) / 50).powi(2), 6)
  @air += (most_air - @air) * 0.028 * @carried
  @air = min(@air, max(most_air - max(@work - patience, 0) * 0.35, 60))
  @carried *= 0.93
}

// Reading between the grid's points makes or loses a little of the whites. That happens where they
// meet the base, so it's put right there.
fn restore_total(edit whites: [F32], total: F32) {
  excess = batter_points.sum(index => whites[index]) - total
  mixed = batter_points.sum(index => whites[index] * (1 - whites[index]))
  for index in batter_points {
    whites[index] -= excess / mixed * whites[index] * (1 - whites[index])
  }
}

// How far a stroke moves the batter at a place. Batter can't be squeezed, so it's made to run along
// the contours of a height that's zero at the bowl's wall and at the surface.
fn flow_at(at: Vec2, blade: Vec2, stroke: Vec2) -> Vec2 {
  here = contour(at, blade, stroke)
  above = contour(at + vec2(0, 0.1), blade, stroke)
  beside = contour(at + vec2(0.1, 0), blade, stroke)
  vec2(above - here, here - beside) * 10
}

fn contour(at: Vec2, blade: Vec2, stroke: Vec2) -> F32 {
  offset = at - blade
  nearness = saturate(1 - offset.length_squared() / (reach * reach))
  stroke.cross(offset) * nearness * nearness * saturate((radius - at.length()) / 2)
    * saturate((surface - at.y) / 2)
}

fn Bowl.whites_at(self, at: Vec2) -> F32 {
  // The grid's corners are outside the bowl and are never stirred, so they mustn't be read.
  point = (at * min(1, (radius - 1) / at.length()) + radius) / spacing - 0.5
  (x, y) = (point.x.to_int_clamped(0, across - 2), point.y.to_int_clamped(0, down - 2))
  (right, up) = (saturate(point.x - F32(x)), saturate(point.y - F32(y)))
  index = y * across + x
  mix(
    mix(@whites[index], @whites[index + 1], right),
    mix(@whites[index + across], @whites[index + across + 1], right),
    up,
  )
}

fn place_of(index: Size) -> Vec2 {
  (vec2(F32(index % across), F32(index / across)) + 0.5) * spacing - radius
}

fn within_reach(at: Vec2) -> Vec2 {
  lowered = vec2(at.x, min(at.y, 7))
  lowered * min(1, (radius - 3) / max(lowered.length(), 1))
}
