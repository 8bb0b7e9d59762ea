// Paints the soufflé and its dish, cut down the middle.
import gpu
import graphics as g
import shading {
  Quad, Rgb, Rgba, Vec2, abs, cos, direction, mix, noise, rgb, saturate, smoothstep, sqrt, srgb,
  transparent, vec2, white,
}
import ./china_art { far_side_of_dish, with_cut_china }
import ./flavor { Flavor, paler }
import ./grid { columns }
import ./measures { measure }
import ./paint { box_distance, coverage, nearest_speck, oval_distance }
import ./pocket_art { with_pockets }
import ./section { Doneness, Patch, china_thickness, half_width, rim }
import ./souffle { Souffle }

const charcoal = srgb(0x1a100c)

// `at` is under the middle of the dish, and `lean` is how far the soufflé has swayed to the right.
pub data Pose { at: Vec2, lean: F32, shows_heat: Bool, spoonful: Spoonful }

// The piece that's been cut out, from the top down to `tip`. Its middle has been `moved`, and it
// has been turned by `angle`. `softness` is 1 for a creamy middle, and `ooze` runs to 1 as that
// settles in the hole.
pub data Spoonful {
  tip: Vec2 = vec2(0, 99),
  length: F32 = 0,
  moved: Vec2 = Vec2.zero(),
  angle: F32 = 0,
  size: F32 = 0,
  softness: F32 = 0,
  ooze: F32 = 0,
}

// `browning` is what the Crust gauge reads, and is 1 when it's golden.
pub type Picture {
  patches: g.Grid<Patch>,
  rows: F32,
  browning: F32,
  pose: Pose,
  base: Rgb,
  blond: Rgb,
  golden: Rgb,
  dark: Rgb,
}

pub fn Picture.new(dish: Souffle, flavor: Flavor, pose: Pose) -> Picture {
  var patches = g.Grid.filled(columns, max(dish.rows(), 1), Patch {})
  if dish.rows() > 0 {
    patches.cells = gpu.Buffer.of(section.patches(dish, pose.lean * 0.025))
  }

  Picture {
    patches,
    rows: F32(dish.rows()),
    browning: F32(measure(dish).crust) / 100,
    pose,
    base: srgb(flavor.base),
    blond: srgb(flavor.blond),
    golden: srgb(flavor.golden),
    dark: srgb(flavor.dark),
  }
}

// `blur` is the size of a pixel.
pub fn Picture.draw(self, edit pass: g.RenderPass, blur: F32) {
  origin = @pose.at + vec2(0, china_thickness)
  pass.draw_quads(
    gpu.Buffer.of([F32(0), 1]),
    :premultiplied,
    lifted => Quad.square(
      origin + vec2(0, 22) + @pose.spoonful.moved * lifted,
      if lifted > 0 and @pose.spoonful.size <= 0 { 0 } else { 25 },
    ),
    (pixel, lifted) => @color_at(pixel.position_2d() - origin, lifted > 0, blur),
  )
}

// The spoonful is the same picture again, moved and turned, with all but the piece cut away.
fn Picture.color_at(self, seen_at: Vec2, is_spoonful: Bool, blur: F32) -> Rgba {
  piece = @pose.spoonful
  middle = piece.tip + vec2(0, piece.length / 2)
  at = if is_spoonful {
    middle + (seen_at - piece.moved - middle).rotate(direction(-piece.angle)) / piece.size
  } else {
    seen_at
  }

  cut = oval_distance(at - piece.tip - vec2(0, 15), vec2(5.2, 15.5)) + noise(at * 0.9) * 0.7 - 0.35
  whole = @batter_at(at, blur)
  if is_spoonful {
    // It slumps to a rounder shape as it's turned over.
    rounded = oval_distance(at - middle, vec2(5.2, piece.length / 2 + 1)) - 4 * cos(piece.angle)
    return whole * coverage(max(cut, rounded), blur / piece.size)
  }

  batter = whole.mix(@hollow_color(at, cut, blur) * whole.a, coverage(cut, blur))
  with_cut_china(far_side_of_dish(at, blur) * (1 - batter.a) + batter, at, blur)
}

// The far side of the spoon's hole. The room shows over its broken lip, and the wall is in the
// shade of the near side. It turns to cream lower down, with a pool at the bottom, if the middle is
// soft.
fn Picture.hollow_color(self, at: Vec2, cut: F32, blur: F32) -> Rgba {
  piece = @pose.spoonful
  offset = at - piece.tip
  lip = offset.y
    - piece.length * (0.6 + offset.x * offset.x * 0.009)
    + (noise(at * 1.2) - 0.5) * 0.9
  scrapes = noise(vec2(offset.x * 9 / (offset.y + 5), offset.y * 0.2) + 7)
  cream_line = offset.y - piece.length * 0.45 * piece.softness + scrapes * 1.5
  wall = paler(@base, 0.4 + noise(at * 2.2) * 0.2)
    .mix(paler(@base, scrapes * 0.15), smoothstep(1.5, -0.5, cream_line))
    .mix(@crust_color(at, -lip), smoothstep(-1.2, -0.7, lip) * smoothstep(0, 0.2, @browning))
  light = smoothstep(0, -3.5, cut + 1.2 * smoothstep(2, -3, offset.x))
  shaded = wall * rgb(0.42, 0.27, 0.16).mix(rgb(0.9, 0.8, 0.66), light)

  // The pool's surface is seen from a little above, and catches the lamp.
  from_surface = offset - vec2(0, piece.softness * (1.8 + 2 * piece.ooze) - 1.2)
  surface = oval_distance(from_surface, vec2(4.2, 0.9))
  glint = oval_distance(from_surface - vec2(0.6, 0.15), vec2(1.3, 0.22))
  pool = paler(@base, 0.04 + 0.22 * coverage(surface, blur) + 0.6 * coverage(glint, blur))
  in_pool = coverage(min(surface, from_surface.y), blur) * saturate(piece.softness * 8)
  shaded.mix(pool, in_pool).opaque() * coverage(lip, blur)
}

fn Picture.batter_at(self, seen_at: Vec2, blur: F32) -> Rgba {
  // Above the rim, the soufflé spreads a little and is free to sway.
  sway = @pose.lean * (max(seen_at.y - rim, 0) / 10).pow(1.4)
  at = vec2((seen_at.x - sway) / (1 + 0.1 * smoothstep(rim - 0.5, rim + 4, seen_at.y)), seen_at.y)
  across = 0.5 + at.x / (2 * half_width)
  top = @level(across, 1)
  if @rows == 0 or at.y > top + 1.5 or at.y < -0.5 or abs(at.x) > half_width + 1 {
    return transparent
  }

  place = vec2(across, @share_below(across, at.y))
  doneness = @patches.sample(place, (a, b, t) => Patch {
    doneness: a.doneness + (b.doneness - a.doneness) * t,
  }).doneness

  depth = -outline_distance(at, top, doneness.set)
  grain = place * vec2(columns, @rows * 1.5)
  crust = @crust_cover(at, top, depth)
  flesh = if @pose.shows_heat {
    heat_color(doneness.degrees)
  } else {
    @flesh(doneness, grain, depth, at.y).mix(@crust_color(at, depth), crust)
  }

  // Bubbles are faint in the crust and in the cream, so that those stand out.
  boldness = smoothstep(0.6, 2.6, depth) * (1 - 0.6 * doneness.cooked * (1 - doneness.set))
  with_pockets(flesh, @patches, at, place, boldness, blur).mix(flesh, crust * 0.85).opaque()
    * coverage(-depth, blur)
}

// The level of the top of the cells at a place in the grid, which runs from 0 to 1 each way.
fn Picture.level(self, across: F32, up: F32) -> F32 {
  @patches.sample(vec2(across, up), (a, b, t) => Patch { top: mix(a.top, b.top, t) }).top
}

// The share of a column's cells that lie below the level y.
fn Picture.share_below(self, across: F32, y: F32) -> F32 {
  var below: F32 = 0, bottom: F32 = 0
  for row in 0..@patches.height {
    top = @level(across, (F32(row) + 0.5) / @rows)
    below += saturate((y - bottom) / (top - bottom))
    bottom = top
  }

  below / @rows
}

// The shoulders round off as they clear the rim, and the surface turns craggy as it sets.
fn outline_distance(at: Vec2, top: F32, set: F32) -> F32 {
  shoulder = saturate((top - rim) / 5) * 2.6
  crags = (noise(at * 0.55) - 0.5) * 0.55 + (noise(at * 1.9) - 0.5) * 0.3
  freedom = smoothstep(-2, 0, at.y - min(top, rim + 1))
  box_distance(at, vec2(half_width + 0.2, top), shoulder) + crags * freedom * (0.2 + 0.8 * set)
}

// Raw batter is dull, cream is rich and glossy, and set crumb is pale and spongy.
fn Picture.flesh(self, doneness: Doneness, grain: Vec2, depth: F32, y: F32) -> Rgb {
  (speck, size) = nearest_speck(grain * 2.1)
  pore = smoothstep(0.1 + size * 0.22, size * 0.15, speck.length())
  gloss = smoothstep(0.55, 0.9, noise(grain * vec2(0.25, 0.7) + noise(grain * 0.4) * 2))
  cream = paler(@base, 0.06 + gloss * 0.22)
  crumb = paler(@base, 0.5 + noise(grain * 1.3) * 0.16 - pore * 0.35)
  inside = paler(@base, 0.36 + pore * 0.14).mix(cream, doneness.cooked).mix(crumb, doneness.set)

  // The sides and the floor shade into the crumb, and are never darker than the top.
  skin = smoothstep(1.8, 0, min(depth, y))
  browning =
    min(doneness.browning, @browning) * (0.15 + 0.6 * skin) * (0.8 + 0.4 * noise(grain * 0.9))
  @browned(inside, browning) * (1 - 0.35 * smoothstep(0.4, 0, depth))
}

// The crust is a cap that runs from shoulder to shoulder, and is thickest at the crown.
fn Picture.crust_cover(self, at: Vec2, top: F32, depth: F32) -> F32 {
  crown = smoothstep(half_width + 1, 0, abs(at.x)) * saturate((top - rim) / 6)
  thickness = (2 + 2.2 * crown) * (0.6 + 0.4 * min(@browning, 1.6)) + (noise(at * 1.1) - 0.5) * 0.8
  under = min(top - at.y, depth + smoothstep(2, 7, top - at.y) * thickness)
  smoothstep(thickness + 0.4, thickness - 0.7, under) * smoothstep(0, 0.2, @browning)
}

// The corner cells brown far faster than the rest, so the whole top is given their average, which
// is what the guest judges. It's darkest at its skin, with a sheen just inside that, which is a
// glaze on a dark crust.
fn Picture.crust_color(self, at: Vec2, depth: F32) -> Rgb {
  color = @browned(paler(@base, 0.5), @browning * (1 - 0.3 * smoothstep(1.2, 4, depth)))
  mottling = 0.8 + 0.25 * noise(at * vec2(0.5, 1.2)) + 0.15 * noise(at * 2.6)
  sheen = smoothstep(0.45, 0, abs(depth - 0.8)) * smoothstep(8, 1, abs(at.x + 4)) * noise(at * 1.4)
  glaze = smoothstep(1.1, 1.4, @browning) * smoothstep(2.1, 1.8, @browning)
  paler(color, sheen * (0.25 + 0.3 * glaze)) * mottling * (1 - 0.3 * smoothstep(0.4, 0, depth))
}

// This keeps pace with the guests' marks: blond from 0.4 to 0.7, golden to 1.3, dark to 1.8, and
// only then on to coal.
fn Picture.browned(self, color: Rgb, browning: F32) -> Rgb {
  root = color.map(sqrt)
    .mix(@blond.map(sqrt), saturate(browning / 0.4))
    .mix(@golden.map(sqrt), smoothstep(0.5, 0.92, browning))
    .mix(@dark.map(sqrt), smoothstep(1.05, 1.55, browning))
    .mix(charcoal.map(sqrt), smoothstep(1.7, 2.35, browning))
  root * root
}

// Blue is cold, and the bright line is where egg begins to set.
fn heat_color(degrees: F32) -> Rgb {
  rgb(0.02, 0.1, 0.5)
    .mix(rgb(0.35, 0.03, 0.35), smoothstep(15, 55, degrees))
    .mix(rgb(0.9, 0.08, 0.03), smoothstep(50, 82, degrees))
    .mix(rgb(1, 0.75, 0.1), smoothstep(80, 115, degrees))
    .mix(white, smoothstep(1, 0.3, abs(degrees - 80)) * 0.7)
}
