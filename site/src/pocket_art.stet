// Paints the pockets of gas. `place` runs from 0 to 1 each way across the grid of cells.
import graphics as g
import shading { Rgb, Vec2, noise, rgb, smoothstep, vec2 }
import ./flavor { paler }
import ./grid { columns }
import ./paint { coverage, line_distance, oval_distance }
import ./section { Patch }

// A whole pocket is a bubble, bright with steam. Burst ones are dark, and joined by their cracks.
pub fn with_pockets(
  flesh: Rgb,
  patches: g.Grid<Patch>,
  at: Vec2,
  place: Vec2,
  boldness: F32,
  blur: F32,
) -> Rgb {
  column = (place.x * columns).to_int_clamped(0, columns - 1)
  row = (place.y * F32(patches.height)).to_int_clamped(0, grid.most_rows - 1)
  ragged = at + (vec2(noise(at * 2.2), noise(at * 2.2 + 9)) - 0.5) * 0.45
  var color = flesh, cave: F32 = 9, openness: F32 = 0
  for y in row - 1..=row + 1 {
    for x in column - 1..=column + 1 {
      patch = patches.at(x, y)
      if patch.is_burst {
        distance = cave_distance(ragged, patch, patches.at(x + 1, y), patches.at(x, y + 1))
        if distance < cave {
          (cave, openness) = (distance, if patch.is_open { 1 } else { 0 })
        }
      } else {
        color = with_bubble(color, flesh, at - patch.center, patch.radii, patch.steam, blur)
      }
    }
  }

  shadow = flesh * rgb(0.55, 0.32, 0.2).mix(rgb(0.28, 0.12, 0.07), openness)
  flesh
    .mix(color, 0.15 + 0.85 * boldness)
    .mix(shadow, coverage(cave, blur + 0.06) * (0.55 + 0.45 * boldness))
}

fn cave_distance(at: Vec2, patch: Patch, beside: Patch, above: Patch) -> F32 {
  var distance = oval_distance(at - patch.center, patch.radii * 1.1)
  if beside.is_burst {
    distance = min(distance, line_distance(at, patch.center, beside.center) - 0.08)
  }

  if above.is_burst {
    distance = min(distance, line_distance(at, patch.center, above.center) - 0.08)
  }

  distance
}

fn with_bubble(under: Rgb, flesh: Rgb, at: Vec2, radii: Vec2, steam: F32, blur: F32) -> Rgb {
  inside = at / radii
  hollow = (flesh * rgb(0.72, 0.58, 0.45)).mix(
    paler(flesh, 0.1 + steam * 0.55 * flesh.r),
    smoothstep(1.15, 0.6, (inside - vec2(0.15, -0.25)).length()),
  )
  under.mix(hollow, coverage(oval_distance(at, radii), blur))
}
