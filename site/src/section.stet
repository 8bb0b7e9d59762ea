// Lays the cells out as a picture. Places are measured in cell widths from the middle of the dish's
// floor, with y running up.
import shading { Vec2, random, saturate, sqrt, vec2 }
import ./cell { Cell, degree }
import ./grid { columns }
import ./measures
import ./souffle { Souffle }

pub const half_width: F32 = F32(columns) / 2
pub const rim: F32 = F32(grid.rim_height) / 1000
pub const china_thickness: F32 = 1.3

// However badly one patch sags, it mustn't be drawn inside out.
const thinnest: F32 = 0.1

// What the batter is like at one place. These are blended from cell to cell. `browning` is 1 when
// it's golden.
pub data Doneness { cooked: F32 = 0, set: F32 = 0, browning: F32 = 0, degrees: F32 = 0 }
pub Doneness is vector

// One cell as it's drawn. `top` is the level of its upper edge, and the rest describe its pocket.
pub data Patch {
  top: F32 = 0,
  doneness: Doneness = Doneness {},
  center: Vec2 = Vec2.zero(),
  radii: Vec2 = vec2(0.01, 0.01),
  steam: F32 = 0,
  is_burst: Bool = false,
  is_open: Bool = false,
}

// `slosh` heaps the batter toward the right, or toward the left if it's negative.
pub fn patches(dish: Souffle, slosh: F32) -> List<Patch> {
  (open, heights) = (dish.open_pockets(), drawn_heights(dish.cells))
  var laid = List<Patch>()
  for index, here in dish.cells {
    x = F32(index % columns) + 0.5 - half_width
    bottom = if index < columns { F32(0) } else { laid[index - columns].top }
    height = heights[index] * (1 + slosh * x / half_width)
    offset = vec2(random(3 * index), random(3 * index + 1)) - 0.5
    laid.push(Patch {
      top: bottom + height,
      doneness: Doneness { ..doneness_of(here), browning: browning_near(dish.cells, index) },
      center: vec2(x + offset.x * 0.7, bottom + height * (0.5 + offset.y * 0.7)),
      radii: pocket_radii(here) * (0.45 + 0.8 * random(3 * index + 2).powi(3)),
      steam: saturate(F32(here.steam) / 1000),
      is_burst: here.is_burst,
      is_open: open[index],
    })
  }

  laid
}

// The places on the surface where a pocket has burst.
pub fn vent_mouths(dish: Souffle) -> List<Vec2> {
  var levels: [F32; columns] = [0; columns], mouths = List<Vec2>()
  for index, height in drawn_heights(dish.cells) {
    column = index % columns
    levels[column] += height
    if dish.cells[index].is_burst and grid.is_on_top(index, dish.cells.size) {
      mouths.push(vec2(F32(column) + 0.5 - half_width, levels[column]))
    }
  }

  mouths
}

// How high each cell is drawn. A row keeps its total, but rising batter flows, so the swelling is
// shared along the row, and heaps up away from the dish's walls. A sag stays near where it happens.
fn drawn_heights(cells: [Cell]) -> List<F32> {
  var heights = List<F32>()
  for row in cells.chunks(columns) {
    sag = F32(row.sum(c => c.widest - c.pocket)) / columns
    height = F32(row.sum(c => c.height())) / columns
    swelling = max(height - 1000, 0)
    for column in 0..columns {
      dome = 1.0 / 3 - ((F32(column) + 0.5) / half_width - 1).powi(2)
      own_height = near(row, column, c => c.height()) - height
      own_sag = near(row, column, c => c.widest - c.pocket) - sag
      drawn = height + 0.55 * swelling * dome + 0.2 * own_height - 0.3 * own_sag
      heights.push(max(drawn / 1000, thinnest))
    }
  }

  heights
}

// An average over the seven cells around a column, in which the nearest count most. Mirroring the
// row at its ends keeps its total.
fn near(row: [Cell], column: Size, value: fn(Cell) -> Int) -> F32 {
  var total = 0
  for offset in -3..=3 {
    beside = column + offset
    mirrored = if beside < 0 { -1 - beside } else { min(beside, 2 * columns - 1 - beside) }
    total += value(row[mirrored]) * (4 - offset.abs())
  }

  F32(total) / 16
}

// Only the outermost cells brown, but their color soaks into the cells that they touch.
fn browning_near(cells: [Cell], index: Size) -> F32 {
  var most = cells[index].browning
  for other in [index - 1, index + 1, index + columns] {
    if 0 <= other < cells.size and grid.are_neighbors(index, other) {
      most = max(most, cells[other].browning * 3 / 5)
    }
  }

  F32(most) / measures.golden
}

fn pocket_radii(of: Cell) -> Vec2 {
  size = F32(max(of.pocket, 1)) / 1000
  vec2(0.46, 0.4 + 0.17 * size) * sqrt(size)
}

fn doneness_of(of: Cell) -> Doneness {
  Doneness {
    cooked: saturate(F32(of.hottest - cell.creamy_temperature) / (6 * degree) + 0.5),
    set: if of.is_set { 1 } else { F32(of.firmness()) / 250 },
    degrees: F32(of.temperature) / degree,
  }
}
