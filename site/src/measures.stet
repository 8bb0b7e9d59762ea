// What can be measured of a soufflé, by the cook or by the guest.
import ./cell { degree, water_per_cell }
import ./grid { columns, rim_height }
import ./souffle { Souffle, batch_water }

// A cell is five millimeters wide.
const millimeter = 200

// The browning of a perfect crust.
pub const golden = 13_500

// `rise` is the average height above the rim in millimeters, and `crust` is 100 when it's golden.
// `soft`, `raw` and `burst` are percentages of the cells, and a raw cell counts as soft too. `core`
// is the temperature at the center, in degrees.
pub data Measures {
  rise: Int,
  crust: Int = 0,
  soft: Int = 100,
  raw: Int = 100,
  burst: Int = 0,
  core: Int = 20,
}

pub fn measure(dish: Souffle) -> Measures {
  // Nothing is soft just when there's batter and all of it has set.
  claim (result.soft == 0) == (dish.cells.size > 0 and every c in dish.cells { c.is_set })

  // Any other reading is the share of unset cells, rounded down, unless that's under 1%.
  spec not_set = dish.cells.count(c => not c.is_set)
  claim if not_set > 0 {
    result.soft >= 1
      and not_set * 100 < (result.soft + 1) * dish.cells.size
      and (result.soft == 1 or result.soft * dish.cells.size <= not_set * 100)
  }

  cells = dish.cells
  rise = (cells.sum(c => c.height()) / columns - rim_height) / millimeter
  if cells.is_empty() { return Measures { rise } }
  unset = cells.count(c => not c.is_set)
  Measures {
    rise,
    crust: cells[cells.size - columns..].sum(c => c.browning) * 100 / (columns * golden),
    soft: if unset == 0 { 0 } else { max(unset * 100 / cells.size, 1) },
    raw: cells.count(c => c.is_raw()) * 100 / cells.size,
    burst: cells.count(c => c.is_burst) * 100 / cells.size,
    core: cells[dish.rows() / 2 * columns + columns / 2].temperature / degree,
  }
}

pub data Water { liquid: Int, steam: Int, escaped: Int }

// Where the batch's water is now. What's in the bowl is liquid, apart from any that escaped before
// it was tipped back.
pub fn water_in(dish: Souffle) -> Water {
  claim result.liquid + result.steam + result.escaped == batch_water
  claim result.liquid
    == dish.cells.sum(c => c.liquid) + dish.in_bowl * water_per_cell - dish.bowl_escaped
  claim result.steam == dish.cells.sum(c => c.steam)
  claim result.escaped == dish.cells.sum(c => c.escaped) + dish.bowl_escaped

  var escaped: Int = dish.bowl_escaped, liquid = dish.in_bowl * water_per_cell - escaped, steam = 0
  for index, c in dish.cells {
    invariant liquid + steam + escaped
      == dish.in_bowl * water_per_cell + dish.cells[..index].sum(done => done.water())

    liquid += c.liquid
    steam += c.steam
    escaped += c.escaped
  }

  Water { liquid, steam, escaped }
}

// The same in thousandths of the batch, which is how the page shows it.
pub fn water_shares(dish: Souffle) -> Water {
  claim result.liquid + result.steam + result.escaped == 1000
  claim is_share_of(result.liquid, water_in(dish).liquid)
    and is_share_of(result.steam, water_in(dish).steam)
    and is_share_of(result.escaped, water_in(dish).escaped)

  // The steam takes up the rounding, so that the escaped share never appears to fall.
  water = water_in(dish)
  liquid = 1000 - thousandths(water.steam + water.escaped)
  escaped = thousandths(water.escaped)
  Water { liquid, steam: 1000 - liquid - escaped, escaped }
}

fn thousandths(water: Int) -> Int { (water * 1000 + batch_water / 2) / batch_water }

// It's less than a thousandth out, so it's exact when there's none.
spec fn is_share_of(share: Int, water: Int) -> Bool {
  (share * batch_water - water * 1000).abs() < batch_water
}
