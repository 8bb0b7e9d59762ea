// One batch of batter, in the bowl and then in the dish. Other modules can only change it through
// these methods, so its rules hold whatever the player and the restaurant do.
import random
import ./caves { is_sealed, is_walled_in, water_held }
import ./cell { Cell, solids_per_cell, water_per_cell }
import ./grid { are_neighbors, cell_count, columns }
import ./heat { Climate }
import ./vents

pub const batch_solids = cell_count * solids_per_cell
pub const batch_water = cell_count * water_per_cell
const spoon_column = 17

// `cells` are in the dish, and `in_bowl` counts those that are still to be poured. `bowl_escaped`
// is how much of the bowl's water escaped before it was tipped back.
pub type Souffle {
  pub readonly cells: List<Cell>,
  pub readonly in_bowl: Size,
  pub readonly bowl_escaped: Size = 0,
}
  // The solids never change, and all the water is liquid, steam or escaped.
  claim @cells.sum(c => c.solids) + @in_bowl * solids_per_cell == batch_solids
  claim @cells.sum(c => c.water()) + @in_bowl * water_per_cell == batch_water
  claim @cells.size + @in_bowl == cell_count and @bowl_escaped <= @in_bowl * water_per_cell
  // A cell is set just when it has had enough time hot. The claims spell out the 150 ticks and the
  // 80 °C, so that a slip in the cell's constants can't move the rule with it.
  claim every c in @cells { c.is_set == (c.ticks_hot >= 150) }
  // Every row is full, so the last one is the whole surface.
  claim @cells.size % columns == 0
  // Only a tick can cook, cool or vent a cell in the dish, whatever methods are added later.
  claim every method except [tick, tip_back] { has_only_been_handled(old @cells, @cells) }
  // What has escaped never comes back, not even by way of the bowl.
  claim every method except [tick] { @escaped() == (old self).escaped() }

pub fn Souffle.new() -> Souffle { Souffle { cells: [], in_bowl: cell_count } }

pub fn Souffle.rows(self) -> Size { @cells.size / columns }

// All the water that has left the batch.
pub fn Souffle.escaped(self) -> Int { @cells.sum(c => c.escaped) + @bowl_escaped }

pub fn Souffle.has_begun_to_set(self) -> Bool { @cells.any(c => c.ticks_hot > 0) }

// Moves a row of batter from the bowl to the dish. `air` is how much each of its cells holds.
pub fn Souffle.pour_row(edit self, air: [Size; columns], seed: Int) {
  claim @cells.size == old @cells.size + (if old @in_bowl >= columns { columns } else { 0 })
  claim every i in 0..old @cells.size { @cells[i] == (old @cells)[i] }
  claim every i in old @cells.size..@cells.size { is_fresh(@cells[i], old @bowl_escaped) }

  if @in_bowl < columns { return }
  var chance = random.new(seed +% @cells.size)
  for amount in air {
    invariant @cells.sum(c => c.escaped) + @bowl_escaped == (old self).escaped()
    invariant @bowl_escaped <= old @bowl_escaped
    invariant every i in old @cells.size..@cells.size { is_fresh(@cells[i], old @bowl_escaped) }

    escaped = @bowl_escaped / @in_bowl
    @cells.push(Cell {
      liquid: water_per_cell - escaped,
      escaped,
      air: amount,
      pocket: amount,
      wall: 320 + chance.below(600),
    })

    @in_bowl -= 1
    @bowl_escaped -= escaped
  }
}

// Empties the dish into the bowl, where the batter cools and its steam turns back to water.
pub fn Souffle.tip_back(edit self) {
  proved require not @has_begun_to_set()

  claim @cells.is_empty() and @in_bowl == 24 * 14

  @bowl_escaped = @escaped()
  @in_bowl += @cells.size
  @cells.clear()
}

pub fn Souffle.tick(edit self, climate: Climate) {
  claim @cells.size == old @cells.size
  claim every i in 0..@cells.size { has_cooked_one_tick((old @cells)[i], @cells[i]) }

  // Steam and air leave the dish only from a pocket that has an open path to the top.
  claim every i in 0..@cells.size {
    has_kept_its_gas((old @cells)[i], @cells[i]) or vents.has_open_path(burst_pockets(@cells), i)
  }

  // A pocket that has such a path does vent.
  claim every i in 0..@cells.size {
    if vents.has_open_path(burst_pockets(@cells), i) { has_vented((old @cells)[i], @cells[i]) }
  }

  // What has left the dish never comes back.
  claim @bowl_escaped == old @bowl_escaped
  claim every i in 0..@cells.size { has_regained_nothing((old @cells)[i], @cells[i]) }

  // A sealed cave keeps all of its water, so none can leave by way of some other pocket.
  claim every cave: List<Bool> {
    if is_sealed(burst_pockets(@cells), cave) {
      water_held(@cells, cave) == water_held(old @cells, cave)
    }
  }

  // A pocket that's still whole hasn't passed any water to its neighbors either.
  claim every i in 0..@cells.size {
    @cells[i].is_burst or @cells[i].water() == (old @cells)[i].water()
  }

  warmth = heat.warmth_for(@cells, climate)
  for index in 0..@cells.size { @cells[index].tick(warmth[index]) }
  spec cooked = @cells
  share_steam(edit @cells)
  spec shared = @cells
  vent(edit @cells)

  prove burst_pockets(cooked) == burst_pockets(@cells)
  prove every cave: List<Bool> {
    if is_sealed(burst_pockets(@cells), cave) {
      water_held(@cells, cave) == water_held(old @cells, cave)
    }
  } by {
    caves.holds_the_same(old @cells, cooked, cave)
    prove every i in 0..@cells.size {
      every steps: Size {
        if vents.reaches_air(burst_pockets(@cells), i, steps) { not cave[i] }
      }
    } by {
      caves.no_path_leaves(burst_pockets(@cells), cave, i, steps)
    }

    caves.holds_the_same(shared, @cells, cave)
  }
}

// Shakes the dish. The top sways most, and so takes the worst of it.
pub fn Souffle.jolt(edit self, force: Int) {
  claim @cells.size == old @cells.size
  claim every i in 0..@cells.size { differs_only_in_wall((old @cells)[i], @cells[i]) }

  rows = @rows()
  for index in 0..@cells.size {
    @cells[index].shake(force * (rows + index / columns) / (2 * rows))
  }
}

// A spoon bursts the pockets in its way, from the crust down to the middle.
pub fn Souffle.pierce(edit self) {
  claim @cells.size == old @cells.size
  claim every i in 0..@cells.size { differs_only_in_wall((old @cells)[i], @cells[i]) }

  for index in @cells.size / 2..@cells.size {
    if index % columns == spoon_column { @cells[index].is_burst = true }
  }
}

// For each pocket, whether its gas can get out.
pub fn Souffle.open_pockets(self) -> List<Bool> {
  claim result.size == @cells.size
  claim every i in 0..@cells.size { result[i] == vents.has_open_path(burst_pockets(@cells), i) }

  vents.steps_to_air(burst_pockets(@cells)).map(steps => steps is not none)
}

// Walls may have weakened or burst, and fresh batter may have been poured on top.
pub spec fn has_only_been_handled(before: [Cell], after: [Cell]) -> Bool {
  has_only_fresh_added(before, after)
    and every i in 0..before.size { differs_only_in_wall(before[i], after[i]) }
}

pub spec fn has_lived_one_tick(before: [Cell], after: [Cell]) -> Bool {
  has_only_fresh_added(before, after)
    and every i in 0..before.size { has_cooked_one_tick(before[i], after[i]) }
}

pub spec fn stays_set(before: [Cell], after: [Cell]) -> Bool {
  before.size <= after.size and every i in 0..before.size {
    if before[i].is_set { after[i].is_set }
  }
}

spec fn is_fresh(poured: Cell, bowl_escaped: Int) -> Bool {
  poured.ticks_hot == 0
    and poured.solids == solids_per_cell
    and poured.escaped <= bowl_escaped
    and poured.temperature == cell.room_temperature
}

spec fn has_only_fresh_added(before: [Cell], after: [Cell]) -> Bool {
  before.size <= after.size and every i in before.size..after.size {
    after[i].ticks_hot == 0 and after[i].solids == solids_per_cell
  }
}

spec fn has_cooked_one_tick(before: Cell, after: Cell) -> Bool {
  after.solids == before.solids
    and (after.is_set or not before.is_set)
    and after.ticks_hot == before.ticks_hot + (if before.temperature >= 80_000 { 1 } else { 0 })
}

spec fn has_kept_its_gas(before: Cell, after: Cell) -> Bool {
  after.escaped == before.escaped and after.air == before.air
}

spec fn has_regained_nothing(before: Cell, after: Cell) -> Bool {
  after.escaped >= before.escaped and after.air <= before.air
}

// It lost some air if it had any, and it only has steam left if some escaped.
spec fn has_vented(before: Cell, after: Cell) -> Bool {
  (before.air == 0 or after.air < before.air)
    and (after.steam == 0 or after.escaped > before.escaped)
}

spec fn differs_only_in_wall(before: Cell, after: Cell) -> Bool {
  after == Cell { ..before, wall: after.wall, is_burst: after.is_burst }
}

spec fn differs_only_in_steam(before: Cell, after: Cell) -> Bool {
  after == Cell { ..before, steam: after.steam }
    and (before.is_burst or after.steam == before.steam)
}

spec fn has_kept_to_its_caves(before: [Cell], after: [Cell]) -> Bool {
  every cave: List<Bool> {
    if is_walled_in(burst_pockets(before), cave) {
      water_held(after, cave) == water_held(before, cave)
    }
  }
}

fn burst_pockets(cells: [Cell]) -> List<Bool> {
  // The code and the claims both use this, so it has a claim of its own.
  claim result.size == cells.size and every i, c in cells { result[i] == c.is_burst }

  cells.map(c => c.is_burst)
}

// Burst pockets that touch are one cave, and their steam evens out.
fn share_steam(edit cells: List<Cell>) {
  claim cells.size == old cells.size
  claim cells.sum(c => c.water()) == (old cells).sum(c => c.water())
  claim cells.sum(c => c.solids) == (old cells).sum(c => c.solids)
  claim every i in 0..cells.size { differs_only_in_steam((old cells)[i], cells[i]) }
  claim has_kept_to_its_caves(old cells, cells)

  for index in 0..cells.size {
    invariant burst_pockets(cells) == burst_pockets(old cells)
    invariant has_kept_to_its_caves(old cells, cells)

    if index % columns > 0 { even_out(edit cells, index, index - 1) }
    if index >= columns { even_out(edit cells, index, index - columns) }
  }
}

fn even_out(edit cells: List<Cell>, a: Size, b: Size) {
  proved require are_neighbors(a, b)

  claim burst_pockets(cells) == burst_pockets(old cells)
  claim has_kept_to_its_caves(old cells, cells)

  if not (cells[a].is_burst and cells[b].is_burst) { return }
  flow = (cells[a].steam - cells[b].steam) / 16
  cells[a].steam -= flow
  spec halfway = cells
  cells[b].steam += flow

  prove every cave: List<Bool> {
    if is_walled_in(burst_pockets(old cells), cave) {
      water_held(cells, cave) == water_held(old cells, cave)
    }
  } by {
    prove cave[a] == cave[b]
    caves.one_cell_changes(old cells, halfway, cave, a)
    caves.one_cell_changes(halfway, cells, cave, b)
  }
}

fn vent(edit cells: List<Cell>) {
  proved require cells.size % columns == 0

  claim burst_pockets(cells) == burst_pockets(old cells)
  claim every i in 0..cells.size {
    cells[i] == (old cells)[i] or vents.has_open_path(burst_pockets(old cells), i)
  }

  claim every i in 0..cells.size {
    if vents.has_open_path(burst_pockets(old cells), i) { has_vented((old cells)[i], cells[i]) }
  }

  claim every i in 0..cells.size { has_regained_nothing((old cells)[i], cells[i]) }
  claim every i in 0..cells.size { cells[i].water() == (old cells)[i].water() }
  claim every i in 0..cells.size { cells[i].is_burst == (old cells)[i].is_burst }

  for index, steps in vents.steps_to_air(burst_pockets(cells)) {
    if steps is not none { cells[index].vent() }
  }
}
