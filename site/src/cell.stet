// One cell of batter: a little egg and water around one pocket of gas. Everything is a whole
// number, so that the rules can be proved exactly.

pub const ticks_per_second = 20

// Temperatures are in thousandths of a degree Celsius.
pub const degree = 1000
pub const room_temperature = 20 * degree
pub const creamy_temperature = 62 * degree
pub const setting_temperature = 80 * degree
const browning_temperature = 98 * degree
const absolute_zero = -273 * degree

// How much a cell cools when one unit of its water turns to steam.
const latent_heat = 15

pub const ticks_to_set = 150
pub const solids_per_cell = 4000
pub const water_per_cell = 10_000

// Sizes are heights, and a cell is 1000 wide. A unit of steam or of cool air has a size of one.
const largest_pocket = 1900

// `escaped` is the water that has left the dish from this pocket. `wall` is how much strain the
// pocket's wall could take while raw, and `widest` is the largest that the pocket has been.
pub data Cell {
  solids: Int = solids_per_cell,
  liquid: Size = water_per_cell,
  steam: Size = 0,
  escaped: Size = 0,
  air: Size = 0,
  pocket: Int = 0,
  widest: Int = 0,
  wall: Int = 0,
  is_burst: Bool = false,
  temperature: Int = room_temperature,
  hottest: Int = room_temperature,
  ticks_hot: Size = 0,
  is_set: Bool = false,
  browning: Int = 0,
}

pub fn Cell.water(self) -> Int { @liquid + @steam + @escaped }

pub fn Cell.height(self) -> Int { @solids / 10 + @liquid / 50 + @pocket }

// How far the egg has come toward setting, in percent.
pub fn Cell.firmness(self) -> Int { min(@ticks_hot, ticks_to_set) * 100 / ticks_to_set }

pub fn Cell.is_raw(self) -> Bool { @hottest < creamy_temperature }

// Lives through one tick, in which its surroundings change its temperature by `warmth`.
pub fn Cell.tick(edit self, warmth: Int) {
  claim @solids == old @solids and @water() == old @water()
  claim @escaped == old @escaped and @air == old @air
  claim @ticks_hot == old @ticks_hot + (if old @temperature >= setting_temperature { 1 } else { 0 })
  claim @is_set == (old @is_set or @ticks_hot >= ticks_to_set)

  @cook()
  @temperature += warmth
  @evaporate()
  @swell_or_sag()
  @test_wall()
}

// A jolt weakens the wall for good, and the larger the pocket, the more it does.
pub fn Cell.shake(edit self, force: Int) {
  @wall = max(@wall - force * @pocket / 1000, 0)
  @test_wall()
}

// Lets a share of the pocket's gas out of the dish.
pub fn Cell.vent(edit self) {
  leaving = @steam.ceil_div(8)
  @steam -= leaving
  @escaped += leaving
  @air -= @air.ceil_div(20)
}

fn Cell.cook(edit self) {
  if @temperature >= setting_temperature { @ticks_hot += 1 }
  if @ticks_hot >= ticks_to_set { @is_set = true }
  @hottest = max(@hottest, @temperature)

  // Browning gathers pace as the cell gets hotter, so a fierce oven scorches.
  excess = ((@temperature - browning_temperature) / degree).clamp(0, 54)
  @browning += excess + excess * excess / 15
}

// Turns water to steam, or steam back to water if the pocket has more than its warmth can keep.
fn Cell.evaporate(edit self) {
  boiled = (@temperature - @boiling_point()) / latent_heat
  wanted = if boiled > 0 { boiled } else { (@saturation() - @steam) / 12 }
  change = wanted.clamp(-@steam, @liquid)
  @liquid -= change
  @steam += change
  @temperature -= change * latent_heat
}

// Batter boils hotter as it dries, which is what lets a crust get hot enough to brown.
fn Cell.boiling_point(self) -> Int {
  100 * degree + 60 * degree * max(water_per_cell - @liquid, 0) / water_per_cell
}

// The steam that the pocket holds at this temperature. Steam needs air to gather in, so flat batter
// hardly rises.
fn Cell.saturation(self) -> Int {
  warmth = (@temperature / degree - 25).clamp(0, 75)
  @air * warmth * warmth / 1400
}

// The size that the pocket's gas would take up with no wall around it.
fn Cell.gas(self) -> Int {
  @air * (@temperature - absolute_zero) / (room_temperature - absolute_zero) + @steam
}

// A soft wall follows its gas. A set one can't stretch, and sinks only slowly and only so far.
fn Cell.swell_or_sag(edit self) {
  lift = if @is_burst { @gas() / 2 } else { @gas() }
  held = @widest * @firmness() * (if @is_burst { 40 } else { 62 }) / 10_000
  goal = min(max(lift, held), largest_pocket)
  if goal < @pocket {
    @pocket -= (@pocket - goal).ceil_div(20 + @firmness())
  } else if not @is_set {
    @pocket += (goal - @pocket) / 8
  }

  @widest = max(@widest, @pocket)
}

// A wall bursts outward when its gas boils, and caves in when its gas shrinks away too quickly.
fn Cell.test_wall(edit self) {
  strength = @wall * (100 + @firmness()) / 100
  if (@gas() - @pocket).abs() >= strength { @is_burst = true }
}
