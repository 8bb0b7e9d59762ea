// One guest's soufflé, from the bowl to the spoon.
import shading { Vec2, abs, saturate, vec2 }
import ./bowl { Bowl }
import ./cell
import ./guests { Guest, Verdict, Wish }
import ./hazards { Trolley }
import ./heat { Climate }
import ./measures { measure }
import ./plan
import ./souffle { Souffle, has_lived_one_tick, has_only_been_handled, stays_set }
import ./tray { Jolt, Tray }

pub const steps_per_second = 60
pub const step_seconds: F32 = 1 / F32(steps_per_second)

// A dish can be baked with the fewest rows. With plenty, the hint, the arrows and the Poured gauge
// all send it to the oven.
const fewest_rows = 5
pub const plenty_of_rows = 12

const steps_per_row = 18

// The seconds after the dish arrives at which the spoon goes in, and the guest speaks.
pub const spoon_time: F32 = 2
pub const verdict_time: F32 = 5.8

// The briskest walk takes a little over two seconds to go this far.
const warning_distance: F32 = 210

pub const coolest_oven = 140
pub const hottest_oven = 250
pub type OvenSetting = Int where coolest_oven <= it <= hottest_oven

pub type Stage = folding | filling | baking | carrying | tasting

// What the hand does in one step, at a place in the room. A press stirs or pours. A pull picks the
// dish up if need be, and draws it toward the place. Letting go of the dish is aimed at the place.
pub type Gesture = idle | press(Vec2) | pull(Vec2) | let_go(Vec2)

// `steering` is the velocity that the keys ask for.
pub data Controls { gesture: Gesture = :idle, steering: Vec2 = Vec2.zero() }

pub type Order {
  pub readonly guest: Guest,
  pub readonly wish: Wish,
  pub readonly has_trolleys: Bool,
  pub readonly stage: Stage = :folding,
  pub readonly bowl: Bowl = Bowl(),
  pub readonly souffle: Souffle = Souffle(),
  pub readonly tray: Tray = Tray(plan.dish_place),
  pub oven: OvenSetting,
  // From 0, when the bowl is upright, to 1, when it's pouring.
  pub readonly tilt: F32 = 0,
  // From 0, when the bowl is on the counter, to 1, when it's over the dish.
  pub readonly lift: F32 = 0,
  pub readonly keeps_pouring: Bool = false,
  pub readonly has_tipped_batter_back: Bool = false,
  // What the guest found when the spoon went in.
  pub readonly verdict: Verdict? = none,
  steps: Int = 0,
  stage_began: Int = 0,
  // The folds that were asked for by the button, and how far the spatula has got through them.
  folds_asked: F32 = 0,
  folds_done: F32 = 0,
  seed: Int,
}
  // No cell is set until the order has had 7.5 seconds.
  claim every c in @souffle.cells { 3 * c.ticks_hot <= @steps }
  claim @steps >= 0
  // An empty dish never leaves the counter, so it earns no stars.
  claim if @souffle.cells.is_empty() { @stage is :folding | :filling and @verdict is none }
  claim if @verdict is not none { @stage == :tasting }
  claim every pub method except [tip_back] { stays_set(old @souffle.cells, @souffle.cells) }
  // No other button touches the batter or its clock.
  claim every pub method except [step, tip_back] {
    identical(@souffle, old @souffle) and @steps == old @steps
  }
  // It's never forgotten that batter has left the dish.
  claim every pub method {
    @has_tipped_batter_back
      == (old @has_tipped_batter_back or @souffle.cells.size < old @souffle.cells.size)
  }
  // Only folding changes how light and even the batter in the bowl is.
  claim every pub method { old @stage == :folding or identical(@bowl, old @bowl) }
  // Only a raw dish gets back to the counter once it has left, and Pour is then off.
  claim every pub method {
    if old @stage is not :folding | :filling and @stage is :folding | :filling {
      not @keeps_pouring and every c in old @souffle.cells { c.hottest < 62_000 }
    }
  }
  // Nothing takes the dish out of the oven until it has come to rest there.
  claim every pub method {
    if old @stage == :baking and @stage != :baking {
      (old @tray).is_resting() and (old @tray.at - plan.oven_place).length() < 1
    }
  }

pub spec fn has_the_same_batter(before: Order, after: Order) -> Bool {
  identical(after.souffle, before.souffle) and after.steps == before.steps
}

pub spec fn has_folds_to_come(order: Order) -> Bool { order.folds_done < order.folds_asked }

// No button has left the spatula or the bowl with anything to do.
pub spec fn is_idle(order: Order) -> Bool {
  not has_folds_to_come(order) and not order.keeps_pouring
}

pub spec fn has_not_folded_or_poured(before: Order, after: Order) -> Bool {
  identical(after.folds_done, before.folds_done)
    and after.souffle.cells.size == before.souffle.cells.size
}

// Every third step is one tick, in any stage, and the other two cook nothing.
pub spec fn is_one_step_on(before: Order, after: Order) -> Bool {
  (was, now) = (before.souffle.cells, after.souffle.cells)
  after.steps == before.steps + 1
    and if after.steps % 3 == 0 {
      has_lived_one_tick(was, now)
    } else {
      has_only_been_handled(was, now)
    }
}

pub fn Order.new(
  guest: Guest,
  wish: Wish,
  oven: OvenSetting,
  seed: Int,
  has_trolleys: Bool = false,
) -> Order {
  Order { guest, wish, has_trolleys, oven, seed }
}

pub fn Order.time(self) -> F32 { F32(@steps) * step_seconds }

pub fn Order.stage_time(self) -> F32 { F32(@steps - @stage_began) * step_seconds }

pub fn Order.spoken_verdict(self) -> Verdict? {
  if @stage_time() >= verdict_time { @verdict } else { none }
}

// Whether it's time to take the dish out. This comes a little early, to give the player time to
// act.
pub fn Order.is_done(self) -> Bool {
  @stage == :baking and measure(@souffle).soft <= @soft_at_oven() + 2
}

pub fn Order.soft_at_oven(self) -> Int { @guest.soft_at_oven(@wish) }

// A batch counts as poured from its first row on, even if it's been tipped back since.
pub fn Order.has_poured(self) -> Bool { @has_tipped_batter_back or not @souffle.cells.is_empty() }

// Whether the dish is raw, which it is until any of its cells has begun to cook.
pub fn Order.is_raw(self) -> Bool { @souffle.cells.all(c => c.is_raw()) }

pub fn Order.is_raw_over_counter(self) -> Bool { plan.is_over_dish_place(@tray.at) and @is_raw() }

pub fn Order.is_on_dish(self, place: Vec2) -> Bool {
  (place - @tray.at - vec2(0, 12)).length() < 19
}

pub fn Order.has_plenty(self) -> Bool { @souffle.rows() >= plenty_of_rows }

pub fn Order.can_bake(self) -> Bool {
  (@stage == :filling and @souffle.rows() >= fewest_rows) or (@stage == :carrying and @is_at_oven())
}

pub fn Order.can_pick_up(self) -> Bool {
  (@stage == :filling and @can_bake()) or @has_settled_in_oven()
}

pub fn Order.can_put_down(self) -> Bool { @stage == :carrying and @is_raw_over_counter() }

pub fn Order.trolleys(self) -> List<Trolley> {
  if @has_trolleys { hazards.trolleys_at(@time()) } else { [] }
}

// The runs of the trolleys that the dish is in, or could walk into in the next two seconds. It's
// taken to be heading for its table unless it's going the other way. Going by the whole run keeps
// the warning steady as the trolley rolls.
pub fn Order.trolley_warnings(self) -> List<F32> {
  if not @has_trolleys or @stage != :carrying { return [] }
  behind = if @tray.velocity.x < -10 { warning_distance } else { 0 }
  plan.trolley_runs.filter(middle => {
    middle < @guest.table_x()
      and -warning_distance - tray.trolley_range < @tray.at.x - middle < tray.trolley_range + behind
  })
}

// ## Buttons

pub fn Order.fold_once(edit self) {
  @folds_asked = min(@folds_asked + 1, @folds_done.floor() + 3)
}

pub fn Order.start_filling(edit self) {
  if @stage == :folding { @begin(:filling) }
}

pub fn Order.set_pouring(edit self, is_on: Bool) { @keeps_pouring = is_on }

// Switches Pour off, and forgets the folds that were still to come.
pub fn Order.stop_work(edit self) { (@keeps_pouring, @folds_asked) = (false, @folds_done) }

pub fn Order.tip_back(edit self) {
  claim if old @stage == :filling and every c in old @souffle.cells { c.ticks_hot == 0 } {
    @stage == :folding and @souffle.cells.is_empty() and not @keeps_pouring
  } else {
    identical(self, old self)
  }

  claim identical(@bowl, old @bowl) and @steps == old @steps
  claim @souffle.escaped() == (old @souffle).escaped()

  // Only a raw dish gets back to the counter, but the proofs don't follow its temperature.
  if @stage != :filling or @souffle.has_begun_to_set() { return }
  @has_tipped_batter_back = @has_poured()
  @souffle.tip_back()

  // Folds that were cut short by filling would otherwise go on by themselves.
  @stop_work()
  @begin(:folding)
}

pub fn Order.bake(edit self) {
  if @can_bake() { @begin(:baking) }
}

pub fn Order.take_out(edit self) {
  if @has_settled_in_oven() { @begin(:carrying) }
}

// This is letting go of the dish just where it is.
pub fn Order.put_down(edit self) {
  if @can_put_down() { @let_go(@tray.at) }
}

// ## Time passing

// Returns the jolt that the soufflé took in this step, if any.
pub fn Order.step(edit self, controls: Controls) -> Jolt? {
  claim is_one_step_on(old self, self)
  claim if old @stage != :tasting or (old @verdict) is not none {
    identical(@verdict, old @verdict)
  }

  // Nothing knocks a dish that has reached its table.
  claim if old @stage == :tasting { result is none and @stage == :tasting }

  // Nothing is folded or poured unless a button or the pointer has asked for it.
  claim if is_idle(old self) {
    is_idle(self) and (controls.gesture is :press(_) or has_not_folded_or_poured(old self, self))
  }

  @steps += 1
  if controls.gesture is :pull(_) and @can_pick_up() { @begin(:carrying) }
  if controls.gesture is :let_go(aim) { @let_go(aim) }
  @pour(@stage == :filling and (@keeps_pouring or controls.gesture is :press(_)))

  var jolt: Jolt? = none
  match @stage {
    :folding => {
      @fold(controls.gesture)

      // The dish may have been tipped back before it had settled on the counter.
      @tray.glide(plan.dish_place, step_seconds)
    }
    :filling => @tray.glide(plan.dish_place, step_seconds)
    :baking => @tray.glide(plan.oven_place, step_seconds)
    :carrying => jolt = @carry(controls)
    :tasting => @taste()
  }

  if jolt is some(felt) { @souffle.jolt(felt.force.to_int_clamped()) }
  if @steps % (steps_per_second / cell.ticks_per_second) == 0 { @souffle.tick(@climate()) }
  jolt
}

fn Order.begin(edit self, stage: Stage) {
  proved require stage is :folding | :filling or not @souffle.cells.is_empty()
  proved require @stage != :tasting

  (@stage, @stage_began) = (stage, @steps)
}

fn Order.is_at_oven(self) -> Bool { (@tray.at - plan.oven_place).length() < 28 }

fn Order.has_settled_in_oven(self) -> Bool {
  @stage == :baking and @tray.is_resting() and (@tray.at - plan.oven_place).length() < 0.5
}

fn Order.climate(self) -> Climate {
  if @stage == :baking and @is_at_oven() { return heat.oven_at(@oven) }
  hazards.climate_at(@tray.crown(), @time())
}

// Letting go puts the dish back on the counter or in the oven, or else leaves it being carried.
fn Order.let_go(edit self, aim: Vec2) {
  if @stage != :carrying { return }

  // The dish trails the pointer, so it's enough for either of them to have reached the counter or
  // the oven. If one is at each, the pointer decides.
  is_in_kitchen = @tray.at.x < plan.doors[0] - hazards.door_width
  is_for_oven = @is_at_oven() or (is_in_kitchen and plan.is_over_oven(aim))
  is_for_counter =
    plan.is_over_dish_place(aim) or (plan.is_over_dish_place(@tray.at) and not is_for_oven)
  if is_for_counter and @is_raw() {
    @keeps_pouring = false
    @begin(:filling)
  } else if is_for_oven {
    @begin(:baking)
  }
}

fn Order.fold(edit self, gesture: Gesture) {
  var goal = @bowl.spatula
  if gesture is :press(at) {
    goal = at - plan.bowl_place
  } else if @folds_done < @folds_asked {
    @folds_done = min(@folds_done + step_seconds * 1.3, @folds_asked)
    goal = bowl.fold_path(@folds_done)
  }

  @bowl.move_spatula(goal, step_seconds)
}

fn Order.pour(edit self, is_tipping: Bool) {
  @lift = saturate(@lift + step_seconds * (if @stage == :filling { 2.4 } else { -2.4 }))
  is_ready = is_tipping and @souffle.in_bowl > 0 and @lift >= 1
  @tilt = saturate(@tilt + step_seconds * (if is_ready { 3 } else { -3 }))
  if is_ready and @tilt >= 1 and @steps % steps_per_row == 0 {
    @souffle.pour_row(@bowl.air_for_row(@souffle.rows()), @seed)
  }
}

fn Order.carry(edit self, controls: Controls) -> Jolt? {
  proved require @stage == :carrying

  if abs(@tray.at.x - @guest.table_x()) < 24 {
    @begin(:tasting)
    if not @tray.is_running() { return none }
    return Jolt { force: @tray.haste() * 4, cause: :landing }
  }

  var wanted = controls.steering
  if controls.gesture is :pull(place) { wanted = (place - @tray.at) * 2.5 }
  @tray.carry(wanted, hazards.doors_at(@time()), @trolleys(), step_seconds)
}

fn Order.taste(edit self) {
  proved require @stage == :tasting

  @tray.glide(vec2(@guest.table_x(), plan.table_top), step_seconds)
  if @verdict is none and @stage_time() >= spoon_time {
    @verdict = guests.judge(measure(@souffle), @wish)
    @souffle.pierce()
  }
}
