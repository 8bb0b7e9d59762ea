// The chef, left to cook alone. He has the same buttons and steering that a player has.
import shading { Vec2, abs, vec2 }
import ./guests { Crust, Middle }
import ./hazards
import ./measures { measure }
import ./order { Controls, Order, OvenSetting, has_the_same_batter }
import ./tray

// A dish for a far table comes out sooner, so it needs more heat to brown in time.
table oven_for(crust: Crust, middle: Middle, is_far: Bool) -> OvenSetting {
  :blond  | :molten   | _     => 172
  :blond  | :creamy   | false => 155
  :blond  | :creamy   | true  => 161
  :blond  | :just_set | false => 140
  :blond  | :just_set | true  => 144
  :golden | :molten   | false => 195
  :golden | :molten   | true  => 202
  :golden | :creamy   | _     => 178
  :golden | :just_set | false => 154
  :golden | :just_set | true  => 160
  :dark   | :molten   | _     => 230
  :dark   | :creamy   | false => 198
  :dark   | :creamy   | true  => 212
  :dark   | :just_set | false => 170
  :dark   | :just_set | true  => 186
}

// Presses whichever button is due, and returns what the chef's hands do in this step.
pub fn play(edit order: Order) -> Controls {
  claim has_the_same_batter(old order, order)
  claim identical(order.verdict, old order.verdict)
    and (order.stage == :tasting) == (old order.stage == :tasting)

  match order.stage {
    :folding => if is_folded(order) { order.start_filling() } else { order.fold_once() }
    :filling => if order.souffle.rows() >= 13 { order.bake() } else { order.set_pouring(true) }
    :baking => {
      order.oven = oven_for(order.wish.crust, order.wish.middle, order.guest.is_far())
      if measure(order.souffle).soft <= order.soft_at_oven() { order.take_out() }
    }
    :carrying if order.is_raw() and order.can_bake() => order.bake()
    :carrying => return Controls { steering: steering(order) }
    :tasting => {}
  }

  Controls {}
}

fn is_folded(order: Order) -> Bool { order.bowl.is_overworked() or order.bowl.is_ready() }

fn steering(order: Order) -> Vec2 {
  if is_near_trolley(order) { return over_trolley(order) }
  height: F32 = if is_gust_ahead(order) { tray.lowest } else { 50 }
  vec2(pace(order, would_meet_door(order)), (height - order.tray.at.y) * 2.5)
}

fn pace(order: Order, must_wait: Bool) -> F32 {
  if must_wait { order.tray.velocity.x * 0.48 } else { tray.walking_speed }
}

// He stays out of the drafts for as long as he can, and lifts the dish a second before the run.
fn is_near_trolley(order: Order) -> Bool {
  order.trolley_warnings().any(middle => middle - order.tray.at.x < tray.trolley_range + 90)
}

// If he's been handed a low dish at the last moment, he stops to lift it.
fn over_trolley(order: Order) -> Vec2 {
  is_late = not order.tray.clears_trolleys()
    and order.trolleys().any(trolley => 0 < trolley.x - order.tray.at.x < 70)
  lift = (hazards.trolley_top + 12 - order.tray.at.y) * 2.5
  vec2(pace(order, is_late or would_meet_door(order)), min(lift, 50))
}

fn is_gust_ahead(order: Order) -> Bool {
  moments: [F32; 2] = [0.2, 0.8]
  moments.any(
    later => hazards.draft_at(vec2(order.tray.at.x + later * 70, 80), order.time() + later) > 0.35
  )
}

// Whether walking on from just short of a door would run into it.
fn would_meet_door(order: Order) -> Bool {
  if not hazards.doors_at(0).any(door => 36 < door.hinge - order.tray.at.x < 86) { return false }

  // Once he's too close to stop short, he'll cut it finer, since stopping in the doorway is worse.
  stop = order.tray.at.x + order.tray.velocity.x * 0.4
  margin: F32 = if hazards.doors_at(0).any(door => 0 < door.hinge - stop < 36) {
    0.02
  } else {
    0.08
  }

  var trial = copy order.tray
  for step in 1..=45 {
    doors = hazards.doors_at(order.time() + F32(step) / 30)
    _ = trial.carry(vec2(tray.walking_speed, (50 - trial.at.y) * 2.5), [], [], 1.0 / 30)
    if doors.any(
      door => abs(door.angle) < hazards.clear_angle + margin and abs(door.edge() - trial.at.x) < 19
    ) {
      return true
    }
  }

  false
}
