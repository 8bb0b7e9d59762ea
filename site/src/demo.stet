// The chef, left to cook alone. He has the same buttons and steering that a player has.
import shading { Vec2, abs, vec2 }
import ./guests { Middle }
import ./hazards
import ./measures { measure }
import ./order { Controls, Order, OvenSetting, has_the_same_batter }
import ./tray

table oven_for(middle: Middle) -> OvenSetting {
  :molten   => 195
  :creamy   => 178
  :just_set => 160
}

// Presses whichever button is due, and returns what the chef's hands do in this step.
pub fn play(edit order: Order) -> Controls {
  claim has_the_same_batter(old order, order)
  claim identical(order.verdict, old order.verdict)
    and (order.stage == :tasting) == (old order.stage == :tasting)

  match order.stage {
    :folding => if is_folded(order) { order.start_filling() } else { order.fold_once() }
    :filling => if order.souffle.rows() >= 13 {
      order.bake()
    } else if not order.keeps_pouring {
      order.toggle_pouring()
    }
    :baking => {
      order.oven = oven_for(order.wish.middle)
      if measure(order.souffle).soft <= order.soft_at_oven() { order.take_out() }
    }
    :carrying if order.is_unbaked() and order.can_bake() => order.bake()
    :carrying => return Controls { steering: steering(order) }
    :tasting => {}
  }

  Controls {}
}

fn is_folded(order: Order) -> Bool { order.bowl.is_overworked() or order.bowl.is_ready() }

fn steering(order: Order) -> Vec2 {
  height: F32 = if is_gust_ahead(order) { tray.lowest } else { 50 }
  speed = if would_meet_door(order) { order.tray.velocity.x * 0.48 } else { tray.walking_speed }
  vec2(speed, (height - order.tray.at.y) * 2.5)
}

fn is_gust_ahead(order: Order) -> Bool {
  moments: [F32; 2] = [0.2, 0.8]
  moments.any(
    later => hazards.draft_at(vec2(order.tray.at.x + later * 70, 80), order.time() + later) > 0.35
  )
}

// Whether walking on from just short of a door would run into it.
fn would_meet_door(order: Order) -> Bool {
  if not hazards.doors_at(0).any(door => 36 < door.hinge - order.tray.at.x < 86) { return false }
  var trial = copy order.tray
  for step in 1..=45 {
    doors = hazards.doors_at(order.time() + F32(step) / 30)
    _ = trial.carry(vec2(tray.walking_speed, (50 - trial.at.y) * 2.5), [], [], 1.0 / 30)
    if doors.any(
      door => abs(door.angle) < hazards.clear_angle + 0.08 and abs(door.edge() - trial.at.x) < 19
    ) {
      return true
    }
  }

  false
}
