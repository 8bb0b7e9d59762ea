// Which part of the restaurant the camera shows, at each stage of an order.
import shading { vec2 }
import ./camera { Camera }
import ./order { Order, step_seconds }
import ./plan

// The kitchen's view stays still until a raw dish gets this far. That's just past 158, which is the
// least that the view shows, and short of 171, where the first door can begin to knock the dish.
const kitchen_end: F32 = 165

// The dish is dragged to the oven in one still view, so that the oven doesn't move as it's aimed
// at. Any other dish that's being carried is followed.
pub fn is_bound_for_oven(order: Order) -> Bool { order.is_raw() and order.tray.at.x < kitchen_end }

pub fn camera_for(order: Order) -> Camera {
  kitchen = Camera { center: vec2(78, 76), span: vec2(160, 96) }
  match order.stage {
    :filling if order.can_bake() and order.tilt <= 0 => kitchen
    :carrying if is_bound_for_oven(order) => kitchen
    :folding => Camera { center: vec2(-10, 78), span: vec2(84, 68) }
    :filling => Camera { center: vec2(24, 81), span: vec2(96, 80) }
    :baking => Camera { center: plan.oven_place + vec2(0, 18), span: vec2(60, 58) }
    :carrying => Camera { center: vec2(order.tray.at.x, 66), span: vec2(190, 166) }
    :tasting => Camera { center: vec2(order.guest.table_x() + 2, 73), span: vec2(108, 72) }
  }
}

// Eases the camera one step toward the view that the order calls for.
pub fn follow(edit camera: Camera, order: Order) {
  goal = camera_for(order)
  camera.center = camera.center.mix(goal.center, step_seconds * 3.5)
  camera.span = camera.span.mix(goal.span, step_seconds * 3)
}
