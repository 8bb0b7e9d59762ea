// All of one drag, from the press on the picture to the lift. In each step, the pointer moves a
// Drag to a place in the room, and the Grip turns that place into a Gesture for the order.
import shading { Vec2, vec2 }
import ./camera { Camera }
import ./framing
import ./order { Gesture, Order }
import ./tray { Tray }

// ## The pointer

// A mouse or a finger. `at` runs from (0, 0) to (1, 1) across the picture.
pub data Pointer { id: Int, at: Vec2 }

// A press or a lift, at a point of the picture. A lift is aimed by the view that the player saw.
type Touch = press(Vec2) | lift(Vec2, Camera)

// `pointer` is the one that's held down now, and `touches` are those that no step has seen yet.
// `drag` and `grip` are as the last step left them.
pub type Hand {
  pub readonly pointer: Pointer? = none,
  touches: List<Touch> = [],
  drag: Drag? = none,
  grip: Grip = :open,
}

pub fn Hand.new() -> Hand { Hand {} }

pub spec fn is_hands_off(hand: Hand) -> Bool { hand.pointer is none and hand.touches.is_empty() }

pub fn Hand.press(edit self, pointer: Pointer) {
  if @pointer is some(held) and held.id != pointer.id { return }
  if @pointer is none { @touches.push(:press(pointer.at)) }
  @pointer = pointer
}

pub fn Hand.move(edit self, pointer: Pointer) {
  if @pointer?.id == pointer.id { @pointer = pointer }
}

pub fn Hand.release(edit self, id: Int, view: Camera) {
  held = @pointer else return
  if held.id != id { return }
  @pointer = none

  // A tap that's over before a step has seen it does nothing.
  if @touches.last() == some(Touch.press(held.at)) {
    _ = @touches.pop()
  } else {
    @touches.push(:lift(held.at, view))
  }
}

// The next step lets go wherever the last one left the drag, and the pointer has to press again
// before it does anything more.
pub fn Hand.drop_pointer(edit self) { (@pointer, @touches) = (none, []) }

// A pointer that's held from one order to the next has no hold of the new dish.
pub fn Hand.lose_grip(edit self) { @grip = :open }

// Each press and lift gets a step to itself, whatever else the pointer did in the same frame.
pub fn Hand.step(edit self, order: Order, view: Camera) -> Gesture {
  if @touches.is_empty() {
    held = @pointer else return @let_go()
    @follow(held.at, view, order)
  } else {
    match @touches.remove(0) {
      :press(at) => @drag = Drag(at, view, order)
      :lift(at, seen_in) => {
        @follow(at, seen_in, order)
        return @let_go()
      }
    }
  }

  drag = @drag else return :idle
  @grip.hold(drag.place, order)
}

fn Hand.follow(edit self, at: Vec2, view: Camera, order: Order) {
  if edit @drag is some(drag) { drag.follow(at, view, hold_on(order, @grip)) }
}

fn Hand.let_go(edit self) -> Gesture {
  drag = @drag.take() else return :idle
  @grip.let_go(drag.aim())
}

// ## The grip

// The hand is open until the pointer presses. `on_dish` has how far it is from the dish's foot.
pub type Grip = open | pressing | on_dish(offset: Vec2)

// What it does to the order to keep the hand at a place for one step.
pub fn Grip.hold(edit self, place: Vec2, order: Order) -> Gesture {
  if self is :on_dish(offset) {
    // A button or the table may have taken the dish out of the hand.
    return if order.stage == :carrying { :pull(place - offset) } else { :press(place) }
  }

  offset = @offset_for(place, order) else {
    self = :pressing
    return :press(place)
  }

  self = :on_dish(offset)
  :pull(place - offset)
}

// Where a hand that doesn't have the dish yet takes hold of it, if it can.
fn Grip.offset_for(self, place: Vec2, order: Order) -> Vec2? {
  // A dish that's being carried can be led from afar too, by its middle.
  if order.stage == :carrying {
    return if order.is_on_dish(place) { place - order.tray.at } else { vec2(0, 10) }
  }

  // A press that began by pouring goes on pouring, even if it's on the dish.
  is_pouring = self == :pressing and order.stage == :filling
  if is_pouring or not order.is_on_dish(place) or not order.can_pick_up() { return none }
  place - order.tray.at
}

pub fn Grip.let_go(edit self, aim: Vec2) -> Gesture {
  if replace(edit self, :open) is :on_dish(_) { :let_go(aim) } else { :idle }
}

// ## The drag

// A pointer that has strayed less than this share of the picture's height hasn't been dragged.
const slip: F32 = 0.02

// The gap that the view has opened between the pointer and the hand closes this many times as far
// as the pointer is dragged.
const catching_up: F32 = 2

// What the hand holds: nothing, a dish in a view that's fixed on the kitchen, or a dish that the
// view follows. `grip_x` is how far to the right of its middle that one is held.
type Hold = empty | in_kitchen | followed(dish: Tray, grip_x: F32)

fn hold_on(order: Order, grip: Grip) -> Hold {
  if order.stage != :carrying { return :empty }
  if framing.is_bound_for_oven(order) { return :in_kitchen }
  :followed(order.tray, if grip is :on_dish(offset) { offset.x } else { 0 })
}

// `place` is where the hand is in the room, which needn't be under the pointer once the view has
// moved. `at` and `pressed_at` run from (0, 0) to (1, 1) across `view`, and `stop` is how far
// across it the pointer brings a followed dish to rest.
type Drag {
  place: Vec2,
  at: Vec2,
  view: Camera,
  pressed_at: Vec2,
  pressed_on_dish: Bool,
  stop: F32,
  is_dragged: Bool = false,
}

// A dish that's grabbed stops where it was pressed. One that's picked up from the counter or led
// from afar stops under the pointer, in the middle of the view that follows it.
fn Drag.new(at: Vec2, view: Camera, order: Order) -> Drag {
  place = view.to_world(at)
  pressed_on_dish = order.is_on_dish(place)
  is_grab = order.stage == :baking or (pressed_on_dish and not order.is_raw_over_counter())
  Drag { place, at, view, pressed_at: at, pressed_on_dish, stop: if is_grab { at.x } else { 0.5 } }
}

// The place that the player means by letting go. After a drag, it's what is seen under the pointer.
fn Drag.aim(self) -> Vec2 {
  if @is_dragged { @view.to_world(@at) } else { @place }
}

fn Drag.follow(edit self, at: Vec2, view: Camera, hold: Hold) {
  // The view only takes the hand with it when it's following a dish that's on the move.
  claim if at == old @at and not (hold is :followed(dish, _) and not dish.is_resting()) {
    identical(@place, old @place)
  }

  // That's how a pointer that's held ahead carries the dish down the room.
  is_leading = if @is_dragged { @lead() != 0 } else { not @pressed_on_dish }
  if hold is :followed(dish, _) and not dish.is_resting() and is_leading {
    @place += view.center - @view.center
  }

  @view = view
  if at != @at { @move_to(at, hold) }
}

// How far to the right of its stop the pointer is seen to be, in the world's units.
fn Drag.lead(self) -> F32 {
  if (@at.x - @stop).abs() * @view.aspect <= slip { 0 } else { (@at.x - @stop) * @view.size().x }
}

fn Drag.move_to(edit self, at: Vec2, hold: Hold) {
  (x_before, lead_before) = (@place.x, @lead())

  // The hand goes as far as the pointer did. For a pointer that has only slipped, that's all.
  seen = @view.to_world(at)
  moved = seen - @view.to_world(@at)
  (@at, @place) = (at, @place + moved)
  if ((at - @pressed_at) * vec2(@view.aspect, 1)).length() > slip { @is_dragged = true }
  if not @is_dragged { return }

  match hold {
    :empty => @place = seen
    :in_kitchen => @catch_up(seen, moved.length() * catching_up)
    :followed(dish, grip_x) => @walk(dish, grip_x, x_before, lead_before)
  }
}

// In the kitchen, a drag brings the dish back under the pointer.
fn Drag.catch_up(edit self, seen: Vec2, distance: F32) {
  gap = (seen - @place).length()
  @place = if gap <= distance { seen } else { @place.mix(seen, distance / gap) }
}

// A followed dish walks to whichever side of its stop the pointer is on, and stops when the pointer
// is back there.
fn Drag.walk(edit self, dish: Tray, grip_x: F32, x_before: F32, lead_before: F32) {
  lead = @lead()
  if lead == 0 {
    // The pointer is at the stop. If it has just come back, the dish is held where it is.
    if lead_before != 0 { @place.x = dish.at.x + grip_x }
    return
  }

  // The pull is how far the hand is from where it would keep the dish in the middle of the view.
  middle = @view.center.x + grip_x
  pull_before = x_before - middle
  pull = if lead * lead_before <= 0 {
    // The pointer has just left the stop, or crossed to its other side.
    lead
  } else if lead.abs() >= lead_before.abs() {
    // It's going further out, and pulls that much harder.
    pull_before + lead - lead_before
  } else {
    // It's on its way back. The view may have zoomed since it went out, so it gives up a share of
    // the pull and not a distance, and has none left as it reaches the stop.
    pull_before * lead / lead_before
  }

  @place.x = middle + pull
}
