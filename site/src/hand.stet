// Where in the world a held pointer has hold, while the view moves under it.
import shading { Vec2, vec2 }
import ./camera { Camera }

// A pointer that has strayed less than this share of the picture's height hasn't been dragged.
const slip: F32 = 0.02

// The gap that the view has opened between the pointer and the hand closes this many times as far
// as the pointer is dragged.
const catching_up: F32 = 2

// What the hand holds: nothing, a dish in a view that's fixed on the kitchen, or a dish that the
// view follows.
pub type Hold = empty | in_kitchen | followed(Dish)

// `x` is the dish's middle, and `grip` is how far to the right of that it's held.
pub data Dish { x: F32, grip: F32, is_resting: Bool }

// `place` is in the world. `at` and `pressed_at` run from (0, 0) to (1, 1) across `view`, and
// `stop` is how far across it the pointer brings a followed dish to rest.
pub type Hand {
  pub readonly place: Vec2,
  at: Vec2,
  view: Camera,
  pressed_at: Vec2,
  pressed_on_dish: Bool,
  stop: F32,
  is_dragged: Bool = false,
}

pub fn Hand.new(at: Vec2, view: Camera, pressed_on_dish: Bool, stop: F32) -> Hand {
  Hand { place: view.to_world(at), at, view, pressed_at: at, pressed_on_dish, stop }
}

// The place that the player means by letting go. After a drag, it's what is seen under the pointer.
pub fn Hand.aim(self) -> Vec2 {
  if @is_dragged { @view.to_world(@at) } else { @place }
}

pub fn Hand.follow(edit self, at: Vec2, view: Camera, hold: Hold) {
  // The view only takes the hand with it when it's following a dish that's on the move.
  claim if at == old @at and hold is not :followed(Dish { is_resting: false, .. }) {
    identical(@place, old @place)
  }

  // That's how a pointer that's held ahead carries the dish down the room.
  is_leading = if @is_dragged { @lead() != 0 } else { not @pressed_on_dish }
  if hold is :followed(dish) and not dish.is_resting and is_leading {
    @place += view.center - @view.center
  }

  @view = view
  if at != @at { @drag_to(at, hold) }
}

// How far to the right of its stop the pointer is seen to be, in the world's units.
fn Hand.lead(self) -> F32 {
  if (@at.x - @stop).abs() * @view.aspect <= slip { 0 } else { (@at.x - @stop) * @view.size().x }
}

fn Hand.drag_to(edit self, at: Vec2, hold: Hold) {
  (x_before, lead_before) = (@place.x, @lead())
  seen = @view.to_world(at)
  moved = seen - @view.to_world(@at)
  (@at, @place) = (at, @place + moved)
  if ((at - @pressed_at) * vec2(@view.aspect, 1)).length() > slip { @is_dragged = true }
  if not @is_dragged { return }

  (gap, closed) = ((seen - @place).length(), moved.length() * catching_up)
  match hold {
    :empty => @place = seen
    :in_kitchen => @place = if gap <= closed { seen } else { @place.mix(seen, closed / gap) }
    :followed(dish) => if @lead() != 0 {
      still = @view.center.x + dish.grip
      @place.x = still + changed_pull(x_before - still, lead_before, @lead())
    } else if lead_before != 0 {
      @place.x = dish.x + dish.grip
    }
  }
}

// How far ahead the hand pulls once the pointer's lead has changed. The view may have zoomed since
// the pointer went out, so on its way back it gives up a share of the pull, and not a distance.
fn changed_pull(pull: F32, lead_before: F32, lead: F32) -> F32 {
  if lead * lead_before <= 0 { return lead }
  if lead.abs() < lead_before.abs() { pull * lead / lead_before } else { pull + lead - lead_before }
}
