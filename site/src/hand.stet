// Where in the world a held pointer has hold, while the view moves under it.
import shading { Vec2, vec2 }
import ./camera { Camera }

// A pointer that has strayed less than this share of the picture's height hasn't been dragged.
const slip: F32 = 0.02

// The gap that the view has opened between the pointer and the hand closes this many times as far
// as the pointer is dragged.
const catching_up: F32 = 2

// What the hand holds: nothing, a dish in a view that's fixed on the kitchen, or a dish that the
// view follows.
pub type Hold = empty | in_kitchen | followed(is_resting: Bool)

// `place` is in the world. `at` and `pressed_at` run from (0, 0) to (1, 1) across `view`.
pub type Hand {
  pub readonly place: Vec2,
  at: Vec2,
  view: Camera,
  pressed_at: Vec2,
  pressed_on_dish: Bool,
  is_dragged: Bool = false,
}

pub fn Hand.new(at: Vec2, view: Camera, pressed_on_dish: Bool) -> Hand {
  Hand { place: view.to_world(at), at, view, pressed_at: at, pressed_on_dish }
}

// The place that the player means by letting go. After a drag, it's what is seen under the pointer.
pub fn Hand.aim(self) -> Vec2 {
  if @is_dragged { @view.to_world(@at) } else { @place }
}

pub fn Hand.follow(edit self, at: Vec2, view: Camera, hold: Hold) {
  // The view only takes the hand with it when it's following a dish that's on the move.
  claim if at == old @at and hold != :followed(false) { identical(@place, old @place) }

  // That's how a pointer that's held ahead carries the dish down the room.
  if hold == :followed(false) and (@is_dragged or not @pressed_on_dish) {
    @place += view.center - @view.center
  }

  @view = view
  if at != @at { @drag_to(at, hold) }
}

fn Hand.drag_to(edit self, at: Vec2, hold: Hold) {
  seen = @view.to_world(at)
  moved = seen - @view.to_world(@at)
  (@at, @place) = (at, @place + moved)
  if ((at - @pressed_at) * vec2(@view.aspect, 1)).length() > slip { @is_dragged = true }
  if not @is_dragged { return }

  (gap, closed) = ((seen - @place).length(), moved.length() * catching_up)
  match hold {
    :empty => @place = seen
    :in_kitchen => @place = if gap <= closed { seen } else { @place.mix(seen, closed / gap) }
    :followed(_) => {}
  }
}
