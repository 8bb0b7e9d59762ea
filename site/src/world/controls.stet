// What the player can do to the order in hand, and how that takes over from the chef.
part of world

// What the player can ask of an order from the panel.
pub type Command = fold | fill | pour | tip_back | bake | heat(OvenSetting) | take_out | put_down

// The way that the arrow keys point. Each is -1, 0 or 1.
pub data Arrows { right: Int = 0, up: Int = 0 }

// A mouse or a finger. `at` runs from (0, 0) to (1, 1) across the picture.
pub data Pointer { id: Int, at: Vec2 }

// A press or a lift, at a point of the picture. A lift is aimed by the view that the player saw.
type Touch = press(Vec2) | lift(Vec2, Camera)

// ## The chef

pub fn World.toggle_chef(edit self) {
  @drop_pointer()
  @arrows = Arrows {}
  if @is_chef_cooking { return @take_over() }
  @is_chef_cooking = true
  if @order.stage != :tasting { @is_chefs_dish = true }
}

fn World.take_over(edit self) {
  if not @is_chef_cooking { return }
  @order.stop_work()
  @is_chef_cooking = false
}

// ## The panel and the keys

pub fn World.command(edit self, command: Command) {
  // No command changes the order, the tally or the spares, or asks a question.
  claim @evening == old @evening and @pause == old @pause
  claim @order.guest == old @order.guest and @order.wish == old @order.wish
  claim if command == :tip_back { @stars_tonight() == (old self).stars_tonight() }

  // Tipping back leaves the batter just as light and as even as it was folded.
  claim if command == :tip_back { identical(@order.bowl, old @order.bowl) }
  claim not @is_chef_cooking

  // Pour switches whatever it showed. Only Fold once leaves a fold to come, and only Pour any
  // pouring, unless the player had already asked for them.
  claim if command == :pour { @order.keeps_pouring != old @order.keeps_pouring }
  claim if old @is_chef_cooking or is_idle(old @order) {
    (command == :fold or not has_folds_to_come(@order))
      and (command == :pour or not @order.keeps_pouring)
  }

  was_pouring = @order.keeps_pouring
  @take_over()
  match command {
    :fold => @order.fold_once()
    :fill => @order.start_filling()
    // If the chef was pouring, taking over has switched it off already.
    :pour => if @order.keeps_pouring == was_pouring { @order.toggle_pouring() }
    :tip_back => if @order.stage == :filling {
      @order.tip_back()

      // A finger that was holding the bowl would go on to stir it, and then to pour it again.
      @drop_pointer()
    }
    :bake => @order.bake()
    :heat(degrees) => @order.oven = degrees
    :take_out => @order.take_out()
    :put_down => if @order.can_put_down() {
      @order.put_down()

      // A finger that was holding the dish would go on to pour.
      @drop_pointer()
    }
  }
}

pub fn World.steer(edit self, arrows: Arrows) {
  if @pause is not none { return }
  if arrows != (Arrows {}) { @take_over() }
  @arrows = arrows
}

// ## The pointer

pub fn World.press(edit self, pointer: Pointer) {
  claim if is_held_by_another(old self, pointer.id) {
    identical(self, old self)
  } else {
    identical(@pointer, some(pointer))
  }

  if @pointer is some(held) and held.id != pointer.id { return }
  @take_over()
  if @pointer is none { @touches.push(:press(pointer.at)) }
  @pointer = pointer
}

pub fn World.drag(edit self, pointer: Pointer) {
  claim if (old @pointer) is none or is_held_by_another(old self, pointer.id) {
    identical(self, old self)
  } else {
    identical(@pointer, some(pointer))
  }

  if @pointer?.id == pointer.id { @pointer = pointer }
}

pub fn World.release(edit self, id: Int) {
  claim if is_held_by_another(old self, id) { identical(self, old self) } else { @pointer is none }

  held = @pointer else return
  if held.id != id { return }
  @pointer = none

  // A tap that's over before a step has seen it does nothing.
  if @touches.last() == some(Touch.press(held.at)) {
    _ = @touches.pop()
  } else {
    @touches.push(:lift(held.at, @camera))
  }
}

// The pointer has to press again before it does anything more.
fn World.drop_pointer(edit self) { (@pointer, @hand, @touches) = (none, none, []) }

// Each press and lift gets a step to itself, whatever else the pointer did in the same frame.
// Returns where the pointer is aimed, if it's down or has just lifted.
fn World.move_hand(edit self) -> Vec2? {
  if not @touches.is_empty() {
    match @touches.remove(0) {
      :press(at) => @hand = @new_hand(at)
      :lift(at, view) => {
        var lifted = try @hand.take()
        lifted.follow(at, view, hold_on(@order))
        return lifted.aim()
      }
    }
  } else if @pointer is some(held) and edit @hand is some(hand) {
    hand.follow(held.at, @camera, hold_on(@order))
  } else {
    @hand = none
  }

  @hand.map(hand => hand.aim())
}

// A dish that's grabbed stops where it was pressed. One that's picked up from the counter or led
// from afar stops under the pointer, in the middle of the view that follows it.
fn World.new_hand(self, at: Vec2) -> Hand {
  is_on_dish = @order.is_on_dish(@camera.to_world(at))
  is_grab = @order.stage == :baking or (is_on_dish and not @order.is_raw_over_counter())
  Hand(at, @camera, is_on_dish, if is_grab { at.x } else { 0.5 })
}

fn hold_on(order: Order) -> Hold {
  match order.stage {
    :carrying if framing.is_bound_for_oven(order) => :in_kitchen
    :carrying => :followed(Dish {
      x: order.tray.at.x,
      grip: order.grip?.x else 0,
      is_resting: order.tray.is_resting(),
    })
    else => :empty
  }
}

// The first finger down is in charge until it lifts.
spec fn is_held_by_another(world: World, id: Int) -> Bool {
  world.pointer is some(held) and held.id != id
}

spec fn is_hands_off(world: World) -> Bool { world.pointer is none and world.touches.is_empty() }
