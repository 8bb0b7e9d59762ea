// What the player can do to the order in hand, and how that takes over from the chef.
part of world

// What the player can ask of an order from the panel.
pub type Command = fold | fill | pour | tip_back | bake | heat(OvenSetting) | take_out | put_down

// The way that the arrow keys point. Each is -1, 0 or 1.
pub data Arrows { right: Int = 0, up: Int = 0 }

fn Arrows.controls(self) -> Controls {
  Controls { steering: vec2(F32(@right) * tray.walking_speed, F32(@up) * 50) }
}

// ## The chef

pub fn World.toggle_chef(edit self) {
  @hand.drop_pointer()
  @arrows = Arrows {}
  if @is_chef_cooking { return @take_over() }
  @is_chef_cooking = true
  if @order.stage != :tasting { @is_chefs_dish = true }
}

fn World.take_over(edit self) {
  if not @is_chef_cooking { return }
  @order.stop_work()
  @is_chef_cooking = false
}

// ## The panel and the keys

pub fn World.command(edit self, command: Command) {
  // No command changes the order, the tally or the spares, or asks a question.
  claim @evening == old @evening and @pause == old @pause
  claim @order.guest == old @order.guest and @order.wish == old @order.wish
  claim if command == :tip_back { @stars_tonight() == (old self).stars_tonight() }

  // Tipping back leaves the batter just as light and as even as it was folded.
  claim if command == :tip_back { identical(@order.bowl, old @order.bowl) }
  claim not @is_chef_cooking

  // Pour switches whatever it showed. Only Fold once leaves a fold to come, and only Pour any
  // pouring, unless the player had already asked for them.
  claim if command == :pour { @order.keeps_pouring != old @order.keeps_pouring }
  claim if old @is_chef_cooking or is_idle(old @order) {
    (command == :fold or not has_folds_to_come(@order))
      and (command == :pour or not @order.keeps_pouring)
  }

  // A press means what the panel showed, which is from before the chef's work is stopped.
  (stage, shows_pouring) = (@order.stage, @order.keeps_pouring)
  @take_over()
  match command {
    :fold => @order.fold_once()
    :fill => @order.start_filling()
    :pour => @order.set_pouring(not shows_pouring)
    :tip_back => @order.tip_back()
    :bake => @order.bake()
    :heat(degrees) => @order.oven = degrees
    :take_out => @order.take_out()
    :put_down => @order.put_down()
  }

  if is_a_step_back(stage, @order.stage) { @hand.drop_pointer() }
}

// After these, a pointer that was still held would go on to stir or to pour without being asked.
fn is_a_step_back(from: Stage, to: Stage) -> Bool {
  (from, to) is (:filling, :folding) | (:carrying, :filling)
}

pub fn World.steer(edit self, arrows: Arrows) {
  if @pause is not none { return }
  if arrows != (Arrows {}) { @take_over() }
  @arrows = arrows
}

// ## The pointer

pub fn World.press(edit self, pointer: Pointer) {
  claim if is_held_by_another(old self, pointer.id) {
    identical(self, old self)
  } else {
    identical(@hand.pointer, some(pointer))
  }

  @take_over()
  @hand.press(pointer)
}

pub fn World.drag(edit self, pointer: Pointer) {
  claim if (old @hand.pointer) is none or is_held_by_another(old self, pointer.id) {
    identical(self, old self)
  } else {
    identical(@hand.pointer, some(pointer))
  }

  @hand.move(pointer)
}

pub fn World.release(edit self, id: Int) {
  claim if is_held_by_another(old self, id) {
    identical(self, old self)
  } else {
    @hand.pointer is none
  }

  @hand.release(id, @camera)
}

// The first finger down is in charge until it lifts.
spec fn is_held_by_another(world: World, id: Int) -> Bool {
  world.hand.pointer is some(held) and held.id != id
}
