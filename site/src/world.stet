// An evening at the restaurant: one order after another, and the camera that follows them.
import shading { Vec2, vec2 }
import ./book { Book, has_lost_nothing }
import ./camera { Camera }
import ./chef { Chef }
import ./cues { Cue, Heard }
import ./demo
import ./evening { Evening, Serving }
import ./framing
import ./guests { Guest, Verdict }
import ./hand { Dish, Hand, Hold }
import ./night { Night }
import ./order {
  Controls, Order, OvenSetting, has_folds_to_come, has_not_folded_or_poured, is_idle,
  is_one_step_on,
}
import ./puffs { Puffs }
import ./souffle { stays_set }
import ./tray { Jolt }

// What the player can ask of an order from the panel.
pub type Command = fold | fill | pour | tip_back | bake | heat(OvenSetting) | take_out | put_down

// What time is standing still for: Fresh batter's question, the open book, or the question whether
// to leave this evening for one that was chosen there.
pub type Pause = fresh_batter | book | leaving(Night)

// What the player can say to either question.
pub type Answer = keep | throw_away

// The way that the arrow keys point. Each is -1, 0 or 1.
pub data Arrows { right: Int = 0, up: Int = 0 }

// A mouse or a finger. `at` runs from (0, 0) to (1, 1) across the picture.
pub data Pointer { id: Int, at: Vec2 }

// A press or a lift, at a point of the picture. A lift is aimed by the view that the player saw.
type Touch = press(Vec2) | lift(Vec2, Camera)

// `pointer` is the one that's held down.
pub type World {
  pub readonly evening: Evening,
  pub readonly order: Order,
  // Whether the chef has had charge of this order before it reached the table.
  pub readonly is_chefs_dish: Bool = false,
  pub readonly book: Book,
  pub camera: Camera,
  pointer: Pointer? = none,
  arrows: Arrows = Arrows {},
  pub readonly is_demo: Bool = false,
  pub readonly pause: Pause? = none,
  pub shows_heat: Bool = false,
  pub readonly chef: Chef = Chef(),
  pub readonly puffs: Puffs = Puffs(),
  // The sounds that the page has yet to play.
  unplayed: List<Cue> = [],
  heard: Heard = Heard {},
  // Where the pointer had hold in the last step, and the touches that no step has seen yet.
  hand: Hand? = none,
  touches: List<Touch> = [],
  orders_taken: Int = 1,
  // What Saturday's orders are drawn by. It's different on each visit.
  luck: Int,
}
  // No method unsets a cell, even one that's added later. It can only start on an empty dish.
  claim every pub method {
    stays_set(old @order.souffle.cells, @order.souffle.cells) or @order.souffle.cells.is_empty()
  }
  // The chef never cooks while the player is holding the pointer or steering, and he stops as soon
  // as the player changes anything about the order.
  claim if @is_demo { @pointer is none and @arrows == Arrows {} }
  claim every pub method except [
    step,
    next_guest,
    start_again,
    ask_for_fresh_batter,
    answer,
    choose,
  ] { identical(@order, old @order) or not @is_demo }
  // However the player takes over, none of the chef's folding or pouring is left to come. After
  // that, only the player's own commands can start more.
  claim every pub method except [command] {
    if not @is_demo and (old @is_demo or is_idle(old @order)) { is_idle(@order) }
  }
  // The order is for the first guest whose stars haven't been put by.
  claim @order.guest == @evening.guest() and @order.wish == @evening.wishes[@evening.served.size]
  // A dish is the chef's once he has had charge of it short of the table, and only then.
  claim if @is_demo and @order.stage != :tasting { @is_chefs_dish }
  claim every pub method {
    had_it = @orders_taken == old @orders_taken and old @is_chefs_dish
    @is_chefs_dish == (had_it or (@is_demo and @order.stage != :tasting))
  }
  // Stars are only put by with the verdict that gave them, and never change hands afterward.
  claim every pub method {
    @evening.served.is_empty()
      or @evening.served == old @evening.served
      or ((old @order.verdict) is some(verdict)
        and @evening.served
          == old @evening.served
            + [Serving { stars: verdict.stars(), is_chefs: old @is_chefs_dish }])
  }
  // A best never falls. Apart from what other tabs bring, only a step can change the book.
  claim every pub method { has_lost_nothing(old @book, @book) }
  claim every pub method except [step, merge_book] { @book == old @book }
  // Only an open evening is ever played.
  claim @book.is_open(@evening.night)
  claim if @pause is some(:leaving(night)) { @book.is_open(night) }
  claim if @pause is some(:fresh_batter) { @order.has_poured() }
  // From Thursday on, no evening pours more than seven batches. The count goes up by one just when
  // a batch is first poured, and only a new evening brings it down.
  claim every pub method {
    begun = max(batches_begun(@order) - batches_begun(old @order), 0)
    old @evening.night == :wednesday
      or (batches_poured(old @evening, old @order) + begun == batches_poured(@evening, @order)
        and batches_poured(@evening, @order) <= 7)
      or (@evening.served.is_empty()
        and @evening.spares == @evening.night.spares
        and batches_begun(@order) == 0)
  }

pub fn World.new(book: Book = Book(), luck: Int = 0) -> World {
  claim result.book == book and result.evening.night == book.furthest_open()

  evening = Evening(book.furthest_open(), luck)
  order = evening.order(185, 1)
  World { evening, order, book, luck, camera: framing.camera_for(order) }
}

// ## The player

pub fn World.toggle_chef(edit self) {
  @drop_pointer()
  @arrows = Arrows {}
  if @is_demo { return @take_over() }
  @is_demo = true
  if @order.stage != :tasting { @is_chefs_dish = true }
}

fn World.take_over(edit self) {
  if not @is_demo { return }
  @order.stop_work()
  @is_demo = false
}

pub fn World.command(edit self, command: Command) {
  // No command changes the order, the tally or the spares, or asks a question.
  claim @evening == old @evening and @pause == old @pause
  claim @order.guest == old @order.guest and @order.wish == old @order.wish
  claim if command == :tip_back { @stars_tonight() == (old self).stars_tonight() }

  // Tipping back leaves the batter just as light and as even as it was folded.
  claim if command == :tip_back { identical(@order.bowl, old @order.bowl) }
  claim not @is_demo

  // Pour switches whatever it showed. Only Fold once leaves a fold to come, and only Pour any
  // pouring, unless the player had already asked for them.
  claim if command == :pour { @order.keeps_pouring != old @order.keeps_pouring }
  claim if old @is_demo or is_idle(old @order) {
    (command == :fold or not has_folds_to_come(@order))
      and (command == :pour or not @order.keeps_pouring)
  }

  was_pouring = @order.keeps_pouring
  @take_over()
  match command {
    :fold => @order.fold_once()
    :fill => @order.start_filling()
    // If the chef was pouring, taking over has switched it off already.
    :pour => if @order.keeps_pouring == was_pouring { @order.toggle_pouring() }
    :tip_back => if @order.stage == :filling {
      @order.tip_back()

      // A finger that was holding the bowl would go on to stir it, and then to pour it again.
      @drop_pointer()
    }
    :bake => @order.bake()
    :heat(degrees) => @order.oven = degrees
    :take_out => @order.take_out()
    :put_down => if @order.can_put_down() {
      @order.put_down()

      // A finger that was holding the dish would go on to pour.
      @drop_pointer()
    }
  }
}

pub fn World.steer(edit self, arrows: Arrows) {
  if @pause is not none { return }
  if arrows != (Arrows {}) { @take_over() }
  @arrows = arrows
}

pub fn World.press(edit self, pointer: Pointer) {
  claim if is_held_by_another(old self, pointer.id) {
    identical(self, old self)
  } else {
    identical(@pointer, some(pointer))
  }

  if @pointer is some(held) and held.id != pointer.id { return }
  @take_over()
  if @pointer is none { @touches.push(:press(pointer.at)) }
  @pointer = pointer
}

pub fn World.drag(edit self, pointer: Pointer) {
  claim if (old @pointer) is none or is_held_by_another(old self, pointer.id) {
    identical(self, old self)
  } else {
    identical(@pointer, some(pointer))
  }

  if @pointer?.id == pointer.id { @pointer = pointer }
}

pub fn World.release(edit self, id: Int) {
  claim if is_held_by_another(old self, id) { identical(self, old self) } else { @pointer is none }

  held = @pointer else return
  if held.id != id { return }
  @pointer = none

  // A tap that's over before a step has seen it does nothing.
  if @touches.last() == some(Touch.press(held.at)) {
    _ = @touches.pop()
  } else {
    @touches.push(:lift(held.at, @camera))
  }
}

// The pointer has to press again before it does anything more.
fn World.drop_pointer(edit self) { (@pointer, @hand, @touches) = (none, none, []) }

// The first finger down is in charge until it lifts.
spec fn is_held_by_another(world: World, id: Int) -> Bool {
  world.pointer is some(held) and held.id != id
}

spec fn is_hands_off(world: World) -> Bool { world.pointer is none and world.touches.is_empty() }

// ## Time passing

pub fn World.step(edit self) {
  // The same soufflé moves on by one step, unless the chef has served it and takes the next order.
  claim if (old @pause) is not none {
    identical(self, old self)
  } else if @orders_taken == old @orders_taken {
    is_one_step_on(old @order, @order) and stays_set(old @order.souffle.cells, @order.souffle.cells)
  } else {
    old @is_demo and has_been_served(old @order) and has_begun_afresh(old self, self)
  }

  // With the chef off and nothing asked for, no fold is made and no batter is poured.
  claim if not old @is_demo and is_idle(old @order) and is_hands_off(old self) {
    has_not_folded_or_poured(old @order, @order)
  }

  // A best only changes to the total that the player has just earned, and that's always entered.
  claim every night: Night {
    @book.best(night) == (old @book).best(night)
      or (night == @evening.night and @book.best(night) == @own_total())
  }

  claim if (old @pause) is none and @own_total() is some(total) {
    (@book.best(@evening.night) else -1) >= total
  }

  if @pause is not none { return }
  aim = @move_hand()
  controls = if @is_demo {
    demo.play(edit @order)
  } else {
    Controls {
      pressed: @hand?.place,
      aim,
      steering: vec2(F32(@arrows.right) * tray.walking_speed, F32(@arrows.up) * 50),
    }
  }

  was_tasted = @order.verdict is not none
  jolt = @order.step(controls)
  @react(jolt)
  framing.follow(edit @camera, @order)
  if @is_demo and was_tasted and @order.stage_time() > 10 { @next_guest() }
  if @own_total() is some(total) { @book.enter(@evening.night, total) }
}

// Each press and lift gets a step to itself, whatever else the pointer did in the same frame.
// Returns where the pointer is aimed, if it's down or has just lifted.
fn World.move_hand(edit self) -> Vec2? {
  if not @touches.is_empty() {
    match @touches.remove(0) {
      :press(at) => @hand = @new_hand(at)
      :lift(at, view) => {
        var lifted = try @hand.take()
        lifted.follow(at, view, hold_on(@order))
        return lifted.aim()
      }
    }
  } else if @pointer is some(held) and edit @hand is some(hand) {
    hand.follow(held.at, @camera, hold_on(@order))
  } else {
    @hand = none
  }

  @hand.map(hand => hand.aim())
}

// A dish that's grabbed stops where it was pressed. One that's picked up from the counter or led
// from afar stops under the pointer, in the middle of the view that follows it.
fn World.new_hand(self, at: Vec2) -> Hand {
  is_on_dish = @order.is_on_dish(@camera.to_world(at))
  is_grab = @order.stage == :baking or (is_on_dish and not @order.is_raw_over_counter())
  Hand(at, @camera, is_on_dish, if is_grab { at.x } else { 0.5 })
}

// Brings everything that's only for show up to date with the order.
fn World.react(edit self, jolt: Jolt?) {
  if jolt is some(felt) {
    @chef.alarm = min(@chef.alarm + felt.force / 150, 1)
    @puffs.add_crumbs(@order.tray.crown(), felt.force)
  }

  @chef.follow(@order)
  @puffs.step(@order)
  before = replace(edit @heard, cues.listen(@order))
  if cues.between(before, @heard, jolt) is some(cue) { @unplayed.push(cue) }
}

pub fn World.take_cues(edit self) -> List<Cue> { replace(edit @unplayed, []) }

// After the last guest, the same evening begins again.
pub fn World.next_guest(edit self) {
  claim if (old @order.verdict) is none {
    identical(self, old self)
  } else {
    has_begun_afresh(old self, self)
  }

  // However few spares are left, the next guest gets a full bowl, and it costs none.
  claim if (old @order.verdict) is not none and old @order.guest != :critic {
    Int(@order.guest) == Int(old @order.guest) + 1
      and @order.souffle.in_bowl == 24 * 14
      and @evening.spares == old @evening.spares
  }

  claim @evening.night == old @evening.night

  verdict = @order.verdict else return
  @take_order(
    if @order.guest.is_last() {
      @new_evening(@evening.night)
    } else {
      @evening.moved_on(@serving(verdict))
    }
  )
}

// This is free until the batch is poured. Then it takes a spare, and does nothing without one.
pub fn World.start_again(edit self) {
  claim if batches_begun(old @order) == 0 {
    has_begun_afresh(old self, self) and @evening == old @evening
  } else if old @evening.spares == 0 {
    identical(self, old self)
  } else {
    has_retried(old self, self)
  }

  if not @order.has_poured() {
    @take_order(@evening)
  } else if @evening.can_retry() {
    @take_order(@evening.retried())
  }
}

fn World.new_evening(self, night: Night) -> Evening { Evening(night, @luck +% @orders_taken) }

// The order is for whoever is waiting in that evening.
fn World.take_order(edit self, take evening: Evening) {
  proved require @book.is_open(evening.night)

  @orders_taken += 1
  @pause = none
  @order = evening.order(@order.oven, @orders_taken)
  (@evening, @is_chefs_dish) = (evening, @is_demo)
  (@chef, @puffs) = (Chef(), Puffs())
}

// It asks if that would empty the dish, or take a spare for batter that's been tipped back.
pub fn World.ask_for_fresh_batter(edit self) {
  spec is_free = old @evening.night == :wednesday or batches_begun(old @order) == 0
  claim if (old @order.souffle.cells).is_empty() and is_free {
    has_begun_afresh(old self, self)
  } else {
    identical(self, World { ..old self, pause: :fresh_batter })
  }

  // Whichever it does, no batter leaves the dish and no guest's stars are lost.
  claim @order.souffle.cells == old @order.souffle.cells and @evening == old @evening
  claim every guest: Guest { @stars_from(guest) == (old self).stars_from(guest) }

  takes_spare = @order.has_poured() and @evening.spares is not none
  if @order.souffle.cells.is_empty() and not takes_spare {
    @start_again()
  } else {
    @pause = :fresh_batter
  }
}

pub fn World.answer(edit self, answer: Answer) {
  claim match (old @pause, answer) {
    (some(:fresh_batter), :throw_away) if old @evening.spares != 0 =>
      has_retried(old self, self) and @pause is none
    (some(:fresh_batter), _) => identical(self, World { ..old self, pause: none })
    (some(:leaving(night)), :throw_away) => has_begun_evening(old self, self, night)
    (some(:leaving(_)), :keep) => identical(self, World { ..old self, pause: :book })
    else => identical(self, old self)
  }

  match @pause {
    some(:fresh_batter) => {
      @pause = none
      if answer == :throw_away { @start_again() }
    }
    some(:leaving(night)) => if answer == :throw_away {
      @begin_evening(night)
    } else {
      @pause = :book
    }
    else => {}
  }
}

// ## The book

// Takes in what other tabs have saved.
pub fn World.merge_book(edit self, saved: Book) {
  claim identical(self, World { ..old self, book: @book })

  @book.merge(saved)
}

pub fn World.open_book(edit self) {
  claim identical(self, World { ..old self, pause: :book })

  @pause = :book
}

pub fn World.close_book(edit self) {
  claim identical(self, World { ..old self, pause: none })

  @pause = none
}

pub fn World.choose(edit self, night: Night) {
  spec has_something_to_lose = (old self).own_total() is none
    and ((old @order.souffle.cells).size > 0 or (old self).stars_tonight() != 0)
  claim if not (old @book).is_open(night) {
    identical(self, old self)
  } else if has_something_to_lose {
    identical(self, World { ..old self, pause: :leaving(night) })
  } else {
    has_begun_evening(old self, self, night)
  }

  if not @book.is_open(night) { return }
  is_untouched = @order.souffle.cells.is_empty() and @stars_tonight() == 0
  if is_untouched or @own_total() is not none {
    @begin_evening(night)
  } else {
    @pause = :leaving(night)
  }
}

fn World.begin_evening(edit self, night: Night) {
  proved require @book.is_open(night)

  @take_order(@new_evening(night))
}

spec fn has_begun_evening(before: World, after: World, night: Night) -> Bool {
  has_begun_afresh(before, after)
    and after.evening.night == night
    and after.evening.served.is_empty()
    and after.evening.spares == night.spares
    and after.pause is none
    and after.book == before.book
}

// ## Stars

pub fn World.stars_from(self, guest: Guest) -> Int? {
  if guest != @order.guest { return @evening.served.get(Int(guest))?.stars }
  @order.spoken_verdict().map(verdict => verdict.stars())
}

pub fn World.stars_tonight(self) -> Int { Guest.all.sum(guest => @stars_from(guest) else 0) }

fn World.serving(self, verdict: Verdict) -> Serving {
  Serving { stars: verdict.stars(), is_chefs: @is_chefs_dish }
}

// The stars that the player has earned alone. There's no total until the fifth verdict is spoken.
pub fn World.own_total(self) -> Int? {
  claim (result is not none) == (@evening.served.size == 4 and @order.spoken_verdict() is not none)
  claim if result is some(total) and @order.verdict is some(verdict) {
    total
      == @evening.served.sum(dish => if dish.is_chefs { 0 } else { dish.stars })
        + (if @is_chefs_dish { 0 } else { verdict.stars() })
  }

  if not @order.guest.is_last() { return none }
  last = @serving(try @order.spoken_verdict())
  @evening.served.sum(serving => serving.own_stars()) + last.own_stars()
}

spec fn has_been_served(order: Order) -> Bool {
  order.stage == :tasting or order.verdict is not none
}

spec fn has_begun_afresh(before: World, after: World) -> Bool {
  after.orders_taken == before.orders_taken + 1 and batches_begun(after.order) == 0
}

// The same guest waits for the same order, and there's one spare fewer if they're counted.
spec fn has_retried(before: World, after: World) -> Bool {
  has_begun_afresh(before, after)
    and after.order.guest == before.order.guest
    and after.order.wish == before.order.wish
    and after.evening.night == before.evening.night
    and after.evening.wishes == before.evening.wishes
    and after.evening.served == before.evening.served
    and (after.evening.spares else -1) == (before.evening.spares else 0) - 1
}

spec fn batches_begun(order: Order) -> Int {
  if order.souffle.cells.is_empty() and not order.has_tipped_batter_back { 0 } else { 1 }
}

spec fn batches_poured(evening: Evening, order: Order) -> Int {
  evening.served.size + 2 - (evening.spares else 2) + batches_begun(order)
}

fn hold_on(order: Order) -> Hold {
  match order.stage {
    :carrying if framing.is_bound_for_oven(order) => :in_kitchen
    :carrying => :followed(Dish {
      x: order.tray.at.x,
      grip: order.grip?.x else 0,
      is_resting: order.tray.is_resting(),
    })
    else => :empty
  }
}
