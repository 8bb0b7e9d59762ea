// The whole game: what it holds, what's always true of it, and how it moves on by one step. Its
// other methods are in the parts.
import shading { Vec2, vec2 }
import ./book { Book, has_lost_nothing }
import ./camera { Camera }
import ./chef
import ./chef_art { ChefFigure }
import ./cues { Cue, Heard }
import ./evening { Evening, Serving }
import ./framing
import ./guests { Guest, Verdict }
import ./hand { Hand, Pointer, is_hands_off }
import ./night { Night }
import ./order {
  Controls, Order, OvenSetting, Stage, has_folds_to_come, has_not_folded_or_poured, is_idle,
  is_one_step_on,
}
import ./puffs { Puffs }
import ./souffle { stays_set }
import ./tray { Jolt }

part world/controls, world/orders, world/pauses, world/stars

pub type World {
  pub readonly evening: Evening,
  pub readonly order: Order,
  // Whether the chef has had charge of this order before it reached the table.
  pub readonly is_chefs_dish: Bool = false,
  pub readonly book: Book,
  pub camera: Camera,
  hand: Hand = Hand(),
  arrows: Arrows = Arrows {},
  pub readonly is_chef_cooking: Bool = false,
  pub readonly pause: Pause? = none,
  pub shows_heat: Bool = false,
  pub readonly chef_figure: ChefFigure = ChefFigure(),
  pub readonly puffs: Puffs = Puffs(),
  // The sounds that the page has yet to play.
  unplayed: List<Cue> = [],
  heard: Heard = Heard {},
  orders_taken: Int = 1,
  // What Saturday's orders are drawn by. It's different on each visit.
  luck: Int,
}
  // No method unsets a cell, even one that's added later. It can only start on an empty dish.
  claim every pub method {
    stays_set(old @order.souffle.cells, @order.souffle.cells) or @order.souffle.cells.is_empty()
  }
  // The chef never cooks while the player is holding the pointer or steering, and he stops as soon
  // as the player changes anything about the order.
  claim if @is_chef_cooking { @hand.pointer is none and @arrows == Arrows {} }
  claim every pub method except [
    step,
    next_guest,
    start_again,
    ask_for_fresh_batter,
    answer,
    choose,
  ] { identical(@order, old @order) or not @is_chef_cooking }
  // However the player takes over, none of the chef's folding or pouring is left to come. After
  // that, only the player's own commands can start more.
  claim every pub method except [command] {
    if not @is_chef_cooking and (old @is_chef_cooking or is_idle(old @order)) { is_idle(@order) }
  }
  // The order is for the first guest whose stars haven't been put by.
  claim @order.guest == @evening.guest() and @order.wish == @evening.wishes[@evening.served.size]
  // A dish is the chef's once he has had charge of it short of the table, and only then.
  claim if @is_chef_cooking and @order.stage != :tasting { @is_chefs_dish }
  claim every pub method {
    had_it = @orders_taken == old @orders_taken and old @is_chefs_dish
    @is_chefs_dish == (had_it or (@is_chef_cooking and @order.stage != :tasting))
  }
  // Stars are only put by with the verdict that gave them, and never change hands afterward.
  claim every pub method {
    @evening.served.is_empty()
      or @evening.served == old @evening.served
      or ((old @order.verdict) is some(verdict)
        and @evening.served
          == old @evening.served
            + [Serving { stars: verdict.stars(), is_chefs: old @is_chefs_dish }])
  }
  // A best never falls. Apart from what other tabs bring, only a step can change the book.
  claim every pub method { has_lost_nothing(old @book, @book) }
  claim every pub method except [step, merge_book] { @book == old @book }
  // Only an open evening is ever played.
  claim @book.is_open(@evening.night)
  claim if @pause is some(:leaving(night)) { @book.is_open(night) }
  claim if @pause is some(:fresh_batter) { @order.has_poured() }
  // From Thursday on, no evening pours more than seven batches. The count goes up by one just when
  // a batch is first poured, and only a new evening brings it down.
  claim every pub method {
    begun = max(batches_begun(@order) - batches_begun(old @order), 0)
    old @evening.night == :wednesday
      or (batches_poured(old @evening, old @order) + begun == batches_poured(@evening, @order)
        and batches_poured(@evening, @order) <= 7)
      or (@evening.served.is_empty()
        and @evening.spares == @evening.night.spares
        and batches_begun(@order) == 0)
  }

pub fn World.new(book: Book = Book(), luck: Int = 0) -> World {
  claim result.book == book and result.evening.night == book.furthest_open()

  evening = Evening(book.furthest_open(), luck)
  order = evening.order(185, 1)
  World { evening, order, book, luck, camera: framing.camera_for(order) }
}

pub fn World.step(edit self) {
  // The same soufflé moves on by one step, unless the chef has served it and takes the next order.
  claim if (old @pause) is not none {
    identical(self, old self)
  } else if @orders_taken == old @orders_taken {
    is_one_step_on(old @order, @order) and stays_set(old @order.souffle.cells, @order.souffle.cells)
  } else {
    old @is_chef_cooking and has_been_served(old @order) and has_begun_afresh(old self, self)
  }

  // With the chef off and nothing asked for, no fold is made and no batter is poured.
  claim if not old @is_chef_cooking and is_idle(old @order) and is_hands_off(old @hand) {
    has_not_folded_or_poured(old @order, @order)
  }

  // A best only changes to the total that the player has just earned, and that's always entered.
  claim every night: Night {
    @book.best(night) == (old @book).best(night)
      or (night == @evening.night and @book.best(night) == @own_total())
  }

  claim if (old @pause) is none and @own_total() is some(total) {
    (@book.best(@evening.night) else -1) >= total
  }

  if @pause is not none { return }
  var controls = if @is_chef_cooking { chef.play(edit @order) } else { @arrows.controls() }

  // The hand takes its step even for the chef, since it may have the dish to let go of.
  controls.gesture = @hand.step(@order, @camera)

  was_tasted = @order.verdict is not none
  jolt = @order.step(controls)
  @react(jolt)
  framing.follow(edit @camera, @order)
  if @is_chef_cooking and was_tasted and @order.stage_time() > 10 { @next_guest() }
  if @own_total() is some(total) { @book.enter(@evening.night, total) }
}

// Brings everything that's only for show up to date with the order.
fn World.react(edit self, jolt: Jolt?) {
  if jolt is some(felt) {
    @chef_figure.alarm = min(@chef_figure.alarm + felt.force / 150, 1)
    @puffs.add_crumbs(@order.tray.crown(), felt.force)
  }

  @chef_figure.follow(@order)
  @puffs.step(@order)
  before = replace(edit @heard, cues.listen(@order))
  if cues.between(before, @heard, jolt) is some(cue) { @unplayed.push(cue) }
}

pub fn World.take_cues(edit self) -> List<Cue> { replace(edit @unplayed, []) }
