// Taking a fresh bowl: for the next guest, for another try, or for a new evening.
part of world

// After the last guest, the same evening begins again.
pub fn World.next_guest(edit self) {
  claim if (old @order.verdict) is none {
    identical(self, old self)
  } else {
    has_begun_afresh(old self, self)
  }

  // However few spares are left, the next guest gets a full bowl, and it costs none.
  claim if (old @order.verdict) is not none and old @order.guest != :critic {
    Int(@order.guest) == Int(old @order.guest) + 1
      and @order.souffle.in_bowl == 24 * 14
      and @evening.spares == old @evening.spares
  }

  claim @evening.night == old @evening.night

  verdict = @order.verdict else return
  @take_order(
    if @order.guest.is_last() {
      @new_evening(@evening.night)
    } else {
      @evening.moved_on(@serving(verdict))
    }
  )
}

// This is free until the batch is poured. Then it takes a spare, and does nothing without one.
pub fn World.start_again(edit self) {
  claim if batches_begun(old @order) == 0 {
    has_begun_afresh(old self, self) and @evening == old @evening
  } else if old @evening.spares == 0 {
    identical(self, old self)
  } else {
    has_retried(old self, self)
  }

  if not @order.has_poured() {
    @take_order(@evening)
  } else if @evening.can_retry() {
    @take_order(@evening.retried())
  }
}

fn World.begin_evening(edit self, night: Night) {
  proved require @book.is_open(night)

  @take_order(@new_evening(night))
}

fn World.new_evening(self, night: Night) -> Evening { Evening(night, @luck +% @orders_taken) }

// The order is for whoever is waiting in that evening.
fn World.take_order(edit self, take evening: Evening) {
  proved require @book.is_open(evening.night)

  @orders_taken += 1
  @pause = none
  @order = evening.order(@order.oven, @orders_taken)
  (@evening, @is_chefs_dish) = (evening, @is_chef_cooking)
  @hand.lose_grip()
  (@chef_figure, @puffs) = (ChefFigure(), Puffs())
}

// ## What the claims mean

spec fn has_been_served(order: Order) -> Bool {
  order.stage == :tasting or order.verdict is not none
}

spec fn has_begun_afresh(before: World, after: World) -> Bool {
  after.orders_taken == before.orders_taken + 1 and batches_begun(after.order) == 0
}

// The same guest waits for the same order, and there's one spare fewer if they're counted.
spec fn has_retried(before: World, after: World) -> Bool {
  has_begun_afresh(before, after)
    and after.order.guest == before.order.guest
    and after.order.wish == before.order.wish
    and after.evening.night == before.evening.night
    and after.evening.wishes == before.evening.wishes
    and after.evening.served == before.evening.served
    and (after.evening.spares else -1) == (before.evening.spares else 0) - 1
}

spec fn has_begun_evening(before: World, after: World, night: Night) -> Bool {
  has_begun_afresh(before, after)
    and after.evening.night == night
    and after.evening.served.is_empty()
    and after.evening.spares == night.spares
    and after.pause is none
    and after.book == before.book
}

spec fn batches_begun(order: Order) -> Int {
  if order.souffle.cells.is_empty() and not order.has_tipped_batter_back { 0 } else { 1 }
}

spec fn batches_poured(evening: Evening, order: Order) -> Int {
  evening.served.size + 2 - (evening.spares else 2) + batches_begun(order)
}
