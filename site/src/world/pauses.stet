// The two questions and the open book, for which time stands still.
part of world

// What time is standing still for: Fresh batter's question, the open book, or the question whether
// to leave this evening for one that was chosen there.
pub type Pause = fresh_batter | book | leaving(Night)

// What the player can say to either question.
pub type Answer = keep | throw_away

// It asks if that would empty the dish, or take a spare for batter that's been tipped back.
pub fn World.ask_for_fresh_batter(edit self) {
  spec is_free = old @evening.night == :wednesday or batches_begun(old @order) == 0
  claim if (old @order.souffle.cells).is_empty() and is_free {
    has_begun_afresh(old self, self)
  } else {
    identical(self, World { ..old self, pause: :fresh_batter })
  }

  // Whichever it does, no batter leaves the dish and no guest's stars are lost.
  claim @order.souffle.cells == old @order.souffle.cells and @evening == old @evening
  claim every guest: Guest { @stars_from(guest) == (old self).stars_from(guest) }

  takes_spare = @order.has_poured() and @evening.spares is not none
  if @order.souffle.cells.is_empty() and not takes_spare {
    @start_again()
  } else {
    @pause = :fresh_batter
  }
}

pub fn World.open_book(edit self) {
  claim identical(self, World { ..old self, pause: :book })

  @pause = :book
}

pub fn World.close_book(edit self) {
  claim identical(self, World { ..old self, pause: none })

  @pause = none
}

pub fn World.choose(edit self, night: Night) {
  spec has_something_to_lose = (old self).own_total() is none
    and ((old @order.souffle.cells).size > 0 or (old self).stars_tonight() != 0)
  claim if not (old @book).is_open(night) {
    identical(self, old self)
  } else if has_something_to_lose {
    identical(self, World { ..old self, pause: :leaving(night) })
  } else {
    has_begun_evening(old self, self, night)
  }

  if not @book.is_open(night) { return }
  is_untouched = @order.souffle.cells.is_empty() and @stars_tonight() == 0
  if is_untouched or @own_total() is not none {
    @begin_evening(night)
  } else {
    @pause = :leaving(night)
  }
}

pub fn World.answer(edit self, answer: Answer) {
  claim match (old @pause, answer) {
    (some(:fresh_batter), :throw_away) if old @evening.spares != 0 =>
      has_retried(old self, self) and @pause is none
    (some(:fresh_batter), _) => identical(self, World { ..old self, pause: none })
    (some(:leaving(night)), :throw_away) => has_begun_evening(old self, self, night)
    (some(:leaving(_)), :keep) => identical(self, World { ..old self, pause: :book })
    else => identical(self, old self)
  }

  match @pause {
    some(:fresh_batter) => {
      @pause = none
      if answer == :throw_away { @start_again() }
    }
    some(:leaving(night)) => if answer == :throw_away {
      @begin_evening(night)
    } else {
      @pause = :book
    }
    else => {}
  }
}
