// The evening's stars, and the bests that they leave in the book.
part of world

pub fn World.stars_from(self, guest: Guest) -> Int? {
  if guest != @order.guest { return @evening.served.get(Int(guest))?.stars }
  @order.spoken_verdict().map(verdict => verdict.stars())
}

pub fn World.stars_tonight(self) -> Int { Guest.all.sum(guest => @stars_from(guest) else 0) }

// The stars that the player has earned alone. There's no total until the fifth verdict is spoken.
pub fn World.own_total(self) -> Int? {
  claim (result is not none) == (@evening.served.size == 4 and @order.spoken_verdict() is not none)
  claim if result is some(total) and @order.verdict is some(verdict) {
    total
      == @evening.served.sum(dish => if dish.is_chefs { 0 } else { dish.stars })
        + (if @is_chefs_dish { 0 } else { verdict.stars() })
  }

  if not @order.guest.is_last() { return none }
  last = @serving(try @order.spoken_verdict())
  @evening.served.sum(serving => serving.own_stars()) + last.own_stars()
}

fn World.serving(self, verdict: Verdict) -> Serving {
  Serving { stars: verdict.stars(), is_chefs: @is_chefs_dish }
}

// Takes in what other tabs have saved.
pub fn World.merge_book(edit self, saved: Book) {
  claim identical(self, World { ..old self, book: @book })

  @book.merge(saved)
}
