// The book, which has the player's best total for each evening, and so says which are open.
import json { Json }
import ./night { Night }

pub const stars_to_open = 30

pub type Total = Int where 0 <= it <= 45

pub type Book { bests: [Total?; 4] }
  claim every pub method { has_lost_nothing(old self, self) }

pub Book is Json

pub fn Book.new() -> Book { Book { bests: [none; 4] } }

// This is none until the evening has been finished.
pub fn Book.best(self, night: Night) -> Total? { @bests[Int(night)] }

pub fn Book.is_open(self, night: Night) -> Bool {
  claim result == match night {
    :wednesday => true
    :thursday => (@best(:wednesday) else 0) >= 30
    :friday => (@best(:thursday) else 0) >= 30
    :saturday => (@best(:friday) else 0) >= 30
  }

  before = night.before() else return true
  @best(before) is some(best) and best >= stars_to_open
}

pub fn Book.furthest_open(self) -> Night {
  claim @is_open(result)
  claim every night: Night {
    if @is_open(night) { Int(night) <= Int(result) }
  }

  Night.all.last_where(night => @is_open(night)) else panic("Wednesday is always open")
}

pub fn Book.enter(edit self, night: Night, total: Total) {
  claim @best(night) == max((old self).best(night) else 0, total)
  claim every other: Night { other == night or @best(other) == (old self).best(other) }

  @bests[Int(night)] = max(@best(night) else 0, total)
}

// Takes in another tab's book, keeping the better total for each evening.
pub fn Book.merge(edit self, other: Book) {
  claim has_lost_nothing(other, self)
  claim every night: Night {
    @best(night) == (old self).best(night) or @best(night) == other.best(night)
  }

  for night in Night.all {
    if other.best(night) is some(total) { @enter(night, total) }
  }
}

// No best has fallen, or been rubbed out.
pub spec fn has_lost_nothing(before: Book, after: Book) -> Bool {
  every night: Night { (after.best(night) else -1) >= (before.best(night) else -1) }
}
