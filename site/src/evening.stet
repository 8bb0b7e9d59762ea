// One sitting of the restaurant: who has been served so far, and what they gave.
import ./guests { Guest }
import ./night { Night }

// The last dish that a guest was brought.
pub data Serving { stars: Int, is_chefs: Bool }

pub fn Serving.own_stars(self) -> Int {
  if @is_chefs { 0 } else { @stars }
}

// `served` is for the guests before the one who's waiting or eating.
pub type Evening { pub readonly night: Night, pub readonly served: List<Serving> = [] }
  claim @served.size < 5

pub fn Evening.new(night: Night) -> Evening { Evening { night } }

pub fn Evening.guest(self) -> Guest { Guest.all[@served.size] }

pub fn Evening.moved_on(self, serving: Serving) -> Evening {
  proved require not @guest().is_last()

  Evening { ..self, served: @served + [serving] }
}
