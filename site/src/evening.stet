// One sitting of the restaurant: what was ordered, who has been served, and what batter is to
// spare.
import ./guests { Guest, Wish }
import ./menu
import ./night { Night }
import ./order { Order, OvenSetting }

// The last dish that a guest was brought.
pub data Serving { stars: Int, is_chefs: Bool }

pub fn Serving.own_stars(self) -> Int {
  if @is_chefs { 0 } else { @stars }
}

// `served` is for the guests before the one who's waiting or eating.
pub type Evening {
  pub readonly night: Night,
  pub readonly wishes: List<Wish>,
  pub readonly served: List<Serving> = [],
  pub readonly spares: Int?,
}
  claim @served.size < 5 and @wishes.size == 5
  claim if @night == :wednesday {
    @spares is none
  } else {
    @spares is some(left) and 0 <= left <= 2
  }

pub fn Evening.new(night: Night, seed: Int) -> Evening {
  Evening { night, wishes: menu.wishes_for(night, seed), spares: night.spares }
}

pub fn Evening.can_retry(self) -> Bool { @spares != 0 }

pub fn Evening.retried(self) -> Evening {
  proved require @can_retry()

  Evening { ..self, spares: @spares.map(left => left - 1) }
}

pub fn Evening.guest(self) -> Guest { Guest.all[@served.size] }

// A fresh bowl for whoever is waiting.
pub fn Evening.order(self, oven: OvenSetting, seed: Int) -> Order {
  Order(@guest(), @wishes[@served.size], oven, seed, has_trolleys: @night.has_trolleys)
}

pub fn Evening.moved_on(self, serving: Serving) -> Evening {
  proved require not @guest().is_last()

  Evening { ..self, served: @served + [serving] }
}
