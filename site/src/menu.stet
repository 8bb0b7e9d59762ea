// What each guest orders on each night. The heights are a little under what the chef reaches.
import random
import ./guests { Crust, Guest, Middle, Wish }
import ./night { Night }

pub table wednesday_wish(guest: Guest) -> Wish {
  :odile     => Wish { crust: :golden, middle: :creamy, rise: 46 }
  :colonel   => Wish { crust: :golden, middle: :molten, rise: 40 }
  :margot    => Wish { crust: :golden, middle: :creamy, rise: 38 }
  :professor => Wish { crust: :golden, middle: :just_set, rise: 42 }
  :critic    => Wish { crust: :golden, middle: :creamy, rise: 34 }
}

table thursday_wish(guest: Guest) -> Wish {
  :odile     => Wish { crust: :dark, middle: :molten, rise: 45 }
  :colonel   => Wish { crust: :blond, middle: :creamy, rise: 48 }
  :margot    => Wish { crust: :golden, middle: :just_set, rise: 43 }
  :professor => Wish { crust: :blond, middle: :molten, rise: 34 }
  :critic    => Wish { crust: :dark, middle: :creamy, rise: 30 }
}

// These are in table order. A dish that's lifted over a trolley can't duck the draft there.
table rises_past_trolleys(crust: Crust, middle: Middle) -> [Int; 5] {
  :blond  | :molten   => [50, 43, 33, 30, 26]
  :blond  | :creamy   => [54, 47, 37, 34, 30]
  :blond  | :just_set => [56, 51, 44, 38, 30]
  :golden | :molten   => [46, 41, 32, 29, 24]
  :golden | :creamy   => [51, 46, 36, 33, 28]
  :golden | :just_set => [54, 51, 43, 37, 31]
  :dark   | :molten   => [45, 40, 32, 29, 24]
  :dark   | :creamy   => [49, 45, 37, 30, 26]
  :dark   | :just_set => [51, 49, 40, 37, 32]
}

const pairs: [(Crust, Middle); 9] = [
  (:blond, :molten), (:blond, :creamy), (:blond, :just_set),
  (:golden, :molten), (:golden, :creamy), (:golden, :just_set),
  (:dark, :molten), (:dark, :creamy), (:dark, :just_set),
]

// The five orders, in table order. Only Saturday's depend on the seed.
pub fn wishes_for(night: Night, seed: Int) -> List<Wish> {
  claim result.size == 5
  claim if night == :saturday {
    every later in 0..5 {
      every earlier in 0..later {
        result[earlier].crust != result[later].crust
          or result[earlier].middle != result[later].middle
      }
    }
  }

  var chance = random.new(seed)
  drawn = chance.sample(pairs, Guest.all.size)
  Guest.all.map(guest => match night {
    :wednesday => wednesday_wish(guest)
    :thursday => thursday_wish(guest)
    :friday => past_trolleys(guest, wednesday_wish(guest).crust, wednesday_wish(guest).middle)
    :saturday => past_trolleys(guest, drawn[Int(guest)].0, drawn[Int(guest)].1)
  })
}

fn past_trolleys(guest: Guest, crust: Crust, middle: Middle) -> Wish {
  Wish { crust, middle, rise: rises_past_trolleys(crust, middle)[Int(guest)] }
}
