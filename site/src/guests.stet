// Who has ordered what, and how they judge what they get.
import ./flavor { Flavor }
import ./measures { Measures, measure }
import ./plan
import ./souffle { Souffle }

// `soft` is the percentage of the cells that shouldn't have set.
pub table Middle | label: Str | soft: Int {
  molten         | "molten"   | 41
  creamy         | "creamy"   | 30
  just_set       | "just set" | 14
}

// `best` is a reading of the Crust gauge, and three stars go to any that's within `leeway` of it.
pub table Crust | label: Str | best: Int | leeway: Int {
  blond         | "blond"    | 55        | 15
  golden        | "golden"   | 100       | 28
  dark          | "dark"     | 155       | 25
}

// They sit in this order, each further from the kitchen than the last.
pub table Guest | label: Str        | flavor: Flavor {
  odile         | "Madame Odile"    | :cheese
  colonel       | "The Colonel"     | :chocolate
  margot        | "Young Margot"    | :raspberry
  professor     | "Professor Amadi" | :pistachio
  critic        | "The Critic"      | :orange
}

// What a guest has ordered. `rise` is the height that they hope for, in millimeters.
pub data Wish { crust: Crust, middle: Middle, rise: Int }

pub fn Guest.is_last(self) -> Bool { Int(self) == Guest.all.size - 1 }

pub fn Guest.table_x(self) -> F32 { plan.tables[Int(self)] }

// Whether their table is beyond the first dining room.
pub fn Guest.is_far(self) -> Bool { Int(self) >= Int(Guest.margot) }

// How soft the soufflé should be when it comes out. It goes on setting all the way to the table.
pub fn Guest.soft_at_oven(self, wish: Wish) -> Int {
  wish.middle.soft + min(13 + 3 * Int(self), 21) + extra_setting(self, wish.crust, wish.middle)
}

// On a long walk, a short bake runs out of heat, and a long, hot one has more in hand.
table extra_setting(guest: Guest, crust: Crust, middle: Middle) -> Int {
  :odile or :colonel | _       | _         => 0
  :margot            | _       | :molten   => -3
  _                  | _       | :molten   => -5
  _                  | :dark   | :just_set => 5
  :margot            | :golden | :just_set => 4
  _                  | _       | _         => 0
}

// What earns three stars.
const middle_leeway = 9

// The readings that a gauge shows in green. `to` is none if there's no such thing as too much.
pub data Aim { from: Int, to: Int? = none }

pub fn Aim.has(self, value: Int) -> Bool { @from <= value <= (@to else value) }

pub fn aim_around(best: Int, leeway: Int) -> Aim { Aim { from: best - leeway, to: best + leeway } }

pub fn Wish.crust_aim(self) -> Aim { aim_around(@crust.best, @crust.leeway) }

pub fn Wish.height_aim(self) -> Aim { Aim { from: @rise } }

pub fn Wish.set_aim(self) -> Aim { aim_around(100 - @middle.soft, middle_leeway) }

pub type Stars = Int where 0 <= it <= 3
pub data Mark { stars: Stars, remark: Text }
pub data Verdict { found: Measures, height: Mark, crust: Mark, middle: Mark }

pub fn Verdict.stars(self) -> Int { @height.stars + @crust.stars + @middle.stars }

pub fn judge(found: Measures, wish: Wish) -> Verdict {
  Verdict {
    found,
    height: judge_height(found.rise, wish.rise),
    crust: judge_crust(found.crust, wish.crust),
    middle: judge_middle(found, wish.middle),
  }
}

// A soufflé that comes nearer to what was ordered never gets fewer stars for it.
pub proof fn better_cooking_never_costs_stars(better: Measures, worse: Measures, wish: Wish) {
  claim if better.rise >= worse.rise {
    judge(better, wish).height.stars >= judge(worse, wish).height.stars
  }

  claim if is_between(better.crust, wish.crust.best, worse.crust) {
    judge(better, wish).crust.stars >= judge(worse, wish).crust.stars
  }

  claim if better.raw <= worse.raw
      and worse.soft >= 0
      and is_between(better.soft, wish.middle.soft, worse.soft) {
    judge(better, wish).middle.stars >= judge(worse, wish).middle.stars
  }
}

// The Set gauge doesn't show whether the center is raw, which a guest marks down too.
pub proof fn green_means_three_stars(found: Measures, wish: Wish) {
  require 0 <= found.soft <= 100

  claim wish.height_aim().has(found.rise) == (judge(found, wish).height.stars == 3)
  claim wish.crust_aim().has(found.crust) == (judge(found, wish).crust.stars == 3)
  claim (wish.set_aim().has(100 - found.soft) and found.raw <= 3)
    == (judge(found, wish).middle.stars == 3)
}

// The figures are spelled out, so that a slip in the table can't move the rule with it.
pub proof fn three_stars_go_to_the_crust_ordered(found: Measures, wish: Wish) {
  claim (judge(found, wish).crust.stars == 3) == match wish.crust {
    :blond => 40 <= found.crust <= 70
    :golden => 72 <= found.crust <= 128
    :dark => 130 <= found.crust <= 180
  }
}

pub proof fn only_a_set_dish_is_called_dry(dish: Souffle, wish: Wish) {
  claim if judge(measure(dish), wish).middle.remark == "Dry right through." {
    every c in dish.cells { c.is_set }
  }
}

spec fn is_between(value: Int, a: Int, b: Int) -> Bool { min(a, b) <= value <= max(a, b) }

fn judge_height(rise: Int, hoped: Int) -> Mark {
  if rise >= hoped { return Mark { stars: 3, remark: "It towers!" } }
  if rise >= hoped * 3 / 4 { return Mark { stars: 2, remark: "A decent rise." } }
  if rise >= hoped / 3 { return Mark { stars: 1, remark: "It looks tired." } }
  Mark { stars: 0, remark: "I didn't order an omelette." }
}

fn judge_crust(crust: Int, wanted: Crust) -> Mark {
  stars = stars_for(crust - wanted.best, wanted.leeway)
  Mark { stars, remark: crust_remark(wanted, stars, crust > wanted.best) }
}

fn judge_middle(found: Measures, wanted: Middle) -> Mark {
  mark = judge_softness(found.soft, wanted)
  if found.raw <= 3 { return mark }
  Mark { stars: if found.raw > 15 { 0 } else { min(mark.stars, 1) }, remark: "The center is raw." }
}

fn judge_softness(soft: Int, wanted: Middle) -> Mark {
  if soft == 0 {
    return Mark { stars: if wanted == :just_set { 1 } else { 0 }, remark: "Dry right through." }
  }

  stars = stars_for(soft - wanted.soft, middle_leeway)
  Mark { stars, remark: middle_remark(stars, soft > wanted.soft) }
}

// A star is lost each time that the error passes another `leeway`.
fn stars_for(error: Int, leeway: Int) -> Stars { (3 - (error.abs() - 1) / leeway).clamp(0, 3) }

// A crust that's too brown to be blond needn't be scorched, and one that's too pale to be dark has
// still been baked.
table crust_remark(wanted: Crust, stars: Stars, is_browner: Bool) -> Str {
  :blond  | 3 | _     => "Beautifully blond."
  :golden | 3 | _     => "Perfectly golden."
  :dark   | 3 | _     => "Gloriously dark."
  _       | 2 | false => "A shade pale."
  :dark   | _ | false => "I asked for dark."
  _       | _ | false => "Has it met the oven?"
  :dark   | 2 | true  => "A shade too dark."
  _       | 2 | true  => "A shade dark."
  :blond  | _ | true  => "I asked for blond."
  _       | 1 | true  => "Rather scorched."
  _       | _ | true  => "Is this coal?"
}

table middle_remark(stars: Stars, is_loose: Bool) -> Str {
  3 | _     => "Just as I asked."
  2 | true  => "A little loose."
  _ | true  => "More of a soup."
  2 | false => "A little firm."
  _ | false => "Far too firm."
}
