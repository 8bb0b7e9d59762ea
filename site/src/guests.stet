// Who has ordered what, and how they judge what they get.
import ./flavor { Flavor }
import ./measures { Measures, measure }
import ./plan
import ./souffle { Souffle }

// `soft` is the percentage of the cells that shouldn't have set.
pub table Middle | label: Str | soft: Int {
  molten         | "molten"   | 41
  creamy         | "creamy"   | 30
  just_set       | "just set" | 14
}

// They sit in this order, each further from the kitchen than the last. `rise` is the height that
// they hope for, in millimeters.
pub table Guest | label: Str        | flavor: Flavor | middle: Middle | rise: Int {
  odile         | "Madame Odile"    | :cheese        | :creamy        | 46
  colonel       | "The Colonel"     | :chocolate     | :molten        | 40
  margot        | "Young Margot"    | :raspberry     | :creamy        | 38
  professor     | "Professor Amadi" | :pistachio     | :just_set      | 42
  critic        | "The Critic"      | :orange        | :creamy        | 34
}

pub fn Guest.is_last(self) -> Bool { Int(self) == Guest.all.size - 1 }

pub fn Guest.table_x(self) -> F32 { plan.tables[Int(self)] }

// How soft the soufflé should be when it comes out. It goes on setting all the way to the table.
pub fn Guest.soft_at_oven(self) -> Int { @middle.soft + min(13 + 3 * Int(self), 21) }

// What earns three stars.
const crust_leeway = 28
const middle_leeway = 9

// The readings that a gauge shows in green. `to` is none if there's no such thing as too much.
pub data Aim { from: Int, to: Int? = none }

pub fn Aim.has(self, value: Int) -> Bool { @from <= value <= (@to else value) }

pub fn aim_around(best: Int, leeway: Int) -> Aim { Aim { from: best - leeway, to: best + leeway } }

pub const crust_aim = aim_around(100, crust_leeway)

pub fn Guest.height_aim(self) -> Aim { Aim { from: @rise } }

pub fn Guest.set_aim(self) -> Aim { aim_around(100 - @middle.soft, middle_leeway) }

pub type Stars = Int where 0 <= it <= 3
pub data Mark { stars: Stars, remark: Text }
pub data Verdict { found: Measures, height: Mark, crust: Mark, middle: Mark }

pub fn Verdict.stars(self) -> Int { @height.stars + @crust.stars + @middle.stars }

pub fn judge(found: Measures, guest: Guest) -> Verdict {
  Verdict {
    found,
    height: judge_height(found.rise, guest.rise),
    crust: judge_crust(found.crust),
    middle: judge_middle(found, guest.middle),
  }
}

// A soufflé that comes nearer to what was ordered never gets fewer stars for it.
pub proof fn better_cooking_never_costs_stars(better: Measures, worse: Measures, guest: Guest) {
  claim if better.rise >= worse.rise {
    judge(better, guest).height.stars >= judge(worse, guest).height.stars
  }

  claim if is_between(better.crust, 100, worse.crust) {
    judge(better, guest).crust.stars >= judge(worse, guest).crust.stars
  }

  claim if better.raw <= worse.raw
      and worse.soft >= 0
      and is_between(better.soft, guest.middle.soft, worse.soft) {
    judge(better, guest).middle.stars >= judge(worse, guest).middle.stars
  }
}

// The Set gauge doesn't show whether the center is raw, which a guest marks down too.
pub proof fn green_means_three_stars(found: Measures, guest: Guest) {
  require 0 <= found.soft <= 100

  claim guest.height_aim().has(found.rise) == (judge(found, guest).height.stars == 3)
  claim crust_aim.has(found.crust) == (judge(found, guest).crust.stars == 3)
  claim (guest.set_aim().has(100 - found.soft) and found.raw <= 3)
    == (judge(found, guest).middle.stars == 3)
}

pub proof fn only_a_set_dish_is_called_dry(dish: Souffle, guest: Guest) {
  claim if judge(measure(dish), guest).middle.remark == "Dry right through." {
    every c in dish.cells { c.is_set }
  }
}

spec fn is_between(value: Int, a: Int, b: Int) -> Bool { min(a, b) <= value <= max(a, b) }

fn judge_height(rise: Int, hoped: Int) -> Mark {
  if rise >= hoped { return Mark { stars: 3, remark: "It towers!" } }
  if rise >= hoped * 3 / 4 { return Mark { stars: 2, remark: "A decent rise." } }
  if rise >= hoped / 3 { return Mark { stars: 1, remark: "It looks tired." } }
  Mark { stars: 0, remark: "I didn't order an omelette." }
}

fn judge_crust(crust: Int) -> Mark {
  stars = stars_for(crust - 100, crust_leeway)
  Mark { stars, remark: crust_remark(stars, crust > 100) }
}

fn judge_middle(found: Measures, wanted: Middle) -> Mark {
  mark = judge_softness(found.soft, wanted)
  if found.raw <= 3 { return mark }
  Mark { stars: if found.raw > 15 { 0 } else { min(mark.stars, 1) }, remark: "The center is raw." }
}

fn judge_softness(soft: Int, wanted: Middle) -> Mark {
  if soft == 0 {
    return Mark { stars: if wanted == :just_set { 1 } else { 0 }, remark: "Dry right through." }
  }

  stars = stars_for(soft - wanted.soft, middle_leeway)
  Mark { stars, remark: middle_remark(stars, soft > wanted.soft) }
}

// A star is lost each time that the error passes another `leeway`.
fn stars_for(error: Int, leeway: Int) -> Stars { (3 - (error.abs() - 1) / leeway).clamp(0, 3) }

table crust_remark(stars: Stars, is_dark: Bool) -> Str {
  3 | _     => "Perfectly golden."
  2 | false => "A shade pale."
  _ | false => "Has it met the oven?"
  2 | true  => "A shade dark."
  1 | true  => "Rather scorched."
  _ | true  => "Is this coal?"
}

table middle_remark(stars: Stars, is_loose: Bool) -> Str {
  3 | _     => "Just as I asked."
  2 | true  => "A little loose."
  _ | true  => "More of a soup."
  2 | false => "A little firm."
  _ | false => "Far too firm."
}
