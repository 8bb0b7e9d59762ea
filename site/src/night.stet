// The four nights of the week on which the restaurant opens.

pub table Night | label: Str  | blurb: Str {
  wednesday     | "Wednesday" | "Every crust golden"
  thursday      | "Thursday"  | "Blond and dark crusts too"
  friday        | "Friday"    | "Mind the trolleys"
  saturday      | "Saturday"  | "Trolleys, and any order at all"
}

pub fn Night.before(self) -> Night? {
  if self == :wednesday { none } else { Night.all[Int(self) - 1] }
}
