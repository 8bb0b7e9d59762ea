// The four nights of the week on which the restaurant opens.

// `spares` is the spare batches of batter, and is none if there's no limit.
pub table Night | label: Str  | spares: Int? | has_trolleys: Bool | blurb: Str {
  wednesday     | "Wednesday" | none         | false              | "Every crust golden"
  thursday      | "Thursday"  | 2            | false              | "Blond and dark crusts too"
  friday        | "Friday"    | 2            | true               | "Mind the trolleys"
  saturday      | "Saturday"  | 2            | true               | "Trolleys, and any order at all"
}

pub fn Night.before(self) -> Night? {
  if self == :wednesday { none } else { Night.all[Int(self) - 1] }
}
