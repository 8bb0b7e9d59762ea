// The four nights of the week on which the restaurant opens.

pub table Night | label: Str {
  wednesday     | "Wednesday"
  thursday      | "Thursday"
  friday        | "Friday"
  saturday      | "Saturday"
}

pub fn Night.before(self) -> Night? {
  if self == :wednesday { none } else { Night.all[Int(self) - 1] }
}
