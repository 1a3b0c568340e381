// Who lives in the house, and the days of its week.

// The lodgers are in order of their floors, from the bottom.
pub table Lodger | title: Str     | role: Str {
  pruett         | "Mrs Pruett"   | "the landlady, who is owed rent"
  blount         | "Major Blount" | "who is in love with Mrs Pruett"
  finch          | "Miss Finch"   | "who has lost her cat, Gladstone"
  aubin          | "M. Aubin"     | "who is inventing a kipper pudding"
  tibb           | "Mr Tibb"      | "a poet, who owes the rent"
}

pub fn Lodger.floor(self) -> Int { Int(self) + 1 }

pub table Day | title: Str  | dessert: Str {
  monday      | "Monday"    | "treacle tart"
  tuesday     | "Tuesday"   | "blancmange"
  wednesday   | "Wednesday" | "prune mould"
  thursday    | "Thursday"  | "kipper pudding"
}

expect Lodger.all.map(lodger => lodger.floor()) == [1, 2, 3, 4, 5]
