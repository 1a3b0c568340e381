// Helpers for tests that judge a week by what was agreed. These read the words of the agreements,
// so that they share nothing with the scenes or the wagers that they're used to check.
import ./house { House }
import ./wording { Question }

// The words of the answer that stands, or "" if there's none.
pub fn told(house: House, question: Question) -> Text {
  house.agreements.first_where(each => each.question == question)?.note.wording.words() else ""
}

pub fn is_same(house: House, first: Question, second: Question) -> Bool {
  told(house, first) != "" and told(house, first) == told(house, second)
}

pub fn is_yes(words: Str) -> Bool {
  ["Yes", "Only if", "When the", "As soon"].any(opening => words.starts_with(opening))
}
