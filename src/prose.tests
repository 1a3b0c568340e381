// Helpers for tests that read the game's prose.
import ./wording { Phrase, Question }

// The words of a page, with its layout removed.
pub fn unwrapped(text: Str) -> Text { text.words().filter(word => word != "|").join(" ") }

const word_ends = ascii_set(" .,!?:'\"")

// The words of a text, in lower case. An apostrophe ends a word too, so that a search for "major"
// finds "the Major's", where it's followed by the word "s".
pub fn words_of(text: Str) -> List<Text> {
  text.lower_ascii().split_in(word_ends).filter(word => word != "").map(word => "{word}")
}

expect words_of(`"Mrs Pruett's door," he says.`) == ["mrs", "pruett", "s", "door", "he", "says"]

// Each reply that could answer the question.
pub fn replies_to(question: Question) -> List<Phrase> {
  Phrase.all.filter(phrase => wording.suits(phrase, question.form))
}

// Every postscript, with each reply that could answer it.
pub fn postscript_answers() -> List<(Question, Phrase)> {
  Question.all
    .filter(question => question.is_postscript())
    .flat_map(question => replies_to(question).map(phrase => (question, phrase)))
}
