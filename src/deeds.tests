import ./cast { Lodger }
import ./prose { replies_to, words_of }

test "every reply that could answer a question has a deed of its own" {
  var seen = Set<Text>()
  for question in Question.all {
    for phrase in replies_to(question) { expect seen.add(deed(question, :reply(phrase))) }
  }
}

expect deed(:door, :question(:hand)).ends_with("green: MAY I HAVE YOUR HAND?")

test "a notice has the very words that were sent" {
  phrase = each(Phrase.all)
  expect deed(each(Question.poster, Question.door), :reply(phrase))
    .ends_with(phrase.words.upper_ascii())
}

const sentence_ends = ascii_set(".!?")

// The words that could only mean somebody other than this lodger.
fn other_names(lodger: Lodger) -> List<Text> {
  Lodger.all.filter(other => other != lodger).flat_map(other => words_of(other.title))
}

fn other_pronouns(lodger: Lodger) -> List<Text> {
  words_of(if lodger is :pruett | :finch { "he him his himself" } else { "she her hers herself" })
}

// A lodger believes that an answer came from whoever they meant to ask.
test "every deed takes its answer to be from whoever was asked" {
  question = each(Question.all)
  phrase = each(replies_to(question))
  text = deed(question, :reply(phrase))
  others = other_names(question.meant_for)

  // The first sentence is about the note, so it brings in no stranger and no other lodger.
  opening = words_of(text.split_in(sentence_ends).first() else panic("a deed has words"))
  expect opening[0] is not "somebody" | "someone" | "they"
  expect not opening.any(word => others.has(word))

  // Until somebody else is named, "he" or "she" can only be the writer.
  words = words_of(text)
  named_at = words.find_where(word => others.has(word)) else words.size
  expect not words[..named_at].any(word => other_pronouns(question.meant_for).has(word))
}
