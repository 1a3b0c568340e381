import ./cast { Lodger }
import ./deeds
import ./prose { postscript_answers, words_of }
import ./readings

table key_word(answer: Phrase) -> Str {
  :dead_body => "dead body"
  :no        => "certainly not"
  :floor_dry => "dry"
  :nil       => "whatever"
  else       => answer.name
}

test "each answer has a sentence or two of its own, in which the writer acts on those words" {
  var seen = Set<Text>()
  for (question, answer) in postscript_answers() {
    text = sequel(question, answer)
    expect seen.add(text)
    expect text.ends_with(".") and text.replace("M. Aubin", "Aubin").count(".") <= 2
    expect text.contains(if question.asker == :blount { "Major" } else { question.asker.title })
    expect text.lower_ascii().contains(key_word(answer))
  }
}

test "no sequel touches what the other scenes decide" {
  (question, answer) = each(postscript_answers())
  decided = words_of(
    "cat gladstone pudding medal judges rent receipt parcel cistern banns married wedding knock "
      + "knocks kneels stairs carnations dinner"
  )
  expect words_of(sequel(question, answer)).filter(word => decided.has(word)) == []
}

test "nothing that's said of a postscript hints at a mix-up" {
  (question, answer) = each(postscript_answers())
  telltales = words_of(
    "lift hatch dumbwaiter note notes letter letters wrong mistake mistaken muddle mix-up crossed "
      + "misunderstood tampered delivered"
  )
  prose = [sequel(question, answer), deeds.deed(question, :reply(answer))]
  for text in Lodger.all.map(reader => readings.reading(question, reader)) + prose {
    expect words_of(text).filter(word => telltales.has(word)) == []
  }
}
