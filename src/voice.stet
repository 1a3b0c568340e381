// What the lodgers say to themselves.
import ./cast { Lodger }
import ./deeds
import ./mind { Reaction }
import ./readings
import ./wording { Wording }

pub fn remark(reader: Lodger, wording: Wording, reaction: Reaction) -> Text {
  proved require if reaction is :fitted(question) { wording.could_answer(question) }

  match reaction {
    :fitted(question) => deeds.deed(question, wording)
    :replied(question, _) => readings.reading(question, reader)
    :repeated(_, _) => impatience(reader)
    :contradicted(conflict) => "But I have had an answer to '{conflict.question.words}' and it was "
      + "'{conflict.first.words}' {discovery(reader)}"
    :puzzled if wording is :question(question) => readings.reading(question, reader)
    :puzzled => bafflement(reader)
  }
}

// A puzzled lodger blames the writer, and never the lift.
table bafflement(lodger: Lodger) -> Str {
  :pruett => "Somebody in this house has been at the sherry."
  :blount => "Code, evidently. Not one of ours."
  :finch  => "How very mysterious. I wonder if it is from the Other Side."
  :aubin  => "I know each of these words, and still it is English."
  :tibb   => "It is either nonsense or very modern. I wish I had written it."
}

table impatience(lodger: Lodger) -> Str {
  :pruett => "I mean what I said, and that's another sheet of paper gone."
  :blount => "Plain enough the first time. I shall press harder."
  :finch  => "Oh dear, it's my handwriting. I shall do it again, larger."
  :aubin  => "I repeat myself, as one does to a slow oven."
  :tibb   => "An encore! I shall not change a word."
}

table discovery(lodger: Lodger) -> Str {
  :pruett => "One of these is somebody else's, and I'll be having a word with that lift."
  :blount => "Our lines of communication have been tampered with. Stand everything down."
  :finch  => "They can't both be for me. Oh, I have been reading other people's letters!"
  :aubin  => "Two sauces for one fish! The notes, they are going to the wrong floors."
  :tibb   => "The notes are crossed. I have been living in somebody else's plot."
}
