// Each floor's perfectly sensible version of the correspondence.
import ./cast { Lodger }
import ./mind { Mind, Reaction }
import ./page { Page }
import ./voice
import ./wording { Wording }

// This takes one mind, and not the house, so that it can't tell what happened on other floors.
pub fn show_version(edit page: Page, mind: Mind) {
  page.say("FLOOR {mind.lodger.floor()}, ACCORDING TO {mind.lodger.title.upper_ascii()}")
  for entry in mind.diary {
    page.say(match entry {
      :asked(question, day) =>
        "{day.title}. I wrote to {question.meant_for.title}: \"{question.words}\""
      :received(wording, reaction) => recollection(mind.lodger, wording, reaction)
    })
  }

  page.say(if mind.knows_of_mix_up() { doubts(mind.lodger) } else { verdict(mind.lodger) })
}

fn recollection(lodger: Lodger, wording: Wording, reaction: Reaction) -> Text {
  proved require if reaction is :fitted(question) { wording.could_answer(question) }

  arrival = match reaction {
    :fitted(question) => "To my \"{question.words}\" {question.meant_for.title} replied:"
    :replied(_, _) | :repeated(_, _) => "I was asked:"
    :contradicted(_) | :puzzled => "A note came:"
  }

  told = "{arrival} {wording.quoted()} {voice.remark(lodger, wording, reaction)}"
  answer = reaction.written_back(wording) else return told
  "{told} I wrote back: {answer.quoted()}"
}

table verdict(lodger: Lodger) -> Str {
  :pruett => "A quiet week. I keep a respectable house, and everybody knows where they stand."
  :blount => "Nothing further to report. Communications excellent throughout."
  :finch  => "It is such a comfort to live among people who understand one."
  :aubin  => "They say that the English do not speak their minds. I find them transparent."
  :tibb   => "Nothing ever happens in this house. It is why I have to make things up."
}

table doubts(lodger: Lodger) -> Str {
  :pruett => "I acted sensibly on what I was told. From now on I shall shout up the stairs."
  :blount => "Own conduct correct at every stage. Have indented for a pigeon."
  :finch  => "I did just what anyone would have done. I shall never quite trust a pudding again."
  :aubin  => "My logic was perfect. It is the ingredients that were delivered to the wrong door."
  :tibb   => "I stand by my reading of the text. It is the publisher who is at fault."
}
