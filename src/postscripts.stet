// What a lodger asks next, having slept on an answer. These take one mind, and not the house, so
// that what other floors know can make no difference.
import ./cast { Lodger }
import ./mind { Answer, Mind, records_asking }
import ./wording { Phrase, Question }

// A question, and the belief that prompted it.
pub data Postscript { question: Question, slept_on: Phrase }

// The postscript that the lodger would send if an evening began now.
pub fn unsent(mind: Mind) -> Postscript? {
  claim every question: Question {
    (result?.question == question)
      == (is_called_for(question, mind.settled) and not records_asking(mind.diary, question))
  }

  belief = try slept_on(mind)
  question = prompted_by(mind.lodger, belief)
  if mind.has_asked(question) { none } else { Postscript { question, slept_on: belief } }
}

// The belief that decides the lodger's postscript. They have none while Monday's question is open.
fn slept_on(mind: Mind) -> Phrase? {
  monday = try mind.settled.first_where(answer => answer.question.day == :monday)
  if mind.lodger == :blount { reply_to_proposal(mind) } else { mind.reply_to(monday.question) }
}

// The Major has a second chance: a yes of some sort to his appeal stands in for Monday's answer.
pub fn reply_to_proposal(major: Mind) -> Phrase? {
  if major.reply_to(:appeal) is some(second) and second.is_some_yes() { return second }
  major.reply_to(:hand)
}

fn prompted_by(lodger: Lodger, belief: Phrase) -> Question {
  match lodger {
    :pruett => if belief == :mother { :doctors } else { :money }
    :blount => if belief.is_some_yes() { :children } else { :appeal }
    :finch => if belief is :roof | :vicarage { :outing } else { :bedroom }
    :aubin => if belief is :eleven | :bath { :shells } else { :kippers }
    :tibb => if belief.is_some_yes() { :recital } else { :lodging }
  }
}

// Whether a lodger with these answers has cause to send this postscript.
pub spec fn is_called_for(question: Question, answers: [Answer]) -> Bool {
  mother = believes(answers, :rent_day, :mother)
  accepted = believes_yes(answers, :hand) or believes_yes(answers, :appeal)
  far_off = believes(answers, :gladstone, :roof) or believes(answers, :gladstone, :vicarage)
  many_eggs = believes(answers, :eggs, :eleven) or believes(answers, :eggs, :bath)
  match question {
    :doctors => mother
    :money => is_answered(answers, :rent_day) and not mother
    :children => is_answered(answers, :hand) and accepted
    :appeal => is_answered(answers, :hand) and not accepted
    :outing => far_off
    :bedroom => is_answered(answers, :gladstone) and not far_off
    :shells => many_eggs
    :kippers => is_answered(answers, :eggs) and not many_eggs
    :recital => believes_yes(answers, :in_kind)
    :lodging => is_answered(answers, :in_kind) and not believes_yes(answers, :in_kind)
    else => false
  }
}

spec fn believes(answers: [Answer], question: Question, phrase: Phrase) -> Bool {
  answers.has(Answer { question, wording: :reply(phrase) })
}

spec fn believes_yes(answers: [Answer], question: Question) -> Bool {
  believes(answers, question, :yes)
    or believes(answers, question, :washed)
    or believes(answers, question, :floor_dry)
    or believes(answers, question, :wobbling)
}

spec fn is_answered(answers: [Answer], question: Question) -> Bool {
  any answer in answers { answer.question == question }
}
