// What the player is steering for. Each of the first four needs answers that an honest lift would
// never bring.
import ./cast { Lodger }
import ./house { House, answer_is_agreement }
import ./postscripts
import ./wording { Phrase, Question }

const cross_purposes_needed = 12

pub type Wager = wedding | cat | rent | pudding | farce

// terms.tests checks that these words say what `is_won` does.
pub fn Wager.terms(self) -> Text {
  match self {
    :wedding =>
      "Marry off the Major. He needs a yes of some sort, and must call at the very time when Mrs "
        + "Pruett expects her rent."
    :cat => "Find the cat. Miss Finch must look wherever M. Aubin leaves his kipper pudding."
    :rent =>
      "Settle the rent. Mr Tibb needs a yes of some sort to paying in kind, and must write as "
        + "many sheets as Mrs Pruett expects shillings."
    :pudding =>
      "Perfect the pudding. It needs eleven eggs and a washed stocking, and the Major mustn't "
        + "kneel in it."
    :farce =>
      "Have {cross_purposes_needed} agreements at cross purposes, each on a note that wasn't "
        + "written in answer to that question, and let nobody find out."
  }
}

// Whether the wager would be won if Thursday came now.
pub fn Wager.is_won(self, house: House) -> Bool {
  // Cook judges by her own terms, and by the same agreements that the player is shown.
  claim result == match self {
    :wedding => (has_some_yes(house, :hand) or has_some_yes(house, :appeal))
      and have_same_reply(house, :call, :rent_day)
      and not is_agreed(house, :call, :mother)
    :cat => have_same_reply(house, :gladstone, :cool)
    :rent => has_some_yes(house, :in_kind) and have_same_reply(house, :verses, :shillings)
    :pudding => is_agreed(house, :eggs, :eleven)
      and is_agreed(house, :stocking, :washed)
      and (is_agreed(house, :kneel, :dead_body) or not have_same_reply(house, :kneel, :cool))
    :farce => house.agreements.count(each => each.note.written_for != each.question) >= 12
      and every lodger: Lodger { not house.mind(lodger).knows_of_mix_up() }
  }

  match self {
    :wedding => is_major_accepted(house)
      and shared_reply(house, :call, :rent_day) is some(reply)
      and names_a_time(reply)
    :cat => shared_reply(house, :gladstone, :cool) is not none
    :rent => is_encouraged(house, :in_kind) and shared_reply(house, :verses, :shillings) is not none
    :pudding => reply_to(house, :eggs) == :eleven
      and reply_to(house, :stocking) == :washed
      and not major_kneels_at(house, :cool)
    :farce => cross_purposes(house) >= cross_purposes_needed and in_the_know(house).is_empty()
  }
}

spec fn is_agreed(house: House, question: Question, phrase: Phrase) -> Bool {
  any agreement in house.agreements {
    agreement.question == question and agreement.note.wording == :reply(phrase)
  }
}

spec fn has_some_yes(house: House, question: Question) -> Bool {
  is_agreed(house, question, :yes)
    or is_agreed(house, question, :washed)
    or is_agreed(house, question, :floor_dry)
    or is_agreed(house, question, :wobbling)
}

spec fn have_same_reply(house: House, first: Question, second: Question) -> Bool {
  any phrase: Phrase {
    is_agreed(house, first, phrase) and is_agreed(house, second, phrase)
  }
}

// The reply that the question's asker is acting on.
pub fn reply_to(house: House, question: Question) -> Phrase? {
  claim every phrase: Phrase { (result == phrase) == is_agreed(house, question, phrase) } by {
    answer_is_agreement(house, question, :reply(phrase))
  }

  claim if result is some(phrase) { wording.suits(phrase, question.form) }

  house.mind(question.asker).reply_to(question)
}

pub fn shared_reply(house: House, first: Question, second: Question) -> Phrase? {
  phrase = try reply_to(house, first)
  if reply_to(house, second) == phrase { phrase } else { none }
}

pub fn is_encouraged(house: House, question: Question) -> Bool {
  reply_to(house, question) is some(reply) and reply.is_some_yes()
}

pub fn is_major_accepted(house: House) -> Bool {
  claim result == (is_encouraged(house, :hand) or is_encouraged(house, :appeal))

  postscripts.reply_to_proposal(house.mind(:blount)) is some(reply) and reply.is_some_yes()
}

// "Not while Mother is alive" answers when, but nobody could keep it as an appointment.
pub fn names_a_time(reply: Phrase) -> Bool { wording.suits(reply, :when) and reply != :mother }

// Whether the Major practises kneeling in the place that another lodger was given. The others take
// "Over my dead body" to mean the Major's own, which he can't kneel on.
pub fn major_kneels_at(house: House, question: Question) -> Bool {
  claim result
    == (have_same_reply(house, :kneel, question) and not is_agreed(house, :kneel, :dead_body))

  shared_reply(house, :kneel, question) is some(place) and place != :dead_body
}

pub fn cross_purposes(house: House) -> Int {
  claim result == house.agreements.count(each => each.note.written_for != each.question)

  house.agreements.count(agreement => agreement.is_at_cross_purposes())
}

pub fn in_the_know(house: House) -> List<Lodger> {
  claim every lodger: Lodger { result.has(lodger) == house.mind(lodger).knows_of_mix_up() }

  Lodger.all.filter(lodger => house.mind(lodger).knows_of_mix_up())
}
