// What the player is steering for. Each of the first four needs answers that an honest lift would
// never bring.
import ./cast { Lodger }
import ./house { House }
import ./wording { Phrase, Question }

const cross_purposes_needed = 8

pub type Wager = wedding | cat | rent | pudding | farce

pub fn Wager.terms(self) -> Text {
  match self {
    :wedding =>
      "Marry off the Major. He needs a yes of some sort, and must call at the very time when Mrs "
        + "Pruett expects her rent."
    :cat => "Find the cat. Miss Finch must look wherever M. Aubin leaves his kipper pudding."
    :rent =>
      "Settle the rent. Mr Tibb needs a yes of some sort to paying in kind, and must write as "
        + "many sheets as Mrs Pruett expects shillings."
    :pudding =>
      "Perfect the pudding. It needs eleven eggs and a washed stocking, and the Major mustn't "
        + "kneel in it."
    :farce =>
      "Have {cross_purposes_needed} agreements in which the two sides mean different questions, "
        + "and let nobody find out."
  }
}

// Whether the wager would be won if Thursday came now.
pub fn Wager.is_won(self, house: House) -> Bool {
  match self {
    :wedding => is_encouraged(house, :hand) and shared_reply(house, :call, :rent_day) is not none
    :cat => shared_reply(house, :gladstone, :cool) is not none
    :rent => is_encouraged(house, :in_kind) and shared_reply(house, :verses, :shillings) is not none
    :pudding => reply_to(house, :eggs) == :eleven
      and reply_to(house, :stocking) == :washed
      and not major_kneels_at(house, :cool)
    :farce => cross_purposes(house) >= cross_purposes_needed and in_the_know(house).is_empty()
  }
}

// The reply that the question's asker is acting on.
pub fn reply_to(house: House, question: Question) -> Phrase? {
  if house.mind(question.asker).answer_to(question) is some(:reply(phrase)) { phrase } else { none }
}

pub fn shared_reply(house: House, first: Question, second: Question) -> Phrase? {
  phrase = try reply_to(house, first)
  if reply_to(house, second) == phrase { phrase } else { none }
}

pub fn is_encouraged(house: House, question: Question) -> Bool {
  reply_to(house, question) is some(:yes | :washed)
}

// Whether the Major practises kneeling in the place that another lodger was given. The others take
// "Over my dead body" to mean the Major's own, which he can't kneel on.
pub fn major_kneels_at(house: House, question: Question) -> Bool {
  shared_reply(house, :kneel, question) is some(place) and place != :dead_body
}

pub fn cross_purposes(house: House) -> Int {
  house.agreements.count(agreement => agreement.is_at_cross_purposes())
}

pub fn in_the_know(house: House) -> List<Lodger> {
  Lodger.all.filter(lodger => house.mind(lodger).knows_of_mix_up())
}
