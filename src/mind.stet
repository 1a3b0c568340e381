// What one lodger knows, and what they make of a note. A mind is only ever shown a note's wording,
// so it can't tell who wrote it, or in answer to what.
import ./cast { Lodger }
import ./wording { Form, Phrase, Question, Wording }

// What a lodger made of a note.
pub type Reaction =
  | fitted(Question)           // took it as the answer to this question of their own
  | replied(Question, Phrase)  // answered somebody else's question
  | puzzled

pub type Entry = asked(Question) | received(Wording, Reaction)

pub type Mind {
  pub readonly lodger: Lodger,
  pub readonly open: List<Question> = [],  // The latest is last.
  pub readonly diary: List<Entry> = [],
}

// Lodgers are creatures of habit, which is what lets a player plan.
pub table usual_reply(lodger: Lodger, form: Form) -> Phrase {
  :pruett | :whether    => :washed
  :pruett | :when       => :floor_dry
  :pruett | :what_place => :cupboard
  :pruett | :how_many   => :one
  :pruett | :what_words => :no
  :blount | :whether    => :dead_body
  :blount | :when       => :eleven
  :blount | :what_place => :roof
  :blount | :how_many   => :nil
  :blount | :what_words => :dead_body
  :finch  | :whether    => :yes
  :finch  | :when       => :midnight
  :finch  | :what_place => :vicarage
  :finch  | :how_many   => :two
  :finch  | :what_words => :vicarage
  :aubin  | :whether    => :no
  :aubin  | :when       => :wobbling
  :aubin  | :what_place => :cupboard
  :aubin  | :how_many   => :eleven
  :aubin  | :what_words => :eleven
  :tibb   | :whether    => :mother
  :tibb   | :when       => :thursday
  :tibb   | :what_place => :bed
  :tibb   | :how_many   => :bath
  :tibb   | :what_words => :thursday
}

// A reply always suits the question that it was written for.
claim every lodger: Lodger, form: Form { wording.suits(usual_reply(lodger, form), form) }

pub fn Mind.new(lodger: Lodger) -> Mind { Mind { lodger } }

pub fn Mind.ask(edit self, question: Question) {
  claim @open == old @open + [question]

  @open.push(question)
  @diary.push(:asked(question))
}

// Whether the question at this position is the latest that the note could answer.
spec fn is_latest_fit(open: [Question], at: Int, note: Wording) -> Bool {
  0 <= at < open.size
    and note.could_answer(open[at])
    and every later in at + 1..open.size { not note.could_answer(open[later]) }
}

pub fn Mind.receive(edit self, note: Wording) -> Reaction {
  // A note is fitted whenever it can be, to the latest question, and only that one is closed.
  claim (result is :fitted(_)) == (old @open).any(question => note.could_answer(question))
  claim every at in 0..(old @open).size {
    if is_latest_fit(old @open, at, note) {
      result == :fitted((old @open)[at]) and @open == (old @open)[..at] + (old @open)[at + 1..]
    }
  }

  // Nobody acts on nonsense, or on an answer to something that they weren't wondering about.
  claim if result is :fitted(question) { (old @open).has(question) and note.could_answer(question) }
  claim @diary == old @diary + [:received(note, result)]

  reaction: Reaction = match @open.find_last_where(question => note.could_answer(question)) {
    some(at) => :fitted(@open.remove(at))
    none => @react_to_unfitted(note)
  }

  @diary.push(:received(note, reaction))
  reaction
}

fn Mind.react_to_unfitted(self, note: Wording) -> Reaction {
  if note is :question(question) and question.asker != @lodger {
    return :replied(question, usual_reply(@lodger, question.form))
  }

  :puzzled
}

// The note that a lodger sends back after reacting this way to `note`.
pub fn Reaction.written_back(self, note: Wording) -> Wording? {
  claim (result is none) == (self is :fitted(_))
  claim if self is :puzzled { result is some(:puzzled(_)) }

  match self {
    :fitted(_) => none
    :replied(_, phrase) => :reply(phrase)
    :puzzled => :puzzled(if note is :reply(phrase) { :meaning(phrase) } else { :pardon })
  }
}
