// What one lodger knows, and what they make of a note. A mind is only ever shown a note's wording,
// so it can't tell who wrote it, or in answer to what.
import ./cast { Day, Lodger }
import ./wording { Form, Phrase, Question, Wording }

// What a lodger made of a note.
pub type Reaction =
  | fitted(Question)            // took it as the answer to this question of their own
  | replied(Question, Phrase)   // answered somebody else's question
  | repeated(Question, Phrase)  // was asked to explain their reply to this question
  | contradicted(Conflict)      // learned that there's been a mix-up
  | puzzled

// Two different replies to one question.
pub data Conflict { question: Question, first: Phrase, second: Phrase }

// The words that a lodger has taken to settle a question. An answer is either a notice, which is
// only put up for others to read, or a belief.
pub data Answer { question: Question, wording: Wording }

pub type Entry = asked(Question, Day) | received(Wording, Reaction)

pub type Mind {
  pub readonly lodger: Lodger,
  pub readonly open: List<Question> = [],   // The latest is last.
  pub readonly settled: List<Answer> = [],  // The latest is last.
  pub readonly diary: List<Entry> = [],
}
  // Each question that they've asked is either open or settled, just once, and no other is.
  claim every question: Question {
    @open.count_of(question) + @settled.count(answer => answer.question == question)
      == if records_asking(@diary, question) { 1 } else { 0 }
  }

  claim every question: Question {
    if records_asking(@diary, question) { question.asker == @lodger }
  }

  // A lodger's answers are all words that they've been sent.
  claim every answer in @settled { was_told(@diary, answer.question, answer.wording) }

  // Whatever they've ever taken as an answer could have been one, to a question of their own.
  claim every entry in @diary {
    if entry is :received(wording, :fitted(question)) {
      wording.could_answer(question) and question.asker == @lodger
    }
  }

  // Nobody learns of a mix-up without receiving two different replies to one question.
  claim every entry in @diary {
    if entry is :received(wording, :contradicted(conflict)) {
      wording == :reply(conflict.second)
        and conflict.first != conflict.second
        and wording.could_answer(conflict.question)
        and conflict.question.asker == @lodger
        and conflict.question.form != :notice
        and was_told(@diary, conflict.question, :reply(conflict.first))
    }
  }

pub spec fn records_asking(diary: [Entry], question: Question) -> Bool {
  any entry in diary { entry is :asked(asked, _) and asked == question }
}

spec fn was_told(diary: [Entry], question: Question, wording: Wording) -> Bool {
  diary.has(:received(wording, :fitted(question))) and wording.could_answer(question)
}

// Lodgers are creatures of habit, which is what lets a player plan.
pub table usual_reply(lodger: Lodger, form: Form) -> Phrase {
  :pruett | :whether    => :washed
  :pruett | :when       => :floor_dry
  :pruett | :what_place => :cupboard
  :pruett | :how_many   => :one
  :pruett | :notice     => :no
  :blount | :whether    => :dead_body
  :blount | :when       => :eleven
  :blount | :what_place => :roof
  :blount | :how_many   => :nil
  :blount | :notice     => :dead_body
  :finch  | :whether    => :yes
  :finch  | :when       => :midnight
  :finch  | :what_place => :vicarage
  :finch  | :how_many   => :two
  :finch  | :notice     => :vicarage
  :aubin  | :whether    => :no
  :aubin  | :when       => :wobbling
  :aubin  | :what_place => :cupboard
  :aubin  | :how_many   => :eleven
  :aubin  | :notice     => :eleven
  :tibb   | :whether    => :mother
  :tibb   | :when       => :thursday
  :tibb   | :what_place => :bed
  :tibb   | :how_many   => :bath
  :tibb   | :notice     => :thursday
}

// A reply always suits the question that it was written for.
claim every lodger: Lodger, form: Form { wording.suits(usual_reply(lodger, form), form) }

pub fn Mind.new(lodger: Lodger) -> Mind { Mind { lodger } }

pub fn Mind.ask(edit self, question: Question, day: Day) {
  proved require question.asker == @lodger and not records_asking(@diary, question)

  claim @open == old @open + [question]
  claim @diary == old @diary + [:asked(question, day)]

  @open.push(question)
  @diary.push(:asked(question, day))
}

// Whether the question at this position is the latest that the note could answer.
spec fn is_latest_fit(open: [Question], at: Int, wording: Wording) -> Bool {
  0 <= at < open.size
    and wording.could_answer(open[at])
    and every later in at + 1..open.size { not wording.could_answer(open[later]) }
}

// Whether the note is somebody else's question, or asks about words that this lodger wrote.
spec fn is_owed_reply(mind: Mind, wording: Wording) -> Bool {
  match wording {
    :question(question) => question.asker != mind.lodger
    :puzzled(:meaning(phrase) | :which(_, phrase)) =>
      mind.diary.any(entry => is_reply_with(entry, phrase))
    :puzzled(:pardon) | :reply(_) => false
  }
}

spec fn is_reply_with(entry: Entry, phrase: Phrase) -> Bool {
  entry is :received(_, :replied(_, written)) and written == phrase
}

spec fn asks_about(wording: Wording, phrase: Phrase) -> Bool {
  wording is :puzzled(:meaning(quoted) | :which(_, quoted)) and quoted == phrase
}

spec fn is_belief(answer: Answer) -> Bool { answer.question.form != :notice }

spec fn could_replace(wording: Wording, answer: Answer) -> Bool {
  is_belief(answer) and wording.could_answer(answer.question)
}

pub fn Mind.receive(edit self, wording: Wording) -> Reaction {
  // A note is fitted whenever it can be, to the latest question, and only that one is closed.
  claim (result is :fitted(_)) == (old @open).any(question => wording.could_answer(question))
  claim every at in 0..(old @open).size {
    if is_latest_fit(old @open, at, wording) {
      result == :fitted((old @open)[at]) and @open == (old @open)[..at] + (old @open)[at + 1..]
    }
  }

  // Nobody acts on nonsense, or on an answer to something that they weren't wondering about.
  claim if result is :fitted(question) {
    (old @open).has(question) and wording.could_answer(question)
  }

  claim @diary == old @diary + [:received(wording, result)]

  // Only an answer or a conflict changes what's open or what's settled, and only for one question.
  claim match result {
    :fitted(question) => @settled == old @settled + [Answer { question, wording }]
    :contradicted(conflict) => @open == old @open + [conflict.question]
      and @settled == (old @settled).filter(answer => answer.question != conflict.question)
    :replied(_, _) | :repeated(_, _) | :puzzled => @open == old @open and @settled == old @settled
  }

  // A note that fits nothing gets a puzzled note back, unless it's owed a reply.
  claim if result is not :fitted(_) {
    if is_owed_reply(old self, wording) {
      result.written_back(wording) is some(:reply(_))
    } else {
      result.written_back(wording) is some(:puzzled(_))
    }
  }

  // A reply is the lodger's usual one, and a repeat is of what they last answered in those words.
  claim if result is :replied(question, phrase) {
    wording == :question(question) and phrase == usual_reply(@lodger, question.form)
  }

  claim if result is :repeated(question, phrase) {
    asks_about(wording, phrase)
      and (old @diary).last_where(entry => is_reply_with(entry, phrase))
        is some(:received(_, :replied(answered, _)))
      and answered == question
  }

  // Words that fit no open question, and repeat no belief, conflict with the latest belief that
  // they could replace.
  claim (result is :contradicted(_))
    == (result is not :fitted(_)
      and (old @settled).all(answer => answer.wording != wording or not is_belief(answer))
      and (old @settled).any(answer => could_replace(wording, answer)))
  claim if result is :contradicted(conflict) {
    (old @settled).last_where(answer => could_replace(wording, answer))
      == Answer { question: conflict.question, wording: :reply(conflict.first) }
  }

  // None of this can crash, and the lodger is still who they were.
  claim never panics
  claim @lodger == old @lodger

  reaction: Reaction = match @open.find_last_where(question => wording.could_answer(question)) {
    some(at) => :fitted(@open.remove(at))
    none => @react_to_unfitted(wording)
  }

  match reaction {
    :fitted(question) => @settled.push(Answer { question, wording })
    :contradicted(conflict) => {
      // The question was settled, and so isn't open already.
      prove @settled.count(answer => answer.question == conflict.question) == 1
      @settled.retain(answer => answer.question != conflict.question)
      @open.push(conflict.question)
    }
    :replied(_, _) | :repeated(_, _) | :puzzled => {}
  }

  @diary.push(:received(wording, reaction))
  reaction
}

fn Mind.react_to_unfitted(self, wording: Wording) -> Reaction {
  match wording {
    :question(question) if question.asker != @lodger =>
      :replied(question, usual_reply(@lodger, question.form))
    :reply(phrase) if @conflict_with(phrase) is some(conflict) => :contradicted(conflict)
    :puzzled(:meaning(phrase) | :which(_, phrase))
      if @last_answered_with(phrase) is some(question) => :repeated(question, phrase)
    else => :puzzled
  }
}

// The latest question to which this lodger wrote those words.
fn Mind.last_answered_with(self, phrase: Phrase) -> Question? {
  for entry in reverse @diary {
    if entry is :received(_, :replied(question, written)) and written == phrase { return question }
  }

  none
}

// A reply conflicts with the latest belief that it could stand in for, unless it only repeats one.
// The words on a notice aren't information, so they count for neither.
fn Mind.conflict_with(self, second: Phrase) -> Conflict? {
  beliefs = @settled.filter(answer => answer.question.form != :notice)
  if beliefs.any(answer => answer.wording == :reply(second)) { return none }
  rival = try beliefs.last_where(answer => wording.suits(second, answer.question.form))
  :reply(first) = rival.wording else panic("only a reply can settle a question of this form")
  Conflict { question: rival.question, first, second }
}

// What's on a lodger's notice never decides whether a reply conflicts, or with what.
pub proof fn notices_decide_no_conflict(one: Mind, other: Mind, reply: Phrase) {
  require one.open == other.open and beliefs_among(one.settled) == beliefs_among(other.settled)

  claim conflict_on(one, reply) == conflict_on(other, reply)
}

spec fn beliefs_among(answers: [Answer]) -> [Answer] { answers.filter(answer => is_belief(answer)) }

spec fn conflict_on(mind: Mind, reply: Phrase) -> Conflict? {
  var reader = mind
  if reader.receive(:reply(reply)) is :contradicted(conflict) { conflict } else { none }
}

pub fn Mind.knows_of_mix_up(self) -> Bool {
  // A lodger knows just when they've met a conflict, and so for good, since a diary only grows. The
  // mind's own claims say that a conflict takes two different replies to one question.
  claim result == any entry in @diary { entry is :received(_, :contradicted(_)) }

  @diary.any(entry => entry is :received(_, :contradicted(_)))
}

// The answer that stands to the lodger's question, whether it's a belief or a notice.
pub fn Mind.answer_to(self, question: Question) -> Wording? {
  claim every wording: Wording {
    (result == wording) == @settled.has(Answer { question, wording })
  }

  @settled.first_where(answer => answer.question == question)?.wording
}

// The same, if it's a reply, as every belief is.
pub fn Mind.reply_to(self, question: Question) -> Phrase? {
  if @answer_to(question) is some(:reply(phrase)) { phrase } else { none }
}

pub fn Mind.has_asked(self, question: Question) -> Bool {
  claim result == records_asking(@diary, question)

  @diary.any(entry => entry is :asked(asked, _) and asked == question)
}

// The note that a lodger sends back after reacting this way to `wording`.
pub fn Reaction.written_back(self, wording: Wording) -> Wording? {
  claim (result is none) == (self is :fitted(_))
  claim if self is :puzzled | :contradicted(_) { result is some(:puzzled(_)) }
  claim if self is :replied(_, phrase) | :repeated(_, phrase) { result == Wording.reply(phrase) }

  // A puzzled note quotes the reply that its writer was sent, after any that it conflicts with.
  claim every phrase: Phrase {
    (result == Wording.puzzled(:meaning(phrase)))
      == (self == :puzzled and wording == :reply(phrase))
  }

  claim if self is :contradicted(conflict) {
    result == Wording.puzzled(:which(conflict.first, conflict.second))
  }

  match self {
    :fitted(_) => none
    :replied(_, phrase) | :repeated(_, phrase) => :reply(phrase)
    :contradicted(conflict) => :puzzled(:which(conflict.first, conflict.second))
    :puzzled => :puzzled(if wording is :reply(phrase) { :meaning(phrase) } else { :pardon })
  }
}

// The question that the note written back is meant to answer.
pub fn Reaction.answered(self) -> Question? {
  if self is :replied(question, _) | :repeated(question, _) { question } else { none }
}
