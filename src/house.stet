// The house: where every note is, and what each lodger has made of them. Three things can
// happen to it, and each has a part of its own, with its claims and then the terms that they use:
// `deliver` is in delivery, `ring` in bell, and `next_day` in evenings. The rules that hold
// whatever happens are below the type, and what follows from them is in lemmas.
part house/delivery, house/bell, house/evenings, house/lemmas

import ./cast { Day, Lodger }
import ./mind { Answer, Entry, Mind, Reaction, records_asking }
import ./postscripts { Postscript, is_called_for }
import ./wording { Phrase, Question, Wording }

pub type Place = lift | floor(Lodger)

// The player sees which floor's dessert a note came with. The lodgers don't.
pub data Note {
  wording: Wording,
  writer: Lodger,
  written_for: Question? = none,  // The question that its writer was answering.
  place: Place = :lift,
}

// A question, and the note that its asker has taken for the answer.
pub data Agreement { question: Question, note: Note }

pub fn Agreement.is_at_cross_purposes(self) -> Bool { @note.written_for != @question }

// A note's position in `House.notes`.
pub type NoteId = Int

pub type Refusal =
  | no_such_note
  | already_delivered(Lodger)
  | week_is_over
  | already_rung
  | only_postscripts(Lodger)
  | nothing_to_send(Lodger)

pub type House {
  pub readonly day: Day,
  pub readonly notes: List<Note>,  // Every note so far, in the order that they were written.
  pub readonly agreements: List<Agreement> = [],  // Those that stand, oldest first.
  minds: [Mind; 5],  // From the bottom floor up.
  has_rung: Bool = false,  // Whether tonight's ring is used.

  // What the week's rings have brought. Only the claims read this, to say that a question is sent
  // again only when it's rung for. It isn't `ProofOnly`, since tests compare whole houses.
  rung_for: List<Question> = [],
}
  // No note is ever lost, reworded or put down to another writer or question, and one that has been
  // delivered stays where it is.
  claim every method { keeps_notes((old self).notes, @notes) }

  // Each lodger lives on their own floor, and has asked just their usual questions for the days so
  // far.
  claim every lodger: Lodger { @minds[Int(lodger)].lodger == lodger }
  claim every question: Question {
    if question.day is some(day) { is_asked(@minds, question) == (Int(day) <= Int(@day)) }
  }

  // No question is sent that its asker doesn't remember. One that they do is sent once, and once
  // more for each ring that brought it.
  claim every question: Question {
    times_sent(@notes, question)
      == if is_asked(@minds, question) { 1 + @rung_for.count_of(question) } else { 0 }
  }

  // No postscript is sent twice in a week, bell or no bell.
  claim every question: Question {
    if question.is_postscript() { times_sent(@notes, question) <= 1 }
  }

  // The lift never holds the same question twice.
  claim every question: Question { copies_in_lift(@notes, question) <= 1 }

  // The bell only brings a question that has been asked.
  claim every question: Question {
    if not is_asked(@minds, question) { @rung_for.count_of(question) == 0 }
  }

  // It has brought one at most for each evening that's over, and one more if tonight's ring is
  // used.
  claim @rung_for.size <= Int(@day) + if @has_rung { 1 } else { 0 }

  // The agreements are just the lodgers' answers, notices and all, in the order that they came.
  claim every lodger: Lodger {
    agreed_by(@agreements, lodger) == @minds[Int(lodger)].settled
  }

  // An agreement rests on a real note, which lies on the floor of the lodger who asked.
  claim every agreement in @agreements {
    @notes.has(agreement.note) and agreement.note.place == :floor(agreement.question.asker)
  }

  // Whatever a lodger remembers receiving is a note that lies on their own floor.
  claim every lodger: Lodger {
    every entry in @minds[Int(lodger)].diary {
      if entry is :received(wording, _) {
        any note in @notes { note.wording == wording and note.place == :floor(lodger) }
      }
    }
  }

  // No note is ignored: they remember every one that lies there, in as many copies as there are.
  claim every lodger: Lodger, wording: Wording {
    copies_held(@notes, lodger, wording) == times_read(@minds[Int(lodger)], wording)
  }

  // Whatever they remember asking, or writing back, is a note in their own hand.
  claim every question: Question {
    if is_asked(@minds, question) { has_written(@notes, question.asker, :question(question)) }
  }

  claim every lodger: Lodger {
    every entry in @minds[Int(lodger)].diary {
      if entry is :received(told, reaction) and reaction.written_back(told) is some(wording) {
        has_written(@notes, lodger, wording)
      }
    }
  }

  // Wherever it lies, a reply is for a question that its writer answered in those words, and no
  // other note is for any question.
  claim every note in @notes {
    if note.wording is :reply(phrase) {
      note.written_for is some(question)
        and has_answered(@minds[Int(note.writer)], question, phrase)
    } else {
      note.written_for is none
    }
  }

pub fn House.new() -> House {
  claim result.day == :monday and not result.has_rung
  claim result.notes == notes_asking(Question.all.filter(question => question.day == :monday))

  var minds = [Mind(:pruett), Mind(:blount), Mind(:finch), Mind(:aubin), Mind(:tibb)]
  var notes = List<Note>()
  questions = tonights_questions(:monday, [])
  proof sending(notes, questions)
  serve_dessert(:monday, questions, edit minds, edit notes)
  House { day: :monday, notes, minds }
}

pub fn House.mind(self, lodger: Lodger) -> read Mind {
  claim result.lodger == lodger

  @minds[Int(lodger)]
}

pub fn House.is_over(self) -> Bool { @day == :thursday }

pub fn House.in_lift(self) -> List<NoteId> {
  // No note is stranded out of the player's sight, or shown in the lift after it has left.
  claim every id, note in @notes { result.has(id) == (note.place == :lift) }

  // Each is a real note, and is listed once, oldest first.
  claim every id in result { 0 <= id < @notes.size }
  claim every at in 1..result.size { result[at - 1] < result[at] }

  var ids = List<NoteId>()
  for id, note in @notes {
    if note.place == :lift { ids.push(id) }
  }

  ids
}

// ## The terms of the house's claims

spec fn is_asked(minds: [Mind; 5], question: Question) -> Bool {
  records_asking(minds[Int(question.asker)].diary, question)
}

spec fn times_sent(notes: [Note], question: Question) -> Int {
  notes.count(note => note.wording == :question(question))
}

spec fn copies_in_lift(notes: [Note], question: Question) -> Int {
  notes.count(note => note.wording == :question(question) and note.place == :lift)
}

spec fn copies_held(notes: [Note], lodger: Lodger, wording: Wording) -> Int {
  notes.count(note => note.wording == wording and note.place == :floor(lodger))
}

spec fn times_read(mind: Mind, wording: Wording) -> Int {
  mind.diary.count(entry => entry is :received(told, _) and told == wording)
}

spec fn has_answered(mind: Mind, question: Question, phrase: Phrase) -> Bool {
  any entry in mind.diary {
    entry is :received(_, reaction) and reaction == :replied(question, phrase)
  }
}

spec fn has_written(notes: [Note], lodger: Lodger, wording: Wording) -> Bool {
  any note in notes { note.wording == wording and note.writer == lodger }
}

pub spec fn keeps_notes(before: [Note], after: [Note]) -> Bool {
  before.size <= after.size and every id, note in before {
    after[id] == Note { ..note, place: after[id].place }
      and (note.place == :lift or after[id].place == note.place)
  }
}

spec fn agreed_by(agreements: [Agreement], lodger: Lodger) -> [Answer] {
  agreements
    .filter(agreement => agreement.question.asker == lodger)
    .map(agreement => Answer { question: agreement.question, wording: agreement.note.wording })
}

// A note in the lift for each of these questions.
spec fn notes_asking(questions: [Question]) -> [Note] {
  questions.map(question => Note { wording: :question(question), writer: question.asker })
}
