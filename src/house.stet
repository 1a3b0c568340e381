// The house: where every note is, and what each lodger has made of them.
import ./cast { Day, Lodger }
import ./mind { Answer, Entry, Mind, Reaction, records_asking }
import ./postscripts { is_called_for }
import ./wording { Phrase, Question, Wording }

pub type Place = lift | floor(Lodger)

// The player sees which floor's dessert a note came with. The lodgers don't.
pub data Note {
  wording: Wording,
  writer: Lodger,
  written_for: Question? = none,  // The question that its writer was answering.
  place: Place = :lift,
}

// A question, and the note that its asker has taken for the answer.
pub data Agreement { question: Question, note: Note }

pub fn Agreement.is_at_cross_purposes(self) -> Bool { @note.written_for != @question }

// A note's position in `House.notes`.
pub type NoteId = Int

pub type House {
  pub readonly day: Day,
  pub readonly notes: List<Note>,  // Every note so far, in the order that they were written.
  pub readonly agreements: List<Agreement> = [],  // Those that stand, oldest first.
  minds: [Mind; 5],  // From the bottom floor up.
  has_rung: Bool = false,  // Whether tonight's ring is used.

  // What the week's rings have brought. Only the claims read this, to say that a question is sent
  // again only when it's rung for. It isn't `ProofOnly`, since tests compare whole houses.
  rung_for: List<Question> = [],
}
  // No note is ever lost, reworded or put down to another writer or question, and one that has been
  // delivered stays where it is.
  claim every method { keeps_notes((old self).notes, @notes) }

  // Each lodger lives on their own floor, and has asked just their usual questions for the days so
  // far.
  claim every lodger: Lodger { @minds[Int(lodger)].lodger == lodger }
  claim every question: Question {
    if question.day is some(day) { is_asked(@minds, question) == (Int(day) <= Int(@day)) }
  }

  // No question is sent that its asker doesn't remember. One that they do is sent once, and once
  // more for each ring that brought it.
  claim every question: Question {
    times_sent(@notes, question)
      == if is_asked(@minds, question) { 1 + @rung_for.count_of(question) } else { 0 }
  }

  // No postscript is sent twice in a week, bell or no bell.
  claim every question: Question {
    if question.is_postscript() { times_sent(@notes, question) <= 1 }
  }

  // The lift never holds the same question twice.
  claim every question: Question { copies_in_lift(@notes, question) <= 1 }

  // The bell only brings a question that has been asked.
  claim every question: Question {
    if not is_asked(@minds, question) { @rung_for.count_of(question) == 0 }
  }

  // It has brought one at most for each evening that's over, and one more if tonight's ring is
  // used.
  claim @rung_for.size <= Int(@day) + if @has_rung { 1 } else { 0 }

  // The agreements are just the lodgers' answers, notices and all, in the order that they came.
  claim every lodger: Lodger {
    agreed_by(@agreements, lodger) == @minds[Int(lodger)].settled
  }

  // An agreement rests on a real note, which lies on the floor of the lodger who asked.
  claim every agreement in @agreements {
    @notes.has(agreement.note) and agreement.note.place == :floor(agreement.question.asker)
  }

  // Whatever a lodger remembers receiving is a note that lies on their own floor.
  claim every lodger: Lodger {
    every entry in @minds[Int(lodger)].diary {
      if entry is :received(wording, _) {
        any note in @notes { note.wording == wording and note.place == :floor(lodger) }
      }
    }
  }

  // No note is ignored: they remember every one that lies there, in as many copies as there are.
  claim every lodger: Lodger, wording: Wording {
    copies_held(@notes, lodger, wording) == times_read(@minds[Int(lodger)], wording)
  }

  // Whatever they remember asking, or writing back, is a note in their own hand.
  claim every question: Question {
    if is_asked(@minds, question) { has_written(@notes, question.asker, :question(question)) }
  }

  claim every lodger: Lodger {
    every entry in @minds[Int(lodger)].diary {
      if entry is :received(told, reaction) and reaction.written_back(told) is some(wording) {
        has_written(@notes, lodger, wording)
      }
    }
  }

  // Wherever it lies, a reply is for a question that its writer answered in those words, and no
  // other note is for any question.
  claim every note in @notes {
    if note.wording is :reply(phrase) {
      note.written_for is some(question)
        and has_answered(@minds[Int(note.writer)], question, phrase)
    } else {
      note.written_for is none
    }
  }

spec fn is_asked(minds: [Mind; 5], question: Question) -> Bool {
  records_asking(minds[Int(question.asker)].diary, question)
}

spec fn times_sent(notes: [Note], question: Question) -> Int {
  notes.count(note => note.wording == :question(question))
}

spec fn copies_in_lift(notes: [Note], question: Question) -> Int {
  notes.count(note => note.wording == :question(question) and note.place == :lift)
}

spec fn copies_held(notes: [Note], lodger: Lodger, wording: Wording) -> Int {
  notes.count(note => note.wording == wording and note.place == :floor(lodger))
}

spec fn times_read(mind: Mind, wording: Wording) -> Int {
  mind.diary.count(entry => entry is :received(told, _) and told == wording)
}

spec fn has_answered(mind: Mind, question: Question, phrase: Phrase) -> Bool {
  any entry in mind.diary {
    entry is :received(_, reaction) and reaction == :replied(question, phrase)
  }
}

spec fn has_written(notes: [Note], lodger: Lodger, wording: Wording) -> Bool {
  any note in notes { note.wording == wording and note.writer == lodger }
}

pub spec fn keeps_notes(before: [Note], after: [Note]) -> Bool {
  before.size <= after.size and every id, note in before {
    after[id] == Note { ..note, place: after[id].place }
      and (note.place == :lift or after[id].place == note.place)
  }
}

spec fn agreed_by(agreements: [Agreement], lodger: Lodger) -> [Answer] {
  agreements
    .filter(agreement => agreement.question.asker == lodger)
    .map(agreement => Answer { question: agreement.question, wording: agreement.note.wording })
}

pub type Refusal =
  | no_such_note
  | already_delivered(Lodger)
  | week_is_over
  | already_rung
  | only_postscripts(Lodger)
  | nothing_to_send(Lodger)

pub fn House.new() -> House {
  claim result.day == :monday and not result.has_rung
  claim result.notes == notes_asking(Question.all.filter(question => question.day == :monday))

  var minds = [Mind(:pruett), Mind(:blount), Mind(:finch), Mind(:aubin), Mind(:tibb)]
  var notes = List<Note>()
  serve_dessert(:monday, tonights_questions(:monday, minds), edit minds, edit notes)
  House { day: :monday, notes, minds }
}

pub fn House.mind(self, lodger: Lodger) -> read Mind {
  claim result.lodger == lodger

  @minds[Int(lodger)]
}

pub fn House.is_over(self) -> Bool { @day == :thursday }

// Stops the note at the lodger's floor. Any note that they write back is added to the lift.
pub fn House.deliver(edit self, id: NoteId, reader: Lodger) -> Reaction {
  // Any note in the lift can be delivered until Thursday, and a refusal changes nothing.
  claim succeeds
    == (old @day != :thursday and 0 <= id < (old @notes).size and (old @notes)[id].place == :lift)
  claim if fails { identical(self, old self) }

  // The note goes where it was sent, and no other note moves.
  claim if succeeds { @notes[id].place == :floor(reader) }
  claim every other, note in old @notes { other == id or @notes[other] == note }

  // The reader reads that very note, and no other lodger is any the wiser.
  claim if succeeds {
    @minds[Int(reader)].diary
      == (old @minds)[Int(reader)].diary + [:received(@notes[id].wording, result)]
  }

  claim if succeeds {
    identical(@minds[Int(reader)], after_reading((old @minds)[Int(reader)], @notes[id].wording))
  }

  claim every floor, before in old @minds {
    floor == Int(reader) or identical(@minds[floor], before)
  }

  // It settles the latest of their open questions that it could answer, if there is one.
  claim if succeeds {
    open = (old @minds)[Int(reader)].open
    match open.last_where(question => @notes[id].wording.could_answer(question)) {
      some(latest) => result == :fitted(latest)
      none => result is not :fitted(_)
    }
  }

  // Unless the note was taken as an answer, its reader puts one note in the lift.
  claim if succeeds and result is :fitted(_) { @notes.size == (old @notes).size }
  claim if succeeds and result is not :fitted(_) {
    @notes.size == (old @notes).size + 1
      and @notes[@notes.size - 1].wording == result.written_back(@notes[id].wording)
      and @notes[@notes.size - 1].writer == reader
      and @notes[@notes.size - 1].place == :lift
  }

  // That note remembers the question that it answers, which is how cross purposes are told.
  claim if succeeds and result is :replied(question, _) | :repeated(question, _) {
    @notes[@notes.size - 1].written_for == question
  }

  claim if succeeds and result is :contradicted(_) | :puzzled {
    @notes[@notes.size - 1].written_for is none
  }

  // An answer makes an agreement on that very note, and a conflict cancels just that question's.
  claim if succeeds {
    @agreements == match result {
      :fitted(question) => old @agreements + [Agreement { question, note: @notes[id] }]
      :contradicted(conflict) =>
        (old @agreements).filter(each => each.question != conflict.question)
      :replied(_, _) | :repeated(_, _) | :puzzled => old @agreements
    }
  }

  claim @day == old @day and @has_rung == old @has_rung and @rung_for == old @rung_for
  claim never panics

  if @is_over() { fail Refusal.week_is_over }
  note = copy (@notes.get(id) else fail Refusal.no_such_note)
  if note.place is :floor(holder) { fail Refusal.already_delivered(holder) }

  @notes[id].place = :floor(reader)
  reaction = @minds[Int(reader)].receive(note.wording)
  if reaction.written_back(note.wording) is some(wording) {
    @notes.push(Note { wording, writer: reader, written_for: reaction.answered() })
  }

  match reaction {
    :fitted(question) => {
      @agreements.push(Agreement { question, note: @notes[id] })
      prove question.asker == reader
      prove every lodger: Lodger {
        agreed_by(@agreements, lodger) == @minds[Int(lodger)].settled
      } by {
        agreeing(old @agreements, Agreement { question, note: @notes[id] }, lodger)
      }
    }
    :contradicted(conflict) => {
      @agreements.retain(each => each.question != conflict.question)
      prove every lodger: Lodger {
        agreed_by(@agreements, lodger) == @minds[Int(lodger)].settled
      } by {
        canceling(old @agreements, conflict.question, lodger)
      }
    }
    :replied(_, _) | :repeated(_, _) | :puzzled => {}
  }

  reaction
}

spec fn after_reading(before: Mind, wording: Wording) -> Mind {
  var after = before
  _ = after.receive(wording)
  after
}

// Has the lodger write out an open question again, on a new note in the lift.
pub fn House.ring(edit self, lodger: Lodger) -> Question {
  // A ring is refused for the first of these reasons that applies, and for no other.
  claim if old @day == :thursday {
    fails Refusal.week_is_over
  } else if old @has_rung {
    fails Refusal.already_rung
  } else if (old @minds)[Int(lodger)].open.any(open => can_resend(old @notes, open)) {
    succeeds
  } else if (old @minds)[Int(lodger)].open.any(open => is_stopped_postscript(old @notes, open)) {
    fails Refusal.only_postscripts(_)
  } else {
    fails Refusal.nothing_to_send(_)
  }

  // The player is only told that there's nothing to send if every open question is in the lift.
  claim if fails Refusal.nothing_to_send(_) {
    every open in @minds[Int(lodger)].open { copies_in_lift(@notes, open) > 0 }
  }

  // A refusal changes nothing, so it doesn't use up the ring. Anything else does.
  claim if fails { identical(self, old self) }
  claim if succeeds { @has_rung }

  // It adds one note to the lift, just like the first, and leaves every other where it was.
  claim if succeeds { @notes == old @notes + notes_asking([result]) }

  // That's the latest of the lodger's own open questions that can be sent again.
  claim if succeeds {
    result.asker == lodger
      and (old @minds)[Int(lodger)].open.last_where(open => can_resend(old @notes, open)) == result
  }

  // Nobody's questions, answers or diary change.
  claim identical(@minds, old @minds) and @agreements == old @agreements and @day == old @day
  claim never panics

  if @is_over() { fail Refusal.week_is_over }
  if @has_rung { fail Refusal.already_rung }
  if @minds[Int(lodger)].open.all(open => @is_in_lift(open)) {
    fail Refusal.nothing_to_send(lodger)
  }

  // Postscripts are passed over, since the same one is never sent twice in a week.
  question = @minds[Int(lodger)].open.last_where(open => {
    not open.is_postscript() and not @is_in_lift(open)
  }) else fail Refusal.only_postscripts(lodger)

  @notes.push(Note { wording: :question(question), writer: lodger })
  @has_rung = true
  @rung_for.push(question)

  // An open question is one that the lodger has asked.
  prove question.asker == lodger and is_asked(@minds, question)

  question
}

spec fn can_resend(notes: [Note], question: Question) -> Bool {
  question.day is not none and copies_in_lift(notes, question) == 0
}

spec fn is_stopped_postscript(notes: [Note], question: Question) -> Bool {
  question.day is none and copies_in_lift(notes, question) == 0
}

fn House.is_in_lift(self, question: Question) -> Bool {
  @notes.any(note => note.place == :lift and note.wording == :question(question))
}

// Moves on to the next day. Notes that are still in the lift stay there.
pub fn House.next_day(edit self) {
  // The days go by one at a time until Thursday, and a refusal changes nothing.
  claim succeeds == (old @day != :thursday)
  claim if fails { identical(self, old self) }
  claim if succeeds { Int(@day) == Int(old @day) + 1 }
  claim never panics

  // Each evening starts with its ring unused.
  claim if succeeds { not @has_rung }

  // All that happens overnight is that the new day's questions and postscripts are asked.
  claim every id, note in old @notes { @notes[id] == note }
  claim if succeeds {
    @notes == old @notes + notes_asking(questions_due(@day, old @minds))
  }

  claim if succeeds {
    have_only_asked(old @minds, @minds, questions_due(@day, old @minds), @day)
  }

  claim @agreements == old @agreements

  // Tonight's questions have never been sent, so none of them is in the lift already.
  prove every question: Question {
    copies_in_lift(@notes, question) <= times_sent(@notes, question)
  }

  @day = Day.all.get(Int(@day) + 1) else fail Refusal.week_is_over
  @has_rung = false
  serve_dessert(@day, tonights_questions(@day, @minds), edit @minds, edit @notes)
}

// The evening's five usual questions, and then its postscripts.
fn tonights_questions(day: Day, minds: [Mind; 5]) -> List<Question> {
  claim result == questions_due(day, minds)
  claim every question: Question {
    result.count_of(question) == if is_due(question, day, minds) { 1 } else { 0 }
  }

  Question.all.filter(question => asks_tonight(minds[Int(question.asker)], question, day))
}

fn asks_tonight(asker: Mind, question: Question, day: Day) -> Bool {
  question.day == day or (day is :tuesday | :wednesday and postscripts.unsent(asker) == question)
}

// Whether the question is one of the day's five, or a new postscript that its asker's own beliefs
// call for as Tuesday or Wednesday begins.
spec fn is_due(question: Question, day: Day, minds: [Mind; 5]) -> Bool {
  question.day == day
    or (day is :tuesday | :wednesday
      and is_called_for(question, minds[Int(question.asker)].settled)
      and not is_asked(minds, question))
}

spec fn questions_due(day: Day, minds: [Mind; 5]) -> [Question] {
  Question.all.filter(question => is_due(question, day, minds))
}

// This takes the fields, and not the house, whose claims don't hold until the questions are asked.
fn serve_dessert(day: Day, questions: [Question], edit minds: [Mind; 5], edit notes: List<Note>) {
  proved require every lodger: Lodger { minds[Int(lodger)].lodger == lodger }
  proved require every question: Question {
    questions.count_of(question) <= if is_asked(minds, question) { 0 } else { 1 }
  }

  claim notes == old notes + notes_asking(questions)
  claim have_only_asked(old minds, minds, questions, day)

  // These follow from the two above, in the terms of the house's claims.
  claim every question: Question {
    is_asked(minds, question) == (is_asked(old minds, question) or questions.has(question))
  }

  claim every question: Question {
    times_sent(notes, question) == times_sent(old notes, question) + questions.count_of(question)
  }

  claim every question: Question {
    copies_in_lift(notes, question)
      == copies_in_lift(old notes, question) + questions.count_of(question)
  }

  claim every question in questions { has_written(notes, question.asker, :question(question)) }
  claim every lodger: Lodger, wording: Wording {
    copies_held(notes, lodger, wording) == copies_held(old notes, lodger, wording)
      and times_read(minds[Int(lodger)], wording) == times_read((old minds)[Int(lodger)], wording)
  }

  for at, question in questions {
    invariant notes == old notes + notes_asking(questions[..at])

    // The minds keep step with the lift.
    invariant have_only_asked(old minds, minds, questions[..at], day)
    invariant every asked: Question {
      is_asked(minds, asked) == (is_asked(old minds, asked) or questions[..at].has(asked))
    }

    // This question is new, since it's listed only once and hadn't been asked before tonight.
    prove questions[..at + 1].count_of(question) <= questions.count_of(question)
    prove not questions[..at].has(question)
    prove not is_asked(old minds, question)
    minds[Int(question.asker)].ask(question, day)
    notes.push(Note { wording: :question(question), writer: question.asker })
  }
}

// A note in the lift for each of these questions.
spec fn notes_asking(questions: [Question]) -> [Note] {
  questions.map(question => Note { wording: :question(question), writer: question.asker })
}

// Whether each lodger has asked their own of these questions on the day, and done nothing else.
spec fn have_only_asked(
  before: [Mind; 5],
  after: [Mind; 5],
  questions: [Question],
  day: Day,
) -> Bool {
  every lodger: Lodger {
    asked = questions.filter(question => question.asker == lodger)
    was = before[Int(lodger)]
    now = after[Int(lodger)]
    now.lodger == was.lodger
      and now.open == was.open + asked
      and now.settled == was.settled
      and now.diary == was.diary + asked.map(question => Entry.asked(question, day))
  }
}

pub fn House.in_lift(self) -> List<NoteId> {
  // No note is stranded out of the player's sight, or shown in the lift after it has left.
  claim every id, note in @notes { result.has(id) == (note.place == :lift) }

  // Each is a real note, and is listed once, oldest first.
  claim every id in result { 0 <= id < @notes.size }
  claim every at in 1..result.size { result[at - 1] < result[at] }

  var ids = List<NoteId>()
  for id, note in @notes {
    if note.place == :lift { ids.push(id) }
  }

  ids
}

// Nobody knows of a mix-up unless two different replies to a question of theirs lie on their floor.
pub proof fn suspicion_needs_two_replies(house: House, lodger: Lodger) {
  require house.mind(lodger).knows_of_mix_up()

  claim any question: Question {
    question.asker == lodger and has_rival_replies(house.notes, question)
  }

  if house.mind(lodger).diary.first_where(entry => entry is :received(_, :contradicted(_)))
      is some(:received(_, :contradicted(conflict))) {
    prove any note in house.notes {
      note.wording == :reply(conflict.first) and note.place == :floor(lodger)
    }

    prove any note in house.notes {
      note.wording == :reply(conflict.second) and note.place == :floor(lodger)
    }

    prove has_rival_replies(house.notes, conflict.question)
  }
}

spec fn has_rival_replies(notes: [Note], question: Question) -> Bool {
  question.form != :notice and any first in notes {
    is_reply_for(first, question) and any second in notes {
      is_reply_for(second, question) and second.wording != first.wording
    }
  }
}

spec fn is_reply_for(note: Note, question: Question) -> Bool {
  note.place == :floor(question.asker)
    and note.wording is :reply(phrase)
    and wording.suits(phrase, question.form)
}

// What a lodger acts on is what the house has down as agreed.
pub proof fn answer_is_agreement(house: House, question: Question, wording: Wording) {
  claim (house.mind(question.asker).answer_to(question) == wording)
    == house.agreements.any(each => each.question == question and each.note.wording == wording)

  agreed_by_has(house.agreements, question, wording)
}

proof fn agreed_by_has(agreements: [Agreement], question: Question, wording: Wording) {
  claim agreed_by(agreements, question.asker).has(Answer { question, wording })
    == agreements.any(each => each.question == question and each.note.wording == wording)
}

// A new agreement gives that answer to its asker, and nothing to anyone else.
proof fn agreeing(agreements: [Agreement], added: Agreement, lodger: Lodger) {
  claim agreed_by(agreements + [added], lodger)
    == if lodger == added.question.asker {
      agreed_by(agreements, lodger)
        + [Answer { question: added.question, wording: added.note.wording }]
    } else {
      agreed_by(agreements, lodger)
    }
}

// Canceling a question's agreement takes that answer from its asker, and nothing from anyone else.
proof fn canceling(agreements: [Agreement], question: Question, lodger: Lodger) {
  claim agreed_by(agreements.filter(each => each.question != question), lodger)
    == if lodger == question.asker {
      agreed_by(agreements, lodger).filter(answer => answer.question != question)
    } else {
      agreed_by(agreements, lodger)
    }

  if not agreements.is_empty() {
    canceling(agreements[..agreements.size - 1], question, lodger)
  }
}
