// The house: where every note is, and what each lodger has made of them.
import ./cast { Day, Lodger }
import ./mind { Mind, Reaction }
import ./wording { Question, Wording }

pub type Place = lift | floor(Lodger)

// The player sees which floor's dessert a note came with. The lodgers don't.
pub data Note {
  wording: Wording,
  writer: Lodger,
  written_for: Question? = none,  // The question that its writer was answering.
  place: Place = :lift,
}

// A question, and the note that its asker has taken for the answer.
pub data Agreement { question: Question, note: Note }

pub fn Agreement.is_at_cross_purposes(self) -> Bool { @note.written_for != @question }

// A note's position in `House.notes`.
pub type NoteId = Int

pub type House {
  pub readonly day: Day,
  pub readonly notes: List<Note>,  // Every note so far, in the order that they were written.
  pub readonly agreements: List<Agreement> = [],  // Those that stand, oldest first.
  minds: [Mind; 5],  // From the bottom floor up.
}
  // No note is ever lost or reworded, and one that has been delivered stays where it is.
  claim every method { keeps_notes((old self).notes, @notes) }

  // Whatever a lodger remembers receiving is a note that lies on their own floor.
  claim every lodger: Lodger {
    every entry in @minds[Int(lodger)].diary {
      if entry is :received(wording, _) {
        any note in @notes { note.wording == wording and note.place == :floor(lodger) }
      }
    }
  }

spec fn keeps_notes(before: [Note], after: [Note]) -> Bool {
  before.size <= after.size and every id, note in before {
    after[id].wording == note.wording
      and after[id].writer == note.writer
      and (note.place == :lift or after[id].place == note.place)
  }
}

pub type Refusal = no_such_note | already_delivered(Lodger) | week_is_over

pub fn House.new() -> House {
  minds = [Mind(:pruett), Mind(:blount), Mind(:finch), Mind(:aubin), Mind(:tibb)]
  var house = House { day: :monday, notes: [], minds }
  house.serve_dessert()
  house
}

pub fn House.mind(self, lodger: Lodger) -> read Mind { @minds[Int(lodger)] }

pub fn House.is_over(self) -> Bool { @day == :thursday }

// Stops the note at the lodger's floor. Any note that they write back is added to the lift.
pub fn House.deliver(edit self, id: NoteId, reader: Lodger) -> Reaction {
  // Any note in the lift can be delivered until Thursday, and a refusal changes nothing.
  claim succeeds
    == (old @day != :thursday and 0 <= id < (old @notes).size and (old @notes)[id].place == :lift)
  claim if fails { identical(self, old self) }

  // The note goes where it was sent, and no other note moves.
  claim if succeeds { @notes[id].place == :floor(reader) }
  claim every other, note in old @notes { other == id or @notes[other] == note }

  // The reader reads that very note, and no other lodger is any the wiser.
  claim if succeeds {
    @minds[Int(reader)].diary
      == (old @minds)[Int(reader)].diary + [:received(@notes[id].wording, result)]
  }

  claim every floor, before in old @minds {
    floor == Int(reader) or identical(@minds[floor], before)
  }

  // Unless the note was taken as an answer, its reader puts one note in the lift.
  claim if succeeds and result is :fitted(_) { @notes.size == (old @notes).size }
  claim if succeeds and result is not :fitted(_) {
    @notes.size == (old @notes).size + 1
      and @notes[@notes.size - 1].wording == result.written_back(@notes[id].wording)
      and @notes[@notes.size - 1].writer == reader
      and @notes[@notes.size - 1].place == :lift
  }

  if @is_over() { fail Refusal.week_is_over }
  note = copy (@notes.get(id) else fail Refusal.no_such_note)
  if note.place is :floor(holder) { fail Refusal.already_delivered(holder) }

  @notes[id].place = :floor(reader)
  reaction = @minds[Int(reader)].receive(note.wording)
  if reaction.written_back(note.wording) is some(wording) {
    @notes.push(Note { wording, writer: reader, written_for: reaction.answered() })
  }

  match reaction {
    :fitted(question) => @agreements.push(Agreement { question, note: @notes[id] })
    :contradicted(conflict) => @agreements.retain(each => each.question != conflict.question)
    :replied(_, _) | :repeated(_, _) | :puzzled => {}
  }

  reaction
}

// Moves on to the next day. Notes that are still in the lift stay there.
pub fn House.next_day(edit self) {
  claim every id, note in old @notes { @notes[id] == note }

  @day = Day.all.get(Int(@day) + 1) else fail Refusal.week_is_over
  @serve_dessert()
}

fn House.serve_dessert(edit self) {
  for question in Question.all {
    if question.day != @day { continue }
    @minds[Int(question.asker)].ask(question)
    @notes.push(Note { wording: :question(question), writer: question.asker })
  }
}

pub fn House.in_lift(self) -> List<NoteId> {
  // No note is stranded out of the player's sight, or shown in the lift after it has left.
  claim every id, note in @notes { result.has(id) == (note.place == :lift) }

  var ids = List<NoteId>()
  for id, note in @notes {
    if note.place == :lift { ids.push(id) }
  }

  ids
}
