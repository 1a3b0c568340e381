// Stopping a note at a floor.
part of house

// Stops the note at the lodger's floor. Any note that they write back is added to the lift.
pub fn House.deliver(edit self, id: NoteId, reader: Lodger) -> Reaction {
  // Any note in the lift can be delivered until Thursday, and a refusal changes nothing.
  claim succeeds
    == (old @day != :thursday and 0 <= id < (old @notes).size and (old @notes)[id].place == :lift)
  claim if fails { identical(self, old self) }

  // The note goes where it was sent, and no other note moves.
  claim if succeeds { @notes[id].place == :floor(reader) }
  claim every other, note in old @notes { other == id or @notes[other] == note }

  // The reader reads that very note, and no other lodger is any the wiser.
  claim if succeeds {
    @minds[Int(reader)].diary
      == (old @minds)[Int(reader)].diary + [:received(@notes[id].wording, result)]
  }

  claim if succeeds {
    identical(@minds[Int(reader)], after_reading((old @minds)[Int(reader)], @notes[id].wording))
  }

  claim every floor, before in old @minds {
    floor == Int(reader) or identical(@minds[floor], before)
  }

  // It settles the latest of their open questions that it could answer, if there is one.
  claim if succeeds {
    open = (old @minds)[Int(reader)].open
    match open.last_where(question => @notes[id].wording.could_answer(question)) {
      some(latest) => result == :fitted(latest)
      none => result is not :fitted(_)
    }
  }

  // Unless the note was taken as an answer, its reader puts one note in the lift.
  claim if succeeds and result is :fitted(_) { @notes.size == (old @notes).size }
  claim if succeeds and result is not :fitted(_) {
    @notes.size == (old @notes).size + 1
      and @notes[@notes.size - 1].wording == result.written_back(@notes[id].wording)
      and @notes[@notes.size - 1].writer == reader
      and @notes[@notes.size - 1].place == :lift
  }

  // That note remembers the question that it answers, which is how cross purposes are told.
  claim if succeeds and result is :replied(question, _) | :repeated(question, _) {
    @notes[@notes.size - 1].written_for == question
  }

  claim if succeeds and result is :contradicted(_) | :puzzled {
    @notes[@notes.size - 1].written_for is none
  }

  // An answer makes an agreement on that very note, and a conflict cancels just that question's.
  claim if succeeds {
    @agreements == match result {
      :fitted(question) => old @agreements + [Agreement { question, note: @notes[id] }]
      :contradicted(conflict) =>
        (old @agreements).filter(each => each.question != conflict.question)
      :replied(_, _) | :repeated(_, _) | :puzzled => old @agreements
    }
  }

  claim @day == old @day and @has_rung == old @has_rung and @rung_for == old @rung_for
  claim never panics

  if @is_over() { fail Refusal.week_is_over }
  note = copy (@notes.get(id) else fail Refusal.no_such_note)
  if note.place is :floor(holder) { fail Refusal.already_delivered(holder) }

  @notes[id].place = :floor(reader)
  reaction = @minds[Int(reader)].receive(note.wording)
  if reaction.written_back(note.wording) is some(wording) {
    @notes.push(Note { wording, writer: reader, written_for: reaction.answered() })
  }

  match reaction {
    :fitted(question) => @agreements.push(Agreement { question, note: @notes[id] })
    :contradicted(conflict) => @agreements.retain(each => each.question != conflict.question)
    :replied(_, _) | :repeated(_, _) | :puzzled => {}
  }

  reaction
}

spec fn after_reading(before: Mind, wording: Wording) -> Mind {
  var after = before
  _ = after.receive(wording)
  after
}
