// Ringing for a question to be sent again.
part of house

// Has the lodger write out an open question again, on a new note in the lift.
pub fn House.ring(edit self, lodger: Lodger) -> Question {
  // A ring is refused for the first of these reasons that applies, and for no other.
  claim if old @day == :thursday {
    fails Refusal.week_is_over
  } else if old @has_rung {
    fails Refusal.already_rung
  } else if (old @minds)[Int(lodger)].open.any(open => can_resend(old @notes, open)) {
    succeeds
  } else if (old @minds)[Int(lodger)].open.any(open => is_stopped_postscript(old @notes, open)) {
    fails Refusal.only_postscripts(_)
  } else {
    fails Refusal.nothing_to_send(_)
  }

  // The player is only told that there's nothing to send if every open question is in the lift.
  claim if fails Refusal.nothing_to_send(_) {
    every open in @minds[Int(lodger)].open { copies_in_lift(@notes, open) > 0 }
  }

  // A refusal changes nothing, so it doesn't use up the ring. Anything else does.
  claim if fails { identical(self, old self) }
  claim if succeeds { @has_rung }

  // It adds one note to the lift, just like the first, and leaves every other where it was.
  claim if succeeds { @notes == old @notes + notes_asking([result]) }

  // That's the latest of the lodger's own open questions that can be sent again.
  claim if succeeds {
    result.asker == lodger
      and (old @minds)[Int(lodger)].open.last_where(open => can_resend(old @notes, open)) == result
  }

  // Nobody's questions, answers or diary change.
  claim identical(@minds, old @minds) and @agreements == old @agreements and @day == old @day
  claim never panics

  if @is_over() { fail Refusal.week_is_over }
  if @has_rung { fail Refusal.already_rung }
  if @minds[Int(lodger)].open.all(open => @is_in_lift(open)) {
    fail Refusal.nothing_to_send(lodger)
  }

  // Postscripts are passed over, since the same one is never sent twice in a week.
  question = @minds[Int(lodger)].open.last_where(open => {
    not open.is_postscript() and not @is_in_lift(open)
  }) else fail Refusal.only_postscripts(lodger)

  @notes.push(Note { wording: :question(question), writer: lodger })
  @has_rung = true
  @rung_for.push(question)
  question
}

spec fn can_resend(notes: [Note], question: Question) -> Bool {
  question.day is not none and copies_in_lift(notes, question) == 0
}

spec fn is_stopped_postscript(notes: [Note], question: Question) -> Bool {
  question.day is none and copies_in_lift(notes, question) == 0
}

fn House.is_in_lift(self, question: Question) -> Bool {
  @notes.any(note => note.place == :lift and note.wording == :question(question))
}
