// What follows from the house's claims, and the lemmas that prove them. Nothing here runs.
part of house

// Nobody knows of a mix-up unless two different replies to a question of theirs lie on their floor.
pub proof fn suspicion_needs_two_replies(house: House, lodger: Lodger) {
  require house.mind(lodger).knows_of_mix_up()

  claim any question: Question {
    question.asker == lodger and has_rival_replies(house.notes, question)
  }

  if house.mind(lodger).diary.first_where(entry => entry is :received(_, :contradicted(_)))
      is some(:received(_, :contradicted(conflict))) {
    prove any note in house.notes {
      note.wording == :reply(conflict.first) and note.place == :floor(lodger)
    }

    prove any note in house.notes {
      note.wording == :reply(conflict.second) and note.place == :floor(lodger)
    }

    prove has_rival_replies(house.notes, conflict.question)
  }
}

spec fn has_rival_replies(notes: [Note], question: Question) -> Bool {
  question.form != :notice and any first in notes {
    is_reply_for(first, question) and any second in notes {
      is_reply_for(second, question) and second.wording != first.wording
    }
  }
}

spec fn is_reply_for(note: Note, question: Question) -> Bool {
  note.place == :floor(question.asker)
    and note.wording is :reply(phrase)
    and wording.suits(phrase, question.form)
}

// What a lodger acts on is what the house has down as agreed.
pub proof fn answer_is_agreement(house: House, question: Question, wording: Wording) {
  claim (house.mind(question.asker).answer_to(question) == wording)
    == house.agreements.any(each => each.question == question and each.note.wording == wording)

  agreed_by_has(house.agreements, question, wording)
}

// ## Steps in the proofs
// The prover applies a lemma that has an `about` by itself, so the code doesn't have to name it.

proof fn agreed_by_has(agreements: [Agreement], question: Question, wording: Wording) {
  claim agreed_by(agreements, question.asker).has(Answer { question, wording })
    == agreements.any(each => each.question == question and each.note.wording == wording)
}

// A new agreement gives that answer to its asker, and nothing to anyone else.
proof fn agreeing(agreements: [Agreement], added: Agreement, lodger: Lodger) {
  about agreed_by(agreements + [added], lodger)
  claim agreed_by(agreements + [added], lodger)
    == if lodger == added.question.asker {
      agreed_by(agreements, lodger)
        + [Answer { question: added.question, wording: added.note.wording }]
    } else {
      agreed_by(agreements, lodger)
    }
}

// Canceling a question's agreement takes that answer from its asker, and nothing from anyone else.
proof fn canceling(agreements: [Agreement], question: Question, lodger: Lodger) {
  about agreed_by(agreements.filter(each => each.question != question), lodger)
  claim agreed_by(agreements.filter(each => each.question != question), lodger)
    == if lodger == question.asker {
      agreed_by(agreements, lodger).filter(answer => answer.question != question)
    } else {
      agreed_by(agreements, lodger)
    }

  if not agreements.is_empty() {
    canceling(agreements[..agreements.size - 1], question, lodger)
  }
}

// With the postscripts that are due, the evening has just the questions that are due, once each.
proof fn listing(questions: [Question], day: Day, sent: [Postscript], minds: [Mind; 5]) {
  require are_postscripts_due(sent, day, minds)
  require questions == Question.all.filter(
    question => question.day == day or sent.any(each => each.question == question)
  )

  claim questions == questions_due(day, minds)
  claim every question: Question {
    questions.count_of(question)
      == if question.day == day or is_postscript_due(question, day, minds) { 1 } else { 0 }
  }
}

// What an evening's questions do to the minds, in the terms of the house's claims.
proof fn asking(before: [Mind; 5], after: [Mind; 5], questions: [Question], day: Day) {
  about have_only_asked(before, after, questions, day)

  require have_only_asked(before, after, questions, day)

  claim every question: Question {
    is_asked(after, question) == (is_asked(before, question) or questions.has(question))
  }

  claim every lodger: Lodger, wording: Wording {
    times_read(after[Int(lodger)], wording) == times_read(before[Int(lodger)], wording)
  }
}

// What they do to the notes, in the same terms.
proof fn sending(notes: [Note], questions: [Question]) {
  claim every question: Question {
    times_sent(notes + notes_asking(questions), question)
      == times_sent(notes, question) + questions.count_of(question)
  }

  claim every question: Question {
    copies_in_lift(notes + notes_asking(questions), question)
      == copies_in_lift(notes, question) + questions.count_of(question)
  }

  claim every question in questions {
    has_written(notes + notes_asking(questions), question.asker, :question(question))
  }

  claim every lodger: Lodger, wording: Wording {
    copies_held(notes + notes_asking(questions), lodger, wording)
      == copies_held(notes, lodger, wording)
  }
}

// A question that has never been sent isn't in the lift.
proof fn lift_holds_only_sent(notes: [Note], question: Question) {
  about copies_in_lift(notes, question), times_sent(notes, question)
  claim copies_in_lift(notes, question) <= times_sent(notes, question)
}

// A question that's listed only once doesn't come earlier in the list.
proof fn listed_once(questions: [Question], at: Int) {
  require 0 <= at < questions.size and questions.count_of(questions[at]) <= 1

  claim not questions[..at].has(questions[at])
}
