// What follows from the house's claims, and the lemmas that prove them. Nothing here runs.
part of house

// Nobody knows of a mix-up unless two different replies to a question of theirs lie on their floor.
pub proof fn suspicion_needs_two_replies(house: House, lodger: Lodger) {
  require house.mind(lodger).knows_of_mix_up()

  claim any question: Question {
    question.asker == lodger and has_rival_replies(house.notes, question)
  }

  if house.mind(lodger).diary.first_where(entry => entry is :received(_, :contradicted(_)))
      is some(:received(_, :contradicted(conflict))) {
    prove any note in house.notes {
      note.wording == :reply(conflict.first) and note.place == :floor(lodger)
    }

    prove any note in house.notes {
      note.wording == :reply(conflict.second) and note.place == :floor(lodger)
    }

    prove has_rival_replies(house.notes, conflict.question)
  }
}

spec fn has_rival_replies(notes: [Note], question: Question) -> Bool {
  question.form != :notice and any first in notes {
    is_reply_for(first, question) and any second in notes {
      is_reply_for(second, question) and second.wording != first.wording
    }
  }
}

spec fn is_reply_for(note: Note, question: Question) -> Bool {
  note.place == :floor(question.asker)
    and note.wording is :reply(phrase)
    and wording.suits(phrase, question.form)
}

// What a lodger acts on is what the house has down as agreed.
pub proof fn answer_is_agreement(house: House, question: Question, wording: Wording) {
  claim (house.mind(question.asker).answer_to(question) == wording)
    == house.agreements.any(each => each.question == question and each.note.wording == wording)

  agreed_by_has(house.agreements, question, wording)
}

proof fn agreed_by_has(agreements: [Agreement], question: Question, wording: Wording) {
  claim agreed_by(agreements, question.asker).has(Answer { question, wording })
    == agreements.any(each => each.question == question and each.note.wording == wording)
}

// A new agreement gives that answer to its asker, and nothing to anyone else.
proof fn agreeing(agreements: [Agreement], added: Agreement, lodger: Lodger) {
  claim agreed_by(agreements + [added], lodger)
    == if lodger == added.question.asker {
      agreed_by(agreements, lodger)
        + [Answer { question: added.question, wording: added.note.wording }]
    } else {
      agreed_by(agreements, lodger)
    }
}

// Canceling a question's agreement takes that answer from its asker, and nothing from anyone else.
proof fn canceling(agreements: [Agreement], question: Question, lodger: Lodger) {
  claim agreed_by(agreements.filter(each => each.question != question), lodger)
    == if lodger == question.asker {
      agreed_by(agreements, lodger).filter(answer => answer.question != question)
    } else {
      agreed_by(agreements, lodger)
    }

  if not agreements.is_empty() {
    canceling(agreements[..agreements.size - 1], question, lodger)
  }
}
