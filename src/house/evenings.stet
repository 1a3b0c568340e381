// Going on to the next day, and the notes that come down with its dessert.
part of house

// Moves on to the next day, and returns the postscripts that it brings, from the bottom floor up.
// Notes that are still in the lift stay there.
pub fn House.next_day(edit self) -> List<Postscript> {
  // The days go by one at a time until Thursday, and a refusal changes nothing.
  claim succeeds == (old @day != :thursday)
  claim if fails { identical(self, old self) }
  claim if succeeds { Int(@day) == Int(old @day) + 1 }
  claim never panics

  // Each evening starts with its ring unused.
  claim if succeeds { not @has_rung }

  // All that happens overnight is that the new day's questions and postscripts are asked.
  claim every id, note in old @notes { @notes[id] == note }
  claim if succeeds {
    @notes == old @notes + notes_asking(questions_due(@day, old @minds))
  }

  claim if succeeds {
    have_only_asked(old @minds, @minds, questions_due(@day, old @minds), @day)
  }

  claim @agreements == old @agreements

  // The caller is told of just the postscripts that were sent.
  claim if succeeds { are_postscripts_due(result, @day, old @minds) }

  @day = Day.all.get(Int(@day) + 1) else fail Refusal.week_is_over
  @has_rung = false
  sent = tonights_postscripts(@day, @minds)
  questions = tonights_questions(@day, sent)
  proof listing(questions, @day, sent, @minds)
  proof sending(@notes, questions)
  serve_dessert(@day, questions, edit @minds, edit @notes)
  sent
}

fn tonights_postscripts(day: Day, minds: [Mind; 5]) -> List<Postscript> {
  proved require every lodger: Lodger { minds[Int(lodger)].lodger == lodger }

  claim are_postscripts_due(result, day, minds)

  if day is :tuesday | :wednesday { minds.filter_map(mind => postscripts.unsent(mind)) } else { [] }
}

// The evening's five usual questions, and then its postscripts.
fn tonights_questions(day: Day, sent: [Postscript]) -> List<Question> {
  Question.all.filter(
    question => question.day == day or sent.any(each => each.question == question)
  )
}

// This takes the fields, and not the house, whose claims don't hold until the questions are asked.
fn serve_dessert(day: Day, questions: [Question], edit minds: [Mind; 5], edit notes: List<Note>) {
  proved require every lodger: Lodger { minds[Int(lodger)].lodger == lodger }
  proved require every question: Question {
    questions.count_of(question) <= if is_asked(minds, question) { 0 } else { 1 }
  }

  claim notes == old notes + notes_asking(questions)
  claim have_only_asked(old minds, minds, questions, day)

  for at, question in questions {
    invariant have_only_asked(old minds, minds, questions[..at], day)

    proof listed_once(questions, at)
    minds[Int(question.asker)].ask(question, day)
    notes.push(Note { wording: :question(question), writer: question.asker })
  }
}

// ## The terms of these claims

// Whether the question is a new postscript that its asker's own beliefs call for as Tuesday or
// Wednesday begins.
spec fn is_postscript_due(question: Question, day: Day, minds: [Mind; 5]) -> Bool {
  day is :tuesday | :wednesday
    and is_called_for(question, minds[Int(question.asker)].settled)
    and not is_asked(minds, question)
}

spec fn are_postscripts_due(sent: [Postscript], day: Day, minds: [Mind; 5]) -> Bool {
  sent.size <= minds.size and every question: Question {
    sent.any(each => each.question == question) == is_postscript_due(question, day, minds)
  }
}

spec fn questions_due(day: Day, minds: [Mind; 5]) -> [Question] {
  Question.all.filter(question => question.day == day or is_postscript_due(question, day, minds))
}

// Whether each lodger has asked their own of these questions on the day, and done nothing else.
spec fn have_only_asked(
  before: [Mind; 5],
  after: [Mind; 5],
  questions: [Question],
  day: Day,
) -> Bool {
  every lodger: Lodger {
    asked = questions.filter(question => question.asker == lodger)
    was = before[Int(lodger)]
    now = after[Int(lodger)]
    now.lodger == was.lodger
      and now.open == was.open + asked
      and now.settled == was.settled
      and now.diary == was.diary + asked.map(question => Entry.asked(question, day))
  }
}
