// Checks the house against a plain model of the spec, which works on the words of the notes.
import ./agreed { is_yes }
import ./cast { Day, Lodger }
import ./house { House, Note, Refusal }
import ./mind { Mind }
import ./playing { Style, weeks }
import ./wording { Phrase, Question }

fn is_notice(question: Str) -> Bool { question.starts_with("What") }

fn is_grammatical(question: Str, note: Str) -> Bool {
  if is_notice(question) { return true }
  if note.ends_with("?") { return false }

  // A clause such as "as soon as..." says when, and says whether too. A bare time only says when.
  clauses: List<Str> = ["Not while", "When", "As soon"]
  openings: List<Str> = match question.cut(' ').0 {
    "When" => clauses + ["Eleven", "At midnight", "Thursday"]
    "Where" => ["In the", "On the", "At the", "Under", "Over"]
    "How" => ["Just the", "None", "Two", "As many", "Eleven"]
    else => clauses + ["Yes", "Certainly", "Only if", "Over"]
  }

  openings.any(opening => note.starts_with(opening))
}

test "every reply settles the questions that it answers grammatically, and no others" {
  question = each(Question.all)
  phrase = each(Phrase.all)
  var asker = Mind.new(question.asker)
  asker.ask(question, :monday)
  expect asker.receive(:reply(phrase))
    == if is_grammatical(question.words, phrase.words) { :fitted(question) } else { :puzzled }
}

type Model {
  open: List<Text> = [],
  answers: List<(Text, Text)> = [],
  knows_of_mix_up: Bool = false,
  asked: List<Text> = [],
  postscripts: List<Text> = [],
}

// Returns whether the note was taken as an answer.
fn Model.receive(edit self, note: Str) -> Bool {
  for at in reverse 0..@open.size {
    if is_grammatical(@open[at], note) {
      @answers.push((@open.remove(at), note))
      return true
    }
  }

  if @answers.any(((question, answer)) => answer == note and not is_notice(question)) {
    return false
  }

  for at in reverse 0..@answers.size {
    question = copy @answers[at].0
    if not is_notice(question) and is_grammatical(question, note) {
      _ = @answers.remove(at)
      @open.push(question)
      @knows_of_mix_up = true
      break
    }
  }

  false
}

fn Model.answer_to(self, question: Str) -> Text? {
  @answers.first_where(((asked, _)) => asked == question)?.1
}

fn Model.postscript(self, lodger: Lodger) -> Text? {
  answer = try @answer_to(try @asked.first())
  match lodger {
    :pruett if answer == "Not while Mother is alive." => "How many doctors are attending her?"
    :pruett => "Where will you leave the money?"
    :blount if is_yes(answer) or is_yes(@answer_to("Would you reconsider my suit?") else "") =>
      "How many children would you like?"
    :blount => "Would you reconsider my suit?"
    :finch if answer.contains("roof") or answer.contains("vicarage") =>
      "When could you come out with me?"
    :finch => "May I search your bedroom?"
    :aubin if answer == "Eleven." or answer.contains("bath") => "Where can one hide the shells?"
    :aubin => "How many kippers would be too many?"
    :tibb if is_yes(answer) => "When would you like it read aloud?"
    :tibb => "Where am I to sleep?"
  }
}

fn expect_same(house: House, models: [Model]) {
  for lodger in Lodger.all {
    mind = house.mind(lodger)
    model = models[Int(lodger)]
    expect mind.open.map(question => "{question.words}") == model.open
    expect mind.settled.map(answer => ("{answer.question.words}", answer.wording.words()))
      == model.answers
    expect house.agreements
        .filter(agreement => agreement.question.asker == lodger)
        .map(agreement => ("{agreement.question.words}", agreement.note.wording.words()))
      == model.answers
    expect mind.knows_of_mix_up() == model.knows_of_mix_up
  }
}

// Returns the evening's notes, in order.
fn ask_todays_questions(day: Day, edit models: [Model]) -> List<(Lodger, Text)> {
  var notes = List<(Lodger, Text)>()
  for question in Question.all {
    if question.day == day { notes.push((question.asker, question.words)) }
  }

  for lodger in Lodger.all {
    postscript = models[Int(lodger)].postscript(lodger) else continue
    if day != :thursday and not models[Int(lodger)].asked.has(postscript) {
      notes.push((lodger, postscript))
      models[Int(lodger)].postscripts.push(postscript)
    }
  }

  for (lodger, words) in notes {
    models[Int(lodger)].open.push(words)
    models[Int(lodger)].asked.push(words)
  }

  notes
}

fn written(notes: [Note]) -> List<(Lodger, Text)> {
  notes.map(note => (note.writer, note.wording.words()))
}

// Rings the bell, and returns the words that it brought, if any.
fn expect_ring(edit house: House, lodger: Lodger, model: Model, has_rung: Bool) -> Text? {
  before = copy house
  in_lift = house.in_lift().map(id => house.notes[id].wording.words())
  spare = model.open.filter(words => not in_lift.has(words) and not model.postscripts.has(words))
  if house.day != :thursday and not has_rung and spare.last() is some(words) {
    expect house.ring(lodger).words == words
    expect house.notes[..before.notes.size] == before.notes
    expect written(house.notes[before.notes.size..]) == [(lodger, words)]
    expect house.in_lift() == before.in_lift() + [before.notes.size]
    return words
  }

  if house.day == :thursday {
    expect house.ring(lodger) fails Refusal.week_is_over
  } else if has_rung {
    expect house.ring(lodger) fails Refusal.already_rung
  } else if model.postscripts.any(words => model.open.has(words) and not in_lift.has(words)) {
    expect house.ring(lodger) fails Refusal.only_postscripts(_)
  } else {
    expect house.ring(lodger) fails Refusal.nothing_to_send(_)
  }

  expect house == before
  none
}

test "every lodger agrees with the model in 300 each of random, scheming, meddling and ringing weeks" {
  var discoveries = 0, asked = Set<Text>(), changes_of_mind = Set<Lodger>(), rung_for = Set<Text>()
  for week in Style.all.flat_map(style => weeks(300, style)) {
    var house = House.new(), models = List.filled(5, Model {}), has_rung = false
    expect written(house.notes) == ask_todays_questions(:monday, edit models)
    for move in week.moves {
      match move {
        :next_day => {
          earlier = house.notes.size
          _ = house.next_day()
          expect written(house.notes[earlier..]) == ask_todays_questions(house.day, edit models)
          has_rung = false
        }
        :ring(lodger) => if expect_ring(edit house, lodger, models[Int(lodger)], has_rung)
            is some(words) {
          rung_for.add(words)
          has_rung = true
        }
        :deliver(id, reader) => {
          waiting = house.in_lift().size
          is_fitted = models[Int(reader)].receive(house.notes[id].wording.words())
          _ = house.deliver(id, reader)
          expect house.in_lift().size == if is_fitted { waiting - 1 } else { waiting }
        }
      }

      expect_same(house, models)
    }

    if week.style == :at_random { discoveries += models.count(model => model.knows_of_mix_up) }
    for model in models { asked.extend(model.asked) }
    changes_of_mind.extend(Lodger.all.filter(lodger => models[Int(lodger)].asked.size == 5))
  }

  // The random weeks have to include lodgers who find out, and lodgers who don't.
  expect 100 < discoveries < 900

  // Every postscript has to be sent in some week, and every lodger has to send both in one.
  expect asked.size == Question.all.size and changes_of_mind.size == Lodger.all.size

  // Each of the fifteen usual questions has to be rung for in some week.
  expect rung_for.size == 15
}
