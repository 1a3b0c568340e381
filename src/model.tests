// Checks the house against a plain model of the spec, which works on the words of the notes.
import ./cast { Lodger }
import ./house { House }
import ./playing
import ./mind { Mind }
import ./wording { Phrase, Question }

fn is_notice(question: Str) -> Bool { question.starts_with("What") }

fn is_grammatical(question: Str, note: Str) -> Bool {
  if is_notice(question) { return true }
  if note.ends_with("?") { return false }

  // A clause such as "as soon as..." says when, and says whether too. A bare time only says when.
  clauses: List<Str> = ["Not while", "When", "As soon"]
  openings: List<Str> = match question.cut(' ').0 {
    "When" => clauses + ["Eleven", "At midnight", "Thursday"]
    "Where" => ["In the", "On the", "At the", "Under", "Over"]
    "How" => ["Just the", "None", "Two", "As many", "Eleven"]
    else => clauses + ["Yes", "Certainly", "Only if", "Over"]
  }

  openings.any(opening => note.starts_with(opening))
}

test "every reply settles the questions that it answers grammatically, and no others" {
  question = each(Question.all)
  phrase = each(Phrase.all)
  var asker = Mind.new(question.asker)
  asker.ask(question, :monday)
  expect asker.receive(:reply(phrase))
    == if is_grammatical(question.words, phrase.words) { :fitted(question) } else { :puzzled }
}

type Model {
  open: List<Text> = [],
  believed: List<(Text, Text)> = [],
  knows_of_mix_up: Bool = false,
}

// Returns whether the note was taken as an answer.
fn Model.receive(edit self, note: Str) -> Bool {
  for at in reverse 0..@open.size {
    if is_grammatical(@open[at], note) {
      @believed.push((@open.remove(at), note))
      return true
    }
  }

  if @believed.any(((_, answer)) => answer == note) { return false }
  for at in reverse 0..@believed.size {
    question = copy @believed[at].0
    if not is_notice(question) and is_grammatical(question, note) {
      _ = @believed.remove(at)
      @open.push(question)
      @knows_of_mix_up = true
      break
    }
  }

  false
}

fn expect_same(house: House, models: [Model]) {
  for lodger in Lodger.all {
    mind = house.mind(lodger)
    model = models[Int(lodger)]
    expect mind.open.map(question => "{question.words}") == model.open
    expect mind.settled.map(answer => ("{answer.question.words}", answer.note.words()))
      == model.believed
    expect house.agreements
        .filter(agreement => agreement.question.asker == lodger)
        .map(agreement => ("{agreement.question.words}", agreement.note.wording.words()))
      == model.believed
    expect mind.knows_of_mix_up() == model.knows_of_mix_up
  }
}

fn ask_todays_questions(house: House, edit models: [Model]) {
  for question in Question.all {
    if question.day == house.day { models[Int(question.asker)].open.push(question.words) }
  }
}

test "every lodger agrees with the model through 300 random weeks and 300 scheming ones" {
  var discoveries = 0
  for seed in 0..600 {
    var house = House.new(), models = List.filled(5, Model {})
    ask_todays_questions(house, edit models)
    for move in playing.week(seed) {
      match move {
        :next_day => {
          house.next_day()
          ask_todays_questions(house, edit models)
        }
        :deliver(id, reader) => {
          waiting = house.in_lift().size
          is_fitted = models[Int(reader)].receive(house.notes[id].wording.words())
          _ = house.deliver(id, reader)
          expect house.in_lift().size == if is_fitted { waiting - 1 } else { waiting }
        }
      }

      expect_same(house, models)
    }

    if seed % 2 == 0 { discoveries += models.count(model => model.knows_of_mix_up) }
  }

  // The random weeks have to include lodgers who find out, and lodgers who don't.
  expect 100 < discoveries < 900
}
