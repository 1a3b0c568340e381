fn wondering(lodger: Lodger, questions: [Question]) -> Mind {
  require questions.all(question => question.asker == lodger)
  require questions.all(question => questions.count(each => each == question) == 1)

  var mind = Mind.new(lodger)
  for question in questions { mind.ask(question, :monday) }
  mind
}

test "a reply goes to the latest question that it could answer, and the next to the one before" {
  var tibb = wondering(:tibb, [:in_kind, :verses, :safe])
  expect tibb.receive(:reply(:washed)) == :fitted(:safe)
  expect tibb.receive(:reply(:yes)) == :fitted(:in_kind)
  expect tibb.open == [:verses]
}

test "a reply with two meanings goes to whichever question is later" {
  var pruett = wondering(:pruett, [:rent_day, :shillings])
  expect pruett.receive(:reply(:eleven)) == :fitted(:shillings)
  expect pruett.receive(:reply(:eleven)) == :fitted(:rent_day)
}

test "whatever arrives goes on the poster, even a question" {
  var finch = wondering(:finch, [:gladstone, :poster])
  wording = each(Wording.reply(:roof), Wording.question(:hand), Wording.puzzled(:pardon))
  expect finch.receive(wording) == :fitted(:poster)
}

test "a reply that fits nothing gets a puzzled note back" {
  var blount = wondering(:blount, [:hand])
  reaction = blount.receive(:reply(:thursday))
  expect reaction.written_back(:reply(:thursday)) == Wording.puzzled(:meaning(:thursday))
  expect blount.open == [:hand]
}

test "somebody else's question gets a reply, and one's own is a puzzle" {
  var pruett = wondering(:pruett, [:rent_day])
  expect pruett.receive(:question(:hand)) == :replied(:hand, :washed)
  expect pruett.receive(:question(:rent_day)) == :puzzled
}

test "a second, different answer gives the game away, and reopens the question" {
  var pruett = wondering(:pruett, [:rent_day])
  _ = pruett.receive(:reply(:thursday))
  expect not pruett.knows_of_mix_up()

  reaction = pruett.receive(:reply(:midnight))
  expect reaction.written_back(:reply(:midnight))?.words()
    == "First 'Thursday', and now 'At midnight'?"
  expect pruett.knows_of_mix_up()
  expect pruett.answer_to(:rent_day) is none

  expect pruett.receive(:reply(:wobbling)) == :fitted(:rent_day)
  expect pruett.answer_to(:rent_day) == Wording.reply(:wobbling)
  expect pruett.knows_of_mix_up()
}

test "the same answer twice, or an answer to something else, is only puzzling" {
  var pruett = wondering(:pruett, [:rent_day, :door])
  _ = pruett.receive(:reply(:yes))
  _ = pruett.receive(:reply(:thursday))
  expect pruett.receive(:reply(each(Phrase.thursday, Phrase.roof, Phrase.no))) == :puzzled
  expect not pruett.knows_of_mix_up()
}

test "a different answer is no conflict while an open question can take it" {
  var tibb = wondering(:tibb, [:in_kind, :safe])
  _ = tibb.receive(:reply(:yes))
  _ = tibb.receive(:reply(:no))
  expect not tibb.knows_of_mix_up()

  // Now there's no room for a third, and it's set against the answer that came last.
  expect tibb.receive(:reply(:washed))
    == :contradicted(Conflict { question: :in_kind, first: :no, second: :washed })
}

test "a lodger who is asked about their own words writes them again" {
  var tibb = Mind.new(:tibb)
  query = each(Wording.puzzled(:meaning(:thursday)), Wording.puzzled(:which(:eleven, :thursday)))
  expect tibb.receive(query) == :puzzled

  _ = tibb.receive(:question(:hope))
  reaction = tibb.receive(query)
  expect reaction == :repeated(:hope, :thursday)
  expect reaction.written_back(query) == Wording.reply(:thursday)
  expect not tibb.knows_of_mix_up()
}

// The prose in readings.stet leads up to these very replies, and a player plans by them.
test "each lodger has a habit for whether, when, where, how many and what" {
  habits: List<(Lodger, List<Phrase>)> = [
    (:pruett, [:washed, :floor_dry, :cupboard, :one, :no]),
    (:blount, [:dead_body, :eleven, :roof, :nil, :dead_body]),
    (:finch, [:yes, :midnight, :vicarage, :two, :vicarage]),
    (:aubin, [:no, :wobbling, :cupboard, :eleven, :eleven]),
    (:tibb, [:mother, :thursday, :bed, :bath, :thursday]),
  ]

  for (lodger, replies) in habits {
    expect Form.all.map(form => usual_reply(lodger, form)) == replies
  }
}
