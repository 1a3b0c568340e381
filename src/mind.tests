fn wondering(lodger: Lodger, questions: [Question]) -> Mind {
  var mind = Mind.new(lodger)
  for question in questions { mind.ask(question) }
  mind
}

test "a reply goes to the latest question that it could answer, and the next to the one before" {
  var tibb = wondering(:tibb, [:in_kind, :verses, :safe])
  expect tibb.receive(:reply(:washed)) == :fitted(:safe)
  expect tibb.receive(:reply(:yes)) == :fitted(:in_kind)
  expect tibb.open == [:verses]
}

test "a reply with two meanings goes to whichever question is later" {
  var pruett = wondering(:pruett, [:rent_day, :shillings])
  expect pruett.receive(:reply(:eleven)) == :fitted(:shillings)
  expect pruett.receive(:reply(:eleven)) == :fitted(:rent_day)
}

test "whatever arrives goes on the poster, even a question" {
  var finch = wondering(:finch, [:gladstone, :poster])
  note = each(Wording.reply(:roof), Wording.question(:hand), Wording.puzzled(:pardon))
  expect finch.receive(note) == :fitted(:poster)
}

test "a reply that fits nothing gets a puzzled note back" {
  var blount = wondering(:blount, [:hand])
  reaction = blount.receive(:reply(:thursday))
  expect reaction.written_back(:reply(:thursday)) == Wording.puzzled(:meaning(:thursday))
  expect blount.open == [:hand]
}

test "somebody else's question gets a reply, and one's own is a puzzle" {
  var pruett = wondering(:pruett, [:rent_day])
  expect pruett.receive(:question(:hand)) == :replied(:hand, :washed)
  expect pruett.receive(:question(:rent_day)) == :puzzled
}
