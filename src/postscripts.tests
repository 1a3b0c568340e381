// A lodger who has asked Monday's question, and had these replies.
fn mind_after(lodger: Lodger, replies: [Phrase]) -> Mind {
  var mind = Mind.new(lodger)
  question = Question.all.first_where(each => each.asker == lodger and each.day == :monday)
  mind.ask(question else panic("everybody asks something on Monday"), :monday)
  for phrase in replies { _ = mind.receive(:reply(phrase)) }
  mind
}

test "every answer to a Monday question calls for the postscript that goes with it" {
  rows: List<(Lodger, List<Phrase>, Question)> = [
    (:pruett, [:mother], :doctors),
    (:pruett, [:floor_dry, :eleven, :midnight, :wobbling, :thursday], :money),
    (:blount, [:yes, :washed, :floor_dry, :wobbling], :children),
    (:blount, [:no, :dead_body, :mother], :appeal),
    (:finch, [:roof, :vicarage], :outing),
    (:finch, [:cupboard, :bed, :dead_body], :bedroom),
    (:aubin, [:eleven, :bath], :shells),
    (:aubin, [:one, :nil, :two], :kippers),
    (:tibb, [:yes, :washed, :floor_dry, :wobbling], :recital),
    (:tibb, [:no, :dead_body, :mother], :lodging),
  ]

  // Any other reply leaves the question open, and calls for nothing.
  lodger = each(Lodger.all)
  phrase = each(Phrase.all)
  expect unsent(mind_after(lodger, [phrase]))?.question
    == rows.first_where(row => row.0 == lodger and row.1.has(phrase))?.2
}

test "an answer that a conflict has canceled calls for nothing" {
  expect unsent(mind_after(:pruett, [:mother, :thursday])) is none
}

test "a postscript isn't sent twice, but a changed belief can call for the other" {
  var pruett = mind_after(:pruett, [:midnight])
  pruett.ask(:money, :tuesday)
  expect unsent(pruett) is none

  for phrase in [Phrase.thursday, :thursday] { _ = pruett.receive(:reply(phrase)) }
  expect slept_on(pruett) == :thursday and unsent(pruett) is none

  for phrase in [Phrase.mother, :mother] { _ = pruett.receive(:reply(phrase)) }
  expect unsent(pruett) == Postscript { question: :doctors, slept_on: :mother }
}

test "the Major sleeps on a second answer only if it's a yes of some sort" {
  refusal = each(Phrase.no, Phrase.dead_body, Phrase.mother)
  second = each(Phrase.all.filter(phrase => wording.suits(phrase, :whether)))
  var major = mind_after(:blount, [refusal])
  major.ask(:appeal, :tuesday)
  _ = major.receive(:reply(second))
  expect major.reply_to(:hand) == refusal

  if second is :no | :dead_body | :mother {
    expect slept_on(major) == refusal and unsent(major) is none
  } else {
    expect unsent(major) == Postscript { question: :children, slept_on: second }
  }
}
