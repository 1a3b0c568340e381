fn forms_of(phrase: Phrase) -> List<Form> { Form.all.filter(form => suits(phrase, form)) }

expect forms_of(:thursday) == [:when, :notice]
expect forms_of(:washed) == [:whether, :notice]
expect forms_of(:roof) == [:what_place, :notice]
expect forms_of(:eleven) == [:when, :how_many, :notice]
expect forms_of(:dead_body) == [:whether, :what_place, :notice]

expect Wording.puzzled(:meaning(:thursday)).quoted() == "\"What do you mean, 'Thursday'?\""

test "a question's form is the one that its first words call for" {
  question = each(Question.all)
  form: Form = match question.words.words().list() {
    ["When", ..] => :when
    ["Where", ..] => :what_place
    ["How", "many", ..] => :how_many
    ["What", ..] => :notice
    ["May" | "Would" | "Is", ..] => :whether
    else => panic("this test doesn't know that opening")
  }

  expect question.form == form
}

test "a question or a puzzled note can only be the words for a notice" {
  wording = each(Wording.question(:hand), Wording.puzzled(:pardon))
  expect Question.all.filter(question => wording.could_answer(question)) == [:poster, :door]
}

test "each lodger has a question for each of three evenings and two postscripts, all for others" {
  lodger = each(Lodger.all)
  asked = Question.all.filter(question => question.asker == lodger)
  expect asked.filter_map(question => question.day) == [:monday, :tuesday, :wednesday]
  expect asked.count(question => question.is_postscript()) == 2
  expect asked.all(question => question.meant_for != lodger)
}
