import ./agreed { is_same, is_yes, told }
import ./cast { Lodger }
import ./playing { house_after, mixed_weeks, perfect_week, weeks }
import ./prose { postscript_answers, unwrapped }

fn story(house: House) -> Text {
  var page = Page.new()
  show_thursday(edit page, house)
  show_reckoning(edit page, house)
  unwrapped(page.text())
}

fn expect_story_agrees_with_wagers(house: House) {
  text = story(house)
  expect text.contains("banns") == Wager.wedding.is_won(house)
  expect text.contains("in triumph") == Wager.cat.is_won(house)
  expect text.contains("signs his receipt") == Wager.rent.is_won(house)
  expect text.contains("gold medal") == Wager.pudding.is_won(house)
}

test "a perfect week has every happy ending" {
  house = house_after("{perfect_week}, next")
  expect_story_agrees_with_wagers(house)
  expect story(house).contains("You have won 5 of Cook's 5 wagers.")
}

test "a Major who is accepted at the second time of asking is accepted on Thursday" {
  expect wedding(house_after(playing.second_chance)).contains("banns")
  expect wedding(house_after("2 4, 6 2, next, 12 1, 13 2")).contains("has been accepted")
  expect wedding(house_after("2 4, 6 2, next, 12 5, 13 2")).contains("no yes to rely on")
}

test "two lodgers who are sent to one place meet there" {
  expect story(house_after("3 5, 6 3, next, 8 5, 13 2")).contains("gives only his name and rank")
  expect story(house_after("next, 7 5, 11 2, next, 15 5, 17 4")).contains("medal to trousers")
}

test "an accepted Major doesn't knock while Mother is alive, whenever the rent is expected" {
  moves = each(
    "2 5, 6 1, 5 3, 7 2, next, next, 11 5, 20 2",  // Mrs Pruett was told the same.
    "2 5, 1 5, 7 1, 5 3, 8 2, next, next, 6 2",    // She was told Thursday.
    "2 5, 5 3, 7 2, next, next, 6 2",              // She doesn't know.
  )
  expect wedding(house_after(moves))
    == "The Major has been accepted, but mayn't call while Mother is alive. He counts the "
      + "biscuit, reads the obituaries twice, and prays for snow."
}

fn is_knelt_in(house: House, question: Question) -> Bool {
  is_same(house, :kneel, question) and told(house, :kneel) != "Over my dead body."
}

// Each way that a scene can go, by words that only it has.
table Ending    | words: Str {
  teapot        | "looks in the teapot"
  cat_found     | "in triumph"
  major_found   | "name and rank"
  cat_missed    | "just missed him"
  no_cat        | "There is no cat"
  knelt_in      | "medal to trousers"
  gold_medal    | "gold medal"
  commended     | "Highly Commended"
  bathful       | "rescued with the oar"
  too_few_eggs  | "short of eggs"
  cistern       | "behind the cistern"
  still_writing | "takes away the table"
  rent_paid     | "signs his receipt"
  wrong_sum     | "add it up again"
  rain          | "looks like rain"
  left_waiting  | "carnations stand by"
  besieging     | "prays for snow"
  turned_away   | "doesn't want any"
  married       | "banns"
  poster        | "borough council"
  door          | "The postman reads"
  hard_look     | "long, hard look"
  snubbed       | "snubbed"
  pleased       | "privately pleased"
}

fn cat_ending(house: House) -> Ending {
  if told(house, :gladstone) == "" { return :teapot }
  if is_same(house, :gladstone, :cool) { return :cat_found }
  if is_knelt_in(house, :gladstone) { return :major_found }
  if told(house, :cool) == "" { :no_cat } else { :cat_missed }
}

fn pudding_ending(house: House) -> Ending {
  if is_knelt_in(house, :cool) { return :knelt_in }
  if told(house, :eggs).contains("bath") { return :bathful }
  if told(house, :eggs) != "Eleven." { return :too_few_eggs }
  if told(house, :stocking).contains("washed") { :gold_medal } else { :commended }
}

fn rent_ending(house: House) -> Ending {
  if not is_yes(told(house, :in_kind)) { return :cistern }
  if told(house, :verses) == "" { return :still_writing }
  if is_same(house, :verses, :shillings) { :rent_paid } else { :wrong_sum }
}

fn wedding_ending(house: House) -> Ending {
  if not is_yes(told(house, :hand)) and not is_yes(told(house, :appeal)) { return :rain }
  if told(house, :call) == "" { return :left_waiting }
  if told(house, :call).contains("Mother") { return :besieging }
  if is_same(house, :call, :rent_day) { :married } else { :turned_away }
}

fn dinner_ending(house: House) -> Ending {
  if Lodger.all.any(lodger => house.mind(lodger).knows_of_mix_up()) { return :hard_look }
  if house.agreements.is_empty() { :snubbed } else { :pleased }
}

fn endings(house: House) -> List<Ending> {
  var due: List<Ending> = [
    cat_ending(house),
    pudding_ending(house),
    rent_ending(house),
    wedding_ending(house),
  ]
  if told(house, :poster) != "" { due.push(:poster) }
  if told(house, :door) != "" { due.push(:door) }
  due + [dinner_ending(house)]
}

// The place, time, number or names that go with an ending. Each has to be the right lodger's.
fn details(house: House, ending: Ending) -> Text {
  match ending {
    :cat_found | :major_found | :no_cat => "Miss Finch is {spot(given(house, :gladstone))},"
    :cat_missed => "Miss Finch is {spot(given(house, :gladstone))}, calling softly. She has just "
      + "missed him, she is sure. He is {spot(given(house, :cool))},"
    :rent_paid | :wrong_sum => "\"{told(house, :verses).trim_suffix(".")},\" says he"
    :turned_away => "{hour(given(house, :call))}, the Major knocks"
    :married => "{hour(given(house, :rent_day))}, Mrs Pruett is listening"
    :poster => "who says \"{told(house, :poster)}\""
    :door => "reads \"{told(house, :door)}\""
    :hard_look => {
      knowing = Lodger.all.filter(lodger => house.mind(lodger).knows_of_mix_up())
      "look from {knowing.map(lodger => lodger.title).join(" and ")}. "
    }
    else => ""
  }
}

fn given(house: House, question: Question) -> Phrase {
  Phrase.all.first_where(phrase => phrase.words == told(house, question)) else panic("it's settled")
}

test "the story of any week has the endings that its agreements and wagers call for" {
  var seen = Set<Ending>()
  for week in mixed_weeks(1000) {
    house = week.house
    text = story(house)
    due = endings(house)
    expect Ending.all.filter(ending => text.contains(ending.words)) == due
    expect due.all(ending => text.contains(details(house, ending)))
    expect_story_agrees_with_wagers(house)
    seen.extend(due)
  }

  expect seen.size == Ending.all.size
}

test "each postscript whose answer stands has its sequel just before dinner, and no other does" {
  every_sequel = postscript_answers().map(((question, answer)) => sequels.sequel(question, answer))

  var seen = Set<Text>()
  for week in mixed_weeks(1000) + weeks(200, :meddling) {
    house = week.house
    due = Question.all
      .filter(question => question.is_postscript() and told(house, question) != "")
      .map(question => sequels.sequel(question, given(house, question)))
    text = story(house)
    expect every_sequel.filter(sequel => text.contains(sequel)) == due
    expect text.contains("{due.join(" ")} At dinner,")
    expect Ending.all.filter(ending => text.contains(ending.words)) == endings(house)
    seen.extend(due)
  }

  expect seen.size == every_sequel.size
}

test "a sequel outlasts Monday's answer, but not its own" {
  answered = "5 1, 6 5, next, 12 2, 13 5"
  monday_canceled = house_after("{answered}, 2 4, 14 5")
  expect told(monday_canceled, :in_kind) == ""
  expect story(monday_canceled).contains("At eleven Mr Tibb recites")
  expect not story(house_after("{answered}, 1 5, 14 5")).contains("recites")
}

test "Cook pays for the wagers that were won, and has an opinion to match" {
  opinions = ["Post Office", "the bowl", "the bowl", "own letters", "own letters", "Foreign Office"]
  var seen = Set<Int>()

  // A schemer seldom wins all five.
  for house in mixed_weeks(400).map(week => week.house) + [house_after(perfect_week)] {
    won = Wager.all.count(wager => wager.is_won(house))
    expect story(house).contains("You have won {won} of Cook's 5 wagers.")
    expect story(house).contains(opinions[won])
    seen.add(won)
  }

  expect seen.size == opinions.size
}

test "the hatch gets a hard look only from those who found out" {
  expect dinner(house_after("next")) == "At dinner, everybody feels that they've been snubbed."
  expect dinner(house_after("2 1, 6 2")).contains("privately pleased")
  expect dinner(house_after("2 1, 5 3, 6 2, 7 2")).contains("hard look from Major Blount. ")
}

test "a place in a sentence is the one in the reply" {
  place = each(Phrase.all.filter(phrase => wording.suits(phrase, :what_place)))
  last_word = place.words.trim_suffix(".").words().last() else panic("a reply has words")

  // Miss Finch and M. Aubin both take the dead body to be the Major's.
  expect spot(place).ends_with(if place == :dead_body { "Major" } else { last_word })
}

// Each lodger has their own idea of what's to stop wobbling, so a scene that said more than the
// reply did could contradict another's.
test "a time in a sentence waits on just what the reply did" {
  time = each(Phrase.all.filter(names_a_time))
  awaited = time.words.lower_ascii()
    .trim_suffix(".")
    .trim_prefix("as soon as ")
    .trim_prefix("when ")
    .trim_prefix("at ")
  expect hour(time).lower_ascii().ends_with(" {awaited}")
}

// This reads the diary, since the agreements forget an answer that a conflict has canceled.
fn was_ever_answered(house: House, question: Question) -> Bool {
  house.mind(question.asker).diary
    .any(entry => entry is :received(_, :fitted(answered)) and answered == question)
}

// Whether a clause says that something wasn't told, heard or had.
fn denies_an_answer(scene: Str) -> Bool {
  scene.lower_ascii().split_in(ascii_set(",.")).any(clause => {
    clause.words().any(word => word is "no" | "not" | "never" | "nobody" | "nothing" | "nowhere")
      and clause.words().any(word => word is "told" | "heard" | "had" | "answered" | "given")
  })
}

test "no scene says that a lodger went unanswered when they didn't" {
  var reopened = Set<Question>()
  for week in mixed_weeks(1000) {
    house = week.house
    scenes: List<(Text, List<Question>)> = [
      (cat(house), [:gladstone]),
      (pudding(house), [:eggs, :stocking]),
      (rent(house), [:in_kind, :verses]),
      (wedding(house), [:hand, :call]),
    ]

    for (scene, questions) in scenes {
      if not questions.all(question => was_ever_answered(house, question)) { continue }
      expect not denies_an_answer(scene)
      reopened.extend(questions.filter(question => told(house, question) == ""))
    }
  }

  // Each of those seven questions has to end some week answered, and yet open again.
  expect reopened.size == 7
}
