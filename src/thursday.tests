import random
import ./playing { house_after, perfect_week }

fn story(house: House) -> Text {
  var page = Page.new()
  show_thursday(edit page, house)
  show_reckoning(edit page, house)
  page.text().words().list().join(" ")
}

fn expect_story_agrees_with_wagers(house: House) {
  told = story(house)
  expect told.contains("banns") == Wager.wedding.is_won(house)
  expect told.contains("in triumph") == Wager.cat.is_won(house)
  expect told.contains("signs his receipt") == Wager.rent.is_won(house)
  expect told.contains("gold medal") == Wager.pudding.is_won(house)
}

test "a perfect week has every happy ending" {
  house = house_after("{perfect_week}, next")
  expect_story_agrees_with_wagers(house)
  expect story(house).contains("You have won 5 of Cook's 5 wagers.")
}

test "two lodgers who are sent to one place meet there" {
  expect story(house_after("3 5, 6 3, next, 8 5, 12 2")).contains("gives only his name and rank")
  expect story(house_after("next, 7 5, 11 2, next, 15 5, 17 4")).contains("medal to trousers")
}

test "the story of any week agrees with the wagers" {
  for seed in 0..500 {
    var rng = random.new(seed), house = House.new()
    while not house.is_over() {
      match playing.random_move(house, edit rng) {
        :deliver(id, reader) => _ = house.deliver(id, reader)
        :next_day => house.next_day()
      }
    }

    expect_story_agrees_with_wagers(house)
  }
}

test "every place and every time can be put in a sentence" {
  phrase = each(Phrase.all)
  if wording.suits(phrase, :what_place) { expect not spot(phrase).is_empty() }
  if wording.suits(phrase, :when) { expect not hour(phrase).is_empty() }
}
