import random
import ./house { House }
import ./playing { house_after, mixed_weeks }
import ./prose { unwrapped }

fn version(house: House, lodger: Lodger) -> Text {
  var page = Page.new()
  show_version(edit page, house.mind(lodger))
  page.text()
}

test "a delivery changes the version of its own floor, and of no other" {
  for seed in 0..20 {
    var rng = random.new(seed), house = House.new()
    while not house.is_over() {
      :deliver(id, reader) = playing.random_move(house, edit rng) else {
        _ = house.next_day()
        continue
      }

      before = copy house
      _ = house.deliver(id, reader)
      expect Lodger.all.filter(lodger => version(house, lodger) != version(before, lodger))
        == [reader]
    }
  }
}

// What's between each pair of double quotes.
fn quotations(text: Str) -> List<Text> {
  var found = List<Text>()
  for at, piece in unwrapped(text).split('"').list() {
    if at % 2 == 1 { found.push(piece) }
  }

  found
}

// This watches the hatch, and doesn't read the diaries.
test "a version quotes just what its floor sent and received, in order" {
  for week in mixed_weeks(100) {
    var house = House.new(), logs = List.filled(5, List<Text>()), logged = 0
    for move in week.moves {
      for note in house.notes[logged..] { logs[Int(note.writer)].push(note.wording.words()) }
      logged = house.notes.size
      for lodger in Lodger.all {
        expect quotations(version(house, lodger)) == logs[Int(lodger)]
      }

      match move {
        :next_day | :ring(_) => playing.play(edit house, move)
        :deliver(id, reader) => {
          if house.deliver(id, reader) is :fitted(question) {
            logs[Int(reader)].push(question.words)
          }

          logs[Int(reader)].push(house.notes[id].wording.words())
        }
      }
    }
  }
}

// How each lodger signs off when content and when in doubt, and what they say on finding out.
table tone(lodger: Lodger) -> (Str, Str, Str) {
  :pruett => ("where they stand.", "shout up the stairs.", "a word with that lift")
  :blount => ("excellent throughout.", "for a pigeon.", "tampered with")
  :finch  => ("who understand one.", "trust a pudding again.", "other people's letters")
  :aubin  => ("find them transparent.", "to the wrong door.", "the wrong floors")
  :tibb   => ("make things up.", "who is at fault.", "The notes are crossed")
}

test "a lodger speaks of a mix-up after a conflicting note, and never without one" {
  var seen = Set<(Lodger, Bool)>()
  for week in mixed_weeks(200) {
    house = week.house
    for lodger in Lodger.all {
      (content, doubtful, discovered) = tone(lodger)
      text = unwrapped(version(house, lodger))

      // Only a conflict is answered by a note that quotes two replies.
      has_met_conflict =
        house.notes.any(note => note.writer == lodger and note.wording is :puzzled(:which(_, _)))
      expect text.ends_with(if has_met_conflict { doubtful } else { content })
      expect text.contains(discovered) == has_met_conflict
      seen.add((lodger, has_met_conflict))
    }
  }

  expect seen.size == 2 * Lodger.all.size
}

test "a version tells a puzzle, a reply, a repeat and an answer apart" {
  expect unwrapped(version(house_after("1 5, 6 3, 7 5, 2 1, 9 5, 8 5"), :tibb))
    == "FLOOR 5, ACCORDING TO MR TIBB "
      + `Monday. I wrote to Mrs Pruett: "Would you take something in kind?" `
      + `I was asked: "When may I expect what I am owed?" The rent. I have always found that one `
      + `day of the week sounds most like money. I wrote back: "Thursday." `
      + `I was asked: "What do you mean, 'Thursday'?" An encore! I shall not change a word. `
      + `I wrote back: "Thursday." `
      + `To my "Would you take something in kind?" Mrs Pruett replied: "Only if it is washed." `
      + `She will take verse, provided it's clean. I have cut the stanza about the milkmaid. `
      + `A note came: "Thursday." It is either nonsense or very modern. I wish I had written it. `
      + `I wrote back: "What do you mean, 'Thursday'?" `
      + "Nothing ever happens in this house. It is why I have to make things up."
}

test "M. Aubin takes the Major's dead body for a reply from Mrs Pruett, whom he asked" {
  expect unwrapped(version(house_after("5 2, next, next, 6 4"), :aubin))
    .contains(`Mrs Pruett replied: "Over my dead body." She `)
}

test "a version dates each question by the evening when it was sent" {
  expect unwrapped(version(house_after("next, next"), :blount)).contains(
    `Monday. I wrote to Mrs Pruett: "May I have your hand?" `
      + `Tuesday. I wrote to Miss Finch: "Where is the best place to kneel?" `
      + `Wednesday. I wrote to Mrs Pruett: "When may I call upon you?"`
  )
}

test "a postscript is dated by the evening when it was sent, and outlasts a change of mind" {
  house = house_after("2 5, 6 1, next, 1 5, 13 1, 14 5, 15 1, next")
  expect house.mind(:pruett).open == [:shillings, :doctors, :door, :money]

  text = unwrapped(version(house, :pruett))
  expect text.contains(`Tuesday. I wrote to Mr Tibb: "How many doctors are attending her?"`)
  expect text.contains(`Wednesday. I wrote to Mr Tibb: "Where will you leave the money?"`)
}
