// Types whole weeks into the game, and checks what it prints against a house that's played beside
// it.
import ./cast { Lodger }
import ./game { Game }
import ./house { House, Note }
import ./playing { Move, mixed_weeks, weeks }
import ./prose { unwrapped }
import ./wagers { Wager }

fn typed(move: Move) -> Text {
  match move {
    :deliver(id, reader) => "send {id + 1} to {Int(reader) + 1}"
    :ring(lodger) => "ring {Int(lodger) + 1}"
    :next_day => "next"
  }
}

fn quoted(note: Note) -> Text { "\"{note.wording.words()}\"" }

fn floors(house: House) -> Text {
  var text = "The floors, and their open questions, latest first:"
  for number in [5, 4, 3, 2, 1] {
    lodger = Lodger.all[number - 1]
    text.add(" Floor {number} {lodger.title}, {lodger.role}")
    for question in house.mind(lodger).open.reversed() { text.add(" \"{question.words}\"") }
  }

  text
}

fn lift(house: House) -> Text {
  var text = ""
  for id, note in house.notes {
    if note.place != :lift { continue }
    text.add(" {id + 1} {quoted(note)} ({note.writer.title}")
    if note.wording is :question(question) { text.add(", for {question.meant_for.title}") }
    text.add(")")
  }

  if text != "" { return "In the lift:{text}" }
  if house.day == :thursday { "The lift is empty." } else { "The lift is empty. Type next." }
}

fn places(house: House) -> Text {
  var text = "Every note so far:"
  for id, note in house.notes {
    place = if note.place is :floor(holder) { "with {holder.title}" } else { "in the lift" }
    text.add(" {id + 1} {quoted(note)} is {place}.")
  }

  text
}

fn agreements(house: House) -> Text {
  if house.agreements.is_empty() { return "Nothing is agreed so far." }
  told = house.agreements.map(agreement => {
    asker = agreement.question.asker.title
    writer = agreement.note.writer.title
    partner: Str = if writer == asker { "a like-minded person" } else { writer }
    meaning: Text = match agreement.note.written_for {
      none => "was only asking."
      some(meant) if meant == agreement.question => "was, for once, answering that."
      some(meant) => "was answering \"{meant.words}\""
    }

    "{asker} and {partner} are agreed: {quoted(agreement.note)} {asker} asked "
      + "\"{agreement.question.words}\" {writer} {meaning}"
  })

  told.join(" ")
}

fn standing(house: House) -> Text {
  var text = "Cook's wagers, ticked if they're won as things stand:"
  for wager in Wager.all {
    text.add(" [{if wager.is_won(house) { "x" } else { " " }}] {wager.terms()}")
  }

  crossed = house.agreements.count(agreement => agreement.note.written_for != agreement.question)
  knowing = Lodger.all.filter(lodger => house.mind(lodger).knows_of_mix_up())
  names: Text = if knowing.is_empty() {
    "nobody"
  } else {
    knowing.map(lodger => lodger.title).join(", ")
  }

  "{text} Agreements at cross purposes: {crossed}. Found out by: {names}."
}

// This goes by the notes that came down and by the agreements, and doesn't read the diaries.
fn evening(house: House, arrivals: [Note]) -> Text {
  count = ["five", "six", "seven", "eight", "nine", "ten"][arrivals.size - 5]
  var text = "{house.day.title.upper_ascii()} EVENING. Up goes the {house.day.dessert}, and down "
    + "come {count} notes."
  if arrivals.size > 5 { text.add(" Postscripts tonight:") }
  for postscript in arrivals[5..] {
    // On Wednesday, a Major who has asked twice can only have news if the second answer was yes.
    slept_on = house.agreements.last_where(agreement => {
      agreement.question.asker == postscript.writer
        and (agreement.question.day == :monday or agreement.question == :appeal)
    }) else panic("a postscript follows an answer")

    text.add(" {postscript.writer.title} has slept on {quoted(slept_on.note)}")
  }

  text
}

// Every page has to fit the screen, whatever it says.
fn shown(edit game: Game, line: Str) -> Text {
  page = game.respond(line)
  expect page.lines().all(row => row.size <= 78)
  unwrapped(page)
}

test "what the player is shown is how the house stands, after every move" {
  for week in mixed_weeks(60) + weeks(20, :ringing) {
    var game = Game.new(), house = House.new()
    for move in week.moves {
      _ = shown(edit game, typed(move))
      playing.play(edit house, move)
      expect shown(edit game, "look") == "{floors(house)} {lift(house)}"
      expect shown(edit game, "notes") == places(house)
      expect shown(edit game, "agreements") == agreements(house)
      expect shown(edit game, "wagers") == standing(house)
    }

    for lodger in Lodger.all {
      expect shown(edit game, "read {lodger.name}").starts_with("FLOOR {Int(lodger) + 1}, ")
    }
  }
}

test "each move is reported as it happened" {
  for week in mixed_weeks(200) + weeks(100, :meddling) {
    var game = Game.new(), house = House.new()
    for move in week.moves {
      report = shown(edit game, typed(move))
      :deliver(id, reader) = move else {
        earlier = house.notes.size
        _ = house.next_day()
        expect report.starts_with(house.day.title.upper_ascii())
        if house.is_over() {
          expect report.contains("{standing(house)} You have won")
        } else {
          expect report == "{evening(house, house.notes[earlier..])} {floors(house)} {lift(house)}"
        }

        continue
      }

      reaction = house.deliver(id, reader)
      opening = "Floor {Int(reader) + 1}. {reader.title} reads: {quoted(house.notes[id])} "
      if reaction is :fitted(question) {
        expect report.starts_with("{opening}That settles \"{question.words}\"")
        expect report.ends_with(lift(house)) and not report.contains("Back comes")
      } else {
        expect report.starts_with(opening) and not report.contains("That settles")
        expect report.ends_with(
          "Back comes: {quoted(house.notes[house.notes.size - 1])} {lift(house)}"
        )
      }

      expect report.contains("{reader.title} knows of a mix-up") == (reaction is :contradicted(_))
    }
  }
}

test "a ring prints its note and the lift, or one refusal, and changes nobody's version" {
  var refusals = Set<Text>()
  for week in weeks(40, :ringing) {
    var game = Game.new(), house = House.new()
    for move in week.moves {
      before = copy game
      earlier = house.notes.size
      report = shown(edit game, typed(move))
      playing.play(edit house, move)
      :ring(lodger) = move else continue
      [note] = house.notes[earlier..] else {
        expect game == before
        refusals.add(report.replace(lodger.title, "Somebody"))
        continue
      }

      expect report
        == "You ring for floor {Int(lodger) + 1}. {lodger.title} sends it again: {quoted(note)} "
          + lift(house)

      var unrung = copy before
      for line in ["read 1", "read 2", "read 3", "read 4", "read 5", "agreements", "wagers"] {
        expect game.respond(line) == unrung.respond(line)
      }
    }
  }

  expect refusals.keys().sorted() == [
    "Cook allows one ring an evening.",
    "It's Thursday, and the lift has stopped.",
    "Somebody has nothing to send again.",
    "Somebody never sends a postscript twice, and has nothing else to send.",
  ]
}
