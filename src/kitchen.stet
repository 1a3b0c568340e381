// What the player sees and hears from the bottom of the shaft.
import ./cast { Lodger }
import ./house { Agreement, House, NoteId }
import ./mind { Reaction }
import ./page { Page }
import ./postscripts { Postscript }
import ./voice
import ./wagers { Wager }
import ./wording { Question }

const commands: List<(Text, Text)> = [
  ("send 2 to 1", "Stop note 2 at floor 1. \"2 1\" and \"2 pruett\" do the same."),
  ("ring 3", "Once an evening, have floor 3 send an open question again, but never a postscript."),
  ("look", "See the open questions and the lift. So does a blank line."),
  ("read 3", "Read floor 3's version of the correspondence."),
  ("agreements", "See what has been agreed, and what each side meant."),
  ("wagers", "See the five things that Cook bets you can't bring about."),
  ("notes", "See where every note is."),
  ("next", "Go on to the next day. Notes in the lift will keep."),
  ("again", "Start the week afresh."),
  ("help", "See this again."),
  ("quit", "Give notice."),
]

pub fn show_welcome(edit page: Page) {
  page.say("NOTES IN THE DUMBWAITER")
  page.say(
    "You work the food lift at Mrs Pruett's boarding house, where nobody is on speaking "
      + "terms. The lodgers send notes down with their dessert plates, unsigned and in capitals, "
      + "and trust you to stop each one at the right floor."
  )
  page.say(
    "Delivered honestly, they would get nobody anywhere. Cook bets that you can't do better by "
      + "Thursday. Type wagers for her terms."
  )
}

pub fn show_help(edit page: Page) {
  page.say(
    "Take a question to anyone else, and they'll reply. Take that reply to anyone at all, "
      + "and it answers the latest open question of theirs that it could, or they write back "
      + "puzzled. Lodgers are creatures of habit: ask one \"when?\" twice, and you'll hear the same "
      + "thing twice."
  )
  page.say(
    "Anything at all answers a \"what shall I...?\" A puzzled note gets the reply again, if you "
      + "take it to whoever wrote that. And a second, different answer to a settled question "
      + "reopens it, but gives the game away."
  )
  page.say(
    "A lodger who has an answer to Monday's question sleeps on it, and sends a postscript the next "
      + "evening. What it asks depends on what they were told."
  )
  page.say("You can type:")
  for (command, effect) in commands { page.item("  {command.pad_end(13)}", effect) }
}

pub fn show_evening(edit page: Page, house: House, postscripts: [Postscript]) {
  proved require postscripts.size <= Lodger.all.size

  // Every lodger sends their usual question.
  note_count = Lodger.all.size + postscripts.size
  page.say(
    "{house.day.title.upper_ascii()} EVENING. Up goes the {house.day.dessert}, and down "
      + "come {in_words(note_count)} notes."
  )

  if not postscripts.is_empty() { page.say("Postscripts tonight:") }
  for postscript in postscripts {
    writer = postscript.question.asker
    page.item("  ", "{writer.title} has slept on \"{postscript.slept_on.words}\"")
  }

  show_floors(edit page, house)
  show_lift(edit page, house)
}

table in_words(note_count: Int) -> Str {
  5    => "five"
  6    => "six"
  7    => "seven"
  8    => "eight"
  9    => "nine"
  10   => "ten"
  else => panic("each of the five lodgers sends one note or two")
}

pub fn show_floors(edit page: Page, house: House) {
  page.say("The floors, and their open questions, latest first:")
  for lodger in reverse Lodger.all {
    page.item("  Floor {lodger.floor()}  ", "{lodger.title}, {lodger.role}")
    for question in reverse house.mind(lodger).open {
      page.item("             ", "\"{question.words}\"")
    }
  }
}

pub fn show_lift(edit page: Page, house: House) {
  waiting = house.in_lift()
  if waiting.is_empty() {
    page.say(if house.is_over() { "The lift is empty." } else { "The lift is empty. Type next." })
    return
  }

  page.say("In the lift:")
  for id in waiting {
    note = house.notes[id]
    intended = if note.wording is :question(asked) { ", for {asked.meant_for.title}" } else { "" }
    page.item(label(id), "{note.wording.quoted()} ({note.writer.title}{intended})")
  }
}

pub fn show_notes(edit page: Page, house: House) {
  page.say("Every note so far:")
  for id, note in house.notes {
    place = match note.place {
      :lift => "in the lift"
      :floor(holder) => "with {holder.title}"
    }

    page.item(label(id), "{note.wording.quoted()} is {place}.")
  }
}

pub fn show_agreements(edit page: Page, house: House) {
  if house.agreements.is_empty() { page.say("Nothing is agreed so far.") }
  for agreement in house.agreements {
    page.say(
      "{agreement.question.asker.title} and {partner(agreement)} are agreed: "
        + agreement.note.wording.quoted()
    )
    page.item("  ", "{agreement.question.asker.title} asked \"{agreement.question.words}\"")
    page.item("  ", other_side(agreement))
  }
}

fn partner(agreement: Agreement) -> Text {
  writer = agreement.note.writer
  if writer == agreement.question.asker { "a like-minded person" } else { writer.title }
}

fn other_side(agreement: Agreement) -> Text {
  writer = agreement.note.writer.title
  if not agreement.is_at_cross_purposes() { return "{writer} was, for once, answering that." }
  meant = agreement.note.written_for else return "{writer} was only asking."
  "{writer} was answering \"{meant.words}\""
}

pub fn show_wagers(edit page: Page, house: House) {
  page.say("Cook's wagers, ticked if they're won as things stand:")
  for wager in Wager.all {
    page.item(if wager.is_won(house) { "  [x] " } else { "  [ ] " }, wager.terms())
  }

  knowing = wagers.in_the_know(house).map(lodger => lodger.title)
  page.say(
    "Agreements at cross purposes: {wagers.cross_purposes(house)}. Found out by: "
      + if knowing.is_empty() { "nobody." } else { "{knowing.join(", ")}." }
  )
}

// The player counts notes from 1.
fn label(id: NoteId) -> Text { "{id + 1}".pad_start(4) + "  " }

pub fn show_delivery(
  edit page: Page,
  house: House,
  id: NoteId,
  reader: Lodger,
  reaction: Reaction,
) {
  proved require 0 <= id < house.notes.size
  proved require if reaction is :fitted(question) { house.notes[id].wording.could_answer(question) }

  wording = house.notes[id].wording
  page.say("Floor {reader.floor()}. {reader.title} reads: {wording.quoted()}")
  if reaction is :fitted(question) { page.item("", "That settles \"{question.words}\"") }

  // Voices carry down the shaft.
  page.quote(voice.remark(reader, wording, reaction))
  if reaction is :contradicted(_) {
    page.item("", "{reader.title} knows of a mix-up, and that question is open again.")
  }

  if reaction.written_back(wording) is some(answer) {
    page.item("", "Back comes: {answer.quoted()}")
  }
}

pub fn show_ring(edit page: Page, lodger: Lodger, question: Question) {
  page.say(
    "You ring for floor {lodger.floor()}. {lodger.title} sends it again: \"{question.words}\""
  )
}
