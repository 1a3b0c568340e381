// Plays short games a line at a time, and checks the words that are printed. The tests are grouped
// by subject, in the order that a player meets them.
import ./prose { unwrapped }

// Types these moves into a new game, and returns the response to the last, with its layout removed.
fn after(moves: Str) -> Text {
  var game = Game.new(), response = ""
  for line in moves.split(',') { response = game.respond(line) }
  unwrapped(response)
}

// ## The opening, the help, starting again and leaving

test "the game opens with the help and Monday evening, and again goes back to that evening" {
  opening = unwrapped(Game.new().opening())
  monday = after("1 5, n, again")
  expect monday.starts_with("MONDAY EVENING") and monday.ends_with(after("look"))
  expect opening.starts_with("NOTES IN THE DUMBWAITER")
  expect opening.ends_with("{after("help")} {monday}")
}

test "help lists the commands, and the week goes on as it was" {
  expect after("1 5, help").contains("You can type: send 2 to 1")
  expect after("1 5, n, help, notes") == after("1 5, n, notes")
}

test "the week can be started afresh" {
  expect after("1 5, n, n, n, again, notes") == after("notes")
}

test "quit says goodbye" {
  expect after("quit") == "You hang up your apron. Somewhere above, a bell is still ringing."
}

// ## Typing a line

test "a command can be short, in capitals or blank, and can name a lodger" {
  loose = "SEND 5 To Mrs Pruett, s 6 to floor 2, 4 m. aubin"
  plain = "5 1, 6 2, 4 4"
  expect after(loose).starts_with(`Floor 4. M. Aubin reads: "How many eggs would you advise?"`)

  (short, long) = each(
    ("", "look"),
    ("l", "look"),
    ("a", "agreements"),
    ("w", "wagers"),
    ("r major", "read 2"),
    ("?", "help"),
    ("n", "next"),
    ("q", "quit"),
  )
  expect after("{loose},{short}") == after("{plain}, {long}")
}

test "a line that isn't understood gets advice, and changes nothing" {
  expect after("prunes") == "The kitchen can't make that out. Type help for what you can do."
  expect after(each("send", "send cake 2", "3"))
    == "Say which note and which floor, as in: send 2 to 1"
  expect after(each("2 6", "read")) == "Name a floor from 1 to 5, or a lodger, such as Finch."

  slips = "1 5, 1 4, 0 1, 7 1, prunes, send, send cake 2, 3, 2 6, read"
  expect after("{slips}, agreements") == "Nothing is agreed so far."
  expect after("{slips}, notes") == after("1 5, notes")
}

test "a move that can't be made is explained" {
  expect after("1 5, 1 4") == "Mr Tibb has that note, and is keeping it."
  expect after(each("0 1", "6 1", "-9223372036854775808 1"))
    == "There's no note with that number. Type look to see the lift."
  expect after("n, n, n, {each("1 5", "next")}").starts_with("It's Thursday")
}

test "no line that's typed can crash the game, or overflow the screen" (lines: List<Text>) {
  var game = Game.new()
  for line in lines { expect game.respond(line).lines().all(row => row.size <= 78) }
}

// ## The floors and the lift

test "look lists each floor's open questions with the latest first" {
  expect after("n, n, look").contains(
    `owes the rent "Is it safe to come down?" "How many sheets would satisfy you?" `
      + `"Would you take something in kind?" Floor 4`
  )
}

test "notes says where each note is" {
  response = after("1 5, notes")
  expect response.contains("1 \"When may I expect what I am owed?\" is with Mr Tibb.")
  expect response.ends_with("6 \"Thursday.\" is in the lift.")
}

test "an empty lift says what to do next, until Thursday" {
  monday = "1 5, 6 1, 2 1, 7 2, 3 2, 8 3, 4 1, 9 4, 5 1, 10 5"
  expect after(monday).ends_with("The lift is empty. Type next.")

  week = "{monday}, n, 13 3, 11 5, 21 1, 12 3, 22 2, 14 3, 23 4, 15 1, 24 5, "
    + "16 5, 25 1, 17 1, 26 2, 18 2, 27 3, 19 5, 28 4, 20 1, 29 5, "
    + "n, 30 1, 31 1, 35 2, 32 4, 36 3, 33 1, 37 4, 34 2, 38 5, n, look"
  expect after(week).ends_with("The lift is empty.")
}

// ## Delivering a note

test "a delivery shows the note that comes back" {
  response = after("send 1 to 5")
  expect response.starts_with("Floor 5. Mr Tibb reads: \"When may I expect what I am owed?\"")
  expect response.ends_with("6 \"Thursday.\" (Mr Tibb)")
}

test "a lodger is overheard making sense of a question that wasn't meant for them" {
  expect after("2 aubin")
    .contains("my hand of pork. It is spoken for. Back comes: \"Certainly not.\"")
}

test "a lodger who is sent their own question doesn't answer it" {
  expect after("1 1")
    .contains(`That is just what I have been wondering myself. Back comes: "I beg your pardon?"`)
}

test "a reply is acted upon" {
  expect after("5 1, 6 2")
    .contains("That settles \"May I have your hand?\" A fair condition. I have drawn carbolic")
}

test "a puzzled note that goes back to the reply's writer gets that reply again" {
  expect after("1 2, 6 4, 2 1, 7 3, 8 1").starts_with(
    `Floor 1. Mrs Pruett reads: "What do you mean, 'Only if it is washed'?" I mean what I `
      + `said, and that's another sheet of paper gone. Back comes: "Only if it is washed."`
  )
}

// ## What answers what

test "'Not while Mother is alive' answers when" {
  expect after("2 5, 6 1").starts_with(
    `Floor 1. Mrs Pruett reads: "Not while Mother is alive." `
      + `That settles "When may I expect what I am owed?" So he has expectations. I have stopped `
      + "sending his mother my calf's-foot jelly. In the lift:"
  )
  expect after("2 5, 6 1, 5 3, 7 2, next, next, 11 5, 20 2").starts_with(
    `Floor 2. Major Blount reads: "Not while Mother is alive." `
      + `That settles "When may I call upon you?" A siege, then. I have laid in biscuit, and sent `
      + "the old lady a toboggan. In the lift:"
  )
}

test "'As soon as it stops wobbling' and 'When the floor is dry' answer whether" {
  expect after("1 4, 6 2").starts_with(
    `Floor 2. Major Blount reads: "As soon as it stops wobbling." `
      + `That settles "May I have your hand?" Overcome, poor woman. I have sent down brandy, and `
      + "hold myself in readiness. In the lift:"
  )
  expect after("1 4, 6 5").starts_with(
    `Floor 5. Mr Tibb reads: "As soon as it stops wobbling." `
      + `That settles "Would you take something in kind?" She will take verse, once the metre is `
      + "steady. I have put a book under one foot. In the lift:"
  )
  expect after("next, next, 11 1, 12 1, 16 4").starts_with(
    `Floor 4. M. Aubin reads: "When the floor is dry." `
      + `That settles "May I boil one of your stockings?" She will not go barefoot in the wet. I am `
      + "fanning her landing with a tray. In the lift:"
  )
}

test "a bare 'Thursday' doesn't answer whether" {
  expect after("1 5, 6 2").starts_with(
    `Floor 2. Major Blount reads: "Thursday." Code, evidently. Not one of ours. `
      + `Back comes: "What do you mean, 'Thursday'?"`
  )
}

// ## Conflicts

test "the player hears when a lodger finds out" {
  response = after("2 1, 5 3, 6 2, 7 2")
  expect response.contains(
    "an answer to 'May I have your hand?' and it was 'Only if it is washed.'"
  )
  expect response.contains("Major Blount knows of a mix-up")
}

test "a reply that answers both when and whether conflicts as any other does" {
  expect after("2 3, 6 2, 1 4, 7 2").starts_with(
    `Floor 2. Major Blount reads: "As soon as it stops wobbling." But I have had an answer to `
      + "'May I have your hand?' and it was 'Yes, and the sooner the better.' Our lines of "
      + "communication have been tampered with. Stand everything down. Major Blount knows of a "
      + "mix-up, and that question is open again. Back comes: "
      + `"First 'Yes, and the sooner the better', and now 'As soon as it stops wobbling'?"`
  )
}

test "a reply that repeats the answer to one question doesn't conflict with another's" {
  moves = "1 5, 6 1, next, 7 4, 13 1, 11 4, 14 1"
  expect after(moves).starts_with(
    `Floor 1. Mrs Pruett reads: "Eleven." Somebody in this house has been at the sherry. `
      + `Back comes: "What do you mean, 'Eleven'?"`
  )
  expect after("{moves}, agreements").starts_with(`Mrs Pruett and Mr Tibb are agreed: "Thursday."`)
}

test "words on the poster don't hide a conflict" {
  moves = "3 2, 6 3, next, 8 5, 13 3, ring 2, 14 5, 15 3"
  expect after(moves).starts_with(
    `Floor 3. Miss Finch reads: "Under the bed." But I have had an answer to 'Where is my `
      + "Gladstone?' and it was 'On the roof.' They can't both be for me. Oh, I have been reading "
      + "other people's letters! Miss Finch knows of a mix-up, and that question is open again. "
      + `Back comes: "First 'On the roof', and now 'Under the bed'?"`
  )
  expect after("{moves}, agreements")
    == `Miss Finch and Mr Tibb are agreed: "Under the bed." Miss Finch asked "What shall I put on `
      + `the poster?" Mr Tibb was answering "Where is the best place to kneel?"`
  expect after("{moves}, wagers").ends_with("cross purposes: 1. Found out by: Miss Finch.")
  expect after("{moves}, read 3").ends_with("I shall never quite trust a pudding again.")
}

test "words on the door don't hide a conflict" {
  moves = "1 5, 6 1, next, next, 14 4, 18 1, 15 4, 19 1"
  expect after(moves).contains(
    "Mrs Pruett knows of a mix-up, and that question is open again. "
      + `Back comes: "First 'Thursday', and now 'As soon as it stops wobbling'?"`
  )
  expect after("{moves}, agreements")
    == `Mrs Pruett and M. Aubin are agreed: "As soon as it stops wobbling." Mrs Pruett asked "What `
      + `shall I paint on the door?" M. Aubin was answering "When may I call upon you?"`
}

// ## Each floor's version

test "two floors have their own versions of one note" {
  expect after("5 1, 6 2, read 1").contains(
    "I was asked: \"Would you take something in kind?\" Mr Tibb means to pay me in something "
      + "other than money. I know what his things are like. I wrote back: \"Only if it is washed.\""
  )
  expect after("5 1, 6 2, read 2").contains(
    "Monday. I wrote to Mrs Pruett: \"May I have your hand?\" To my \"May I have your hand?\" "
      + "Mrs Pruett replied: \"Only if it is washed.\" A fair condition."
  )
}

test "a floor's version is the same whoever really wrote the note" {
  from_the_major = after("1 2, n, 6 1, read 1")
  from_the_cook = after("n, 6 4, 11 1, read 1")
  expect from_the_major.contains("Mr Tibb replied: \"Eleven.\"")
  expect from_the_major == from_the_cook
}

// ## Agreements and wagers

test "an agreement shows what each side meant" {
  expect after("agreements") == "Nothing is agreed so far."
  expect after("5 1, 6 2, agreements")
    == "Major Blount and Mrs Pruett are agreed: \"Only if it is washed.\" Major Blount asked "
      + "\"May I have your hand?\" Mrs Pruett was answering \"Would you take something in kind?\""
  expect after("2 1, 6 2, agreements").ends_with("was, for once, answering that.")
  expect after("n, 2 3, agreements").ends_with("Major Blount was only asking.")
}

test "a reply that's delivered to the lodger who asked isn't at cross purposes" {
  expect after("1 5, 6 1, wagers").ends_with("cross purposes: 0. Found out by: nobody.")
  expect after("1 5, 6 1, next, 7 4, 13 1, 11 4, 14 1, agreements")
    == `Mrs Pruett and Mr Tibb are agreed: "Thursday." Mrs Pruett asked "When may I expect what I `
      + `am owed?" Mr Tibb was, for once, answering that. Mrs Pruett and M. Aubin are agreed: `
      + `"Eleven." Mrs Pruett asked "How many shillings can you spare?" M. Aubin was, for once, `
      + "answering that."
}

test "a reply that's been puzzled over and repeated still means what it did" {
  expect after("1 5, 6 3, 7 5, 8 1, agreements").ends_with("Mr Tibb was, for once, answering that.")
}

test "the wagers show how things stand" {
  response = after("1 2, 6 4, next, 10 1, 13 4, wagers")
  expect response.contains("[ ] Marry off the Major.")
  expect response.contains("[x] Perfect the pudding.")
  expect response.ends_with("Agreements at cross purposes: 1. Found out by: nobody.")
}

test "a question on its own poster counts towards the fifth wager, and Cook's terms say so" {
  expect after("next, 8 3, wagers").ends_with(
    "[ ] Have 12 agreements at cross purposes, each on a note that wasn't written in answer to that "
      + "question, and let nobody find out. Agreements at cross purposes: 1. Found out by: nobody."
  )
}

// ## Postscripts

test "the help explains postscripts" {
  expect after("help").contains(
    "gives the game away. A lodger who has an answer to Monday's question sleeps on it, and sends a "
      + "postscript the next evening. What it asks depends on what they were told. You can type:"
  )
}

// What's announced as the last of these moves begins an evening.
fn announcement(moves: Str) -> Text { after(moves).cut_text(" The floors, and").0 }

test "the evening counts its notes, and says who has slept on what" {
  all_answered = "1 5, 6 1, 2 3, 7 2, 3 2, 8 3, 4 5, 9 4, 5 1, 10 5, next"
  expect announcement(all_answered)
    == "TUESDAY EVENING. Up goes the blancmange, and down come ten notes. Postscripts tonight: "
      + `Mrs Pruett has slept on "Thursday." `
      + `Major Blount has slept on "Yes, and the sooner the better." `
      + `Miss Finch has slept on "On the roof." `
      + `M. Aubin has slept on "As many as will fit in the bath." `
      + `Mr Tibb has slept on "Only if it is washed."`
  expect after(all_answered).ends_with(
    `15 "How many sheets would satisfy you?" (Mr Tibb, for Mrs Pruett) `
      + `16 "Where will you leave the money?" (Mrs Pruett, for Mr Tibb) `
      + `17 "How many children would you like?" (Major Blount, for Mrs Pruett) `
      + `18 "When could you come out with me?" (Miss Finch, for Major Blount) `
      + `19 "Where can one hide the shells?" (M. Aubin, for Mr Tibb) `
      + `20 "When would you like it read aloud?" (Mr Tibb, for Mrs Pruett)`
  )
  expect announcement("{all_answered}, next")
    == "WEDNESDAY EVENING. Up goes the prune mould, and down come five notes."
}

test "a lodger who is answered on Tuesday sends a postscript on Wednesday" {
  monday = "2 5, 6 1, 5 4, 7 2, 3 1, 8 3, 4 1, 9 4"
  expect announcement("{monday}, next")
    == "TUESDAY EVENING. Up goes the blancmange, and down come nine notes. Postscripts tonight: "
      + `Mrs Pruett has slept on "Not while Mother is alive." `
      + `Major Blount has slept on "Certainly not." `
      + `Miss Finch has slept on "In the airing cupboard." M. Aubin has slept on "Just the one."`
  expect announcement("{monday}, next, 13 2, 19 5, next")
    == "WEDNESDAY EVENING. Up goes the prune mould, and down come six notes. Postscripts tonight: "
      + `Mr Tibb has slept on "Over my dead body."`
  expect after("{monday}, next, 13 2, 19 5, next")
    .ends_with(`25 "Where am I to sleep?" (Mr Tibb, for Mrs Pruett)`)
}

test "a lodger sleeps on the answer that they believe now, and not on a canceled one" {
  expect announcement("2 3, 6 2, 1 4, 7 2, next").ends_with("down come five notes.")
  expect announcement("2 3, 6 2, 1 4, 7 2, next, 8 4, 14 2, next").ends_with(
    `six notes. Postscripts tonight: Major Blount has slept on "As soon as it stops wobbling."`
  )
  expect announcement("2 5, 6 1, next, 1 5, 13 1, 14 5, 15 1, next")
    .ends_with(`six notes. Postscripts tonight: Mrs Pruett has slept on "Thursday."`)
}

test "a fresh week forgets the last one's postscripts" {
  expect announcement("2 4, 6 2, next, 12 5, 13 2, next, again, next") == announcement("next")
  expect announcement("2 4, 6 2, next, again, 2 4, 6 2, next") == announcement("2 4, 6 2, next")
}

test "a postscript is replied to, fitted and agreed like any other question" {
  expect after("5 1, 6 5, next, 12 2").starts_with(
    `Floor 2. Major Blount reads: "When would you like it read aloud?" Somebody has got hold of `
      + `the Riot Act. I like it after breakfast. Back comes: "Eleven."`
  )
  expect after("5 1, 6 5, next, 12 2, 13 5").starts_with(
    `Floor 5. Mr Tibb reads: "Eleven." That settles "When would you like it read aloud?" A morning `
      + "audience, while she is fresh. I have begun gargling. In the lift:"
  )
  expect after("5 1, 6 5, next, 12 2, 13 5, agreements").ends_with(
    `Mr Tibb and Major Blount are agreed: "Eleven." Mr Tibb asked "When would you like it read `
      + `aloud?" Major Blount was, for once, answering that.`
  )
}

test "a postscript can be painted on a notice, puzzle its writer, and be contradicted" {
  expect after("5 1, 6 5, next, 12 3").contains("under it: WHEN WOULD YOU LIKE IT READ ALOUD?")
  expect after("5 1, 6 5, next, 12 5")
    .contains(`That is just what I have been wondering myself. Back comes: "I beg your pardon?"`)
  expect after("5 1, 6 5, next, 12 2, 13 5, 1 5, 14 5")
    .contains("an answer to 'When would you like it read aloud?' and it was 'Eleven.'")
}

test "a Major who is accepted at the second time of asking sleeps on that yes" {
  expect announcement("2 4, 6 2, next, 12 1, 13 2, next")
    .ends_with(`six notes. Postscripts tonight: Major Blount has slept on "Only if it is washed."`)
  expect announcement("2 4, 6 2, next, 12 5, 13 2, next").ends_with("down come five notes.")
  expect after("2 4, 6 2, next, 12 1, 13 2, next, 19 5, 20 2, read 2")
    == "FLOOR 2, ACCORDING TO MAJOR BLOUNT "
      + `Monday. I wrote to Mrs Pruett: "May I have your hand?" `
      + `To my "May I have your hand?" Mrs Pruett replied: "Certainly not." Repulsed with losses. `
      + "I have put the ring back on the curtain. "
      + `Tuesday. I wrote to Miss Finch: "Where is the best place to kneel?" `
      + `Tuesday. I wrote to Mrs Pruett: "Would you reconsider my suit?" `
      + `To my "Would you reconsider my suit?" Mrs Pruett replied: "Only if it is washed." `
      + "So it was only the suit! I have had it boiled, with the medals on. "
      + `Wednesday. I wrote to Mrs Pruett: "When may I call upon you?" `
      + `Wednesday. I wrote to Mrs Pruett: "How many children would you like?" `
      + `To my "How many children would you like?" Mrs Pruett replied: "As many as will fit in the `
      + `bath." A regiment! I have measured the bath, and shall drill them in it by fours. `
      + "Nothing further to report. Communications excellent throughout."
}

test "others misread the Major's postscripts, and he acts on their replies" {
  overheard: List<(Str, Str)> = [
    ("12 1", "Somebody wants me to take another look at his suit. I can smell it from here."),
    ("9 3, 12 3", "A gentleman wishes his suit looked over. I do so like to be asked to darn."),
    ("12 5", "My tailor has altered it again. But she chose the cloth, and she visits."),
    ("9 3, 12 3, 13 2", "Carried at the second assault! I have ordered a larger carnation."),
    ("12 5, 13 2", "The old lady holds the pass. I have sent her a brochure about the Matterhorn."),
    (
      "12 1, 13 2, next, 19 5",
      "The parish is giving them away. I could teach them to admire me, in batches.",
    ),
  ]

  for (moves, words) in overheard { expect after("2 4, 6 2, next, {moves}").contains(words) }
}

// ## The bell

test "the help lists the bell, and says that it won't bring a postscript" {
  expect after("help").contains(
    "do the same. ring 3 Once an evening, have floor 3 send an open question again, but never a "
      + "postscript. look See"
  )
}

test "a question that was stopped at the wrong floor can be rung for, and answered" {
  expect after("3 3, ring 3")
    == `You ring for floor 3. Miss Finch sends it again: "Where is my Gladstone?" In the lift: `
      + `1 "When may I expect what I am owed?" (Mrs Pruett, for Mr Tibb) `
      + `2 "May I have your hand?" (Major Blount, for Mrs Pruett) `
      + `4 "How many eggs would you advise?" (M. Aubin, for Mrs Pruett) `
      + `5 "Would you take something in kind?" (Mr Tibb, for Mrs Pruett) `
      + `6 "I beg your pardon?" (Miss Finch) `
      + `7 "Where is my Gladstone?" (Miss Finch, for Major Blount)`
  expect after("3 3, ring 3, notes").contains(`3 "Where is my Gladstone?" is with Miss Finch.`)
  expect after("3 3, ring 3, 7 2, 8 3, agreements")
    == `Miss Finch and Major Blount are agreed: "On the roof." Miss Finch asked "Where is my `
      + `Gladstone?" Major Blount was, for once, answering that.`
  expect after("3 3, ring 3, 7 2, 8 3, read 3")
    == `FLOOR 3, ACCORDING TO MISS FINCH Monday. I wrote to Major Blount: "Where is my Gladstone?" `
      + `A note came: "Where is my Gladstone?" That is just what I have been wondering myself. `
      + `I wrote back: "I beg your pardon?" To my "Where is my Gladstone?" Major Blount replied: `
      + `"On the roof." And he has no head for heights. I have borrowed a ladder and pinned up my `
      + "skirt. It is such a comfort to live among people who understand one."
}

test "a ring passes over the questions that are in the lift" {
  expect after("2 1, next, ring 2")
    .starts_with(`You ring for floor 2. Major Blount sends it again: "May I have your hand?"`)
  expect after("2 1, next, ring 2, 8 3, 12 4").contains(`Back comes: "Certainly not."`)
  expect after("2 1, next, ring 2, 8 3, 12 4, next, ring blount")
    .ends_with(`19 "Where is the best place to kneel?" (Major Blount, for Miss Finch)`)
}

test "a settled question can't be rung for, until a conflict reopens it" {
  expect after("2 3, 6 2, ring 2") == "Major Blount has nothing to send again."
  expect after("2 3, 6 2, ring 2, 1 4, 7 2, ring 2")
    .ends_with(`9 "May I have your hand?" (Major Blount, for Mrs Pruett)`)
}

test "a reply to either note is a reply to that question" {
  expect after("5 1, ring 5, 7 3, 6 2, 8 5, agreements")
    == `Major Blount and Mrs Pruett are agreed: "Only if it is washed." Major Blount asked "May I `
      + `have your hand?" Mrs Pruett was answering "Would you take something in kind?" `
      + `Mr Tibb and Miss Finch are agreed: "Yes, and the sooner the better." Mr Tibb asked "Would `
      + `you take something in kind?" Miss Finch was, for once, answering that.`
  expect after("5 1, ring 5, 7 3, 6 5, agreements")
    .ends_with("Mrs Pruett was, for once, answering that.")
}

test "a question that was rung for can go on its own poster" {
  expect after("next, 8 1, ring 3, 12 3, agreements")
    == `Miss Finch and a like-minded person are agreed: "What shall I put on the poster?" `
      + `Miss Finch asked "What shall I put on the poster?" Miss Finch was only asking.`
}

test "a ring is refused for the first reason that applies, and isn't used up by that" {
  no_floor = "Name a floor from 1 to 5, or a lodger, such as Finch."
  expect after("ring 1") == "Mrs Pruett has nothing to send again."
  expect after("ring 1, ring 9") == no_floor and after("ring 1, ring 9, ring") == no_floor

  rung = "ring 1, ring 9, ring, 1 5, ring pruett"
  expect after(rung).starts_with(
    `You ring for floor 1. Mrs Pruett sends it again: "When may I expect what I am owed?" In the`
  )
  expect after("{rung}, 2 1, ring 2") == "Cook allows one ring an evening."
  expect after("{rung}, 2 1, ring 2, ring 3") == "Cook allows one ring an evening."
  expect after("{rung}, ring 9") == no_floor

  expect after("1 5, next, next, next, ring 1") == "It's Thursday, and the lift has stopped."
  expect after("1 5, next, next, ring 1, next, ring 2")
    == "It's Thursday, and the lift has stopped."
  expect after("next, next, next, ring") == no_floor
}

test "a lodger whose only stopped question is a postscript says that it can't be sent twice" {
  unstopped = "3 2, 6 3, next, ring 3"
  expect after(unstopped) == "Miss Finch has nothing to send again."

  stopped = "{unstopped}, 12 1, ring 3"
  expect after(stopped)
    == "Miss Finch never sends a postscript twice, and has nothing else to send."

  // That doesn't use up the ring, and the other refusals come first.
  expect after("{stopped}, 9 1, ring 3").starts_with(
    `You ring for floor 3. Miss Finch sends it again: "What shall I put on the poster?"`
  )
  expect after("{stopped}, 9 1, ring 3, ring 3") == "Cook allows one ring an evening."
  expect after("{stopped}, next, next, ring 3") == "It's Thursday, and the lift has stopped."
}

test "again starts with a fresh ring, and an unused one doesn't keep" {
  expect after("1 5, ring 1, again, 1 5, ring 1") == after("1 5, ring 1")

  tuesday = "1 5, ring 1, again, 1 5, 2 1, next, ring 1"
  expect after(tuesday)
    .ends_with(`13 "When may I expect what I am owed?" (Mrs Pruett, for Mr Tibb)`)
  expect after("{tuesday}, ring 2") == "Cook allows one ring an evening."
}

// ## Thursday

// A week that wins every wager, and in which M. Aubin's postscript is answered.
const winning_week = "1 2, 6 4, 2 1, 5 3, 7 5, 8 2, 3 2, 4 3, next, "
  + "14 1, 19 4, 10 1, 13 3, 11 3, 20 5, 12 5, 21 2, next, "
  + "15 1, 23 4, 24 4, 27 1, 28 2, 25 2, 9 3, 29 4, 22 5, 30 3, 26 2, 31 4, 18 1, 32 5, next"

test "a week that wins all five wagers has every happy ending" {
  story = after(winning_week)
  expect story.contains(
    "Miss Finch is on the roof, calling softly. A kipper pudding has been there for hours, "
      + "and Gladstone has come to sit with it. She carries him off in triumph, marvelling at how "
      + "well informed the Major is. "
      + "M. Aubin offers his pudding to the judges of the Pudding Society. It is light, it is "
      + "golden, and it has a very shapely ankle. He is given the gold medal, and declares that "
      + "he owes it all to the clear advice of his neighbours. "
      + `Mr Tibb hands Mrs Pruett a parcel. "How many?" she says, thinking of shillings. "Two, so `
      + `that neither is lonely," says he, thinking of sheets. It is just what she was promised. `
      + "She signs his receipt, and locks the parcel unopened in the cash box, where it will be "
      + "the only poetry ever to hold its value. "
      + "The moment it stops wobbling, Mrs Pruett is listening for the rent, and there comes a "
      + `knock. "You know what I've come about," says a voice. "I should think I do," she says `
      + `through the door, "and I've waited long enough. I'll have the lot, now, and regularly `
      + `from here on." The Major has the banns read that Sunday. Mrs Pruett, who has never gone `
      + "back on terms, supposes that it's one way of keeping a lodger. "
      + `The cat on the poster who says "What shall I put on the poster?" is elected to the `
      + `borough council. The postman reads "How many sheets would satisfy you?" on the front `
      + "door, and goes home to think about his life. "
      + "M. Aubin leaves his eggshells with the undertaker, to be scattered over Mr Tibb's dead "
      + "body when convenient. "
      + "At dinner, everybody is privately pleased at how well they've been understood."
  )
  expect story.contains(
    "Agreements at cross purposes: 12. Found out by: nobody. "
      + "You have won 5 of Cook's 5 wagers. She pays in silence, and writes to recommend you to "
      + "the Foreign Office."
  )
  expect after("{winning_week}, {each("17 1", "next")}")
    == "It's Thursday, and the lift has stopped."
  expect after("{winning_week}, read 2").starts_with("FLOOR 2, ACCORDING TO MAJOR BLOUNT")
}

test "a stocking that isn't washed and a wrong sum are near misses" {
  story = after(winning_week.replace("14 1,", "14 5,").replace("11 3,", "11 2,"))
  expect story.contains(
    "M. Aubin offers his pudding to the judges of the Pudding Society. The texture is "
      + "sublime, but the judges can't get past what it was boiled in, or wasn't. It is Highly "
      + "Commended, from a distance. "
      + `Mr Tibb hands Mrs Pruett a parcel. "How many?" she says, thinking of shillings. "None `
      + `whatever," says he, thinking of sheets. It isn't the sum that she had in mind, and she `
      + "has always known that poets can't count. She tells him to take it away and add it up "
      + "again."
  )
  expect story.contains(
    "You have won 3 of Cook's 5 wagers. She pays up, and takes to delivering her own letters."
  )
}

test "the cat is with the pudding, and the Major kneels in it" {
  story = after("3 2, 6 3, next, 8 5, 13 2, next, 17 5, 19 4, next")
  expect story.contains(
    "Miss Finch is on the roof, calling softly. She has just missed him, she is sure. He is "
      + "under M. Aubin's bed, gazing at a kipper pudding. "
      + "The Major, rehearsing, goes down on one knee in something warm. The Pudding Society "
      + "examines the knee, and finds it promising, but can't award a medal to trousers."
  )
}

test "two lodgers who found out are both named" {
  story = after("4 5, 6 4, 2 1, 7 2, 5 3, 8 2, 3 2, 10 3, ring 5, 11 2, 12 3, next, next, next")
  expect story.contains("They go to it, as it can't be moved. One of them is later rescued")
  expect story.contains(
    "At dinner, the hatch gets a long, hard look from Major Blount and Miss Finch. One "
      + "doesn't discuss one's letters at table, so it goes no further."
  )
  expect story.contains("Agreements at cross purposes: 0. Found out by: Major Blount, Miss Finch.")
}

test "one wager is a start" {
  story = after("1 2, 6 4, 2 1, 7 3, 8 1, next, 9 4, next, next")
  expect story.contains("[x] Perfect the pudding.")
  expect story.contains(
    "You have won 1 of Cook's 5 wagers. She says that it's a start, and lets you scrape the "
      + "bowl."
  )
}

test "a Major who is found on the roof, or asleep, isn't also kept in his room" {
  kneeling = after("2 1, 6 2, 3 2, ring 3, 8 2, 7 3, next, 9 2, 13 5, next, 17 2, next")
  expect kneeling.contains("Miss Finch is on the roof, calling softly. She feels whiskers")
  expect kneeling.contains(
    "while Mother is alive. He counts the biscuit, reads the obituaries twice, and prays for snow."
  )

  sleeping = after("2 1, 6 2, 5 2, 7 3, next, next, next")
  expect sleeping.contains("Miss Finch is on top of the sleeping Major")
  expect sleeping.contains(
    "doesn't know when to call. He has the carnations stand by until they drop."
  )
}

test "the Major can knock, or marry, while Mr Tibb's voice is still wobbling" {
  knocking = after("5 1, 6 2, 2 1, 7 5, next, 14 4, 15 5, next, 17 4, 21 2, next")
  expect knocking.contains("The moment it stops wobbling, the Major knocks at Mrs Pruett's door.")
  expect knocking.contains("whether his voice has stopped wobbling. It hasn't")

  expect after("1 4, 6 1, 2 1, 7 2, next, next, 16 4, 20 2, next")
    .contains("The moment it stops wobbling, Mrs Pruett is listening for the rent")
}

test "Thursday remembers the doctor whom Mrs Pruett sent round" {
  tuesday = "1 5, 2 5, 7 1, next, 13 2, 14 1"
  expect after(tuesday).contains("I have sent round a doctor at my own expense.")
  expect after("{tuesday}, next, next").contains(
    "As Mr Tibb's mother had no doctor whatever until this week, Mrs Pruett gives her another "
      + "twenty years"
  )
}
