# Notes in the Dumbwaiter

A farce for the terminal. You work the food lift in a boarding house. For three evenings, five
lodgers send unsigned notes about rent, recipes, a missing cat and marriage, and you choose where
each one stops. Whoever gets a reply takes it as the answer to their own latest question, and acts
on it. On Thursday it all comes due, and Cook has five wagers that it won't end well.

    stet build
    tmp/main

Type a line at a time. On Monday, try `send 5 to 1` and then `send 6 to 2`:

    Floor 1. Mrs Pruett reads: "Would you take something in kind?"
      | Mr Tibb means to pay me in something other than money. I know what his
      | things are like.
    Back comes: "Only if it is washed."

    Floor 2. Major Blount reads: "Only if it is washed."
    That settles "May I have your hand?"
      | A fair condition. I have drawn carbolic from stores, and done both to be
      | safe.

| Type | To |
|-|-|
| `send 2 to 1`, `2 1` or `2 pruett` | stop note 2 at floor 1 |
| `ring 3` | once an evening, have floor 3 send an open question again, but never a postscript |
| `look` | see each floor's open questions, and the lift |
| `read 3` | read floor 3's perfectly sensible version |
| `agreements` | see what's agreed, and what each side meant |
| `wagers` | see what to steer for. All five can be won in one week |
| `notes` | see where every note is |
| `next` | go on to the next day |
| `again`, `help`, `quit` | start afresh, see the rules, or leave |

Nothing is random, and nothing is saved.

## What answers what
| Reply | Answers |
|-|-|
| "Yes, and the sooner the better", "Only if it is washed", "Certainly not" | whether |
| "Not while Mother is alive", "When the floor is dry", "As soon as it stops wobbling" | whether, when |
| "Over my dead body" | whether, where |
| "Thursday", "At midnight" | when |
| "Eleven" | when, how many |
| "In the airing cupboard", "On the roof", "At the vicarage", "Under the bed" | where |
| "Just the one", "None whatever", "Two, so that neither is lonely", "As many as will fit in the bath" | how many |

A question that begins "May I", "Would you" or "Is it" asks whether. Any note at all answers a "What
shall I...?" Otherwise a reply answers only what the table gives it, even where English might allow
more. So a bare "Thursday" doesn't answer "May I have your hand?"

## Postscripts
A lodger who has an answer to Monday's question sleeps on it. As Tuesday and Wednesday begin, they
send the postscript that their belief then calls for, unless they've sent it already. While Monday's
question is open, they send none.

| Lodger | Believes | Postscript | For |
|-|-|-|-|
| Mrs Pruett | "Not while Mother is alive" | How many doctors are attending her? | Mr Tibb |
| | anything else | Where will you leave the money? | Mr Tibb |
| Major Blount | a yes of some sort | How many children would you like? | Mrs Pruett |
| | anything else | Would you reconsider my suit? | Mrs Pruett |
| Miss Finch | the roof or the vicarage | When could you come out with me? | Major Blount |
| | anything else | May I search your bedroom? | Major Blount |
| M. Aubin | eleven or the bathful | Where can one hide the shells? | Mr Tibb |
| | anything else | How many kippers would be too many? | Mrs Pruett |
| Mr Tibb | a yes of some sort | When would you like it read aloud? | Mrs Pruett |
| | anything else | Where am I to sleep? | Mrs Pruett |

A yes of some sort is "Yes, and the sooner the better", "Only if it is washed", "When the floor is
dry" or "As soon as it stops wobbling".

A postscript is a question like any other, except that the bell won't bring it again. It arrives as
its writer's latest. It can count towards the 12 agreements of Cook's fifth wager, and its answer is
acted on when Thursday comes. It stays even if a conflict cancels Monday's answer, so a change of
mind on Tuesday can bring the other one.

The Major has a second chance. While he believes a yes of some sort to "Would you reconsider my
suit?", he counts as accepted: for the wedding, on Thursday, and for Wednesday's postscript. Try
`2 4`, `6 2`, `next`, `12 1`, `13 2` and `next`.

## The bell
If you've stopped a question at the wrong floor, ring for its writer. They take the latest of their
open questions that isn't in the lift, and write it out on a new note. The first note stays where it
is, and a reply to either is a reply to that question. Try `3 3`, `ring 3`, `7 2` and `8 3`.

Cook allows one ring an evening, and it doesn't keep. A ring that's refused doesn't use it up. The
bell passes over postscripts, since a lodger never sends the same one twice in a week. If there's
nothing else to send, the refusal says so.

## What's proved
These are about the state of the game. How that's put into words on the screen is only tested. A
lodger's mind is their questions, the answers that they believe, and the notes that they remember.

**Notes**
- A note's wording never changes, and no note is lost, until `again` starts a new week. Each has
  one place. A delivery moves that note from the lift to the chosen floor, where it stays, and moves
  no other.
- A note is always for the question that it was written for, wherever it goes. For a reply, that's
  the question that its writer was answering, and a reply that's repeated is for the last that they
  answered in those words. A question or a puzzled note is written for none.
- Any note in the lift can be delivered until Thursday, and a refused delivery changes nothing.
- `next` moves on one day, and all that happens is that the new day's questions and postscripts are
  asked.
- A lodger sends a postscript just when Tuesday or Wednesday begins, their own beliefs call for it
  as above, and they haven't sent it yet.
- No postscript is sent twice in a week. Any other question is sent again only when it's rung for.

**The bell**
- A ring adds one note to the lift, and leaves every other where it was. The new note asks the
  lodger's latest open question that isn't in the lift, and isn't a postscript. No mind or agreement
  changes.
- A ring for a real floor is refused just when it's Thursday, tonight's ring is used or the lodger
  has no such question. The first of those that applies is the reason. A refused ring changes nothing.
- That last reason is "nothing to send" only if all the lodger's open questions are in the lift.
  Otherwise one that isn't is a postscript, and the reason is that those aren't sent twice.
- The bell brings one note an evening at most, and each evening starts with its ring unused.
- The lift never holds the same question twice.

**Lodgers**
- A lodger fits a note to the latest open question that it could answer, whenever there is one.
- Otherwise they put one note back in the lift. It's a reply if they were sent somebody else's
  question, or were asked about a reply that they've written (the second, if two are quoted). In
  every other case it's puzzled, and if they were sent a reply, it quotes that.
- A note that isn't fitted is a conflict just when it could answer a settled question, and doesn't
  repeat the answer to one. A "What shall I...?" counts for neither. A conflict reopens the most
  recently settled such question. Any other unfitted note leaves their questions and answers alone.
- The words on the poster or the door never decide whether a reply conflicts, or with what.
- Each question that has been asked is either open or settled, and never both.
- A lodger knows of a mix-up just when they've met a conflict. That takes two different replies on
  their own floor that could answer one of their questions. A delivery changes nothing that the
  other floors know.
- A lodger remembers receiving just the notes on their floor, and each note that they remember
  writing is one that they wrote. A floor's version is made from that lodger's mind alone.

**Agreements and wagers**
- The agreements are just the answers that the lodgers believe, and each rests on a note that lies
  on its asker's floor.
- Each of the first four wagers is won just when the agreements that stand meet its conditions. That
  Cook's printed terms give the conditions of all five is only tested.
- The agreements that count as at cross purposes are just those whose note wasn't written for that
  very question. The fifth wager is won just when there are at least 12, and nobody knows of a
  mix-up.

**Commands**
- Only `send`, `next` and `again` can move a note or change a mind, and `ring` only adds a note. A
  line that isn't understood changes nothing.
- No line can crash the game, however the week has gone. That doesn't cover running out of memory,
  printing the opening, or reading and writing the terminal.

## What's only tested
The proofs rely on the first three of these, and wouldn't catch a mistake in them.
- Which words could grammatically answer which question. That's compared with a plain model for
  every question and reply, and over 1,200 weeks: 300 random, 300 played to win, 300 spent changing
  people's minds, and 300 with the bell. The model also checks the order of each evening's notes.
- Which reply each lodger gives. All that's proved is that it suits the question.
- Which command a line is taken for.
- That the program passes each line to one game, and prints each response.
- All that's printed. Over many weeks, the tests check the floors, the lift, the notes, the
  agreements and the wagers after every move, that each evening says who has slept on what, that a
  version quotes just its own floor's notes and voices its doubts only after a conflict, and that
  Thursday has the endings that are due, and a scene for just the postscripts whose answers stand.
- That a lodger speaks of an answer as if it came from whoever they asked, that Thursday doesn't
  call an answered lodger unanswered, that nothing said of a postscript hints at a mix-up, and that
  its scene keeps clear of what the others decide. These four tests only look for telltale words.
- That no scene before Thursday's dinner keeps a lodger in one place when another puts them
  somewhere else, or says that there's none of something that a lodger has provided. Two tests read
  the scenes of 1,000 weeks for these, also by telltale words. A third checks that the time in a
  scene waits on just what the reply did.
- That Cook judges by the terms that she prints. A test reads all five off the screen, judges 400
  weeks by their words, and compares that with her ticks. It fails on words that it can't read.
- That all five wagers can be won in one week, and that an honest lift wins none. That's tried with
  the notes delivered promptly, and in 600 random orders, half of them with the bell.

Beyond that, the prose has only been read over, to see that it gives nothing away and that
Thursday's scenes agree in other ways.
