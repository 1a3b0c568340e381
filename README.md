# Notes in the Dumbwaiter

This is a farce that you play in a terminal. You work the food lift in a boarding house, where five
lodgers send each other unsigned notes about rent, recipes, a missing cat and marriage. You choose
where each note stops. Whoever gets a reply takes it as the answer to a question of their own, and
acts on it. The fun is in steering them into agreements that neither side meant, and then reading
each floor's perfectly sensible version of what happened.

Mrs Pruett, the landlady, lives on floor 1. Major Blount, on floor 2, is in love with her. Miss
Finch, on floor 3, has lost her cat, Gladstone. M. Aubin, on floor 4, is inventing a kipper pudding.
Mr Tibb, on floor 5, is a poet who owes the rent.

You have three evenings, from Monday to Wednesday. On Thursday everything comes due. Cook has bet
against five outcomes, and your aim is to bring them about. Nothing is random, and nothing is saved.

## How to play
Build the game and start it:

    stet build
    tmp/main

It opens with a welcome, the help and a list of the floors, which aren't shown here. The opening
ends with Monday's notes:

    In the lift:
       1  "When may I expect what I am owed?" (Mrs Pruett, for Mr Tibb)
       2  "May I have your hand?" (Major Blount, for Mrs Pruett)
       3  "Where is my Gladstone?" (Miss Finch, for Major Blount)
       4  "How many eggs would you advise?" (M. Aubin, for Mrs Pruett)
       5  "Would you take something in kind?" (Mr Tibb, for Mrs Pruett)

Type `send 5 to 1` to take Mr Tibb's question to Mrs Pruett. The game prints:

    Floor 1. Mrs Pruett reads: "Would you take something in kind?"
      | Mr Tibb means to pay me in something other than money. I know what his
      | things are like.
    Back comes: "Only if it is washed."

    In the lift:
       1  "When may I expect what I am owed?" (Mrs Pruett, for Mr Tibb)
       2  "May I have your hand?" (Major Blount, for Mrs Pruett)
       3  "Where is my Gladstone?" (Miss Finch, for Major Blount)
       4  "How many eggs would you advise?" (M. Aubin, for Mrs Pruett)
       6  "Only if it is washed." (Mrs Pruett)

Now type `send 6 to 2` to take her reply to the Major, who has just proposed to her:

    Floor 2. Major Blount reads: "Only if it is washed."
    That settles "May I have your hand?"
      | A fair condition. I have drawn carbolic from stores, and done both to be
      | safe.

    In the lift:
       1  "When may I expect what I am owed?" (Mrs Pruett, for Mr Tibb)
       2  "May I have your hand?" (Major Blount, for Mrs Pruett)
       3  "Where is my Gladstone?" (Miss Finch, for Major Blount)
       4  "How many eggs would you advise?" (M. Aubin, for Mrs Pruett)

You type one command on each line.

| Command | What it does |
|-|-|
| `send 2 to 1`, `2 1` or `2 pruett` | Stops note 2 at floor 1, where it stays. |
| `ring 3` | Has floor 3 send a question again. |
| `look` | Shows the lift, and the questions that each floor still has open. |
| `read 3` | Shows floor 3's version of the correspondence. |
| `agreements` | Shows what has been agreed, and what each side meant. |
| `wagers` | Shows Cook's wagers, and which you're winning. |
| `notes` | Shows where every note is. |
| `next` | Goes on to the next day. Notes stay in the lift, and questions stay open. |
| `again` | Starts the week afresh. |
| `help` | Shows the rules and the commands. |
| `quit` | Ends the game, as the end of its input does. |

## The rules
### Questions and replies
Each lodger asks one question every evening, and it's open until a note settles it. A lodger takes
a note as the answer to the latest of their open questions that it could answer, and supposes that
it came from whoever they asked. That makes an agreement. This table says what can answer what.

| Reply | Answers |
|-|-|
| "Yes, and the sooner the better", "Only if it is washed", "Certainly not" | whether |
| "Not while Mother is alive", "When the floor is dry", "As soon as it stops wobbling" | whether, when |
| "Over my dead body" | whether, where |
| "Thursday", "At midnight" | when |
| "Eleven" | when, how many |
| "In the airing cupboard", "On the roof", "At the vicarage", "Under the bed" | where |
| "Just the one", "None whatever", "Two, so that neither is lonely", "As many as will fit in the bath" | how many |

A question that begins "May I", "Would you" or "Is it" asks whether. A reply answers only what the
table gives it, even where English might allow more, so a bare "Thursday" doesn't answer "May I have
your hand?"

Two questions ask for a **notice**. On Tuesday Miss Finch asks what to put on the poster for her
cat, and on Wednesday Mrs Pruett asks what to paint on the front door. Any note at all will do for a
notice. If it's somebody's question, that question gets no reply, and stays open. An answer that
isn't a notice is a **belief**.

A lodger who can't use a note as an answer writes back. If it's somebody else's question, they reply
to it. They're creatures of habit, and each has one reply for every "whether", one for every "when",
and so on. If the note asks what they meant by a reply of their own, they write that reply again.
Anything else gets a puzzled note.

### Conflicts
A **conflict** is a second, different reply to a question that was settled. It happens when a reply
fits none of the lodger's open questions, and repeats none of their beliefs, but could stand in for
one. The latest such belief is canceled, along with its agreement, and its question is open again as
their latest. That lodger knows of a mix-up for the rest of the week, though they tell nobody.
Notices play no part in conflicts.

### Postscripts
A lodger who has an answer to Monday's question sleeps on it. As Tuesday and Wednesday begin, they
send the extra question, or **postscript**, that their belief then calls for, unless they've sent it
already. While Monday's question is open, they send none.

| Lodger | Believes | Postscript | For |
|-|-|-|-|
| Mrs Pruett | "Not while Mother is alive" | How many doctors are attending her? | Mr Tibb |
| | anything else | Where will you leave the money? | Mr Tibb |
| Major Blount | a yes of some sort | How many children would you like? | Mrs Pruett |
| | anything else | Would you reconsider my suit? | Mrs Pruett |
| Miss Finch | the roof or the vicarage | When could you come out with me? | Major Blount |
| | anything else | May I search your bedroom? | Major Blount |
| M. Aubin | eleven or the bathful | Where can one hide the shells? | Mr Tibb |
| | anything else | How many kippers would be too many? | Mrs Pruett |
| Mr Tibb | a yes of some sort | When would you like it read aloud? | Mrs Pruett |
| | anything else | Where am I to sleep? | Mrs Pruett |

A yes of some sort is "Yes, and the sooner the better", "Only if it is washed", "When the floor is
dry" or "As soon as it stops wobbling".

A postscript arrives as its writer's latest question, and is answered like any other. If a conflict
cancels Monday's answer, the postscript stays, and so does any answer to it. So a change of mind on
Tuesday can bring the other postscript too.

The Major has a second chance. While he believes a yes of some sort to "Would you reconsider my
suit?", he counts as accepted, and it's that yes that he sleeps on. To see it in a new week, type
`2 4`, `6 2`, `next`, `12 1`, `13 2` and `next`.

### The bell
If you've stopped a question at the wrong floor, ring for its writer. They take the latest of their
open questions that isn't in the lift, and write it out on a new note. A reply to either note is a
reply to that question. To see it in a new week, type `3 3`, `ring 3`, `7 2` and `8 3`.

Cook allows one ring an evening, and you can't save it for another. The bell passes over
postscripts, since a lodger never sends the same one twice in a week.

### Cook's wagers
On Thursday the lift stops, everybody acts on their agreements, and Cook settles up. You can still
read everything. All five wagers can be won in one week.

1. Marry off the Major. He has to be accepted, with a yes of some sort, and to call at the very time
   when Mrs Pruett expects her rent. "Not while Mother is alive" doesn't count as a time.
2. Find the cat. Miss Finch has to look wherever M. Aubin leaves his kipper pudding.
3. Settle the rent. Mr Tibb needs a yes of some sort to paying in kind, and has to write as many
   sheets as Mrs Pruett expects shillings.
4. Perfect the pudding. It needs eleven eggs and a washed stocking, and the Major mustn't kneel in
   it.
5. Have at least 12 agreements at cross purposes, while nobody knows of a mix-up. An agreement is at
   cross purposes unless its note was written in answer to that very question.

Two lodgers have the same time, place or number only if they were given the same words.

## What is proved
`stet prove` shows that the following hold however the game is played. They're about the state of
the game, and not about the words on the screen.

**Notes don't change.** Until the week is started afresh, no note is lost, and nothing about a note
changes but its one place. Any note in the lift can be delivered until Thursday. It goes to the
floor that you chose and stays there, no other note moves, and no other floor learns anything.

**No note is ignored.** A lodger fits it to the latest open question that it could answer, or else
writes one note back. Conflicts and postscripts come just when the rules above say. Nobody knows of
a mix-up unless two different replies that could answer one of their questions lie on their floor. A
lodger remembers receiving just the notes on their floor, and their version is made from what they
know and from nothing else.

**The bell keeps to its rules.** It brings one note an evening at most, which asks the question that
the rules say, and it changes nobody's mind. A question is only sent again when it's rung for, and a
postscript never is.

**The score is right.** The agreements are just the lodgers' answers, and each rests on a note that
lies on its asker's floor. Each wager is won just when its conditions are met.

**Typing does no harm.** Only `send`, `next` and `again` can move a note or change a mind. A move
that's refused, or a line that isn't understood, changes nothing. No line can crash the game, though
that doesn't cover running out of memory, printing the opening, or reading and writing the terminal.

## What is only tested
`stet test --scripts` runs the tests, which play thousands of generated weeks. One of them compares
the game with a plain model of the rules after every move.

The proofs take four things on trust, and wouldn't catch a mistake in them. These are who asks what
on which evening, which words can answer which question, which reply each lodger gives, and which
command a line is taken for.

Everything that's printed is only tested, and so is the loop that passes each line to the game. The
tests check that the screen shows how the house stands, that a floor's version quotes just what that
floor sent and received, and that Thursday has the scenes that are due. One reads Cook's terms off
the screen, and checks that she judges by them. Others show that all five wagers can be won in one
week, and that a lift which takes each note where it was meant to go wins none, in 600 random orders
of delivery.

The tests of the prose only look for telltale words. They check that lodgers speak of an answer as
coming from whoever they asked, that nothing said of a postscript hints at a mix-up, and that
Thursday's scenes don't deny an answer or a deed. They also check that no scene before dinner keeps
a lodger in one place when another puts them somewhere else. Beyond that, the prose has only been
read over.
