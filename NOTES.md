# Notes

## Rules that must always hold
1. A note's wording never changes, and nor does the question that it was written for.
2. A note is in exactly one place at a time: the lift, or the floor where the player stopped it.
3. No note is ignored. A lodger takes it as the answer to the latest open question that it could
   grammatically answer, and to no other. If there's none, they write a note back.
4. Nobody learns of a mix-up without receiving conflicting information, and what's on a notice never
   decides whether a reply conflicts.
5. A floor's version of the correspondence tells only what that floor sent and received.
6. The agreements are just the lodgers' answers, which are their beliefs and their notices.
7. Only `send`, `next` and `again` can move a note or change a mind. A ring only adds one note to
   the lift.
8. The bell brings one note an evening at most. A refused ring changes nothing, so it doesn't use up
   the ring.
9. A lodger sends a postscript just when their own belief calls for it as Tuesday or Wednesday
   begins, and never the same one twice in a week. What other floors know makes no difference.
10. Cook judges by the terms that she prints.
11. All five wagers can be won in one week, and an honest lift wins none.
12. No scene before Thursday's dinner keeps a lodger in one place when another puts them somewhere
    else.

## Other rules
- A note can go to its own writer's floor, and is treated like any other.
- Each question has a deed of its own for each reply that could answer it.
- A puzzled note that quotes two replies asks about the second. A lodger who has never written those
  words begs its pardon. One who has writes them on a new note, which is meant for the last question
  that they answered in those words.
- Postscripts are numbered after the evening's five usual notes, from floor 1 up. A floor's version
  dates each by the evening when it was sent.
- A Major who is accepted at the second time of asking has two agreements: Monday's refusal, and the
  yes.
- A ring is refused for the first of these that applies: there's no such floor, it's Thursday,
  tonight's ring is used, or the lodger has nothing to send. In that last case, if they have an open
  postscript that isn't in the lift, the refusal says that they never send a postscript twice.
- On Thursday each postscript whose answer stands has a short paragraph, from floor 1 up, just
  before dinner. Its writer acts on that answer, even if they've since changed their mind about
  Monday's, and it mustn't contradict the other scenes.
- An accepted Major who mayn't call "while Mother is alive" doesn't knock on Thursday, and has a
  scene of his own.
- The Major kneels wherever he was told to, accepted or not, except "Over my dead body".
- The game exits with 0 when it ends. If it's started with an operand, it refuses, and exits with 2.
