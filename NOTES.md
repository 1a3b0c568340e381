# Notes

## Rules that must always hold
1. A note's wording never changes.
2. A note is in exactly one place at a time: the lift, or the floor where I stopped it.
3. A lodger takes a note as the answer to the latest open question that it could grammatically
   answer, and to no other.
4. No note is ignored. One that answers nothing gets a note back.
5. Nobody learns of a mix-up without receiving conflicting information.
6. A floor's version of the correspondence tells only what that floor sent and received.
7. The agreements are just the lodgers' answers, which are their beliefs and their notices.
8. Only `send`, `next` and `again` can move a note or change a mind. `ring` only adds a note.
9. Cook judges by the terms that she prints.
10. All five wagers can be won in one week, and an honest lift wins none.
11. A lodger sends a postscript just when their own belief calls for it as Tuesday or Wednesday
    begins, and never the same one twice in a week. What other floors know makes no difference.
12. A ring adds one note to the lift, and leaves every other note where it was.
13. The bell brings one note an evening at most, and a refused ring changes nothing, so it doesn't
    use up the ring.
14. No scene before Thursday's dinner keeps a lodger in one place when another puts them somewhere
    else.
15. What's on a lodger's notice never decides whether a reply conflicts.
16. A note is always for the question that it was written for, wherever it goes.

## Other rules
- A note that fits no open question, and is itself a question that the reader can answer, gets a
  reply. Every other note that doesn't fit gets a puzzled one, unless it asks about the reader's own
  reply, as below.
- Conflicting information is a second, different reply to a question that the lodger thought was
  settled, arriving when no open question could take it.
- There are three evenings of notes, and the week ends on Thursday, when everything that was agreed
  comes due.
- A lodger's reply depends only on the form of the question: whether, when, where, how many or what.
- Each question has a deed of its own for each reply that could answer it.
- A postscript is a question like any other, except to the bell. Postscripts are numbered after the
  evening's five usual notes, from floor 1 up, and a floor's version dates each by the evening when
  it was sent.
- If a conflict cancels Monday's answer, a postscript already sent stays, and so does its answer.
- While the Major believes a yes of some sort to "Would you reconsider my suit?", he counts as
  accepted, and it's that yes that he sleeps on. His Monday agreement stays as it was.
- On Thursday each postscript whose answer stands has a short paragraph, from floor 1 up, just
  before dinner. Its writer acts on that answer, even if they've since changed their mind about
  Monday's, and it mustn't contradict the other scenes.
- Any note at all, even a question or a puzzled note, answers an open "What shall I...?" A question
  that's used up in that way gets no reply, and stays open for its asker.
- A note can go to its own writer's floor, and is treated like any other. A lodger doesn't reply to
  their own question, but is puzzled by it.
- A lodger believes that an answer came from whoever they meant to ask.
- A puzzled note that quotes a reply gets that reply again, on a new note, from anyone who has
  written those words. If it quotes two, it's about the second. Anyone else begs its pardon. The new
  note is meant for the last question that its writer answered in those words.
- A reply conflicts with the most recently settled question that it could answer, unless the lodger
  already believes those same words. The answer to a "What shall I...?" is a notice. Its words don't
  count as believed, and nothing conflicts with it.
- A conflict cancels that agreement, and makes the question the lodger's latest open one. They know
  of a mix-up for the rest of the week, but tell nobody.
- Notes stay in the lift, and questions stay open, from one evening to the next. On Thursday nothing
  can be delivered, but everything can still be read.
- An agreement is at cross purposes unless its note was written in answer to that very question. So
  a question or a puzzled note that's taken for a notice counts towards the fifth wager, which
  needs 12.
- For postscripts, for the wagers and on Thursday, "a yes of some sort" is "Yes, and the sooner the
  better", "Only if it is washed", "When the floor is dry" or "As soon as it stops wobbling".
- Two lodgers have the same time, place or number only if they were given the same words.
- "Not while Mother is alive" names no time. It doesn't win the wedding, even if Mrs Pruett and the
  Major were both told it. An accepted Major who is to call then doesn't knock on Thursday, and has
  a scene of his own.
- The Major kneels wherever he was told to, accepted or not, except "Over my dead body".
- A ring has the lodger write out their latest open question that isn't in the lift, and isn't a
  postscript, on a note with the next number. A reply to either note is a reply to that question.
  Nobody's open questions, their order, their answers or their version change.
- An unused ring doesn't keep, and `again` starts with a fresh one.
- A ring is refused for the first of these that applies: no such floor, it's Thursday, tonight's ring
  is used, or the lodger has nothing to send. If that's so and they have an open postscript that
  isn't in the lift, the refusal says that they never send a postscript twice.
- The game ends with `quit` or the end of its input, and exits with 0.
