# Reviews

## 2027-01-09: the whole game, with postscripts and the bell (0626c46)
No bug found. Inputs below are typed a line at a time.

### For the owner to decide
1. **The bell won't bring back a lost postscript.** This is the open question in NOTES.md, and it
   can cost a player a reply, which is what the bell is meant to prevent.
   - After `3 2`, `6 3`, `next`, `12 1` and `ring 3`, the game says "Miss Finch has nothing to send
     again", though "When could you come out with me?" is open, and isn't in the lift.
   - After `3 2`, `6 3`, `next`, `9 1`, `12 1` and `ring 3`, she sends the older question about the
     poster, and the evening's ring is spent. The bell's ticket, read alone, asks for the postscript.
   - README.md gives the exception, but the game never does. Its help says only "have floor 3 send
     an open question again". If the exception stays, should the game say so?
2. **On Thursday the Major can keep to his room and also be on the roof.** README.md says that the
   scenes have only been read over for agreement. Type `2 1`, `6 2`, `3 2`, `ring 3`, `8 2`, `7 3`,
   `next`, `9 2`, `13 5`, `next`, `17 2` and `next`.
   - Miss Finch finds him kneeling on the roof, and three paragraphs later "He keeps to his room
     with the biscuit". Without `13 5` and `17 2`, he "stands to attention in his room".
   - He is both out kneeling and in his room in 108 of 3,000 generated weeks. No wager is affected,
     and no hour is given, so it isn't counted as a bug. Should the two room scenes let him out?

### What was tried
- 3,000 generated weeks (240,000 moves) through the built program, against a new model of the rules.
  After each move, the reaction or refusal, the open questions, the lift, the agreements and the
  wagers all matched. Each version told of as many notes as lay on its floor, and no line was wider
  than 78 columns. The 24 current cases match byte for byte.
- 10,000 honest weeks in that model, in random orders and with the bell. None won a wager, and the
  most agreements at cross purposes was 7.
- The bell with each way of naming a floor, twice in an evening, after a refusal, after `again` and
  on Thursday.
- Note numbers that are zero, negative or huge, capitals, tabs, CR LF, a byte-order mark, bytes that
  aren't UTF-8, a last line with no end, and a line of three million words.
- A terminal, a pipe fed a line at a time, the game piped into itself, input that's closed or is a
  folder, and output to a full disk. An evening of 50,000 moves takes half a second.
- Reading every reading, deed and Thursday scene, for contradictions and for hints of a mix-up.

### What's called proved
One gap: no claim says that a delivered note still records which question it was written for, and
the fifth wager counts by that. In a scratch copy that forgot it on delivery, `1 5` and `6 1` made an
agreement at cross purposes, and all 16 claims of `House.deliver` were still proved. The tests did
catch it, and the program as committed is right.
