# Reviews

## 2027-01-09: the whole game, with postscripts and the bell (0626c46)
No bug found. Inputs below are typed a line at a time.

### For the owner to decide
1. **The bell won't bring back a lost postscript.** This is the open question in NOTES.md, and it
   can cost a player a reply, which is what the bell is meant to prevent.
   - After `3 2`, `6 3`, `next`, `12 1` and `ring 3`, the game says "Miss Finch has nothing to send
     again", though "When could you come out with me?" is open, and isn't in the lift.
   - After `3 2`, `6 3`, `next`, `9 1`, `12 1` and `ring 3`, she sends the older question about the
     poster, and the evening's ring is spent. The bell's ticket, read alone, asks for the postscript.
   - README.md gives the exception, but the game never does. Its help says only "have floor 3 send
     an open question again". If the exception stays, should the game say so?
2. **On Thursday the Major can keep to his room and also be on the roof.** README.md says that the
   scenes have only been read over for agreement. Type `2 1`, `6 2`, `3 2`, `ring 3`, `8 2`, `7 3`,
   `next`, `9 2`, `13 5`, `next`, `17 2` and `next`.
   - Miss Finch finds him kneeling on the roof, and three paragraphs later "He keeps to his room
     with the biscuit". Without `13 5` and `17 2`, he "stands to attention in his room".
   - He is both out kneeling and in his room in 108 of 3,000 generated weeks. No wager is affected,
     and no hour is given, so it isn't counted as a bug. Should the two room scenes let him out?

### What was tried
- 3,000 generated weeks (240,000 moves) through the built program, against a new model of the rules.
  After each move, the reaction or refusal, the open questions, the lift, the agreements and the
  wagers all matched. Each version told of as many notes as lay on its floor, and no line was wider
  than 78 columns. The 24 current cases match byte for byte.
- 10,000 honest weeks in that model, in random orders and with the bell. None won a wager, and the
  most agreements at cross purposes was 7.
- The bell with each way of naming a floor, twice in an evening, after a refusal, after `again` and
  on Thursday.
- Note numbers that are zero, negative or huge, capitals, tabs, CR LF, a byte-order mark, bytes that
  aren't UTF-8, a last line with no end, and a line of three million words.
- A terminal, a pipe fed a line at a time, the game piped into itself, input that's closed or is a
  folder, and output to a full disk. An evening of 50,000 moves takes half a second.
- Reading every reading, deed and Thursday scene, for contradictions and for hints of a mix-up.

### What's called proved
One gap: no claim says that a delivered note still records which question it was written for, and
the fifth wager counts by that. In a scratch copy that forgot it on delivery, `1 5` and `6 1` made an
agreement at cross purposes, and all 16 claims of `House.deliver` were still proved. The tests did
catch it, and the program as committed is right.

## 2027-01-09: a second look, at rare weeks and at the program's surroundings (aaf5e83)
No bug found. The two questions above still stand.

### For the owner to decide
1. **Words on the poster can hide a conflict.** Type `3 2`, `6 3`, `next`, `8 5`, `13 3`, `ring 2`,
   `14 5` and `15 3`.
   - Miss Finch believes that Gladstone is "On the roof", and is told "Under the bed". She is only
     puzzled, because those words are on her poster. With anything else on it, as after `3 2`, `6 3`,
     `next`, `9 3`, `8 5` and `13 3`, the same reply reopens her question.
   - NOTES.md allows this, since she "already believes those same words". But the help promises that
     a second, different answer reopens a question, so a player can waste a reply. Should the words
     on a notice count as a belief?
2. **Three more small disagreements in Thursday's prose.** None affects a wager, and each can be read
   as part of the joke. The first comes nearest to the rule that a postscript's scene mustn't
   contradict the others.
   - After `5 1`, `6 2`, `2 1`, `7 5`, `next`, `14 4`, `15 5`, `next`, `17 4`, `21 2` and `next`,
     "everything stops wobbling" as the Major knocks. In the next paragraph, Mr Tibb's voice hasn't.
   - After `1 5`, `2 5`, `7 1`, `next`, `13 2`, `14 1`, `next` and `next`, Mr Tibb's mother "has no
     doctor whatever", though Mrs Pruett sent one round on Tuesday.
   - After `2 1`, `6 2`, `5 2`, `7 3` and `next` three times, Miss Finch is "on top of the sleeping
     Major", who also "stands to attention in his room". Letting him out of his room wouldn't be
     enough to mend this one.

### What was tried
- A search for an honest week that wins, which climbed towards more cross purposes over 1.1 million
  weeks in a new model. The best had 8 with nobody finding out, and only nine questions were ever
  crossed unnoticed, against the 12 needed. No answers that could win another wager ever arrived.
  The built program agreed on the best week of each of the 369 climbs.
- 609 weeks through the built program, chosen to reach all 132 deeds for a reply, all 100 readings of
  another's question, all 56 postscript scenes, a conflict over each of the 23 questions that can
  have one, and both postscripts from each lodger. They also reach every combination of the answers
  that decide the cat's scene, and the rent's. The wagers, the cross purposes and the number of
  Thursday's scenes all matched the model.
- The Major accepted on appeal while Monday's question is open, where two rules in README.md would
  disagree. It can't happen: once he has appealed, any reply that could reopen Monday's question
  goes to the appeal first.
- Each delivery of a winning week typed twice, `again` after each move of a week with a conflict and
  rings, and the three examples in README.md.
- Being stopped and resumed, a resize, an interrupt, a hang-up, Ctrl-D in mid-line, an arrow key, a
  non-blocking terminal, a slow reader on a non-blocking pipe, a socket fed a byte at a time, an
  empty environment, a Turkish locale, and unknown arguments.
- 10,000 weeks in one sitting take 1.2 seconds and 19 MB, where ten weeks take 18 MB. Passing a reply
  and its puzzled note back and forth for 40,000 moves takes 0.7 seconds.
