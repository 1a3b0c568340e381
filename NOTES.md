# Notes

## Open questions about the spec
- **Where do replies come from?** The spec has a lodger fit a note or write back puzzled, but
  somebody has to write "Thursday". So a note that fits no open question, and is itself a question
  that the reader can answer, gets a reply. Every other note that doesn't fit gets a puzzled one.
- **What is conflicting information?** It's taken to be a second, different reply to a question that
  the lodger thought was settled, arriving when no open question could take it.
- **How does it end?** The spec doesn't say. There are three evenings of notes, and on Thursday
  everything that was agreed comes due.

## Rules that must always hold
1. A note's wording never changes.
2. A note is in exactly one place at a time: the lift, or the floor where I stopped it.
3. A lodger takes a note as the answer to the latest open question that it could grammatically
   answer, and to no other.
4. No note is ignored. One that answers nothing gets a note back.
5. Nobody learns of a mix-up without receiving conflicting information.
6. A floor's version of the correspondence tells only what that floor sent and received.
