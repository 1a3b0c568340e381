# Notes in the Dumbwaiter

A farce for the terminal. You work the food lift in a boarding house. For three evenings, five
lodgers send unsigned notes about rent, recipes, a missing cat and marriage, and you choose where
each one stops. Whoever gets a reply takes it as the answer to their own latest question, and acts
on it. On Thursday it all comes due, and Cook has five wagers that it won't end well.

    stet build
    tmp/main

Type a line at a time. On Monday, try `send 5 to 1` and then `send 6 to 2`:

    Floor 1. Mrs Pruett reads: "Would you take something in kind?"
      | Mr Tibb means to pay me in something other than money. I know what his
      | things are like.
    Back comes: "Only if it is washed."

    Floor 2. Major Blount reads: "Only if it is washed."
    That settles "May I have your hand?"
      | A fair condition. I have drawn carbolic from stores, and done both to be
      | safe.

| Type | To |
|-|-|
| `send 2 to 1`, `2 1` or `2 pruett` | stop note 2 at floor 1 |
| `look` | see each floor's open questions, and the lift |
| `read 3` | read floor 3's perfectly sensible version |
| `agreements` | see what's agreed, and what each side meant |
| `wagers` | see what to steer for. All five can be won in one week |
| `notes` | see where every note is |
| `next` | go on to the next day |
| `again`, `help`, `quit` | start afresh, see the rules, or leave |

Nothing is random, and nothing is saved.

## What's proved
- A note's wording never changes, and no note is lost. Each has one place. A delivery moves that
  note from the lift to the chosen floor, where it stays, and moves no other.
- Any note in the lift can be delivered until Thursday, and a refused delivery changes nothing.
- A lodger fits a note to the latest open question that it could answer, whenever there is one.
  Otherwise they put one note back in the lift.
- Nobody knows of a mix-up unless two different replies that could answer one question have been
  delivered to their floor. A delivery changes nothing that the other floors know.

## What's only tested
- Which words could grammatically answer which question, and when a conflict does reopen a
  question. Both are compared with a plain model over random weeks.
- Whether the note that comes back is a reply, a repeat or a puzzled one.
- Reading commands, the list of agreements, the wagers, Thursday's scenes and all that's printed,
  including that a floor's version doesn't depend on other floors.

That the lodgers' prose gives nothing away has only been read over.
