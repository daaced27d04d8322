# Paper Boats and Leaf Dams

A racing card game for the terminal. After a storm, you race three computer rivals down the gutters
of five generated streets. Everyone picks a steering card in secret, and then each boat moves as far
as the water under it allows. Run aground on purpose, and the water pools behind you: the boats
ahead go short, and the pool carries you a long way when you let go. But soaking weakens paper.

    stet build             # writes tmp/main
    tmp/main               # plays a new season
    tmp/main --seed 12     # plays the same streets and shuffles each time

It needs a UTF-8 terminal of at least 80 by 24, and a wider one shows more of the street. It opens
on a page of rules.

| Key | What it does |
|-|-|
| 1 to 4 | Plays that card. The fourth is always the Dam. |
| ← → | Marks a card's course on the water, without playing it |
| Enter or Space | Plays the marked card, skips the animation, or goes on |
| ? | Shows the rules |
| q | Quits |

## What's proved
- The water that has run in always equals what's in the gutter, plus what has drained, plus what has
  left the end. That it runs in and drains only at the right places is only tested.
- In each round, every rival plays the card that it had already put down, whichever card you pick.
- Every boat that's still racing gets one turn in a round, in order from farthest downstream.
- In a round, a boat never goes backward, and gains no more than its reach, plus one cell for a Puff.
  Its reach is never more than the depth under it, or, if it's aground, a cell for each six units
  behind it. No two racing boats end a move in the same cell.
- A move that leaves a boat aground costs paper, if it has any, and no other move does. Paper never
  gets stronger in a race, and weaker paper never has a higher top speed or holds more.
- No race lasts more than 40 rounds. Its placings list each child once, a better place is worth more
  points, and the standings run from the most points to the fewest.

## What's only tested
- That a rival's choice doesn't depend on your hand. The code that chooses is never given it.
- How the water flows, and so that a dam starves the boats ahead and fills its pool.
- Exactly how far each card takes a boat, the order at the finish line, ties, and the adding up of
  points.
- The streets, the decks, the rivals' skill, and everything on the screen. A script plays a whole
  season in the built program.

Indexes and arithmetic that aren't proved safe are checked at run time.
