# Paper Boats and Leaf Dams

A racing card game for the terminal. After a storm, you race three computer rivals down the gutters
of five generated streets. Everyone picks a steering card in secret, and then each boat moves as far
as the water under it allows. Run aground on purpose, and the water pools behind you: the boats
ahead go short, and the pool carries you a long way when you let go. But soaking weakens paper.

    stet build             # writes tmp/main
    tmp/main               # carries on with your season, or starts a new one
    tmp/main --seed 12     # practice: the same streets and shuffles each time, and nothing saved

It needs a UTF-8 terminal of at least 80 by 24, and a wider one shows more of the street. It opens
on a page of rules.

| Key | What it does |
|-|-|
| 1 to 4 | Plays that card. The fourth is always the Dam. |
| ← → | Marks a card's course on the water, without playing it |
| Enter | Plays the marked card, or goes on |
| Space | Skips the animation, or the rest of a race that you've finished, and does nothing else |
| u | Takes back your latest pick in this race, as often as you like, until you go on to the standings. It works only in practice. |
| ? | Shows the rules |
| r | Shows your record, from the rules or the standings. Enter, Esc or r goes back. |
| g | Gives up the season under way, from the rules. It asks first. |
| q | Quits. It asks first only if that would lose some play. |

Enter and 1 to 4 do nothing while an animation runs, and aren't kept for later.

## Saving
The game saves each pick by itself, so you can stop at any moment and carry on at the next start. It
also keeps a record of the seasons that you've finished or given up.

All of that is in the folder `$XDG_STATE_HOME/paper-boats`, or `~/.local/state/paper-boats` if that
variable isn't set, and the game writes nowhere else. **Removing the folder starts afresh.** A value
of XDG_STATE_HOME or HOME that doesn't begin with `/` counts as not set, and what an earlier version
saved under one isn't looked for. With neither, there's no folder that can be used.

With `--seed`, you play practice seasons: nothing is read or saved, and r and g do nothing. You also
get practice if the folder can't be used, what's saved is damaged, or another game is running. The
page of rules then says which, and what's saved is left as it was. In any practice season, the
race's screen and the standings say "practice" at the top.

Only practice lets you take back a pick. In a saved season, a pick stands once you've seen the cards.
Every saved season draws a fresh seed, which shows only once the season is over: on its final
standings, and in the record. Practice shows its seed on all of its standings, and goes on to the
next seed.

If a later save fails, play goes on, and the screen says "not saved" until one succeeds. It tries
again at each round, whenever you go on or give up, and when you press q. Then q asks, with "not
saved" on the screen, only if the saved file doesn't hold the game as it stands. Answering y tries
once more, and quits either way. Ctrl-C and signals stop the game without another try.

If anything else changes or removes the saved file while a game is open, as when you copy a backup
over it, that game leaves it as it finds it, and says "not saved" from its next save. Saving resumes
if the file again holds what that game last put there. A copy that's made at the very moment of a
save may be missed, and written over, so it's safest to quit first.

## What's proved
**Water**
- After the boats have moved in a round, the water runs for 12 steps, called ticks. Nothing else in
  the round changes it.
- The water that has run in always equals what's in the gutter, plus what has drained, plus what has
  left the end. No tick sets those counts back to hide a loss.
- It comes in only at the top or from a downspout, and goes out only down a drain or from the last
  cell of a lane. In between, it moves only to the next cell downstream or sideways.

**Dams**
- In each tick, every stranded boat with paper left is a dam, and nothing else is.
- No water gets past a dam until its pool is full. Up to then, the pool keeps all that runs down
  into it, even over a drain. A leaf dam draws no more from the sides than it has room for.
- A pool under a downspout gets at least 3 extra units in each tick, until it has 9 more than the
  dam can hold. The downspout never fills it past that.
- The Dam or leaves strand a boat that hasn't finished, and nothing else does. A move that leaves a
  boat aground costs one paper, or two in leaves, while it has any, and no other move costs any.
- No round makes paper stronger, and weaker paper never has a higher top speed or holds more.

**Rivals**
- In each round, you play the card that you picked, and every rival plays the one that it had
  already put down. A pick plays one round, and while you're still racing, neither watching nor
  skipping the animation plays another.
- Their choices don't depend on your hand. Whatever you're dealt, their first cards are the same.
  And two different hands that play the same card leave the race, and the rivals' next cards, the
  same. They do see the race, which the cards that you've played have changed.

**Boats**
- Every boat that's still racing gets one turn in a round, in order from farthest downstream, and
  from the pavement outward if they're level. Each move is made from where the earlier ones left the
  boats, and is what happens to that boat.
- A boat's reach is the depth under it, up to its top speed. If it's aground, it's a cell for each
  six units in its pool when that's more.
- A boat goes exactly as far as its reach and its card take it, unless a boat, leaves, a drain, a
  dry cell or the line stops it. A Hop or a surge lands on the farthest cell in its range that has
  no boat. No boat goes backward, and no two racing boats end a move in the same cell.

**Races and seasons**
- A race is over once three boats have finished or 40 rounds have been played, and not before.
- The finishers are the boats that have reached the line, once each, in the order that they moved.
  The placings list each child once: the finishers in that order, and then the rest as they lie.
- Everyone starts level in a new boat, and one lane farther over in each race.
- Going on from a race records it once. Its places score 6, 4, 2 and 1, and the standings run from
  the most points to the fewest, with the latest race settling a tie.

**Saving and the record**
- Carrying on from what a season saves gives back its results, its race, every hand, every card to
  be drawn and the rivals' face-down cards. That leaves out a stop while the rivals are racing on
  without you, which is only tested.
- After any change to a saved season, the game counts it as saved only once it has written the whole
  season and the record to a file. As you quit, it goes by the file as it has just read it back.
  Judging whether that file holds the game is only tested.
- A saved season enters the record when you reach its final standings or give it up. The save that
  records it leaves no season to carry on with. Nothing else changes the record.
- A finished season's entry has its seed, and the place, points and winner of its final standings.
  Your most points are the most of any finished season.
- A saved season that follows a finished or given-up one in the same sitting has a newly drawn
  random number for its seed. Practice goes on to the next seed.
- With `--seed`, the folder isn't opened. Practice never writes a save, or turns into a game that
  does.
- At the start, no save is written until the game has taken a lock. That it leaves a damaged save
  alone is only tested.

**Taking back a pick**
- It drops your latest pick, and any rounds that the rivals raced after it without you. The race,
  every hand, the cards to be drawn and the rivals' face-down cards are then just those of the picks
  that you kept. It's your turn, with the card that you had picked marked, and no animation running.
- It plays no card, and changes neither the standings, a race that's in them, nor the record.
- In a saved season, the picks of a race are only ever added to, until you go on or give up.

**Keys**
- The race's screen skips ahead only when Space is pressed. It plays a card of yours only when Enter
  or 1 to 4 is pressed, and no animation is running. It takes a pick back only when u is pressed.

The proofs are about calls that return, so they don't rule out a panic. Indexes, arithmetic and
`require` lines that aren't proved safe are checked at run time. The proofs stop short of the
screen, and of all else that the keys do.

## What's only tested
- That all of the runoff arrives, and exactly how much a drain, a downspout, leaves or a spill
  between lanes moves. A tick is compared with a plain model.
- How big a surge a dam builds, and that it leaves less water in all for the boats ahead. Very
  rarely it doesn't, because the drains and downspouts below make up for it.
- The top speed for each state of paper.
- What's in a deck, and that each child gets a shuffle of their own in each race. One seed makes all
  the shuffles, so it's the random generator that keeps one from giving away another.
- That each rival chooses afresh in each round, from its own hand and in its own way, and how well.
- The streets, and the cards' forecasts.
- That a pick is saved before its round is shown, and that a kill, a power cut or a failing disk
  undoes nothing that was shown without "not saved". Those faults are simulated.
- That the next start finds and reads the file that was saved, that it notices damage, and that just
  one game saves at a time.
- That a file which something else has changed is left alone, and that a save which failed partway
  isn't taken for such a change.
- That q and y try a save that's behind, and that q asks just when the next start would lack some
  play.
- That a start with no season under way draws a fresh seed, and that no screen shows a saved
  season's seed before it's over.
- The record's counts of seasons and wins, and its runs.
- That u works wherever its hint shows, and brings back the report of the round before.
- The rest of what the keys do, including that one pressed during an animation isn't kept for later.
- Everything on the screen. A script plays a whole season in the built program, and kills it in
  each race.
