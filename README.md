# Paper Boats and Leaf Dams

This is a racing card game for the terminal. After a storm, you race paper boats against three
computer rivals down the gutters of five generated streets. Everyone picks a steering card in
secret, and then each boat moves as far as the water under it allows. If you run aground on purpose,
the water pools behind you. The boats ahead go short, and the pool carries you a long way when you
let go, but soaking weakens your paper.

A race ends when three boats have finished, or at teatime after 40 rounds. The places score 6, 4, 2
and 1, and whoever has the most points after five races wins the season.

## How to build and play it
You need Stet to build the game, and a UTF-8 terminal of at least 80 by 24 to play it. A wider one
shows more of the street.

    stet build
    tmp/main

The game opens on a page of rules, and the bottom line of each screen lists its keys.

| Key | What it does |
|-|-|
| 1 to 4 | Plays that card. The fourth is always the Dam. |
| ← → | Marks a card's course on the water, without playing it. |
| Enter | Plays the marked card, or goes on. |
| Space | Skips the animation, or the rest of a race that you've finished. |
| u | Takes back your latest pick in this race, as often as you like. It works only in practice. |
| ? | Shows the rules. |
| r | Shows your record, from the rules or the standings. |
| g | Gives up the season under way, from the rules. It asks first. |
| q | Quits. It asks first only if that would lose some play. |

### Two rounds to try
With `--seed`, you play practice. The streets and shuffles are the same each time, and nothing is
read or saved.

    tmp/main --seed 12

Press Enter to leave the rules, and then 4 to play the Dam. Once the boats have moved, the lines
below the gutter show that you've run aground, with 39 units of water pooled behind you.

    1 Mina   ■■■■■■ crisp   reach 2              » Puff       sails 4
    2 Otto   ■■■■■■ crisp   reach 3              ↘ Right      sails 3
    3 You    ■■■■■· crisp   reach 6, pool 39     ▌ Dam        2, runs aground
    4 Priya  ■■■■■■ crisp   reach 3              → Straight   2, hits a boat

Now press 1 to let go. The pool carries you six cells into the lead, and it has cost you one paper.

    1 You    ■■■■■· crisp   reach 3              ↘ Right      surges 6!
    2 Mina   ■■■■■■ crisp   reach 3              ↗ Left       sails 2
    3 Otto   ■■■■■■ crisp   reach 3              ∩ Hop        sails 3
    4 Priya  ■■■■■■ crisp   reach 3              ↗ Left       sails 3

## Saving
Without `--seed`, the game saves every pick, so you can stop at any moment and carry on at the next
start. It also keeps a record of the seasons that you've finished or given up. A saved season shows
its seed once it's over, so that you can practice on its streets.

All of that is in one file, `$XDG_STATE_HOME/paper-boats/seasons`, or
`~/.local/state/paper-boats/seasons` if that variable isn't set. The game writes only in that
folder. Quit before you move or replace the file.

If a save fails, play goes on, and the screen says "not saved" until one succeeds. If the game can't
use the folder as it starts, another game is running, or the file is damaged, you get practice, and
the page of rules says why.

**If the file is damaged,** the game leaves it as it is. Quit, and put a backup in its place if you
have one. Otherwise remove the file, and the next start will have a new season and an empty record.

## Limits
- On a slow link, a key such as Delete can arrive in two pieces, and play a card.
- A season that ends while the screen says "not saved" shows its seed, and the next start may carry
  on with it from the older file.

## What's proved
`stet prove` checks these rules for every input. The proofs are about calls that return, so they
don't rule out a panic, and they stop short of what's drawn on the screen.

- **No water appears or vanishes.** All that has run in is in the gutter, has gone down a drain or
  has left the end, and it moves only to the next cell downstream or sideways.
- **A dam holds its water, and costs paper.** While a stranded boat has paper left, no water gets
  past it until its pool is full. A round aground costs one paper, or two in leaves, for as long as
  there's any, and paper never gets stronger during a race.
- **The rivals don't cheat.** They play the cards that they had already put down, and their choices
  don't depend on your hand. You play the card that you picked.
- **Boats move in order from farthest downstream,** once each in a round. Each goes exactly as far
  as its water, its paper and its card take it, unless something stops it. None goes backward, and
  no two racing boats share a cell.
- **Races end, and the standings are fair.** Each child gets one place and its points, and the
  latest race settles a tie.
- **Carrying on from a save brings back the same season,** down to the hidden cards. That leaves out
  a stop while the rivals are racing on without you. A change counts as saved only once the whole
  game has been written, or, as you quit, once the file has been read back and judged to hold it.
- **A saved season enters the record once,** when you finish it or give it up, and the next in that
  sitting gets a newly drawn seed. Practice never writes a save.
- **Taking back drops just your latest pick,** with any rounds that the rivals raced after it, and
  leaves the race as it was before. It never happens in a saved season.
- **On the race's screen,** only Space skips, and only u takes back. Only Enter or 1 to 4 plays a
  card of yours, and never while an animation is running.

## What's only tested
`stet test --scripts` checks the rest, and also plays a whole season in the built program.

- Tests cover the exact amounts of water that run in and move, how big a surge a dam builds, and
  that a dam leaves less water ahead. Very rarely it doesn't, since drains and downspouts can make
  up for it.
- They cover the streets, the decks and their shuffles, the top speeds, the cards' forecasts, how
  the rivals choose, and the record's counts and runs.
- With simulated kills, power cuts and failing disks, they check that nothing is undone that was
  shown without "not saved".
- They check that the next start finds the saved file, that a file which is damaged or has been
  changed is left alone, and that just one game saves at a time.
- They check that q judges the file rightly, and so asks just when some play would be lost.
- They check that a start with no season under way draws a fresh seed, and that no screen shows a
  saved season's seed before it's over.
- Everything on the screen is only tested, and so is the rest of what the keys do.
