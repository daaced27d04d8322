# Notes

## Open questions
None.

## Rules that must always hold
1. **No water appears or vanishes.** Every whole unit that has run in is in the gutter, has gone
   down a drain or has left the end. All that a downspout adds to a pool counts as having run in.
2. **My rivals don't cheat.** They commit their cards without seeing mine, and play those cards.
3. **Boats move in order from farthest downstream,** each once in a round. Of boats that are level,
   the one nearest the pavement moves first.
4. **A boat goes no farther than its water allows.** It never goes backward, or ends up on top of
   another.
5. **A dam is a real bargain.** Until it's full, it keeps all of its lane's water from the boats
   ahead, and saves it for my surge, though a boat that's left as pulp holds no water. It always
   costs paper, even when it gets no surge, and that never comes back in that race.
6. **Every race ends, and the standings are fair.** Each child gets one place, and its points.
7. **No key that skips the animation ever plays a card of mine,** however late I press it.
8. **Stopping never changes a saved season.** Whether I quit, press Ctrl-C or have the game killed
   at any moment, it goes on exactly as if I hadn't stopped. Unless the screen said "not saved", I
   can never pick again in a round whose cards I've seen.
9. **Each saved season that I finish or give up is in the record exactly once,** and practice never
   changes what's saved.
10. **A pick that I've taken back leaves no trace.** The season goes on exactly as if I had made
    only the picks that I kept.
11. **u never plays a card,** or changes a race that's already in the standings.
12. **The game never writes over a saved file that something else has changed,** unless the change
    comes at the very moment of a save. Nor does it make the file again if that's been removed.
13. **Outside practice, q never loses play without asking,** and never asks when all of it is saved.
14. **No screen shows the seed of a saved season that isn't over,** and that seed doesn't follow from
    an earlier season's.

## Other rules
The game's page of rules (src/rules.stet) has the main numbers. These are the rest.

**Cards**
- Each child has their own deck of 12: two Straights, three Lefts, three Rights, two Puffs and two
  Hops. They hold three of those and the Dam, and the discards are shuffled when the deck runs out.
- Left and Right change lane at the first cell. They go straight if the edge or a boat is there.
- The Dam takes a floating boat half of its reach, rounded up, and then strands it.
- A Hop or a surge passes over anything, but lands short of a boat, and is stranded if it lands in
  leaves.
- With no water, only a Puff moves a boat.

**Water**
- Runoff keeps arriving, at the top of the street and from downspouts, and all of it is counted.
- A cell passes on at most 9 units in a tick, and spills one into a lane that's 3 shallower.
- A drain takes half of what's over it, and 2 at most, but none of what a dam holds. So a pool
  over a drain doesn't leak.
- A downspout adds 3, but doesn't fill a cell past 9, or a pool past what its dam can hold plus 9.
- Leaves turn a third of their water to each side, but don't fill any cell past 9, even a pool.
- A pool is the cell behind a stranded boat. It holds 84, 60 or 36 units for crisp, damp or soggy
  paper, and the rest spills past. A boat that sits in someone's pool sails on its depth.
- A boat stranded in leaves also takes half of the water beside its pool.
- Drains and downspouts may make up for a dam, so it needn't always leave less water ahead.
- A new boat has 6 paper. It's crisp down to 4, damp down to 2, soggy at 1 and pulp at 0.
- A boat of pulp races on, slowly.

**Races and seasons**
- At most three drains come before a downspout makes up for them, and a downspout makes up for two.
  Downspouts are only in the edge lanes.
- Boats finish in the order that they move. A race ends after the round in which the third finishes,
  or after 40 rounds, and the boats that are left rank as they lie.
- Everyone starts one lane farther over in each race.
- The latest race settles a tie on points.
- A fresh seed is any of a million, each as likely, so one may come up again by chance. A season
  that an earlier version saved keeps its seed, even if that was the next after the one before.
- A season is under way from my first pick until its final standings appear. If none is under way
  when the game starts, it draws a fresh seed.
- Quitting asks first in the middle of a practice season, or if the saved file doesn't hold the game.
  It shows both of its keys in any window of at least 30 by 4. Ctrl-C doesn't ask, and exits with 130.

**Taking back a pick**
- u brings back the screen where I made my latest pick in this race, with that card marked, and the
  same report of the round before. The cards to be drawn and the rivals' face-down cards are as they
  were then.
- If that pick took me over the line, the rounds that the rivals raced without me go too.
- It stays off in a saved season, even while the screen says "not saved".
- It does nothing in round 1 before I've picked, on the standings, the page of rules or the record,
  or while a question is showing. The hint shows u just where it would do something.
- Taking back every pick in race 1 leaves the season not yet under way.

**Saving**
- A folder that can't be written at the start, as on a full disk, is one that can't be used.
- Each pick is saved before any rival's card in that round is shown. So is going on, and giving up.
- Carrying on brings back the screen that I left, with the first card marked. An animation that was
  cut off counts as skipped.
- The hint for carrying on names the round of my next pick. If I have no more picks in that race, it
  says "the finish" or "the standings".
- For q, the file holds the game if carrying on from it would bring back my season and my record.
  So it needn't have the rounds that the rivals raced without me, and with no record and no season
  under way, there needn't be a file. One that can't be read doesn't hold the game.
- A game waits half a second for another to let go of the folder, in case that one is just ending.
- If the folder is removed or replaced while a game runs, that game says "not saved", and doesn't
  write to the new one.
- The saved file counts as changed only by what it holds, and not by its date. A save that failed
  partway never counts as someone else's change. If the file can't even be read back after such a
  save, both that save and the one before count as the game's own until it can be.

**The record**
- It has how many seasons I've played and won, my most points in a finished one, my current and
  longest runs of wins, and my latest ten seasons, newest first.
- A season's place and winner are those of its final standings, so a tie that I lose isn't a win.
- A season that I gave up counts as played, ends a run of wins, and never counts toward my most
  points. Esc keeps the season, as n does.
