# Notes

## Open questions
None.

## Rules that must always hold
1. **No water appears or vanishes.** Every whole unit that has run in, at the top of the street or
   from a downspout, is in the gutter, has gone down a drain or has left the end.
2. **My rivals don't cheat.** They commit their cards without seeing mine, and play those cards.
3. **Boats move in order from farthest downstream,** each once in a round. Of boats that are level,
   the one nearest the pavement moves first.
4. **A boat goes no farther than its water allows.** It never goes backward, or ends up on top of
   another.
5. **A dam is a real bargain.** Until it's full, it keeps all of its lane's water from the boats
   ahead, even over a drain, and saves it for my surge, though a boat that's left as pulp holds no
   water. It always costs paper, even when it gets no surge, and that never comes back in that race.
6. **Every race ends, and the standings are fair.** Each child gets one place, and its points.
7. **No key that skips the animation or takes back a pick ever plays a card of mine,** however late
   I press it.
8. **A pick that I've taken back leaves no trace.** The season goes on exactly as if I had made only
   the picks that I kept. A race that's in the standings never changes.
9. **Stopping never changes a saved season.** Whether I quit, press Ctrl-C or have the game killed
   at any moment, it goes on exactly as if I hadn't stopped. Unless the screen said "not saved", I
   can never pick again in a round whose cards I've seen.
10. **Each saved season that I finish or give up is in the record exactly once,** and practice never
    changes what's saved.
11. **The game never writes over a saved file that something else has changed,** unless the change
    comes at the very moment of a save. Nor does it make the file again if that's been removed, or
    write to a folder that has taken its folder's place.
12. **Outside practice, q never loses play without asking,** and never asks when all of it is saved.
13. **No screen shows the seed of a saved season that isn't over,** and that seed doesn't follow from
    an earlier season's.

## Other rules
These are the rules that SPEC.md, README.md and the game's page of rules don't give.

**Cards**
- Each child has their own deck of 12: two Straights, three Lefts, three Rights, two Puffs and two
  Hops. They hold three of those and the Dam, and the discards are shuffled when the deck runs out.
- Left and Right change lane at the first cell. They go straight if the edge or a boat is there.
- The Dam takes a floating boat half of its reach, rounded up, and then strands it.
- A Hop or a surge passes over anything, but lands short of a boat, and is stranded if it lands in
  leaves.
- With no water, only a Puff moves a boat.
- A new boat has 6 paper. It's crisp down to 4, damp down to 2, soggy at 1 and pulp at 0.

**Water**
- A cell passes on at most 9 units in a tick, and spills one into a lane that's 3 shallower.
- A drain takes half of what's over it, and 2 at most.
- A downspout adds 3, but doesn't fill a cell past 9, or a pool past what its dam can hold plus 9.
- Leaves turn a third of their water to each side, but don't fill any cell past 9, even a pool.
- A pool is the cell behind a stranded boat. It holds 84, 60 or 36 units for crisp, damp or soggy
  paper, and the rest spills past. A boat that sits in someone's pool sails on its depth.
- A boat stranded in leaves also takes half of the water beside its pool.

**Races and seasons**
- At most three drains come before a downspout makes up for them, and a downspout makes up for two.
  Downspouts are only in the edge lanes.
- Boats finish in the order that they move, and those that are left at the end rank as they lie.
- Everyone starts level, and one lane farther over in each race.
- The latest race settles a tie on points.
- A season is under way from my first pick until its final standings appear, unless I take back
  every pick in race 1. If none is under way when the game starts, it draws a fresh seed.
- A fresh seed is any of a million, each as likely, so one may come up again by chance.
- Practice shows its seed on all of its standings, and goes on to the next seed. After the largest
  comes the smallest.

**Keys and screens**
- Enter and 1 to 4 do nothing while an animation runs, and aren't kept for later.
- The page of rules and a window that's too small hold the animation up, but q's question doesn't.
- A question takes only y, n and Esc, which is the same as n. A window that's too small hides the
  question of giving up until it's enlarged. q's question shows both of its keys in any window of at
  least 30 by 4.
- Enter, Esc or ? leaves the page of rules, and Enter, Esc or r leaves the record.
- Ctrl-C doesn't ask, and exits with 130.
- In practice, the race's screen and the standings say "practice" at the top, and r and g do nothing.
- u brings back the screen where I made my latest pick, with that card marked, and the same report
  of the round before. It works only on the race's screen, and the hint shows it just where it would
  do something.

**Saving**
- A value of XDG_STATE_HOME or HOME that doesn't begin with `/` counts as not set. The folder can't
  be used if neither is set, or if it can't be written at the start, as on a full disk.
- A game waits half a second for another to let go of the folder, in case that one is just ending.
- The game saves after each round, whenever I go on and when I give up, and before it shows any of
  those. q and its y also try a save that's behind, but Ctrl-C and signals don't. y quits either way.
- Carrying on brings back the screen that I left, with the first card marked. An animation that was
  cut off counts as skipped.
- The hint for carrying on names the round of my next pick. If I have no more picks in that race, it
  says "the finish" or "the standings".
- For q, the file holds the game if carrying on from it would bring back my season and my record.
  So it needn't have the rounds that the rivals raced without me, and with no record and no season
  under way, there needn't be a file. One that can't be read doesn't hold the game.
- The saved file counts as changed only by what it holds. Saves then fail, until it again holds what
  the game last put there. After a save that failed partway, both that save and the one before count
  as the game's own until the file has been read back.

**The record**
- It has how many seasons I've played and won, my most points in a finished one, my current and
  longest runs of wins, and my latest ten seasons, newest first.
- A season's place and winner are those of its final standings, so a tie that I lose isn't a win.
- A season that I gave up counts as played, ends a run of wins, and never counts toward my most
  points.
