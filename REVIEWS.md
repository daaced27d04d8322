# Reviews

## 2027-01-07, at 30a7b46
**No bug was found.**

### What I tried
In the built program, on a terminal:
- A saved season beside practice on the same seed, for races 2 to 5. The saved game was killed 34
  times, and practice made and took back stray picks. They agreed after each of the 60 picks.
- u during my own animation, while the rivals raced on without me, and at the end of a race.
- Keys sent all at once around q, g, ? and Ctrl-C, pasted keys, five signals, Ctrl-Z, a closed
  terminal, pipes, windows from 30 by 4 to 200 by 50, and both questions open together.
- A negative seed, a whole season on the largest, and seeds that aren't allowed.
- A saved file that was empty, cut short, doubled, changed in one bit, a folder or a link. A folder
  that was reached by a link, oddly named or removed during play, and a second game beside the
  first. With a named pipe in the file's place, the game waits on a blank screen, but no user would
  have one.

Through a caller that isn't committed:
- 3,000 races in four styles of play. None panicked, and the longest took 24 rounds, so I never saw
  teatime. All 516 stops while the rivals raced on without me carried on to the same end.
- 4,406 rounds in which I was a dam, each against the same round's water without my dam. In 5, a
  pool that was filling left 1 to 4 more units ahead, so that's as rare as README.md says. In 15
  more, a pool that was full or had nothing in it left no less.

### For the owner to decide
1. **u does nothing in an ordinary game.** Start without `--seed`, and press Enter, 4, Space and u.
   The pick stands. The ticket asks for u because one slip "can throw away a good race", and in a
   saved season it still can. This is the open question in NOTES.md, since rule 8 forbids it.
2. **Practice shows a saved season's cards in advance.** The standings after race 1 give the seed.
   With that `--seed`, practice has the same races, and the rivals answer the same picks with the
   same cards. On seed 601992 it showed Right, Hop and Hop for round 1 of race 2, and the saved
   season then let me pick against just those. A season that follows another in one sitting has the
   next seed, so even its race 1 can be tried first. So a race can be rehearsed with u, and copied
   into the record. Is rule 8 meant to stop that? It bears on how much is gained by keeping u out of
   saved seasons.
3. **Quitting doesn't try a failed save again.** Move the folder away, pick a card, and move it
   back. q asks, and y loses that pick, though it could now be saved. The game does warn, and
   README.md says when it tries again.
4. **One damaged bit puts the whole record out of reach.** With a finished season in the record and
   another under way, change the file's last bit. Every start is then practice, r does nothing, and
   the only way that's given to save again is to remove the folder, record and all. The screen says
   that the save is damaged, but not where it is.
