# Reviews

## 2027-01-07, at 30a7b46
**No bug was found.**

### What I tried
In the built program, on a terminal:
- A saved season beside practice on the same seed, for races 2 to 5. The saved game was killed 34
  times, and practice made and took back stray picks. They agreed after each of the 60 picks.
- u during my own animation, while the rivals raced on without me, and at the end of a race.
- Keys sent all at once around q, g, ? and Ctrl-C, pasted keys, five signals, Ctrl-Z, a closed
  terminal, pipes, windows from 30 by 4 to 200 by 50, and both questions open together.
- A negative seed, a whole season on the largest, and seeds that aren't allowed.
- A saved file that was empty, cut short, doubled, changed in one bit, a folder or a link. A folder
  that was reached by a link, oddly named or removed during play, and a second game beside the
  first. With a named pipe in the file's place, the game waits on a blank screen, but no user would
  have one.

Through a caller that isn't committed:
- 3,000 races in four styles of play. None panicked, and the longest took 24 rounds, so I never saw
  teatime. All 516 stops while the rivals raced on without me carried on to the same end.
- 4,406 rounds in which I was a dam, each against the same round's water without my dam. In 5, a
  pool that was filling left 1 to 4 more units ahead, so that's as rare as README.md says. In 15
  more, a pool that was full or had nothing in it left no less.

### For the owner to decide
1. **u does nothing in an ordinary game.** Start without `--seed`, and press Enter, 4, Space and u.
   The pick stands. The ticket asks for u because one slip "can throw away a good race", and in a
   saved season it still can. This is the open question in NOTES.md, since rule 8 forbids it.
2. **Practice shows a saved season's cards in advance.** The standings after race 1 give the seed.
   With that `--seed`, practice has the same races, and the rivals answer the same picks with the
   same cards. On seed 601992 it showed Right, Hop and Hop for round 1 of race 2, and the saved
   season then let me pick against just those. A season that follows another in one sitting has the
   next seed, so even its race 1 can be tried first. So a race can be rehearsed with u, and copied
   into the record. Is rule 8 meant to stop that? It bears on how much is gained by keeping u out of
   saved seasons.
3. **Quitting doesn't try a failed save again.** Move the folder away, pick a card, and move it
   back. q asks, and y loses that pick, though it could now be saved. The game does warn, and
   README.md says when it tries again.
4. **One damaged bit puts the whole record out of reach.** With a finished season in the record and
   another under way, change the file's last bit. Every start is then practice, r does nothing, and
   the only way that's given to save again is to remove the folder, record and all. The screen says
   that the save is damaged, but not where it is.

## 2027-01-07, at 60ad081
**No bug was found.** This looked where the review above didn't, and its four points are still open.

### What I tried
In the built program, on a terminal:
- 42 saved seasons, played by a script that knew only what the screen showed. After each of 2,551
  picks, the moves, lanes, paper, pools, order, marked course and count of the water agreed with
  each other. So did 171 banners and standings, and the record after each season, which took in
  wins, 10 seasons given up and 2 with a tie at the top.
- Teatime, with u and the same pick again. To see it, play `--seed 256` with card 1 all through
  race 1, and then 3121241421411121321124122313444444444444. Two boats are left, and rank as they
  lie. If the third finishes in round 40, the banner also says "Teatime!", with the right place.
- Cases 2 to 7 of the ticket, and a save from the version before u.
- Real failures to write, by limiting the game's file size and open files, at the start and during
  play. The old save was kept, and the next one caught up.
- 41 keys and terminal replies, such as function keys, Alt, the keypad and the mouse. Keys pressed
  while the game was frozen in an animation. No color, other terminal types and locales, a window of
  1000 by 300, and 15 odd settings of XDG_STATE_HOME and HOME.

Through a caller that isn't committed:
- 7,500 races with random picks, sorting their 448,815 moves by what the screen says of each. None
  panicked, and no wording was false.
- A search of 3,000 races for the picks that hold a rival back longest. Four lasted 40 rounds.

### For the owner to decide
1. **An Enter too many at the end of a season can cost a run of wins.** On a saved season's final
   standings, press Enter twice. The second plays card 1 in a new season, which is saved at once.
   The only ways out are to finish it, or to give it up, which counts as played and ends the run.
   This is the ticket's "Enter pressed twice", so it bears on the open question in NOTES.md.
2. **Practice that I didn't ask for is named only on the page of rules.** Start when the save can't
   be written, press Enter, and play five races. No later screen says "practice" or "not saved", q
   on the final standings doesn't ask, and the season isn't in the record. Another game left running
   also leads to practice. README.md says so, but it's easy to press Enter past that one line.
3. **A running game doesn't notice a change to its save.** Copy a backup over the file `seasons`
   while a game is open, and pick a card. The restored record is overwritten without a word. With
   the game closed, restoring works. And if the folder is removed, "not saved" shows only at the
   next save, so a q before then doesn't ask, and the season is gone.
4. **On a slow link, Delete can play a card.** While picking, send Esc, and 80 ms later `[3~`, which
   together are the Delete key. Card 3 is played, and in a saved season it stands. With a gap of
   40 ms or none, nothing happens. I split the key by hand, and it should be rare.
5. **A relative XDG_STATE_HOME is taken from the current folder.** With `XDG_STATE_HOME=rel`, or a
   `~` that the shell didn't expand, starting in another folder shows no season to carry on with.
   The XDG convention is to ignore such a value.
