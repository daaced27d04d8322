# Notes

## Open questions about the spec
- **Where does the water come from?** The spec only says where it goes. Here runoff keeps arriving
  at the top of the street and from downspouts, and every unit that arrives is counted.
- **Who moves first when boats are level?** Here it's the one nearest the pavement.
- **What happens when the paper gives out?** Here the boat stays in the race, slow and holding no
  water, so that nobody has to sit and watch.
- **Should a season outlast the program?** The spec doesn't mention saving, so nothing is saved.

## Rules that must always hold
1. **No water appears or vanishes.** Every whole unit that has run in is in the gutter, has gone
   down a drain or has left the end.
2. **My rivals don't cheat.** They commit their cards without seeing mine, and play those cards.
3. **Boats move in order from farthest downstream,** each once in a round.
4. **A boat goes no farther than its water allows.** It never goes backward, or ends up on top of
   another.
5. **A dam is a real bargain.** It takes water from the boats ahead and gives me a surge, and it
   always costs paper, which never comes back in that race.
6. **Every race ends, and the standings are fair.** Each child gets one place, and its points.
