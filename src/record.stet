// The record of the seasons that the player has finished or given up, and what they add up to.
import ./heat { player }
import ./race { Seat }
import ./season { Season, place_of }

// The place and the points are the player's.
pub data Finish { place: Seat, points: Int, winner: Seat }

// A season that was given up has no finish.
pub data Entry { seed: Int, finish: Finish? }

// The entries are oldest first.
pub data Record { entries: List<Entry> = [] }

// A season that isn't over goes down as given up.
pub fn Entry.of(season: Season) -> Entry {
  claim result.seed == season.seed and (result.finish is not none) == season.is_over()
  claim if result.finish is some(finish) {
    season.standings()[finish.place] == player
      and season.standings()[0] == finish.winner
      and finish.points == season.points(player)
  }

  if not season.is_over() { return Entry { seed: season.seed, finish: none } }

  order = season.standings()
  finish = Finish {
    place: place_of(player, order),
    points: season.points(player),
    winner: order[0],
  }

  Entry { seed: season.seed, finish }
}

pub fn Entry.is_win(self) -> Bool { @finish is some(finish) and finish.place == 0 }

pub fn Record.wins(self) -> Int { @entries.count(entry => entry.is_win()) }

// This is none until a season has been finished.
pub fn Record.most_points(self) -> Int? {
  claim every entry in @entries {
    if entry.finish is some(finish) { result is some(most) and finish.points <= most }
  }

  claim if result is some(most) {
    any entry in @entries { entry.finish is some(finish) and finish.points == most }
  }

  @entries.filter_map(entry => entry.finish?.points).max()
}

// Returns the current run of wins, and the longest.
pub fn Record.runs(self) -> (Int, Int) {
  var current = 0, longest = 0
  for entry in @entries {
    current = if entry.is_win() { current + 1 } else { 0 }
    longest = max(longest, current)
  }

  (current, longest)
}
