import ./helpers { twelve_seasons }
import ./season { Placings, season_of }

test "a finished season has my place, my points and its winner, as its standings do" {
  season = season_of(7, [[1, 0, 2, 3], [1, 2, 0, 3], [2, 1, 3, 0], [2, 1, 0, 3], [2, 3, 1, 0]])
  expect Entry.of(season) == Entry { seed: 7, finish: Finish { place: 2, points: 10, winner: 2 } }
}

test "if I'm level with the leader, the last race says who won" {
  earlier: List<Placings> = [[0, 2, 1, 3], [2, 1, 0, 3], [3, 1, 0, 2]]
  lost = Entry.of(season_of(1, earlier + [[0, 1, 2, 3], [1, 0, 2, 3]]))
  won = Entry.of(season_of(1, earlier + [[1, 0, 2, 3], [0, 1, 2, 3]]))
  expect lost.finish == Finish { place: 1, points: 20, winner: 1 } and not lost.is_win()
  expect won.finish == Finish { place: 0, points: 20, winner: 0 } and won.is_win()
}

test "a season that I gave up is no win, and has no points, however well it was going" {
  record = Record { entries: [Entry.of(season_of(5, List.filled(4, Placings([0, 1, 2, 3]))))] }
  expect record.entries == [Entry { seed: 5, finish: none }]
  expect record.wins() == 0 and record.most_points() is none and record.runs() == (0, 0)
}

test "twelve seasons add up" {
  record = twelve_seasons()
  expect record.entries.size == 12 and record.wins() == 7 and record.most_points() == 26
  expect record.runs() == (2, 3)
}

test "the runs are those that can be read off a row of wins and losses" (places: List<Seat?>) {
  entries = places.map(place => Entry {
    seed: 0,
    finish: place.map(it => Finish { place: it, points: 9, winner: 0 }),
  })

  row = places.map(place => if place == 0 { "W" } else { "-" }).join("")
  lengths = row.split('-').map(run => Int(run.size))
  (current, longest) = Record { entries }.runs()
  expect current == lengths.last() and longest == lengths.max()
}
