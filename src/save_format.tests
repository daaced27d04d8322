// Card 1 in every round, up to the final standings.
fn end_of(take season: Season) -> Position {
  var now = Position.new(season)
  loop {
    while not now.heat.race.is_over() { _ = now.play(0) }
    now.enter_standings()
    if now.season.is_over() { return now }

    now = Position.new(now.season)
  }
}

test "progress that no season could have made is refused" {
  season = Season.new(12)
  expect Progress { season, picks: [], stage: :racing }.resume() is none
  expect Progress { season, picks: [0], stage: :standings }.resume() is none
  expect Progress { season, picks: List.filled(41, Slot(0)), stage: :racing }.resume() is none

  end = end_of(season)
  expect Progress { season: end.season, picks: [0], stage: :racing }.resume() is none

  last_race = end.season.before_latest_race()
  expect Progress { season: last_race, picks: end.picks, stage: :standings }.resume() is none
}
