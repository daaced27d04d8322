import ./cards
import ./helpers { squeezed_lines, street_with }
import ./race { Race }

// A season in which the player dams for ever, and so comes last.
fn lost_season(races: Int) -> Season {
  var season = Season.new(7)
  for _ in 0..races {
    var heat = season.next_heat()
    while not heat.race.is_over() { _ = heat.play(cards.dam_slot) }
    season.add_result(heat.race)
  }

  season
}

fn words_shown(season: Season) -> List<Text> {
  var frame = Frame.new((80, height))
  draw(edit frame, season, "Elm Close", is_practice: true)
  squeezed_lines(frame.text())
}

test "the table has each child's places and points, from the leader down" {
  season = lost_season(3)
  lines = words_shown(season)
  expect lines[1] == "You came 4th on Elm Close, for 1 point."
  expect lines[12] == "4 You 4th 4th 4th 3 █▌"

  leader = season.standings()[0]
  expect lines[3].starts_with("{name_of(leader)} leads the season")
  expect lines[6].starts_with("1 {name_of(leader)}")
    and lines[6].contains(" {season.points(leader)} █")
  expect lines[16].ends_with("--seed 7")
}

test "after one race, its winner leads by two" {
  expect summary(lost_season(1)).ends_with("leads the season by 2 points.")
}

test "after the last race, the season has a winner" {
  expect summary(lost_season(5)).contains("wins the season")
}

// A race on a bare street, in which this child puffs ahead and the rest finish from the pavement
// out.
fn race_won_by(winner: Seat) -> Race {
  var race = Race.new(street_with([])), played = [cards.Card.straight; 4]
  played[winner] = :puff
  while not race.is_over() { _ = race.play(played) }
  race
}

test "each race has its own column, and a tie is said to rest on the last race" {
  var season = Season.new(7)
  for winner in [1, 0] { season.add_result(race_won_by(winner)) }
  lines = words_shown(season)
  expect lines[3] == "You lead the season on this last race."
  expect lines[6] == "1 You 2nd 1st 10 █████" and lines[8] == "2 Mina 1st 2nd 10 █████"
}
