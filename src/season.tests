import ./cards

pub fn season_of(seed: Int, results: List<Placings>) -> Season { Season { seed, results } }

fn play_out(take heat: Heat, slot: cards.Slot) -> Race {
  while not heat.race.is_over() { _ = heat.play(slot) }
  heat.race
}

test "places are worth 6, 4, 2 and 1" {
  season = season_of(0, [[2, 0, 3, 1], [2, 3, 1, 0]])
  expect seats.map(seat => season.points(seat)) == [5, 3, 12, 6]
  expect season.standings() == [2, 3, 0, 1]
}

test "the latest race settles a tie" {
  expect season_of(0, [[0, 1, 2, 3], [1, 0, 3, 2]]).standings() == [1, 0, 3, 2]
  expect season_of(0, []).standings() == [0, 1, 2, 3]
}

test "a race can't be recorded with someone missing" {
  expect Placings.of([0, 1, 1, 3]) is none and Placings.of([0, 1, 2]) is none
}

test "a season is five different streets, and shares out 13 points on each" {
  var season = Season.new(3), names = Set<Text>()
  while not season.is_over() {
    race = play_out(season.next_heat(), 0)
    names.add(race.street.name)
    season.add_result(race)
  }

  expect names.size == 5 and seats.sum(seat => season.points(seat)) == 65
}

test "the next street and hand don't depend on how the last race went" {
  one = season_of(0, [[0, 1, 2, 3]]).next_heat()
  other = season_of(0, [[3, 2, 1, 0]]).next_heat()
  expect one.race.street == other.race.street and one.hand.cards == other.hand.cards
}

fn heats_of(seed: Int) -> List<Heat> {
  List.filled_by(
    5,
    races_run => season_of(seed, List.filled(races_run, Placings(seats))).next_heat(),
  )
}

test "each race of each seed has its own layout, and its own shuffle of my deck" {
  var layouts = Set<List<street.Ground>>(), shuffles = Set<List<cards.Card>>()
  for seed in 0..4 {
    for heat in heats_of(seed) {
      var hand = copy heat.hand
      layouts.add(copy heat.race.street.cells[..])
      shuffles.add(List.filled_by(24, _ => hand.play(0)))
    }
  }

  expect layouts.size == 20 and shuffles.size == 20
}

test "I start one lane farther over in each race, and each is on its own kind of street" {
  heats = heats_of(1)
  expect heats.map(heat => Int(heat.race.boats[0].spot.lane)) == [0, 1, 2, 3, 0]
  for number, suffix in ["Close", "Grove", "Market", "Hill", "Parade"] {
    expect heats[number].race.street.name.ends_with(suffix)
  }
}
