import ./cards { Hand }
import ./helpers { at, generated_street, street_with }
import ./street { Kind }

type Strategy = rival(Rival) | never_dams | always_dams | blind

fn pick(strategy: Strategy, race: Race, seat: Seat, hand: Hand, edit rng: Rng) -> Slot {
  match strategy {
    :rival(rival) => rival.choose(race, seat, hand.cards, edit rng)
    :blind => rng.below(4)
    :always_dams => if race.boats[seat].footing is :afloat { 3 } else { 0 }
    :never_dams => {
      steering = [hand.cards[0], hand.cards[1], hand.cards[2], hand.cards[0]]
      Rival.otto.choose(race, seat, steering, edit rng) % 3
    }
  }
}

// Races this strategy against the three rivals, and returns everyone's mean place, in hundredths.
fn mean_places(strategy: Strategy, races: Int) -> List<Int> {
  strategies: List<Strategy> = [strategy, :rival(:mina), :rival(:otto), :rival(:priya)]
  var totals = [0; 4]
  for seed in 0..races {
    var rng = random.new(seed)
    var race = Race.new(generated_street(seed, Kind.all[seed % 5]), seed % 4)
    var hands = List.filled_by(4, seat => Hand.deal(random.stream(seed, seat + 1)))
    while not race.is_over() {
      var played = [Card.straight; 4]
      for seat in race.move_order() {
        played[seat] = hands[seat].play(pick(strategies[seat], race, seat, hands[seat], edit rng))
      }

      _ = race.play(played)
    }

    expect race.rounds_played < 30
    for place, seat in race.placings() { totals[seat] += place + 1 }
  }

  totals.map(total => 100 * total / races)
}

test "the rivals beat a player who picks blindly, or who dams whenever they can" {
  set_time_limit(120s)
  places = mean_places(each(Strategy.blind, :always_dams), 20)
  expect places[0] > 325 and places[1..].all(place => place < 300)
}

test "damming at the right moments beats never playing the Dam" {
  set_time_limit(120s)
  expect mean_places(:rival(:otto), 40)[0] < mean_places(:never_dams, 40)[0]
}

test "a rival steers round a drain" {
  race = Race.new(street_with([(at(2, 1), :drain)]))
  var rng = random.new(1)
  rival = each(Rival.all)
  expect rival.choose(race, 1, [:straight, :straight, :right, :straight], edit rng) == 2
}

test "only a hunch settles a choice between equal cards" {
  race = Race.new(street_with([]))
  var rng = random.new(1)
  rival = each(Rival.all)
  expect Set.of(List.filled_by(40, _ => rival.choose(race, 1, [:straight; 4], edit rng))).size == 4
}

test "a spiteful rival is worse off when another boat gains, and Otto doesn't mind" {
  start = Race.new(street_with([]))
  (level, _) = start.after([:straight; 4])
  (behind, _) = start.after([:puff, :straight, :straight, :straight])
  expect Rival.priya.score(behind, 2) < Rival.priya.score(level, 2)
  expect Rival.otto.score(behind, 2) == Rival.otto.score(level, 2)
}

test "a rival would rather finish sooner" {
  var race = Race.new(street_with([]))
  while not race.is_over() { _ = race.play([:straight; 4]) }
  scores = race.placings().map(seat => Rival.mina.score(race, seat))
  expect scores[0] > scores[1] > scores[2] > scores[3]
}
