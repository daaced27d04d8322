import ./helpers { at, generated_street, street_with }
import ./street { Kind }

const all_straight: [Card; 4] = [:straight; 4]

fn race_from(spots: [Spot; 4]) -> Race {
  [a, b, c, d] = spots
  boats = [Boat { spot: a }, Boat { spot: b }, Boat { spot: c }, Boat { spot: d }]
  Race { ..Race.new(street_with([])), boats }
}

fn alongs(race: Race) -> List<Int> { race.boats.map(boat => Int(boat.spot.along)) }

test "the starting lanes rotate" {
  expect Race.new(street_with([]), 2).boats.map(boat => boat.spot.lane) == [2, 3, 0, 1]
}

test "the leader moves first, and the pavement side breaks a tie" {
  var race = race_from([at(5, 2), at(9, 0), at(5, 1), at(20, 3)])
  expect race.play(all_straight).turns.map(turn => turn.seat) == [3, 1, 2, 0]
}

test "a boat that has moved on makes room, and one that has dammed is in the way" {
  var race = race_from([at(5, 0), at(6, 0), at(5, 3), at(6, 3)])
  _ = race.play([:straight, :straight, :straight, :dam])
  expect alongs(race) == [8, 9, 7, 8]
}

test "of two boats that steer for one lane, the first to move gets the better of it" {
  var race = race_from([at(5, 2), at(5, 0), at(20, 3), at(30, 3)])
  _ = race.play([:left, :right, :straight, :straight])
  expect race.boats[1].spot == at(8, 1) and race.boats[0].spot == at(7, 1)
}

test "a dam starves the leader, and then carries its boat a long way" {
  var race = race_from([at(10, 1), at(16, 1), at(5, 3), at(2, 3)])
  _ = race.play([:dam, :straight, :straight, :straight])
  expect alongs(race)[..2] == [12, 19]
  expect race.boats[0].pool(race.gutter) == 39 and race.boats[1].reach(race.gutter) == 1

  _ = race.play([:dam, :straight, :straight, :straight])
  expect alongs(race)[..2] == [12, 20]

  _ = race.play(all_straight)
  expect alongs(race)[..2] == [24, 21] and race.boats[0].paper == 4
}

test "a boat that dams just past a drain gets a surge for its paper" {
  var race = Race.new(street_with([(at(6, 3), :drain), (at(10, 3), :drain)]))
  race.boats[3].spot = at(10, 3)
  _ = race.play([:straight, :straight, :straight, :dam])
  boat = race.boats[3]
  expect boat.spot == at(11, 3) and boat.paper == 5
  expect boat.reach(race.gutter) == 4 and boat.has_surge(race.gutter)
}

test "a downspout fills anyone's pool, in leaves or not, but a boat of pulp has none" {
  seat = each(0..4)
  ground = each(street.Ground.bare, :leaves)
  var race = Race.new(street_with([(at(20, 0), :downspout), (at(21, 0), ground)]))
  race.boats[seat] = Boat { spot: at(21, 0), footing: :aground }
  (next, move) = race.forecast(seat, :dam)
  expect move.after.spot == at(21, 0)

  // Leaves draw one more from the side in each tick but the last, when the pool is full.
  expect next.gutter.depth(at(20, 0)) == if ground is :bare { 78 } else { 78 + 11 }

  race.boats[seat].paper = 1
  expect race.forecast(seat, :dam).0.gutter.depth(at(20, 0)) == 6
}

test "every stranded boat gets its pool, however many there are" {
  var race = race_from([at(10, 0), at(10, 1), at(10, 2), at(10, 3)])
  _ = race.play([:dam; 4])
  expect race.boats.map(boat => Int(boat.pool(race.gutter))) == [39, 39, 39, 39]
}

test "boats finish in the order that they move, and the race ends with the third" {
  var race = race_from([at(61, 0), at(62, 1), at(58, 2), at(30, 3)])
  _ = race.play(all_straight)
  expect race.finishers == [1, 0] and not race.is_over()
  expect race.play(all_straight).turns.map(turn => turn.seat) == [2, 3]
  expect race.is_over() and race.placings() == [1, 0, 2, 3]
}

test "all four can finish in one round, and rank as they moved and not by their lanes" {
  var race = race_from([at(60, 0), at(62, 3), at(61, 1), at(62, 2)])
  _ = race.play(all_straight)
  expect race.is_over() and race.finishers == [3, 1, 2, 0] and race.placings() == [3, 1, 2, 0]
}

test "if nobody will let go, the race ends at teatime with the boats as they lie" {
  var race = race_from([at(5, 0), at(20, 2), at(20, 1), at(9, 3)])
  while not race.is_over() { _ = race.play([:dam; 4]) }
  expect race.rounds_played == 40 and race.placings() == [2, 1, 3, 0]
}

test "whatever is played, the water adds up and boats keep to it" (
  seed: Int,
  kind: Kind,
  rounds: List<[Card; 4]>,
) {
  var race = Race.new(generated_street(seed, kind))
  for cards in rounds {
    if race.is_over() { break }

    before = copy race
    round = race.play(cards)
    expect round.waters.last() == race.gutter

    downspouts = race.street.cells.count(ground => ground is :downspout)
    beyond_runoff = race.gutter.arrived - before.gutter.arrived - 12 * 4 * kind.runoff
    expect 0 <= beyond_runoff <= 12 * 3 * downspouts

    var counted = 0
    for along in 0..64 {
      for lane in 0..4 { counted += race.gutter.depth(at(along, lane)) }
    }

    expect counted + race.gutter.drained + race.gutter.left_the_end == race.gutter.arrived
    for seat in seats {
      (was, now) = (before.boats[seat], race.boats[seat])
      expect 0 <= now.spot.along - was.spot.along <= was.reach(before.gutter) + 1
      expect now.paper <= was.paper and race.finishers.has(seat) == not now.is_racing()
    }
  }
}

test "a round shows the water after each of its twelve ticks" {
  var race = Race.new(street_with([]))
  waters = race.play([:dam, :straight, :straight, :straight]).waters
  expect waters.map(water => Int(water.depth(at(2, 0)))) == List.filled_by(12, tick => 6 + 3 * tick)
}

test "a forecast is what happens if everyone else goes straight" (
  seed: Int,
  kind: Kind,
  seat: Seat,
  card: Card,
) {
  var race = Race.new(generated_street(seed, kind)), cards = all_straight
  cards[seat] = card
  while not race.is_over() and race.boats[seat].is_racing() {
    (expected, move) = race.forecast(seat, card)
    expect race.play(cards).turns.has(Turn { seat, move }) and race == expected
  }
}
