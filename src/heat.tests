import ./helpers { generated_street }
import ./street { Kind }

fn heat_for(seed: Int) -> Heat {
  var rng = random.new(seed)
  Heat.new(Race.new(generated_street(seed, :mixed)), edit rng)
}

fn rivals_cards(round: Round) -> List<(Seat, Card)> {
  round.turns.filter(turn => turn.seat != player).map(turn => (turn.seat, turn.move.card))
}

test "the rivals play the same cards whatever I hold and whichever I pick" {
  var heat = heat_for(each(0..4)), rounds = 0
  while heat.awaits_player() {
    var other = Heat { ..heat, hand: Hand.deal(random.new(99 + rounds)) }
    expect rivals_cards(heat.play(rounds % 4)) == rivals_cards(other.play((rounds + 1) % 4))
    rounds += 1
  }

  expect rounds > 5
}

test "on any street, a race goes the same way whatever else is in my hand" (seed: Int, kind: Kind) {
  set_time_limit(120s)
  var rng = random.new(seed)
  var heat = Heat.new(Race.new(generated_street(seed, kind)), edit rng)
  while not heat.race.is_over() {
    slot = rng.below(4)
    var hand = Hand.deal(random.new(rng.next()))
    while not hand.cards.has(heat.hand.cards[slot]) { _ = hand.play(0) }

    other_slot = hand.cards.find(heat.hand.cards[slot]) else panic("the card has been drawn")
    var other = Heat { ..heat, hand }
    expect heat.play(slot) == other.play(other_slot)
  }
}

// The order that a hand's cards come in, twice through its deck.
fn draws_of(take hand: Hand) -> List<Card> { List.filled_by(24, _ => hand.play(0)) }

test "every seed gives each child a shuffle of their own, and each rival their own hunches" {
  // Nobody puts a card down once a race is over, so these hands are just as they were dealt.
  var race = Race.new(generated_street(0, :mixed))
  while not race.is_over() { _ = race.play([:puff; 4]) }

  var shuffles = Set<List<Card>>(), hunches = Set<u64>()
  for seed in 0..10 {
    var rng = random.new(seed)
    var heat = Heat.new(race, edit rng)
    shuffles.add(draws_of(heat.hand))
    for edit opponent in heat.opponents {
      shuffles.add(draws_of(opponent.hand))
      hunches.add(opponent.hunches.next())
    }
  }

  expect shuffles.size == 40 and hunches.size == 30
}

test "the card that I play is replaced" {
  var heat = heat_for(1)
  for card in draws_of(heat.hand)[..6] {
    expect heat.play(0).turns.any(turn => turn.seat == player and turn.move.card == card)
  }
}

test "in every round, each rival plays its own choice from its own hand" (seed: Int) {
  set_time_limit(120s)
  var heat = heat_for(seed), rng = random.new(seed)
  _ = rng.next()  // This one shuffles the player's deck.
  var secrets = List.filled_by(3, _ => (Hand.deal(random.new(rng.next())), random.new(rng.next())))
  while not heat.race.is_over() {
    var expected = List<(Seat, Card)>()
    for seat in heat.race.move_order().filter(seat => seat != player) {
      edit own = secrets[seat - 1]
      slot = [Rival.mina, :otto, :priya][seat - 1].choose(heat.race, seat, own.0.cards, edit own.1)
      expected.push((seat, own.0.play(slot)))
    }

    expect rivals_cards(heat.play(0)) == expected
  }
}

test "the rivals choose afresh in each round" {
  var heat = heat_for(1), seen = Set<Card>()
  while not heat.race.is_over() {
    for (seat, card) in rivals_cards(heat.play(0)) {
      if seat == 1 { seen.add(card) }
    }
  }

  expect seen.size >= 4 and seen.has(:dam)
}

test "the rivals finish by themselves if I never let go" {
  var heat = heat_for(each(0..4))
  while not heat.race.is_over() { _ = heat.play(cards.dam_slot) }
  expect heat.race.finishers.size == 3 and heat.race.placings()[3] == player
  expect not heat.awaits_player()
}

expect name_of(0) == "You" and name_of(3) == "Priya"
