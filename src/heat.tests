import ./helpers { generated_street }
import ./street { Kind }

fn heat_for(seed: Int) -> Heat {
  var rng = random.new(seed)
  Heat.new(Race.new(generated_street(seed, :mixed)), edit rng)
}

fn rivals_cards(round: Round) -> List<(Seat, Card)> {
  round.turns.filter(turn => turn.seat != player).map(turn => (turn.seat, turn.move.card))
}

test "the rivals play the same cards whatever I hold and whichever I pick" {
  var heat = heat_for(each(0..4)), rounds = 0
  while heat.awaits_player() {
    var other = Heat { ..heat, hand: Hand.deal(random.new(99 + rounds)) }
    expect rivals_cards(heat.play(rounds % 4)) == rivals_cards(other.play((rounds + 1) % 4))
    rounds += 1
  }

  expect rounds > 5
}

test "on any street, a race goes the same way whatever else is in my hand" (seed: Int, kind: Kind) {
  var rng = random.new(seed)
  var heat = Heat.new(Race.new(generated_street(seed, kind)), edit rng)
  while not heat.race.is_over() {
    slot = rng.below(4)
    var hand = Hand.deal(random.new(rng.next()))
    while not hand.cards.has(heat.hand.cards[slot]) { _ = hand.play(0) }

    other_slot = hand.cards.find(heat.hand.cards[slot]) else panic("the card has been drawn")
    var other = Heat { ..heat, hand }
    expect heat.play(slot) == other.play(other_slot)
  }
}

test "the rivals choose afresh in each round" {
  var heat = heat_for(1), seen = Set<Card>()
  while not heat.race.is_over() {
    for (seat, card) in rivals_cards(heat.play(0)) {
      if seat == 1 { seen.add(card) }
    }
  }

  expect seen.size >= 4 and seen.has(:dam)
}

test "the rivals finish by themselves if I never let go" {
  var heat = heat_for(each(0..4))
  while not heat.race.is_over() { _ = heat.play(cards.dam_slot) }
  expect heat.race.finishers.size == 3 and heat.race.placings()[3] == player
  expect not heat.awaits_player()
}

expect name_of(0) == "You" and name_of(3) == "Priya"
