test "no card is lost or gained, and the Dam is always in hand" (seed: Int, slots: List<Slot>) {
  var hand = Hand.deal(random.new(seed))
  for slot in slots {
    shown = hand.cards[slot]
    expect hand.play(slot) == shown and hand.cards[dam_slot] is :dam
    everything = hand.cards[..dam_slot] + hand.pile + hand.discards
    expect everything.sorted_by(card => Int(card)) == deck
  }
}

test "the whole deck comes round before any card comes back" (seed: Int) {
  var hand = Hand.deal(random.new(seed)), seen = List<Card>()
  for _ in 0..9 { seen.push(hand.play(0)) }
  seen.extend(hand.cards[..dam_slot])
  expect seen.sorted_by(card => Int(card)) == deck
}

test "playing a card leaves the others where they were" (seed: Int) {
  var hand = Hand.deal(random.new(seed))
  before = hand.cards
  _ = hand.play(dam_slot)
  expect hand.cards == before
  _ = hand.play(0)
  expect hand.cards[1..] == before[1..]
}

test "hands are shuffled" {
  expect Hand.deal(random.new(1)).pile != Hand.deal(random.new(2)).pile
}

test "a deck is two Straights, three Lefts, three Rights, two Puffs and two Hops" {
  expect Card.all.map(card => deck.count(each => each == card)) == [2, 3, 3, 2, 2, 0]
}

test "the discards are shuffled when the deck runs out" {
  var hand = Hand.deal(random.new(1))
  while not hand.pile.is_empty() { _ = hand.play(0) }
  discarded = copy hand.discards
  _ = hand.play(0)
  refilled = hand.pile + [hand.cards[0]]
  expect refilled != discarded and refilled != discarded.reversed()
}
