// The steering cards, and each child's own deck of them.
import random { Rng }

// `turn` is the change of lane, and `boost` is the cells gained beyond what the water gives.
pub table Card | turn: Int | boost: Size {
  straight     | 0         | 0
  left         | -1        | 0
  right        | 1         | 0
  puff         | 0         | 1
  hop          | 0         | 0
  dam          | 0         | 0
}

const deck: List<Card> = [
  :straight,
  :straight,
  :left,
  :left,
  :left,
  :right,
  :right,
  :right,
  :puff,
  :puff,
  :hop,
  :hop,
]

pub const hand_size = 4

// A position in a hand. The last one always holds the Dam, which is never used up.
pub type Slot = Int where 0 <= it < hand_size
pub const dam_slot = hand_size - 1

// Each hand shuffles with its own generator, so one child's play can't change what another draws.
pub type Hand {
  pub readonly cards: [Card; hand_size],
  pile: List<Card>,
  discards: List<Card>,
  rng: Rng,
}

pub fn Hand.deal(take rng: Rng) -> Hand {
  var hand = Hand { cards: [:dam; hand_size], pile: [], discards: deck, rng }
  for slot in 0..dam_slot { hand.cards[slot] = hand.draw() }
  hand
}

// Plays the card in this slot, and draws another in its place.
pub fn Hand.play(edit self, slot: Slot) -> Card {
  claim result == (old @cards)[slot]

  card = @cards[slot]
  if slot != dam_slot {
    @cards[slot] = @draw()
    @discards.push(card)
  }

  card
}

fn Hand.draw(edit self) -> Card {
  if @pile.is_empty() {
    swap(edit @pile, edit @discards)
    @rng.shuffle(edit @pile)
  }

  @pile.pop() else panic("a deck has more cards than a hand")
}
