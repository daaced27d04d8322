// A race together with its secrets: everyone's hand, and the cards that the rivals have put face
// down. They put those down as each round opens, before the player is asked for anything.
import random { Rng }
import ./cards { Card, Hand, Slot }
import ./race { Race, Round, Seat }
import ./rivals { Rival }

pub const player: Seat = 0

pub table rival_in(seat: Seat) -> Rival? {
  0 => none
  1 => :mina
  2 => :otto
  3 => :priya
}

pub fn name_of(seat: Seat) -> Str { rival_in(seat)?.title else "You" }

type Opponent { seat: Seat, hand: Hand, hunches: Rng, face_down: Card = :straight }

fn Opponent.new(seat: Seat, edit rng: Rng) -> Opponent {
  Opponent { seat, hand: Hand.deal(random.new(rng.next())), hunches: random.new(rng.next()) }
}

// This is given the race and the opponent's own hand. The player's hand is out of its reach.
fn Opponent.commit(edit self, race: Race) {
  // It can only put down a card that it holds.
  claim if not race.is_over() and race.boats[@seat].is_racing() {
    (old @hand.cards).has(@face_down)
  }

  if race.is_over() or not race.boats[@seat].is_racing() { return }

  rival = rival_in(@seat) else panic("an opponent doesn't sit in the player's seat")
  @face_down = @hand.play(rival.choose(race, @seat, @hand.cards, edit @hunches))
}

fn commit_all(edit opponents: [Opponent; 3], race: Race) {
  claim Opponent.commit.calls.size == 3

  for edit opponent in opponents { opponent.commit(race) }
}

pub type Heat { pub readonly race: Race, pub readonly hand: Hand, opponents: [Opponent; 3] }
  // Each card that's face down belongs to the rival who will play it.
  claim every at, opponent in @opponents { opponent.seat == at + 1 }

pub fn Heat.new(take race: Race, edit rng: Rng) -> Heat {
  // The player's hand takes one number from the generator, and has no other effect on it.
  claim identical(result, dealt(old race, old rng))

  hand = Hand.deal(random.new(rng.next()))
  Heat.with_hand(race, hand, edit rng)
}

fn Heat.with_hand(take race: Race, take hand: Hand, edit rng: Rng) -> Heat {
  var opponents = [Opponent(1, edit rng), Opponent(2, edit rng), Opponent(3, edit rng)]
  commit_all(edit opponents, race)
  Heat { race, hand, opponents }
}

// Whether the player has a card to pick.
pub fn Heat.awaits_player(self) -> Bool { not @race.is_over() and @race.boats[player].is_racing() }

// Shows everyone's card and plays the round. Once the player has finished, any slot will do.
pub fn Heat.play(edit self, slot: Slot) -> Round {
  require not @race.is_over()

  claim result.turns.map(turn => turn.seat) == (old @race).move_order()

  // It plays one round of the race, and changes the race in no other way.
  claim (@race, result) == (old @race).after([
    (old @hand.cards)[slot],
    (old @opponents)[0].face_down,
    (old @opponents)[1].face_down,
    (old @opponents)[2].face_down,
  ])

  // Then the rivals put their next cards down, knowing only their own hands and the race.
  claim identical(@opponents, committed(old @opponents, @race))

  // The player gets the card that they picked, and each rival plays the one that was already down.
  claim every turn in result.turns {
    turn.move.card
      == if turn.seat == player {
        (old @hand.cards)[slot]
      } else {
        (old @opponents)[turn.seat - 1].face_down
      }
  }

  mine = @hand.play(slot)
  round =
    @race.play([mine, @opponents[0].face_down, @opponents[1].face_down, @opponents[2].face_down])
  commit_all(edit @opponents, @race)
  round
}

// The next two functions are for the claims, which can't make calls that edit their arguments.
fn dealt(race: Race, rng: Rng) -> Heat {
  var rest = copy rng
  hand = Hand.deal(random.new(rest.next()))
  Heat.with_hand(race, hand, edit rest)
}

fn committed(take opponents: [Opponent; 3], race: Race) -> [Opponent; 3] {
  commit_all(edit opponents, race)
  opponents
}

// Nothing calls the next two functions. Each runs the game twice, with two different hands for the
// player, and its claim is the proof that the rivals can't tell the difference.

// The rivals' first cards, hands and hunches are the same whatever the player is dealt.
pub fn opening_ignores_my_hand(race: Race, rng: Rng, one: Hand, other: Hand) -> ProofOnly<Bool> {
  claim result

  var first_rng = copy rng, second_rng = copy rng
  first = Heat.with_hand(race, one, edit first_rng)
  second = Heat.with_hand(race, other, edit second_rng)
  proof_only(identical(first.opponents, second.opponents) and identical(first.race, second.race))
}

// If two hands show the same card, the round, the race and the rivals' next cards are the same too.
// So all that the rivals ever learn of the player's hand is the cards that have been played.
pub fn round_ignores_my_hand(
  heat: Heat,
  slot: Slot,
  other: Hand,
  other_slot: Slot,
) -> ProofOnly<Bool> {
  claim result

  if heat.race.is_over() or heat.hand.cards[slot] != other.cards[other_slot] {
    return proof_only(true)
  }

  var first = copy heat, second = Heat { ..heat, hand: other }
  _ = first.play(slot)
  _ = second.play(other_slot)
  proof_only(identical(first.opponents, second.opponents) and identical(first.race, second.race))
}
