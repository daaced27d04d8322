// A race together with its secrets: everyone's hand, and the cards that the rivals have put face
// down. They put those down as each round opens, before the player is asked for anything.
import random { Rng }
import ./cards { Card, Hand, Slot }
import ./race { Race, Round, Seat }
import ./rivals { Rival }

pub const player: Seat = 0

pub table rival_in(seat: Seat) -> Rival? {
  0 => none
  1 => :mina
  2 => :otto
  3 => :priya
}

pub fn name_of(seat: Seat) -> Str { rival_in(seat)?.title else "You" }

type Opponent { seat: Seat, hand: Hand, hunches: Rng, face_down: Card = :straight }

fn Opponent.new(seat: Seat, edit rng: Rng) -> Opponent {
  Opponent { seat, hand: Hand.deal(random.new(rng.next())), hunches: random.new(rng.next()) }
}

// This is given the race and the opponent's own hand. The player's hand is out of its reach.
fn Opponent.commit(edit self, race: Race) {
  if race.is_over() or not race.boats[@seat].is_racing() { return }

  rival = rival_in(@seat) else panic("an opponent doesn't sit in the player's seat")
  @face_down = @hand.play(rival.choose(race, @seat, @hand.cards, edit @hunches))
}

pub type Heat { pub readonly race: Race, pub readonly hand: Hand, opponents: [Opponent; 3] }

pub fn Heat.new(take race: Race, edit rng: Rng) -> Heat {
  hand = Hand.deal(random.new(rng.next()))
  var opponents = [Opponent(1, edit rng), Opponent(2, edit rng), Opponent(3, edit rng)]
  for edit opponent in opponents { opponent.commit(race) }
  Heat { race, hand, opponents }
}

// Whether the player has a card to pick.
pub fn Heat.awaits_player(self) -> Bool { not @race.is_over() and @race.boats[player].is_racing() }

// Shows everyone's card and plays the round. Once the player has finished, any slot will do.
pub fn Heat.play(edit self, slot: Slot) -> Round {
  require not @race.is_over()

  claim result.turns.map(turn => turn.seat) == (old @race).move_order()

  // The player gets the card that they picked, and each rival plays the one that was already down.
  claim every turn in result.turns {
    turn.move.card
      == if turn.seat == player {
        (old @hand.cards)[slot]
      } else {
        (old @opponents)[turn.seat - 1].face_down
      }
  }

  mine = @hand.play(slot)
  round =
    @race.play([mine, @opponents[0].face_down, @opponents[1].face_down, @opponents[2].face_down])
  for edit opponent in @opponents { opponent.commit(@race) }
  round
}
