// The computer's children, and how they choose. A rival is given the race and its own cards, and
// nothing else, so it can't see anyone else's.
import random { Rng }
import ./boat { Boat }
import ./cards { Card, Slot, hand_size }
import ./gutter { Gutter }
import ./race { Race, Seat, seats }
import ./street { finish }

// Each number is in hundredths of a cell. `thrift` is what a unit of paper is worth at the start,
// `spite` is the worth of holding another boat back by a cell, and `whim` is the most that a hunch
// can add to a card.
pub table Rival | title: Str | thrift: Int | spite: Int | whim: Size | habit: Str {
  mina          | "Mina"     | 400         | 10         | 120        | "spends paper freely"
  otto          | "Otto"     | 600         | 0          | 80         | "hates wet paper"
  priya         | "Priya"    | 520         | 30         | 100        | "loves to starve a leader"
}

const cell = 100
const usual_round = 4 * cell

// Tries each card in its head, and picks the one that leaves it best off.
pub fn Rival.choose(self, race: Race, seat: Seat, cards: [Card; hand_size], edit rng: Rng) -> Slot {
  require not race.is_over() and race.boats[seat].is_racing()

  scores = cards.map(card => @worth_of(race, seat, card) + rng.below(@whim + 1))
  scores.find_max_by(score => score) else panic("a hand is never empty")
}

fn Rival.worth_of(self, race: Race, seat: Seat, card: Card) -> Int {
  (next, move) = race.forecast(seat, card)
  score = @score(next, seat)
  if move.after.footing is not :aground or next.is_over() { return score }

  // A dam may pay only if it's held for another round, in which the boat could have been sailing.
  max(score, @score(next.forecast(seat, :dam).0, seat) - usual_round)
}

fn Rival.score(self, race: Race, seat: Seat) -> Int {
  mine = race.boats[seat]
  if race.finishers.find(seat) is some(place) { return (2 * finish - place) * cell }

  // Paper is worth less the nearer the line is.
  paper = @thrift * mine.paper * (finish - mine.spot.along) / finish
  others =
    seats.sum(other => if other == seat { 0 } else { prospect(race.boats[other], race.gutter) })
  prospect(mine, race.gutter) * cell + paper - others * @spite
}

// Where a boat could be after its next move.
fn prospect(boat: Boat, gutter: Gutter) -> Int { min(boat.spot.along + boat.reach(gutter), finish) }
