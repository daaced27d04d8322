// One race, as everyone on the pavement sees it. It holds nobody's cards.
import ./boat { Boat }
import ./cards { Card }
import ./flow { Dam }
import ./gutter { Gutter }
import ./sailing { Move }
import ./street { Lane, Spot, Street, finish }

pub const seat_count = 4

// Identifies a child, and their boat.
pub type Seat = Int where 0 <= it < seat_count
pub const seats: List<Seat> = [0, 1, 2, 3]

// After this many rounds the children are called in for tea, and the boats rank as they lie.
pub const max_rounds = 40

pub data Turn { seat: Seat, move: Move }

// What happened in a round: the boats' moves in order, and then the water after each tick.
pub data Round { turns: List<Turn>, waters: List<Gutter> }

pub type Race {
  pub readonly street: Street,
  pub readonly gutter: Gutter,
  pub readonly boats: [Boat; seat_count],
  pub readonly rounds_played: Size = 0,
  pub readonly finishers: List<Seat> = [],
}
  claim are_apart(@boats)
  claim @rounds_played <= max_rounds

  // The finishers are the boats that have reached the line, once each.
  claim every seat: Seat {
    @boats[seat].is_racing() == (@boats[seat].spot.along < finish)
  }
  claim every seat: Seat {
    @finishers.count_of(seat) == if @boats[seat].is_racing() { 0 } else { 1 }
  }
  claim @finishers.size == seat_count - racing_count(@boats)

// Seat 0 starts in `first_lane`, and the others in the lanes that follow it.
pub fn Race.new(take street: Street, first_lane: Lane = 0) -> Race {
  // Everyone starts level, in a new boat.
  claim every seat: Seat {
    result.boats[seat]
      == Boat { spot: Spot { along: 1, lane: (first_lane + seat) % 4 }, paper: 6, footing: :afloat }
  }

  claim result.rounds_played == 0
  claim result.street == old street and result.gutter == flow.after_storm(old street)

  gutter = flow.after_storm(street)
  var boats = [Boat.at_start(first_lane); seat_count]
  for seat in 1..seat_count {
    boats[seat] = Boat.at_start((first_lane + seat) % seat_count)
  }

  Race { street, gutter, boats }
}

// There's no need to wait for the last boat, whose place is settled.
pub fn Race.is_over(self) -> Bool {
  claim result == (racing_count(@boats) <= 1 or @rounds_played >= 40)

  @finishers.size >= seat_count - 1 or @rounds_played == max_rounds
}

// The boats that are still racing, from farthest downstream, and then from the pavement outward.
pub fn Race.move_order(self) -> List<Seat> {
  claim every seat: Seat {
    result.count_of(seat) == if @boats[seat].is_racing() { 1 } else { 0 }
  }

  claim every later in 0..result.size {
    every earlier in 0..later { is_ahead(@boats[result[earlier]], @boats[result[later]]) }
  }

  seats
    .filter(seat => @boats[seat].is_racing())
    .sorted_by(seat => (-@boats[seat].spot.along, @boats[seat].spot.lane))
}

// Everyone from first to last: the finishers as they crossed the line, and the rest as they lie.
pub fn Race.placings(self) -> List<Seat> {
  claim is_permutation(result, seats)

  claim every lower in 0..result.size {
    every higher in 0..lower {
      // Nobody is placed above a boat that crossed the line before them.
      if @finishers.find(result[lower]) is some(later) {
        @finishers.find(result[higher]) is some(sooner) and sooner < later
      } else {
        is_ahead(@boats[result[higher]], @boats[result[lower]])
      }
    }
  }

  seats.sorted_by(seat => {
    spot = @boats[seat].spot
    (@finishers.find(seat) else seat_count, -spot.along, spot.lane)
  })
}

// Where the boats are that could get in this one's way.
fn others_of(boats: [Boat; seat_count], seat: Seat) -> List<Spot> {
  claim every spot: Spot {
    result.has(spot) == any other: Seat {
      other != seat and boats[other].is_racing() and boats[other].spot == spot
    }
  }

  seats.filter(other => other != seat and boats[other].is_racing()).map(other => boats[other].spot)
}

// Plays a round with everyone's card. A card is ignored if its boat has finished.
pub fn Race.play(edit self, cards: [Card; seat_count]) -> Round {
  require not @is_over()

  claim @rounds_played == old @rounds_played + 1

  // The boats move in `move_order`, each by its own card.
  claim result.turns.map(turn => turn.seat) == (old self).move_order()
  claim every turn in result.turns { turn.move.card == cards[turn.seat] }

  // Each move is made from where the earlier ones left the boats, on the water as the round began.
  claim every at, turn in result.turns {
    is_move_from(after_turns(old @boats, result.turns[..at]), turn, @street, old @gutter)
  }

  // The moves are what happened to the boats, and nothing else did.
  claim @boats == after_turns(old @boats, result.turns)
  claim every turn in result.turns {
    turn.move.before == (old @boats)[turn.seat] and turn.move.after == @boats[turn.seat]
  }

  // Boats finish in the order that they move, behind those that already have.
  claim @finishers == old @finishers + finishers_in(result.turns)

  // Then the water runs, once, against the boats as they now lie.
  claim Race.run_water.calls.size == 1
  claim before Race.run_water(race) { race.gutter == old @gutter }
  claim every Race.run_water(race) returned waters {
    race.boats == @boats and race.gutter == @gutter and waters == result.waters
  }

  claim @street == old @street

  claim every seat: Seat {
    is_fair_progress((old @boats)[seat], @boats[seat], cards[seat], old @gutter)
  }

  var turns = List<Turn>()
  order = @move_order()
  for done, seat in order {
    invariant every other: Seat {
      if order[..done].has(other) {
        is_fair_progress((old @boats)[other], @boats[other], cards[other], @gutter)
      } else {
        @boats[other] == (old @boats)[other]
      }
    }

    invariant turns.size == done and @boats == after_turns(old @boats, turns)

    // A later move can't spoil this, since each turn is judged by the turns before it.
    invariant every at, turn in turns {
      is_move_from(after_turns(old @boats, turns[..at]), turn, @street, @gutter)
    }

    turns.push(Turn { seat, move: @move_boat(seat, cards[seat]) })
  }

  waters = @run_water()
  @rounds_played += 1
  Round { turns, waters }
}

// Returns the race as it would be after these cards, and the round that they'd make.
pub fn Race.after(self, cards: [Card; seat_count]) -> (Race, Round) {
  require not @is_over()

  var imagined = copy self
  round = imagined.play(cards)
  (imagined, round)
}

// Returns the race a round from now, and this seat's move, if it plays this card and everyone else
// goes straight. Nobody knows better than that until the cards are shown.
pub fn Race.forecast(self, seat: Seat, card: Card) -> (Race, Move) {
  require not @is_over() and @boats[seat].is_racing()

  claim result.1.card == card
    and result.1.before == @boats[seat]
    and result.1.after == result.0.boats[seat]

  var cards = [Card.straight; seat_count]
  cards[seat] = card
  (imagined, round) = @after(cards)
  turn = round.turns.first_where(turn => turn.seat == seat) else panic("a racing boat has a turn")
  (imagined, turn.move)
}

fn Race.move_boat(edit self, seat: Seat, card: Card) -> Move {
  claim result.card == card and is_fair_progress((old @boats)[seat], @boats[seat], card, @gutter)
  claim is_move_from(old @boats, Turn { seat, move: result }, @street, @gutter)
  claim result.before == (old @boats)[seat] and result.after == @boats[seat]
  claim @finishers == old @finishers + finishers_in([Turn { seat, move: result }])
  claim every other: Seat { other == seat or @boats[other] == (old @boats)[other] }

  move = sailing.sail(@boats[seat], card, @street, @gutter, others_of(@boats, seat))
  @boats[seat] = move.after
  if move.after.footing is :finished { @finishers.push(seat) }
  move
}

fn Race.run_water(edit self) -> List<Gutter> {
  claim flow.tick.calls.size == 12 and result.size == 12 and result[11] == @gutter

  // Each tick takes up the water where the last one left it, so none is swapped in or out unseen.
  claim before flow.tick(water, _, _) {
    if flow.tick called {
      last flow.tick(left, _, _) returned _ and water == left
    } else {
      water == old @gutter
    }
  }

  claim last flow.tick(left, _, _) returned _ and left == @gutter

  // Every stranded boat dams the water in every tick, and nothing else does.
  claim before flow.tick(_, layout, dams) {
    layout == old @street and are_dams_of(old @boats, layout, dams)
  }

  dams = @boats.filter_map(boat => boat.dam(@street))
  var waters = List<Gutter>()
  for _ in 0..flow.ticks_per_round {
    flow.tick(edit @gutter, @street, dams)
    waters.push(@gutter)
  }

  waters
}

// The rest of this file defines the terms that the claims use.

// No two boats that are still racing share a cell.
spec fn are_apart(boats: [Boat; seat_count]) -> Bool {
  every a in 0..seat_count {
    every b in 0..seat_count {
      a == b
        or not boats[a].is_racing()
        or not boats[b].is_racing()
        or boats[a].spot != boats[b].spot
    }
  }
}

// Over a whole round, a boat gains no more than its water and its card allow, and its paper never
// gets stronger.
spec fn is_fair_progress(before: Boat, after: Boat, card: Card, gutter: Gutter) -> Bool {
  0
      <= after.spot.along - before.spot.along
      <= before.reach(gutter) + (if card is :puff { 1 } else { 0 })
    and after.paper <= before.paper
}

spec fn are_dams_of(boats: [Boat; seat_count], street: Street, dams: [Dam]) -> Bool {
  (every boat in boats {
    if boat.dam(street) is some(dam) { dams.has(dam) }
  })
    and every dam in dams {
      any boat in boats { boat.dam(street) == dam }
    }
}

// Farther downstream, or level and nearer the pavement.
spec fn is_ahead(boat: Boat, other: Boat) -> Bool {
  boat.spot.along > other.spot.along
    or (boat.spot.along == other.spot.along and boat.spot.lane < other.spot.lane)
}

spec fn after_turns(boats: [Boat; seat_count], turns: [Turn]) -> [Boat; seat_count] {
  last = turns.last() else return boats
  var moved = after_turns(boats, turns[..turns.size - 1])
  moved[last.seat] = last.move.after
  moved
}

// Whether this turn's move is the one that its card makes, when the boats lie like this.
spec fn is_move_from(
  boats: [Boat; seat_count],
  turn: Turn,
  street: Street,
  gutter: Gutter,
) -> Bool {
  boats[turn.seat].is_racing()
    and turn.move
      == sailing.sail(boats[turn.seat], turn.move.card, street, gutter, others_of(boats, turn.seat))
}

spec fn racing_count(boats: [Boat; seat_count]) -> Int { boats.count(boat => boat.is_racing()) }

spec fn finishers_in(turns: [Turn]) -> [Seat] {
  turns.filter(turn => not turn.move.after.is_racing()).map(turn => turn.seat)
}
