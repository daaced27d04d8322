// What one card does to one boat.
import ./boat { Boat, soaked }
import ./cards { Card }
import ./gutter { Gutter }
import ./street { Lane, Spot, Street, finish, lane_count }

// How a move turned out.
pub type Outcome =
  | sailed
  | surged
  | becalmed  // It had no water to move on.
  | ran_dry
  | bumped  // It stopped behind another boat.
  | hit_drain
  | hit_leaves
  | dammed
  | held  // It was already aground, and stayed so.
  | finished

// A boat changes lane at its first cell or not at all, so the two ends give its whole course.
pub data Move { card: Card, before: Boat, after: Boat, outcome: Outcome }

pub fn Move.distance(self) -> Int { @after.spot.along - @before.spot.along }

// The cells that a card takes a boat if nothing is in the way.
fn distance_for(boat: Boat, card: Card, gutter: Gutter) -> Size {
  reach = boat.reach(gutter)
  match card {
    :dam if boat.footing is :aground => 0
    :dam => reach.ceil_div(2)
    else => reach + card.boost
  }
}

// A boat keeps its lane if it's steered at the edge, or at another boat.
fn lane_for(boat: Boat, card: Card, others: [Spot]) -> Lane {
  lane = Lane.of(boat.spot.lane + card.turn) else return boat.spot.lane
  is_taken = others.any(other => other.lane == lane and other.along == boat.spot.along + 1)
  if is_taken { boat.spot.lane } else { lane }
}

// What stops a boat that sails into this cell.
fn snag_at(street: Street, gutter: Gutter, spot: Spot) -> Outcome? {
  match street.ground(spot) {
    :leaves => :hit_leaves
    :drain => :hit_drain
    :bare | :downspout => if gutter.depth(spot) == 0 { :ran_dry } else { none }
  }
}

// Returns where the boat comes to rest, and what cut it short, if anything did.
fn travel(
  boat: Boat,
  card: Card,
  street: Street,
  gutter: Gutter,
  others: [Spot],
) -> (Spot, Outcome?) {
  claim boat.spot.along <= result.0.along <= boat.spot.along + distance_for(boat, card, gutter)
  claim result.0 == boat.spot or not others.has(result.0)
  claim result.0.lane == boat.spot.lane or result.0.lane == boat.spot.lane + card.turn
  claim is_where_it_stops(result.0, boat, card, street, gutter, others)

  lane = lane_for(boat, card, others)
  last = min(boat.spot.along + distance_for(boat, card, gutter), finish)
  clears_everything = card is :hop or boat.has_surge(gutter)
  var end = boat.spot
  for along in boat.spot.along + 1..=last {
    invariant boat.spot.along <= end.along < along
      and end.lane == if end.along == boat.spot.along { boat.spot.lane } else { lane }
    invariant if clears_everything {
      every cell in end.along + 1..along { has_boat(others, cell, lane) }
    } else {
      end.along == along - 1 and every cell in boat.spot.along + 1..min(along, last) {
        is_open(street, gutter, others, cell, lane)
      }
    }

    spot = Spot { along, lane }
    is_flying = clears_everything and along < last
    if others.has(spot) {
      if is_flying { continue }
      return (end, :bumped)
    }

    end = spot
    if along < last and not is_flying and snag_at(street, gutter, spot) is some(snag) {
      return (end, snag)
    }
  }

  (end, none)
}

// Works out the move, given where the other boats are now.
pub fn sail(boat: Boat, card: Card, street: Street, gutter: Gutter, others: [Spot]) -> Move {
  require boat.is_racing()

  claim result.before == boat and result.card == card

  // It never goes backward, or farther than its water and a puff allow.
  claim 0 <= result.distance() <= boat.reach(gutter) + if card is :puff { 1 } else { 0 }
  claim result.after.spot == boat.spot or not others.has(result.after.spot)
  claim -1 <= result.after.spot.lane - boat.spot.lane <= 1
  claim result.after.is_racing() == (result.after.spot.along < finish)

  // It goes all that way, unless the rules say that something stops it.
  claim is_where_it_stops(result.after.spot, boat, card, street, gutter, others)

  // A surge is never wasted. Only a boat where it would land can take anything off it.
  spec landing = min(boat.spot.along + boat.reach(gutter), finish)
  claim if boat.has_surge(gutter) and card is not :dam {
    result.after.spot.along >= landing or any other in others { other.along == landing }
  }

  // The Dam or leaves strand a boat, and nothing else does.
  claim (result.after.footing is :aground)
    == (result.after.is_racing() and (card is :dam or street.ground(result.after.spot) is :leaves))

  // Only that costs paper: one unit, or two in leaves, for as long as there's any.
  claim if result.after.footing is :aground {
    boat.paper - result.after.paper
      == min(boat.paper, if street.ground(result.after.spot) is :leaves { 2 } else { 1 })
  } else {
    result.after.paper == boat.paper
  }

  // The outcome that's shown is true to the move.
  claim (result.outcome is :finished) == not result.after.is_racing()
  claim (result.outcome is :held)
    == (boat.footing is :aground and result.after.footing is :aground and result.distance() == 0)
  claim (result.outcome is :surged)
    == (boat.has_surge(gutter) and result.after.footing is :afloat and result.distance() > 0)

  (spot, snag) = travel(boat, card, street, gutter, others)
  if spot.along == finish {
    after = Boat { spot, paper: boat.paper, footing: :finished }
    return Move { card, before: boat, after, outcome: :finished }
  }

  has_moved = spot != boat.spot
  is_in_leaves = street.ground(spot) is :leaves
  after = if is_in_leaves or card is :dam {
    Boat { spot, paper: soaked(boat.paper, is_in_leaves), footing: :aground }
  } else {
    Boat { spot, paper: boat.paper, footing: :afloat }
  }

  outcome: Outcome = if after.footing is :aground {
    if boat.footing is :aground and not has_moved {
      :held
    } else if is_in_leaves {
      :hit_leaves
    } else {
      :dammed
    }
  } else if has_moved and boat.has_surge(gutter) {
    :surged
  } else {
    snag else if has_moved { :sailed } else { :becalmed }
  }

  Move { card, before: boat, after, outcome }
}

// The rest of this file defines the terms that the claims use. They work each rule out afresh, so
// that a slip in the code above isn't shared.

// Only one cell fits this.
spec fn is_where_it_stops(
  end: Spot,
  boat: Boat,
  card: Card,
  street: Street,
  gutter: Gutter,
  others: [Spot],
) -> Bool {
  start = boat.spot.along
  goal = min(start + cells_earned(boat, card, gutter), finish)
  lane = lane_steered(boat.spot, card, others)
  if end.along < start or end.along > goal { return false }
  if end.along == start and end != boat.spot { return false }
  if end.along > start and (end.lane != lane or others.has(end)) { return false }

  // A Hop or a surge lands on the farthest cell that has no boat.
  if card is :hop or boat.has_surge(gutter) {
    return every along in end.along + 1..goal + 1 { has_boat(others, along, lane) }
  }

  // Anything else sails through open water, until it's behind a boat or has met a snag.
  (every along in start + 1..end.along { is_open(street, gutter, others, along, lane) })
    and (end.along == goal
      or has_boat(others, end.along + 1, lane)
      or (end.along > start and not is_open(street, gutter, others, end.along, lane)))
}

spec fn cells_earned(boat: Boat, card: Card, gutter: Gutter) -> Int {
  reach = boat.reach(gutter)
  match card {
    :straight | :left | :right | :hop => reach
    :puff => reach + 1
    :dam => if boat.footing is :aground { 0 } else { (reach + 1) / 2 }
  }
}

spec fn lane_steered(from: Spot, card: Card, others: [Spot]) -> Int {
  wanted = if card is :left {
    from.lane - 1
  } else if card is :right {
    from.lane + 1
  } else {
    from.lane
  }

  if 0 <= wanted < lane_count and not has_boat(others, from.along + 1, wanted) {
    wanted
  } else {
    from.lane
  }
}

spec fn has_boat(others: [Spot], along: Int, lane: Int) -> Bool {
  any other in others { other.along == along and other.lane == lane }
}

spec fn is_open(street: Street, gutter: Gutter, others: [Spot], along: Int, lane: Int) -> Bool {
  if not (0 <= along <= finish and 0 <= lane < lane_count) { return false }

  spot = Spot { along, lane }
  not others.has(spot) and street.ground(spot) is :bare | :downspout and gutter.depth(spot) > 0
}
