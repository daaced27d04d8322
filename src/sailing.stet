// What one card does to one boat.
import ./boat { Boat, soaked }
import ./cards { Card }
import ./gutter { Gutter }
import ./street { Lane, Spot, Street, finish }

// How a move turned out.
pub type Outcome =
  | sailed
  | surged
  | becalmed  // It had no water to move on.
  | ran_dry
  | bumped  // It stopped behind another boat.
  | hit_drain
  | hit_leaves
  | dammed
  | held  // It was already aground, and stayed so.
  | finished

// A boat changes lane at its first cell or not at all, so the two ends give its whole course.
pub data Move { card: Card, before: Boat, after: Boat, outcome: Outcome }

pub fn Move.distance(self) -> Int { @after.spot.along - @before.spot.along }

// The cells that a card takes a boat if nothing is in the way.
fn distance_for(boat: Boat, card: Card, gutter: Gutter) -> Size {
  reach = boat.reach(gutter)
  match card {
    :dam if boat.footing is :aground => 0
    :dam => reach.ceil_div(2)
    else => reach + card.boost
  }
}

// A boat keeps its lane if it's steered at the edge, or at another boat.
fn lane_for(boat: Boat, card: Card, others: [Spot]) -> Lane {
  lane = Lane.of(boat.spot.lane + card.turn) else return boat.spot.lane
  is_taken = others.any(other => other.lane == lane and other.along == boat.spot.along + 1)
  if is_taken { boat.spot.lane } else { lane }
}

// What stops a boat that sails into this cell.
fn snag_at(street: Street, gutter: Gutter, spot: Spot) -> Outcome? {
  match street.ground(spot) {
    :leaves => :hit_leaves
    :drain => :hit_drain
    :bare | :downspout => if gutter.depth(spot) == 0 { :ran_dry } else { none }
  }
}

// Returns where the boat comes to rest, and what cut it short, if anything did.
fn travel(
  boat: Boat,
  card: Card,
  street: Street,
  gutter: Gutter,
  others: [Spot],
) -> (Spot, Outcome?) {
  claim boat.spot.along <= result.0.along <= boat.spot.along + distance_for(boat, card, gutter)
  claim result.0 == boat.spot or not others.has(result.0)
  claim result.0.lane == boat.spot.lane or result.0.lane == boat.spot.lane + card.turn

  lane = lane_for(boat, card, others)
  last = min(boat.spot.along + distance_for(boat, card, gutter), finish)
  clears_everything = card is :hop or boat.has_surge(gutter)
  var end = boat.spot
  for along in boat.spot.along + 1..=last {
    spot = Spot { along, lane }
    is_flying = clears_everything and along < last
    if others.has(spot) {
      if is_flying { continue }
      return (end, :bumped)
    }

    end = spot
    if along < last and not is_flying and snag_at(street, gutter, spot) is some(snag) {
      return (end, snag)
    }
  }

  (end, none)
}

// Works out the move, given where the other boats are now.
pub fn sail(boat: Boat, card: Card, street: Street, gutter: Gutter, others: [Spot]) -> Move {
  require boat.is_racing()

  claim result.before == boat and result.card == card

  // It never goes backward, or farther than its water and a puff allow.
  claim 0 <= result.distance() <= boat.reach(gutter) + if card is :puff { 1 } else { 0 }
  claim result.after.spot == boat.spot or not others.has(result.after.spot)
  claim -1 <= result.after.spot.lane - boat.spot.lane <= 1
  claim result.after.is_racing() == (result.after.spot.along < finish)

  // The Dam strands a boat, and being stranded is what costs paper, for as long as there's any.
  claim if card is :dam { result.after.footing is not :afloat }
  claim if result.after.footing is :aground {
    result.after.paper < boat.paper or result.after.paper == boat.paper == 0
  } else {
    result.after.paper == boat.paper
  }

  (spot, snag) = travel(boat, card, street, gutter, others)
  if spot.along == finish {
    after = Boat { spot, paper: boat.paper, footing: :finished }
    return Move { card, before: boat, after, outcome: :finished }
  }

  has_moved = spot != boat.spot
  is_in_leaves = street.ground(spot) is :leaves
  after = if is_in_leaves or card is :dam {
    Boat { spot, paper: soaked(boat.paper, is_in_leaves), footing: :aground }
  } else {
    Boat { spot, paper: boat.paper, footing: :afloat }
  }

  outcome: Outcome = if after.footing is :aground {
    if boat.footing is :aground and not has_moved {
      :held
    } else if is_in_leaves {
      :hit_leaves
    } else {
      :dammed
    }
  } else if has_moved and boat.has_surge(gutter) {
    :surged
  } else {
    snag else if has_moved { :sailed } else { :becalmed }
  }

  Move { card, before: boat, after, outcome }
}
