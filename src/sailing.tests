import ./helpers { at, street_with }
import ./street { Ground }

const afloat = Boat { spot: Spot { along: 10, lane: 1 } }
const aground = Boat { ..afloat, paper: 5, footing: :aground }

// Every cell is this deep, apart from those that are listed.
fn water(depth: Size, except: [(Spot, Size)] = []) -> Gutter {
  var gutter = Gutter.dry()
  for along in 0..street.length {
    for lane in 0..street.lane_count {
      spot = at(along, lane)
      gutter.pour(spot, except.first_where(cell => cell.0 == spot).map(cell => cell.1) else depth)
    }
  }

  gutter
}

fn pooled(units: Size) -> Gutter {
  water(3, [(at(9, 1), units), (at(10, 1), 0), (at(11, 1), 0)])
}

fn end_of(
  card: Card,
  boat: Boat = afloat,
  gutter: Gutter = water(4),
  features: [(Spot, Ground)] = [],
  others: [Spot] = [],
) -> (Spot, Outcome) {
  move = sail(boat, card, street_with(features), gutter, others)
  (move.after.spot, move.outcome)
}

test "each card in open water" {
  expect end_of(:straight) == (at(14, 1), :sailed) and end_of(:hop) == (at(14, 1), :sailed)
  expect end_of(:left) == (at(14, 0), :sailed) and end_of(:right) == (at(14, 2), :sailed)
  expect end_of(:puff) == (at(15, 1), :sailed)
  expect end_of(:dam) == (at(12, 1), :dammed)
}

test "steering at the edge or at another boat goes straight" {
  expect end_of(:left, Boat { spot: at(10, 0) }) == (at(14, 0), :sailed)
  expect end_of(:right, Boat { spot: at(10, 3) }) == (at(14, 3), :sailed)
  expect end_of(:right, others: [at(11, 2)]) == (at(14, 1), :sailed)
}

test "with no water, only a puff moves a boat" {
  card: Card = each(:straight, :left, :right, :hop)
  expect end_of(card, gutter: water(0)) == (at(10, 1), :becalmed)
  expect end_of(:puff, gutter: water(0)) == (at(11, 1), :sailed)
}

test "leaves, drains, dry cells and boats cut a move short" {
  expect end_of(:straight, features: [(at(12, 1), :leaves)]) == (at(12, 1), :hit_leaves)
  expect end_of(:straight, features: [(at(12, 1), :drain)]) == (at(12, 1), :hit_drain)
  expect end_of(:straight, gutter: water(4, [(at(12, 1), 0)])) == (at(12, 1), :ran_dry)
  expect end_of(:straight, others: [at(12, 1)]) == (at(11, 1), :bumped)
  expect end_of(:straight, others: [at(11, 1)]) == (at(10, 1), :bumped)
}

test "a hop clears them all, but has to land somewhere" {
  features = [(at(11, 1), Ground.leaves), (at(12, 1), Ground.drain)]
  expect end_of(:hop, features: features, others: [at(13, 1)]) == (at(14, 1), :sailed)
  expect end_of(:hop, others: [at(13, 1), at(14, 1)]) == (at(12, 1), :bumped)
  expect end_of(:hop, features: [(at(14, 1), :leaves)]) == (at(14, 1), :hit_leaves)
}

test "letting go rides the pool over whatever is in the way" {
  features = [(at(12, 1), Ground.leaves), (at(13, 1), Ground.drain)]
  expect end_of(:straight, aground, pooled(48), features, [at(14, 1)]) == (at(18, 1), :surged)
  expect end_of(:left, aground, pooled(48)) == (at(18, 0), :surged)
  expect end_of(:dam, aground, pooled(48)) == (at(10, 1), :held)
}

test "a surge lands short of a boat, is stranded if it lands in leaves, and takes a puff" {
  expect end_of(:straight, aground, pooled(48), others: [at(18, 1)]) == (at(17, 1), :surged)
  expect end_of(:straight, aground, pooled(48), [(at(18, 1), :leaves)]) == (at(18, 1), :hit_leaves)
  expect end_of(:puff, aground, pooled(48)) == (at(19, 1), :surged)
}

test "the Dam goes half of its reach, rounded up" {
  alongs = List.filled_by(6, depth => Int(end_of(:dam, gutter: water(depth)).0.along))
  expect alongs == [10, 11, 11, 12, 12, 13]
}

test "a round aground costs one paper, or two in leaves" {
  leafy = street_with([(at(10, 1), :leaves)])
  expect sail(afloat, :dam, street_with([]), water(4), []).after.paper == 5
  expect sail(aground, :dam, leafy, pooled(48), []).after.paper == 3
  expect sail(aground, :puff, leafy, pooled(48), []).after
    == Boat { spot: at(19, 1), paper: 5, footing: :afloat }
}

test "any card that reaches the line finishes" {
  expect end_of(each(Card.all), Boat { spot: at(62, 1) }).1 is :finished
  expect end_of(:straight, Boat { spot: at(58, 1) }) == (at(62, 1), :sailed)
}
