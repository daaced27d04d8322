import ./helpers { generated_street }

fn features_at(street: Street, along: Along) -> Int {
  var features = 0
  for lane in 0..lane_count {
    if street.ground(Spot { along, lane }) is not :bare { features += 1 }
  }

  features
}

test "a seed gives the same street each time, and another seed gives another" {
  expect generated_street(7, :mixed) == generated_street(7, :mixed)
  expect generated_street(7, :mixed).cells != generated_street(8, :mixed).cells
}

test "the start and the finish are clear, and features never wall off the gutter" (
  seed: Int,
  kind: Kind,
) {
  street = generated_street(seed, kind)
  for along in 0..length {
    expect features_at(street, along) <= if 6 <= along <= 60 { 1 } else { 0 }
  }
}

test "downspouts are only at the edges" (seed: Int, kind: Kind) {
  street = generated_street(seed, kind)
  lane: Lane = each(1, 2)
  for along in 0..length { expect street.ground(Spot { along, lane }) is not :downspout }
}

test "a grove has more leaves than a close" {
  var in_groves = 0, in_closes = 0
  for seed in 0..20 {
    in_groves += generated_street(seed, :leafy).cells.count(ground => ground is :leaves)
    in_closes += generated_street(seed, :quiet).cells.count(ground => ground is :leaves)
  }

  expect in_groves > in_closes > 0
}

test "a lane at the edge has one neighbor" {
  expect Spot { along: 5, lane: 0 }.neighbors() == [Spot { along: 5, lane: 1 }]
  expect Spot { along: 5, lane: 2 }.neighbors().map(spot => spot.lane) == [1, 3]
}

test "at most three drains wait for a downspout, and each downspout waits for two" (
  seed: Int,
  kind: Kind,
) {
  var unfed = 0
  for ground in generated_street(seed, kind).cells {
    if ground is :drain { unfed += 1 }
    if ground is :downspout { unfed -= 2 }
    expect 0 <= unfed <= 3
  }
}

test "no lane is spared leaves or drains, and both edges get downspouts" {
  var seen = Set<(Int, Ground)>()
  for seed in 0..20 {
    for index, ground in generated_street(seed, :mixed).cells { seen.add((index % 4, ground)) }
  }

  lane = each(0..4)
  expect seen.has((lane, :leaves)) and seen.has((lane, :drain))
  expect seen.has((lane, :downspout)) == (lane == 0 or lane == 3)
}
