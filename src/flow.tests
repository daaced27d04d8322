import random
import ./helpers { at, generated_street, street_with }
import ./street { Ground, Kind }

fn depths_at(gutter: Gutter, along: Along) -> List<Int> {
  List.filled_by(lane_count, lane => Int(gutter.depth(at(along, lane))))
}

test "water runs one cell in a tick" {
  var gutter = Gutter.dry()
  for _ in 0..3 { tick(edit gutter, street_with([])) }
  expect depths_at(gutter, 2) == [3, 3, 3, 3] and depths_at(gutter, 3) == [0, 0, 0, 0]
}

test "on a bare street, what runs in leaves the end" {
  var gutter = after_storm(street_with([]))
  tick(edit gutter, street_with([]))
  expect gutter.total() == 64 * 12 and gutter.left_the_end == 12 and gutter.drained == 0
}

test "a flood leaves the end nine units at a time, and none of it counts as drained" {
  var gutter = Gutter.dry()
  for lane in 0..4 { gutter.pour(at(63, lane), 20) }
  for from_each_lane in [9, 18, 20] {
    tick(edit gutter, street_with([]))
    expect gutter.left_the_end == 4 * from_each_lane and gutter.drained == 0
  }
}

test "a drain thins its lane, and a downspout fills the lanes below it" {
  gutter = after_storm(street_with([(at(10, 3), :drain), (at(20, 0), :downspout)]))
  expect depths_at(gutter, 9) == [3, 3, 3, 3]
  expect depths_at(gutter, 15) == [3, 3, 3, 2]
  expect depths_at(gutter, 25) == [5, 4, 3, 2]
  expect gutter.drained == 64 - 10
}

test "leaves turn water aside, and some spills back" {
  gutter = after_storm(street_with([(at(10, 1), :leaves)]))
  expect depths_at(gutter, 10) == [4, 1, 4, 3]
  expect depths_at(gutter, 15) == [3, 2, 4, 3]
}

test "after a storm no cell is dry, and the depths are steady" (seed: Int, kind: Kind) {
  street = generated_street(seed, kind)
  before = after_storm(street)
  var after = copy before
  tick(edit after, street)
  for along in 0..length {
    expect depths_at(before, along).all(depth => depth > 0)
    expect depths_at(after, along) == depths_at(before, along)
  }
}

test "water arrives only as runoff or from a downspout" (seed: Int, kind: Kind) {
  street = generated_street(seed, kind)
  downspouts = street.cells.count(ground => ground is :downspout)
  gutter = after_storm(street)
  at_full_gush = 64 * (4 * kind.runoff + 3 * downspouts)
  expect 64 * 4 * kind.runoff <= gutter.arrived <= at_full_gush
  if deepest(gutter) < 9 { expect gutter.arrived == at_full_gush }
}

fn deepest(gutter: Gutter) -> Int {
  var most = 0
  for along in 0..length {
    for depth in depths_at(gutter, along) { most = max(most, depth) }
  }

  most
}

test "no puddle grows, however many downspouts and leaves feed one lane" {
  features = List.filled_by(20, n => if n % 4 == 3 {
    (at(10 + n, 1), Ground.leaves)
  } else {
    (at(10 + n, 0), Ground.downspout)
  })

  street = each(street_with(features), generated_street(4, :steep))
  expect deepest(after_damming(street, [], 100)) <= 9
}

fn after_damming(street: Street, dams: [Dam], ticks: Int) -> Gutter {
  var gutter = after_storm(street)
  for _ in 0..ticks { tick(edit gutter, street, dams) }
  gutter
}

test "a dam pools its lane's water, and starves the lane below" {
  gutter = after_damming(street_with([]), [Dam { pool: at(10, 1), capacity: 40 }], 6)
  expect depths_at(gutter, 9) == [3, 3, 3, 3]
  expect depths_at(gutter, 10) == [3, 21, 3, 3]
  expect depths_at(gutter, 16) == [2, 1, 3, 3]
  expect depths_at(gutter, 17) == [3, 3, 3, 3]
}

test "a full pool spills past its dam" {
  gutter = after_damming(street_with([]), [Dam { pool: at(10, 1), capacity: 12 }], 20)
  expect depths_at(gutter, 10) == [3, 15, 3, 3] and depths_at(gutter, 11) == [3, 3, 3, 3]
}

test "a leaf dam also draws on the lanes beside it" {
  dam = Dam { pool: at(10, 1), capacity: 40, has_leaves: true }
  gutter = after_damming(street_with([]), [dam], 6)
  expect depths_at(gutter, 10) == [2, 33, 2, 3] and depths_at(gutter, 15) == [2, 0, 2, 3]
}

test "a leaf dam stops drawing on the lanes beside it once it's full" {
  dam = Dam { pool: at(10, 1), capacity: 12, has_leaves: true }
  expect depths_at(after_damming(street_with([]), [dam], 20), 10) == [3, 15, 3, 3]
}

test "a leaf dam doesn't rob the pool beside it" {
  dams = [
    Dam { pool: at(10, 0), capacity: 40, has_leaves: true },
    Dam { pool: at(10, 1), capacity: 40 },
  ]
  expect depths_at(after_damming(street_with([]), dams, 6), 10) == [21, 21, 3, 3]
}

test "a drain under a pool takes only from what spills over" {
  street = street_with([(at(10, 1), :drain)])
  dams = [Dam { pool: at(10, 1), capacity: 40 }]
  expect after_damming(street, dams, 6).depth(at(10, 1)) == 20

  full = after_damming(street, dams, 20)
  expect full.depth(at(10, 1)) == 42 and full.depth(at(11, 1)) == 2
}

test "a downspout over a pool adds three a tick, until the pool is full" {
  street = street_with([(at(20, 0), :downspout)])
  dams = [Dam { pool: at(20, 0), capacity: 84 }]
  rounds = [0, 12, 24].map(ticks => after_damming(street, dams, ticks))
  expect rounds.map(gutter => Int(gutter.depth(at(20, 0)))) == [6, 78, 90]

  runoff = 12 * 4 * 3
  expect rounds[1].arrived - rounds[0].arrived == runoff + 36
  expect rounds[2].arrived - rounds[1].arrived == runoff + 36
}

test "a downspout doesn't deepen a full pool for ever" {
  street = street_with([(at(20, 0), :downspout)])
  dams = [Dam { pool: at(20, 0), capacity: 36 }]
  expect after_damming(street, dams, each(12, 24)).depth(at(20, 0)) == 42
}

test "a downspout fills the pool just below it, and not the one just above" {
  street = street_with([(at(20, 0), :downspout)])
  (pool, depth) = each((at(19, 0), 39), (at(21, 0), 77))
  expect after_damming(street, [Dam { pool, capacity: 84 }], 12).depth(pool) == depth
}

test "a dam leaves the water upstream of its pool alone" (seed: Int, kind: Kind, pool: Spot) {
  street = generated_street(seed, kind)
  dammed = after_damming(street, [Dam { pool, capacity: 40, has_leaves: true }], 6)
  free = after_storm(street)
  for along in 0..pool.along { expect depths_at(dammed, along) == depths_at(free, along) }
}

// This includes what has already left the end.
fn water_below(gutter: Gutter, pool: Spot) -> Int {
  var total: Int = gutter.left_the_end
  for along in pool.along + 1..length { total += depths_at(gutter, along).sum() }
  total
}

test "wherever a dam is, it gains a pool, and only drains and downspouts make up for it below" (
  seed: Int,
  kind: Kind,
  pool: Spot,
  has_leaves: Bool,
) {
  street = generated_street(seed, kind)
  dammed = after_damming(street, [Dam { pool, capacity: 84, has_leaves }], ticks_per_round)
  free = after_damming(street, [], ticks_per_round)
  expect dammed.depth(pool) > free.depth(pool)

  made_up = (free.drained - dammed.drained) + (dammed.arrived - free.arrived)
  expect water_below(dammed, pool) - made_up < water_below(free, pool)
}

test "on a usual street, a dam in any cell leaves less water below it" {
  set_time_limit(120s)
  street = generated_street(0, each(Kind.all))
  has_leaves = each(false, true)
  free = after_damming(street, [], ticks_per_round)
  for along in 0..length {
    for lane in 0..lane_count {
      pool = at(along, lane)
      dammed = after_damming(street, [Dam { pool, capacity: 84, has_leaves }], ticks_per_round)
      expect water_below(dammed, pool) < water_below(free, pool)
    }
  }
}

// What a round's dam changes: the water below it, what has drained, and what has run in.
fn changes_from_dam(street: Street, pool: Spot) -> (Int, Int, Int) {
  dammed = after_damming(street, [Dam { pool, capacity: 84 }], ticks_per_round)
  free = after_damming(street, [], ticks_per_round)
  (
    water_below(dammed, pool) - water_below(free, pool),
    dammed.drained - free.drained,
    dammed.arrived - free.arrived,
  )
}

test "a dam may hold only what a drain would have taken, or what a downspout puts back" {
  expect changes_from_dam(generated_street(8000, :leafy), at(29, 1)) == (0, -13, 0)
  expect changes_from_dam(generated_street(1535, :steep), at(59, 0)) == (0, 0, 12)
}

test "a dam over a drain gains a pool, even where only one unit runs in" {
  street = generated_street(8972, :mixed)
  pool = at(34, 1)
  expect street.ground(pool) is :drain and after_storm(street).depth(pool) == 1
  expect after_damming(street, [Dam { pool, capacity: 84 }], 12).depth(pool) == 13
}

test "no dam loses water down a drain that isn't there" (pool: Spot, has_leaves: Bool) {
  dam = Dam { pool, capacity: 36, has_leaves }
  expect after_damming(street_with([]), [dam], 2 * ticks_per_round).drained == 0
}

// A plain model of a tick, from the rules in NOTES.md. It shares no code or constants with `tick`.
data PlainWater { rows: List<List<Int>>, arrived: Int, drained: Int, left_the_end: Int }

fn PlainWater.of(gutter: Gutter) -> PlainWater {
  PlainWater {
    rows: List.filled_by(64, along => depths_at(gutter, along)),
    arrived: gutter.arrived,
    drained: gutter.drained,
    left_the_end: gutter.left_the_end,
  }
}

fn PlainWater.tick(edit self, street: Street, dams: [Dam]) {
  var coming = street.runoff.map(units => Int(units))
  @arrived += coming.sum()
  for along, edit row in @rows {
    var held: List<Int?> = [none, none, none, none]
    for dam in reverse dams {
      if dam.pool.along == along { held[dam.pool.lane] = dam.capacity }
    }

    going = List.filled_by(4, lane => (row[lane] - (held[lane] else 0)).clamp(0, 9))
    for lane in 0..4 { row[lane] += coming[lane] - going[lane] }
    coming = going

    for lane in 0..3 {
      drop = row[lane] - row[lane + 1]
      if held[lane] is none and held[lane + 1] is none and drop.abs() >= 3 {
        row[lane] -= drop.sign()
        row[lane + 1] += drop.sign()
      }
    }

    for lane in 0..4 {
      ground = street.cells[4 * along + lane]
      if ground is :drain {
        gulp = ((row[lane] - (held[lane] else 0)) / 2).clamp(0, 2)
        row[lane] -= gulp
        @drained += gulp
      } else if ground is :downspout {
        gush = ((held[lane] else 0) + 9 - row[lane]).clamp(0, 3)
        row[lane] += gush
        @arrived += gush
      } else if ground is :leaves and held[lane] is none {
        third = row[lane] / 3
        for side in lanes_beside(lane) {
          turned = (9 - row[side]).clamp(0, third)
          row[lane] -= turned
          row[side] += turned
        }
      }
    }

    for dam in dams.filter(dam => dam.has_leaves and dam.pool.along == along) {
      for side in lanes_beside(dam.pool.lane).filter(side => held[side] is none) {
        drawn = (dam.capacity - row[dam.pool.lane]).clamp(0, row[side] / 2)
        row[side] -= drawn
        row[dam.pool.lane] += drawn
      }
    }
  }

  @left_the_end += coming.sum()
}

fn lanes_beside(lane: Int) -> List<Int> { [lane - 1, lane + 1].filter(side => 0 <= side < 4) }

// Floods, dams and features are crowded into the rows at each end, so that they often meet.
fn crowded_spot(edit rng: random.Rng) -> Spot {
  at([0, 1, 2, 3, 61, 62, 63][rng.below(7)], rng.below(4))
}

test "a tick agrees with a plain model, in a crowd of floods, dams and features" (seed: Int) {
  var rng = random.new(seed), street = generated_street(seed, Kind.all[rng.below(5)])
  for edit units in street.runoff { units = rng.below(7) }
  for _ in 0..10 {
    street.cells[crowded_spot(edit rng).index()] = Ground.all[rng.below(4)]
  }

  var gutter = after_storm(street), dams = List<Dam>()
  for _ in 0..6 { gutter.pour(crowded_spot(edit rng), rng.below(100)) }
  for _ in 0..rng.below(5) {
    dams.push(Dam {
      pool: crowded_spot(edit rng),
      capacity: [36, 60, 84][rng.below(3)],
      has_leaves: rng.chance(0.5),
    })
  }

  var model = PlainWater.of(gutter)
  for _ in 0..30 {
    tick(edit gutter, street, dams)
    model.tick(street, dams)
    expect PlainWater.of(gutter) == model
  }
}
