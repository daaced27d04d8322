// How the water runs down a street, one tick at a time.
import ./gutter { Gutter }
import ./street { Along, Spot, Street, cell_count, lane_count, length }

// Water is much quicker than paper, which is how a dam reaches the boats ahead.
pub const ticks_per_round = 12

// The most that a cell passes on in one tick, so that a surge takes a while to go by.
const max_flow = 9
const drain_gulp = 2
const downspout_gush = 3

// Water spills into the next lane only when that's shallower by this much, so lanes stay different.
const spill_drop = 3

// A stranded boat, as the water sees it. `pool` is the cell behind the boat, which keeps up to
// `capacity` units and lets the rest spill past. Leaves make a dam wider, so that it also draws on
// the lanes beside it.
pub data Dam { pool: Spot, capacity: Size, has_leaves: Bool = false }

fn dam_at(dams: [Dam], spot: Spot) -> Dam? {
  claim (result is not none) == dams.any(dam => dam.pool == spot)
  claim if result is some(dam) { dam.pool == spot and dams.has(dam) }

  dams.first_where(dam => dam.pool == spot)
}

fn is_pool(dams: [Dam], spot: Spot) -> Bool { dam_at(dams, spot) is not none }

// The water in this cell that no dam is holding.
fn running_water(gutter: Gutter, dams: [Dam], spot: Spot) -> Size {
  max(gutter.depth(spot) - (dam_at(dams, spot)?.capacity else 0), 0)
}

// Returns the gutter as the storm left it, with the water running steadily from end to end.
pub fn after_storm(street: Street) -> Gutter {
  var gutter = Gutter.dry()
  for _ in 0..length { tick(edit gutter, street) }
  gutter
}

// Moves the water one cell downstream.
pub fn tick(edit gutter: Gutter, street: Street, dams: [Dam] = []) {
  // Water comes in only as runoff at the top, or from a downspout that has room for it.
  claim before Gutter.pour(water, spot, units) {
    (spot.along == 0 and units == street.runoff[spot.lane])
      or (street.ground(spot) is :downspout and units <= 3 and fits(water, dams, spot, units))
  }

  // At least the runoff's worth arrives, and the counts never run backward to hide a loss.
  claim gutter.arrived >= old gutter.arrived + street.runoff.sum()
  claim gutter.drained >= old gutter.drained and gutter.left_the_end >= old gutter.left_the_end

  // It goes out only down a drain, or from the last cell of a lane.
  claim before Gutter.send_down_drain(_, spot, units) {
    street.ground(spot) is :drain and units <= 2
  }

  claim before Gutter.send_off_end(_, spot, units) { spot.along == length - 1 and units <= 9 }

  // In between, it never jumps a cell or runs uphill.
  claim before Gutter.shift(_, from, to, _) { is_next_to(from, to) }

  // No water gets past a dam, or out of its pool sideways, until the pool is full.
  claim before Gutter.shift(water, from, _, units) {
    if dam_at(dams, from) is some(dam) and units > 0 { water.depth(from) - units >= dam.capacity }
  }

  // Whatever the ground under it, a pool keeps all that runs into it until it's full.
  claim every pool: Spot {
    if dam_at(dams, pool) is some(dam) {
      gutter.depth(pool) >= min(depth_after_running(old gutter, dams, pool), dam.capacity)
    }
  }

  // What it has no room for waits there for the next tick, unless a drain takes it.
  claim every pool: Spot {
    if is_pool(dams, pool) and street.ground(pool) is not :drain {
      gutter.depth(pool) >= depth_after_running(old gutter, dams, pool)
    }
  }

  // A pool under a downspout gains three more, up to nine past what its dam can hold.
  claim downspouts_have_run(old gutter, gutter, street, dams, cell_count)

  run_downstream(edit gutter, dams)
  for lane in 0..lane_count { gutter.pour(Spot { along: 0, lane }, street.runoff[lane]) }

  for along in 0..length {
    // The downspouts in the rows above have run, and no pool under one has lost what it gained.
    invariant downspouts_have_run(old gutter, gutter, street, dams, along * lane_count)

    level_out(edit gutter, dams, along)
    for lane in 0..lane_count {
      // So have those in this row, as far as this lane.
      invariant downspouts_have_run(old gutter, gutter, street, dams, along * lane_count + lane)

      meet_ground(edit gutter, street, dams, Spot { along, lane })
    }
  }

  for dam in dams {
    if dam.has_leaves { draw_from_sides(edit gutter, dams, dam) }
  }
}

fn run_downstream(edit gutter: Gutter, dams: [Dam]) {
  // Every cell passes its water on at once, so no unit moves twice.
  claim every spot: Spot {
    gutter.depth(spot) == depth_after_running(old gutter, dams, spot)
  }

  for along in reverse 0..length {
    for lane in 0..lane_count {
      invariant every spot: Spot {
        gutter.depth(spot) == depth_partway(old gutter, dams, spot, along + 1, lane)
      }

      run_on(edit gutter, dams, Spot { along, lane })
    }
  }
}

fn run_on(edit gutter: Gutter, dams: [Dam], spot: Spot) {
  units = min(running_water(gutter, dams, spot), max_flow)
  if Along.of(spot.along + 1) is some(along) {
    gutter.shift(spot, Spot { along, lane: spot.lane }, units)
  } else {
    gutter.send_off_end(spot, units)
  }
}

fn level_out(edit gutter: Gutter, dams: [Dam], along: Along) {
  claim every pool: Spot {
    if is_pool(dams, pool) { gutter.depth(pool) == (old gutter).depth(pool) }
  }

  for lane in 1..lane_count {
    near = Spot { along, lane: lane - 1 }
    far = Spot { along, lane }
    if is_pool(dams, near) or is_pool(dams, far) { continue }

    drop = gutter.depth(near) - gutter.depth(far)
    if drop >= spill_drop { gutter.shift(near, far, 1) }
    if -drop >= spill_drop { gutter.shift(far, near, 1) }
  }
}

// Leaves never fill a cell with more than it can pass on. If they did, a puddle would grow there
// for ever.
fn room_in(gutter: Gutter, spot: Spot) -> Size { max(max_flow - gutter.depth(spot), 0) }

fn meet_ground(edit gutter: Gutter, street: Street, dams: [Dam], spot: Spot) {
  claim pools_lose_nothing(old gutter, gutter, street, dams)
  claim if dam_at(dams, spot) is some(dam) and street.ground(spot) is :downspout {
    gutter.depth(spot) >= min((old gutter).depth(spot) + 3, dam.capacity + 9)
  }

  depth = gutter.depth(spot)
  match street.ground(spot) {
    :bare => {}
    :leaves if is_pool(dams, spot) => {}
    :leaves => for side in spot.neighbors() {
      gutter.shift(spot, side, min(depth / 3, room_in(gutter, side)))
    }
    // A drain takes half of the running water at most, so that it never leaves a boat on dry ground
    // for good, or a dam without a pool.
    :drain => gutter.send_down_drain(spot, min(running_water(gutter, dams, spot) / 2, drain_gulp))
    // A downspout has the same limit as leaves, but on the running water only, so it fills a pool.
    :downspout => {
      room = max(max_flow - running_water(gutter, dams, spot), 0)
      gutter.pour(spot, min(downspout_gush, room))
    }
  }
}

fn draw_from_sides(edit gutter: Gutter, dams: [Dam], dam: Dam) {
  // It never draws more than its paper has room for.
  claim gutter.depth(dam.pool) <= max((old gutter).depth(dam.pool), dam.capacity)
  claim every pool: Spot {
    if is_pool(dams, pool) { gutter.depth(pool) >= (old gutter).depth(pool) }
  }

  for side in dam.pool.neighbors() {
    if is_pool(dams, side) { continue }

    room = max(dam.capacity - gutter.depth(dam.pool), 0)
    gutter.shift(side, dam.pool, min(gutter.depth(side) / 2, room))
  }
}

// The rest of this file defines the terms that the claims use.

// Whether `to` is just downstream of `from`, or just beside it.
spec fn is_next_to(from: Spot, to: Spot) -> Bool {
  (to.along == from.along + 1 and to.lane == from.lane)
    or (to.along == from.along and (to.lane - from.lane).abs() == 1)
}

// What a cell passes downstream in a tick: all that no dam holds there, up to nine units.
spec fn outflow(gutter: Gutter, dams: [Dam], spot: Spot) -> Int {
  (gutter.depth(spot) - (dam_at(dams, spot)?.capacity else 0)).clamp(0, 9)
}

spec fn inflow(gutter: Gutter, dams: [Dam], spot: Spot) -> Int {
  if spot.along == 0 {
    0
  } else {
    outflow(gutter, dams, Spot { ..spot, along: spot.along - 1 })
  }
}

spec fn depth_after_running(gutter: Gutter, dams: [Dam], spot: Spot) -> Int {
  gutter.depth(spot) - outflow(gutter, dams, spot) + inflow(gutter, dams, spot)
}

// Whether these units leave the cell no more than nine past what a dam there can hold.
spec fn fits(gutter: Gutter, dams: [Dam], spot: Spot, units: Int) -> Bool {
  units == 0 or gutter.depth(spot) + units <= (dam_at(dams, spot)?.capacity else 0) + 9
}

// Whether each downspout in the first `cells` of the street has added its share to a pool under it,
// in the tick that began with `before`.
spec fn downspouts_have_run(
  before: Gutter,
  after: Gutter,
  street: Street,
  dams: [Dam],
  cells: Int,
) -> Bool {
  every pool: Spot {
    if dam_at(dams, pool) is some(dam) and street.ground(pool) is :downspout {
      gush = if pool.index() < cells { 3 } else { 0 }
      after.depth(pool) >= min(depth_after_running(before, dams, pool) + gush, dam.capacity + 9)
    }
  }
}

spec fn pools_lose_nothing(before: Gutter, after: Gutter, street: Street, dams: [Dam]) -> Bool {
  every pool: Spot {
    if dam_at(dams, pool) is some(dam) {
      after.depth(pool) >= min(before.depth(pool), dam.capacity)
        and (street.ground(pool) is :drain or after.depth(pool) >= before.depth(pool))
    }
  }
}

// The depth partway through `run_downstream`, when the cells from `row` down have had their turn,
// as have the first `lanes` of the row above.
spec fn depth_partway(gutter: Gutter, dams: [Dam], spot: Spot, row: Int, lanes: Int) -> Int {
  first_done = if spot.lane < lanes { row - 1 } else { row }
  if spot.along > first_done {
    depth_after_running(gutter, dams, spot)
  } else if spot.along == first_done {
    gutter.depth(spot) - outflow(gutter, dams, spot)
  } else {
    gutter.depth(spot)
  }
}
