// The layout of a street's gutter: its lanes, and where the leaves, drains and downspouts are.
// Nothing here changes during a race.
import random { Rng }

pub const lane_count = 4
pub const length = 64
pub const cell_count = lane_count * length

// Boats line up at `start`, which leaves room for a pool behind them, and have finished once they
// reach `finish`.
pub const start = 1
pub const finish = length - 1

// Lane 0 runs along the pavement, and `along` counts cells downstream.
pub type Lane = Int where 0 <= it < lane_count
pub type Along = Int where 0 <= it < length
pub data Spot { along: Along, lane: Lane }

// A cell's position in a list that has an item for each.
pub fn Spot.index(self) -> Size { @along * lane_count + @lane }

// The cells on either side, of which a lane at the edge has only one.
pub fn Spot.neighbors(self) -> List<Spot> {
  [@lane - 1, @lane + 1].filter_map(lane => Spot { along: @along, lane: try Lane.of(lane) })
}

pub type Ground = bare | leaves | drain | downspout

pub data Street {
  name: Text,
  // The units of water that run into the top of each lane at each tick.
  runoff: [Size; lane_count],
  cells: [Ground; cell_count] = [:bare; cell_count],
}

pub fn Street.ground(self, spot: Spot) -> Ground { @cells[spot.index()] }

// A street's character, which its name hints at. Each number is the chance in 100 that a stretch of
// the gutter gets that feature.
pub table Kind | leaves: Int | drain: Int | downspout: Int | runoff: Size | suffix: Str {
  quiet        | 25          | 25         | 25             | 3            | "Close"
  leafy        | 55          | 20         | 20             | 3            | "Grove"
  drained      | 20          | 45         | 30             | 3            | "Market"
  steep        | 30          | 35         | 20             | 4            | "Hill"
  mixed        | 40          | 30         | 30             | 3            | "Parade"
}

const trees: List<Text> = [
  "Alder", "Beech", "Chestnut", "Damson", "Elm", "Hawthorn", "Hazel", "Linden", "Maple", "Mulberry",
  "Poplar", "Rowan", "Sycamore", "Walnut", "Willow",
]

// Features keep clear of the start and the finish, and come at most one to a stretch.
const first_feature = 6
const last_feature = finish - 3
const stretch = 2

// Only this many drains come before a downspout makes up for them, so that the bottom of a street
// isn't a crawl. A downspout waits for its drains, so that it isn't a flood either.
const max_unfed_drains = 3
const drains_per_downspout = 2

pub fn generate(edit rng: Rng, kind: Kind) -> Street {
  var street = Street {
    name: "{trees[rng.below(trees.size)]} {kind.suffix}",
    runoff: [kind.runoff; lane_count],
  }

  var unfed_drains = 0
  for along in first_feature..=last_feature by stretch {
    roll = rng.below(100)
    var lane = rng.below(lane_count), ground = Ground.bare
    if roll < kind.leaves {
      ground = :leaves
    } else if roll < kind.leaves + kind.drain and unfed_drains < max_unfed_drains {
      ground = :drain
      unfed_drains += 1
    } else if roll < kind.leaves + kind.drain + kind.downspout
        and unfed_drains >= drains_per_downspout {
      ground = :downspout
      lane = if lane < lane_count / 2 { 0 } else { lane_count - 1 }
      unfed_drains -= drains_per_downspout
    }

    street.cells[Spot { along, lane }.index()] = ground
  }

  street
}
