// Streets and seasons for the tests to share.
import random
import ./race
import ./record { Entry, Finish, Record }
import ./street { Ground, Kind, Spot, Street }

pub fn at(along: street.Along, lane: street.Lane) -> Spot { Spot { along, lane } }

// A street with three units of runoff in each lane, and only these features.
pub fn street_with(features: [(Spot, Ground)]) -> Street {
  var made = Street { name: "Test Street", runoff: [3; 4] }
  for (spot, ground) in features { made.cells[spot.index()] = ground }
  made
}

pub fn generated_street(seed: Int, kind: Kind) -> Street {
  var rng = random.new(seed)
  street.generate(edit rng, kind)
}

// Their seeds run from 101, which is the oldest. Otto won those that I finished and didn't win.
pub fn twelve_seasons() -> Record {
  finishes: List<Finish?> = [
    came(0, 26),
    came(0, 20),
    came(0, 22),
    none,
    came(1, 19),
    came(0, 18),
    came(3, 7),
    came(2, 14),
    came(0, 21),
    came(1, 20),
    came(0, 24),
    came(0, 19),
  ]
  Record { entries: List.filled_by(12, at => Entry { seed: 101 + at, finish: finishes[at] }) }
}

fn came(place: race.Seat, points: Int) -> Finish {
  Finish { place, points, winner: if place == 0 { 0 } else { 2 } }
}
