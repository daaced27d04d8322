// Streets for the tests to share.
import random
import ./street { Ground, Kind, Spot, Street }

pub fn at(along: street.Along, lane: street.Lane) -> Spot { Spot { along, lane } }

// A street with three units of runoff in each lane, and only these features.
pub fn street_with(features: [(Spot, Ground)]) -> Street {
  var made = Street { name: "Test Street", runoff: [3; 4] }
  for (spot, ground) in features { made.cells[spot.index()] = ground }
  made
}

pub fn generated_street(seed: Int, kind: Kind) -> Street {
  var rng = random.new(seed)
  street.generate(edit rng, kind)
}
