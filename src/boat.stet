// A paper boat: where it is, how wet it is, and how far the water can take it.
import ./flow { Dam }
import ./gutter { Gutter }
import ./street { Lane, Spot, Street }

pub const new_paper = 6
pub type Paper = Int where 0 <= it <= new_paper

// Weaker paper sails slower, and holds back less.
pub table Condition | top_speed: Size | capacity: Size {
  crisp             | 5               | 84
  damp              | 4               | 60
  soggy             | 3               | 36
  pulp              | 2               | 0
}

pub table condition_of(paper: Paper) -> Condition {
  4..=6 => :crisp
  2..=3 => :damp
  1     => :soggy
  0     => :pulp
}

// The units of pooled water that carry a boat one cell when it lets go.
pub const units_per_cell = 6

pub type Footing = afloat | aground | finished

pub data Boat { spot: Spot, paper: Paper = new_paper, footing: Footing = :afloat }
  where spot.along >= street.start

pub fn Boat.at_start(lane: Lane) -> Boat { Boat { spot: Spot { along: street.start, lane } } }

pub fn Boat.is_racing(self) -> Bool { @footing is not :finished }

pub fn Boat.condition(self) -> Condition { condition_of(@paper) }

pub fn Boat.behind(self) -> Spot {
  claim result.along == @spot.along - 1 and result.lane == @spot.lane

  Spot { along: @spot.along - 1, lane: @spot.lane }
}

// The water that this boat is holding back.
pub fn Boat.pool(self, gutter: Gutter) -> Size {
  claim result <= @condition().capacity

  if @footing is :aground { min(gutter.depth(@behind()), @condition().capacity) } else { 0 }
}

// The cells that the water can carry this boat: one for each unit under it, up to its top speed, or
// what its pool is worth if that's more.
pub fn Boat.reach(self, gutter: Gutter) -> Size {
  // It gets no more than its paper can stand, whether it sails or surges.
  claim result <= min(gutter.depth(@spot), @condition().top_speed)
    or (@footing is :aground and result * 6 <= min(gutter.depth(@behind()), @condition().capacity))

  // It gets all that the water under it is worth, and all that its pool is.
  claim result >= min(gutter.depth(@spot), @condition().top_speed)
  claim if @footing is :aground {
    result >= min(gutter.depth(@behind()), @condition().capacity) / 6
  }

  max(min(gutter.depth(@spot), @condition().top_speed), @pool(gutter) / units_per_cell)
}

// Whether letting go now would give more than sailing does.
pub fn Boat.has_surge(self, gutter: Gutter) -> Bool {
  claim result == (@reach(gutter) > Boat { ..self, footing: :afloat }.reach(gutter))

  @pool(gutter) / units_per_cell > min(gutter.depth(@spot), @condition().top_speed)
}

// Pulp holds nothing back.
pub fn Boat.dam(self, street: Street) -> Dam? {
  claim (result is not none) == (@footing is :aground and @paper > 0)
  claim if result is some(dam) {
    dam.pool == @behind()
      and dam.capacity == (if @paper >= 4 { 84 } else if @paper >= 2 { 60 } else { 36 })
      and dam.has_leaves == (street.ground(@spot) is :leaves)
  }

  if @footing is not :aground or @condition() is :pulp { return none }
  Dam {
    pool: @behind(),
    capacity: @condition().capacity,
    has_leaves: street.ground(@spot) is :leaves,
  }
}

// The paper that's left after a round aground. Wet leaves soak it twice as fast.
pub fn soaked(paper: Paper, is_in_leaves: Bool) -> Paper {
  claim result < paper or result == paper == 0

  max(paper - if is_in_leaves { 2 } else { 1 }, 0)
}

// Soaking never does a boat any good.
claim every weaker: Paper {
  every stronger: Paper {
    if weaker <= stronger {
      condition_of(weaker).top_speed <= condition_of(stronger).top_speed
        and condition_of(weaker).capacity <= condition_of(stronger).capacity
    }
  }
}
