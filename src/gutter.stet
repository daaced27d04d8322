// The water in a gutter. Only this module can change a depth, and it accounts for every unit.
// Where the water goes at each tick is decided in flow.stet.
import ./street { Spot, cell_count }

pub type Gutter {
  depths: List<Size>,
  pub readonly arrived: Size = 0,
  pub readonly drained: Size = 0,
  pub readonly left_the_end: Size = 0,
} where depths.size == cell_count
  // No water appears or vanishes.
  claim @arrived == @depths.sum() + @drained + @left_the_end

pub fn Gutter.dry() -> Gutter {
  claim result.arrived == 0

  Gutter { depths: List.filled(cell_count, Size(0)) }
}

pub fn Gutter.depth(self, spot: Spot) -> Size { @depths[spot.index()] }

// All of the water that's in the gutter now.
pub fn Gutter.total(self) -> Int {
  claim @arrived == result + @drained + @left_the_end

  @depths.sum()
}

// The share of these units that falls to `cell`, which is all of them at `spot` and none elsewhere.
spec fn only_at(spot: Spot, units: Int, cell: Spot) -> Int {
  if cell == spot { units } else { 0 }
}

// Adds water from outside the gutter.
pub fn Gutter.pour(edit self, spot: Spot, units: Size) {
  claim every cell: Spot {
    @depth(cell) == (old self).depth(cell) + only_at(spot, units, cell)
  }

  claim @arrived == old @arrived + units
  claim @drained == old @drained and @left_the_end == old @left_the_end

  @depths[spot.index()] += units
  @arrived += units
}

pub fn Gutter.shift(edit self, from: Spot, to: Spot, units: Size) {
  require units <= @depth(from)

  claim every cell: Spot {
    @depth(cell) == (old self).depth(cell) - only_at(from, units, cell) + only_at(to, units, cell)
  }

  claim @arrived == old @arrived and @drained == old @drained
  claim @left_the_end == old @left_the_end

  @depths[from.index()] -= units
  @depths[to.index()] += units
}

pub fn Gutter.send_down_drain(edit self, spot: Spot, units: Size) {
  require units <= @depth(spot)

  claim every cell: Spot {
    @depth(cell) == (old self).depth(cell) - only_at(spot, units, cell)
  }

  claim @drained == old @drained + units
  claim @arrived == old @arrived and @left_the_end == old @left_the_end

  @depths[spot.index()] -= units
  @drained += units
}

pub fn Gutter.send_off_end(edit self, spot: Spot, units: Size) {
  require units <= @depth(spot)

  claim every cell: Spot {
    @depth(cell) == (old self).depth(cell) - only_at(spot, units, cell)
  }

  claim @left_the_end == old @left_the_end + units
  claim @arrived == old @arrived and @drained == old @drained

  @depths[spot.index()] -= units
  @left_the_end += units
}
