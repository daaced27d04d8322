// The water in a gutter. Only this module can change a depth, and it accounts for every unit.
// Where the water goes at each tick is decided in flow.stet.
import ./street { Spot, cell_count }

pub type Gutter {
  depths: List<Size>,
  pub readonly arrived: Size = 0,
  pub readonly drained: Size = 0,
  pub readonly left_the_end: Size = 0,
} where depths.size == cell_count
  // No water appears or vanishes.
  claim @arrived == @depths.sum() + @drained + @left_the_end

pub fn Gutter.dry() -> Gutter { Gutter { depths: List.filled(cell_count, Size(0)) } }

pub fn Gutter.depth(self, spot: Spot) -> Size { @depths[spot.index()] }

// All of the water that's in the gutter now.
pub fn Gutter.total(self) -> Int {
  claim @arrived == result + @drained + @left_the_end

  @depths.sum()
}

// Adds water from outside the gutter.
pub fn Gutter.pour(edit self, spot: Spot, units: Size) {
  claim @arrived == old @arrived + units

  @depths[spot.index()] += units
  @arrived += units
}

pub fn Gutter.shift(edit self, from: Spot, to: Spot, units: Size) {
  require units <= @depth(from)

  claim @arrived == old @arrived and @drained == old @drained
  claim @left_the_end == old @left_the_end

  @depths[from.index()] -= units
  @depths[to.index()] += units
}

pub fn Gutter.send_down_drain(edit self, spot: Spot, units: Size) {
  require units <= @depth(spot)

  @depths[spot.index()] -= units
  @drained += units
}

pub fn Gutter.send_off_end(edit self, spot: Spot, units: Size) {
  require units <= @depth(spot)

  @depths[spot.index()] -= units
  @left_the_end += units
}
