import ./helpers { at, generated_street, street_with }
import ./street { Kind }

fn depths_at(gutter: Gutter, along: Along) -> List<Int> {
  List.filled_by(lane_count, lane => Int(gutter.depth(at(along, lane))))
}

test "water runs one cell in a tick" {
  var gutter = Gutter.dry()
  for _ in 0..3 { tick(edit gutter, street_with([])) }
  expect depths_at(gutter, 2) == [3, 3, 3, 3] and depths_at(gutter, 3) == [0, 0, 0, 0]
}

test "on a bare street, what runs in leaves the end" {
  var gutter = after_storm(street_with([]))
  tick(edit gutter, street_with([]))
  expect gutter.total() == 64 * 12 and gutter.left_the_end == 12 and gutter.drained == 0
}

test "a drain thins its lane, and a downspout fills the lanes below it" {
  gutter = after_storm(street_with([(at(10, 3), :drain), (at(20, 0), :downspout)]))
  expect depths_at(gutter, 9) == [3, 3, 3, 3]
  expect depths_at(gutter, 15) == [3, 3, 3, 2]
  expect depths_at(gutter, 25) == [5, 4, 3, 2]
  expect gutter.drained == 64 - 10
}

test "leaves turn water aside, and some spills back" {
  gutter = after_storm(street_with([(at(10, 1), :leaves)]))
  expect depths_at(gutter, 10) == [4, 1, 4, 3]
  expect depths_at(gutter, 15) == [3, 2, 4, 3]
}

test "after a storm no cell is dry, and the depths are steady" (seed: Int, kind: Kind) {
  street = generated_street(seed, kind)
  before = after_storm(street)
  var after = copy before
  tick(edit after, street)
  for along in 0..length {
    expect depths_at(before, along).all(depth => depth > 0)
    expect depths_at(after, along) == depths_at(before, along)
  }
}

test "water arrives only as runoff or from a downspout" (seed: Int, kind: Kind) {
  street = generated_street(seed, kind)
  downspouts = street.cells.count(ground => ground is :downspout)
  expect after_storm(street).arrived == 64 * (4 * kind.runoff + 3 * downspouts)
}
