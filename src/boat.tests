import ./helpers { at, street_with }

fn water(under: Size, behind: Size) -> Gutter {
  var gutter = Gutter.dry()
  gutter.pour(at(10, 1), under)
  gutter.pour(at(9, 1), behind)
  gutter
}

fn boat(paper: Paper, footing: Footing) -> Boat { Boat { spot: at(10, 1), paper, footing } }

test "a boat reaches as far as the water under it is deep" {
  depth = each(0..=5)
  expect boat(6, :afloat).reach(water(depth, 60)) == depth
}

test "wet paper lowers the top speed" {
  speeds = List.filled_by(7, paper => Int(boat(paper, :afloat).reach(water(9, 0))))
  expect speeds == [2, 3, 4, 4, 5, 5, 5]
}

test "a pool carries a stranded boat one cell for each six units that it can hold" {
  expect boat(5, :aground).reach(water(0, 41)) == 6
  expect boat(5, :aground).reach(water(0, 42)) == 7
  reaches = List.filled_by(7, paper => Int(boat(paper, :aground).reach(water(0, 99))))
  expect reaches == [0, 6, 10, 10, 14, 14, 14]
}

test "a small pool is no surge, and doesn't hold a boat back" {
  expect boat(5, :aground).has_surge(water(3, 24))
  expect not boat(5, :aground).has_surge(water(3, 23))
  expect boat(5, :aground).reach(water(3, 6)) == 3
}

test "only a stranded boat with some paper left makes a dam" {
  leafy = street_with([(at(10, 1), :leaves)])
  expect boat(5, :aground).dam(street_with([])) == Dam { pool: at(9, 1), capacity: 84 }
  expect boat(1, :aground).dam(leafy) == Dam { pool: at(9, 1), capacity: 36, has_leaves: true }
  expect boat(5, :afloat).dam(leafy) is none and boat(0, :aground).dam(leafy) is none
}

expect soaked(6, false) == 5 and soaked(6, true) == 4 and soaked(1, true) == 0
