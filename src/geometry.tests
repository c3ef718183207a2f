fn at(x: F64, y: F64) -> Spot { Spot { x, y } }

test "a path is measured around its corners" {
  path = [at(0.0, 0.0), at(3.0, 4.0), at(3.0, 8.0)]
  expect path_length(path) == 9.0
  expect spot_along(path, 7.0) == at(3.0, 6.0) and spot_along(path, 99.0) == at(3.0, 8.0)
  expect first_stretch(path, 2.5) == [at(0.0, 0.0), at(1.5, 2.0)]
  expect first_stretch(path, 7.0) == [at(0.0, 0.0), at(3.0, 4.0), at(3.0, 6.0)]
}

test "clearance is to the nearest part of a path" {
  segment = Segment { from: at(0.0, 0.0), to: at(8.0, 0.0) }
  expect segment.clearance([at(4.0, -9.0), at(4.0, 9.0)]) == 0.0
  expect segment.clearance([at(4.0, 9.0), at(4.0, 2.0)]) == 2.0
  expect segment.clearance([at(11.0, -9.0), at(11.0, 9.0)]) == 3.0
  expect segment.clearance([at(11.0, 4.0)]) == 5.0
}
