const family: List<Curve> = [
  Curve { key: 0, cells: [600, 700, 800] },
  Curve { key: 2000, cells: [700, 900, 1200] },
  Curve { key: 4000, cells: [900, 1300, none] },
]

test "a curve of the family is read as it is, even where its neighbor has ended" {
  index = each(0..3)
  expect curve_at(family, family[index].key) == family[index]
}

test "a curve between two others keeps its place in every column" {
  expect curve_at(family, 500) == Curve { key: 500, cells: [625, 750, 900] }
}

test "a curve between two others ends with the shorter one" {
  expect curve_at(family, 3000) == Curve { key: 3000, cells: [800, 1100, none] }
}

test "there's no curve outside the family" {
  expect curve_at(family, -0.001) is none
  expect curve_at(family, 4000.001) is none
  expect curve_at([], 0) is none
}
