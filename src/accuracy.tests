const rows: List<Curve> = [
  Curve { key: 0, cells: [600, 700, 800] },
  Curve { key: 1000, cells: [690, 820, 950] },
  Curve { key: 2000, cells: [800, 900, none] },
]

test "every tabulated point is compared, and no blank one" {
  errors = compare([rows[0], rows[2]], rows).map(point => point.error())
  expect errors == [0, 0, 0, 10, 20, none, 0, 0]
}

test "a reading may be high or low by just the tolerance" {
  point = Comparison { key: 0, column: 0, tabulated: 700, reading: each(690, 710) }
  expect not point.is_miss(10) and point.is_miss(9.999)
}

test "a point that the guides don't reach is the worst, and a miss at any tolerance" {
  point = worst(compare([rows[0], rows[2]], rows)) else panic("there are points")
  expect point.key == 1000 and point.column == 2 and point.is_miss(1_000_000)
}
