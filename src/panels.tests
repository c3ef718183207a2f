// Each row is its key, which is also its distance at the reference, and one corrected distance.
fn correction(rows: [(Amount, Amount?)]) -> Table {
  var table = Table(tables.Quantity { name: "Weight", unit: "lb" }, [2000, 1800], reference: 0)
  for (key, corrected) in rows { table.add_row(Curve { key, cells: [key, corrected] }) }
  table
}

test "a proportional correction gets only evenly spaced curves, and the table's edges" {
  panel = Panel(correction([(430, 215), (1000, 500), (1610, 805)]), tolerance: 0, min_gap: 20)
  expect panel.keys() == [430, 600, 800, 1000, 1200, 1400, 1610] and not panel.is_flagged()
}

test "a curve is added only when the tolerance needs it" {
  table = correction([(0, 0), (500, 270), (1000, 500)])
  loose = Panel(table, tolerance: 4, min_gap: 20)
  expect loose.keys() == [0, 200, 400, 600, 800, 1000] and loose.worst.error() == 4
  tight = Panel(table, tolerance: 3.999, min_gap: 20)
  expect tight.keys() == [0, 200, 400, 500, 600, 800, 1000] and tight.worst.error() == 0
  expect not loose.is_flagged() and not tight.is_flagged()
}

test "a curve is added to reach a point beside a blank" {
  panel = Panel(correction([(0, 0), (900, 450), (1000, none)]), tolerance: 99, min_gap: 20)
  expect panel.keys() == [0, 200, 400, 600, 800, 900, 1000] and not panel.is_flagged()
}

test "a round curve gives way to a row right beside it" {
  panel = Panel(correction([(0, 0), (405, 300), (1000, 500)]), tolerance: 0.01, min_gap: 20)
  expect panel.keys() == [0, 200, 405, 600, 800, 1000] and not panel.is_flagged()
}

test "with no room for a row's curve, the nearest that fits is added, and then the panel is flagged" {
  table = correction([(0, 0), (10, 50), (1000, 545)])
  panel = Panel(table, tolerance: 5, min_gap: 20)
  expect panel.keys() == [0, 20, 200, 400, 600, 800, 1000] and panel.is_flagged()
  expect panel.misses == [Comparison { key: 10, column: 1, tabulated: 50, reading: 27.5 }]
  expect not Panel(table, tolerance: 22.5, min_gap: 20).is_flagged()
}

test "a table of one row is one curve" {
  expect Panel(correction([(500, 400)]), tolerance: 0, min_gap: 20).keys() == [500]
}

// Returns a generated cell. A column may be blank only at its ends, so a blank that was drawn for
// this row is kept only if it runs on to the first or the last. The first row, which is fixed, goes
// by the second's draw.
fn unless_blank(distance: Amount, blanks: [Bool], row: Size) -> Amount? {
  if blanks[..row + 1].has(false) and blanks[row..].has(false) { distance } else { none }
}

// How much higher a generated row is than the one before, and whether it ends early.
data Rise { key: u8, distance: u8, is_blank: Bool }

fn rising_table(rises: [Rise]) -> Table {
  blanks = [rises.first()?.is_blank else false] + rises.map(rise => rise.is_blank)
  var key: Amount = 100, distance: Amount = 80
  var rows: List<(Amount, Amount?)> = [(key, unless_blank(distance, blanks, 0))]
  for rise in rises {
    key += Amount.units(1000) * (Int(rise.key) + 1)
    distance += Amount.units(1000) * rise.distance
    rows.push((key, unless_blank(distance, blanks, rows.size)))
  }

  correction(rows)
}

test "a panel is never flagged if there's room for a curve at every row" (
  rises: List<Rise>,
  tolerance: u16,
) {
  closest_rows = rises.map(rise => Int(rise.key) + 1).min() else 1
  panel = Panel(rising_table(rises), Amount.units(tolerance), Amount.units(1000) * closest_rows)
  expect not panel.is_flagged()
}

test "curves span the table, and no added curve crowds another" (rises: List<Rise>, gap: u16) {
  table = rising_table(rises)
  keys = Panel(table, tolerance: 1, min_gap: Amount.units(gap)).keys()
  expect keys.first() == table.first_row().key and keys.last() == table.last_row().key
  for i in 1..keys.size {
    expect keys[i] > keys[i - 1]
    expect keys.size == 2 or keys[i] - keys[i - 1] >= Amount.units(gap)
  }
}

// A first panel's keys are altitudes, and its gaps are distances. Its reference is the middle
// column.
fn takeoff(rows: [(Amount, List<Amount?>)]) -> Table {
  var table = Table(tables.Quantity { name: "Temperature", unit: "C" }, [0, 15, 35], reference: 1)
  for (key, cells) in rows { table.add_row(Curve { key, cells }) }
  table
}

test "a first panel gets a curve for a miss in any column" {
  // On the straight line between its neighbors, this row would be 550, 650 and 750.
  var cells: List<Amount?> = [550, 650, 750]
  (column, raised) = each((0, 556), (1, 656), (2, 756))
  cells[column] = Amount.units(1000) * raised
  table = takeoff([(0, [500, 600, 700]), (500, cells), (8000, [1300, 1400, 1500])])
  tight = Panel(table, tolerance: 1, min_gap: 20)
  expect tight.keys() == [0, 500, 1000, 2000, 3000, 4000, 5000, 6000, 7000, 8000]
  expect not tight.is_flagged() and not Panel(table, tolerance: 6, min_gap: 20).keys().has(500)
}

test "a first panel's room is measured in distance, and not in altitude" {
  steep = takeoff([(0, [500, 600, 700]), (1, [590, 620, 790]), (8000, [1300, 1400, 1500])])
  expect Panel(steep, tolerance: 1, min_gap: 20).keys()[..2] == [0, 1]
  expect not Panel(steep, tolerance: 1, min_gap: 20).is_flagged()

  level = takeoff([(0, [500, 600, 700]), (4000, [590, 619, 790]), (8000, [600, 638, 800])])
  expect Panel(level, tolerance: 1, min_gap: 20).keys() == [0, 8000]
  expect Panel(level, tolerance: 1, min_gap: 20).is_flagged()
}

// How much higher a generated row of a first panel is than the one before, and where it ends early.
data Climb {
  altitude: u16,
  cold: u8,
  standard: u8,
  hot: u8,
  is_cold_blank: Bool,
  is_hot_blank: Bool,
}

fn climbing_table(climbs: [Climb]) -> Table {
  cold_blanks =
    [climbs.first()?.is_cold_blank else false] + climbs.map(climb => climb.is_cold_blank)
  hot_blanks = [climbs.first()?.is_hot_blank else false] + climbs.map(climb => climb.is_hot_blank)
  var key: Amount = -1000, cold: Amount = 500, standard: Amount = 600, hot: Amount = 700
  var rows = List<(Amount, List<Amount?>)>()
  for row in 0..=climbs.size {
    rows.push(
      (key, [unless_blank(cold, cold_blanks, row), standard, unless_blank(hot, hot_blanks, row)])
    )
    climb = climbs.get(row) else break
    key += Amount.units(1000) * (Int(climb.altitude) + 1)
    cold += Amount.units(1000) * climb.cold
    standard += Amount.units(1000) * climb.standard
    hot += Amount.units(1000) * climb.hot
  }

  takeoff(rows)
}

test "a first panel is never flagged if there's room for a curve at every row" (
  climbs: List<Climb>,
  tolerance: u16,
) {
  closest_rows = climbs.map(climb => Int(climb.standard)).min() else 1
  panel = Panel(climbing_table(climbs), Amount.units(tolerance), Amount.units(1000) * closest_rows)
  expect not panel.is_flagged()
}
