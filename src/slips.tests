import random
import ./chart_file { read_source }
import ./charts { Chart }
import ./curves { Curve }
import ./samples { small, small_with }
import ./tables { Quantity, Table }

fn outcomes_in(file: Str, altitude: Amount, settings: List<Amount>, slip: Amount) -> Outcomes {
  outcomes(Chart(read_source(file)).panels, Conditions { altitude, settings }, slip)
}

fn all_finish(least: Amount, greatest: Amount) -> Outcomes {
  Outcomes { range: Range { least, greatest }, can_run_off: false }
}

fn some_finish(least: Amount, greatest: Amount) -> Outcomes {
  Outcomes { ..all_finish(least, greatest), can_run_off: true }
}

const none_finish = Outcomes { range: none, can_run_off: true }

test "a slip is carried through the next panel's curves, and then there's another" {
  // The first panel leads to 800, and the second takes a tenth off.
  expect outcomes_in(small, 500, [25, 1900], slip: 10) == all_finish(701, 739)
  expect outcomes_in(small, 500, [25, 1900], slip: 0) == all_finish(720, 720)
}

test "a student slips at a reference too, and may miss the curves there" {
  expect outcomes_in(small, 500, [15, 2000], slip: 10) == all_finish(680, 720)
  expect outcomes_in(small, 1950, [15, 2000], slip: 10) == all_finish(970, 1010)
  expect outcomes_in(small, 1950, [15, 2000], slip: 10.001) == some_finish(969.998, 1010.001)
}

test "nobody slips below zero, so nobody runs off the bottom of curves that start there" {
  file = small_with("500 500 400", "0 0 0")
  expect outcomes_in(file, 0, [0, 1800], slip: 500) == all_finish(0, 1300)
  expect outcomes_in(file.replace("1000 1000 800", "2000 2000 1600"), 0, [0, 1800], slip: 600)
    == all_finish(0, 1480)
}

test "some can finish even if the highest and the lowest both run off" {
  // Only the curve for 700 reaches 1,800 lb.
  file = small_with("500 500 400\n1000 1000 800", "500 500 -\n700 700 560\n1000 1000 -")
    .replace("500 25 1900", "500 25 2000")
  expect outcomes_in(file, 525, [15, 1800], slip: 5) == some_finish(555, 565)
  expect outcomes_in(file, 525, [15, 1800], slip: 20) == some_finish(540, 580)
  expect outcomes_in(file, 525, [15, 1800], slip: 4.999) == none_finish
}

test "nobody slips on the way in to the first panel" {
  expect outcomes_in(small, each(-0.001, 2000.001), [15, 2000], slip: 100) == none_finish
}

// Makes a table in thousandths, so that every student can be tried. No curve gains on another by
// more than 2 for each 1 of their keys, so the students leave no thousandth out between them.
fn tiny_table(edit rng: random.Rng) -> Table {
  direction = rng.below(2) * 2 - 1
  columns = List.filled_by(4, column => Amount.units(4 * direction * column))
  (reference, row_count) = (rng.below(4), 1 + rng.below(6))
  (first_end, last_start) = (rng.below(2 * row_count), rng.below(2 * row_count) - row_count)
  var table = Table(Quantity { name: "P", unit: "" }, columns, reference)
  var key = rng.below(8), distances = List.filled_by(4, _ => rng.below(12))
  for row in 0..row_count {
    distances[reference] = key
    var cells = distances.map(distance => some(Amount.units(distance)))
    if row > first_end and reference != 0 { cells[0] = none }
    if row < last_start and reference != 3 { cells[3] = none }
    table.add_row(Curve { key: Amount.units(key), cells })
    rise = 1 + rng.below(12)
    key += rise
    for edit distance in distances { distance += rng.below(2 * rise + 1) }
  }

  table
}

// Reads a line at x, given its points in rising order. It shares no code with the program.
fn read_off(points: [(Int, Int?)], x: Int) -> Int? {
  if points.first_where(point => point.0 == x) is some(point) { return point.1 }
  (x0, y0) = try points.last_where(point => point.0 < x)
  (x1, y1) = try points.first_where(point => point.0 > x)
  try y0 + try (try y1 - try y0).mul_div(x - x0, x1 - x0, :half_even)
}

fn Panel.read_by_hand(self, key: Int, setting: Amount) -> Int? {
  line = List.filled_by(@table.columns.size, column => {
    heights = @guides.map(guide => (guide.key.units, guide.cells[column]?.units))
    (@table.columns[column].units, read_off(heights, key))
  })

  read_off(line.sorted_by(point => point.0), setting.units)
}

// A slow model of `outcomes`. It takes each distance that a careful student can come to a panel
// with, and lets them leave with every one that's within the slip and not below zero.
fn try_every_student(panels: [Panel], conditions: Conditions, slip: Int) -> Outcomes {
  var carried: List<Int> = [conditions.altitude.units], can_run_off = false
  for index, panel in panels {
    var leaving = Set<Int>()
    for key in carried {
      if panel.read_by_hand(key, conditions.settings[index]) is some(led_to) {
        for distance in led_to - slip..=led_to + slip {
          if distance >= 0 { leaving.add(distance) }
        }
      } else {
        can_run_off = true
      }
    }

    carried = leaving.keys()
  }

  (some(least), some(greatest)) = (carried.min(), carried.max()) else return none_finish
  Outcomes {
    range: Range { least: Amount.units(least), greatest: Amount.units(greatest) },
    can_run_off,
  }
}

test "the outcomes are just those of all the careful students, in tiny charts" {
  var rng = random.new(1), kinds = Map<Text, Int>()
  for _ in 0..5000 {
    panels = List.filled_by(1 + rng.below(4), _ => {
      Panel(tiny_table(edit rng), Amount.units(rng.below(4)), Amount.units(1 + rng.below(6)))
    })

    settings = panels.map(panel => (panel.table.columns.min() else 0) + Amount.units(rng.below(13)))
    conditions = Conditions { altitude: Amount.units(rng.below(25)), settings }
    slip = rng.below(7)
    found = outcomes(panels, conditions, Amount.units(slip))
    expect found == try_every_student(panels, conditions, slip)
    kinds.increment("{found.range?.least.units.sign() else -1} {found.can_run_off}")
  }

  // All or some finish, from zero or above it, or none do.
  expect kinds.size == 5 and kinds.all((_, count) => count >= 40)
}
