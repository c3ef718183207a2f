// Compares what a student reads between the guide curves with what the table says.
import ./amounts { Amount }
import ./curves { Curve, cell_between, curve_at, keys_rise }

// One tabulated point. `reading` is none if the guide curves don't reach it.
pub data Comparison { key: Amount, column: Size, tabulated: Amount, reading: Amount? }

pub fn Comparison.error(self) -> Amount? { (try @reading - @tabulated).abs() }

pub fn Comparison.is_miss(self, tolerance: Amount) -> Bool {
  error = @error() else return true
  error > tolerance
}

// The brief's test of a panel, for one tabulated point and then for all of them.
pub spec fn matches_at(guides: [Curve], row: Curve, column: Int, tolerance: Amount) -> Bool {
  tabulated = row.at(column) else return true
  curve_at(guides, row.key) is some(pencil)
    and pencil.at(column) is some(reading)
    and tabulated.units - tolerance.units <= reading.units <= tabulated.units + tolerance.units
}

pub spec fn matches_table(guides: [Curve], rows: [Curve], tolerance: Amount) -> Bool {
  every row in rows {
    every column in 0..row.cells.size { matches_at(guides, row, column, tolerance) }
  }
}

// The same test as a student would make it, without the program's own way of reading or rounding.
// They read a guide that has the row's key, or keep the key's place between two neighbors. `limit`
// is the error that's allowed, in halves of a thousandth.
pub spec fn can_be_read(guides: [Curve], row: Curve, column: Int, limit: Int) -> Bool {
  tabulated = row.at(column) else return true
  on_a_guide = any guide in guides {
    guide.key == row.key
      and guide.at(column) is some(shown)
      and -limit <= 2 * (shown.units - tabulated.units) <= limit
  }

  on_a_guide or any i in 1..guides.size {
    can_be_read_between(guides[i - 1], guides[i], row, column, limit)
  }
}

pub spec fn can_be_read_between(
  lower: Curve,
  upper: Curve,
  row: Curve,
  column: Int,
  limit: Int,
) -> Bool {
  tabulated = row.at(column) else return true
  low = lower.at(column) else return false
  high = upper.at(column) else return false

  // The error is excess / run, which needn't be a whole number of thousandths.
  run = upper.key.units - lower.key.units
  excess = (low.units - tabulated.units) * run
    + (high.units - low.units) * (row.key.units - lower.key.units)
  lower.key < row.key < upper.key and -limit * run <= 2 * excess <= limit * run
}

pub spec fn can_all_be_read(guides: [Curve], rows: [Curve], limit: Int) -> Bool {
  every row in rows {
    every column in 0..row.cells.size { can_be_read(guides, row, column, limit) }
  }
}

// Whether a student would agree that the panel passes or doesn't, but for the half thousandth
// that's rounded off.
pub spec fn is_fair(passes: Bool, guides: [Curve], rows: [Curve], tolerance: Amount) -> Bool {
  if passes {
    can_all_be_read(guides, rows, 2 * tolerance.units + 1)
  } else {
    not can_all_be_read(guides, rows, 2 * tolerance.units)
  }
}

spec fn is_fair_at(guides: [Curve], row: Curve, column: Int, tolerance: Amount) -> Bool {
  if matches_at(guides, row, column, tolerance) {
    can_be_read(guides, row, column, 2 * tolerance.units + 1)
  } else {
    not can_be_read(guides, row, column, 2 * tolerance.units)
  }
}

proof fn rounding_is_all_that_differs(guides: [Curve], row: Curve, column: Int, tolerance: Amount) {
  require keys_rise(guides)
  claim if curve_at(guides, row.key) returns _ { is_fair_at(guides, row, column, tolerance) }
}

fn compare_row(guides: [Curve], row: Curve) -> List<Comparison> {
  claim every tolerance: Amount {
    result.all(point => not point.is_miss(tolerance))
      == every column in 0..row.cells.size { matches_at(guides, row, column, tolerance) }
  }

  claim every tolerance: Amount {
    if keys_rise(guides) {
      is_fair(result.all(point => not point.is_miss(tolerance)), guides, [row], tolerance)
    }
  }

  claim every point in result { point.key == row.key }
  claim curve_at(guides, row.key) returns _

  pencil = curve_at(guides, row.key)
  prove every tolerance: Amount {
    every column in 0..row.cells.size {
      if keys_rise(guides) { is_fair_at(guides, row, column, tolerance) }
    }
  } by {
    rounding_is_all_that_differs(guides, row, column, tolerance)
  }

  var points = List<Comparison>()
  for column, cell in row.cells {
    if cell is some(tabulated) {
      points.push(Comparison { key: row.key, column, tabulated, reading: pencil?.at(column) })
    }
  }

  points
}

// Returns a comparison for every tabulated point of these rows.
pub fn compare(guides: [Curve], rows: [Curve]) -> List<Comparison> {
  claim every tolerance: Amount {
    result.all(point => not point.is_miss(tolerance)) == matches_table(guides, rows, tolerance)
  }

  claim every tolerance: Amount {
    if keys_rise(guides) {
      is_fair(result.all(point => not point.is_miss(tolerance)), guides, rows, tolerance)
    }
  }

  claim every point in result {
    any row in rows { point.key == row.key }
  }

  claim every row in rows { curve_at(guides, row.key) returns _ }

  var points = List<Comparison>()
  for row in rows { points.append(compare_row(guides, row)) }
  points
}

// The brief's test again, for the rows between two neighboring guides and then for each such band.
pub spec fn is_matched_between(
  lower: Curve,
  upper: Curve,
  rows: [Curve],
  tolerance: Amount,
) -> Bool {
  every row in rows {
    every column, cell in row.cells {
      if lower.key < row.key < upper.key and cell is some(tabulated) {
        cell_between(row.key, lower, upper, column) is some(reading)
          and tabulated.units - tolerance.units
            <= reading.units
            <= tabulated.units + tolerance.units
      }
    }
  }
}

pub spec fn matches_in_bands(guides: [Curve], rows: [Curve], tolerance: Amount) -> Bool {
  every i in 1..guides.size {
    is_matched_between(guides[i - 1], guides[i], rows, tolerance)
  }
}

pub proof fn a_match_holds_in_each_band(guides: [Curve], rows: [Curve], tolerance: Amount) {
  require keys_rise(guides)
  claim if matches_table(guides, rows, tolerance) { matches_in_bands(guides, rows, tolerance) }
}

// Whether every row between two neighboring guides is matched. Unlike `compare`, this builds
// nothing and stops at the first miss, since a search asks it of every pair of curves.
pub fn matches_between(lower: Curve, upper: Curve, rows: [Curve], tolerance: Amount) -> Bool {
  claim result == is_matched_between(lower, upper, rows, tolerance)

  for row in rows {
    if not (lower.key < row.key < upper.key) { continue }
    for column, cell in row.cells {
      tabulated = cell else continue
      reading = cell_between(row.key, lower, upper, column)
      if Comparison { key: row.key, column, tabulated, reading }.is_miss(tolerance) { return false }
    }
  }

  true
}

// A point that can't be read at all is worse than any error.
pub fn worst(points: [Comparison]) -> Comparison? {
  claim (result is none) == points.is_empty()
  claim if result is some(found) { points.has(found) }
  claim every tolerance: Amount {
    if result is some(found) and not found.is_miss(tolerance) {
      points.all(point => not point.is_miss(tolerance))
    }
  }

  points.max_by(point => (point.reading is none, point.error()?.units else 0))
}
