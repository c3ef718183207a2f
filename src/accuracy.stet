// Compares what a student reads between the guide curves with what the table says.
import ./amounts { Amount }
import ./curves { Curve, curve_at }

// One tabulated point. `reading` is none if the guide curves don't reach it.
pub data Comparison { key: Amount, column: Size, tabulated: Amount, reading: Amount? }

pub fn Comparison.error(self) -> Amount? { (try @reading - @tabulated).abs() }

pub fn Comparison.is_miss(self, tolerance: Amount) -> Bool {
  error = @error() else return true
  error > tolerance
}

// The brief's test of a panel, for one tabulated point and then for all of them.
pub spec fn matches_at(guides: [Curve], row: Curve, column: Int, tolerance: Amount) -> Bool {
  tabulated = row.at(column) else return true
  curve_at(guides, row.key) is some(pencil)
    and pencil.at(column) is some(reading)
    and tabulated.units - tolerance.units <= reading.units <= tabulated.units + tolerance.units
}

pub spec fn matches_table(guides: [Curve], rows: [Curve], tolerance: Amount) -> Bool {
  every row in rows {
    every column in 0..row.cells.size { matches_at(guides, row, column, tolerance) }
  }
}

fn compare_row(guides: [Curve], row: Curve) -> List<Comparison> {
  claim every tolerance: Amount {
    result.all(point => not point.is_miss(tolerance))
      == every column in 0..row.cells.size { matches_at(guides, row, column, tolerance) }
  }

  pencil = curve_at(guides, row.key)
  var points = List<Comparison>()
  for column, cell in row.cells {
    if cell is some(tabulated) {
      points.push(Comparison { key: row.key, column, tabulated, reading: pencil?.at(column) })
    }
  }

  points
}

// Returns a comparison for every tabulated point of these rows.
pub fn compare(guides: [Curve], rows: [Curve]) -> List<Comparison> {
  claim every tolerance: Amount {
    result.all(point => not point.is_miss(tolerance)) == matches_table(guides, rows, tolerance)
  }

  var points = List<Comparison>()
  for row in rows { points.append(compare_row(guides, row)) }
  points
}

// A point that can't be read at all is worse than any error.
pub fn worst(points: [Comparison]) -> Comparison? {
  points.max_by(point => point.error()?.units else Int.max_value())
}
