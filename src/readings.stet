// Works out the distances that are written, by exact arithmetic from the file's numbers. The line
// that's drawn is traced in thousandths, and that still decides how far a trace gets.
import ./amounts { Amount }
import ./curves { Curve }
import ./fractions { Fraction, interpolate_exactly }
import ./legs { Leg, follow }
import ./panels { Panel }
import ./rounding { Step, round_nearest }
import ./tables { Conditions, Table }

// Returns the distance that leaves each leg, as it's written.
pub fn readings_of(legs: [Leg], panels: [Panel], altitude: Amount, step: Step) -> List<Amount> {
  claim result.size == legs.size

  var carried = Fraction(altitude), written = List<Amount>()
  for index, leg in legs {
    carried = follow_exactly(panels[index].table, panels[index].guides, carried, leg.exit.setting)
    written.push(round_nearest(carried, step))
  }

  written
}

// Works the example or a question from the tables alone. It can leave the data where the chart's
// reading stays just inside, and then there's no answer.
pub fn answer_from_tables(tables: [Table], conditions: Conditions) -> Fraction? {
  var traced = conditions.altitude, carried = Fraction(conditions.altitude)
  for index, table in tables {
    setting = conditions.settings[index]
    traced = (try follow(table, table.rows, traced, setting)).exit.distance
    carried = follow_exactly(table, table.rows, carried, setting)
  }

  carried
}

// Returns where the family leads from `key`, at a setting that some of its curves reach. A curve
// between two rows has its cells in thousandths, so it's read from the rows again.
fn follow_exactly(table: Table, family: [Curve], key: Fraction, setting: Amount) -> Fraction {
  // This isn't just a shortcut. A correction changes nothing at its reference, but `read_between`
  // would move a key that's just beyond the curves onto the nearest, and later panels can magnify
  // the difference.
  if setting == table.columns[table.reference] and table.is_correction() { return key }

  (low, high) = columns_around(table, setting)
  rows = reaching(table.rows, low, high)
  read_between(reaching(family, low, high), key, curve => {
    read_between(rows, Fraction(curve.key), row => {
      (from, to) = (cell(row, low), cell(row, high))
      if low == high { return from }
      interpolate_exactly(Fraction(setting), table.columns[low], from, table.columns[high], to)
    })
  })
}

// Returns the nearest columns at or below the setting, and at or above it.
fn columns_around(table: Table, setting: Amount) -> (Int, Int) {
  columns_rise = table.columns[0] < table.columns[1]
  next = table.columns.partition_point(column => {
    if columns_rise { column < setting } else { column > setting }
  })

  if table.columns[next] == setting { return (next, next) }
  if columns_rise { (next - 1, next) } else { (next, next - 1) }
}

// Returns the curves that have data in both columns. A column is blank only at its ends.
fn reaching(family: [Curve], one: Int, other: Int) -> [Curve] {
  first = family.find_where(curve => curve.at(one) is not none and curve.at(other) is not none)
  last = family.find_last_where(curve => curve.at(one) is not none and curve.at(other) is not none)
  (some(from), some(to)) = (first, last) else panic("the trace got to its setting")
  family[from..=to]
}

fn cell(row: Curve, column: Int) -> Fraction {
  Fraction(row.at(column) else panic("the row reaches this column"))
}

// Keeps the place of `key` between two of the curves. It can be just beyond them all, where the
// trace's thousandths are just within, and then it follows the nearest.
fn read_between(curves: [Curve], key: Fraction, height: fn(Curve) -> Fraction) -> Fraction {
  floor = key.floor()
  above = curves.partition_point(curve => curve.key <= floor)
  if above == 0 { return height(curves[0]) }
  lower = curves[above - 1]
  if above == curves.size or key.compare(lower.key) == 0 { return height(lower) }
  interpolate_exactly(key, lower.key, height(lower), curves[above].key, height(curves[above]))
}
