// The legs of a traced line. Each follows one panel's curves, as a student's pencil would.
import ./amounts { Amount, interpolate, is_on_line }
import ./curves { Curve, curve_at, is_read_from }
import ./leads { crossing, lead, walk }
import ./panels { Panel }
import ./tables { Conditions, Table }

// A place in a panel: `setting` is on the panel's own axis, and `distance` is on the shared scale.
pub data Point { setting: Amount, distance: Amount }

// The part of the line that follows one panel's curves, from the reference line to the example's
// setting. It bends at each column on the way. The rest of the line is level.
pub data Leg { entry: Point, bends: List<Point>, exit: Point }

pub fn Leg.points(self) -> List<Point> { [@entry] + @bends + [@exit] }

pub spec fn is_unbroken(legs: [Leg]) -> Bool {
  every i in 1..legs.size { legs[i - 1].exit.distance == legs[i].entry.distance }
}

// Whether each leg follows its panel's guides, from the altitude or the distance that it's given to
// its own setting.
pub spec fn is_worked(legs: [Leg], panels: [Panel], conditions: Conditions) -> Bool {
  legs.size <= panels.size and legs.size <= conditions.settings.size and every i, leg in legs {
    key = if i == 0 { conditions.altitude } else { legs[i - 1].exit.distance }
    leg.exit.setting == conditions.settings[i]
      and is_traced(leg, panels[i].table, panels[i].guides, key)
  }
}

// Whether the leg keeps the place that `key` has among the family's curves.
pub spec fn is_traced(leg: Leg, table: Table, family: [Curve], key: Amount) -> Bool {
  any line: Curve {
    line.key == key
      and is_read_from(line, family)
      and (runs_along(leg, table, line, 1) or runs_along(leg, table, line, -1))
  }
}

// Whether the leg starts where `line` crosses the reference, bends with it at every column on its
// way, and stops on it. `direction` is 1 to the right, and -1 to the left.
pub spec fn runs_along(leg: Leg, table: Table, line: Curve, direction: Int) -> Bool {
  last = table.reference + direction * leg.bends.size
  is_corner(leg.entry, table, line, table.reference)
    and (every i, bend in leg.bends {
      is_corner(bend, table, line, table.reference + direction * (i + 1))
    })
    and (leg.bends.is_empty() and leg.exit == leg.entry
      or is_on_stretch(leg.exit, table, line, last, last + direction)
      or is_on_stretch(leg.exit, table, line, last + direction, last))
}

pub spec fn is_corner(point: Point, table: Table, line: Curve, column: Int) -> Bool {
  0 <= column < min(table.columns.size, line.cells.size)
    and table.columns[column] == point.setting
    and line.cells[column] == point.distance
}

// Whether the point is on `line` between two columns, of which `low` has the lower setting.
pub spec fn is_on_stretch(point: Point, table: Table, line: Curve, low: Int, high: Int) -> Bool {
  size = min(table.columns.size, line.cells.size)
  0 <= low < size
    and 0 <= high < size
    and table.columns[low] <= point.setting <= table.columns[high]
    and line.cells[low] is some(from)
    and line.cells[high] is some(to)
    and is_on_line(point.setting, point.distance, table.columns[low], from, table.columns[high], to)
}

pub spec fn start_at_keys(family: [Curve], reference: Int) -> Bool {
  every curve in family { curve.at(reference) == curve.key }
}

// Starts at `key` on the reference line, and follows the family's curves as far as `setting`.
// Returns none if they don't go there.
pub fn follow(table: Table, family: [Curve], key: Amount, setting: Amount) -> Leg? {
  claim if result is some(leg) and start_at_keys(family, table.reference) {
    leg.entry.distance == key
  }

  claim if result is some(leg) {
    leg.exit.setting == setting and is_traced(leg, table, family, key)
  }

  claim result?.exit.distance.units == lead(table, family, key, setting)

  pencil = try curve_at(family, key)
  prove every column: Int { pencil.at(column)?.units == crossing(family, key, column) }

  entry = try point_at(table, pencil, table.reference)
  if setting == entry.setting { return Leg { entry, bends: [], exit: entry } }

  columns_rise = table.columns[0] < table.columns[1]
  direction = if (setting > entry.setting) == columns_rise { 1 } else { -1 }
  var bends = List<Point>(), column: Int = table.reference
  loop {
    invariant column == table.reference + direction * bends.size
    invariant every i, bend in bends {
      is_corner(bend, table, pencil, table.reference + direction * (i + 1))
    }

    invariant is_corner(bends.last() else entry, table, pencil, column)
    invariant lead(table, family, key, setting)
      == walk(table.columns, family, key, setting, column, direction)

    column += direction
    next = try point_at(table, pencil, column)
    if point_between(bends.last() else entry, next, setting) is some(exit) {
      return Leg { entry, bends, exit }
    }

    bends.push(next)
  }
}

pub fn point_at(table: Table, curve: Curve, column: Int) -> Point? {
  Point { setting: try table.columns.get(column), distance: try curve.at(column) }
}

fn point_between(one: Point, other: Point, setting: Amount) -> Point? {
  (low, high) = if one.setting < other.setting { (one, other) } else { (other, one) }
  if setting < low.setting or setting > high.setting { return none }
  distance = interpolate(setting, low.setting, low.distance, high.setting, high.distance)
  Point { setting, distance }
}
