// Where a family of curves leads a pencil, for claims. Distances here are whole thousandths, in
// arithmetic that can't overflow, and none means that the curves have run out.
import ./amounts { Amount, height, is_between }
import ./curves { Curve, keys_rise, never_cross }
import ./tables { Table }

// Where a pencil that keeps the place of `key` among the curves crosses this column.
pub spec fn crossing(family: [Curve], key: Amount, column: Int) -> Int? {
  above = try family.find_where(curve => curve.key >= key)
  high = try family[above].at(column)
  if family[above].key == key { return high.units }
  if above == 0 { return none }
  low = try family[above - 1].at(column)
  height(key, family[above - 1].key, low.units, family[above].key, high.units)
}

// Where that pencil is when it gets to `setting`, going a column at a time from `column`.
pub spec fn walk(
  columns: [Amount],
  family: [Curve],
  key: Amount,
  setting: Amount,
  column: Int,
  direction: Int,
) -> Int? {
  decreases if direction > 0 { columns.size - column } else { column }

  next = if direction > 0 { column + 1 } else { column - 1 }
  (x0, x1) = (try columns.get(column), try columns.get(next))
  (y0, y1) = (try crossing(family, key, column), try crossing(family, key, next))
  if not is_between(setting, x0, x1) { return walk(columns, family, key, setting, next, direction) }
  if x0 < x1 { height(setting, x0, y0, x1, y1) } else { height(setting, x1, y1, x0, y0) }
}

// Where the curves lead from `key` on the reference line, at `setting`.
pub spec fn lead(table: Table, family: [Curve], key: Amount, setting: Amount) -> Int? {
  start = table.columns[table.reference]
  if setting == start { return crossing(family, key, table.reference) }
  direction = if (setting > start) == (table.columns[0] < table.columns[1]) { 1 } else { -1 }
  walk(table.columns, family, key, setting, table.reference, direction)
}

// Whether the middle one of three pencils gets somewhere just when the outer two do, and is then
// between them.
pub spec fn is_enclosed(lower: Int?, middle: Int?, upper: Int?) -> Bool {
  if lower is some(low) and upper is some(high) {
    middle is some(distance) and low <= distance <= high
  } else {
    middle is none
  }
}

// Whether these keys rise, with none of the family's curves between the outer two.
pub spec fn share_a_band(family: [Curve], low: Amount, key: Amount, high: Amount) -> Bool {
  low < key < high and every curve in family { curve.key <= low or curve.key >= high }
}

proof fn higher_ends_raise_a_line(
  x: Amount,
  x0: Amount,
  x1: Amount,
  y0: Int,
  y1: Int,
  z0: Int,
  z1: Int,
) {
  require x0 <= x <= x1, y0 <= z0, y1 <= z1
  claim height(x, x0, y0, x1, y1) <= height(x, x0, z0, x1, z1)

  (done, left) = (x.units - x0.units, x1.units - x.units)
  if done == 0 or left == 0 or y0 == z0 and y1 == z1 { return }

  // The exact height is now strictly greater, and rounding moves each by at most a half.
  (low, high) = (height(x, x0, y0, x1, y1), height(x, x0, z0, x1, z1))
  run = done + left
  prove y0 * left + y1 * done < z0 * left + z1 * done
  prove 2 * low * run <= 2 * (y0 * left + y1 * done) + run
  prove 2 * high * run >= 2 * (z0 * left + z1 * done) - run
  prove (low - high) * run < run
}

proof fn a_rising_line_rises(x: Amount, later: Amount, x0: Amount, y0: Int, x1: Amount, y1: Int) {
  require x0 <= x <= later <= x1, y0 <= y1
  claim y0 <= height(x, x0, y0, x1, y1) <= height(later, x0, y0, x1, y1) <= y1
}

proof fn crossings_keep_their_order(
  family: [Curve],
  low: Amount,
  key: Amount,
  high: Amount,
  column: Int,
) {
  require keys_rise(family), never_cross(family), share_a_band(family, low, key, high)
  claim is_enclosed(
    crossing(family, low, column),
    crossing(family, key, column),
    crossing(family, high, column),
  )

  if family.find_where(curve => curve.key >= key) is some(above) and above > 0 {
    (lower, upper) = (family[above - 1], family[above])
    if lower.at(column) is some(y0) and upper.at(column) is some(y1) {
      a_rising_line_rises(low, key, lower.key, y0.units, upper.key, y1.units)
      a_rising_line_rises(key, high, lower.key, y0.units, upper.key, y1.units)
    }
  }
}

proof fn walks_keep_their_order(
  columns: [Amount],
  family: [Curve],
  low: Amount,
  key: Amount,
  high: Amount,
  setting: Amount,
  column: Int,
  direction: Int,
) {
  require keys_rise(family), never_cross(family), share_a_band(family, low, key, high)
  decreases if direction > 0 { columns.size - column } else { column }
  claim is_enclosed(
    walk(columns, family, low, setting, column, direction),
    walk(columns, family, key, setting, column, direction),
    walk(columns, family, high, setting, column, direction),
  )

  next = if direction > 0 { column + 1 } else { column - 1 }
  (some(x0), some(x1)) = (columns.get(column), columns.get(next)) else return
  crossings_keep_their_order(family, low, key, high, column)
  crossings_keep_their_order(family, low, key, high, next)
  if not is_between(setting, x0, x1) {
    walks_keep_their_order(columns, family, low, key, high, setting, next, direction)
    return
  }

  (left, right) = if x0 < x1 { (column, next) } else { (next, column) }
  (some(a0), some(a1)) = (crossing(family, low, left), crossing(family, low, right)) else return
  (some(b0), some(b1)) = (crossing(family, key, left), crossing(family, key, right)) else return
  (some(c0), some(c1)) = (crossing(family, high, left), crossing(family, high, right)) else return
  higher_ends_raise_a_line(setting, columns[left], columns[right], a0, a1, b0, b1)
  higher_ends_raise_a_line(setting, columns[left], columns[right], b0, b1, c0, c1)
}

// Pencils that start between the same two curves stay in order, and run out together.
pub proof fn leads_keep_their_order(
  table: Table,
  family: [Curve],
  low: Amount,
  key: Amount,
  high: Amount,
  setting: Amount,
) {
  require keys_rise(family), never_cross(family), share_a_band(family, low, key, high)
  claim is_enclosed(
    lead(table, family, low, setting),
    lead(table, family, key, setting),
    lead(table, family, high, setting),
  )

  crossings_keep_their_order(family, low, key, high, table.reference)
  walks_keep_their_order(table.columns, family, low, key, high, setting, table.reference, 1)
  walks_keep_their_order(table.columns, family, low, key, high, setting, table.reference, -1)
}
