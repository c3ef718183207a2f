// Families of curves, and reading between them. A table's rows are one family, and a panel's guide
// curves are another, so the same reading makes a guide from the rows and a pencil line from the
// guides.
import ./amounts { Amount, interpolate, is_between, is_on_line }

// `key` picks the curve out of its family: a pressure altitude in the first panel, and the distance
// carried in for the others. There's a cell for each column, which is none where there's no data.
pub data Curve { key: Amount, cells: List<Amount?> }

pub fn Curve.at(self, column: Int) -> Amount? {
  if 0 <= column < @cells.size { @cells[column] } else { none }
}

// Whether a pencil can get from the reference to each of the curve's cells without meeting a blank.
pub spec fn Curve.is_joined_to(self, reference: Int) -> Bool {
  every column, cell in @cells {
    if cell is not none and column != reference {
      @at(if column < reference { column + 1 } else { column - 1 }) is not none
    }
  }
}

pub spec fn keys_rise(family: [Curve]) -> Bool {
  every i in 0..family.size {
    every j in i + 1..family.size { family[i].key < family[j].key }
  }
}

// Whether `lower` is at or below `upper` in each column that they both reach.
pub spec fn is_never_above(lower: Curve, upper: Curve) -> Bool {
  every column, cell in upper.cells {
    if lower.at(column) is some(low) and cell is some(high) { low <= high }
  }
}

pub spec fn never_cross(family: [Curve]) -> Bool {
  every i in 0..family.size {
    every j in i + 1..family.size { is_never_above(family[i], family[j]) }
  }
}

// Whether `cell` is what a student reads in this column by keeping the place that `key` has between
// two curves. There's nothing to read once either curve has ended.
pub spec fn is_reading(
  cell: Amount?,
  key: Amount,
  lower: Curve,
  upper: Curve,
  column: Int,
) -> Bool {
  if lower.at(column) is some(low) and upper.at(column) is some(high) {
    cell is some(distance)
      and is_between(distance, low, high)
      and is_on_line(key, distance, lower.key, low, upper.key, high)
  } else {
    cell is none
  }
}

// Whether `curve` is one of the family, or keeps its place between two neighbors in it.
pub spec fn is_read_from(curve: Curve, family: [Curve]) -> Bool {
  family.has(curve) or any i in 1..family.size {
    family[i - 1].key < curve.key < family[i].key and every column: Int {
      is_reading(curve.at(column), curve.key, family[i - 1], family[i], column)
    }
  }
}

pub fn cell_between(key: Amount, lower: Curve, upper: Curve, column: Int) -> Amount? {
  require lower.key < key < upper.key
  claim is_reading(result, key, lower, upper, column)

  interpolate(key, lower.key, try lower.at(column), upper.key, try upper.at(column))
}

fn curve_between(key: Amount, lower: Curve, upper: Curve) -> Curve {
  require lower.key < key < upper.key
  claim result.key == key
  claim every column: Int { is_reading(result.at(column), key, lower, upper, column) }
  claim every column: Int { result.at(column) == cell_between(key, lower, upper, column) }

  cells = List.filled_by(lower.cells.size, column => cell_between(key, lower, upper, column))
  Curve { key, cells }
}

// Returns the curve for `key`, or none if that's outside the family, whose keys have to rise.
pub fn curve_at(family: [Curve], key: Amount) -> Curve? {
  claim if result is some(curve) { curve.key == key and is_read_from(curve, family) }
  claim if family.size > 0 and family[0].key <= key <= family[family.size - 1].key {
    result is not none
  }

  claim every i in 1..family.size {
    if keys_rise(family) and family[i - 1].key < key < family[i].key {
      result is some(curve) and every column: Int {
        curve.at(column) == cell_between(key, family[i - 1], family[i], column)
      }
    }
  }

  above = try family.find_where(curve => curve.key >= key)
  if family[above].key == key { return family[above] }
  if above == 0 { return none }
  curve_between(key, family[above - 1], family[above])
}
