// Chooses a panel's guide curves: evenly spaced ones first, and then more wherever reading between
// them misses the table.
import ./accuracy { can_all_be_read, can_be_read_between, compare, is_matched_between, worst }
import ./amounts { Amount, multiples, round_step }
import ./curves { Curve, curve_at, is_read_from, keys_rise }
import ./tables { Table }

// The even spacing makes at most this many bands.
const even_band_count = 8

// An added curve is for a row, or for a round number on a scale with up to this many steps.
const fine_step_count = 100

// Whether `upper` is at least `gap` above `lower` on the table's reference line.
pub spec fn are_apart(table: Table, lower: Curve, upper: Curve, gap: Amount) -> Bool {
  lower.at(table.reference) is some(low)
    and upper.at(table.reference) is some(high)
    and high.units - low.units >= gap.units
}

pub spec fn fits_between(
  table: Table,
  lower: Curve,
  curve: Curve,
  upper: Curve,
  gap: Amount,
) -> Bool {
  lower.key < curve.key < upper.key
    and are_apart(table, lower, curve, gap)
    and are_apart(table, curve, upper, gap)
}

// Whether the guides run from the table's first row to its last, with none crowded in between.
pub spec fn are_spread(guides: [Curve], table: Table, gap: Amount) -> Bool {
  guides.size > 0
    and table.rows.size > 0
    and guides[0] == table.rows[0]
    and guides[guides.size - 1] == table.rows[table.rows.size - 1]
    and (guides.size == 2
      or every i in 1..guides.size { are_apart(table, guides[i - 1], guides[i], gap) })
}

// Whether every row that has room for a curve between these two can be read well enough without it.
pub spec fn needs_no_more(
  table: Table,
  lower: Curve,
  upper: Curve,
  tolerance: Amount,
  gap: Amount,
) -> Bool {
  every row in table.rows {
    if fits_between(table, lower, row, upper, gap) {
      every column in 0..row.cells.size {
        can_be_read_between(lower, upper, row, column, 2 * tolerance.units + 1)
      }
    }
  }
}

// Whether curves were added until the table was matched, wherever there was room.
pub spec fn are_enough(guides: [Curve], table: Table, tolerance: Amount, gap: Amount) -> Bool {
  every i in 1..guides.size {
    needs_no_more(table, guides[i - 1], guides[i], tolerance, gap)
  }
}

// Whether a curve could be drawn for every row.
pub spec fn is_roomy(table: Table, gap: Amount) -> Bool {
  gap >= 0 and every i in 0..table.rows.size {
    every j in i + 1..table.rows.size { are_apart(table, table.rows[i], table.rows[j], gap) }
  }
}

// Whether this curve leaves room for every other row's.
pub spec fn leaves_room(curve: Curve, table: Table, gap: Amount) -> Bool {
  every row in table.rows {
    if row.key < curve.key {
      are_apart(table, row, curve, gap)
    } else if row.key > curve.key {
      are_apart(table, curve, row, gap)
    } else {
      row == curve
    }
  }
}

// `min_gap` is how close together two curves may be on the reference line.
pub fn choose_guides(table: Table, tolerance: Amount, min_gap: Amount) -> List<Curve> {
  claim every guide in result { is_read_from(guide, table.rows) }
  claim keys_rise(result) and are_spread(result, table, min_gap)
  claim are_enough(result, table, tolerance, min_gap)
  claim if is_roomy(table, min_gap) {
    every guide in result { leaves_room(guide, table, min_gap) }
  }

  var guides = even_guides(table, min_gap), band = 1
  while band < guides.size {
    // The bands below this one are finished, and a new curve never goes among them.
    invariant every i in 1..band {
      needs_no_more(table, guides[i - 1], guides[i], tolerance, min_gap)
    }

    if extra_guide(table, guides[band - 1], guides[band], tolerance, min_gap) is some(guide) {
      guides.insert(band, guide)
    } else {
      band += 1
    }
  }

  guides
}

// Returns the table's first and last rows, with curves at round numbers between them.
fn even_guides(table: Table, min_gap: Amount) -> List<Curve> {
  claim every guide in result { is_read_from(guide, table.rows) }
  claim keys_rise(result) and are_spread(result, table, min_gap)
  claim if is_roomy(table, min_gap) {
    every guide in result { leaves_room(guide, table, min_gap) }
  }

  first = table.first_row()
  last = table.last_row()
  step = round_step(last.key - first.key, even_band_count)
  margin = step.div(2, :ceiling)
  var guides: List<Curve> = [first]
  for key in multiples(step, first.key + margin, last.key - margin) {
    guide = prefer_nearby_row(table, guide_at(table, key), min_gap)
    if has_room(table, guides[guides.size - 1], guide, last, min_gap) { guides.push(guide) }
  }

  if table.rows.size > 1 { guides.push(last) }
  guides
}

// A round curve right beside a row would leave no room for that row's own, which may be needed.
fn prefer_nearby_row(table: Table, guide: Curve, min_gap: Amount) -> Curve {
  claim result == guide or table.rows.has(result)
  claim if is_roomy(table, min_gap) and is_read_from(guide, table.rows) {
    leaves_room(result, table, min_gap)
  }

  nearby = table.rows.filter(row => separation(table, row, guide).abs() < min_gap)
  nearby.min_by(row => (row.key - guide.key).abs()) else guide
}

// Returns a curve to add between two neighbors, as near as there's room to the worst miss between
// them. Returns none if nothing is missed there, or if there's no room.
fn extra_guide(
  table: Table,
  lower: Curve,
  upper: Curve,
  tolerance: Amount,
  min_gap: Amount,
) -> Curve? {
  claim if result is some(guide) { is_read_from(guide, table.rows) }
  claim if result is some(guide) { fits_between(table, lower, guide, upper, min_gap) }
  claim if result is none { needs_no_more(table, lower, upper, tolerance, min_gap) }
  claim if is_roomy(table, min_gap)
      and leaves_room(lower, table, min_gap)
      and leaves_room(upper, table, min_gap)
      and result is some(guide) {
    table.rows.has(guide)
  }

  rows = table.rows.filter(row => lower.key < row.key < upper.key)
  points = compare([lower, upper], rows)

  // This step and the next keep the proof's search short.
  prove if points.all(point => not point.is_miss(tolerance)) {
    needs_no_more(table, lower, upper, tolerance, min_gap)
  } by {
    readable_band_needs_no_more(table, lower, upper, rows, tolerance, min_gap)
  }

  target = try worst(points)
  if not target.is_miss(tolerance) { return none }

  keys = rows.map(row => row.key) + round_keys(table, lower.key, upper.key)
  with_room = keys.filter(key => has_room(table, lower, guide_at(table, key), upper, min_gap))

  // A row with room for its curve is always among the choices.
  prove every row in table.rows {
    if fits_between(table, lower, row, upper, min_gap) { with_room.has(row.key) }
  }

  guide_at(table, try with_room.min_by(key => (key - target.key).abs()))
}

pub proof fn matched_band_needs_no_more(
  table: Table,
  lower: Curve,
  upper: Curve,
  tolerance: Amount,
  gap: Amount,
) {
  require is_matched_between(lower, upper, table.rows, tolerance)
  claim needs_no_more(table, lower, upper, tolerance, gap)
}

proof fn readable_band_needs_no_more(
  table: Table,
  lower: Curve,
  upper: Curve,
  rows: [Curve],
  tolerance: Amount,
  gap: Amount,
) {
  require every row in table.rows {
    if lower.key < row.key < upper.key { rows.has(row) }
  }

  claim if lower.key >= upper.key
      or can_all_be_read([lower, upper], rows, 2 * tolerance.units + 1) {
    needs_no_more(table, lower, upper, tolerance, gap)
  }
}

pub fn fine_step(table: Table) -> Amount {
  claim result > 0

  round_step(table.last_row().key - table.first_row().key, fine_step_count)
}

// Returns the round numbers from `low` to `high` at which a curve may be added.
pub fn round_keys(table: Table, low: Amount, high: Amount) -> List<Amount> {
  claim every key: Amount {
    result.has(key) == (low <= key <= high and key.units % fine_step(table).units == 0)
  }

  multiples(fine_step(table), low, high)
}

pub fn guide_at(table: Table, key: Amount) -> Curve {
  claim result.key == key and is_read_from(result, table.rows)
  claim curve_at(table.rows, key) == result
  claim every row in table.rows {
    if row.key == key { result == row }
  }

  curve_at(table.rows, key) else panic("a guide's key is within the table's rows")
}

fn has_room(table: Table, lower: Curve, guide: Curve, upper: Curve, min_gap: Amount) -> Bool {
  claim result == fits_between(table, lower, guide, upper, min_gap)

  lower.key < guide.key < upper.key
    and separation(table, lower, guide) >= min_gap
    and separation(table, guide, upper) >= min_gap
}

pub fn separation(table: Table, lower: Curve, upper: Curve) -> Amount {
  table.reference_distance(upper) - table.reference_distance(lower)
}
