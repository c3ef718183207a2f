// A table, with the guide curves that stand for it and how well they do.
import ./accuracy {
  Comparison, a_match_holds_in_each_band, can_all_be_read, compare, is_fair, matches_in_bands,
  matches_table, worst,
}
import ./amounts { Amount }
import ./curves { Curve, curve_at, is_never_above, is_read_from, keys_rise, never_cross }
import ./guides {
  are_enough, are_spread, choose_guides, is_roomy, matched_band_needs_no_more, needs_no_more,
}
import ./moves { is_allowed, move_guides }
import ./tables { Table }

pub type Panel {
  pub readonly table: Table,
  pub readonly tolerance: Amount,
  pub readonly min_gap: Amount,
  pub readonly guides: List<Curve>,
  pub readonly misses: List<Comparison>,
  pub readonly worst: Comparison,
}
  claim @misses.is_empty() == matches_table(@guides, @table.rows, @tolerance)
  claim is_fair(@misses.is_empty(), @guides, @table.rows, @tolerance)
  claim every guide in @guides { is_read_from(guide, @table.rows) }
  claim keys_rise(@guides) and are_spread(@guides, @table, @min_gap)
  claim are_enough(@guides, @table, @tolerance, @min_gap)
  // The curves that were chosen never stand in the way of a table that could have been matched.
  claim if is_roomy(@table, @min_gap) and @tolerance >= 0 {
    can_all_be_read(@guides, @table.rows, 2 * @tolerance.units + 1)
  }
  // No flag is needless.
  claim if not @misses.is_empty() and @table.rows.size <= 200 and @tolerance >= 0 {
    every choice: List<Curve> {
      not (is_allowed(choice, @table, @min_gap) and matches_table(choice, @table.rows, @tolerance))
    }
  }

pub fn Panel.new(table: Table, tolerance: Amount, min_gap: Amount) -> Panel {
  claim result.table == table and result.tolerance == tolerance and result.min_gap == min_gap

  var chosen = choose_guides(table, tolerance, min_gap)
  var points = compare(chosen, table.rows)
  if points.any(point => point.is_miss(tolerance))
      and move_guides(table, chosen, tolerance, min_gap) is some(moved) {
    chosen = moved
    points = compare(chosen, table.rows)
    proof moved_guides_match(chosen, table, tolerance, min_gap)
  }

  prove points == compare(chosen, table.rows)
  prove every choice: List<Curve> {
    if keys_rise(choice) and matches_table(choice, table.rows, tolerance) {
      matches_in_bands(choice, table.rows, tolerance)
    }
  } by {
    a_match_holds_in_each_band(choice, table.rows, tolerance)
  }

  Panel {
    table,
    tolerance,
    min_gap,
    guides: chosen,
    misses: points.filter(point => point.is_miss(tolerance)),
    worst: worst(points) else panic("a table has at least one point"),
  }
}

proof fn moved_guides_match(moved: [Curve], table: Table, tolerance: Amount, gap: Amount) {
  require keys_rise(moved),
    are_spread(moved, table, gap),
    matches_in_bands(moved, table.rows, tolerance)
  require every guide in moved { is_read_from(guide, table.rows) }
  require every row in table.rows { curve_at(moved, row.key) returns _ }
  claim if tolerance >= 0 { matches_table(moved, table.rows, tolerance) } by {
    prove every row in table.rows {
      every guide in moved {
        if guide.key == row.key { guide == row }
      }
    }
  }

  claim every i in 1..moved.size {
    needs_no_more(table, moved[i - 1], moved[i], tolerance, gap)
  } by {
    matched_band_needs_no_more(table, moved[i - 1], moved[i], tolerance, gap)
  }
}

pub fn Panel.keys(self) -> List<Amount> { @guides.map(guide => guide.key) }

pub fn Panel.is_flagged(self) -> Bool {
  claim result == not matches_table(@guides, @table.rows, @tolerance)
  claim is_fair(not result, @guides, @table.rows, @tolerance)

  not @misses.is_empty()
}

// The harm to rule out is an invented distance. Wherever a guide curve shows one, the table has
// data in that column on both sides of the curve, and the distance is between the two.
pub proof fn guides_stay_within_data(panel: Panel, guide: Curve, column: Int) {
  require panel.guides.has(guide)
  claim if guide.at(column) is some(shown) {
    any below in panel.table.rows {
      any above in panel.table.rows {
        below.key <= guide.key <= above.key
          and below.at(column) is some(low)
          and above.at(column) is some(high)
          and min(low, high) <= shown <= max(low, high)
      }
    }
  }
}

// A student reads between the curves too. In a column that two guides reach, the table has a
// distance for everything between them, whether that's one of its rows or between two rows.
pub proof fn guides_enclose_no_blank(
  panel: Panel,
  lower: Curve,
  upper: Curve,
  line: Curve,
  column: Int,
) {
  require panel.guides.has(lower), panel.guides.has(upper)
  require is_read_from(line, panel.table.rows), lower.key <= line.key <= upper.key
  claim if lower.at(column) is not none and upper.at(column) is not none {
    line.at(column) is not none
  }

  guides_stay_within_data(panel, lower, column)
  guides_stay_within_data(panel, upper, column)
}

// A curve is drawn as one line through its cells, so a blank among them would be drawn over.
pub proof fn guides_cross_no_blank(panel: Panel, guide: Curve) {
  require panel.guides.has(guide)
  claim guide.is_joined_to(panel.table.reference)
}

// Curves that crossed would lead a student who comes in higher to a shorter distance.
pub proof fn guides_never_cross(panel: Panel) {
  claim never_cross(panel.guides)

  prove every i in 0..panel.guides.size {
    every j in i + 1..panel.guides.size { is_never_above(panel.guides[i], panel.guides[j]) }
  } by {
    readings_keep_their_order(panel.table.rows, panel.guides[i], panel.guides[j])
  }
}

proof fn readings_keep_their_order(rows: [Curve], lower: Curve, upper: Curve) {
  require keys_rise(rows), never_cross(rows)
  require is_read_from(lower, rows), is_read_from(upper, rows), lower.key < upper.key
  claim is_never_above(lower, upper)
}
