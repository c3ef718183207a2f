import random
import ./chart_file { read_source }
import ./charts { Chart }
import ./panels { Panel }
import ./samples { lark, trainer, trainer_in_wind }
import ./wording { summary }

test "a curve moves to a round number to clear a flag" {
  chart = Chart(read_source(lark))
  expect not chart.panels.any(panel => panel.is_flagged())
  expect chart.panels[0].keys() == [0, 2000, 4000, 5200, 7000, 8000]
  expect summary(chart).contains("the tables give 1,604 ft")
}

test "an example that only the moved curves reach is traced" {
  rows: List<Str> = [
    "0 600 700 800", "3000 900 1000 1100", "3100 910 1010 1110", "8000 1400 1500 -",
  ]
  chart = Chart(read_source(trainer("3050 40", rows)))
  expect chart.panels[0].keys() == [0, 1000, 2000, 3100, 4000, 5000, 6000, 7000, 8000]
  expect not chart.panels[0].is_flagged() and chart.line_end() == 1105
}

test "a correction's curves move too" {
  rows: List<Str> = [
    "500 600 500 400", "1000 1200 1000 800", "1010 1212 1010 808", "1600 - 1600 1280",
  ]
  chart = Chart(read_source(trainer_in_wind("3050 20 -10", rows)))

  // The first choice had 1,000 and 1,040. The second does no harm, so it stays.
  expect chart.panels[1].keys() == [500, 600, 800, 1010, 1040, 1200, 1400, 1600]
  expect not chart.panels[1].is_flagged() and chart.line_end() == 1206
}

// The least gap is 20 ft. The rows for 2,900 and 3,100 ft each need a curve, and the first is
// at 890.
fn chart_with_bend(second_start: Amount) -> Chart {
  bend: List<Str> = ["2900 890 990 1090", "3000 900 1000 1140", "3100 {second_start} 1010 1190"]
  Chart(read_source(trainer("2000 20", ["0 600 700 800"] + bend + ["8000 1400 1500 1600"])))
}

test "moved curves may be just 1/50 of the scale apart" {
  chart = chart_with_bend(910)
  expect chart.panels[0].keys() == [0, 1000, 2000, 2900, 3100, 4000, 5000, 6000, 7000, 8000]
  expect summary(chart).starts_with("Temperature: 10 guide curves, within 5 ft")
}

test "a panel that no allowed choice matches keeps its first, and is flagged" {
  chart = chart_with_bend(909.999)
  panel = chart.panels[0]
  expect panel.guides == guides.choose_guides(panel.table, panel.tolerance, panel.min_gap)
  expect panel.is_flagged() and summary(chart).contains("the curves give 1,162.245 ft")
}

// The last column's data ends at 3,100 ft, too near to the even curve for 3,000 ft.
fn panel_with_rows(count: Int) -> Panel {
  lower = List.filled_by(count - 3, row => "{row} {600 + row / 10} 700 800")
  rows: List<Str> = ["3000 900 1000 1100", "3100 910 1010 1110", "8000 1400 1500 -"]
  text = trainer("0 0", [lower.join("\n")[..]] + rows).replace("tolerance 5", "tolerance 25")
  Chart(read_source(text)).panels[0]
}

test "a table of 200 rows is searched, and a longer one keeps its first choice" {
  expect panel_with_rows(200).table.rows.size == 200 and not panel_with_rows(200).is_flagged()
  expect panel_with_rows(201).is_flagged() and panel_with_rows(201).keys().has(3000)
}

// Makes a first panel that's small enough to try every choice in. Its keys are so near together
// that every thousandth is a round number.
fn tiny_table(edit rng: random.Rng) -> Table {
  row_count = 2 + rng.below(7)
  (cold_end, hot_start) = (rng.below(3 * row_count), rng.below(3 * row_count) - 2 * row_count)
  var table = Table(tables.Quantity { name: "Temperature", unit: "C" }, [0, 15, 35], reference: 1)
  var key = Amount.units(rng.below(5) - 2), distances: List<Amount> = [500, 600, 700]
  for row in 0..row_count {
    var cells = distances.map(distance => some(distance))
    if row > cold_end { cells[0] = none }
    if row < hot_start { cells[2] = none }
    table.add_row(Curve { key, cells })
    rise = 1 + rng.below(2)
    key += Amount.units(rise)
    for edit distance in distances { distance += Amount.units(1000) * (4 * rise + rng.below(4)) }
  }

  table
}

// Lists every allowed choice for a tiny table, by trying each set of inner curves.
fn allowed_choices(table: Table, gap: Amount) -> List<List<Curve>> {
  (first, last) = (table.first_row(), table.last_row())
  var starts: List<List<Curve>> = [[first]]
  for units in first.key.units + 1..last.key.units {
    curve = curves.curve_at(table.rows, Amount.units(units)) else panic("it's between the rows")
    starts += starts.map(start => start + [curve])
  }

  starts.map(start => start + [last]).filter(choice => {
    heights = choice.map(curve => table.reference_distance(curve))
    choice.size == 2 or every i in 1..heights.size { heights[i] - heights[i - 1] >= gap }
  })
}

// Returns how many curves were dropped or added, and how many aren't rows.
fn rank(choice: [Curve], first_choice: [Curve], table: Table) -> (Int, Int) {
  dropped = first_choice.count(curve => not choice.has(curve))
  added = choice.count(curve => not first_choice.has(curve))
  (dropped + added, choice.count(curve => not table.rows.has(curve)))
}

test "the curves are the best of all the allowed choices that match, or else the first choice" {
  var rng = random.new(1), kinds = Map<Text, Int>()
  for _ in 0..4000 {
    table = tiny_table(edit rng)
    (tolerance, gap) = (Amount.units(500 * rng.below(6)), Amount.units(1000 * (3 + rng.below(11))))
    first_choice = guides.choose_guides(table, tolerance, gap)
    matching = allowed_choices(table, gap).filter(choice => {
      not accuracy.compare(choice, table.rows).any(point => point.is_miss(tolerance))
    })

    panel = Panel(table, tolerance, gap)
    expect panel.is_flagged() == matching.is_empty()
    if matching.map(choice => rank(choice, first_choice, table)).min() is some(best) {
      expect matching.has(panel.guides) and rank(panel.guides, first_choice, table) == best
      kinds.increment(
        if best.0 == 0 { "kept" } else if best.0 <= 2 { "moved" } else { "moved far" }
      )
    } else {
      expect panel.guides == first_choice
      kinds.increment(if panel.worst.reading is none { "out of reach" } else { "read badly" })
    }
  }

  expect kinds.size == 5 and kinds.all((_, count) => count >= 40)
}
