import ./chart_file { read_source }
import ./readings { answer_from_tables }
import ./samples { one_panel, out_of_reach, small, small_with, wren }
import ./traces { OffChart }

fn small_example(conditions: Str) -> Chart {
  Chart(read_source(small_with("500 25 1900", conditions)))
}

fn Chart.path(self) -> List<(Amount, Amount)> {
  @trace.legs.flat_map(leg => leg.points().map(point => (point.setting, point.distance)))
}

test "the scale holds every table, from one round number to another" {
  expect Chart(read_source(wren)).scale == Scale { low: 200, high: 2000, step: 200 }
}

test "the example carries one distance across, as worked by hand" {
  source = read_source(small)
  expect Chart(source).path() == [(15, 700), (25, 800), (2000, 800), (1900, 720)]
  expect answer_from_tables(source.tables, source.example)?.compare(720) == 0
}

test "the line goes back for a setting before the reference, and stays for one on it" {
  expect small_example("500 0 2000").path() == [(15, 700), (0, 550), (2000, 550), (2000, 550)]
}

test "the example follows the drawn curves, and bends where they do" {
  chart = Chart(read_source(wren.replace("5400 28", "5500 25")))
  expect chart.path()[..3] == [(15, 1362.5), (20, 1420), (25, 1481.25)]
}

test "the example shows the chart's reading, even where the table differs" {
  // The row for 900 is 4 above the straight line from the guide for 800 to the one for 1,000.
  text = small_with("500 500 400\n1000 1000 800", "0 0 0\n800 800 640\n900 900 724\n1000 1000 800")
  source = read_source(text.replace("500 25 1900", "500 35 1800"))
  expect Chart(source).line_end() == 720
    and answer_from_tables(source.tables, source.example)?.compare(724) == 0
}

test "an example may touch the edge of the data" {
  expect small_example("1000 35 1800").line_end() == 800
  expect small_example("2000 15 2000").line_end() == 1000
}

test "an example beyond the data is refused" {
  conditions = each("-1 15 2000", "2001 15 2000", "0 -1 2000", "0 36 2000", "1001 16 2000")
  expect small_example(conditions) fails OffChart { panel: 0, reason: :no_data, .. }
  expect small_example("0 15 1799") fails OffChart { panel: 1, reason: :no_data, .. }
}

test "an example is refused where a flagged panel has no guides to follow" {
  text = out_of_reach().replace("500 25", "1990 25")
  expect Chart(read_source(text)) fails OffChart { reason: :no_guides, .. }
}

test "the Wren's chart answers a grid of examples within its tolerance of the tables" {
  var source = read_source(wren)
  source.example.altitude = each(0, 2750, 5900)
  source.example.settings = [each(-20, 3, 15, 22), each(2290, 2000, 1800), each(-4, 0, 20)]
  by_tables =
    answer_from_tables(source.tables, source.example) else panic("these are all within the data")
  line_end = Chart(source).line_end()
  expect by_tables.compare(line_end - source.tolerance) >= 0
  expect by_tables.compare(line_end + source.tolerance) <= 0
}

// The scale runs from 0 to 1,000, and the middle row needs a curve of its own.
fn chart_with_row_at(distance: Amount) -> Chart {
  Chart(read_source(one_panel("0 1", "0 0 0\n0.001 {distance} 900\n0.002 1000 1000")))
}

test "a curve may be just 1/50 of the scale from its neighbor, and no closer" {
  expect not chart_with_row_at(each(20, 980)).panels[0].is_flagged()
  expect chart_with_row_at(each(19.999, 980.001)).panels[0].is_flagged()
}
