import ./chart_file { read_source }
import ./charts { Chart }
import ./samples { bare_heading, bare_panel }

// Returns the example's readings to the thousandth, and then the tables' answer if there is one.
fn worked(example: Str, panels: [Text]) -> List<Amount> {
  source = read_source("round 0.001\n{bare_heading(example, tolerance: 10)}{panels.join("")}")
  var found = Chart(source).trace.readings
  if answer_from_tables(source.tables, source.example) is some(answer) {
    found.push(round_nearest(answer, 0.001))
  }

  found
}

test "a curve between two rows is read from the rows, and not from its thousandths" {
  // The curve for 500 is at 108.3333 and the one for 1,000 at 116.6667, so 520 leads to 108.6667.
  expect worked("520 0 1", [
    bare_panel("0 1", "0 100 100\n3000 150 150"),
    bare_panel("0 1", "0 0 0\n150 150 450"),
  ]) == [108.667, 326, 326]
}

test "a reading that's just beyond the curves follows the nearest, where the trace stays on" {
  // The first panel leads to 500.0004 or 499.9996, and only the curve for 500 reaches the setting.
  first = bare_panel("0 1", "0 499.99 500\n1000 500.01 600")
  correction = bare_panel("0 1", "400 400 -\n500 500 5000\n600 600 -")
  expect worked("{each(520, 480)} 0 1", [first, correction]) == [500, 5000, 5000]
}

test "a correction changes nothing at its reference, even just beyond its curves" {
  // The first panel leads to 499.9996, and the last makes that ten times as much.
  first = bare_panel("0 1", "0 499.99 500\n1000 500.01 600")
  panels: List<Text> = [
    first,
    bare_panel("0 1", "500 500 500"),
    bare_panel("0 1", "0 0 0\n500 500 5000"),
  ]
  expect worked("480 0 0 1", panels) == [500, 500, 4999.996, 4999.996]
}

test "a third is still exact after hundreds of panels" {
  // Each pair of corrections takes a seventh, and gives it back.
  var panels: List<Text> = [bare_panel("0 1", "0 100 100\n3 101 101")]
  for _ in 0..150 {
    panels.push(bare_panel("0 1", "0 0 0\n700 700 100"))
    panels.push(bare_panel("0 1", "0 0 0\n100 100 700"))
  }

  expect worked("1 0{" 1".repeat(300)}", panels).last_items(3) == [14.333, 100.333, 100.333]
}
