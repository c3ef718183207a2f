import ./amounts { Amount }
import ./chart_file { read_source }
import ./samples { one_panel, small, small_with }

// Returns how a reading is written on a scale from 0 to `top`.
fn reading_on_scale(top: Amount, distance: Amount) -> Text {
  reading(Chart(read_source(one_panel("0 {top}", "0 0 {top}", example: "0 {distance}"))), 0)
}

test reading_on_scale {
  200, 12.5   => "13"
  200, 12.499 => "12"
  100, 12.345 => "12.3"
  20, 12.35   => "12.4"
  10, 1.235   => "1.24"
  2, 1.234    => "1.23"
  1, 0.123    => "0.123"
}

test "the summary gives a passing panel's worst point, and the tables' answer beside the chart's" {
  text = small_with("500 500 400\n1000 1000 800", "0 0 0\n800 800 640\n900 900 724\n1000 1000 800")
  expect summary(Chart(read_source(text.replace("500 25 1900", "500 35 1800")))).lines()[1..] == [
    "Weight: 6 guide curves, within 5 ft of the table",
    "  worst: at 900 ft and 1,800 lb, the table has 724 ft and the curves give 720 ft",
    "Example: 900 ft -> 720 ft (the tables give 724 ft)",
  ]
}

test "the summary says when the tables' own answer leaves the data" {
  // At this altitude the curves give about 800 and the table 804, but the weights end at 801.
  text = small_with("1000 600 800 1000", "1 500 600 804\n1000 600 800 1000")
    .replace("1000 1000 800", "801 801 640")
  summary_lines = summary(Chart(read_source(text.replace("500 25 1900", "1 35 2000")))).lines()
  expect summary_lines.last() == "Example: 800 ft -> 800 ft (the tables give no answer)"
}

test "a refusal says when it's the curves that run out, and not the data" {
  failure = OffChart { panel: 0, key: 1990, setting: 25, reason: :no_guides }
  expect explain(read_source(small), failure)
    == "the example can't be traced from 1,990 ft to 25 C in the panel for Temperature: there's no room for a guide curve that reaches it"
}
