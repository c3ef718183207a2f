// What's said about a chart, in the summary and on the page.
import ./accuracy { Comparison }
import ./charts { Chart }
import ./readings { answer_from_tables }
import ./rounding { round_nearest }
import ./tables { Conditions, Quantity, Source }
import ./traces { OffChart }

// What picks out a curve in this panel.
pub fn key_quantity(source: Source, panel: Size) -> Quantity {
  if panel == 0 { source.altitude } else { source.distance }
}

// The distance with which the example leaves this panel.
pub fn reading(chart: Chart, index: Size) -> Text {
  chart.source.distance.show(chart.trace.readings[index])
}

pub fn by_tables(chart: Chart, conditions: Conditions) -> Text {
  answer =
    answer_from_tables(chart.source.tables, conditions) else return "the tables give no answer"
  "the tables give {chart.source.distance.show(round_nearest(answer, chart.rounding_step()))}"
}

// The three sentences that say what the example does in one panel.
pub data Caption { start: Text, follow: Text, finish: Text }

pub fn caption(chart: Chart, index: Size) -> Caption {
  source = chart.source
  leg = chart.trace.legs[index]
  start = if index == 0 {
    "Start at {source.altitude.name} {source.altitude.show(source.example.altitude)}."
  } else {
    "Go across to the reference line."
  }

  found = reading(chart, index)
  Caption {
    start: "{index + 1}. {start}",
    follow: "Follow the curves to {source.tables[index].axis.show(leg.exit.setting)}.",
    finish: if index == chart.panels.size - 1 {
      "{source.distance.name}: {found}"
    } else {
      "Carry {found} across."
    },
  }
}

// Says how well a panel matches its table.
pub fn accuracy_line(chart: Chart, index: Size) -> Text {
  panel = chart.panels[index]
  guide_count = panel.guides.size.with_noun("guide curve", "guide curves")
  tolerance = chart.source.distance.show(panel.tolerance)
  if not panel.is_flagged() { return "{guide_count}, within {tolerance} of the table" }
  "FLAGGED: {panel.misses.size.with_noun("point", "points")} not within {tolerance}"
}

fn describe(chart: Chart, index: Size, point: Comparison) -> Text {
  table = chart.panels[index].table
  distance = chart.source.distance
  row = key_quantity(chart.source, index).show(point.key)
  column = table.axis.show(table.columns[point.column])
  found = if point.reading is some(amount) {
    "give {distance.show(amount)}"
  } else {
    "don't reach it"
  }

  "at {row} and {column}, the table has {distance.show(point.tabulated)} and the curves {found}"
}

// `solved` is the number of the question that's traced in place of the example, if one is.
pub fn summary(chart: Chart, solved: Int? = none) -> Text {
  var lines = List<Text>()
  for index, panel in chart.panels {
    lines.push("{panel.table.axis.name}: {accuracy_line(chart, index)}")
    for miss in panel.misses { lines.push("  missed: {describe(chart, index, miss)}") }
    if not panel.is_flagged() and panel.worst.is_miss(tolerance: 0) {
      lines.push("  worst: {describe(chart, index, panel.worst)}")
    }
  }

  carried = chart.trace.readings.map(distance => chart.source.distance.show(distance)).join(" -> ")
  subject = if solved is some(number) { "Question {number}" } else { "Example" }
  lines.push("{subject}: {carried} ({by_tables(chart, chart.source.example)})")
  lines.join("\n")
}

pub fn explain(source: Source, failure: OffChart, solved: Int? = none) -> Text {
  subject = if solved is some(number) { "question {number}" } else { "the example" }
  axis = source.tables[failure.panel].axis
  key = key_quantity(source, failure.panel).show(failure.key)
  setting = axis.show(failure.setting)
  reason = match failure.reason {
    :no_data => "the table has no data there"
    :no_guides => "there's no room for a guide curve that reaches it"
  }

  "{subject} can't be traced from {key} to {setting} in the panel for {axis.name}: {reason}"
}
