// Writes the key that a teacher marks the questions by.
import ./amounts { Amount }
import ./charts { Chart }
import ./example { trace_example }
import ./marking { accepted, judge }
import ./readings { readings_of }
import ./slips { Outcomes }
import ./tables { Quantity, Question }
import ./wording

pub fn write(chart: Chart) -> Text {
  var lines = ""
  for index, question in chart.sheet.questions {
    lines.add("{index + 1}. {entry(chart, question)}\n")
  }

  lines
}

fn entry(chart: Chart, question: Question) -> Text {
  distance = chart.sheet.distance
  conditions = question.conditions
  legs = trace_example(chart.panels, conditions) catch e { e.legs }
  readings = readings_of(legs, chart.panels, conditions.altitude, chart.rounding_step())
  answers = accepted(chart, conditions, reading: readings.get(chart.panels.size - 1))
  var parts: List<Text> = [
    working(chart, readings),
    "accept {describe(answers, distance)}",
    wording.by_tables(chart, conditions),
  ]
  if question.runway is some(runway) {
    verdict = judge(chart, conditions, answers, runway)
    parts.push("runway {distance.show(runway)}: {verdict.words}")
  }

  parts.join("; ")
}

// Gives the distance that leaves each panel, as far as the curves go.
fn working(chart: Chart, readings: [Amount]) -> Text {
  var steps = readings.map(reading => chart.sheet.distance.show(reading))
  if chart.sheet.tables.get(readings.size) is some(table) {
    steps.push("off the chart at {table.axis.name}")
  }

  steps.join(" -> ")
}

fn describe(answers: Outcomes, distance: Quantity) -> Text {
  range = answers.range else return "off the chart"
  span = "{distance.show(range.least)} to {distance.show(range.greatest)}"
  if answers.can_run_off { "{span} or off the chart" } else { span }
}
