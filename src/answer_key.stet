// Writes the key that a teacher marks the questions by.
import ./charts { Chart }
import ./marking { accepted, judge }
import ./slips { Outcomes }
import ./tables { Quantity, Question, Source }
import ./traces { Trace }
import ./wording

pub fn write(chart: Chart) -> Text {
  var lines = ""
  for index, question in chart.source.questions {
    lines.add("{index + 1}. {entry(chart, question)}\n")
  }

  lines
}

fn entry(chart: Chart, question: Question) -> Text {
  distance = chart.source.distance
  conditions = question.conditions
  trace = Trace(chart.panels, conditions, chart.rounding_step())
  answers = accepted(chart, conditions, reading: trace.answer())
  var parts: List<Text> = [
    working(chart.source, trace),
    "accept {describe(answers, distance)}",
    wording.by_tables(chart, conditions),
  ]
  if question.runway is some(runway) {
    verdict = judge(chart, conditions, answers, runway)
    parts.push("runway {distance.show(runway)}: {verdict.words}")
  }

  parts.join("; ")
}

// Gives the distance that leaves each panel, as far as the curves go.
fn working(source: Source, trace: Trace) -> Text {
  var stages = trace.readings.map(reading => source.distance.show(reading))
  if trace.off_chart is some(stop) {
    stages.push("off the chart at {source.tables[stop.panel].axis.name}")
  }

  stages.join(" -> ")
}

fn describe(answers: Outcomes, distance: Quantity) -> Text {
  range = answers.range else return "off the chart"
  span = "{distance.show(range.least)} to {distance.show(range.greatest)}"
  if answers.can_run_off { "{span} or off the chart" } else { span }
}
