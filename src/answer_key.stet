// Writes the key that a teacher marks the questions by.
import ./charts { Chart }
import ./example { trace_example }
import ./marking { accepted, judge }
import ./slips { Outcomes }
import ./tables { Conditions, Quantity, Question }
import ./wording

pub fn write(chart: Chart) -> Text {
  var lines = ""
  for index, question in chart.sheet.questions {
    lines.add("{index + 1}. {entry(chart, question)}\n")
  }

  lines
}

fn entry(chart: Chart, question: Question) -> Text {
  distance = chart.sheet.distance
  answers = accepted(chart, question.conditions)
  var parts: List<Text> = [
    working(chart, question.conditions),
    "accept {describe(answers, distance)}",
    wording.by_tables(chart, question.conditions),
  ]
  if question.runway is some(runway) {
    parts.push("runway {distance.show(runway)}: {judge(answers, runway).words}")
  }

  parts.join("; ")
}

// Gives the distance that leaves each panel, as far as the curves go.
fn working(chart: Chart, conditions: Conditions) -> Text {
  legs = trace_example(chart.panels, conditions) catch e {
    ending = "off the chart at {chart.sheet.tables[e.panel].axis.name}"
    return (wording.readings(chart, e.legs) + [ending]).join(" -> ")
  }

  wording.readings(chart, legs).join(" -> ")
}

fn describe(answers: Outcomes, distance: Quantity) -> Text {
  range = answers.range else return "off the chart"
  span = "{distance.show(range.least)} to {distance.show(range.greatest)}"
  if answers.can_run_off { "{span} or off the chart" } else { span }
}
