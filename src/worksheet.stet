// Draws the table of questions, below the chart. It uses only what the questions say and the names
// of things, so that it gives nothing away about their answers.
import markup
import ./amounts { show }
import ./geometry { Spot }
import ./layout { Page, TitleBlock, line_height, side_margin, text_width }
import ./shapes { Lettering, horizontal, text, title_block, vertical }
import ./tables { Quantity, Source }

// It's apart from style.svg, which every picture has.
const style: Html = "<style>.rule \{ stroke: #566370; stroke-width: 0.8 }</style>\n"

const row_height = 34.0
const bottom_margin = 40.0
const padding = 6.0

// Columns share the chart's width by what they need, which is at most this, however long a name is.
const max_column_width = 260.0

// What a question has in the runway's columns if it has no runway.
const no_runway = "–"

data Column { heading: Text, cells: List<Text>, min_width: F64 = 90.0 }

pub type Worksheet { instructions: List<Text>, columns: List<Column>, question_count: Size }

// Returns none if there are no questions.
pub fn worksheet_for(source: Source) -> Worksheet? {
  questions = source.questions
  if questions.is_empty() { return none }

  nearest = source.rounding.map(step => ", to the nearest {source.distance.show(step)}") else ""
  var instructions: List<Text> = [
    "Start on the first panel's reference line, at the question's {source.altitude.name}.",
    "Keep your place between the curves, and follow them to the question's value on that panel's axis.",
    "Go across to the next panel's reference line, and do the same. After the last panel, go across to the scale.",
    "Write the distance that you read there{nearest}. If the curves run out, write \"off the chart\".",
  ]
  var columns = given_columns(source)
  answer = Column {
    heading: source.distance.heading(),
    cells: questions.map(_ => ""),
    min_width: 150.0,
  }

  if questions.any(question => question.runway is not none) {
    instructions.push(
      "If there's a runway, write \"long enough\", \"too short\" or \"can't tell\"."
    )
    runways = questions.map(question => question.runway.map(show) else no_runway)
    verdicts: List<Text> =
      questions.map(question => if question.runway is none { no_runway } else { "" })
    columns.push(Column {
      heading: Quantity { ..source.distance, name: "Runway" }.heading(),
      cells: runways,
    })

    columns.push(answer)
    columns.push(Column { ..answer, heading: "Runway long enough?", cells: verdicts })
  } else {
    columns.push(answer)
  }

  Worksheet { instructions, columns, question_count: questions.size }
}

// Returns the columns for each question's number, its altitude and its settings.
fn given_columns(source: Source) -> List<Column> {
  asked = source.questions.map(question => question.conditions)
  var columns: List<Column> = [
    Column { heading: "No.", cells: List.filled_by(asked.size, at => "{at + 1}"), min_width: 40.0 },
    Column { heading: source.altitude.heading(), cells: asked.map(given => show(given.altitude)) },
  ]
  for index, table in source.tables {
    cells = asked.map(given => show(given.settings[index]))
    columns.push(Column { heading: table.axis.heading(), cells })
  }

  columns
}

fn Column.width(self) -> F64 {
  (text_width(@heading, 12.0) + 2.0 * padding).clamp(@min_width, max_column_width)
}

// How far below the chart a line of the table is. Line 0 is above the headings.
fn Worksheet.depth(self, line: Int) -> F64 {
  line_height * F64(@instructions.size + 2) + row_height * F64(line)
}

// How much the page grows by.
pub fn Worksheet.height(self) -> F64 { @depth(@question_count + 1) + bottom_margin }

pub fn Worksheet.draw(self, page: Page) -> Html {
  (top, width) = (page.worksheet_top(), page.plot_width())
  heading = TitleBlock {
    title: "Practice questions",
    title_size: 18.0,
    baseline: top + line_height,
    lines: @instructions,
  }

  var parts: List<Html> = [title_block(heading, width)]
  (first, last) = (top + @depth(0), top + @depth(@question_count + 1))
  for line in 0..=@question_count + 1 {
    parts.push(horizontal("rule", top + @depth(line), side_margin, page.right()))
  }

  stretch = width / @columns.sum(column => column.width())
  var left = side_margin
  parts.push(vertical("rule", left, first, last))
  for column in @columns {
    right = left + stretch * column.width()
    parts.push(vertical("rule", right, first, last))
    parts.push(column.draw(left, right, first))
    left = right
  }

  "<g class='questions'>\n{style}{parts}</g>\n"
}

fn Column.draw(self, left: F64, right: F64, top: F64) -> Html {
  lettering = Lettering { size: 13.0, max_width: 0.9 * (right - left) }
  var at = Spot { x: (left + right) / 2.0, y: top + row_height / 2.0 + 4.5 }
  var parts: List<Html> = [text("strong", @heading, at, Lettering { ..lettering, size: 12.0 })]
  for cell in @cells {
    at.y += row_height
    if not cell.is_empty() { parts.push(text("cell", cell, at, lettering)) }
  }

  Html.join(parts)
}
