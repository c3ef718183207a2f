// Reads a chart file, and refuses tables that no chart could be drawn from.
import ./amounts { Amount, show }
import ./curves { Curve, is_never_above }
import ./lines { Line, Mistake, Section, read_sections }
import ./rounding { Step }
import ./tables { Conditions, Question, Source, Table, is_axis }

const heading_words: List<Text> = [
  "title", "note", "scale", "curves", "tolerance", "example", "question", "slip", "round",
]

const panel_words: List<Text> = ["panel", "reference", "columns"]

pub fn read_source(text: Str) -> Source {
  sections = read_sections(text)
  heading = sections[0]
  if heading.lines.first_where(line => not heading_words.has(line.word)) is some(stray) {
    fail stray.mistake("`{stray.word}` isn't one of {heading_words.join(", ")} or panel")
  }

  if sections.size == 1 {
    fail Mistake { line_number: 1, message: "there's no `panel`" }
  }

  var tables = List<Table>()
  for section in sections[1..] {
    tables.push(read_table(section, is_correction: not tables.is_empty()))
  }

  title = heading.required("title").phrase()
  notes = heading.all("note").map(line => line.phrase())
  distance = heading.required("scale").quantity()
  altitude = heading.required("curves").quantity()
  tolerance = read_length(heading.required("tolerance"))
  Source {
    title,
    notes,
    distance,
    altitude,
    tolerance,
    example: read_conditions(heading.required("example"), tables.size),
    questions: heading.all("question").map(line => read_question(line, tables.size)),
    slip: if heading.optional("slip") is some(line) { read_length(line) } else { tolerance },
    rounding: if heading.optional("round") is some(line) { read_step(line) } else { none },
    tables,
  }
}

// Reads a tolerance, a slip or a runway.
fn read_length(line: Line) -> Amount {
  length = line.amount()
  if length < 0 { fail line.mistake("the {line.word} can't be negative") }
  length
}

fn read_step(line: Line) -> Step {
  Step.of(line.amount()) else fail line.mistake("the step to round to has to be more than zero")
}

fn read_question(line: Line, panel_count: Size) -> Question {
  (numbers, runway) = line.cut("runway")
  Question {
    conditions: read_conditions(numbers, panel_count),
    runway: if runway is some(ending) { read_length(ending) } else { none },
  }
}

fn read_conditions(line: Line, panel_count: Size) -> Conditions {
  amounts = line.amounts()
  if amounts.size != panel_count + 1 {
    fail line.mistake(
      "`{line.word}` takes {panel_count + 1} numbers: the curve, then one for each panel"
    )
  }

  Conditions { altitude: amounts[0], settings: copy amounts[1..] }
}

fn read_table(section: Section, is_correction: Bool) -> Table {
  for line in section.lines {
    if not line.is_row() and not panel_words.has(line.word) {
      fail line.mistake("`{line.word}` isn't one of {panel_words.join(", ")} or a row of numbers")
    }
  }

  panel = section.required("panel")
  columns = read_columns(section.required("columns"))
  reference_line = section.required("reference")
  reference = columns.find(reference_line.amount())
    else fail reference_line.mistake("the reference has to be one of the columns")

  var table = Table(panel.quantity(), columns, reference)
  for line in section.lines {
    if line.is_row() { table.add_row(read_row(line, table, is_correction)) }
  }

  if table.rows.is_empty() { fail panel.mistake("this panel has no rows") }
  table
}

fn read_columns(line: Line) -> List<Amount> {
  claim if succeeds { is_axis(result) }

  columns = line.amounts()
  if columns.size < 2 { fail line.mistake("a panel needs at least two columns") }
  all_rise = every i in 1..columns.size { columns[i - 1] < columns[i] }
  all_fall = every i in 1..columns.size { columns[i - 1] > columns[i] }
  if not all_rise and not all_fall { fail line.mistake("the columns must all rise, or all fall") }
  columns
}

// Reads the row that comes after those that `table` has so far.
fn read_row(line: Line, table: Table, is_correction: Bool) -> Curve {
  claim if succeeds {
    result.at(table.reference) is not none and result.is_joined_to(table.reference)
  }

  claim if succeeds and table.rows.last() is some(previous) { previous.key < result.key }
  claim if succeeds and table.rows.last() is some(previous) { is_never_above(previous, result) }
  claim if succeeds {
    every column, cell in result.cells { cell is none or not table.has_ended(column) }
  }

  row = Curve { key: line.read_amount(line.word), cells: read_cells(line, table) }
  if row.cells.any(cell => cell is some(distance) and distance < 0) {
    fail line.mistake("a distance can't be negative")
  }

  if is_correction and row.at(table.reference) != row.key {
    fail line.mistake("nothing is corrected at the reference, so that cell must be {show(row.key)}")
  }

  if table.rows.last() is some(previous) and row.key <= previous.key {
    fail line.mistake("the rows must rise by their first number")
  }

  // Curves would pass on both sides of such a blank, and a student would read a distance there.
  for column, cell in row.cells {
    if cell is not none and table.has_ended(column) {
      setting = table.axis.show(table.columns[column])
      fail line.mistake("only a column's ends can be blank, but the data at {setting} starts again")
    }
  }

  for column, setting in table.columns {
    distance = row.at(column) else continue
    if table.rows.last()?.at(column) is some(least) and distance < least {
      fail line.mistake("this curve would fall below the one before at {table.axis.show(setting)}")
    }
  }

  row
}

fn read_cells(line: Line, table: Table) -> List<Amount?> {
  if line.values.size != table.columns.size {
    fail line.mistake("expected {table.columns.size} cells, but found {line.values.size}")
  }

  var cells = List<Amount?>()
  for word in line.values {
    cells.push(if word == "-" { none } else { line.read_amount(word) })
  }

  // A pencil starts at the reference line, and can't jump a gap.
  if cells[table.reference] is none { fail line.mistake("the reference column can't be blank") }
  for column in 1..cells.size - 1 {
    farther_out = if column < table.reference { column - 1 } else { column + 1 }
    if cells[column] is none and cells[farther_out] is not none {
      fail line.mistake("only the ends of a row can be blank")
    }
  }

  cells
}
