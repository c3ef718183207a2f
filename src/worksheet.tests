import ./chart_file { read_source }
import ./charts { Chart }
import ./picture
import ./samples { small, sparrow }

// Returns each row of the table, with bars between its cells.
fn rows_for(file: Str) -> List<Text> {
  worksheet = worksheet_for(read_source(file)) else panic("the file has questions")
  rows = List.filled_by(
    worksheet.question_count,
    row => worksheet.columns.map(column => column.cells[row]).join("|"),
  )
  [worksheet.columns.map(column => column.heading).join("|")] + rows
}

test "the table gives each question's values under their names, and room to answer" {
  expect rows_for("question 500 25 1900.5\nquestion -1 0 2000 runway 1500\n{small}") == [
    "No.|Altitude (ft)|Temperature (C)|Weight (lb)|Runway (ft)|Roll (ft)|Runway long enough?",
    "1|500|25|1,900.5|–||–",
    "2|-1|0|2,000|1,500||",
  ]
}

test "the table has no runway columns if no question has a runway" {
  expect rows_for("question 500 25 1900\n{small}")
    == ["No.|Altitude (ft)|Temperature (C)|Weight (lb)|Roll (ft)", "1|500|25|1,900|"]
}

// Returns the picture as far as the table, and then the table.
fn page_of(file: Str, shows_example: Bool = true) -> (Text, Text?) {
  svg = picture.draw(Chart(read_source(file)), shows_example)
  (chart, table) = svg.trim_suffix("</svg>\n").cut_text("<g class='questions'>")
  (copy chart, table.map(rest => copy rest))
}

fn with_questions() -> Text {
  sparrow(["question 1000 15 2000 10 runway 700", "question 9000 5 1500 10"])
}

test "the words above the table say how to trace, and what to write if the curves run out" {
  table = page_of(with_questions()).1 else panic("the file has questions")
  expect table.contains("reference line, at the question&#39;s Pressure altitude.")
  expect table.contains("If the curves run out, write &quot;off the chart&quot;.")
}

test "the words above the table name the step, and it changes nothing else there" {
  (line, step) = each(("10", "10 ft"), ("0.50", "0.5 ft"), ("1000", "1,000 ft"))
  plain = page_of(with_questions()).1 else panic("the file has questions")
  expect plain.contains("Write the distance that you read there. If")
  expect page_of("round {line}\n{with_questions()}", each(true, false)).1
    == plain.replace("you read there.", "you read there, to the nearest {step}.")
}

test "a step alone doesn't change a blank page" {
  expect page_of(sparrow(["round 10"]), shows_example: false)
    == page_of(sparrow([]), shows_example: false)
}

test "questions make the page longer, and change nothing else above them" {
  shows_example = each(true, false)
  (plain, no_table) = page_of(sparrow([]), shows_example)
  (chart, table) = page_of(with_questions(), shows_example)
  expect no_table is none and table is not none
  expect chart == plain.replace("height='846'", "height='1121'").replace("1212 846'", "1212 1121'")
  expect page_of(sparrow(["slip 99"]), shows_example) == (plain, none)
}

test "the table is the same whatever the answers are, so it gives nothing away" {
  file = with_questions()
  (before, after) = each(
    ("tolerance 10", "tolerance 10\nslip 500"),
    ("4000 870 1000 -", "4000 870 1000 1200\n9000 880 1000 1300"),
    ("1000 1000 900 800", "1000 1000 300 250"),
    ("example 1500 25 1900 10", "example 1000 15 2000 10"),
  )

  expect file.contains(before)
  expect page_of(file.replace(before, after), each(true, false)).1 == page_of(file).1
}

test "the builder's words can't become markup in the table" {
  file =
    "question 0 0 2000 runway 9\n{small}".replace(each("Altitude", "Weight", "(ft)"), "(<b> & co)")
  expect page_of(file).1 is some(table)
    and table.contains("&lt;b&gt; &amp; co")
    and not table.contains("<b>")
}
