import ./samples { bare_heading, bare_panel, small, small_with }
import ./tables { Quantity }

test "reads every part of a file" {
  source =
    read_source(small_with("title Small", "title Small  #2\n\n  # A comment\nnote Dry\nnote Level"))
  expect source.title == "Small #2" and source.notes == ["Dry", "Level"] and source.tolerance == 5
  expect source.distance == Quantity { name: "Roll", unit: "ft" }
  expect source.altitude == Quantity { name: "Altitude", unit: "ft" }
  expect source.example == Conditions { altitude: 500, settings: [25, 1900] }
  expect source.tables[0].reference == 1
  expect source.tables[0].rows[2] == Curve { key: 2000, cells: [800, 1000, none] }
  expect source.tables[1].columns == [2000, 1800]
}

test "a table pasted from a spreadsheet reads the same" {
  expect read_source("\u{feff}" + small.replace(" ", "\t").replace("\n", "\r\n"))
    == read_source(small)
}

test "a quantity needn't have a unit" {
  expect read_source(small_with("Roll (ft)", "Roll")).distance.show(1200) == "1,200"
}

test "a unit may have parentheses in it" {
  file = small_with("Roll (ft)", "Roll (feet (ft))")
    .replace("Weight (lb)", "Wind (kt (tailwind negative))")
  source = read_source(file)
  expect source.distance.show(650) == "650 feet (ft)"
  expect source.tables[1].axis == Quantity { name: "Wind", unit: "kt (tailwind negative)" }
}

fn mistake_with(before: Str, after: Str) -> Text {
  _ = read_source(small_with(before, after)) catch e { return "{e.line_number}: {e.message}" }
  "accepted"
}

test "a mistake in the heading is reported with its line" {
  expect read_source("") fails Mistake { message: "there's no `panel`", .. }
  expect mistake_with("title Small", "") == "1: `title` is missing"
  expect mistake_with("title Small", "title") == "1: `title` needs some words after it"
  expect mistake_with("Small", "S\u{1}") == "1: there's a character here that can't be printed"
  expect mistake_with("scale", "scales").starts_with("2: `scales` isn't one of title, note")
  expect mistake_with("scale", "title") == "2: `title` is given twice"
  expect mistake_with("tolerance 5", "tolerance -1") == "4: the tolerance can't be negative"
  expect mistake_with("tolerance 5", "tolerance 5 ft") == "4: `tolerance` takes one number"
  expect mistake_with(" 1900", "").starts_with("5: `example` takes 3 numbers")
}

test "questions are read in order, each with any runway" {
  lines =
    "question 1 2 3 runway 1500.5\nexample 500 25 1900\nquestion -4 5 6\nquestion 7 8 9 runway 0"
  expect read_source(small_with("example 500 25 1900", lines)).questions == [
    Question { conditions: Conditions { altitude: 1, settings: [2, 3] }, runway: 1500.5 },
    Question { conditions: Conditions { altitude: -4, settings: [5, 6] }, runway: none },
    Question { conditions: Conditions { altitude: 7, settings: [8, 9] }, runway: 0 },
  ]
  expect read_source(small).questions.is_empty()
}

test "the slip is the tolerance, unless it's given" {
  expect read_source(small).slip == 5
  expect read_source("slip 15\n{small}").slip == 15 and read_source("slip 0\n{small}").slip == 0
}

// These lines go below the example, from line 6 on.
fn mistake_in(lines: Str) -> Text { mistake_with("25 1900", "25 1900\n{lines}") }

test "a malformed question is reported with its line" {
  numbers = each("", "1 2", "1 2 3 4", "1 2 runway 900", "runway 900 1 2 3")
  expect mistake_in("question 1 2 3\nquestion {numbers}")
    == "7: `question` takes 3 numbers: the curve, then one for each panel"
}

test "a mistake in a runway or a slip is reported with its line" {
  expect mistake_in("question 1 2 3 runway") == "6: `runway` takes one number"
  expect mistake_in("question 1 2 3 runway 9 runway 9") == "6: `runway` takes one number"
  expect mistake_in("question 1 2 3 runway long").starts_with("6: `long` isn't a number")
  expect mistake_in("question 1 2 3 runways 9").starts_with("6: `runways` isn't a number")
  expect mistake_in("question 1 2 3 runway -0.001") == "6: the runway can't be negative"
  expect mistake_in("slip -0.001") == "6: the slip can't be negative"
  expect mistake_in("slip") == "6: `slip` takes one number"
  expect mistake_in("slip 1\nslip 1") == "7: `slip` is given twice"
}

test "there's a step to round to only if it's given" {
  expect read_source(small).rounding is none
  expect read_source("round 10\n{small}").rounding == 10
  expect read_source("round 0.001\n{small}").rounding == 0.001
}

test "a mistake in a `round` is reported with its line" {
  expect mistake_in("round {each("0", "-0", "-0.001", "-10")}")
    == "6: the step to round to has to be more than zero"
  expect mistake_in(each("round", "round 10 ft", "round 10 20")) == "6: `round` takes one number"
  expect mistake_in("round ten").starts_with("6: `ten` isn't a number")
  expect mistake_in("round 0.0005").starts_with("6: `0.0005` isn't a number")
  expect mistake_in("round 10\nround 10") == "7: `round` is given twice"
  expect mistake_with("ence 15", "ence 15\nround 10").starts_with("8: `round` isn't one of")
}

test "questions go above the first panel, and don't stand in for the example" {
  expect mistake_with("ence 15", "ence 15\nquestion 1 2 3")
    .starts_with("8: `question` isn't one of")
  expect mistake_with("example", "question") == "1: `example` is missing"
}

test "a number that can't be held exactly is refused" {
  word = each("1,900", "0.0001", "1000000001", "-1000000001", "NaN")
  expect mistake_with("1900", word).starts_with("5: `{word}` isn't a number")
}

test "a mistake in a table is reported with its line" {
  expect mistake_with("reference 15", "") == "6: `reference` is missing"
  expect mistake_with("reference 15", "note Dry").starts_with("7: `note` isn't one of panel")
  expect mistake_with("ence 15", "ence 16") == "7: the reference has to be one of the columns"
  expect mistake_with("0 15 35", "15") == "8: a panel needs at least two columns"
  expect mistake_with("0 15 35", "0 15 15") == "8: the columns must all rise, or all fall"
  expect mistake_with("500 600 800", "500 600") == "9: expected 3 cells, but found 2"
  expect mistake_with("500 600 800", "-1 600 800") == "9: a distance can't be negative"
  expect mistake_with("500 600 800", "500 - 800") == "9: the reference column can't be blank"
  expect mistake_with("2000 800", "1000 800") == "11: the rows must rise by their first number"
  expect mistake_with("2000 800", "2000 599")
    == "11: this curve would fall below the one before at 0 C"
  expect mistake_with("500 500 400\n1000 1000 800", "") == "12: this panel has no rows"
  expect mistake_with("500 500 400", "500 501 400")
    == "15: nothing is corrected at the reference, so that cell must be 500"
  expect mistake_with("1800\n500 500 400", "1800 1600\n500 500 - 300")
    == "15: only the ends of a row can be blank"
}

test "a row is accepted just when its data is one run of columns that has the reference" {
  reference = each(0..5)
  cells = List.filled_by(5, _ => each("9", "-"))
  text = bare_heading() + bare_panel("0 1 2 3 4", "0 {cells.join(" ")}", reference)
  if cells[reference] == "9" and not cells.join("").trim_chars("-").contains("-") {
    expect read_source(text).tables[0].rows.size == 1
  } else {
    expect read_source(text) fails Mistake { line_number: 9, .. }
  }
}

// Returns the first row in which this column has data again after a blank.
fn restart(cells: [Str]) -> Int? {
  column = cells.join("")
  ended = try column.find_bytes("9-")
  ended + 1 + try column[ended + 1..].find('9')
}

test "a table is accepted just when each column's data is one run of rows" {
  cold = List.filled_by(5, _ => each("9", "-"))
  hot = List.filled_by(5, _ => each("9", "-"))
  rows = List.filled_by(5, row => "{row} {cold[row]} 9 {hot[row]}")
  text = bare_heading() + bare_panel("-5 15 35", rows.join("\n"), reference: 15, name: "P (C)")
  if [restart(cold), restart(hot)].filter_map(row => row).min() is some(first) {
    setting = if restart(cold) == first { "-5 C" } else { "35 C" }
    message = "only a column's ends can be blank, but the data at {setting} starts again"
    expect read_source(text) fails Mistake { line_number: 9 + first, message }
  } else {
    expect read_source(text).tables[0].rows.size == 5
  }
}

test "a blank that guides could pass on both sides of is refused" {
  text = small_with("1000 600 800 1000", "500 550 700 900\n700 570 740 -\n1000 600 800 1000")
  expect read_source(text.replace("500 25", "700 25")) fails Mistake { line_number: 12, .. }
}

test "curves can't cross on either side of a blank" {
  expect mistake_with("1000 -", "1000 -\n3000 900 1100 999")
    == "12: only a column's ends can be blank, but the data at 35 C starts again"
}
