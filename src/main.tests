// These tests run the real main on a simulated machine.
import server/scenarios { CommandResult, read_file, run_command }
import ./samples {
  kinked, lark, one_panel, out_of_reach, small, small_with, sparrow, trainer, trainer_in_wind,
}

fn with_chart(text: Str, scene: fn()) {
  scenarios.run(main, autostart: false, files: [("in", text)], scene)
}

fn refusal(message: Str) -> CommandResult {
  CommandResult { exit_code: 2, stderr: "follow-the-line: {message}\n" }
}

test "the summary gives each panel's accuracy, and the example" with scenarios {
  with_chart(small, () => {
    run = run_command("in")
    expect run.exit_code == 0
    expect run.stderr.lines() == [
      "Temperature: 5 guide curves, within 5 ft of the table",
      "Weight: 6 guide curves, within 5 ft of the table",
      "Example: 800 ft -> 720 ft (the tables give 720 ft)",
    ]
  })
}

const readme: Str = embed "../README.md"
const readme_chart: Str = embed "../examples/sparrow.chart"

test "the example in README.md runs as it's shown" with scenarios {
  with_chart(readme_chart, () => {
    (drawing, key) = (run_command("in --out chart.svg"), run_command("in --key"))
    expect drawing.exit_code == 0 and key.exit_code == 0 and key.stderr == drawing.stderr
    expect readme.contains("```text\n{readme_chart}```")
    expect readme.contains("```text\n{drawing.stderr}```")
    expect readme.contains("```text\n{key.stdout}```")
  })
}

test "a flagged panel's misses are listed, and the exit code is 1" with scenarios {
  with_chart(kinked(), () => {
    run = run_command("in")
    expect run.exit_code == 1
    expect run.stderr.lines()[1..3] == [
      "Weight: FLAGGED: 1 point not within 5 ft",
      "  missed: at 505 ft and 1,800 lb, the table has 503 ft and the curves give 436.333 ft",
    ]
  })
}

test "an example that leaves the data is refused" with scenarios {
  with_chart(small_with("25 1900", "25 1700"), () => {
    place = "from 800 ft to 1,700 lb in the panel for Weight"
    expect run_command(each("in", "in --blank", "in --out chart.svg"))
      == refusal("the example can't be traced {place}: the table has no data there")
    expect read_file("chart.svg") is none
  })
}

test "input that can't be used is refused" with scenarios {
  with_chart(small_with("tolerance 5", "tolerance -5"), () => {
    expect run_command("in") == refusal("line 4: the tolerance can't be negative")
    expect run_command("x") == refusal("\"x\": no such file or folder")
  })
}

test "a blank between two rows with data is refused" with scenarios {
  rows: List<Str> = [
    "0 600 700 800",
    "2000 800 900 1000",
    "2500 850 950 -",
    "3000 900 1000 1100",
    "8000 1400 1500 1600",
  ]
  with_chart(trainer("1000 20", rows), () => {
    expect run_command(each("in", "in --out out.svg"))
      == refusal("line 12: only a column's ends can be blank, but the data at 40 C starts again")
    expect read_file("out.svg") is none
  })
}

test "blanks in the middle of a correction are refused, even with --blank" with scenarios {
  rows: List<Str> = ["500 600 500 400", "1000 - 1000 800", "1200 - 1200 960", "1600 1920 1600 1280"]
  with_chart(trainer_in_wind("1000 20 10", rows), () => {
    expect run_command("in --out out.svg --blank")
      == refusal("line 17: only a column's ends can be blank, but the data at -10 kt starts again")
    expect read_file("out.svg") is none
  })
}

test "a column may be blank at both of its ends" with scenarios {
  rows: List<Str> = ["0 600 700 -", "2000 800 900 1000", "4000 1000 1100 1200", "8000 1400 1500 -"]
  with_chart(trainer("3000 30", rows), () => {
    run = run_command("in")
    expect run.exit_code == 0 and run.stderr.contains("Example: 1,050 ft")
  })
}

test "the picture is printed, or saved with --out" with scenarios {
  with_chart(small, () => {
    printed = run_command("in").stdout
    expect printed.starts_with("<svg ") and printed.ends_with("</svg>\n")
    expect run_command("in --out chart.svg").stdout == ""
    expect read_file("chart.svg") == printed
  })
}

test "the picture never replaces the tables" with scenarios {
  with_chart(small, () => {
    expect run_command("in --out ./in") == CommandResult {
      exit_code: 3,
      stderr: "follow-the-line: the picture would replace the tables\n",
    }

    expect read_file("in") == small
  })
}

test "--blank keeps the answer off the picture, and in the summary" with scenarios {
  with_chart(small, () => {
    run = run_command("in --blank")
    expect not run.stdout.contains("class='example'") and not run.stdout.contains("720 ft")
    expect run.stdout.contains("class='guide'") and run.stderr.contains("720 ft")
  })
}

test "a question that lacks a number is refused" with scenarios {
  with_chart(sparrow(["question 1000 15 2000 10", "question 1000 15 2000 runway 900"]), () => {
    expect run_command("in --out out.svg")
      == refusal("line 7: `question` takes 4 numbers: the curve, then one for each panel")
    expect read_file("out.svg") is none
  })
}

fn two_questions() -> Text {
  sparrow(["question 500 5 1500 10", "question 1000 15 2000 10 runway 700"])
}

test "--blank leaves the questions on the page, and the example in the summary" with scenarios {
  with_chart(two_questions(), () => {
    run = run_command("in --blank --out out.svg")
    expect run.exit_code == 0 and run.stdout == ""
    expect run.stderr.contains("Example: 856 ft -> 767 ft -> 691 ft")
    expect read_file("out.svg") is some(svg) and svg.contains(">Practice questions<")
  })
}

test "--solve ends the summary with its question" with scenarios {
  with_chart(two_questions(), () => {
    run = run_command("in --solve 2 --out out.svg")
    expect run.exit_code == 0 and run.stdout == "" and read_file("out.svg") is not none
    expect run.stderr.lines()[..3] == run_command("in").stderr.lines()[..3]
    expect run.stderr.lines()[3..]
      == ["Question 2: 750 ft -> 750 ft -> 675 ft (the tables give 675 ft)"]
  })
}

test "--solve draws its question as it would an example" with scenarios {
  as_example = two_questions().replace("example 1500 25 1900 10", "example 1000 15 2000 10")
  scenarios.run(
    main,
    autostart: false,
    files: [("in", two_questions()), ("other", as_example)],
    () => {
      solved = run_command("in --solve 2").stdout
      expect solved == run_command("other").stdout and solved.contains(">Ground roll: 675 ft<")
    },
  )
}

test "--solve refuses a question that runs off the chart" with scenarios {
  with_chart(two_questions(), () => {
    place = "from 658.333 ft to 1,500 lb in the panel for Weight"
    expect run_command(each("in --solve 1", "in --solve 1 --out out.svg"))
      == refusal("question 1 can't be traced {place}: the table has no data there")
    expect read_file("out.svg") is none
  })
}

test "a question that only the tables reach is in the key, but can't be solved" with scenarios {
  with_chart("question 1990 25 2000 runway 5000\n{out_of_reach()}", () => {
    run = run_command("in --key")
    expect run.exit_code == 1 and run.stderr.contains("the curves don't reach it")
    expect run.stdout
      == "1. off the chart at Temperature; accept off the chart; the tables give 999 ft; runway 5,000 ft: can't tell\n"

    place = "from 1,990 ft to 25 C in the panel for Temperature"
    reason = "there's no room for a guide curve that reaches it"
    expect run_command("in --solve 1") == refusal("question 1 can't be traced {place}: {reason}")
  })
}

test "--solve refuses a question that isn't there" with scenarios {
  number = each(0, 3, -1, Int.min_value())
  with_chart(two_questions(), () => {
    expect run_command("in --solve {number} --out out.svg")
      == refusal("there's no question {number}")
    expect read_file("out.svg") is none
  })
}

test "the key is printed or saved, with the picture's summary and exit code" with scenarios {
  (file, exit_code) = each((copy small, u8(0)), (kinked(), u8(1)))
  with_chart("question 0 15 1700\nquestion 2000 0 2000\n{file}", () => {
    stdout = """
      1. 600 ft -> off the chart at Weight; accept off the chart; the tables give no answer
      2. 800 ft -> 800 ft; accept 790 ft to 810 ft; the tables give 800 ft

      """
    stderr = run_command("in").stderr
    expect run_command("in --key") == CommandResult { exit_code, stdout, stderr }
    expect run_command("in --key --out key.txt") == CommandResult { exit_code, stderr }
    expect read_file("key.txt") == stdout
  })
}

test "--key is refused without questions" with scenarios {
  with_chart(small, () => {
    expect run_command(each("in --key", "in --key --out key.txt"))
      == refusal("there's no `question` to give a key for")
    expect read_file("key.txt") is none
  })
}

test "the key never replaces the tables" with scenarios {
  with_chart(two_questions(), () => {
    expect run_command("in --key --out {each("in", "./in")}") == CommandResult {
      exit_code: 3,
      stderr: "follow-the-line: the key would replace the tables\n",
    }

    expect read_file("in") == two_questions()
  })
}

test "options that clash are refused" with scenarios {
  with_chart(two_questions(), () => {
    options =
      each("--solve 2 --blank", "--key --blank", "--key --solve 2", "--key --solve 2 --blank")
    run = run_command("in {options} --out out.svg")
    expect run.exit_code == 2 and run.stdout == "" and read_file("out.svg") is none
    expect run.stderr.contains("only one of --blank, --key and --solve can be given")
  })
}

test "the example has to be traceable, even where it isn't shown" with scenarios {
  with_chart(two_questions().replace("example 1500", "example 4001"), () => {
    place = "from 4,001 ft to 25 C in the panel for Temperature"
    expect run_command(each("in --solve 2", "in --key"))
      == refusal("the example can't be traced {place}: the table has no data there")
  })
}

test "a step rounds the summary's last line, with or without --solve" with scenarios {
  (step, options, last_line) = each(
    (10, "", "Example: 860 ft -> 770 ft -> 690 ft (the tables give 690 ft)"),
    (50, " --solve 1", "Question 1: 750 ft -> 750 ft -> 700 ft (the tables give 700 ft)"),
  )

  with_chart(sparrow(["round {step}", "question 1000 15 2000 10"]), () => {
    run = run_command("in --out out.svg{options}")
    expect run.exit_code == 0 and run.stdout == "" and run.stderr.lines().last() == last_line
  })
}

test "a step doesn't round the summary's lines about each panel" with scenarios {
  with_chart("round 100\n{lark}", () => {
    run = run_command("in --out out.svg")
    expect run.exit_code == 0 and run.stdout == "" and run.stderr.contains("within 10 ft")
    expect run.stderr.contains("the table has 1,265 ft and the curves give 1,273.889 ft")
  })
}

test "a step doesn't round the message that refuses a question" with scenarios {
  (file, place) = each(
    (two_questions(), "from 658.333 ft to 1,500 lb in the panel for Weight"),
    ("question 500 4 1700\n{small}", "from 590 ft to 1,700 lb in the panel for Weight"),
  )

  with_chart("round 100\n{file}", () => {
    expect run_command("in --solve 1")
      == refusal("question 1 can't be traced {place}: the table has no data there")
  })
}

test "a step of zero, or a second step, is refused" with scenarios {
  (lines, message) = each(
    ("round 0", "line 6: the step to round to has to be more than zero"),
    ("round 10\nround 10", "line 7: `round` is given twice"),
  )

  with_chart(sparrow([lines]), () => {
    expect run_command("in --out out.svg") == refusal(message)
    expect read_file("out.svg") is none
  })
}

// Words that take a table to its limits, or break it.
const odd_words: List<Text> = [
  "", "-", "0", "0.001", "1000", "1000000000", "-1000000000", "()", "panel",
]

fn draw_or_refuse(text: Str) -> Text? {
  chart = Chart(read_source(text)) catch _ { return none }
  picture.draw(chart) + wording.summary(chart) + answer_key.write(chart)
}

test "a file with any one word changed is drawn or refused, and never crashes" {
  file = "{each("", "round 10\n")}slip 20\nquestion 500 25 1900 runway 900\n{small}"
  var lines: List<List<Text>> = file.lines().map(line => line.words().map(word => copy word))
  row = each(0..lines.size)
  column = each(0..lines[row].size)
  lines[row][column] = odd_words[each(0..odd_words.size)]
  if draw_or_refuse(lines.map(words => words.join(" ")).join("\n")) is some(output) {
    expect not output.contains("NaN") and not output.contains("Infinity")
  }
}

test "a table whose distances are all the same is drawn" {
  distance = each("0", "0.001", "500", "1000000000")
  file = one_panel("0 0.001", "0 {distance} {distance}", example: "0 0.001")
  expect draw_or_refuse(file) is some(output) and not output.contains("NaN")
}
