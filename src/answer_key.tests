import ./chart_file { read_source }
import ./samples { lark, out_of_reach, small, small_with, sparrow, wren }

fn key_of(file: Str) -> List<Text> {
  write(Chart(read_source(file))).lines().map(line => copy line)
}

test "each question has a line, which names the panel where it runs off" {
  file = sparrow([
    "question 1500 25 1900 10",
    "question 1000 15 2000 0",
    "question 3000 25 1900 10",
    "question 500 5 1500 10",
  ])
  expect key_of(file) == [
    "1. 856 ft -> 767 ft -> 691 ft; accept 663 ft to 718 ft; the tables give 691 ft",
    "2. 750 ft -> 750 ft -> 750 ft; accept 720 ft to 780 ft; the tables give 750 ft",
    "3. off the chart at Temperature; accept off the chart; the tables give no answer",
    "4. 658 ft -> off the chart at Weight; accept off the chart; the tables give no answer",
  ]
}

test "a runway is judged by the range as it's written" {
  file = sparrow([
    "slip 5",
    "question 1000 15 2000 10 runway 689",
    "question 1000 15 2000 10 runway 688",
    "question 1000 15 2000 10 runway 661",
    "question 1000 15 2000 10 runway 660",
    "question 5000 15 2000 10 runway 9000",
  ])
  expect key_of(file) == [
    "1. 750 ft -> 750 ft -> 675 ft; accept 661 ft to 689 ft; the tables give 675 ft; runway 689 ft: long enough",
    "2. 750 ft -> 750 ft -> 675 ft; accept 661 ft to 689 ft; the tables give 675 ft; runway 688 ft: can't tell",
    "3. 750 ft -> 750 ft -> 675 ft; accept 661 ft to 689 ft; the tables give 675 ft; runway 661 ft: can't tell",
    "4. 750 ft -> 750 ft -> 675 ft; accept 661 ft to 689 ft; the tables give 675 ft; runway 660 ft: too short",
    "5. off the chart at Temperature; accept off the chart; the tables give no answer; runway 9,000 ft: can't tell",
  ]
}

test "near the end of the curves, some students finish and others run off" {
  file = """
    title Edge
    scale Ground roll (ft)
    curves Pressure altitude (ft)
    tolerance 10
    slip 20
    example 0 0 0
    question 1800 0 -10
    question 1900 0 -10 runway 5000
    question 2100 0 -10
    question 2200 0 -10
    question 2210 0 -10
    question 2210 0 10
    question 0 0 10 runway 100
    panel Temperature (C)
    reference 0
    columns 0 40
    0 800 1000
    4000 1200 1500
    panel Headwind (kt)
    reference 0
    columns -10 0 10
    800 1200 800 720
    1000 1500 1000 900
    1500 - 1500 1350
    """
  expect key_of(file) == [
    "1. 980 ft -> 1,470 ft; accept 1,420 ft to 1,520 ft; the tables give 1,470 ft",
    "2. 990 ft -> 1,485 ft; accept 1,435 ft to 1,520 ft or off the chart; the tables give 1,485 ft; runway 5,000 ft: can't tell",
    "3. 1,010 ft -> off the chart at Headwind; accept 1,465 ft to 1,520 ft or off the chart; the tables give no answer",
    "4. 1,020 ft -> off the chart at Headwind; accept 1,480 ft to 1,520 ft or off the chart; the tables give no answer",
    "5. 1,021 ft -> off the chart at Headwind; accept off the chart; the tables give no answer",
    "6. 1,021 ft -> 919 ft; accept 880 ft to 957 ft; the tables give 919 ft",
    "7. 800 ft -> 720 ft; accept 700 ft to 758 ft or off the chart; the tables give 720 ft; runway 100 ft: too short",
  ]
}

test "the key goes by the drawn curves, through four panels" {
  questions: List<Str> = [
    "question 6000 0 2300 0 0",
    "question 5500 35 2250 -4 50 runway 3400",
    "question 800 10 1950 15 50 runway 1000",
  ]
  expect key_of("{questions.join("\n")}\n{lark}") == [
    "1. 1,274 ft -> 1,274 ft -> 1,274 ft -> 1,274 ft; accept 1,233 ft to 1,314 ft; the tables give 1,265 ft",
    "2. 1,570 ft -> 1,492 ft -> 1,790 ft -> 3,305 ft; accept 3,233 ft to 3,376 ft; the tables give 3,298 ft; runway 3,400 ft: long enough",
    "3. 837 ft -> 574 ft -> 479 ft -> 889 ft; accept 835 ft to 943 ft; the tables give 887 ft; runway 1,000 ft: long enough",
  ]
}

test "a range is rounded outward to a reading's decimals, even with no slip" {
  file = """
    title Model glider
    scale Run (m)
    curves Height (m)
    tolerance 0.5
    slip 0
    example 0 10
    question 333 25
    question 500 10 runway 25
    question 996 30
    panel Temperature (C)
    reference 10
    columns 10 30
    0 20 24
    990 29.9 33.9
    1000 30 46
    """
  expect key_of(file) == [
    "1. 26.3 m; accept 26.3 m to 26.4 m; the tables give 26.3 m",
    "2. 25 m; accept 25 m to 25 m; the tables give 25 m; runway 25 m: long enough",
    "3. 45.2 m; accept 45.1 m to 45.2 m; the tables give 41.2 m",
  ]
}

test "a runway isn't rounded, and isn't long enough until it covers the written range" {
  // The greatest distance is 729.5.
  (runway, verdict) = each(
    ("729.999", "can't tell"),
    ("730", "long enough"),
    ("709.999", "too short"),
    ("710.2", "can't tell"),
  )
  expect key_of("question 500 25 1900 runway {runway}\n{small}") == [
    "1. 800 ft -> 720 ft; accept 710 ft to 730 ft; the tables give 720 ft; runway {runway} ft: {verdict}",
  ]
}

test "the tables can have an answer where a flagged panel's curves have none" {
  expect key_of("question 1990 25 2000\n{out_of_reach()}")
    == ["1. off the chart at Temperature; accept off the chart; the tables give 999 ft"]
}

test "with a step, each reading is rounded once, and a runway isn't" {
  // The second question's answer is 674.622.
  file = sparrow([
    "slip 5",
    "round 10",
    "question 1000 15 2000 10 runway 703",
    "question 994 15 2000 10 runway 641",
    "question 1000 15 2000 10 runway 675",
    "question 500 5 1500 10",
  ])
  expect key_of(file) == [
    "1. 750 ft -> 750 ft -> 680 ft; accept 660 ft to 690 ft; the tables give 680 ft; runway 703 ft: long enough",
    "2. 750 ft -> 750 ft -> 670 ft; accept 660 ft to 690 ft; the tables give 670 ft; runway 641 ft: too short",
    "3. 750 ft -> 750 ft -> 680 ft; accept 660 ft to 690 ft; the tables give 680 ft; runway 675 ft: can't tell",
    "4. 660 ft -> off the chart at Weight; accept off the chart; the tables give no answer",
  ]
}

test "a rounded reading isn't what's carried to the next panel" {
  lines: List<Str> = [
    "round 25",
    "slip 11",
    "question 6000 0 2300 0 0",
    "question 5600 35 2250 -4 50 runway 3600",
  ]
  expect key_of("{lines.join("\n")}\n{lark}") == [
    "1. 1,275 ft -> 1,275 ft -> 1,275 ft -> 1,275 ft; accept 1,225 ft to 1,325 ft; the tables give 1,275 ft",
    "2. 1,575 ft -> 1,500 ft -> 1,800 ft -> 3,350 ft; accept 3,250 ft to 3,425 ft; the tables give 3,325 ft; runway 3,600 ft: long enough",
  ]
}

test "a step may be finer than a reading would be without it" {
  file = sparrow(["slip 5", "round 0.5", "question 1050 15 2000 0", "question 1000 15 2000 10"])
  expect key_of(file) == [
    "1. 753.5 ft -> 753.5 ft -> 753.5 ft; accept 738.5 ft to 768.5 ft; the tables give 753.5 ft",
    "2. 750 ft -> 750 ft -> 675 ft; accept 661 ft to 689 ft; the tables give 675 ft",
  ]
}

test "a range is rounded outward to the step, and a runway is judged by that" {
  // Careful students read from 661 to 689, so they write 650, 675 or 700 to the nearest 25. To the
  // nearest 40 they all write 680, but some have read more than that, and some less.
  (step, runway, ending) = each(
    (25, 699, "650 ft to 700 ft; the tables give 675 ft; runway 699 ft: can't tell"),
    (25, 700, "650 ft to 700 ft; the tables give 675 ft; runway 700 ft: long enough"),
    (25, 650, "650 ft to 700 ft; the tables give 675 ft; runway 650 ft: can't tell"),
    (25, 649, "650 ft to 700 ft; the tables give 675 ft; runway 649 ft: too short"),
    (40, 685, "640 ft to 720 ft; the tables give 680 ft; runway 685 ft: can't tell"),
    (40, 670, "640 ft to 720 ft; the tables give 680 ft; runway 670 ft: can't tell"),
    (2000, 100, "0 ft to 2,000 ft; the tables give 0 ft; runway 100 ft: can't tell"),
  )

  file = sparrow(["slip 5", "round {step}", "question 1000 15 2000 10 runway {runway}"])
  expect key_of(file)[0].cut_text("; accept ").1 == ending
}

fn in_kilometers(lines: [Str]) -> Text {
  """
    title T
    scale Roll (km)
    curves Altitude (ft)
    tolerance 0.01
    example 460 15
    {lines.join("\n")}
    panel Temperature (C)
    reference 15
    columns 15 35
    0 0.67 0.8
    1000 0.68 0.9
    """
}

test "a reading just below halfway goes down" {
  // It's 0.6746.
  expect key_of(in_kilometers(["round 0.01", "question 460 15"]))
    == ["1. 0.67 km; accept 0.66 km to 0.69 km; the tables give 0.67 km"]
}

test "a reading at half a thousandth goes up, and the range holds it even with no slip" {
  // It's 0.6745, and the scale alone makes the step 0.001.
  expect key_of(in_kilometers([each("round 0.001", ""), "slip 0", "question 450 15"]))
    == ["1. 0.675 km; accept 0.674 km to 0.675 km; the tables give 0.675 km"]
}

test "a third of a foot is carried exactly" {
  // 708 and a third, times 1.8, is 1,275.
  file = """
    title T
    scale Roll (ft)
    curves Altitude (ft)
    tolerance 10
    round 10
    example 1000 15 50
    question 1000 15 50
    panel Temperature (C)
    reference 15
    columns 15 35
    0 650 750
    3000 825 950
    panel Obstacle (ft)
    reference 0
    columns 0 50
    600 600 1080
    1000 1000 1800
    """
  expect key_of(file)
    == ["1. 710 ft -> 1,280 ft; accept 1,240 ft to 1,310 ft; the tables give 1,280 ft"]
}

test "the Wren's 1,194.9998 ft is written as 1,190" {
  expect key_of("question 2900 0 2360 -8\n{wren}")[0].contains(" -> 1,190 ft; accept")
}

// No panel is flagged, but at 500 ft their errors add up to 26 ft.
fn with_obstacle(lines: [Str]) -> Text {
  """
    title T
    scale Roll (ft)
    curves Altitude (ft)
    tolerance 10
    slip 5
    {lines.join("\n")}
    panel Temperature (C)
    reference 15
    columns 15 35
    0 600 700
    500 660 760
    1000 700 800
    8000 1400 1500
    panel Obstacle (ft)
    reference 0
    columns 0 50
    600 600 1080
    650 650 1180
    700 700 1260
    1500 1500 2700
    """
}

test "a runway isn't long enough if the tables need more" {
  (runway, verdict) =
    each((1190, "can't tell"), (1195, "can't tell"), (1196, "long enough"), (1155, "too short"))

  expect key_of(with_obstacle(["example 500 15 50", "question 500 15 50 runway {runway}"])) == [
    "1. 650 ft -> 1,170 ft; accept 1,156 ft to 1,184 ft; the tables give 1,196 ft; runway {runway.with_commas()} ft: {verdict}",
  ]
}

test "the tables need an answer that fits the runway, both unrounded and as it's written" {
  file = with_obstacle([
    "example 500 15 50 0",
    "round 10",
    "question 500 15 50 0 runway 1198",
    "question 500 15 50 0 runway 1200",
    "question 480 15 50 0 runway 1192",
    "question 480 15 50 0 runway 1193",
    "question 500 15 50 10 runway 2000",
  ])
  wind = "panel Wind (kt)\nreference 0\ncolumns 0 10\n600 600 540\n1190 1190 1071\n2700 2700 -"
  expect key_of("{file}\n{wind}") == [
    "1. 650 ft -> 1,170 ft -> 1,170 ft; accept 1,150 ft to 1,190 ft; the tables give 1,200 ft; runway 1,198 ft: can't tell",
    "2. 650 ft -> 1,170 ft -> 1,170 ft; accept 1,150 ft to 1,190 ft; the tables give 1,200 ft; runway 1,200 ft: long enough",
    "3. 650 ft -> 1,170 ft -> 1,170 ft; accept 1,140 ft to 1,190 ft; the tables give 1,190 ft; runway 1,192 ft: can't tell",
    "4. 650 ft -> 1,170 ft -> 1,170 ft; accept 1,140 ft to 1,190 ft; the tables give 1,190 ft; runway 1,193 ft: long enough",
    "5. 650 ft -> 1,170 ft -> 1,050 ft; accept 1,030 ft to 1,080 ft; the tables give no answer; runway 2,000 ft: can't tell",
  ]
}

test "a runway isn't long enough if the tables need less than a thousandth more" {
  // They need 0.6744.
  expect key_of(in_kilometers(["slip 0", "question 440 15 runway 0.674"])) == [
    "1. 0.674 km; accept 0.674 km to 0.674 km; the tables give 0.674 km; runway 0.674 km: can't tell",
  ]
}

// From 520 ft, the first panel leads to 500.0004 ft. These corrections come after it.
fn just_past_500(lines: [Str], corrections: [Str]) -> Text {
  """
    title Edge
    scale Roll (ft)
    curves Altitude (ft)
    tolerance 10
    slip 0
    round 0.001
    {lines.join("\n")}
    panel Temperature (C)
    reference 0
    columns 0 40
    0 499.99 550
    1000 500.01 600
    {corrections.join("\n")}
    """
}

test "a runway is judged by the nearest row, if a trace stays on only by its thousandths" {
  file = just_past_500(
    ["example 0 0 0", "question 520 0 50 runway 1000", "question 530 0 50 runway 2000"],
    ["panel Obstacle (ft)\nreference 0\ncolumns 0 50\n400 400 800\n500 500 1000"],
  )
  expect key_of(file) == [
    "1. 500 ft -> 1,000 ft; accept 1,000 ft to 1,000 ft; the tables give 1,000 ft; runway 1,000 ft: long enough",
    "2. 500.001 ft -> off the chart at Obstacle; accept off the chart; the tables give no answer; runway 2,000 ft: can't tell",
  ]
}

test "what's less than a thousandth is carried through a reference, and counts for the runway" {
  file = just_past_500(
    ["example 0 0 0 0", "question 520 0 0 50 runway 1000"],
    [
      "panel Headwind (kt)\nreference 0\ncolumns 0 20\n400 400 320\n500 500 400",
      "panel Obstacle (ft)\nreference 0\ncolumns 0 50\n300 300 600\n600 600 1200",
    ],
  )
  expect key_of(file) == [
    "1. 500 ft -> 500 ft -> 1,000.001 ft; accept 1,000 ft to 1,000.001 ft; the tables give 1,000.001 ft; runway 1,000 ft: can't tell",
  ]
}

test "a spreadsheet's file has a key, with no unit if words follow the scale's parentheses" {
  questions = "question 0 0 2000 runway 9000\nquestion 500 25 1900 runway 730"
  file = "# From a spreadsheet\n{questions}\n{small_with("Roll (ft)", "Roll (ft) # note")}\n"
  expect key_of("\u{feff}" + file.replace(" ", "\t").replace("\n", "\r\n")) == [
    "1. 500 -> 500; accept 495 to 510 or off the chart; the tables give 500; runway 9,000: can't tell",
    "2. 800 -> 720; accept 710 to 730; the tables give 720; runway 730: long enough",
  ]
}

test "the key gives the whole of a unit that has parentheses in it" {
  file = """
    title T
    scale Roll (feet (ft))
    curves Altitude (ft)
    tolerance 10
    round 10
    example 0 15 50
    question 0 15 50 runway 1300
    question 0 15 60
    panel Temperature (C)
    reference 15
    columns 15 35
    0 650 750
    3000 825 950
    panel Obstacle (ft (above the runway))
    reference 0
    columns 0 50
    600 600 1080
    1000 1000 1800
    """
  expect key_of(file) == [
    "1. 650 feet (ft) -> 1,170 feet (ft); accept 1,140 feet (ft) to 1,200 feet (ft); the tables give 1,170 feet (ft); runway 1,300 feet (ft): long enough",
    "2. 650 feet (ft) -> off the chart at Obstacle; accept off the chart; the tables give no answer",
  ]
}
