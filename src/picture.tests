import ./chart_file { read_source }
import ./samples { kinked, one_panel, small, small_with, wren }

fn svg_of(file: Str) -> Text { draw(Chart(read_source(file))) }

// Returns the points of each line of this class, as they're written.
fn lines_of(svg: Str, class: Str) -> List<Text> {
  start = "<polyline class='{class}' points='"
  svg.lines().filter_map(line => copy (try line.strip_prefix(start)).trim_suffix("'/>"))
}

// In the small chart, the panels meet at x = 606, and the scale runs from 400 ft at y = 680 to
// 1,000 ft at y = 100.
test "a distance has the same height in both panels, and a curve stops with its data" {
  guides = lines_of(svg_of(small), "guide")
  expect guides.size == 11
  expect guides[2] == "96,486.67 314.57,293.33 606,100"
  expect guides[4] == "96,293.33 314.57,100"
  expect guides[10] == "606,100 1116,293.33"
}

test "each panel has a reference line" {
  expect lines_of(svg_of(small), "reference") == ["314.57,94 314.57,680", "606,94 606,680"]
}

test "a curve with data in only one column is a dot" {
  svg = svg_of(small_with("2000 800 1000 -", "2000 - 1000 -"))
  expect lines_of(svg, "guide")[4] == "314.57,100 314.57,100"
  expect svg.contains("<circle class='dot' cx='314.57' cy='100' r='3.4'/>")
  expect not svg_of(small).contains("class='dot'")
}

test "a curve that the reference line would cover has a dot in each column" {
  svg = svg_of(one_panel("0 1 1020", "0 0 0 1400\n0.001 700 714 -", curves: "Altitude"))
  expect lines_of(svg, "guide")[1] == "96,390 97,384.2"
  expect svg.contains("<circle class='dot' cx='96' cy='390' r='3.4'/>")
  expect svg.contains("<circle class='dot' cx='97' cy='384.2' r='3.4'/>")
  expect svg.count("class='dot'") == 2
}

// Returns the baseline of the level text that has this class and these words.
fn baseline_of(svg: Str, class: Str, words: Str) -> F64 {
  for line in svg.lines() {
    place = line.strip_prefix("<text class='{class}' transform='translate(") else continue
    if line.ends_with(">{words}</text>") {
      return place.cut(')').0.cut(' ').1?.to_float() else panic("a place has an x and a y")
    }
  }

  panic("the words are on the picture")
}

// Digits are 0.72 of their font's size high, and a label's white edge is 1.5 wide.
test "a label above the top of the scale stays off the reference line's name" {
  svg = svg_of(one_panel("0 1", "0 0 0\n0.001 1400 -", curves: "Altitude"))
  label_top = baseline_of(svg, "label", "0.001") - 0.72 * 10.5 - 1.5
  expect baseline_of(svg, "strong", "REFERENCE LINE") < label_top
}

test "a label below the bottom of the scale stays off the axis's numbers" {
  svg = svg_of(
    one_panel("0 1 40", "0 0 0 0\n0.001 30 5 5\n0.002 1400 1400 1400", curves: "Altitude")
  )
  expect baseline_of(svg, "label", "0") + 1.5 < baseline_of(svg, "number", "20") - 0.72 * 12.0
}

test "a blank chart says what the first panel's numbers are, however short its curves" {
  chart = Chart(read_source(one_panel("0 1 40", "0 500 510 -\n1000 800 820 -", curves: "Altitude")))
  expect draw(chart, shows_example: false).contains("Altitude")
}

test "the builder's words are all on the picture, each in its own place" {
  svg = svg_of(small_with("title Small", "title Small\nnote Dry runway\nnote No flaps"))
  expect svg.contains("<title>Small</title>") and baseline_of(svg, "strong", "Small") == 52.0
  expect baseline_of(svg, "quiet", "Dry runway") == 75.0
  expect baseline_of(svg, "quiet", "No flaps") == 94.0
  expect svg.contains(">Curves: Altitude (ft)<")
  (place, name) = each(
    ("translate(28 428) rotate(-90)", "Roll (ft)"),
    ("translate(351 760)", "Temperature (C)"),
    ("translate(861 760)", "Weight (lb)"),
  )

  expect svg.contains("'{place}' font-size='14' text-anchor='middle'>{name}<")
}

test "a long title in capitals stays on the page" {
  title = "WREN T-2 TAKEOFF GROUND ROLL, MAXIMUM POWER, FLAPS DOWN, DRY PAVED RUNWAY"
  line = svg_of(small_with("Small", title)).lines().first_where(line => line.contains("(96 52)"))
  size = line?.split('\'').get(5)?.to_float() else panic("the title has a font size")

  // In bold Helvetica it's 45 times as wide as its size, and the page is 1,212 wide.
  expect 96.0 + 45.0 * size < 1212.0
}

test "the builder's words can't become markup" {
  svg = svg_of(small_with(each("Small", "Roll", "Weight"), "<b> & co"))
  expect svg.contains("&lt;b&gt; &amp; co") and not svg.contains("<b>")
}

test "the example's line leaves one panel where it enters the next" {
  svg = svg_of(small)
  expect lines_of(svg, "example")
    == ["314.57,390 460.29,293.33 606,293.33", "606,293.33 861,370.67 1116,370.67"]
  expect lines_of(svg, "riser") == ["460.29,680 460.29,293.33", "861,680 861,370.67"]
  expect svg.contains(">Carry 800 ft across.<") and svg.contains(">Roll: 720 ft<")
  expect svg.contains(">1. Start at Altitude 500 ft.<") and svg.contains(">720 ft<")
}

test "a flag is on the picture, with or without the example" {
  svg = draw(Chart(read_source(kinked())), shows_example: each(true, false))
  expect svg.count("class='flagged'") == 1 and svg.contains("<rect class='flagged' x='606'")
  expect svg.contains("<circle class='miss' cx='1116' cy='580.43'")
  expect svg.contains(">FLAGGED: 1 point not within 5 ft<")
  expect svg.contains(">5 guide curves, within 5 ft of the table<")
}

test "a number on the scale gives way to the answer's tag" {
  chart = Chart(read_source(small))
  expect draw(chart).count(">700<") == 1 and draw(chart, shows_example: false).count(">700<") == 2
}

test "a blank chart is the same whatever the example, so it gives nothing away" {
  other = wren.replace("5400 28 2150 12", each("0 15 2400 0", "3200 -3 2100 10", "8000 0 1900 -5"))
  expect draw(Chart(read_source(other)), shows_example: false)
    == draw(Chart(read_source(wren)), shows_example: false)
}

test "a step rounds the captions and the tag, and changes nothing else on the picture" {
  // Neither the altitude, the settings nor the tolerance is a multiple of the step.
  (file, answer, rounded) = each((copy small, 720, 700), (kinked(), 740, 770))
  plain = svg_of(file)
  expect plain.contains(">Carry 800 ft across.<") and plain.count("{answer} ft<") == 2
  expect svg_of("round 70\n{file}")
    == plain.replace("Carry 800 ft", "Carry 770 ft").replace("{answer} ft<", "{rounded} ft<")
}

// Returns the x at which each line of this class ends.
fn right_ends(svg: Str, class: Str) -> List<F64> {
  lines_of(svg, class).map(line => {
    line.words().last()?.cut(',').0.to_float() else panic("a line ends at an x and a y")
  })
}

test "close curves that end early are seen to reach their last column" {
  file = """
    title T
    scale Roll (ft)
    curves Altitude (ft)
    tolerance 10
    example 0 0 0
    question 2000 20 0
    panel Temperature (C)
    reference 0
    columns 0 20 40
    0 500 540 580
    2000 540 580 -
    4000 580 620 -
    panel Wind (kt)
    reference 0
    columns 0 20
    400 400 320
    1200 1200 960
    """
  svg = draw(Chart(read_source(file)), shows_example: each(true, false))
  expect svg.contains(">5 guide curves, within 10 ft of the table<")
  expect right_ends(svg, "guide")[..5] == [606.0, 351.0, 351.0, 351.0, 351.0]

  // A break's round cap reaches 2.5 past its end, and then 5 more have to show.
  expect right_ends(svg, "break").filter(x => 351.0 - 7.5 < x < 351.0 + 7.5) == []
}

// Returns the lines of the notes, each with its type's size.
fn notes_in(svg: Str) -> List<(Text, Text)> {
  chart = svg.cut_text("<g class='questions'>").0
  chart.lines().filter_map(line => {
    parts =
      (try line.strip_prefix("<text class='quiet' transform='translate(96 ")).split('\'').list()
    (copy parts[5].trim_prefix(">").trim_suffix("</text>"), copy parts[2])
  })
}

const conditions: List<Text> = [
  "Flaps 10 degrees, full throttle before brake release, on a paved, level, dry runway.",
  "Before takeoff from fields above 3,000 ft, lean the mixture to give the most RPM in a full throttle static runup.",
  "For operation on a dry grass runway, increase the distances by 15% of the ground roll.",
  "Where a distance has been left out, the climb after lift-off is less than 150 fpm at takeoff speed.",
  "Use the short field technique that is given in section 4 of the handbook.",
]

test "a handbook's paragraph of conditions can be read" {
  (long, short) = (conditions.join(" "), "An invented airplane, for simulator practice only")
  lines = notes_in(svg_of("note {long}\nnote {short}\n{small}"))
  expect lines.map(line => line.1) == ["13", "13", "13", "13", "13"]
  expect lines[..4].map(line => line.0).join(" ") == long and lines[4].0 == short
}
