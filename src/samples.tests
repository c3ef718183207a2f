// Chart files that several modules' tests share.

pub const wren: Str = embed "../examples/wren.chart"

// Small enough to work by hand.
pub const small = """
  title Small
  scale Roll (ft)
  curves Altitude (ft)
  tolerance 5
  example 500 25 1900
  panel Temperature (C)
  reference 15
  columns 0 15 35
  0 500 600 800
  1000 600 800 1000
  2000 800 1000 -
  panel Weight (lb)
  reference 2000
  columns 2000 1800
  500 500 400
  1000 1000 800
  """

// Returns the small chart with one piece of it rewritten.
pub fn small_with(before: Str, after: Str) -> Text {
  require small.count(before) == 1

  small.replace(before, after)
}

// The weight table jumps between two rows that are too close to have a curve each.
pub fn kinked() -> Text { small_with("500 500 400", "500 500 400\n505 505 503") }

// The row for 1,990 ft goes farther than the top row, but is too near it to have a curve.
pub fn out_of_reach() -> Text {
  small_with("2000 800 1000 -", "1990 798 998 1000\n2000 800 1000 -")
}

// Returns the five lines that every file needs above its panels.
pub fn bare_heading(example: Str = "0 0", curves: Str = "C", tolerance: Int = 0) -> Text {
  "title T\nscale S\ncurves {curves}\ntolerance {tolerance}\nexample {example}\n"
}

pub fn bare_panel(columns: Str, rows: Str, reference: Int = 0, name: Str = "P") -> Text {
  "panel {name}\nreference {reference}\ncolumns {columns}\n{rows}\n"
}

// Returns a chart file with no tolerance, and one panel whose reference is 0.
pub fn one_panel(columns: Str, rows: Str, example: Str = "0 0", curves: Str = "C") -> Text {
  bare_heading(example, curves) + bare_panel(columns, rows)
}

// Returns a chart file whose first panel has these rows, from line 9 on.
pub fn trainer(example: Str, rows: [Str]) -> Text {
  names = "title Trainer\nscale Ground roll (ft)\ncurves Pressure altitude (ft)"
  panel = "panel Temperature (C)\nreference 0\ncolumns 0 20 40"
  "{names}\ntolerance 5\nexample {example}\n{panel}\n{rows.join("\n")}\n"
}

// The same, with a second panel that has these rows, from line 14 on.
pub fn trainer_in_wind(example: Str, rows: [Str]) -> Text {
  first = trainer(example, ["0 600 700 800", "8000 1400 1500 1600"])
  "{first}panel Headwind (kt)\nreference 0\ncolumns -10 0 20\n{rows.join("\n")}\n"
}

// Returns a chart file of three panels that has these questions, or other lines, from line 6 on.
pub fn sparrow(lines: [Str]) -> Text {
  """
    title Sparrow Takeoff
    scale Ground roll (ft)
    curves Pressure altitude (ft)
    tolerance 10
    example 1500 25 1900 10
    {lines.join("\n")}
    panel Temperature (C)
    reference 15
    columns 0 15 35
    0 600 680 800
    2000 720 820 970
    4000 870 1000 -
    panel Weight (lb)
    reference 2000
    columns 2000 1800 1600
    600 600 480 380
    1000 1000 790 610
    panel Headwind (kt)
    reference 0
    columns 0 10 20
    300 300 270 240
    1000 1000 900 800
    """
}

// Four panels, of which the first has moved curves.
pub const lark = """
  title Lark 150 takeoff
  scale Distance (ft)
  curves Pressure altitude (ft)
  tolerance 10
  example 2500 22 2200 9 50
  panel Temperature (°C)
  reference 0
  columns 0 10 20 30 40
  0 720 775 835 895 960
  1000 790 850 915 980 1050
  2000 865 930 1000 1075 1155
  3000 950 1025 1100 1185 1270
  4000 1045 1125 1210 1300 1400
  5000 1150 1240 1335 1435 1540
  6000 1265 1365 1475 1585 1705
  7000 1400 1510 1630 1755 1890
  8000 1550 1675 1805 1945 2095
  panel Weight (lb)
  reference 2300
  columns 2300 2100 1900
  700 700 570 455
  2100 2100 1680 1320
  panel Headwind (kt)
  reference 0
  columns -10 0 9 18
  400 600 400 360 320
  2100 3150 2100 1890 1680
  panel Obstacle (ft)
  reference 0
  columns 0 50
  300 300 560
  3200 3200 5900
  """
