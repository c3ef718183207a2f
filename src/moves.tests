import ./chart_file { read_sheet }
import ./charts { Chart }
import ./panels { Panel }
import ./samples { trainer, trainer_in_wind }
import ./wording { summary }

fn Panel.keys(self) -> List<Amount> { @guides.map(guide => guide.key) }

const lark = """
  title Lark 150 takeoff
  scale Distance (ft)
  curves Pressure altitude (ft)
  tolerance 10
  example 2500 22 2200 9 50
  panel Temperature (°C)
  reference 0
  columns 0 10 20 30 40
  0 720 775 835 895 960
  1000 790 850 915 980 1050
  2000 865 930 1000 1075 1155
  3000 950 1025 1100 1185 1270
  4000 1045 1125 1210 1300 1400
  5000 1150 1240 1335 1435 1540
  6000 1265 1365 1475 1585 1705
  7000 1400 1510 1630 1755 1890
  8000 1550 1675 1805 1945 2095
  panel Weight (lb)
  reference 2300
  columns 2300 2100 1900
  700 700 570 455
  2100 2100 1680 1320
  panel Headwind (kt)
  reference 0
  columns -10 0 9 18
  400 600 400 360 320
  2100 3150 2100 1890 1680
  panel Obstacle (ft)
  reference 0
  columns 0 50
  300 300 560
  3200 3200 5900
  """

test "a curve moves to a round number to clear a flag" {
  chart = Chart(read_sheet(lark))
  expect not chart.panels.any(panel => panel.is_flagged())
  expect chart.panels[0].keys() == [0, 2000, 4000, 5200, 7000, 8000]
  expect summary(chart).contains("the tables give 1,604 ft")
}

test "an example that only the moved curves reach is traced" {
  rows: List<Str> = [
    "0 600 700 800", "3000 900 1000 1100", "3100 910 1010 1110", "8000 1400 1500 -",
  ]
  chart = Chart(read_sheet(trainer("3050 40", rows)))
  expect chart.panels[0].keys() == [0, 1000, 2000, 3100, 4000, 5000, 6000, 7000, 8000]
  expect not chart.panels[0].is_flagged() and chart.answer() == 1105
}

test "a correction's curves move too" {
  rows: List<Str> = [
    "500 600 500 400", "1000 1200 1000 800", "1010 1212 1010 808", "1600 - 1600 1280",
  ]
  chart = Chart(read_sheet(trainer_in_wind("3050 20 -10", rows)))

  // The first choice had 1,000 and 1,040. The second does no harm, so it stays.
  expect chart.panels[1].keys() == [500, 600, 800, 1010, 1040, 1200, 1400, 1600]
  expect not chart.panels[1].is_flagged() and chart.answer() == 1206
}

// The least gap is 20 ft. The rows for 2,900 and 3,100 ft each need a curve, and the first is
// at 890.
fn chart_with_bend(second_start: Amount) -> Chart {
  bend: List<Str> = ["2900 890 990 1090", "3000 900 1000 1140", "3100 {second_start} 1010 1190"]
  Chart(read_sheet(trainer("2000 20", ["0 600 700 800"] + bend + ["8000 1400 1500 1600"])))
}

test "moved curves may be just 1/50 of the scale apart" {
  chart = chart_with_bend(910)
  expect chart.panels[0].keys() == [0, 1000, 2000, 2900, 3100, 4000, 5000, 6000, 7000, 8000]
  expect summary(chart).starts_with("Temperature: 10 guide curves, within 5 ft")
}

test "a panel that no allowed choice matches keeps its first, and is flagged" {
  chart = chart_with_bend(909.999)
  panel = chart.panels[0]
  expect panel.guides == guides.choose_guides(panel.table, panel.tolerance, panel.min_gap)
  expect panel.is_flagged() and summary(chart).contains("the curves give 1,162.245 ft")
}

// The last column's data ends at 3,100 ft, too near to the even curve for 3,000 ft.
fn panel_with_rows(count: Int) -> Panel {
  lower = List.filled_by(count - 3, row => "{row} {600 + row / 10} 700 800")
  rows: List<Str> = ["3000 900 1000 1100", "3100 910 1010 1110", "8000 1400 1500 -"]
  text = trainer("0 0", [lower.join("\n")[..]] + rows).replace("tolerance 5", "tolerance 25")
  Chart(read_sheet(text)).panels[0]
}

test "a table of 200 rows is searched, and a longer one keeps its first choice" {
  expect panel_with_rows(200).table.rows.size == 200 and not panel_with_rows(200).is_flagged()
  expect panel_with_rows(201).is_flagged() and panel_with_rows(201).keys().has(3000)
}
