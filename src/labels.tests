import ./chart_file { read_source }
import ./layout { Page }
import ./samples { one_panel, small, small_with, wren }

fn labels_of(chart: Chart, index: Size) -> List<Label> {
  page = Page(chart, worksheet_height: 0.0)
  place_labels(chart, index, page.frame(index, chart.panels[index].table), true)
}

fn first_panel_words(file: Str) -> List<Text> {
  labels_of(Chart(read_source(file)), 0).map(label => label.words)
}

test "every curve has a label, and the highest with room names the family" {
  expect first_panel_words(small) == ["0 ft", "500 ft", "1,000 ft", "1,500 ft", "Altitude 2,000 ft"]
  expect first_panel_words(small_with("2000 800 1000 -", "2000 - 1000 -"))
    == ["0 ft", "500 ft", "Altitude 1,000 ft", "1,500 ft", "2,000 ft"]
}

test "the Wren's labels lie along their own curves, and clear of everything else" {
  chart =
    Chart(read_source(wren.replace("5400 28 2150 12", each("5400 28 2150 12", "3200 -3 2100 10"))))
  index = each(0..3)
  page = Page(chart, worksheet_height: 0.0)
  frame = page.frame(index, chart.panels[index].table)
  strokes = pencil.strokes(chart, index, frame)
  spines = labels_of(chart, index).map(label => label.spine())
  for at, spine in spines {
    expect frame.left < spine.from.x < spine.to.x < frame.right
    expect spine.clearance(strokes.line) > 6.0 and spine.clearance(strokes.riser) > 6.0
    for other, guide in chart.panels[index].guides {
      expect (spine.clearance(frame.path(guide)) < 8.0) == (other == at)
      expect other == at or spine.clearance([spines[other].from, spines[other].to]) > 8.0
    }
  }
}

// Returns how far each label is from its own curve, in a chart of one panel.
fn gaps(columns: Str, rows: Str) -> List<F64> {
  chart = Chart(read_source(one_panel(columns, rows, curves: "Pressure altitude (ft)")))
  panel = chart.panels[0]
  page = Page(chart, worksheet_height: 0.0)
  frame = page.frame(0, panel.table)
  labels = labels_of(chart, 0)
  List.filled_by(labels.size, at => labels[at].spine().clearance(frame.path(panel.guides[at])))
}

test "a long label isn't written through a short curve that bends" {
  gap = gaps("0 90 180 1020", "0 0 0 0 1400\n0.001 700 750 740 -")[1]
  expect 3.8 <= gap < 9.0
}

test "a short, steep curve at the panel's edge has its label beside it" {
  gap = gaps("0 2 40 1020", "0 0 0 - -\n0.001 700 680 - -\n0.002 740 739 0 1400")[1]
  expect 3.8 <= gap < 9.0
}

// Returns how far the middle of each label is above its own curve, in a panel of level curves.
// Keys that are a thousandth apart have no round curves between them.
fn lifts(rows: Str) -> List<F64> {
  chart = Chart(read_source(one_panel("0 1", rows)))
  page = Page(chart, worksheet_height: 0.0)
  heights = chart.panels[0].guides.map(guide => page.y(guide.at(0) else panic("no blank")))
  labels = labels_of(chart, 0)
  List.filled_by(labels.size, at => (10.0 * (heights[at] - labels[at].center.y)).round() / 10.0)
}

test "a label goes below its curve when the example is on it, and another curve is just above" {
  expect lifts("0 500 500\n0.001 520 520\n0.002 1400 1400") == [-7.5, 7.5, 7.5]
}

test "a dot's label goes beside it when another curve is just above" {
  expect lifts("0 0 -\n0.001 500 -\n0.002 520 520\n0.003 1000 1000") == [7.5, 0.0, 7.5, 7.5]
}

test "curves that run together still have a label each" {
  expect lifts("0 500 500\n1 500 500").size == 2
}
