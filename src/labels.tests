import ./chart_file { read_sheet }
import ./layout { Page }
import ./samples { small, small_with, wren }

fn labels_of(chart: Chart, index: Size) -> List<Label> {
  place_labels(chart, index, Page(chart).frame(index, chart.panels[index].table), true)
}

fn first_panel_words(file: Str) -> List<Text> {
  labels_of(Chart(read_sheet(file)), 0).map(label => label.words)
}

test "every curve has a label, and the highest with room names the family" {
  expect first_panel_words(small) == ["0 ft", "500 ft", "1,000 ft", "1,500 ft", "Altitude 2,000 ft"]
  expect first_panel_words(small_with("2000 800 1000 -", "2000 - 1000 -"))
    == ["0 ft", "500 ft", "Altitude 1,000 ft", "1,500 ft", "2,000 ft"]
}

test "the Wren's labels lie along their own curves, and clear of everything else" {
  chart =
    Chart(read_sheet(wren.replace("5400 28 2150 12", each("5400 28 2150 12", "3200 -3 2100 10"))))
  index = each(0..3)
  frame = Page(chart).frame(index, chart.panels[index].table)
  strokes = pencil.strokes(chart, index, frame)
  spines = labels_of(chart, index).map(label => label.spine())
  for at, spine in spines {
    expect frame.left < spine.from.x < spine.to.x < frame.right
    expect spine.clearance(strokes.line) > 6.0 and spine.clearance(strokes.riser) > 6.0
    for other, guide in chart.panels[index].guides {
      expect (spine.clearance(frame.path(guide)) < 8.0) == (other == at)
      expect other == at or spine.clearance([spines[other].from, spines[other].to]) > 8.0
    }
  }
}
