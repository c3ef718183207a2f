// Draws the worked example.
import markup
import ./charts { Chart }
import ./geometry { Spot }
import ./layout { Frame, Page }
import ./shapes { Lettering, arrowhead, circle, polyline, rectangle, text }
import ./wording

const min_arrow_stretch = 22.0
const tag_height = 20.0

// The example's lines in one panel.
pub data Strokes {
  line: List<Spot>,  // From the left edge, or from the start in the first panel, to the right edge.
  riser: List<Spot>,  // From the setting on the axis, up to where the line leaves the curves.
}

pub fn strokes(chart: Chart, index: Size, frame: Frame) -> Strokes {
  leg = chart.trace.legs[index]
  (entry, exit) = (frame.spot(leg.entry), frame.spot(leg.exit))
  var line = leg.points().map(point => frame.spot(point))
  if index > 0 { line.insert(0, Spot { x: frame.left, y: entry.y }) }
  line.push(Spot { x: frame.right, y: exit.y })
  line.dedup()
  Strokes { line, riser: [Spot { x: exit.x, y: frame.page.bottom() }, exit] }
}

pub fn draw(chart: Chart, index: Size, frame: Frame) -> Html {
  Strokes { line, riser } = strokes(chart, index, frame)
  leg = chart.trace.legs[index]
  var parts: List<Html> = [polyline("riser", riser), polyline("example", line)]
  for i in 1..line.size {
    if line[i - 1].distance_to(line[i]) >= min_arrow_stretch {
      parts.push(
        arrowhead("pencil", line[i - 1].toward(line[i], 0.5), line[i - 1].degrees_to(line[i]))
      )
    }
  }

  parts.push(circle("turn", frame.spot(leg.entry), 3.6))
  parts.push(circle("turn", frame.spot(leg.exit), 3.6))
  parts.push(caption(chart, index, frame))
  if index == chart.panels.size - 1 { parts.push(answer_tag(chart, index, frame)) }
  Html.join(parts)
}

// Writes the answer where the line meets the scale.
fn answer_tag(chart: Chart, index: Size, frame: Frame) -> Html {
  (left, y, width) = (frame.right + 5.0, frame.page.y(chart.line_end()), 66.0)
  answer = wording.reading(chart, index)
  lettering = Lettering { size: 13.0, max_width: width - 6.0 }
  Html.join([
    rectangle("pencil", Spot { x: left, y: y - tag_height / 2.0 }, width, tag_height),
    text("paper strong", answer, Spot { x: left + width / 2.0, y: y + 4.5 }, lettering),
  ])
}

// Whether the answer's tag is in the way of a number at this height on the right-hand scale.
pub fn tag_covers(chart: Chart, page: Page, y: F64) -> Bool {
  (page.y(chart.line_end()) - y).abs() < tag_height
}

fn caption(chart: Chart, index: Size, frame: Frame) -> Html {
  lettering = Lettering { size: 13.0, max_width: frame.footer_width() }
  words = wording.caption(chart, index)
  Html.join([
    text("pencil", words.start, frame.footer_spot(:caption_start), lettering),
    text("pencil", words.follow, frame.footer_spot(:caption_follow), lettering),
    text("pencil strong", words.finish, frame.footer_spot(:caption_finish), lettering),
  ])
}
