// Draws a chart as SVG.
import markup
import ./amounts { multiples, round_step, show }
import ./charts { Chart }
import ./geometry { Spot }
import ./labels
import ./layout { Frame, Page, label_margin, side_margin, text_width }
import ./pencil
import ./shapes {
  Lettering, circle, horizontal, pixels, polyline, rectangle, text, title_block, vertical,
}
import ./wording
import ./worksheet { worksheet_for }

const style: Html = embed "style.svg"

// The most steps that each set of grid lines has.
const axis_step_count = 7
const fine_axis_step_count = 50
const fine_scale_step_count = 100

const dot_radius = 3.4

pub fn draw(chart: Chart, shows_example: Bool = true) -> Text {
  questions = worksheet_for(chart.source)
  page = Page(chart, worksheet_height: questions?.height() else 0.0)
  var parts: List<Html> = [
    rectangle("paper", Spot { x: 0.0, y: 0.0 }, page.width(), page.height()),
    title_block(page.heading, page.plot_width()),
    shared_scale(chart, page, shows_example),
    curves_name(chart, page.frame(0, chart.panels[0].table)),
  ]

  // Panels share their edges, so every grid goes down before any ink does.
  for index, panel in chart.panels { parts.push(axis(page.frame(index, panel.table))) }
  for index, panel in chart.panels {
    frame = page.frame(index, panel.table)
    parts.push(outline("frame", frame))
    parts.push(reference_line(frame))
    for guide in panel.guides { parts.push(guide_curve(frame.path(guide), frame)) }
  }

  for index, panel in chart.panels {
    frame = page.frame(index, panel.table)
    parts.push(labels.draw(chart, index, frame, shows_example))
    parts.push(accuracy_marks(chart, index, frame))
  }

  if shows_example {
    for index, panel in chart.panels {
      parts.push(pencil.draw(chart, index, page.frame(index, panel.table)))
    }
  }

  if questions is some(table) { parts.push(table.draw(page)) }

  (width, height) = (pixels(page.width()), pixels(page.height()))
  svg: Html = """
    <svg xmlns='http://www.w3.org/2000/svg' width='{width}' height='{height}' viewBox='0 0 {width} {height}'>
    <title>{chart.source.title}</title>
    {style}{parts}</svg>

    """
  svg.xml()
}

// Rules the vertical scale across all the panels, and numbers it on both sides.
fn shared_scale(chart: Chart, page: Page, shows_example: Bool) -> Html {
  scale = page.scale
  var parts = List<Html>()
  fine_step = round_step(scale.high - scale.low, fine_scale_step_count)
  for distance in multiples(fine_step, scale.low, scale.high) {
    parts.push(horizontal("fine-grid", page.y(distance), side_margin, page.right()))
  }

  before = Lettering { anchor: :end, max_width: 56.0 }
  after = Lettering { ..before, anchor: :start }
  for distance in multiples(scale.step, scale.low, scale.high) {
    y = page.y(distance)
    parts.push(horizontal("grid", y, side_margin - 4.0, page.right() + 4.0))
    parts.push(text("number", show(distance), Spot { x: side_margin - 9.0, y: y + 4.0 }, before))
    if shows_example and pencil.tag_covers(chart, page, y) { continue }
    parts.push(text("number", show(distance), Spot { x: page.right() + 9.0, y: y + 4.0 }, after))
  }

  at = Spot { x: 28.0, y: (page.top + page.bottom()) / 2.0 }
  upright = Lettering { size: 14.0, degrees: -90.0, max_width: page.bottom() - page.top }
  parts.push(text("strong", chart.source.distance.heading(), at, upright))
  Html.join(parts)
}

// Rules, numbers and names a panel's own axis.
fn axis(frame: Frame) -> Html {
  page = frame.page
  low = min(frame.table.columns[0], frame.table.last_column())
  high = max(frame.table.columns[0], frame.table.last_column())
  var parts = List<Html>()
  for setting in multiples(round_step(high - low, fine_axis_step_count), low, high) {
    parts.push(vertical("fine-grid", frame.x(setting), page.top, page.bottom()))
  }

  // A number at an edge moves inward by half its width, so each gets under two thirds of a step.
  step = round_step(high - low, axis_step_count)
  ticks = multiples(step, low, high)
  room = 0.6 * (frame.x(low + step) - frame.x(low)).abs() - 3.0
  var size = 12.0
  for setting in ticks { size = min(size, room / text_width(show(setting), 1.0)) }
  for setting in ticks {
    parts.push(vertical("grid", frame.x(setting), page.top, page.bottom() + 5.0))
    x = frame.keep_inside(frame.x(setting), text_width(show(setting), size))
    y = frame.footer_spot(:axis_numbers).y
    parts.push(text("number", show(setting), Spot { x, y }, Lettering { size }))
  }

  at = frame.footer_spot(:axis_name)
  lettering = Lettering { size: 14.0, max_width: frame.footer_width() }
  parts.push(text("strong", frame.table.axis.heading(), at, lettering))
  Html.join(parts)
}

// Says what the first panel's curves stand for, since none of them may have room to.
fn curves_name(chart: Chart, frame: Frame) -> Html {
  at = frame.footer_spot(:curves_name)
  lettering = Lettering { max_width: frame.footer_width() }
  text("quiet", "Curves: {chart.source.altitude.heading()}", at, lettering)
}

// The reference line would hide a curve that never gets clear of it, so its points get wider dots.
fn guide_curve(path: [Spot], frame: Frame) -> Html {
  line = polyline("guide", path)
  if path.any(spot => (spot.x - frame.reference_x()).abs() > dot_radius) { return line }
  Html.join([line, Html.join(path.map(spot => circle("dot", spot, dot_radius)))])
}

// Says how well a panel matches its table. A flagged one is tinted, and its missed points are
// ringed.
fn accuracy_marks(chart: Chart, index: Size, frame: Frame) -> Html {
  panel = chart.panels[index]
  words = wording.accuracy_line(chart, index)
  at = frame.footer_spot(:accuracy)
  lettering = Lettering { max_width: frame.footer_width() }
  if not panel.is_flagged() { return text("quiet", words, at, lettering) }

  var parts: List<Html> = [outline("flagged", frame), text("warning strong", words, at, lettering)]
  for miss in panel.misses {
    center = Spot { x: frame.x(panel.table.columns[miss.column]), y: frame.page.y(miss.tabulated) }
    parts.push(circle("miss", center, 4.5))
  }

  Html.join(parts)
}

fn outline(class: Str, frame: Frame) -> Html {
  page = frame.page
  rectangle(class, Spot { x: frame.left, y: page.top }, page.panel_width, page.bottom() - page.top)
}

fn reference_line(frame: Frame) -> Html {
  name = "REFERENCE LINE"
  lettering = Lettering { size: 10.0 }
  x = frame.keep_inside(frame.reference_x(), text_width(name, lettering.size))
  Html.join([
    vertical("reference", frame.reference_x(), frame.page.top - 6.0, frame.page.bottom()),
    text("strong", name, Spot { x, y: frame.page.top - label_margin - 2.0 }, lettering),
  ])
}
