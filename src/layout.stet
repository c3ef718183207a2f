// Where things go on the page, in pixels from its top left corner.
import unicode
import ./amounts { Amount }
import ./charts { Chart, Scale }
import ./curves { Curve }
import ./geometry { Spot }
import ./legs { Point, point_at }
import ./tables { Table }

pub const side_margin = 96.0
pub const line_height = 19.0
pub const note_size = 13.0

// No other words come this near to a panel's top or bottom, so a curve there can have its label.
pub const label_margin = 12.0

const title_baseline = 52.0
const plot_height = 580.0
const min_plot_width = 1020.0
const min_panel_width = 300.0

// The lines of words under a panel, in order. Each baseline is its `drop` below the one before, and
// the first is that far below the panel.
pub table FooterLine | drop: F64 {
  axis_numbers       | label_margin + 11.0
  axis_name          | line_height
  accuracy           | line_height
  curves_name        | 16.0
  caption_start      | line_height
  caption_follow     | line_height
  caption_finish     | line_height
}

const footer_height = FooterLine.all.sum(line => line.drop) + 32.0

// A title at the left margin, with lines of smaller words under it.
pub data TitleBlock { title: Text, title_size: F64, baseline: F64, lines: List<Text> }

pub fn TitleBlock.title_spot(self) -> Spot { Spot { x: side_margin, y: @baseline } }

pub fn TitleBlock.line_spot(self, index: Int) -> Spot {
  Spot { x: side_margin, y: @baseline + 4.0 + line_height * F64(index + 1) }
}

// From top to bottom, a page has its heading, the panels, their footers and any worksheet.
pub data Page {
  heading: TitleBlock,
  scale: Scale,
  top: F64,  // Of the panels.
  panel_width: F64,
  panel_count: Size,
  worksheet_height: F64,
}

pub fn Page.new(chart: Chart, worksheet_height: F64) -> Page {
  panel_count = chart.panels.size
  panel_width = max(min_plot_width / F64(panel_count), min_panel_width)
  lines = wrap(chart.source.notes, room: panel_width * F64(panel_count))
  Page {
    heading: TitleBlock {
      title: chart.source.title,
      title_size: 26.0,
      baseline: title_baseline,
      lines,
    },
    scale: chart.scale,
    top: title_baseline + line_height * F64(lines.size) + 48.0,
    panel_width,
    panel_count,
    worksheet_height,
  }
}

// Returns the notes, broken at spaces into lines that fit the room. A word that's wider than that
// has a line to itself.
fn wrap(notes: [Text], room: F64) -> List<Text> {
  var lines = List<Text>()
  for note in notes {
    var line = ""
    for word in note.words() {
      if line.is_empty() {
        line = word
      } else if text_width("{line} {word}", note_size) <= room {
        line.add(" {word}")
      } else {
        lines.push(line)
        line = word
      }
    }

    lines.push(line)
  }

  lines
}

// The left edge of this panel, which is also the right edge of the one before.
pub fn Page.edge(self, panel: Int) -> F64 { side_margin + @panel_width * F64(panel) }

pub fn Page.right(self) -> F64 { @edge(@panel_count) }

pub fn Page.bottom(self) -> F64 { @top + plot_height }

pub fn Page.plot_width(self) -> F64 { @right() - side_margin }

pub fn Page.width(self) -> F64 { @right() + side_margin }

pub fn Page.worksheet_top(self) -> F64 { @bottom() + footer_height }

pub fn Page.height(self) -> F64 { @worksheet_top() + @worksheet_height }

// This is the only way from a distance to a height, and it doesn't know which panel is asking.
pub fn Page.y(self, distance: Amount) -> F64 {
  @bottom() - plot_height * fraction(distance, @scale.low, @scale.high)
}

// One panel's part of the page. Its axis runs from the table's first column to its last.
pub data Frame { page: read Page, left: F64, right: F64, table: read Table }

pub fn Page.frame(self, index: Int, table: Table) -> Frame {
  Frame { page: self, left: @edge(index), right: @edge(index + 1), table }
}

pub fn Frame.middle(self) -> F64 { (@left + @right) / 2.0 }

// Returns the middle of this line's baseline.
pub fn Frame.footer_spot(self, line: FooterLine) -> Spot {
  depth = FooterLine.all[..=Int(line)].sum(above => above.drop)
  Spot { x: @middle(), y: @page.bottom() + depth }
}

// How wide a line under the panel can be.
pub fn Frame.footer_width(self) -> F64 { @page.panel_width - 16.0 }

pub fn Frame.holds(self, spot: Spot) -> Bool {
  @left <= spot.x <= @right and @page.top <= spot.y <= @page.bottom()
}

pub fn Frame.keeps_for_labels(self, spot: Spot) -> Bool {
  @left <= spot.x <= @right and @page.top - label_margin <= spot.y <= @page.bottom() + label_margin
}

pub fn Frame.x(self, setting: Amount) -> F64 {
  @left + @page.panel_width * fraction(setting, @table.columns[0], @table.last_column())
}

pub fn Frame.reference_x(self) -> F64 { @x(@table.columns[@table.reference]) }

pub fn Frame.spot(self, point: Point) -> Spot {
  Spot { x: @x(point.setting), y: @page.y(point.distance) }
}

// Returns a curve's spots from left to right, for just the columns where it has data.
pub fn Frame.path(self, curve: Curve) -> List<Spot> {
  var spots = List<Spot>()
  for column in 0..curve.cells.size {
    if point_at(@table, curve, column) is some(point) { spots.push(@spot(point)) }
  }

  spots
}

// Returns the nearest place to x where text of this width can be centered within the panel.
pub fn Frame.keep_inside(self, x: F64, width: F64) -> F64 {
  leeway = max((@page.panel_width - width) / 2.0 - 3.0, 0.0)
  x.clamp(@middle() - leeway, @middle() + leeway)
}

fn fraction(amount: Amount, from: Amount, to: Amount) -> F64 {
  F64((amount - from).units) / F64((to - from).units)
}

// An estimate, since the viewer chooses the font. It goes by Helvetica's digits and its capitals.
pub fn text_width(text: Str, font_size: F64) -> F64 {
  capital_count = text.char_list().count(char => unicode.is_upper(char))
  font_size * (0.56 * F64(unicode.display_width(text)) + 0.18 * F64(capital_count))
}
