// Writes a label along each guide curve, wherever it's most clear of other lines and labels.
import markup
import ./charts { Chart }
import ./geometry { Segment, Spot, first_stretch, path_length, spot_along }
import ./layout { Frame, text_width }
import ./pencil
import ./shapes { Lettering, polyline, text }
import ./wording { key_quantity }

const font_size = 10.5
const half_height = 3.8       // From the middle of a digit to its baseline.
const lift = 7.5              // From a curve to the middle of a label above it.
const wanted_clearance = 9.0  // More than `lift`, so that a label is nearest to its own curve.
const end_gap = 4.0           // From the end of a curve to a label that's beyond it.
const clear_lead = 0.5        // How much nearer to its own curve a label has to be than to another.
const tip_length = 5.0        // How much of each end of a curve a break has to leave showing.

// Places are tried a stride apart along a curve. There are enough of the shortest strides for any
// straight curve, and a longer curve takes longer ones.
const min_stride = 4.0
const max_stride_count = 300

// How far style.svg's white strokes reach, around a break and around letters. The extra hundredth
// allows for rounding in the SVG.
const break_reach = 2.51
const halo_reach = 1.51

// These costs compare with that of a pixel of missing clearance, which is 1.
const cost_of_breaking_curve = 1.5
const cost_of_pixel_astray = 0.004

// A label goes above its curve if there's room, and otherwise in a break in it, as on a contour
// map. If that would seem to name another curve, or be over other words, it may go below its own,
// or beyond an end of it.
data Label { words: Text, center: Spot, degrees: F64, breaks_curve: Bool }

// Returns the spot that's `along` the writing from the label's center, and `up` from there.
fn Label.offset(self, along: F64, up: F64) -> Spot {
  (sin, cos) = (@degrees.to_radians().sin(), @degrees.to_radians().cos())
  Spot { x: @center.x + along * cos + up * sin, y: @center.y + along * sin - up * cos }
}

// The line along the letters, this far above their middle.
fn Label.line_at(self, up: F64) -> Segment {
  reach = text_width(@words, font_size) / 2.0
  Segment { from: @offset(-reach, up), to: @offset(reach, up) }
}

fn Label.spine(self) -> Segment { @line_at(0.0) }

fn Label.ends(self) -> List<Spot> { [@spine().from, @spine().to] }

// Whether a break here, or the letters in it, would hide part of any of these tips.
fn Label.hides_any(self, tips: [List<Spot>]) -> Bool {
  (spine, top, bottom) = (@spine(), @line_at(half_height), @line_at(-half_height))

  // Most tips are too far away to be worth measuring.
  far = @center.distance_to(top.to) + break_reach + tip_length
  tips.any(tip => {
    (tip[0].y - @center.y).abs() < far
      and (tip[0].x - @center.x).abs() < far
      and (spine.clearance(tip) < break_reach
        or min(top.clearance(tip), bottom.clearance(tip)) < halo_reach)
  })
}

// What's drawn in a panel before its labels are.
data Backdrop {
  frame: Frame,
  paths: List<List<Spot>>,  // The guide curves.
  tips: List<List<Spot>>,   // Both ends of each of those.
  lines: List<List<Spot>>,  // The panel's edges, its reference line and any example.
}

fn Backdrop.new(chart: Chart, index: Size, frame: Frame, shows_example: Bool) -> Backdrop {
  var lines = List<List<Spot>>()
  for x in [frame.left, frame.reference_x(), frame.right] {
    lines.push([Spot { x, y: frame.page.top }, Spot { x, y: frame.page.bottom() }])
  }

  for y in [frame.page.top, frame.page.bottom()] {
    lines.push([Spot { x: frame.left, y }, Spot { x: frame.right, y }])
  }

  if shows_example {
    strokes = pencil.strokes(chart, index, frame)
    lines.push(strokes.line)
    lines.push(strokes.riser)
  }

  paths = chart.panels[index].guides.map(guide => frame.path(guide))
  tips = paths.flat_map(tips_of)
  Backdrop { frame, paths, tips, lines }
}

fn tips_of(path: [Spot]) -> List<List<Spot>> {
  [first_stretch(path, tip_length), first_stretch(path.reversed(), tip_length)]
}

// One curve, with all that its label has to fit in among.
data Site {
  backdrop: read Backdrop,
  own: Size,                    // Which of the backdrop's paths the label is for.
  placed: [Label],              // The other curves' labels so far.
  obstacles: List<List<Spot>>,  // What it costs a label to come near.
}

fn Site.new(backdrop: Backdrop, own: Size, placed: [Label]) -> Site {
  neighbors = backdrop.paths[..own].last_items(1) + backdrop.paths[own + 1..].first_items(1)
  obstacles = backdrop.lines + placed.map(label => label.ends()) + neighbors
  Site { backdrop, own, placed, obstacles }
}

fn Site.path(self) -> [Spot] { @backdrop.paths[@own] }

pub fn draw(chart: Chart, index: Size, frame: Frame, shows_example: Bool) -> Html {
  var parts = List<Html>()
  for label in place_labels(chart, index, frame, shows_example) {
    if label.breaks_curve { parts.push(polyline("break", label.ends())) }

    lettering = Lettering { size: font_size, degrees: label.degrees }
    parts.push(text("label", label.words, label.offset(0.0, -half_height), lettering))
  }

  Html.join(parts)
}

fn place_labels(chart: Chart, index: Size, frame: Frame, shows_example: Bool) -> List<Label> {
  backdrop = Backdrop(chart, index, frame, shows_example)
  var placed = List<Label>()
  for at, words in label_words(chart, index, backdrop) {
    label = Site(backdrop, at, placed).choose_label(words)
    placed.push(label)
  }

  // An early label may have taken the only place for a later one, so it gets to choose again.
  for at in 0..placed.size {
    others = placed[..at] + placed[at + 1..]
    site = Site(backdrop, at, others)
    if not site.is_legible(placed[at]) { placed[at] = site.choose_label(placed[at].words) }
  }

  placed
}

// In the first panel, the highest curve with a good place for it also says what its number means.
fn label_words(chart: Chart, index: Size, backdrop: Backdrop) -> List<Text> {
  quantity = key_quantity(chart.source, index)
  var words = chart.panels[index].guides.map(guide => quantity.show(guide.key))
  if index > 0 { return words }
  for at in reverse 0..words.size {
    named = "{quantity.name} {words[at]}"
    site = Site(backdrop, at, placed: [])
    if text_width(named, font_size) < path_length(site.path())
        and site.usual_places(named).any(label => site.is_good(label)) {
      words[at] = named
      break
    }
  }

  words
}

// What a place that's beside its curve can offer, from the most wanted to the least. Curves that
// run together may leave none that's good in both ways.
type Standard = legible_and_unambiguous | unambiguous | legible

// In order of preference, a label takes:
// 1. its favorite, which is the cheapest of its usual places, if that's good;
// 2. the best place anywhere beside its curve, by the standards above;
// 3. its favorite after all.
fn Site.choose_label(self, words: Str) -> Label {
  usual = @usual_places(words)
  favorite =
    usual.min_by(label => @cost_of(label)) else panic("every curve has a place for a label")
  if @is_good(favorite) { return favorite }
  @best_of(usual + places_below(usual) + @places_beyond_ends(words)) else favorite
}

// Returns the cheapest of the places that meet the highest standard that any of them does.
fn Site.best_of(self, places: [Label]) -> Label? {
  by_cost = places.filter(label => @is_beside(label)).sorted_by(label => @cost_of(label))
  for standard in Standard.all {
    if by_cost.first_where(label => @meets(label, standard)) is some(best) { return best }
  }

  none
}

fn Site.is_good(self, label: Label) -> Bool {
  @is_beside(label) and @meets(label, :legible_and_unambiguous)
}

fn Site.meets(self, label: Label, standard: Standard) -> Bool {
  match standard {
    :legible_and_unambiguous => @is_legible(label) and @is_unambiguous(label)
    :unambiguous => @is_unambiguous(label)
    :legible => @is_legible(label)
  }
}

// Whether the label is near its curve, and rubs out none of it but a break.
fn Site.is_beside(self, label: Label) -> Bool {
  gap = label.spine().clearance(@path())
  gap < wanted_clearance and (label.breaks_curve or gap >= half_height)
}

// Whether a reader would take this for the label of its own curve, and of no other.
fn Site.is_unambiguous(self, label: Label) -> Bool {
  spine = label.spine()
  gap = spine.clearance(@path())
  every at, path in @backdrop.paths { at == @own or spine.clearance(path) > gap + clear_lead }
}

// Whether the label is off all other words. A panel's only words are its labels.
fn Site.is_legible(self, label: Label) -> Bool {
  reach = text_width(label.words, font_size) / 2.0
  spine = label.spine()
  is_inside = [-reach, reach].all(along => {
    [-half_height, half_height].all(up => @backdrop.frame.keeps_for_labels(label.offset(along, up)))
  })

  is_inside and @placed.all(other => spine.clearance(other.ends()) > 2.0 * half_height)
}

// A break mustn't hide most of its curve, or make any curve seem to stop short. It would take
// `width` of its curve's length, and leave `rest`.
fn Site.allows_break(self, label: Label, width: F64, rest: F64) -> Bool {
  rest > width and not label.hides_any(@backdrop.tips)
}

// Returns places all along the curve, above it and in any break that's allowed. A curve that's
// shorter than the words has only its middle.
fn Site.usual_places(self, words: Str) -> List<Label> {
  // Each place is measured against every column, so their number mustn't grow with the table.
  claim result.size <= 2 * (max_stride_count + 1)

  path = @path()
  width = text_width(words, font_size)
  rest = max(path_length(path) - width, 0.0)
  stride = max(min_stride, rest / F64(max_stride_count))
  var found = List<Label>()
  for count in 0..=max_stride_count {
    start = stride * F64(count)
    if start > rest { break }
    (from, to) = (spot_along(path, start), spot_along(path, start + width))
    var center = from.toward(to, 0.5)
    if rest == 0.0 { center.x = @backdrop.frame.keep_inside(center.x, width) }
    on_curve = Label { words, center, degrees: from.degrees_to(to), breaks_curve: true }
    found.push(Label { ..on_curve, center: on_curve.offset(0.0, lift), breaks_curve: false })
    if @allows_break(on_curve, width, rest) { found.push(on_curve) }
  }

  found
}

// Returns a place below the curve for each one that's above it.
fn places_below(usual: [Label]) -> List<Label> {
  usual
    .filter(label => not label.breaks_curve)
    .map(label => Label { ..label, center: label.offset(0.0, -2.0 * lift) })
}

// Returns places just past each end of the curve. They fan out, so that one fits between sloping
// neighbors.
fn Site.places_beyond_ends(self, words: Str) -> List<Label> {
  path = @path()
  reach = end_gap + text_width(words, font_size) / 2.0
  var found = List<Label>()
  for (end, along) in [(path[0], -reach), (path[path.size - 1], reach)] {
    for degrees in -60..=60 by 5 {
      at_end = Label { words, center: end, degrees: F64(degrees), breaks_curve: false }
      label = Label { ..at_end, center: at_end.offset(along, 0.0) }
      Segment { from, to } = label.spine()
      if @backdrop.frame.holds(from) and @backdrop.frame.holds(to) { found.push(label) }
    }
  }

  found
}

fn Site.cost_of(self, label: Label) -> F64 {
  spine = label.spine()
  var total = if label.breaks_curve {
    cost_of_breaking_curve
  } else {
    max(half_height + 2.0 - spine.clearance(@path()), 0.0)
  }

  for obstacle in @obstacles {
    total += max(wanted_clearance - spine.clearance(obstacle), 0.0)
  }

  // Other things being equal, labels line up in the middle of the reference line's wider side.
  frame = @backdrop.frame
  far_edge = if frame.reference_x() < frame.middle() { frame.right } else { frame.left }
  total + cost_of_pixel_astray * (label.center.x - (frame.reference_x() + far_edge) / 2.0).abs()
}
