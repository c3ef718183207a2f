// Writes a label along each guide curve, wherever it's most clear of other lines and labels.
import markup
import ./charts { Chart }
import ./geometry { Segment, Spot, first_stretch, path_length, spot_along }
import ./layout { Frame, text_width }
import ./pencil
import ./shapes { Lettering, polyline, text }
import ./wording { key_quantity }

const font_size = 10.5
const half_height = 3.8       // From the middle of a digit to its baseline.
const lift = 7.5              // From a curve to the middle of a label above it.
const wanted_clearance = 9.0  // More than `lift`, so that a label is nearest to its own curve.
const search_step = 4.0
const max_step_count = 300  // Enough for any straight curve. A longer one takes longer steps.
const end_gap = 4.0         // From the end of a curve to a label that's beyond it.
const clear_lead = 0.5      // How much nearer to its own curve a label has to be than to another.
const tip_length = 5.0      // How much of each end of a curve a break has to leave showing.

// How far style.svg's white strokes reach, around a break and around letters. The extra hundredth
// allows for rounding in the SVG.
const break_reach = 2.51
const halo_reach = 1.51

// These costs compare with that of a pixel of missing clearance, which is 1.
const cost_of_breaking_curve = 1.5
const cost_of_pixel_astray = 0.004

// A label goes above its curve if there's room, and otherwise in a break in it, as on a contour
// map. If that would seem to name another curve, or be over other words, it may go below its own,
// or beyond an end of it.
data Label { words: Text, center: Spot, degrees: F64, breaks_curve: Bool }

// Returns the spot that's `along` the writing from the label's center, and `up` from there.
fn Label.offset(self, along: F64, up: F64) -> Spot {
  (sin, cos) = (@degrees.to_radians().sin(), @degrees.to_radians().cos())
  Spot { x: @center.x + along * cos + up * sin, y: @center.y + along * sin - up * cos }
}

// The line along the letters, this far above their middle.
fn Label.line_at(self, up: F64) -> Segment {
  reach = text_width(@words, font_size) / 2.0
  Segment { from: @offset(-reach, up), to: @offset(reach, up) }
}

fn Label.spine(self) -> Segment { @line_at(0.0) }

fn Label.ends(self) -> List<Spot> { [@spine().from, @spine().to] }

// Whether a break here, or the letters in it, would hide part of any of these tips.
fn Label.hides_any(self, tips: [List<Spot>]) -> Bool {
  (spine, top, bottom) = (@spine(), @line_at(half_height), @line_at(-half_height))

  // Most tips are too far away to be worth measuring.
  far = @center.distance_to(top.to) + break_reach + tip_length
  tips.any(tip => {
    (tip[0].y - @center.y).abs() < far
      and (tip[0].x - @center.x).abs() < far
      and (spine.clearance(tip) < break_reach
        or min(top.clearance(tip), bottom.clearance(tip)) < halo_reach)
  })
}

fn tips_of(path: [Spot]) -> List<List<Spot>> {
  [first_stretch(path, tip_length), first_stretch(path.reversed(), tip_length)]
}

// Whether this is near the path, and rubs out none of it but a break.
fn Label.is_beside(self, path: [Spot]) -> Bool {
  gap = @spine().clearance(path)
  gap < wanted_clearance and (@breaks_curve or gap >= half_height)
}

// Whether a reader would take this for the label of `paths[own]`, and of no other.
fn Label.names(self, paths: [List<Spot>], own: Size) -> Bool {
  spine = @spine()
  gap = spine.clearance(paths[own])
  every at, path in paths { at == own or spine.clearance(path) > gap + clear_lead }
}

// Whether this is off all other words. A panel's only words are its labels.
fn Label.is_legible(self, placed: [Label], frame: Frame) -> Bool {
  reach = text_width(@words, font_size) / 2.0
  spine = @spine()
  is_inside = [-reach, reach].all(along => {
    [-half_height, half_height].all(up => frame.keeps_for_labels(@offset(along, up)))
  })

  is_inside and placed.all(other => spine.clearance(other.ends()) > 2.0 * half_height)
}

fn Label.is_good(self, paths: [List<Spot>], own: Size, placed: [Label], frame: Frame) -> Bool {
  @is_beside(paths[own]) and @is_legible(placed, frame) and @names(paths, own)
}

pub fn draw(chart: Chart, index: Size, frame: Frame, shows_example: Bool) -> Html {
  var parts = List<Html>()
  for label in place_labels(chart, index, frame, shows_example) {
    if label.breaks_curve { parts.push(polyline("break", label.ends())) }

    lettering = Lettering { size: font_size, degrees: label.degrees }
    parts.push(text("label", label.words, label.offset(0.0, -half_height), lettering))
  }

  Html.join(parts)
}

fn place_labels(chart: Chart, index: Size, frame: Frame, shows_example: Bool) -> List<Label> {
  var lines = List<List<Spot>>()
  for x in [frame.left, frame.reference_x(), frame.right] {
    lines.push([Spot { x, y: frame.page.top }, Spot { x, y: frame.page.bottom() }])
  }

  for y in [frame.page.top, frame.page.bottom()] {
    lines.push([Spot { x: frame.left, y }, Spot { x: frame.right, y }])
  }

  if shows_example {
    strokes = pencil.strokes(chart, index, frame)
    lines.push(strokes.line)
    lines.push(strokes.riser)
  }

  paths = chart.panels[index].guides.map(guide => frame.path(guide))
  var placed = List<Label>()
  for at, words in label_words(chart, index, paths, frame) {
    label = choose_label(words, paths, at, lines, placed, frame)
    placed.push(label)
  }

  // An early label may have taken the only place for a later one, so it gets to choose again.
  for at in 0..placed.size {
    others = placed[..at] + placed[at + 1..]
    if not placed[at].is_legible(others, frame) {
      placed[at] = choose_label(placed[at].words, paths, at, lines, others, frame)
    }
  }

  placed
}

fn choose_label(
  words: Str,
  paths: [List<Spot>],
  own: Size,
  lines: [List<Spot>],
  placed: [Label],
  frame: Frame,
) -> Label {
  neighbors = paths[..own].last_items(1) + paths[own + 1..].first_items(1)
  obstacles = lines + placed.map(label => label.ends()) + neighbors
  usual = candidates(words, paths, own, frame)
  best = usual.min_by(label => cost_of(label, paths[own], obstacles, frame))
    else panic("every curve has a place for a label")
  if best.is_good(paths, own, placed, frame) { return best }

  below = usual
    .filter(label => not label.breaks_curve)
    .map(label => Label { ..label, center: label.offset(0.0, -2.0 * lift) })
  places = usual + below + beyond_ends(words, paths[own], frame)
  ranked = places
    .filter(label => label.is_beside(paths[own]))
    .sorted_by(label => cost_of(label, paths[own], obstacles, frame))
  legible = ranked.filter(label => label.is_legible(placed, frame))

  // Curves that run together may leave no place that's good in both ways.
  legible.first_where(label => label.names(paths, own))
    else ranked.first_where(label => label.names(paths, own))
    else legible.first()
    else best
}

// In the first panel, the highest curve with a good place for it also says what its number means.
fn label_words(chart: Chart, index: Size, paths: [List<Spot>], frame: Frame) -> List<Text> {
  quantity = key_quantity(chart.sheet, index)
  var words = chart.panels[index].guides.map(guide => quantity.show(guide.key))
  if index > 0 { return words }
  for at in reverse 0..words.size {
    named = "{quantity.name} {words[at]}"
    if text_width(named, font_size) < path_length(paths[at])
        and candidates(named, paths, at, frame).any(label => label.is_good(paths, at, [], frame)) {
      words[at] = named
      break
    }
  }

  words
}

// Returns places all along `paths[own]`. A path that's shorter than the words has only its middle.
fn candidates(words: Str, paths: [List<Spot>], own: Size, frame: Frame) -> List<Label> {
  // Each place is measured against every column, so their number mustn't grow with the table.
  claim result.size <= 2 * (max_step_count + 1)

  path = paths[own]
  width = text_width(words, font_size)
  last_start = max(path_length(path) - width, 0.0)
  step = max(search_step, last_start / F64(max_step_count))
  tips = paths.flat_map(tips_of)
  var found = List<Label>()
  for count in 0..=max_step_count {
    start = step * F64(count)
    if start > last_start { break }
    (from, to) = (spot_along(path, start), spot_along(path, start + width))
    var center = from.toward(to, 0.5)
    if last_start == 0.0 { center.x = frame.keep_inside(center.x, width) }
    on_curve = Label { words, center, degrees: from.degrees_to(to), breaks_curve: true }
    found.push(Label { ..on_curve, center: on_curve.offset(0.0, lift), breaks_curve: false })

    // A break mustn't hide most of its curve, or make any curve seem to stop short.
    if last_start > width and not on_curve.hides_any(tips) { found.push(on_curve) }
  }

  found
}

// Returns places just past each end of the path. They fan out, so that one fits between sloping
// neighbors.
fn beyond_ends(words: Str, path: [Spot], frame: Frame) -> List<Label> {
  reach = end_gap + text_width(words, font_size) / 2.0
  var found = List<Label>()
  for (end, along) in [(path[0], -reach), (path[path.size - 1], reach)] {
    for degrees in -60..=60 by 5 {
      at_end = Label { words, center: end, degrees: F64(degrees), breaks_curve: false }
      label = Label { ..at_end, center: at_end.offset(along, 0.0) }
      Segment { from, to } = label.spine()
      if frame.holds(from) and frame.holds(to) { found.push(label) }
    }
  }

  found
}

fn cost_of(label: Label, own_path: [Spot], obstacles: [List<Spot>], frame: Frame) -> F64 {
  spine = label.spine()
  var total = if label.breaks_curve {
    cost_of_breaking_curve
  } else {
    max(half_height + 2.0 - spine.clearance(own_path), 0.0)
  }

  for obstacle in obstacles {
    total += max(wanted_clearance - spine.clearance(obstacle), 0.0)
  }

  // Other things being equal, labels line up in the middle of the reference line's wider side.
  far_edge = if frame.reference_x() < frame.middle() { frame.right } else { frame.left }
  total + cost_of_pixel_astray * (label.center.x - (frame.reference_x() + far_edge) / 2.0).abs()
}
