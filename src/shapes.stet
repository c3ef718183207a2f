// The SVG elements that a chart is made of. style.svg says what each class looks like.
import markup
import ./geometry { Spot }
import ./layout { TitleBlock, note_size, text_width }

pub type Anchor = start | middle | end

pub fn pixels(length: F64) -> Text { length.to_fixed(2).without_trailing_zeros() }

pub fn polyline(class: Str, spots: [Spot]) -> Html {
  // A line through one spot shows as a dot only if the spot is given twice.
  drawn = if spots.size == 1 { spots + spots } else { copy spots }
  points = drawn.map(spot => "{pixels(spot.x)},{pixels(spot.y)}").join(" ")
  "<polyline class='{class}' points='{points}'/>\n"
}

pub fn horizontal(class: Str, y: F64, left: F64, right: F64) -> Html {
  polyline(class, [Spot { x: left, y }, Spot { x: right, y }])
}

pub fn vertical(class: Str, x: F64, top: F64, bottom: F64) -> Html {
  polyline(class, [Spot { x, y: top }, Spot { x, y: bottom }])
}

pub fn rectangle(class: Str, corner: Spot, width: F64, height: F64) -> Html {
  "<rect class='{class}' x='{pixels(corner.x)}' y='{pixels(corner.y)}' width='{pixels(width)}' height='{pixels(height)}'/>\n"
}

pub fn circle(class: Str, center: Spot, radius: F64) -> Html {
  "<circle class='{class}' cx='{pixels(center.x)}' cy='{pixels(center.y)}' r='{pixels(radius)}'/>\n"
}

pub fn arrowhead(class: Str, at: Spot, degrees: F64) -> Html {
  "<path class='{class}' transform='{placement(at, degrees)}' d='M6 0L-5 4.5L-3 0L-5 -4.5Z'/>\n"
}

fn placement(at: Spot, degrees: F64) -> Text {
  moved = "translate({pixels(at.x)} {pixels(at.y)})"
  if degrees == 0.0 { moved } else { "{moved} rotate({pixels(degrees)})" }
}

pub data Lettering {
  size: F64 = 12.0,
  anchor: Anchor = :middle,
  degrees: F64 = 0.0,      // Clockwise.
  max_width: F64? = none,  // Longer text is set smaller.
}

pub fn text(class: Str, words: Str, at: Spot, lettering: Lettering = Lettering {}) -> Html {
  var size = lettering.size
  if lettering.max_width is some(room) { size = min(size, room / text_width(words, 1.0)) }
  place = placement(at, lettering.degrees)
  anchor = lettering.anchor.name
  "<text class='{class}' transform='{place}' font-size='{pixels(size)}' text-anchor='{anchor}'>{words}</text>\n"
}

pub fn title_block(block: TitleBlock, max_width: F64) -> Html {
  lettering = Lettering { size: note_size, anchor: :start, max_width }
  var parts: List<Html> = [
    text("strong", block.title, block.title_spot(), Lettering {
      ..lettering,
      size: block.title_size,
    }),
  ]
  for index, line in block.lines {
    parts.push(text("quiet", line, block.line_spot(index), lettering))
  }

  Html.join(parts)
}
