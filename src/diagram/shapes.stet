// SVG elements. Each takes the name of a class in style.html.
import markup

// In pixels, from the top left.
pub data Point { x: F64, y: F64 }

pub fn Point.new(x: F64, y: F64) -> Point { Point { x, y } }

fn pixels(value: F64) -> Text { "{(value * 10.0).round() / 10.0}" }

pub fn point_list(points: [Point]) -> Text {
  points.map(point => "{pixels(point.x)},{pixels(point.y)}").join(" ")
}

pub fn line(class: Str, points: [Point]) -> Html {
  "<polyline class='{class}' points='{point_list(points)}'/>\n"
}

pub fn area(class: Str, points: [Point]) -> Html {
  "<polygon class='{class}' points='{point_list(points)}'/>\n"
}

pub fn rectangle(class: Str, from: Point, to: Point) -> Html {
  area(class, [from, Point(to.x, from.y), to, Point(from.x, to.y)])
}

pub fn text(class: Str, at: Point, words: Str) -> Html {
  "<text class='{class}' x='{pixels(at.x)}' y='{pixels(at.y)}'>{words}</text>\n"
}

// Makes the words just as wide as `width`.
pub fn squeezed_text(class: Str, at: Point, words: Str, width: F64) -> Html {
  (x, y, length) = (pixels(at.x), pixels(at.y), pixels(width))
  "<text class='{class}' x='{x}' y='{y}' textLength='{length}' lengthAdjust='spacingAndGlyphs'>{words}</text>\n"
}

// Draws a level arrow, with its head at `to`.
pub fn arrow(from: F64, to: F64, y: F64) -> Html {
  neck = to + (from - to).clamp(-9.0, 9.0)
  Html.join([
    line("arrow", [Point(from, y), Point(neck, y)]),
    area("arrowhead", [Point(to, y), Point(neck, y - 4.0), Point(neck, y + 4.0)]),
  ])
}
