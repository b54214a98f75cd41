// Reads shapes, words and tables back from a sheet's SVG, for the other tests in this folder.
import ./axes { Scale }
import ./shapes { Point }
import ./sheet { curve_bottom, curve_top, hauls_top }

// Returns the points of each shape that has this class.
pub fn shapes_of(svg: Str, class: Str) -> List<List<Point>> {
  svg.lines().filter_map(line => {
    points = try line.cut_text("class='{class}' points='").1
    points.cut('\'').0.words().map(pair => {
      numbers = pair.split(',').map(number => number.to_float() else panic("that's a coordinate"))
      Point(numbers[0], numbers[1])
    })
  })
}

// Returns each piece of text that has this class, and where it is.
pub fn texts_of(svg: Str, class: Str) -> List<(Text, Point)> {
  svg.lines().filter_map(line => {
    [x, _, y, words] = (try line.cut_text("<text class='{class}' x='").1).split('\'').list()
      else panic("a text has two coordinates")
    (Text(words.trim_prefix(">").trim_suffix("</text>")), Point(number(x), number(y)))
  })
}

// Returns all the sheet's words, with a bar after each piece of text.
pub fn words_of(svg: Str) -> Text {
  svg.lines()
    .filter_map(line => "{try (try line.strip_suffix("</text>")).cut_last('>').1}|")
    .join("")
}

pub fn number(words: Str) -> F64 {
  words.trim_suffix(" yd").replace(",", "").to_float() else panic("that's a number")
}

pub fn whole(value: F64) -> Int { value.round().to_int() else panic("a scale is finite") }

pub fn area_of(points: [Point]) -> F64 {
  var twice = 0.0
  for at, point in points {
    next = points[(at + 1) % points.size]
    twice += point.x * next.y - next.x * point.y
  }

  twice.abs() / 2.0
}

// Turns pixels back into stations and volumes, by the numbers that are printed on the lower panel.
pub data Ruler { across: Scale, up: Scale }

pub fn Ruler.new(svg: Str) -> Ruler {
  stations = texts_of(svg, "muted middle").filter(((_, at)) => at.y > curve_top)
  volumes = texts_of(svg, "muted end").filter(((_, at)) => at.y > curve_top)
  Ruler {
    across: scale_through(stations.map(((words, at)) => (at.x, number(words)))),
    up: scale_through(volumes.map(((words, at)) => (at.y - 4.0, number(words)))),
  }
}

fn scale_through(ticks: [(F64, F64)]) -> Scale {
  (first, last) = (ticks[0], ticks[ticks.size - 1])
  Scale { low: first.0, high: last.0, start: first.1, end: last.1 }
}

pub fn Ruler.station(self, point: Point) -> Int { whole(@across.at(point.x)) }

// Returns the corners of the shapes that have this class, apart from the legend's and the tables'.
pub fn Ruler.measure(self, svg: Str, class: Str) -> List<List<(Int, Int)>> {
  shapes_of(svg, class)
    .filter(shape => curve_top < shape[0].y < curve_bottom)
    .map(shape => shape.map(point => (@station(point), whole(@up.at(point.y)))))
}

// Returns the volume on each label that begins with `action`.
pub fn labeled_volumes(svg: Str, action: Str) -> List<Int> {
  panels = svg.cut_text("y='{hauls_top}'").0
  words_of(panels).split_text("|{action}|").list()[1..].map(rest => whole(number(rest.cut(' ').0)))
}

pub data ListedRun { action: Text, from: Int, to: Int, volume: Int }

// Reads the table of dumps and purchases.
pub fn listed_runs(svg: Str) -> List<ListedRun> {
  numbers = texts_of(svg, "cell end")
  texts_of(svg, "cell start")
    .filter(((words, _)) => words is "Dump" | "Buy")
    .map(((action, start)) => {
      [from, to, volume] = numbers
          .filter(((_, at)) => at.y == start.y)
          .map(((words, _)) => whole(number(words.trim_suffix(" yd³"))))
        else panic("a row has three numbers")
      ListedRun { action, from, to, volume }
    })
}
