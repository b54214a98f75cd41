// Where the panels are on the sheet, and their scales and grids.
import markup
import ../route { Station }
import ./shapes { Point }

pub const sheet_width = 1400
pub const left = 100.0
pub const right = 1360.0

// Maps values from `low` to `high` onto pixels from `start` to `end`.
pub data Scale { low: F64, high: F64, start: F64, end: F64 }

pub fn Scale.at(self, value: F64) -> F64 {
  @start + (value - @low) / (@high - @low) * (@end - @start)
}

// Returns round whole numbers that split the scale into at most `parts`.
fn Scale.ticks(self, parts: Int) -> List<Int> {
  step = round_step((@high - @low) / F64(parts))
  first = (@low / F64(step)).ceil().to_int() else panic("scales are finite")
  last = (@high / F64(step)).floor().to_int() else panic("scales are finite")
  List.filled_by(last - first + 1, i => (first + i) * step)
}

// Returns the first of 1, 2, 5, 10, 20 and so on that's at least `least`.
fn round_step(least: F64) -> Int {
  var power = 1
  loop {
    for digit in [1, 2, 5] {
      if F64(digit * power) >= least { return digit * power }
    }

    power *= 10
  }
}

// A plot with stations across it.
pub data Panel { across: Scale, up: Scale }

// Fits the panel to `values`, and adds `margin` times their range above and below.
pub fn Panel.new(stations: [Station], values: [F64], top: F64, bottom: F64, margin: F64) -> Panel {
  (first, last) = (F64(stations[0].position), F64(stations[stations.size - 1].position))
  low = values.min_by(value => value) else panic("a panel has something to show")
  high = values.max_by(value => value) else panic("a panel has something to show")

  // The margins are never 0, so even a lone station or a flat line has a scale.
  beside = max((last - first) * 0.012, 0.1)
  above = max((high - low) * margin, 1.0)
  Panel {
    across: Scale { low: first - beside, high: last + beside, start: left, end: right },
    up: Scale { low: low - above, high: high + above, start: bottom, end: top },
  }
}

pub fn Panel.top(self) -> F64 { @up.end }
pub fn Panel.bottom(self) -> F64 { @up.start }
pub fn Panel.x(self, station: Station) -> F64 { @across.at(F64(station.position)) }

pub fn Panel.point(self, station: Station, value: F64) -> Point {
  Point(@x(station), @up.at(value))
}

// Draws the panel's background, its title and its station axis.
pub fn Panel.frame(self, title: Str) -> Html {
  var out = shapes.rectangle("panel", Point(left, @top()), Point(right, @bottom()))
  out.add(shapes.text("heading", Point(left, @top() - 10.0), title))
  for position in @across.ticks(14) {
    x = @across.at(F64(position))
    out.add(shapes.line("grid", [Point(x, @top()), Point(x, @bottom())]))
    out.add(shapes.text("muted middle", Point(x, @bottom() + 18.0), "{position.with_commas()} yd"))
  }

  out
}

// A number that's too long for the margin is written with an exponent, as in 2.5e12.
fn tick_text(value: Int) -> Text {
  exponent = "{value.abs()}".size - 1
  if exponent < 11 { return value.with_commas() }
  "{F64(value) / F64(10.pow(exponent))}e{exponent}"
}

pub fn Panel.value_axis(self, parts: Int) -> Html {
  var out: Html = ""
  for value in @up.ticks(parts) {
    y = @up.at(F64(value))
    out.add(shapes.line("grid", [Point(left, y), Point(right, y)]))
    out.add(shapes.text("muted end", Point(left - 8.0, y + 4.0), tick_text(value)))
  }

  out
}

pub fn Panel.barriers(self, stations: [Station]) -> Html {
  var out: Html = ""
  for station in stations {
    if not station.is_impassable { continue }
    out.add(shapes.line("barrier", [Point(@x(station), @top()), Point(@x(station), @bottom())]))
  }

  out
}

expect Scale { low: -130.0, high: 420.0, start: 0.0, end: 1.0 }.ticks(6)
  == [-100, 0, 100, 200, 300, 400]

expect Scale { low: 6.9, high: 7.1, start: 0.0, end: 1.0 }.ticks(6) == [7]
expect Scale { low: 10.0, high: 20.0, start: 400.0, end: 200.0 }.at(12.5) == 350.0
