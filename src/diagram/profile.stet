// The upper panel: the ground, the finished road, and the cuts and fills between them.
import markup
import ../estimate { Estimate }
import ../hauls { Haul }
import ../report { haul_name }
import ../route { Station }
import ./axes { Panel }
import ./labels { Label, Note, Skyline }
import ./shapes { Point }

// The heights at each station, where they're known.
data Heights { ground: List<F64?>, grade: List<F64?> }

fn surveyed_heights(stations: [Station]) -> Heights {
  Heights {
    ground: stations.map(station => station.ground),
    grade: stations.map(station => station.grade),
  }
}

// Suggests the ground's shape above a level road, from the hundredths of a cubic yard for each
// yard of road.
fn sketched_heights(stations: [Station]) -> Heights {
  var heights = Heights { ground: [], grade: [] }
  for at, station in stations {
    (before, after) = (max(at - 1, 0), min(at + 1, stations.size - 1))
    span = F64(stations[after].position - stations[before].position)
    spacing = if before == after { 1.0 } else { span / F64(after - before) }
    heights.ground.push(F64(station.cut.units - station.fill.units) / spacing)
    heights.grade.push(0.0)
  }

  heights
}

pub fn draw(job: Estimate, top: F64, bottom: F64) -> Html {
  stations = job.stations
  is_surveyed = stations.count(station => station.ground is not none) >= 2
  heights = if is_surveyed { surveyed_heights(stations) } else { sketched_heights(stations) }
  known = (heights.ground + heights.grade).filter_map(height => height)
  panel = Panel(stations, known, top, bottom, 0.3)
  (ground, grade) =
    (trace_heights(stations, panel, heights.ground), trace_heights(stations, panel, heights.grade))

  var out = panel.frame(
    if is_surveyed { "Ground profile" } else { "Ground profile, sketched from the volumes" }
  )
  if is_surveyed { out.add(panel.value_axis(6)) }
  out.add(earth(panel, ground, grade))
  out.add(shapes.line("ground", ground))
  out.add(shapes.line("grade", grade))
  out.add(panel.barriers(stations))
  for index, haul in job.plan.hauls { out.add(reach(stations, panel, index, haul)) }
  out.add(place_names(stations, panel, ground, grade))
  out
}

fn trace_heights(stations: [Station], panel: Panel, heights: [F64?]) -> List<Point> {
  var points = List<Point>()
  for at, station in stations {
    if heights[at] is some(height) { points.push(panel.point(station, height)) }
  }

  points
}

// Returns the area between `line` and the panel's edge at `y`.
fn swept(line: [Point], y: F64) -> List<Point> {
  if line.is_empty() { return [] }
  [Point(line[0].x, y)] + line + [Point(line[line.size - 1].x, y)]
}

// A cut is below the ground and above the road, and a fill is the other way around.
fn earth(panel: Panel, ground: [Point], grade: [Point]) -> Html {
  underground = swept(ground, panel.bottom())
  cut = shapes.area("cut", swept(grade, panel.top()))
  fill = shapes.area("fill", swept(grade, panel.bottom()))
  """
    <clipPath id='underground'>{shapes.area("", underground)}</clipPath>
    <clipPath id='sky'>{shapes.area("", swept(ground, panel.top()))}</clipPath>
    {shapes.area("earth", underground)}<g class='underground'>{cut}</g><g class='sky'>{fill}</g>

    """
}

// Draws a pointed band under the stretch of road that a haul covers.
fn reach(stations: [Station], panel: Panel, index: Size, haul: Haul) -> Html {
  (tail, tip) = (panel.x(stations[haul.origin()]), panel.x(stations[haul.destination()]))
  neck = tip + (tail - tip).clamp(-10.0, 10.0)
  y = panel.bottom() - 16.0
  corners = [
    Point(tail, y - 9.0),
    Point(neck, y - 9.0),
    Point(tip, y),
    Point(neck, y + 9.0),
    Point(tail, y + 9.0),
  ]
  var out = shapes.area("reach {haul.direction.name}", corners)
  label = Label { class: "label", lines: [haul_name(index)] }
  if (tail - neck).abs() > label.width() { out.add(label.draw(Point((tail + neck) / 2.0, y))) }
  out
}

fn place_names(stations: [Station], panel: Panel, ground: [Point], grade: [Point]) -> Html {
  // Beyond the first and last heights, names are placed as if the ground were level.
  (start, end) = (Point(axes.left, ground[0].y), Point(axes.right, ground[ground.size - 1].y))
  var skyline = Skyline(panel, [start] + ground + [end])
  skyline.avoid(grade)
  skyline.fill_below()
  notes = stations.filter_map(station => {
    label = try station_label(station)
    Note { label, target: skyline.top_at(panel.x(station)), has_second_try: true }
  })

  // A name overhead is drawn before the names that it's over, so that its line goes behind them.
  placed = skyline.place(notes)
  var out: Html = ""
  for callout in placed.overhead.reversed() + placed.nearby {
    out.add(Html.join([callout.leader, callout.words]))
  }

  out
}

fn station_label(station: Station) -> Label? {
  name: List<Text> = if station.name.is_empty() { [] } else { [station.name] }
  if station.is_impassable {
    return Label { class: "barrier", lines: name + ["impassable"] }
  }

  if name.is_empty() { none } else { Label { class: "label", lines: name } }
}
