// Finds room for labels above or below the curve, clear of it and of each other.
import markup
import ./axes { Panel, left, right, sheet_width }
import ./shapes { Point }

const line_height = 14.0
const character_width = 6.6  // An estimate, since the viewer chooses the font.
const clearance = 5.0
const max_leader = 150.0  // From farther away, it's hard to see what a label is about.

pub fn text_width(words: Str) -> F64 { F64(words.char_count()) * character_width }

// The first line is bold.
pub data Label { class: Text, lines: List<Text> }

pub fn Label.width(self) -> F64 {
  @lines.map(line => text_width(line)).max_by(width => width) else panic("a label has a line")
}

pub fn Label.height(self) -> F64 { F64(@lines.size) * line_height }

fn Label.corners(self, center: Point) -> (Point, Point) {
  (across, down) = (@width() / 2.0, @height() / 2.0)
  (Point(center.x - across, center.y - down), Point(center.x + across, center.y + down))
}

pub fn Label.draw(self, center: Point) -> Html {
  var out: Html = ""
  for index, line in @lines {
    baseline = center.y - @height() / 2.0 + F64(index + 1) * line_height - 3.0
    weight = if index == 0 { " bold" } else { "" }
    out.add(shapes.text("{@class} middle{weight}", Point(center.x, baseline), line))
  }

  out
}

// A label that needs room outside the curve, and the point that it's about.
pub data Note {
  label: Label,
  target: Point,
  priority: Int = 0,             // The highest chooses first.
  reach: Int = 1,                // How many times as far as usual it may go on its first try.
  has_second_try: Bool = false,  // If there's no room nearby, it may go anywhere overhead.
}

// The highest and lowest points that are taken in each column of pixels.
pub type Skyline { panel: Panel, tops: List<F64>, bottoms: List<F64> }

pub fn Skyline.new(panel: Panel, curve: [Point]) -> Skyline {
  var skyline = Skyline {
    panel,
    tops: List.filled(sheet_width, panel.bottom()),
    bottoms: List.filled(sheet_width, panel.top()),
  }

  skyline.avoid(curve)
  skyline
}

// A slope is taken a column at a time, which leaves the sky over a valley free.
pub fn Skyline.avoid(edit self, curve: [Point]) {
  for at in 1..curve.size {
    (from, to) = (curve[at - 1], curve[at])
    slope = axes.Scale { low: from.x, high: to.x, start: from.y, end: to.y }
    var reached = from
    for x in column(from.x) + 1..=column(to.x) {
      next = Point(F64(x), slope.at(F64(x)))
      @occupy(reached, next)
      reached = next
    }

    @occupy(reached, to)
  }
}

// Returns the highest point that's taken at `x`.
pub fn Skyline.top_at(self, x: F64) -> Point { Point(x, @tops[column(x)]) }

// Keeps every label above the curve.
pub fn Skyline.fill_below(edit self) { @bottoms = List.filled(sheet_width, @panel.bottom()) }

fn distance(a: Point, b: Point) -> F64 { (a.x - b.x).abs() + (a.y - b.y).abs() }

fn column(x: F64) -> Int { x.to_int_clamped(0, sheet_width - 1) }

fn Skyline.occupy(edit self, from: Point, to: Point) {
  for x in column(from.x)..=column(to.x) {
    @tops[x] = min(@tops[x], min(from.y, to.y))
    @bottoms[x] = max(@bottoms[x], max(from.y, to.y))
  }
}

// Returns the centers at which the label would fit above and below all that's drawn near `x`. Each
// is as close to `y` as it can be.
fn Skyline.openings(self, label: Label, x: F64, y: F64) -> List<Point> {
  (across, down) = (label.width() / 2.0 + clearance, label.height() / 2.0 + clearance)
  if x - across < left or x + across > right { return [] }

  var top = @panel.bottom(), bottom = @panel.top()
  for at in column(x - across)..=column(x + across) {
    top = min(top, @tops[at])
    bottom = max(bottom, @bottoms[at])
  }

  [Point(x, min(y, top - down)), Point(x, max(y, bottom + down))].filter(
    center => @panel.top() + down <= center.y <= @panel.bottom() - down
  )
}

// Takes the opening that's nearest to the note's target and returns its center, if there's one.
fn Skyline.reserve_nearest(edit self, note: Note, openings: [Point]) -> Point? {
  center = try openings.min_by(point => distance(point, note.target))
  (top_left, bottom_right) = note.label.corners(center)
  @occupy(top_left, bottom_right)
  center
}

// The first try, which looks above and below the curve, but keeps the label's center within reach
// of its target.
fn Skyline.reserve_nearby(edit self, note: Note) -> Point? {
  (label, target) = (note.label, note.target)
  across = label.width() / 2.0 + 2.0 * clearance
  var openings = @openings(label, target.x, target.y)
  for halves in 1..=2 * note.reach {
    shift = F64(halves) / 2.0 * across
    openings.append(@openings(label, target.x - shift, target.y))
    openings.append(@openings(label, target.x + shift, target.y))
  }

  openings.retain(center => distance(center, target) <= max_leader * F64(note.reach))
  @reserve_nearest(note, openings)
}

// The second try, which looks for room in the sky that's over or just beside the target, however
// far away that puts the label's center. A long name's center can't be near a station at the end of
// the road, or at the bottom of a valley.
fn Skyline.reserve_overhead(edit self, note: Note) -> Point? {
  (label, target) = (note.label, note.target)
  across = label.width() / 2.0 + clearance
  limit = @panel.top() + label.height() + 2.0 * clearance
  span = 2.0 * across + clearance
  end = column(min(target.x + span, right))
  var openings = List<Point>(), start = column(max(target.x - span, left))
  for at in start..=end {
    if at < end and @tops[at] >= limit { continue }

    // The columns from `start` up to this one all have room above them.
    (low, high) = (F64(start) + 0.5 + across, F64(at) - 0.5 - across)
    if low <= high {
      openings.append(@openings(label, target.x.clamp(low, high), target.y))
    }

    start = at + 1
  }

  @reserve_nearest(note, openings)
}

// A label that has been placed, and the line from it to what it's about.
pub data Callout { leader: Html, words: Html }

// The line ends as near to `toward` as it can without going inside the label.
fn Callout.new(note: Note, center: Point, toward: Point) -> Callout {
  (top_left, bottom_right) = note.label.corners(center)
  edge =
    Point(toward.x.clamp(top_left.x, bottom_right.x), toward.y.clamp(top_left.y, bottom_right.y))
  Callout {
    leader: shapes.line("leader", [note.target, edge]),
    words: Html.join([
      shapes.rectangle("backing", top_left, bottom_right),
      note.label.draw(center),
    ]),
  }
}

// The callouts from each try, in the order that they were placed.
pub data Callouts { nearby: List<Callout> = [], overhead: List<Callout> = [] }

// Every note has its first try before any has its second. One that finds no room is left out.
pub fn Skyline.place(edit self, take notes: List<Note>) -> Callouts {
  notes.sort_by_int(note => -note.priority)
  var placed = Callouts {}, waiting = List<Size>()
  for index, note in notes {
    if @reserve_nearby(note) is some(center) {
      placed.nearby.push(Callout(note, center, toward: Point(center.x, note.target.y)))
    } else if note.has_second_try {
      waiting.push(index)
    }
  }

  for index in waiting {
    note = notes[index]
    center = @reserve_overhead(note) else continue
    placed.overhead.push(Callout(note, center, toward: note.target))
  }

  placed
}
