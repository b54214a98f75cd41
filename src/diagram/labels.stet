// Finds room for labels above or below the curve, clear of it and of each other.
import markup
import ./axes { Panel, left, right, sheet_width }
import ./shapes { Point }

const line_height = 14.0
const character_width = 6.6  // An estimate, since the viewer chooses the font.
const clearance = 5.0
const max_leader = 150.0  // From farther away, it's hard to see what a label is about.

pub fn text_width(words: Str) -> F64 { F64(words.char_count()) * character_width }

// The first line is bold.
pub data Label { class: Text, lines: List<Text> }

pub fn Label.width(self) -> F64 {
  @lines.map(line => text_width(line)).max_by(width => width) else panic("a label has a line")
}

pub fn Label.height(self) -> F64 { F64(@lines.size) * line_height }

fn Label.corners(self, center: Point) -> (Point, Point) {
  (across, down) = (@width() / 2.0, @height() / 2.0)
  (Point(center.x - across, center.y - down), Point(center.x + across, center.y + down))
}

pub fn Label.draw(self, center: Point) -> Html {
  var out: Html = ""
  for index, line in @lines {
    baseline = center.y - @height() / 2.0 + F64(index + 1) * line_height - 3.0
    weight = if index == 0 { " bold" } else { "" }
    out.add(shapes.text("{@class} middle{weight}", Point(center.x, baseline), line))
  }

  out
}

// A label that needs room outside the curve, and the point that it's about.
pub data Note {
  label: Label,
  target: Point,
  priority: Int = 0,             // The highest chooses first.
  reach: Int = 1,                // How many times as far as usual it may go on its first try.
  has_second_try: Bool = false,  // If there's no room nearby, it may go anywhere overhead.
}

// The highest and lowest points that are taken in each column of pixels.
pub type Skyline { panel: Panel, tops: List<F64>, bottoms: List<F64> }

pub fn Skyline.new(panel: Panel, curve: [Point]) -> Skyline {
  var skyline = Skyline {
    panel,
    tops: List.filled(sheet_width, panel.bottom()),
    bottoms: List.filled(sheet_width, panel.top()),
  }

  skyline.avoid(curve)
  skyline
}

// A slope is taken a column at a time, which leaves the sky over a valley free.
pub fn Skyline.avoid(edit self, curve: [Point]) {
  for at in 1..curve.size {
    (from, to) = (curve[at - 1], curve[at])
    slope = axes.Scale { low: from.x, high: to.x, start: from.y, end: to.y }
    var reached = from
    for x in column(from.x) + 1..=column(to.x) {
      next = Point(F64(x), slope.at(F64(x)))
      @occupy(reached, next)
      reached = next
    }

    @occupy(reached, to)
  }
}

// Returns the highest point that's taken at `x`.
pub fn Skyline.top_at(self, x: F64) -> Point { Point(x, @tops[column(x)]) }

// Keeps every label above the curve.
pub fn Skyline.fill_below(edit self) { @bottoms = List.filled(sheet_width, @panel.bottom()) }

fn distance(a: Point, b: Point) -> F64 { (a.x - b.x).abs() + (a.y - b.y).abs() }

fn column(x: F64) -> Int { x.to_int_clamped(0, sheet_width - 1) }

fn Skyline.occupy(edit self, from: Point, to: Point) {
  for x in column(from.x)..=column(to.x) {
    @tops[x] = min(@tops[x], min(from.y, to.y))
    @bottoms[x] = max(@bottoms[x], max(from.y, to.y))
  }
}

// Returns the centers at which the label would fit above and below all that's drawn near `x`. Each
// is as close to `y` as it can be.
fn Skyline.openings(self, label: Label, x: F64, y: F64) -> List<Point> {
  (across, down) = (label.width() / 2.0 + clearance, label.height() / 2.0 + clearance)
  if x - across < left or x + across > right { return [] }

  var top = @panel.bottom(), bottom = @panel.top()
  for at in column(x - across)..=column(x + across) {
    top = min(top, @tops[at])
    bottom = max(bottom, @bottoms[at])
  }

  [Point(x, min(y, top - down)), Point(x, max(y, bottom + down))].filter(
    center => @panel.top() + down <= center.y <= @panel.bottom() - down
  )
}

// Takes the opening that's nearest to the note's target and returns its center, if there's one.
fn Skyline.reserve_nearest(edit self, note: Note, openings: [Point]) -> Point? {
  center = try openings.min_by(point => distance(point, note.target))
  (top_left, bottom_right) = note.label.corners(center)
  @occupy(top_left, bottom_right)
  center
}

// The first try, which looks above and below the curve, but keeps the label's center within reach
// of its target.
fn Skyline.reserve_nearby(edit self, note: Note) -> Point? {
  (label, target) = (note.label, note.target)
  across = label.width() / 2.0 + 2.0 * clearance
  var openings = @openings(label, target.x, target.y)
  for halves in 1..=2 * note.reach {
    shift = F64(halves) / 2.0 * across
    openings.append(@openings(label, target.x - shift, target.y))
    openings.append(@openings(label, target.x + shift, target.y))
  }

  openings.retain(center => distance(center, target) <= max_leader * F64(note.reach))
  @reserve_nearest(note, openings)
}

// The second try, which looks for room in the sky that's over or just beside the target, however
// far away that puts the label's center. A long name's center can't be near a station at the end of
// the road, or at the bottom of a valley.
fn Skyline.reserve_overhead(edit self, note: Note) -> Point? {
  (label, target) = (note.label, note.target)
  across = label.width() / 2.0 + clearance
  limit = @panel.top() + label.height() + 2.0 * clearance
  span = 2.0 * across + clearance
  end = column(min(target.x + span, right))
  var openings = List<Point>(), start = column(max(target.x - span, left))
  for at in start..=end {
    if at < end and @tops[at] >= limit { continue }

    // The columns from `start` up to this one all have room above them.
    (low, high) = (F64(start) + 0.5 + across, F64(at) - 0.5 - across)
    if low <= high {
      openings.append(@openings(label, target.x.clamp(low, high), target.y))
    }

    start = at + 1
  }

  @reserve_nearest(note, openings)
}

// A label that has been placed, and the line from it to what it's about.
pub data Callout { leader: Html, words: Html }

// The line ends as near to `toward` as it can without going inside the label.
fn Callout.new(note: Note, center: Point, toward: Point) -> Callout {
  (top_left, bottom_right) = note.label.corners(center)
  edge =
    Point(toward.x.clamp(top_left.x, bottom_right.x), toward.y.clamp(top_left.y, bottom_right.y))
  Callout {
    leader: shapes.line("leader", [note.target, edge]),
    words: Html.join([
      shapes.rectangle("backing", top_left, bottom_right),
      note.label.draw(center),
    ]),
  }
}

// The callouts from each try, in the order that they were placed.
pub data Callouts { nearby: List<Callout> = [], overhead: List<Callout> = [] }

// Every note has its first try before any has its second. One that finds no room is left out.
pub fn Skyline.place(edit self, take notes: List<Note>) -> Callouts {
  notes.sort_by_int(note => -note.priority)
  var placed = Callouts {}, waiting = List<Size>()
  for index, note in notes {
    if @reserve_nearby(note) is some(center) {
      placed.nearby.push(Callout(note, center, toward: Point(center.x, note.target.y)))
    } else if note.has_second_try {
      waiting.push(index)
    }
  }

  for index in waiting {
    note = notes[index]
    center = @reserve_overhead(note) else continue
    placed.overhead.push(Callout(note, center, toward: note.target))
  }

  placed
}

type Across = Int where 200 <= it <= 400

test "labels overlap neither the curve nor each other" (first: Across, rest: List<Across>) {
  scale = axes.Scale { low: 0.0, high: 1.0, start: 400.0, end: 0.0 }
  var skyline =
    Skyline(Panel { across: scale, up: scale }, [Point(left, 200.0), Point(right, 200.0)])
  label = Label { class: "", lines: ["H1", "500 yd³"] }
  var placed = List<Point>()
  for x in [first] + rest {
    center =
      skyline.reserve_nearby(Note { label: copy label, target: Point(F64(x), 200.0) }) else continue
    expect (center.y - 200.0).abs() > label.height() / 2.0
    for other in placed {
      expect (other.x - center.x).abs() > label.width()
        or (other.y - center.y).abs() > label.height()
    }

    placed.push(center)
  }

  expect not placed.is_empty()
}

test "a label stays clear of both sides of a valley or a hill" (x: Across, y: Across) {
  scale = axes.Scale { low: 0.0, high: 1.0, start: 600.0, end: 0.0 }
  bend = Point(F64(x), F64(y))
  line = [Point(190.0, 300.0), bend, Point(410.0, 300.0)]
  var skyline = Skyline(Panel { across: scale, up: scale }, line)
  label = Label { class: "", lines: ["Mill Creek"] }
  center =
    skyline.reserve_nearby(Note { label, target: bend }) else panic("the panel is almost empty")
  for end in [line[0], line[2]] {
    for percent in 0..=100 {
      along = F64(percent) / 100.0
      expect (bend.x + along * (end.x - bend.x) - center.x).abs() > label.width() / 2.0
        or (bend.y + along * (end.y - bend.y) - center.y).abs() > label.height() / 2.0
    }
  }
}

type Anywhere = Int where 110 <= it <= 1350

test "a name fits in clear of all that's drawn, unless there's no room over or beside its place" (
  towers: List<Anywhere>,
  place: Anywhere,
  size: u8,
) {
  scale = axes.Scale { low: 0.0, high: 1.0, start: 250.0, end: 0.0 }
  var skyline =
    Skyline(Panel { across: scale, up: scale }, [Point(left, 200.0), Point(right, 200.0)])
  skyline.fill_below()
  for x in towers { skyline.avoid([Point(F64(x), 200.0), Point(F64(x), 20.0)]) }
  label = Label { class: "", lines: ["a".repeat(1 + Int(size))] }
  (target, half) = (Point(F64(place), 200.0), label.width() / 2.0)
  if skyline.reserve_overhead(Note { label, target }) is some(center) {
    expect left < center.x - half and center.x + half < right and 0.0 < center.y < 190.0
    expect (center.x - target.x).abs() <= half + 12.0
    expect towers.all(x => (F64(x) - center.x).abs() > half)
    return
  }

  for x in 0..sheet_width {
    if (F64(x) - target.x).abs() > half { continue }
    expect ([100, 1360] + towers.map(tower => Int(tower))).any(
      wall => F64((wall - x).abs()) < half + 7.0
    )
  }
}

test "the highest priority chooses first, and only a note that has a second try gets one" {
  scale = axes.Scale { low: 0.0, high: 1.0, start: 250.0, end: 0.0 }
  var skyline =
    Skyline(Panel { across: scale, up: scale }, [Point(left, 200.0), Point(right, 200.0)])
  short = Note { label: Label { class: "", lines: ["H1"] }, target: Point(700.0, 200.0) }
  urgent = Note { ..short, label: Label { class: "", lines: ["H2"] }, priority: 1 }
  has_second_try = each(false, true)
  long = Note {
    label: Label { class: "", lines: ["a".repeat(60)] },
    target: Point(left, 200.0),
    has_second_try,
  }

  placed = skyline.place([long, short, urgent])
  expect placed.nearby.map(callout => callout.words.xml().contains(">H2<")) == [true, false]
  expect placed.overhead.size == if has_second_try { 1 } else { 0 }
}
