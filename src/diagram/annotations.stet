// The arrows and labels on the hauls, sites, dumps and purchases.
part of mass_curve

// The largest volumes choose their places first. Among equal ones, it's the hauls, then the dumps,
// the purchases and the sites.
fn annotate(job: Estimate, panel: Panel) -> Html {
  (inside_loops, haul_notes) = mark_hauls(job, panel)
  var skyline = obstacles(job, panel)
  placed = skyline.place(haul_notes + run_notes(job, panel) + site_notes(job, panel))

  // All the lines go behind all the words.
  callouts = placed.nearby + placed.overhead
  var out = inside_loops
  for callout in callouts { out.add(callout.leader) }
  for callout in callouts { out.add(callout.words) }
  out
}

// Returns what a label outside the curve has to keep clear of.
fn obstacles(job: Estimate, panel: Panel) -> Skyline {
  var skyline = Skyline(panel, curve(job, panel))
  for haul in job.plan.hauls { skyline.avoid(balance_line(job, panel, haul)) }
  for used in used_sites(job, panel) { skyline.avoid(site_marks.outline(used.kind, used.point)) }
  skyline
}

// Draws each haul's arrow and label inside its loop, and returns a note for each label that won't
// fit there.
fn mark_hauls(job: Estimate, panel: Panel) -> (Html, List<Note>) {
  var out: Html = "", notes = List<Note>()
  for index, haul in job.plan.hauls {
    shape = measure(job, panel, haul)
    out.add(shape.arrow(haul.direction))
    label = haul_label(index, haul)
    if shape.has_room_for(label) {
      out.add(label.draw(Point((shape.from + shape.to) / 2.0, (shape.middle() + shape.base) / 2.0)))
    } else {
      notes.push(Note { label, target: shape.peak, priority: haul.volume })
    }
  }

  (out, notes)
}

fn haul_label(index: Size, haul: Haul) -> Label {
  average = "avg {haul.average_distance().with_commas()} yd"
  name = match haul.direction {
    :ahead => "{haul_name(index)} →"
    :back => "← {haul_name(index)}"
  }

  Label { class: "label", lines: [name, cubic_yards(haul.volume), average] }
}

// A haul's loop, in pixels. From `from` to `to`, it's over two thirds as tall as at its peak.
data LoopShape { base: F64, peak: Point, from: F64, to: F64 }

fn measure(job: Estimate, panel: Panel, haul: Haul) -> LoopShape {
  loads = job.plan.loads
  offset =
    loads[haul.first..haul.last].find_max_by(load => load.abs()) else panic("a haul has a load")
  peak = haul.first + offset
  var first = peak, last = peak + 1
  while first > haul.first and 3 * loads[first - 1].abs() > 2 * loads[peak].abs() { first -= 1 }
  while last < haul.last and 3 * loads[last].abs() > 2 * loads[peak].abs() { last += 1 }

  peak_x = (panel.x(job.stations[peak]) + panel.x(job.stations[peak + 1])) / 2.0
  LoopShape {
    base: panel.up.at(F64(job.plan.levels[peak])),
    peak: Point(peak_x, panel.up.at(F64(job.plan.surplus[peak]))),
    from: panel.x(job.stations[first]),
    to: panel.x(job.stations[last]),
  }
}

fn LoopShape.middle(self) -> F64 { (@base + @peak.y) / 2.0 }

// A label goes between the arrow and the balance line.
fn LoopShape.has_room_for(self, label: Label) -> Bool {
  @to - @from >= label.width() + 4.0 and (@middle() - @base).abs() >= label.height() + 6.0
}

fn LoopShape.arrow(self, direction: hauls.Direction) -> Html {
  if (@peak.y - @base).abs() < 10.0 or @to - @from < 12.0 { return "" }  // It would be a blot.

  inset = (@to - @from) * 0.08
  match direction {
    :ahead => shapes.arrow(@from + inset, @to - inset, @middle())
    :back => shapes.arrow(@to - inset, @from + inset, @middle())
  }
}

// The dumps come before the purchases.
fn run_notes(job: Estimate, panel: Panel) -> List<Note> {
  runs.find(job).sorted_by(run => Int(run.action)).map(run => run_note(job, panel, run))
}

fn run_note(job: Estimate, panel: Panel, run: Run) -> Note {
  var label = Label { class: run.action.name, lines: [run.action.word, cubic_yards(run.volume)] }
  if run.first < run.last {
    ends = [run.first, run.last].map(end => job.stations[end].position.with_commas())
    label.lines.push("at {ends.join("–")}")
  }

  at = (run.first + run.last + 1) / 2
  halfway = F64(job.plan.levels[at]) - F64(job.plan.dumped[at] - job.plan.bought[at]) / 2.0
  Note { label, target: panel.point(job.stations[at], halfway), priority: run.volume }
}

// A site is often partway along a haul, so its label may have to go beyond the end of that.
const site_reach = 3

fn site_notes(job: Estimate, panel: Panel) -> List<Note> {
  used_sites(job, panel).map(used => Note {
    label: Label { class: used.kind.name, lines: [used.name, cubic_yards(used.volume)] },
    target: used.point,
    priority: used.volume,
    reach: site_reach,
    has_second_try: true,
  })
}
