// The tables under the panels. They have every haul, site, dump and purchase, even one that's too
// crowded to have a label.
import markup
import ../estimate { Estimate }
import ../report
import ../runs { Run }
import ./axes { left, right }
import ./labels
import ./shapes { Point }
import ./site_marks

const row_height = 22

// Where each column of the table of hauls is anchored. The dumps and purchases line up with them.
const columns: [(F64, Str); 7] = [
  (left + 32.0, "start"),
  (left + 140.0, "start"),
  (left + 400.0, "end"),
  (left + 580.0, "end"),
  (left + 820.0, "end"),
  (left + 1020.0, "end"),
  (right, "end"),
]

// The sites' names need more room than the hauls'. The later columns line up with theirs.
const site_columns: [(F64, Str); 6] = [
  columns[0],
  (left + 460.0, "start"),
  columns[3],
  columns[4],
  columns[5],
  columns[6],
]

const name_width = 410.0

// Returns the height of a table with this many rows under its headings.
pub fn height(rows: Size) -> Int { (rows + 1) * row_height }

pub fn draw_hauls(job: Estimate, top: Int) -> Html {
  if job.plan.hauls.is_empty() {
    return shapes.text("note", Point(left, F64(top)), "Nothing is hauled.")
  }

  var out = row(report.haul_headings, "bold", F64(top))
  for index, haul in job.plan.hauls {
    y = F64(top + (index + 1) * row_height)
    out.add(
      shapes.rectangle(haul.direction.name, Point(left, y - 10.0), Point(left + 22.0, y + 2.0))
    )
    out.add(row(report.haul_cells(job, index), "cell", y))
  }

  out
}

pub fn draw_sites(job: Estimate, top: Int) -> Html {
  if job.plan.sites.is_empty() { return "" }

  var out = row(report.site_headings, "bold", F64(top), site_columns)
  for index, site in job.plan.sites {
    y = F64(top + (index + 1) * row_height)
    out.add(site_marks.draw(site.kind, Point(left + 11.0, y - 4.0)))
    var cells = report.site_cells(job, index)
    if labels.text_width(site.name) > name_width {
      name = replace(edit cells[0], "")
      out.add(shapes.squeezed_text("cell start", Point(site_columns[0].0, y), name, name_width))
    }

    out.add(row(cells, "cell", y, site_columns))
  }

  out
}

pub fn draw_runs(job: Estimate, listed: [Run], top: Int) -> Html {
  if listed.is_empty() {
    return shapes.text("note", Point(left, F64(top)), report.nothing_dumped_or_bought(job))
  }

  var out = row(["", "", "From", "To", "Volume"], "bold", F64(top))
  for index, run in listed {
    y = F64(top + (index + 1) * row_height)
    from = job.stations[run.first].position.with_commas()
    to = job.stations[run.last].position.with_commas()
    out.add(shapes.line(run.action.name, [Point(left, y - 4.0), Point(left + 22.0, y - 4.0)]))
    out.add(row([run.action.word, "", from, to, report.cubic_yards(run.volume)], "cell", y))
  }

  out
}

fn row(cells: [Text], class: Str, y: F64, anchors: [(F64, Str)] = columns) -> Html {
  var out = shapes.line("rule", [Point(left, y + 7.0), Point(right, y + 7.0)])
  for at, cell in cells {
    (x, anchor) = anchors[at]
    if not cell.is_empty() { out.add(shapes.text("{class} {anchor}", Point(x, y), cell)) }
  }

  out
}
