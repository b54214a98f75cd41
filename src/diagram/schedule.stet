// The table under the panels. It has every haul, even one that's too crowded to have a label.
import markup
import ../estimate { Estimate }
import ../report
import ./axes { left, right }
import ./shapes { Point }

const row_height = 22

// Where each of the report's columns is anchored.
const columns: [(F64, Str); 7] = [
  (left + 32.0, "start"),
  (left + 140.0, "start"),
  (left + 400.0, "end"),
  (left + 580.0, "end"),
  (left + 820.0, "end"),
  (left + 1020.0, "end"),
  (right, "end"),
]

pub fn height(job: Estimate) -> Int { (job.plan.hauls.size + 1) * row_height }

pub fn draw(job: Estimate, top: Int) -> Html {
  if job.plan.hauls.is_empty() {
    return shapes.text("note", Point(left, F64(top)), "Nothing is hauled.")
  }

  var out = row(report.haul_headings, "bold", F64(top))
  for index, haul in job.plan.hauls {
    y = F64(top + (index + 1) * row_height)
    out.add(
      shapes.rectangle(haul.direction.name, Point(left, y - 10.0), Point(left + 22.0, y + 2.0))
    )
    out.add(row(report.haul_cells(job, index), "cell", y))
  }

  out
}

fn row(cells: [Text], class: Str, y: F64) -> Html {
  var out = shapes.line("rule", [Point(left, y + 7.0), Point(right, y + 7.0)])
  for at, (x, anchor) in columns {
    out.add(shapes.text("{class} {anchor}", Point(x, y), cells[at]))
  }

  out
}
