// The lower panel: the running surplus, its balance lines and the hauls between them.
//
// Volumes sit at stations, so the curve is drawn in steps. That keeps each haul's shaded area in
// exact proportion to its cost, and its width to its true reach, which a smoothed curve wouldn't.
part annotations

import markup
import ../estimate { Estimate }
import ../hauls { Haul }
import ../report { cubic_yards, haul_name }
import ../runs { Run }
import ../sites { Kind }
import ./axes { Panel }
import ./labels { Label, Note, Skyline }
import ./shapes { Point }
import ./site_marks

pub fn draw(job: Estimate, top: F64, bottom: F64) -> Html {
  values = job.plan.surplus.map(volume => F64(volume)) + [0.0]
  panel = Panel(job.stations, values, top, bottom, 0.17)
  var out = panel.frame("Running surplus, in packed yd³")
  out.add(panel.value_axis(10))
  out.add(panel.barriers(job.stations))
  for haul in job.plan.hauls { out.add(shading(job, panel, haul)) }
  out.add(shapes.line("curve", curve(job, panel)))
  for haul in job.plan.hauls {
    out.add(shapes.line("balance", balance_line(job, panel, haul)))
  }

  out.add(dumps_and_purchases(job, panel))
  out.add(annotate(job, panel))
  for used in used_sites(job, panel) { out.add(site_marks.draw(used.kind, used.point)) }
  out
}

data UsedSite { name: Text, kind: Kind, volume: Int, point: Point }

// A site is marked where the curve leaves its station, since it may make no step there of its own.
fn used_sites(job: Estimate, panel: Panel) -> List<UsedSite> {
  var used = List<UsedSite>()
  for index, site in job.plan.sites {
    volume = job.plan.volumes[index]
    if volume == 0 { continue }
    point = panel.point(job.stations[site.at], F64(job.plan.surplus[site.at]))
    used.push(UsedSite { name: site.name, kind: site.kind, volume, point })
  }

  used
}

// Returns the corners of the curve between two stations.
fn steps(job: Estimate, panel: Panel, first: Size, last: Size) -> List<Point> {
  var corners = List<Point>()
  for at in first..last {
    surplus = F64(job.plan.surplus[at])
    corners.push(panel.point(job.stations[at], surplus))
    corners.push(panel.point(job.stations[at + 1], surplus))
  }

  corners
}

fn curve(job: Estimate, panel: Panel) -> List<Point> {
  last = job.stations.size - 1
  start = panel.point(job.stations[0], 0.0)
  end = panel.point(job.stations[last], F64(job.plan.surplus[last]))
  [start] + steps(job, panel, 0, last) + [end]
}

fn balance_line(job: Estimate, panel: Panel, haul: Haul) -> [Point; 2] {
  level = F64(job.plan.levels[haul.first])
  [panel.point(job.stations[haul.first], level), panel.point(job.stations[haul.last], level)]
}

fn shading(job: Estimate, panel: Panel, haul: Haul) -> Html {
  [start, end] = balance_line(job, panel, haul)
  shapes.area(
    "haul {haul.direction.name}",
    [start] + steps(job, panel, haul.first, haul.last) + [end],
  )
}

// Marks the parts of the curve that no haul balances.
fn dumps_and_purchases(job: Estimate, panel: Panel) -> Html {
  var out: Html = "", before = 0
  for at, level in job.plan.levels {
    if level == before { continue }
    ends = [before, level].map(volume => panel.point(job.stations[at], F64(volume)))
    out.add(shapes.line(if level > before { "dump" } else { "buy" }, ends))
    before = level
  }

  out
}
