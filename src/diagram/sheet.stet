// Draws an estimate as one SVG sheet.
import markup
import ../costs { Costs }
import ../estimate { Estimate }
import ../report
import ../runs
import ../sites
import ./axes { left, right, sheet_width }
import ./mass_curve
import ./profile
import ./schedule
import ./shapes { Point }
import ./site_marks

const style: Html = embed "style.html"

internal const profile_top = 145.0
internal const profile_bottom = 395.0
internal const curve_top = 460.0
internal const curve_bottom = 960.0
internal const hauls_top = 1020
const table_gap = 22

pub fn draw(job: Estimate) -> Text {
  listed = runs.find(job)
  has_sites = not job.plan.sites.is_empty()
  sites_top = hauls_top + schedule.height(job.plan.hauls.size) + table_gap
  runs_top = sites_top
    + if has_sites { schedule.height(job.plan.sites.size) + table_gap } else { 0 }
  height = runs_top + schedule.height(listed.size) + 16
  paper = shapes.rectangle("paper", Point(0.0, 0.0), Point(F64(sheet_width), F64(height)))
  site_keys: List<LegendKey> = if has_sites { [:pit, :tip] } else { [] }
  parts = Html.join([
    style,
    if has_sites { site_marks.style } else { "" },
    paper,
    header(job),
    profile.draw(job, profile_top, profile_bottom),
    mass_curve.draw(job, curve_top, curve_bottom),
    legend([:cut, :fill, :grade], profile_top - 14.0),
    legend([LegendKey.ahead, :back, :balance] + site_keys + [:dump, :buy], curve_top - 14.0),
    schedule.draw_hauls(job, hauls_top),
    schedule.draw_sites(job, sites_top),
    schedule.draw_runs(job, listed, runs_top),
  ])
  sheet: Html = """
    <svg xmlns="http://www.w3.org/2000/svg" width="{sheet_width}" height="{height}" viewBox="0 0 {sheet_width} {height}">
    <title>Earth hauling diagram</title>
    {parts}</svg>

    """
  sheet.xml()
}

fn header(job: Estimate) -> Html {
  bill = Costs(job)
  moving = "Digging {bill.digging} · Hauling {bill.hauling}"
  trading = "Dumping {bill.dumping} · Buying {bill.buying}"
  limit = "hauling pays for up to {job.rates.longest_haul().with_commas()} yd"
  Html.join([
    shapes.text("title", Point(left, 52.0), "Earth hauling diagram"),
    shapes.text("note", Point(left, 78.0), report.balance_equation(job)),
    shapes.text(
      "note",
      Point(left, 98.0),
      "Soil shrinks by {report.shrinkage_percent(job)}, and {limit}",
    ),
    shapes.text("title end", Point(right, 52.0), "{bill.total()}"),
    shapes.text("note end", Point(right, 78.0), moving),
    shapes.text("note end", Point(right, 98.0), trading),
  ])
}

type Swatch = area | line | mark(sites.Kind)

// Each case is named after its class in the style.
table LegendKey | words: Str     | swatch: Swatch | width: F64 {
  cut           | "Cut"          | :area          | 72.0
  fill          | "Fill"         | :area          | 70.0
  grade         | "Road"         | :line          | 58.0
  ahead         | "Hauled ahead" | :area          | 130.0
  back          | "Hauled back"  | :area          | 122.0
  balance       | "Balance line" | :line          | 120.0
  pit           | "From a pit"   | :mark(:pit)    | 104.0
  tip           | "To a tip"     | :mark(:tip)    | 92.0
  dump          | "Dumped"       | :line          | 100.0
  buy           | "Bought"       | :line          | 70.0
}

fn legend(keys: [LegendKey], y: F64) -> Html {
  var out: Html = "", x = right
  for key in reverse keys {
    x -= key.width
    out.add(match key.swatch {
      :area => shapes.rectangle(key.name, Point(x, y - 6.0), Point(x + 22.0, y + 6.0))
      :line => shapes.line(key.name, [Point(x, y), Point(x + 22.0, y)])
      :mark(kind) => site_marks.draw(kind, Point(x + 15.0, y))
    })

    out.add(shapes.text("muted", Point(x + 28.0, y + 4.0), key.words))
  }

  out
}
