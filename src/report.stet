// Writes an estimate as plain text.
import unicode
import ./costs { Costs, haul_cost, site_cost }
import ./estimate { Estimate }

pub fn write(job: Estimate) -> Text {
  var sections: List<Text> = [haul_table(job)]
  if not job.plan.sites.is_empty() { sections.push(site_table(job)) }
  (sections + [dump_and_buy_table(job), soil_balance(job), cost_table(job)]).join("\n")
}

pub const haul_headings: List<Text> = [
  "Haul", "Direction", "From", "To", "Volume", "Average", "Cost",
]

pub fn haul_name(index: Size) -> Text { "H{index + 1}" }

pub fn haul_cells(job: Estimate, index: Size) -> List<Text> {
  haul = job.plan.hauls[index]
  [
    haul_name(index),
    haul.direction.name,
    job.stations[haul.origin()].position.with_commas(),
    job.stations[haul.destination()].position.with_commas(),
    cubic_yards(haul.volume),
    "{haul.average_distance().with_commas()} yd",
    "{haul_cost(job, haul)}",
  ]
}

fn haul_table(job: Estimate) -> Text {
  limit = "Hauling pays for up to {job.rates.longest_haul().with_commas()} yd.\n"
  if job.plan.hauls.is_empty() { return "{limit}Nothing is hauled.\n" }

  rows = [haul_headings] + List.filled_by(job.plan.hauls.size, index => haul_cells(job, index))
  "{limit}\n{unicode.format_table(rows, [:left, :left, :right, :right, :right, :right, :right])}"
}

pub const site_headings: List<Text> = ["Site", "Kind", "Station", "Volume", "Capacity", "Cost"]

pub fn site_cells(job: Estimate, index: Size) -> List<Text> {
  site = job.plan.sites[index]
  [
    site.name,
    site.kind.name,
    job.stations[site.at].position.with_commas(),
    cubic_yards(job.plan.volumes[index]),
    site.capacity.map(most => cubic_yards(most)) else "unlimited",
    "{site_cost(job, index)}",
  ]
}

fn site_table(job: Estimate) -> Text {
  rows = [site_headings] + List.filled_by(job.plan.sites.size, index => site_cells(job, index))
  unicode.format_table(rows, [:left, :left, :right, :right, :right, :right])
}

// Stands in for an empty table of dumps and purchases at the flat prices.
pub fn nothing_dumped_or_bought(job: Estimate) -> Text {
  if job.plan.sites.is_empty() { return "Nothing is dumped or bought." }
  "Nothing else is dumped or bought."
}

fn dump_and_buy_table(job: Estimate) -> Text {
  var rows: List<List<Text>> = [["", "Station", "Volume"]]
  for at, station in job.stations {
    for (action, volume) in [("Dump", job.plan.dumped[at]), ("Buy", job.plan.bought[at])] {
      if volume > 0 {
        rows.push([action, station.position.with_commas(), cubic_yards(volume)])
      }
    }
  }

  if rows.size == 1 { return "{nothing_dumped_or_bought(job)}\n" }
  unicode.format_table(rows, [:left, :right, :right])
}

fn soil_balance(job: Estimate) -> Text {
  """
    {cubic_yards(job.totals.cut)} of cut shrinks by {shrinkage_percent(job)} when it's packed.
    {balance_equation(job)}

    """
}

fn cost_table(job: Estimate) -> Text {
  bill = Costs(job)
  rows: List<List<Text>> = [
    ["Digging", "{bill.digging}"],
    ["Hauling", "{bill.hauling}"],
    ["Dumping", "{bill.dumping}"],
    ["Buying", "{bill.buying}"],
    ["Total", "{bill.total()}"],
  ]

  unicode.format_table(rows, [:left, :right])
}

pub fn balance_equation(job: Estimate) -> Text {
  totals = job.totals
  sources = "{cubic_yards(totals.dug)} dug + {cubic_yards(totals.bought)} bought"
  "{sources} = {cubic_yards(totals.placed)} placed + {cubic_yards(totals.dumped)} dumped"
}

pub fn shrinkage_percent(job: Estimate) -> Text { "{job.loss.text().without_trailing_zeros()}%" }

pub fn cubic_yards(volume: Int) -> Text { "{volume.with_commas()} yd³" }
