// Adds up a plan's volumes and what they cost.
import ./hauls { Haul }
import ./planning { Plan }
import ./prices { Price, Prices }
import ./route { Route, Station }
import ./shrinkage { Shrinkage }

// Cubic yards over the whole route. All but `cut` are packed.
pub data Totals { cut: Int, dug: Int, bought: Int, placed: Int, dumped: Int }

// All that the report and the diagram show. Other modules can't make or change one.
pub type Estimate {
  pub readonly stations: List<Station>,
  pub readonly loss: Shrinkage,
  pub readonly rates: Prices,
  pub readonly plan: Plan,
  pub readonly totals: Totals,
}
  claim planning.is_consistent(@stations, @plan)
  // The totals are the route's and the plan's own.
  claim @totals.cut == @stations.sum(station => station.cut)
  claim @totals.placed == @stations.sum(station => station.fill)
  claim @totals.dug == @plan.packed.sum()
  claim @totals.bought == @plan.bought.sum()
  claim @totals.dumped == @plan.dumped.sum()

pub fn Estimate.new(road: Route, loss: Shrinkage, rates: Prices) -> Estimate {
  claim identical(result.stations, road.stations) and result.loss == loss and result.rates == rates
  claim result.plan == planning.cheapest_plan(road, loss, rates)
  claim -5_000 <= shrinkage.rounding_error(result.totals.dug, result.totals.cut, loss) <= 5_000
  claim result.totals.dug + result.totals.bought == result.totals.placed + result.totals.dumped

  plan = planning.cheapest_plan(road, loss, rates)
  totals = Totals {
    cut: road.stations.sum(station => station.cut),
    dug: plan.packed.sum(),
    bought: plan.bought.sum(),
    placed: road.stations.sum(station => station.fill),
    dumped: plan.dumped.sum(),
  }

  Estimate { stations: road.stations, loss, rates, plan, totals }
}

// A Decimal would be too narrow for the largest volumes at the highest prices.
pub data Money { cents: i128 } where cents >= 0

pub Money is Shown {
  fn text(self) -> Text {
    "${(@cents / 100).text().with_commas()}.{Int(@cents % 100).zero_pad(2)}"
  }
}

// Rounds half a cent up. A price's unit is a hundredth of a cent.
fn charge(quantity: i128, price: Price) -> Money {
  Money { cents: (quantity * price.units + 50) / 100 }
}

pub data Costs { digging: Money, hauling: Money, dumping: Money, buying: Money }

pub fn Costs.total(self) -> Money {
  Money { cents: @digging.cents + @hauling.cents + @dumping.cents + @buying.cents }
}

pub fn Estimate.haul_cost(self, haul: Haul) -> Money { charge(haul.work, @rates.haul) }

// Each haul is rounded before it's added, so that the printed costs add up.
pub fn Estimate.costs(self) -> Costs {
  var hauling: i128 = 0
  for haul in @plan.hauls { hauling += @haul_cost(haul).cents }
  Costs {
    digging: charge(@totals.cut, @rates.dig),
    hauling: Money { cents: hauling },
    dumping: charge(@totals.dumped, @rates.dump),
    buying: charge(@totals.bought, @rates.buy),
  }
}

expect charge(123_456_789, 0.01).text() == "$1,234,567.89"
expect charge(49, 0.0001).text() == "$0.00"
expect charge(50, 0.0001).text() == "$0.01"
