// Adds up a plan's volumes and what they cost.
import sorted
import ./hauls { Haul }
import ./planning { Plan }
import ./prices { Price, Prices }
import ./route { Route, Station }
import ./shrinkage { Shrinkage }

// Cubic yards over the whole route. All but `cut` are packed.
pub data Totals { cut: Int, dug: Int, bought: Int, placed: Int, dumped: Int }

// All that the report and the diagram show. Other modules can't make or change one.
pub type Estimate {
  pub readonly stations: List<Station>,
  pub readonly loss: Shrinkage,
  pub readonly rates: Prices,
  pub readonly plan: Plan,
  pub readonly totals: Totals,
}
  claim planning.is_consistent(@stations, @plan)
  // The totals are the route's and the plan's own.
  claim @totals.cut == @stations.sum(station => station.cut)
  claim @totals.placed == @stations.sum(station => station.fill)
  claim @totals.dug == @plan.packed.sum()
  claim @totals.bought == @plan.bought.sum()
  claim @totals.dumped == @plan.dumped.sum()
  // No station both dumps and buys.
  claim every i in 0..@stations.size { @plan.dumped[i] == 0 or @plan.bought[i] == 0 }
  // The hauls that are charged for are the loads that are carried.
  claim every haul in @plan.hauls { haul.work > 0 }
  claim @plan.hauls.sum(haul => haul.work) * @rates.haul.units
    == planning.hauling_cost(@stations, @rates, @plan.loads, @plan.loads.size)
  // A plan that ignored a barrier could also cost no more than any that respects it.
  claim planning.respects_barriers(@stations, @plan.loads)
  claim planning.is_cheapest(@stations, @rates, @plan)
  // These keep the costs in range.
  claim @totals.cut >= 0 and @totals.dumped >= 0 and @totals.bought >= 0
  claim @plan.hauls.sum(haul => haul.work) <= planning.max_work

pub fn Estimate.new(road: Route, loss: Shrinkage, rates: Prices) -> Estimate {
  claim never panics except [sorted.SortedMap.count_one_more]
  claim terminates
  claim identical(result.stations, road.stations) and result.loss == loss and result.rates == rates
  claim result.plan == planning.cheapest_plan(road, loss, rates)
  claim -5_000 <= shrinkage.rounding_error(result.totals.dug, result.totals.cut, loss) <= 5_000
  claim result.totals.dug + result.totals.bought == result.totals.placed + result.totals.dumped

  plan = planning.cheapest_plan(road, loss, rates)
  proof route.stations_are_few(road)
  totals = Totals {
    cut: road.stations.sum(station => station.cut),
    dug: plan.packed.sum(),
    bought: plan.bought.sum(),
    placed: road.stations.sum(station => station.fill),
    dumped: plan.dumped.sum(),
  }

  Estimate { stations: road.stations, loss, rates, plan, totals }
}

// A Decimal would be too narrow for the largest volumes at the highest prices.
pub data Money { cents: i128 } where cents >= 0

pub Money is Shown {
  fn text(self) -> Text {
    "${(@cents / 100).text().with_commas()}.{Int(@cents % 100).zero_pad(2)}"
  }
}

// The claims about costs count in a price's units, so they're only about dollars while this holds.
claim Price(1).units == 10_000

// An exact cost is in a price's units, which are hundredths of a cent. Half a cent goes up.
pub spec fn nearest_cent(exact: Int) -> Int {
  claim -50 < 100 * result - exact <= 50

  exact.floor_div(100) + if exact.floor_mod(100) >= 50 { 1 } else { 0 }
}

fn charge(quantity: i128, price: Price) -> Money {
  require quantity >= 0
  claim result.cents == nearest_cent(quantity * price.units)

  Money { cents: (quantity * price.units + 50) / 100 }
}

pub data Costs { digging: Money, hauling: Money, dumping: Money, buying: Money }

pub fn Costs.total(self) -> Money {
  claim result.cents == @digging.cents + @hauling.cents + @dumping.cents + @buying.cents

  Money { cents: @digging.cents + @hauling.cents + @dumping.cents + @buying.cents }
}

pub fn Estimate.haul_cost(self, haul: Haul) -> Money {
  claim result.cents == nearest_cent(haul.work * @rates.haul.units)

  charge(haul.work, @rates.haul)
}

// What a plan for this estimate's route costs in all, before any rounding.
pub spec fn exact_cost(job: Estimate, plan: Plan) -> Int {
  require planning.is_consistent(job.stations, plan)

  job.stations.sum(station => station.cut) * job.rates.dig.units
    + planning.moving_cost(job.stations, job.rates, plan)
}

// Half a cent for each haul, and for each of digging, dumping and buying.
pub spec fn rounding_allowance(job: Estimate) -> Int { 50 * (job.plan.hauls.size + 3) }

// Each haul is rounded before it's added, so that the printed costs add up.
pub fn Estimate.costs(self) -> Costs {
  claim never panics
  claim terminates
  claim result.total() returns _
  claim result.digging.cents == nearest_cent(@totals.cut * @rates.dig.units)
  claim result.dumping.cents == nearest_cent(@totals.dumped * @rates.dump.units)
  claim result.buying.cents == nearest_cent(@totals.bought * @rates.buy.units)
  claim result.hauling.cents == @plan.hauls.sum(haul => nearest_cent(haul.work * @rates.haul.units))

  // Apart from that rounding, the total is what the plan costs.
  claim (100 * result.total().cents - exact_cost(self, @plan)).abs() <= rounding_allowance(self)

  // So no other way of moving the soil would beat the total that an estimator reads by any more.
  claim every other: Plan {
    if planning.is_alternative(@stations, @plan, other) {
      100 * result.total().cents <= exact_cost(self, other) + rounding_allowance(self)
    }
  }

  var hauling: i128 = 0
  for at, haul in @plan.hauls {
    invariant hauling == @plan.hauls[..at].sum(done => nearest_cent(done.work * @rates.haul.units))
    invariant (100 * hauling - @plan.hauls[..at].sum(done => done.work) * @rates.haul.units).abs()
      <= 50 * at

    hauling += @haul_cost(haul).cents
  }

  Costs {
    digging: charge(@totals.cut, @rates.dig),
    hauling: Money { cents: hauling },
    dumping: charge(@totals.dumped, @rates.dump),
    buying: charge(@totals.bought, @rates.buy),
  }
}

expect charge(123_456_789, 0.01).text() == "$1,234,567.89"
expect charge(49, 0.0001).text() == "$0.00"
expect charge(50, 0.0001).text() == "$0.01"
