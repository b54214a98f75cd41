import ./estimate { Totals }
import ./model { Dollars, Quotes, Spots, route_of, sites_of }
import ./prices { Prices }
import ./rounding { Shrinkage }
import ./route { Route, Station }
import ./sites { Site }

test "each site's cost has its track in it, and is rounded before it's added" {
  road = route.parse("station,cut,fill\n0,3,0\n900,0,3")
  site = Site { name: "", kind: :tip, at: 0, price: 0.002, capacity: 1, offset: 3 }
  pit = Site { ..site, kind: :pit, at: 1, offset: 2 }
  job = Estimate(road, 0, Prices { haul: 0.001, dump: 0.006, buy: 0.006 }, [site, site, pit, pit])
  expect job.plan.volumes == [1, 1, 1, 1]
  expect [0, 1, 2, 3].map(index => site_cost(job, index).cents) == [1, 1, 0, 0]
  expect job.totals == Totals { cut: 3, dug: 3, bought: 3, placed: 3, dumped: 3 }
  expect Costs(job).dumping.cents == 3 and Costs(job).buying.cents == 1
}

test "the totals are the nearest whole cubic yards, and digging is paid on those" {
  stations = List.filled_by(3, at => Station { position: 900 * at, cut: 3.53, fill: 0.5 })
  job = Estimate(Route { stations }, 50, Prices { dig: 3.5, haul: 1, dump: 2, buy: 3 })
  expect job.plan.packed == [2, 2, 1] and job.plan.placed == [1, 0, 1]
  expect job.totals == Totals { cut: 11, dug: 5, bought: 0, placed: 2, dumped: 3 }
  expect Costs(job).digging.text() == "$38.50"
}

test "sites never make a job dearer" (spots: Spots, quotes: Quotes, dump: Dollars, buy: Dollars) {
  (road, loss) = (route_of(spots), each(0, 30))
  rates = Prices { dig: 1, haul: 1, dump: Price(dump), buy: Price(buy) }
  with_sites = Estimate(road, Shrinkage(loss), rates, sites_of(quotes, road))
  without = Estimate(road, Shrinkage(loss), rates)
  expect Costs(with_sites).total().cents <= Costs(without).total().cents
}
