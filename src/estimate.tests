import ./model { Dollars, Quotes, Spots, route_of, sites_of }

test "each site's cost has its track in it, and is rounded before it's added" {
  road = route.parse("station,cut,fill\n0,3,0\n900,0,3")
  site = Site { name: "", kind: :tip, at: 0, price: 0.002, capacity: 1, offset: 3 }
  pit = Site { ..site, kind: :pit, at: 1, offset: 2 }
  job = Estimate(road, 0, Prices { haul: 0.001, dump: 0.006, buy: 0.006 }, [site, site, pit, pit])
  expect job.plan.volumes == [1, 1, 1, 1]
  expect [0, 1, 2, 3].map(index => job.site_cost(index).cents) == [1, 1, 0, 0]
  expect job.totals == Totals { cut: 3, dug: 3, bought: 3, placed: 3, dumped: 3 }
  expect job.costs().dumping.cents == 3 and job.costs().buying.cents == 1
}

test "sites never make a job dearer" (spots: Spots, quotes: Quotes, dump: Dollars, buy: Dollars) {
  (road, loss) = (route_of(spots), each(0, 30))
  rates = Prices { dig: 1, haul: 1, dump: Price(dump), buy: Price(buy) }
  expect Estimate(road, shrinkage.Shrinkage(loss), rates, sites_of(quotes, road))
      .costs()
      .total().cents
    <= Estimate(road, shrinkage.Shrinkage(loss), rates).costs().total().cents
}
