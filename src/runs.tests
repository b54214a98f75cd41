import ./prices { Prices }
import ./route

test "a run ends at a station that does nothing, or that does the opposite" {
  rows = "station,cut,fill\n0,3,0\n10,2,0\n20,0,0\n30,5,0\n40,0,1\n50,0,7"
  expect find(Estimate(route.parse(rows), 0, Prices { haul: 1, dump: 1, buy: 1 })) == [
    Run { action: :dump, first: 0, last: 1, volume: 5 },
    Run { action: :dump, first: 3, last: 3, volume: 5 },
    Run { action: :buy, first: 4, last: 5, volume: 8 },
  ]
}
