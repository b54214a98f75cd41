// The reports for generated routes, against the slow models.
import server/scenarios { run_command }
import ../main { run_with_sites, with_tool }
import ../model {
  Dollars, Fractions, Quotes, Spots, csv_of, least_cost, rounded, route_of, sites_of, total_cut,
  with_fractions, yards,
}
import ../prices { Price, Prices }
import ../route { ExactVolume, Station }
import ./printed { read_report }

// A route in whole cubic yards, with fractions, or with those and about half its stations balanced.
fn each_route(spots: Spots, fractions: Fractions, percent: Int) -> List<Station> {
  kind = each("whole", "fractions", "balanced")
  if kind == "whole" { return route_of(spots).stations }

  var stations = with_fractions(route_of(spots), fractions).stations
  for at, edit station in stations {
    if kind != "balanced" or spots[at].dice % 2 == 1 { continue }
    station.cut = ExactVolume.units(station.cut.units / 10 * 10)
    station.fill = ExactVolume.units(station.cut.units * (100 - percent) / 100)
  }

  stations
}

// Checks that the soil balances, and that the report says so.
fn expect_balance(text: Str, packed: [Station], bought: Int, dumped: Int) {
  (dug, placed) =
    (packed.sum(station => yards(station.cut)), packed.sum(station => yards(station.fill)))
  expect dug + bought == placed + dumped and bought <= placed and dumped <= dug
  expect text.contains(
    "{dug} yd³ dug + {bought} yd³ bought = {placed} yd³ placed + {dumped} yd³ dumped"
  )
}

test "a printed report keeps the rules, and has the cheapest total" (
  spots: Spots,
  fractions: Fractions,
  dig: Dollars,
  dump: Dollars,
  buy: Dollars,
) with scenarios {
  percent = each(0, 30)
  stations = each_route(spots, fractions, percent)
  packed = rounded(stations, percent)
  var known = Map<List<Int>, Int>()
  cheapest = least_cost(packed, Prices { haul: 1, dump: Price(dump), buy: Price(buy) }, edit known)
  with_tool(() => {
    options = "--haul 1 --dump {dump} --buy {buy} --dig {dig} --shrink {percent}"
    outcome = run_command(options, input: csv_of(stations))
    expect outcome.exit_code == 0

    report = read_report(outcome.stdout)
    for haul in report.hauls {
      (low, high) = (min(haul.from, haul.to), max(haul.from, haul.to))
      expect haul.direction == if haul.from < haul.to { "ahead" } else { "back" }
      expect not stations.any(passed => passed.is_impassable and low <= passed.position <= high)
      expect 0 < haul.average <= high - low <= dump + buy
    }

    hauled = report.hauls.sum(haul => haul.volume)
    for (trades, sign) in [(report.dumps, 1), (report.purchases, -1)] {
      for trade in trades {
        station = packed.first_where(station => station.position == trade.position)
          else panic("that's a station")
        expect 0 < trade.volume <= sign * (yards(station.cut) - yards(station.fill))
      }

      expect hauled + trades.sum(trade => trade.volume)
        == packed.sum(station => max(sign * (yards(station.cut) - yards(station.fill)), 0))
    }

    dumped = report.dumps.sum(trade => trade.volume)
    bought = report.purchases.sum(trade => trade.volume)
    expect_balance(outcome.stdout, packed, bought, dumped)

    cut = total_cut(stations, 0)
    expect outcome.stdout.contains("\n{cut} yd³ of cut shrinks")

    (digging, hauling) = (100 * dig * cut, report.hauls.sum(haul => haul.cost))
    expect report.costs == Map.of_pairs([
      ("Digging", digging),
      ("Hauling", hauling),
      ("Dumping", 100 * dump * dumped),
      ("Buying", 100 * buy * bought),
      ("Total", digging + cheapest / 100),
    ])
    expect hauling + 100 * (dump * dumped + buy * bought) == cheapest / 100
  })
}

test "with sites, a printed report adds up, and has the cheapest total" (
  spots: Spots,
  fractions: Fractions,
  quotes: Quotes,
  dump: Dollars,
  buy: Dollars,
) with scenarios {
  percent = each(0, 30)
  stations = each_route(spots, fractions, percent)
  (packed, quoted) = (rounded(stations, percent), sites_of(quotes, route_of(spots)))
  var file = "name,kind,station,price,capacity,offset\n", known = Map<List<Int>, Int>()
  for site in reverse quoted {
    (position, capacity) = (stations[site.at].position, site.capacity.map(most => "{most}") else "")
    file.add("{site.name},{site.kind.name},{position},{site.price},{capacity},{site.offset}\n")
  }

  flat = Prices { haul: 1, dump: Price(dump), buy: Price(buy) }
  cheapest = least_cost(packed, flat, edit known, quoted)
  with_tool(() => {
    options = "--haul 1 --dump {dump} --buy {buy} --shrink {percent}"
    outcome = run_with_sites(options, csv_of(stations), file)
    expect outcome.exit_code == 0

    report = read_report(outcome.stdout)
    var dumped = report.dumps.sum(trade => trade.volume), dumping = 100 * dump * dumped
    var bought = report.purchases.sum(trade => trade.volume), buying = 100 * buy * bought
    expect report.sites.size == quoted.size
    for row in report.sites {
      site = quoted.first_where(site => site.name == row.name) else panic("that's a site")
      expect row.position == stations[site.at].position
      expect row.volume <= (site.capacity else row.volume)
      expect row.cost == row.volume * (site.price.units / 100 + 100 * site.offset)
      if site.kind is :pit {
        bought += row.volume
        buying += row.cost
      } else {
        dumped += row.volume
        dumping += row.cost
      }
    }

    expect_balance(outcome.stdout, packed, bought, dumped)
    expect report.costs == Map.of_pairs([
      ("Digging", 0),
      ("Hauling", report.hauls.sum(haul => haul.cost)),
      ("Dumping", dumping),
      ("Buying", buying),
      ("Total", cheapest / 100),
    ])
  })
}
