import ./route
import ./sites { Kind, Site }

// Returns the level after each station, of a job with no sites.
fn cheapest_levels(job: Job) -> List<Int> {
  loads = cheapest_flow(job).loads + [0]
  List.filled_by(loads.size, at => job.surplus[at] - loads[at])
}

test "soil is hauled while that's cheaper than dumping and buying" {
  expect cheapest_levels(Job { surplus: [10, 0], tolls: [4], dump: 2, buy: 3 }) == [0, 0]
  expect cheapest_levels(Job { surplus: [10, 0], tolls: [6], dump: 2, buy: 3 }) == [10, 0]
}

test "the nearest pair is passed over when two longer hauls save more" {
  expect cheapest_levels(Job { surplus: [1, 0, 1, 0], tolls: [4, 3, 4], dump: 5, buy: 5 })
    == [0, 0, 0, 0]
}

test "a lone station dumps or buys its own difference" {
  expect cheapest_levels(Job { surplus: [-7], tolls: [], dump: 1, buy: 1 }) == [-7]
}

type SmallSurplus = Int where -4 <= it <= 4
type SmallToll = Int where 1 <= it <= 5
type SmallFee = Int where 0 <= it <= 8

fn step_cost(job: Job, from: Int, to: Int) -> Int {
  if to > from { (to - from) * job.dump } else { (from - to) * job.buy }
}

// Tries every level from `-edge` to `edge` after every station and every site.
fn least_cost_by_table(job: Job, edge: Int) -> Int {
  choices = List.filled_by(2 * edge + 1, i => i - edge)
  var costs = choices.map(level => step_cost(job, 0, level))
  for at, surplus in job.surplus {
    for index, site in job.sites {
      if site.at != at { continue }
      costs = choices.map(to => {
        ways = choices.filter_map(from => {
          volume = if site.kind is :tip { to - from } else { from - to }
          if volume < 0 or volume > (site.capacity else volume) { return none }
          costs[from + edge] + volume * job.fees[index]
        })

        ways.min() else panic("a site can be left unused")
      })
    }

    toll = job.tolls.get(at) else break
    costs = choices.map(to => {
      ways = choices.map(
        from => costs[from + edge] + toll * (surplus - from).abs() + step_cost(job, from, to)
      )
      ways.min() else panic("there are choices")
    })
  }

  costs[job.surplus[job.tolls.size] + edge]
}

test "the levels cost the same as the best of all levels" (
  stretches: List<(SmallSurplus, SmallToll)>,
  end: SmallSurplus,
  dump: SmallFee,
  buy: SmallFee,
) {
  surplus = stretches.map(stretch => Int(stretch.0)) + [Int(end)]
  job = Job { surplus, tolls: stretches.map(stretch => Toll(stretch.1)), dump, buy }
  levels = cheapest_levels(job)
  var total = step_cost(job, 0, levels[0])
  for at, toll in job.tolls {
    total += toll * (surplus[at] - levels[at]).abs() + step_cost(job, levels[at], levels[at + 1])
  }

  expect levels.last() == end
  expect total == least_cost_by_table(job, 6)
}

type SmallVolume = Int where 0 <= it <= 3
data Quote { kind: Kind, place: u8, fee: SmallVolume, capacity: SmallVolume? }
type Quotes = List<Quote> where it.size <= 6
type Stretches = List<(SmallSurplus, SmallToll)> where it.size <= 12

test "with sites, the flow costs the same as the best of all levels" (
  stretches: Stretches,
  end: SmallSurplus,
  quotes: Quotes,
  dump: SmallFee,
  buy: SmallFee,
) {
  surplus = stretches.map(stretch => Int(stretch.0)) + [Int(end)]
  in_order = quotes.sorted_by(quote => Int(quote.place) % surplus.size)
  job = Job {
    surplus,
    tolls: stretches.map(stretch => Toll(stretch.1)),
    dump,
    buy,
    sites: in_order.map(quote => Site {
      name: "",
      kind: quote.kind,
      at: Int(quote.place) % surplus.size,
      price: 0,
      capacity: quote.capacity.map(most => route.Volume(most)),
    }),
    fees: in_order.map(quote => Fee(quote.fee)),
  }

  flow = cheapest_flow(job)
  var total = flow.rises.sum(rise => step_cost(job, 0, rise))
  for at, toll in job.tolls { total += toll * flow.loads[at].abs() }
  for index, fee in job.fees { total += fee * flow.volumes[index] }
  expect total == least_cost_by_table(job, 12)
}
