test "soil is hauled while that's cheaper than dumping and buying" {
  expect cheapest_levels(Job { surplus: [10, 0], tolls: [4], dump: 2, buy: 3 }) == [0, 0]
  expect cheapest_levels(Job { surplus: [10, 0], tolls: [6], dump: 2, buy: 3 }) == [10, 0]
}

test "the nearest pair is passed over when two longer hauls save more" {
  expect cheapest_levels(Job { surplus: [1, 0, 1, 0], tolls: [4, 3, 4], dump: 5, buy: 5 })
    == [0, 0, 0, 0]
}

test "a lone station dumps or buys its own difference" {
  expect cheapest_levels(Job { surplus: [-7], tolls: [], dump: 1, buy: 1 }) == [-7]
}

type SmallSurplus = Int where -4 <= it <= 4
type SmallToll = Int where 1 <= it <= 5
type SmallFee = Int where 0 <= it <= 8

fn step_cost(job: Job, from: Int, to: Int) -> Int {
  if to > from { (to - from) * job.dump } else { (from - to) * job.buy }
}

// Tries every level from -6 to 6 after every station.
fn least_cost_by_table(job: Job) -> Int {
  choices = List.filled_by(13, i => i - 6)
  var costs = choices.map(level => step_cost(job, 0, level))
  for at, toll in job.tolls {
    costs = choices.map(to => {
      ways = choices.map(
        from => costs[from + 6] + toll * (job.surplus[at] - from).abs() + step_cost(job, from, to)
      )
      ways.min() else panic("there are 13 choices")
    })
  }

  costs[job.surplus[job.tolls.size] + 6]
}

test "the levels cost the same as the best of all levels" (
  stretches: List<(SmallSurplus, SmallToll)>,
  end: SmallSurplus,
  dump: SmallFee,
  buy: SmallFee,
) {
  surplus = stretches.map(stretch => Int(stretch.0)) + [Int(end)]
  job = Job { surplus, tolls: stretches.map(stretch => Toll(stretch.1)), dump, buy }
  levels = cheapest_levels(job)
  var total = step_cost(job, 0, levels[0])
  for at, toll in job.tolls {
    total += toll * (surplus[at] - levels[at]).abs() + step_cost(job, levels[at], levels[at + 1])
  }

  expect levels.last() == end
  expect total == least_cost_by_table(job)
}
