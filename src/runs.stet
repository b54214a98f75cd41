// A run is a series of neighboring stations that all dump soil, or all buy it, at the flat price.
import ./estimate { Estimate }
import ./sites { traded }

pub table Action | word: Str {
  dump           | "Dump"
  buy            | "Buy"
}

pub data Run {
  action: Action,
  first: Size,  // The index of its lowest station.
  last: Size,
  volume: Int,  // The packed cubic yards at all its stations.
}

// Each of the run's stations has some of `volumes`, those beside it have none, and it adds them up.
pub spec fn is_whole(run: Run, volumes: [Int]) -> Bool {
  run.first <= run.last < volumes.size
    and (every i in run.first..run.last + 1 { volumes[i] > 0 })
    and (volumes.get(run.first - 1) else 0) == 0
    and (volumes.get(run.last + 1) else 0) == 0
    and run.volume == volumes[run.first..run.last + 1].sum()
}

pub spec fn total(runs: [Run], action: Action) -> Int {
  runs.sum(run => if run.action == action { run.volume } else { 0 })
}

pub spec fn covers(runs: [Run], action: Action, station: Int) -> Bool {
  any run in runs { run.action == action and run.first <= station <= run.last }
}

// Returns every run, in order along the road.
pub fn find(job: Estimate) -> List<Run> {
  claim never panics
  claim terminates
  claim total(result, :dump) + traded(job.plan.sites, job.plan.volumes, :tip) == job.totals.dumped
  claim total(result, :buy) + traded(job.plan.sites, job.plan.volumes, :pit) == job.totals.bought
  claim every run in result {
    is_whole(run, if run.action is :dump { job.plan.dumped } else { job.plan.bought })
  }

  // Each station's dump or purchase is in a run, and no two runs overlap.
  claim every i, volume in job.plan.dumped { volume == 0 or covers(result, :dump, i) }
  claim every i, volume in job.plan.bought { volume == 0 or covers(result, :buy, i) }
  claim every i in 1..result.size { result[i - 1].last < result[i].first }

  var runs = List<Run>(), first: Size = 0
  while first < job.stations.size {
    invariant first <= job.stations.size
    invariant total(runs, :dump) == job.plan.dumped[..first].sum()
    invariant total(runs, :buy) == job.plan.bought[..first].sum()
    invariant (job.plan.dumped.get(first - 1) else 0) == 0
      or (job.plan.dumped.get(first) else 0) == 0
    invariant (job.plan.bought.get(first - 1) else 0) == 0
      or (job.plan.bought.get(first) else 0) == 0

    if job.plan.dumped[first] == 0 and job.plan.bought[first] == 0 {
      first += 1
      continue
    }

    run = if job.plan.dumped[first] > 0 {
      follow(:dump, job.plan.dumped, first)
    } else {
      follow(:buy, job.plan.bought, first)
    }

    runs.push(run)
    first = run.last + 1
  }

  runs
}

// Returns the run that starts at `first`.
fn follow(action: Action, volumes: [Int], first: Size) -> Run {
  var last = first
  while last + 1 < volumes.size and volumes[last + 1] > 0 { last += 1 }
  Run { action, first, last, volume: volumes[first..last + 1].sum() }
}
