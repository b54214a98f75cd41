// A run is a series of neighboring stations that all dump soil, or all buy it.
import ./estimate { Estimate }

pub table Action | word: Str {
  dump           | "Dump"
  buy            | "Buy"
}

pub data Run {
  action: Action,
  first: Size,  // The index of its lowest station.
  last: Size,
  volume: Int,  // The packed cubic yards at all its stations.
}

// Returns every run, in order along the road.
pub fn find(job: Estimate) -> List<Run> {
  var runs = List<Run>(), first: Size = 0
  while first < job.stations.size {
    if job.plan.dumped[first] == 0 and job.plan.bought[first] == 0 {
      first += 1
      continue
    }

    run = if job.plan.dumped[first] > 0 {
      follow(:dump, job.plan.dumped, first)
    } else {
      follow(:buy, job.plan.bought, first)
    }

    runs.push(run)
    first = run.last + 1
  }

  runs
}

// Returns the run that starts at `first`.
fn follow(action: Action, volumes: [Int], first: Size) -> Run {
  var last = first
  while last + 1 < volumes.size and volumes[last + 1] > 0 { last += 1 }
  Run { action, first, last, volume: volumes[first..last + 1].sum() }
}
