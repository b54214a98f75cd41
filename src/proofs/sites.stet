// Facts about what sites give and take.
part of sites

pub proof fn are_in_order(sites: Sites, k: Int) {
  require 0 <= k < sites.size
  claim every i in 0..k { sites[i].at <= sites[k].at }
  claim every i in k..sites.size { sites[i].at >= sites[k].at }
}

pub proof fn trade_has_a_site(sites: [Site], volumes: [Int], kind: Kind, at: Int) {
  require sites.size <= volumes.size, every volume in volumes { volume >= 0 }
  claim traded_at(sites, volumes, kind, at) >= 0
  claim traded_at(sites, volumes, kind, at) == 0 or any k in 0..sites.size {
    sites[k].at == at and sites[k].kind == kind and volumes[k] > 0
  }

  if sites.size > 0 { trade_has_a_site(sites[..sites.size - 1], volumes, kind, at) }
}

pub proof fn one_trade_changes(sites: [Site], volumes: [Int], other: [Int], k: Int) {
  require sites.size <= volumes.size, other.size == volumes.size, 0 <= k < volumes.size
  require every i in 0..volumes.size { i == k or other[i] == volumes[i] }
  claim every kind: Kind {
    every at: Int {
      traded_at(sites, other, kind, at) - traded_at(sites, volumes, kind, at)
        == if k < sites.size and sites[k].at == at and sites[k].kind == kind {
          other[k] - volumes[k]
        } else {
          0
        }
    }
  }

  if sites.size > 0 {
    one_trade_changes(sites[..sites.size - 1], volumes, other, k)
  }
}
