// Facts about what sites give and take.
part of sites

pub proof fn are_in_order(sites: Sites, k: Int) {
  require 0 <= k < sites.size
  claim every i in 0..k { sites[i].at <= sites[k].at }
  claim every i in k..sites.size { sites[i].at >= sites[k].at }
}

pub proof fn trade_has_a_site(sites: [Site], volumes: [Int], kind: Kind, at: Int) {
  require sites.size <= volumes.size, every volume in volumes { volume >= 0 }
  claim traded_at(sites, volumes, kind, at) >= 0
  claim traded_at(sites, volumes, kind, at) == 0 or any k in 0..sites.size {
    sites[k].at == at and sites[k].kind == kind and volumes[k] > 0
  }

  if sites.size > 0 { trade_has_a_site(sites[..sites.size - 1], volumes, kind, at) }
}

pub proof fn one_trade_changes(sites: [Site], volumes: [Int], other: [Int], k: Int) {
  require sites.size <= volumes.size, other.size == volumes.size, 0 <= k < volumes.size
  require every i in 0..volumes.size { i == k or other[i] == volumes[i] }
  claim every kind: Kind {
    every at: Int {
      traded_at(sites, other, kind, at) - traded_at(sites, volumes, kind, at)
        == if k < sites.size and sites[k].at == at and sites[k].kind == kind {
          other[k] - volumes[k]
        } else {
          0
        }
    }
  }

  if sites.size > 0 {
    one_trade_changes(sites[..sites.size - 1], volumes, other, k)
  }
}

pub proof fn trades_add_up(sites: [Site], volumes: [Int], kind: Kind, end: Int) {
  require end >= 0
  claim traded_between(sites, volumes, kind, 0, end)
    == if end == 0 {
      0
    } else {
      traded_between(sites, volumes, kind, 0, end - 1) + traded_at(sites, volumes, kind, end - 1)
    }

  if sites.size > 0 { trades_add_up(sites[..sites.size - 1], volumes, kind, end) }
}

pub proof fn all_are_traded(sites: [Site], volumes: [Int], kind: Kind, end: Int) {
  require every site in sites { site.at < end }
  claim traded_between(sites, volumes, kind, 0, end) == traded(sites, volumes, kind)

  if sites.size > 0 { all_are_traded(sites[..sites.size - 1], volumes, kind, end) }
}
