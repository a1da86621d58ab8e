// A rule while it's being edited. It has a setting for every kind, so that trying another kind and
// coming back loses nothing.
import ./rule { Cluster, Kind, Length, Limit, Rule, kind_of, widest_cluster }

pub type Needed = Int where 2 <= it <= widest_cluster
pub type Among = Int where 3 <= it <= widest_cluster
pub type Zone = Int where 1 <= it <= 2

pub data Draft {
  kind: Kind = :run,
  length: Length = 7,
  limit: Limit = 2,
  needed: Needed = 3,
  among: Among = 4,
  zone: Zone = 1,
}

pub fn Draft.of(rule: Rule) -> Draft {
  // Opening a rule and saving it changes nothing.
  claim result.rule() == rule

  kind = kind_of(rule)
  match rule {
    :spike(limit) => Draft { kind, limit }
    :cluster(cluster) => Draft {
      kind,
      needed: cluster.needed,
      among: cluster.among,
      zone: cluster.sigmas,
    }
    :run(length)
      | :climb(length)
      | :zigzag(length)
      | :hugging(length)
      | :straddle(length) => Draft { kind, length }
  }
}

pub fn Draft.rule(self) -> Rule {
  claim never panics

  match @kind {
    :spike => :spike(@limit)
    :run => :run(@length)
    :climb => :climb(@length)
    :cluster => :cluster(Cluster { needed: min(@needed, @among), among: @among, sigmas: @zone })
    :zigzag => :zigzag(@length)
    :hugging => :hugging(@length)
    :straddle => :straddle(@length)
  }
}
