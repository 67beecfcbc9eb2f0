// When each living host is off: before it wakes from the blackout, and after each further crash.
import random { Rng }
import ./site { HostId, Site }

// The host is off at `from`, and on again at `until`, unless another outage overlaps this one.
pub data Outage { host: HostId, from: Int, until: Int }

// A run lasts until every outage is over, and holds them all in memory. So no time is over a week.
pub type Second = Int where 0 <= it <= 604_800
pub type Downtime = Int where 1 <= it <= 604_800
pub type CrashCount = Int where 0 <= it <= 1_000_000

pub data Incident {
  wake_within: Second = 0,
  wakes: Map<HostId, Second> = Map(),  // These hosts wake at a set second, and not at a random one.
  random_crashes: CrashCount = 0,
  crash_within: Second = 0,
  crashes: List<(HostId, Second)> = [],
  max_downtime: Downtime = 1,
}

pub fn Incident.draw_outages(self, site: Site, edit rng: Rng) -> List<Outage> {
  hosts = site.living_hosts()
  var outages = hosts.map(host => {
    drawn = rng.between(0, @wake_within)
    Outage { host, from: 0, until: @wakes.get(host) else drawn }
  })

  var crashes = copy @crashes
  for _ in 0..@random_crashes {
    host = rng.choice(hosts) else break
    crashes.push((host, rng.between(0, @crash_within)))
  }

  for (host, from) in crashes {
    outages.push(Outage { host, from, until: from + rng.between(1, @max_downtime) })
  }

  outages
}

// Plays outages back in order of time.
pub type Grid {
  pending: List<Edge>,  // The latest is first.
  active: SideTable<HostId, Int>,
  pub readonly calm_from: Int,  // Every living host is on from this second.
}

type Edge { second: Int, host: HostId, change: Int }

pub fn Grid.new(site: Site, outages: [Outage]) -> Grid {
  var pending = List<Edge>()
  for outage in outages {
    pending.push(Edge { second: outage.from, host: outage.host, change: 1 })
    pending.push(Edge { second: outage.until, host: outage.host, change: -1 })
  }

  pending.sort_by(edge => -edge.second)
  calm_from = pending.first()?.second else 0
  Grid { pending, active: SideTable.filled(site.hosts, 0), calm_from }
}

pub fn Grid.advance_to(edit self, now: Int) {
  while @pending.last() is some(edge) and edge.second <= now {
    @active[edge.host] += edge.change
    _ = @pending.pop()
  }
}

pub fn Grid.is_on(self, host: HostId) -> Bool { @active[host] == 0 }
