// What one host knows about the others, from reports that may be lost, repeated or reordered.
//
// Each report states its sender's whole status, so any later one makes up for one that's lost. It
// also echoes the last stamp that its sender heard from the receiver. That proves how recent the
// report is, and what its sender had seen, without any shared clock.
import ./site { HostId, Instance }

// A report stops counting as evidence this many seconds after the stamp that it echoes.
pub const freshness_seconds = 20

// A moment on one host: how often it has booted, and the seconds since it last did.
pub data Stamp { boot: Size, second: Size }

Stamp is Ordered

pub data Status {
  running: Set<Instance> = Set(),
  ready: Set<Instance> = Set(),    // Serving, and open to new dependents.
  in_use: Set<Instance> = Set(),   // The temporary copies, on any host, that this host relies on.
  awaited: Set<Instance> = Set(),  // Those that its copies wait for, in order to start.
}

pub data Report { from: HostId, stamp: Stamp, echo: Stamp?, status: Frozen<Status> }

// A crash loses all of this.
pub type View { pub readonly now: Stamp, pub readonly latest: Map<HostId, Report> }

pub fn View.new(boot: Size) -> View { View { now: Stamp { boot, second: 0 }, latest: Map() } }

// The last report from `host` was written after it had heard this host's `second` of this boot.
pub spec fn heard_since(view: View, host: HostId, second: Int) -> Bool {
  view.latest.get(host) is some(report)
    and report.echo is some(echo)
    and echo.boot == view.now.boot
    and echo.second >= second
}

pub spec fn reported_ready(view: View, instance: Instance) -> Bool {
  heard_since(view, instance.host, view.now.second - 20)
    and view.latest[instance.host].status.ready.has(instance)
}

pub spec fn reported_awaited(view: View, instance: Instance) -> Bool {
  any host, report in view.latest {
    heard_since(view, host, view.now.second - 20) and report.status.awaited.has(instance)
  }
}

pub fn View.tick(edit self) {
  claim @now.boot == old @now.boot and @now.second == old @now.second + 1
  claim identical(@latest, old @latest)

  @now.second += 1
}

// A report replaces an older one from its sender. A late or repeated one changes nothing.
pub spec fn takes_in(before: View, after: View, report: Report) -> Bool {
  if before.latest.get(report.from) is some(known) and report.stamp <= known.stamp {
    return identical(after, before)
  }

  after.now == before.now
    and identical(after.latest.get(report.from), some(report))
    and every other: HostId {
      other == report.from or identical(after.latest.get(other), before.latest.get(other))
    }
}

pub fn View.hear(edit self, take report: Report) {
  claim takes_in(old self, self, old report)

  if @latest.get(report.from) is some(known) and report.stamp <= known.stamp { return }
  @latest[report.from] = report
}

pub fn View.report_to(self, peer: HostId, from: HostId, take status: Frozen<Status>) -> Report {
  Report { from, stamp: @now, echo: @latest.get(peer)?.stamp, status }
}

// An echo of an earlier boot proves nothing, since this host may have seen newer reports back then.
pub fn View.has_heard_since(self, host: HostId, second: Int) -> Bool {
  claim result == heard_since(self, host, second)

  echo = @latest.get(host)?.echo else return false
  echo.boot == @now.boot and echo.second >= second
}

pub fn View.is_ready(self, instance: Instance) -> Bool {
  claim result == reported_ready(self, instance)

  @has_heard_since(instance.host, @now.second - freshness_seconds)
    and @latest[instance.host].status.ready.has(instance)
}

// Whether any host has recently said that one of its copies waits for `instance`.
pub fn View.is_awaited(self, instance: Instance) -> Bool {
  claim result == reported_awaited(self, instance)

  @latest.any((host, report) => {
    report.status.awaited.has(instance) and @has_heard_since(host, @now.second - freshness_seconds)
  })
}

// Whether `client` has said, after hearing this host's `second`, that it doesn't use `instance`.
pub fn View.has_released(self, client: HostId, instance: Instance, second: Int) -> Bool {
  @has_heard_since(client, second) and not @latest[client].status.in_use.has(instance)
}

// What the last report said, however old it is, or none if there hasn't been one. Silence is never
// taken for a crash, so lost messages can't set off a recovery.
pub fn View.was_running(self, instance: Instance) -> Bool? {
  (try @latest.get(instance.host)).status.running.has(instance)
}
