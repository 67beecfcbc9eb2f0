import random
import ./audit
import ./history { Event }
import ./planner
import ./samples

// Drives a fleet at random, and keeps its history for the audit.
type Adversary {
  site: Site,
  fleet: Fleet,
  rng: random.Rng,
  events: List<Event> = [],
  now: Int = 0,
  stalls: audit.Stalls = Map(),
}

fn Adversary.collect(edit self, host: HostId, changes: [Change]) {
  for change in changes { @events.push(Event { second: @now, host, change }) }
}

fn Adversary.tick(edit self, host: HostId) { @collect(host, @fleet.tick(host)) }

fn Adversary.deliver(edit self, at: Int) {
  host = @fleet.sent[at].to
  @collect(host, @fleet.deliver(at))
}

// Runs a few rounds with old messages mixed in. One host may crash first, or hear only old ones.
fn Adversary.interfere(edit self) {
  hosts = @site.host_ids()
  victim = hosts[@rng.below(hosts.size)]
  if @rng.chance(0.25) {
    @fleet.crash(victim)
    @collect(victim, [:crashed])
  }

  (is_deaf, replays) = (@rng.chance(0.5), @rng.below(4))
  for _ in 0..@rng.between(1, 6) {
    @now += 1
    first = @fleet.sent.size
    for host in hosts {
      if @rng.chance(0.8) { @tick(host) } else { @stalls.get_or_insert(host, []).push(@now) }
    }

    var at = first
    while at < @fleet.sent.size {
      if @rng.chance(0.7) and not (is_deaf and @fleet.sent[at].to == victim) { @deliver(at) }
      at += 1
    }

    for _ in 0..replays * hosts.size {
      reach = min(@fleet.sent.size, if @rng.chance(0.7) { 100 } else { @fleet.sent.size })
      if reach > 0 { @deliver(@fleet.sent.size - 1 - @rng.below(reach)) }
    }
  }
}

fn Adversary.relent(edit self, seconds: Int) {
  var next = @fleet.sent.size
  for _ in 0..seconds {
    @now += 1
    for host in @site.host_ids() { @tick(host) }
    while next < @fleet.sent.size {
      @deliver(next)
      next += 1
    }
  }
}

test "no schedule breaks a rule, and the hosts recover from wherever it leaves them" (seed: u32) {
  for site in [
    samples.factory(),
    samples.cramped(6),
    samples.lending(),
    samples.tangled(Int(seed)),
  ] {
    order = planner.plan(site).order
    var adversary = Adversary { site, fleet: Fleet(site, order), rng: random.new(seed) }
    for _ in 0..150 { adversary.interfere() }
    adversary.relent(200)

    lasting = order.filter(instance => {
      instance.kind is :permanent or not order.has(site.permanent(instance.service))
    })

    expect audit.check(site, adversary.events, adversary.stalls) == Set.of(lasting)
  }
}
