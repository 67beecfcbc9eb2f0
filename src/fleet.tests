import random
import ./audit
import ./history { Event }
import ./planner
import ./samples

// Drives a fleet at random, and keeps its history for the audit.
type Adversary {
  site: Site,
  fleet: Fleet,
  rng: random.Rng,
  events: List<Event> = [],
  now: Int = 0,
  stalls: audit.Stalls = Map(),
  due_ticks: Map<Instance, Int> = Map(),  // For how many in a row each copy has lacked only memory.
  asleep: List<HostId> = [],
}

fn Adversary.awake(self) -> List<HostId> {
  @site.living_hosts().filter(host => not @asleep.has(host))
}

fn Adversary.collect(edit self, host: HostId, changes: [Change]) {
  for change in changes { @events.push(Event { second: @now, host, change }) }
}

// The audit can't see what a copy waits for, so this checks that nothing gives way too soon.
fn Adversary.tick(edit self, host: HostId) {
  changes = @fleet.tick(host)
  node = @fleet.nodes[Int(host)]
  for slot in node.slots {
    edit ticks = @due_ticks.get_or_insert(slot.duty.instance, 0)
    ticks = if slot.is_due(node.view, node.disk.software) { ticks + 1 } else { 0 }
  }

  if changes.any(change => change is :evicted(_)) {
    expect node.slots.any(slot => @due_ticks[slot.duty.instance] > 15)
  }

  @collect(host, changes)
}

fn Adversary.crash(edit self, host: HostId) {
  @fleet.crash(host)
  @collect(host, [:crashed])
  @due_ticks.retain((instance, _) => instance.host != host)
}

fn Adversary.deliver(edit self, at: Int) {
  host = @fleet.sent[at].to
  if not @asleep.has(host) { @collect(host, @fleet.deliver(at)) }
}

// Runs a few rounds with old messages mixed in. One host may crash first, or hear only old ones.
fn Adversary.interfere(edit self) {
  hosts = @awake()
  victim = @rng.choice(hosts) else return
  if @rng.chance(0.25) { @crash(victim) }

  (is_deaf, replays) = (@rng.chance(0.5), @rng.below(4))
  for _ in 0..@rng.between(1, 6) {
    @now += 1
    first = @fleet.sent.size
    for host in hosts {
      if @rng.chance(0.8) { @tick(host) } else { @stalls.get_or_insert(host, []).push(@now) }
    }

    var at = first
    while at < @fleet.sent.size {
      if @rng.chance(0.7) and not (is_deaf and @fleet.sent[at].to == victim) { @deliver(at) }
      at += 1
    }

    for _ in 0..replays * hosts.size {
      reach = min(@fleet.sent.size, if @rng.chance(0.7) { 100 } else { @fleet.sent.size })
      if reach > 0 { @deliver(@fleet.sent.size - 1 - @rng.below(reach)) }
    }
  }
}

fn Adversary.relent(edit self, seconds: Int) {
  var next = @fleet.sent.size
  for _ in 0..seconds {
    @now += 1
    for host in @awake() { @tick(host) }
    while next < @fleet.sent.size {
      @deliver(next)
      next += 1
    }
  }
}

fn Adversary.expect_recovery(self, order: [Instance]) {
  lasting = order.filter(instance => {
    instance.kind is :permanent or not order.has(@site.permanent(instance.service))
  })

  expect audit.check(@site, @events, @stalls) == Set.of(lasting)
}

test "no schedule breaks a rule, and the hosts recover from wherever it leaves them" (seed: u32) {
  for site in [
    samples.factory(),
    samples.cramped(6),
    samples.lending(),
    samples.tangled(Int(seed)),
    samples.bereaved(Int(seed)),
  ] {
    order = planner.plan(site).order
    var adversary = Adversary { site, fleet: Fleet(site, order), rng: random.new(seed) }
    for _ in 0..150 { adversary.interfere() }
    adversary.relent(200)
    adversary.expect_recovery(order)
  }
}

test "no rule breaks when hosts wake late, and then get messages that were sent as they slept" (
  seed: u32,
) {
  for core in [samples.cramped(6), samples.lending(), samples.tangled(Int(seed))] {
    site = samples.with_outposts(core, 2, Int(seed))
    order = planner.plan(site).order
    var adversary = Adversary { site, fleet: Fleet(site, order), rng: random.new(seed) }
    adversary.asleep = site.host_ids().filter(_ => adversary.rng.chance(0.5))
    adversary.rng.shuffle(edit adversary.asleep)
    loop {
      for _ in 0..adversary.rng.below(30) { adversary.interfere() }
      _ = adversary.asleep.pop() else break
    }

    adversary.relent(200)
    adversary.expect_recovery(order)
  }
}

test "nothing gives way until some copy has waited 15 seconds, however crashes overlap" (
  seed: u32,
) {
  for site in [samples.lending_twice(), samples.tangled(Int(seed))] {
    fleet = Fleet(site, planner.plan(site).order)
    var adversary = Adversary { site, fleet, rng: random.new(seed) }
    for _ in 0..6 {
      adversary.relent(60)
      for _ in 0..3 {
        adversary.crash(HostId(adversary.rng.below(site.hosts.size)))
        adversary.relent(adversary.rng.below(20))
      }
    }
  }
}
