import random
import ./audit
import ./duties
import ./history { Event }
import ./planner
import ./samples
import ./site { Site }
import ./site_file

// The two hosts of `samples.cramped`.
const depot = HostId(0)
const gate = HostId(1)

// Hosts on a perfect network, except that one may be cut off.
type Bench { site: Site, charters: SideTable<HostId, Charter>, nodes: SideTable<HostId, Node> }

fn Bench.new(site: Site) -> Bench {
  charters = duties.assign(site, planner.plan(site).order)
  nodes = SideTable<HostId, Node>.filled_by(charters.items, charter => {
    Node.boot(charter, Disk { software: site.hosts[charter.host].disk })
  })

  Bench { site, charters, nodes }
}

fn Bench.crash(edit self, host: HostId) {
  @nodes[host] = Node.boot(@charters[host], @nodes[host].disk)
}

// Returns the copies that started and stopped.
fn Bench.run(edit self, seconds: Int, cut_off: HostId? = none) -> Text {
  var changes = List<Change>()
  for _ in 0..seconds {
    var envelopes = List<Envelope>()
    for edit node in @nodes.items {
      output = node.tick()
      changes.append(output.changes)
      envelopes.append(output.envelopes.filter(sent => {
        sent.to == node.host or (sent.to != cut_off and node.host != cut_off)
      }))
    }

    while envelopes.pop() is some(sent) {
      envelopes.append(@nodes[sent.to].receive(sent.message).envelopes)
    }
  }

  changes
    .filter_map(change => match change {
      :started(instance, _) => "start {@site.title(instance)}"
      :retired(instance) => "retire {@site.title(instance)}"
      :evicted(instance) => "evict {@site.title(instance)}"
      else => none
    })
    .join(", ")
}

test "two hosts break their loop, and lent memory comes back after the handover" {
  var bench = Bench(samples.cramped(6))
  expect bench.run(60)
    == "start temporary names, start store, start names, retire temporary names, start wiki"
}

test "a temporary copy works while its home is out of reach, and stays" {
  var bench = Bench(samples.cramped(6))
  expect bench.run(300, cut_off: gate) == "start temporary names, start store"
  expect bench.run(60) == "start names, retire temporary names, start wiki"
}

test "a host that reboots into a healthy site starts no temporary copy" {
  var bench = Bench(samples.cramped(8))
  _ = bench.run(60)
  bench.crash(depot)
  expect bench.run(60) == "start wiki, start store"
}

test "fetched software survives a crash, and silence disturbs nothing" {
  var bench = Bench(samples.cramped(6))
  _ = bench.run(60)
  expect bench.run(300, cut_off: gate) == ""
  bench.crash(gate)
  expect bench.run(60, cut_off: depot) == "start names"
}

// Depot lends memory to temporary names. The loop at gate is there again whenever gate crashes.
fn lending() -> Site {
  site_file.parse("""
    \{"hosts": [
      \{"name": "depot", "memory": 4, "disk": ["wiki", "mail", "names"]},
      \{"name": "gate", "memory": 2, "disk": ["names", "login"]}],
     "services": [
      \{"name": "wiki", "home": "depot", "memory": 2},
      \{"name": "mail", "home": "depot", "memory": 2},
      \{"name": "login", "home": "gate", "memory": 1, "needs": ["names"]},
      \{"name": "names", "home": "gate", "memory": 1, "needs": ["login"],
       "emergency": \{"memory": 2, "needs": []}}]}
    """)
}

test "when a crash brings a loop back, only as many services as necessary give way" {
  var bench = Bench(lending())
  expect bench.run(60)
    == "start wiki, start temporary names, start login, start names, retire temporary names, start mail"
  bench.crash(gate)
  expect bench.run(60)
    == "evict mail, start temporary names, start login, start names, retire temporary names, start mail"
}

test "nothing gives way for a service that comes back by itself" {
  var bench = Bench(lending())
  _ = bench.run(60)

  // With its loop gone, names restarts as soon as login has.
  bench.charters[gate].duties[0].needs = []
  bench.crash(gate)
  expect bench.run(60) == "start login, start names"
}

// A network with no limits: it holds every message ever sent, and may deliver any of them at any
// time. Hosts run at any speed, and crash at any moment.
type Adversary {
  bench: Bench,
  rng: random.Rng,
  sent: List<Envelope> = [],
  events: List<Event> = [],
  now: Int = 0,
  stalls: audit.Stalls = Map(),
}

fn Adversary.collect(edit self, host: HostId, output: Output) {
  @sent.extend(output.envelopes)
  for change in output.changes { @events.push(Event { second: @now, host, change }) }
}

fn Adversary.tick(edit self, host: HostId) { @collect(host, @bench.nodes[host].tick()) }

fn Adversary.deliver(edit self, at: Int) {
  envelope = copy @sent[at]
  @collect(envelope.to, @bench.nodes[envelope.to].receive(envelope.message))
}

// Runs a few rounds with old messages mixed in. One host may crash first, or hear only old ones.
fn Adversary.interfere(edit self) {
  hosts = @bench.site.host_ids()
  victim = hosts[@rng.below(hosts.size)]
  if @rng.chance(0.25) {
    @bench.crash(victim)
    @collect(victim, Output { changes: [:crashed] })
  }

  (is_deaf, replays) = (@rng.chance(0.5), @rng.below(4))
  for _ in 0..@rng.between(1, 6) {
    @now += 1
    first = @sent.size
    for host in hosts {
      if @rng.chance(0.8) { @tick(host) } else { @stalls.get_or_insert(host, []).push(@now) }
    }

    var at = first
    while at < @sent.size {
      if @rng.chance(0.7) and not (is_deaf and @sent[at].to == victim) { @deliver(at) }
      at += 1
    }

    for _ in 0..replays * hosts.size {
      reach = min(@sent.size, if @rng.chance(0.7) { 100 } else { @sent.size })
      if reach > 0 { @deliver(@sent.size - 1 - @rng.below(reach)) }
    }
  }
}

fn Adversary.relent(edit self, seconds: Int) {
  var next = @sent.size
  for _ in 0..seconds {
    @now += 1
    for host in @bench.site.host_ids() { @tick(host) }
    while next < @sent.size {
      @deliver(next)
      next += 1
    }
  }
}

test "no schedule breaks a rule, and the hosts recover from wherever it leaves them" (seed: u32) {
  for site in [samples.factory(), samples.cramped(6), lending(), samples.tangled(Int(seed))] {
    var adversary = Adversary { bench: Bench(site), rng: random.new(seed) }
    for _ in 0..150 { adversary.interfere() }
    adversary.relent(200)

    order = planner.plan(site).order
    lasting = order.filter(instance => {
      instance.kind is :permanent or not order.has(site.permanent(instance.service))
    })

    expect audit.check(site, adversary.events, adversary.stalls) == Set.of(lasting)
  }
}
