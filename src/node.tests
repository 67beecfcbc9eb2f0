import ./duties
import ./planner
import ./samples { depot, gate, lab }
import ./site { Site }
import ./site_file

// Hosts on a perfect network, except that one may be cut off.
type Bench { site: Site, charters: SideTable<HostId, Charter>, nodes: SideTable<HostId, Node> }

fn Bench.new(site: Site) -> Bench {
  charters = duties.assign(site, planner.plan(site).order)
  nodes = SideTable<HostId, Node>.filled_by(charters.items, charter => {
    Node.boot(charter, Disk { software: site.hosts[charter.host].disk })
  })

  Bench { site, charters, nodes }
}

fn Bench.crash(edit self, host: HostId) {
  @nodes[host] = Node.boot(@charters[host], @nodes[host].disk)
}

// Returns the copies that started and stopped.
fn Bench.run(edit self, seconds: Int, cut_off: HostId? = none) -> Text {
  var changes = List<Change>()
  for _ in 0..seconds {
    var envelopes = List<Envelope>()
    for edit node in @nodes.items {
      output = node.tick()
      changes.append(output.changes)
      envelopes.append(output.envelopes.filter(sent => {
        sent.to == node.host or (sent.to != cut_off and node.host != cut_off)
      }))
    }

    while envelopes.pop() is some(sent) {
      envelopes.append(@nodes[sent.to].receive(sent.message).envelopes)
    }
  }

  changes
    .filter_map(change => match change {
      :started(instance, _) => "start {@site.title(instance)}"
      :retired(instance) => "retire {@site.title(instance)}"
      :evicted(instance) => "evict {@site.title(instance)}"
      else => none
    })
    .join(", ")
}

test "two hosts break their loop, and lent memory comes back after the handover" {
  var bench = Bench(samples.cramped(6))
  expect bench.run(60)
    == "start temporary names, start store, start names, retire temporary names, start wiki"
}

test "a temporary copy works while its home is out of reach, and stays" {
  var bench = Bench(samples.cramped(6))
  expect bench.run(300, cut_off: gate) == "start temporary names, start store"
  expect bench.run(60) == "start names, retire temporary names, start wiki"
}

test "a host that reboots into a healthy site starts no temporary copy" {
  var bench = Bench(samples.cramped(8))
  _ = bench.run(60)
  bench.crash(depot)
  expect bench.run(60) == "start wiki, start store"
}

test "fetched software survives a crash, and silence disturbs nothing" {
  var bench = Bench(samples.cramped(6))
  _ = bench.run(60)
  expect bench.run(300, cut_off: gate) == ""
  bench.crash(gate)
  expect bench.run(60, cut_off: depot) == "start names"
}

test "a host remembers whom it has heard from, even through a crash" {
  var bench = Bench(samples.cramped(6))
  _ = bench.run(60, cut_off: gate)
  expect not bench.nodes[depot].disk.woken.has(gate)
  _ = bench.run(1)
  bench.crash(depot)
  expect bench.nodes[depot].disk.woken.has(gate)
}

test "a crash of a temporary copy's host doesn't make it wait for one that it has never heard" {
  var bench = Bench(samples.with_lab())
  expect bench.run(5, cut_off: lab) == "start temporary names"
  bench.crash(depot)
  expect bench.run(60, cut_off: lab)
    == "start temporary names, start store, start names, retire temporary names, start wiki"
  expect bench.run(60) == "start labels"
}

test "a crash of a temporary copy's host doesn't make it forget a silent one that uses the copy" {
  var bench = Bench(samples.with_lab())
  expect bench.run(60, cut_off: gate) == "start temporary names, start store, start labels"
  bench.crash(depot)
  expect bench.run(300, cut_off: lab) == "start temporary names, start store, start names"
  expect bench.run(60) == "retire temporary names, start wiki"
}

test "when a crash brings a loop back, only as many services as necessary give way" {
  var bench = Bench(samples.lending())
  expect bench.run(60)
    == "start wiki, start temporary names, start login, start names, retire temporary names, start mail"
  bench.crash(gate)
  expect bench.run(60)
    == "evict mail, start temporary names, start login, start names, retire temporary names, start mail"
}

// Depot lends memory to two temporary copies, and each fills the place of one of its own services.
// After the crashes, names needs its copy again, but login only has to wait for clock.
test "memory that's freed for one copy doesn't go to another that nothing waits for" {
  var bench = Bench(site_file.parse("""
    \{"hosts": [
      \{"name": "depot", "memory": 4, "disk": ["wiki", "mail", "names", "login"]},
      \{"name": "gate", "memory": 1, "disk": ["names"]},
      \{"name": "office", "memory": 2, "disk": ["login", "clock"]},
      \{"name": "floor", "memory": 1, "disk": ["database"]}],
     "services": [
      \{"name": "wiki", "home": "depot", "memory": 2},
      \{"name": "mail", "home": "depot", "memory": 2},
      \{"name": "clock", "home": "office", "memory": 1, "startup_seconds": 40},
      \{"name": "login", "home": "office", "memory": 1, "needs": ["database", "clock"],
       "emergency": \{"memory": 2, "needs": []}},
      \{"name": "names", "home": "gate", "memory": 1, "needs": ["names"],
       "emergency": \{"memory": 2, "needs": []}},
      \{"name": "database", "home": "floor", "memory": 1, "needs": ["login"]}]}
    """))

  _ = bench.run(90)
  for host in [gate, HostId(2)] { bench.crash(host) }
  expect bench.run(23) == "start clock, evict mail, start temporary names, start names"
}

test "a service gives way to an earlier one whose memory a temporary copy has taken" {
  var bench = Bench(site_file.parse("""
    \{"hosts": [
      \{"name": "depot", "memory": 4, "disk": ["wiki", "mail", "names"]},
      \{"name": "gate", "memory": 1, "disk": ["names"]},
      \{"name": "floor", "memory": 2, "disk": ["clock", "login"]}],
     "services": [
      \{"name": "clock", "home": "floor", "memory": 1, "startup_seconds": 40},
      \{"name": "wiki", "home": "depot", "memory": 2, "needs": ["clock"]},
      \{"name": "mail", "home": "depot", "memory": 2},
      \{"name": "login", "home": "floor", "memory": 1, "needs": ["names"]},
      \{"name": "names", "home": "gate", "memory": 1, "needs": ["login", "wiki"],
       "emergency": \{"memory": 2, "needs": []}}]}
    """))

  _ = bench.run(90)
  for host in [depot, HostId(2)] { bench.crash(host) }
  expect bench.run(10) == "start clock, start mail, start login"

  // Nothing waits for temporary names, but it fits. It can't retire until wiki has started.
  bench.crash(gate)
  expect bench.run(90)
    == "start temporary names, evict mail, start wiki, start names, retire temporary names, start mail"
}

test "nothing gives way for a service that comes back by itself" {
  var bench = Bench(samples.lending())
  _ = bench.run(60)

  // With its loop gone, names restarts as soon as login has.
  bench.charters[gate].duties[0].needs = []
  bench.crash(gate)
  expect bench.run(60) == "start login, start names"
}

test "one copy's long wait doesn't stop a service for another that comes back by itself" {
  office = HostId(2)
  var bench = Bench(samples.lending_twice())
  _ = bench.run(60)
  bench.crash(gate)
  expect bench.run(16) == ""
  bench.crash(office)
  expect bench.run(60)
    == "evict mail, start temporary names, start login, start names, retire temporary names, start mail"
}
