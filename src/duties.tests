import ./planner
import ./samples

fn labels(site: Site, instances: [Instance]) -> List<Text> {
  instances.map(instance => site.label(instance))
}

test "a duty lists the copies that it may rely on, and a temporary one lists its clients" {
  site = samples.factory()
  [depot, gate, office, floor] = assign(site, planner.plan(site).order).items else panic("4 hosts")

  expect labels(site, depot.duties[0].needs[0]) == ["names on gate", "temporary names on office"]
  expect labels(site, gate.duties[1].stores) == ["store on depot"]

  // Temporary names serves only the store, so the database has to wait for the real one.
  expect labels(site, floor.duties[0].needs[0]) == ["names on gate"]
  expect office.duties[0].clients == [depot.host]
  expect office.duties[0].replacement == gate.duties[1].instance
  expect office.peers == Set.of([depot.host, gate.host])
}

test "a host that might rely on a temporary copy is its client and its peer" (seed: u32) {
  site = samples.tangled(Int(seed))
  charters = assign(site, planner.plan(site).order)
  for charter in charters.items {
    for provider in charter.duties.flat_map(duty => duty.needs.flat_map(options => options)) {
      other = charters[provider.host]
      expect charter.peers.has(other.host) and other.peers.has(charter.host)
      expect other.duties.any(duty => {
        duty.instance == provider
          and (provider.kind is :permanent or duty.clients.has(charter.host))
      })
    }
  }
}

test "a dead host has no duties, and is nobody's peer, client or replacement" (seed: u32) {
  site = samples.bereaved(Int(seed))
  for charter in assign(site, planner.plan(site).order).items {
    expect charter.duties.is_empty() or not site.hosts[charter.host].is_dead
    awaited = charter.peers.keys()
      + charter.duties.flat_map(duty => duty.clients)
      + charter.duties.filter_map(duty => duty.replacement?.host)
    expect not awaited.any(host => site.hosts[host].is_dead)
  }
}
