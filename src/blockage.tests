import random
import ./planner
import ./samples { depot, gate, names, store, wiki }
import ./site { Host, HostId, Mode, Service }

fn explained(site: Site) -> Blockage { explain(site, planner.plan(site)) }

// Changes the roomy version of `samples.cramped`, and returns why temporary names doesn't break its
// loop.
fn obstacle_after(change: fn(edit Site)) -> Obstacle? {
  var site = samples.cramped(8)
  change(edit site)
  (try explained(site).loops.first()).first_where(link => link.service == names)?.obstacle
}

test "a blocked site's loop and its waits are found" {
  expect explained(samples.cramped(5)) == Blockage {
    waits: Map.of_pairs([(store, [:need(names)]), (names, [:software([store])])]),
    loops: [
      [
        Link { service: store, obstacle: :no_emergency_mode },
        Link { service: names, obstacle: :no_room },
      ],
    ],
  }
}

test "each obstacle to a temporary copy is told from the others" {
  expect obstacle_after(_ => {}) is none
  expect obstacle_after(site => site.services[names].emergency = none) == :no_emergency_mode
  expect obstacle_after(site => site.hosts[depot].disk = Set.of([wiki, store])) == :no_software
  expect obstacle_after(site => site.hosts[depot].disk = Set.of([wiki, names])) == :not_enough_alone
  expect obstacle_after(site => site.services[names].emergency = Mode { memory: 1, needs: [store] })
    == :also_needs(store)
  expect obstacle_after(site => {
    site.services[names].emergency = Mode { memory: 1, needs: [], serves: [wiki] }
  }) == :does_not_serve(store)
}

test "a temporary copy can hold the memory that its own handover needs" {
  var site = samples.cramped(5)
  site.services[wiki].normal.needs = [names]
  found = explained(site)
  expect found.waits[store] == [:memory([names])]
  expect found.loops[0][1] == Link { service: names, obstacle: :already_running }
}

test "software that's nowhere blocks a service without any loop" {
  var site = samples.cramped(8)
  site.hosts[depot].disk = Set.of([store, names])
  expect explained(site) == Blockage { waits: Map.of_pairs([(wiki, [:software([])])]), loops: [] }
}

test "every link of a loop is a real wait between services that stay down" (seed: u32) {
  site = samples.tangled(Int(seed))
  order = planner.plan(site).order
  found = explained(site)
  expect found.waits.size + order.count(instance => instance.kind is :permanent)
    == site.services.size

  for links in found.loops {
    for at, link in links {
      next = links[(at + 1) % links.size].service
      home = site.services[link.service].home
      expect not order.has(site.permanent(link.service))
      expect site.services[link.service].normal.needs.has(next)
        or (site.services[next].supplies.has(link.service)
          and not site.hosts[home].disk.has(link.service))
        or order.has(Instance { service: next, host: home, kind: :temporary })
    }
  }

  // Whatever is blocked leads back to a loop, or to software that no store supplies.
  expect found.waits.is_empty()
    or not found.loops.is_empty()
    or found.waits.any((_, waits) => waits.has(:software([])))
}

test "a wait for memory is real, and each copy that it names holds some" (seed: u32) {
  for variation in 0..20 {
    site = crowded(Int(seed) * 20 + variation)
    plan = planner.plan(site)
    for service, waits in explain(site, plan).waits {
      [:memory(holders)] = waits else continue
      home = site.services[service].home
      free = free_memory(site, plan.order, home)
      freed = holders.map(holder => {
        free_memory(site, plan.order.filter(instance => instance.service != holder), home) - free
      })

      expect freed.all(memory => memory > 0)
      expect free < site.services[service].normal.memory <= free + freed.sum()
    }
  }
}

// One full host, with many loops and with copies that may take no memory at all.
fn crowded(seed: Int) -> Site {
  var rng = random.new(seed)
  ids = List.filled_by(rng.between(3, 5), at => ServiceId(at))
  services = ids.map(id => Service {
    name: "s{Int(id)}",
    home: HostId(0),
    startup_seconds: 1,
    supplies: [],
    normal: Mode { memory: u32(rng.below(4)), needs: ids.filter(_ => rng.chance(0.5)) },
    emergency: Mode { memory: u32(rng.below(3)), needs: [] },
  })

  memory = u32(services.sum(service => service.normal.memory))
  Site { hosts: [Host { name: "h", memory, disk: Set.of(ids) }], services }
}

// What `host` has left once `order` has been followed to its end.
fn free_memory(site: Site, order: [Instance], host: HostId) -> Int {
  lasting = order.filter(instance => {
    instance.host == host
      and (instance.kind is :permanent or not order.has(site.permanent(instance.service)))
  })

  site.hosts[host].memory
    - lasting.sum(instance => Int(site.mode(instance.service, instance.kind).memory))
}

// Changes the roomy version of `samples.cramped` with gate dead, and returns the fate of names.
fn fate_after(change: fn(edit Site)) -> Fate {
  var site = samples.cramped(8).with_dead([gate])
  change(edit site)
  explained(site).fates[names]
}

test "each fate of a lost service is told from the others" {
  expect fate_after(_ => {}) == :runs_on(depot)
  expect fate_after(site => site.services[names].emergency = none) == :no_emergency_mode
  expect fate_after(site => site.services[names].emergency = Mode { memory: 9, needs: [] })
    == :no_room
  expect fate_after(site => {
    site.services[names].emergency = Mode { memory: 9, needs: [wiki, names, store] }
  }) == :needs(names)

  expect fate_after(site => {
    site.hosts[depot].disk = Set.of([wiki, store])
    site.hosts[gate].disk = Set.of([names])
  }) == :no_software
}

test "each service is home, lost or blocked, and no lost one is in a loop" (seed: u32) {
  for variation in 0..20 {
    site = samples.bereaved(Int(seed) * 20 + variation)
    plan = planner.plan(site)
    found = explain(site, plan)
    for id: ServiceId, service in site.services {
      is_lost = site.hosts[service.home].is_dead
      expect found.fates.has(id) == is_lost
      expect found.waits.has(id) == (not is_lost and not plan.order.has(site.permanent(id)))
    }

    expect found.loops.all(links => links.all(link => found.waits.has(link.service)))
  }
}

test "room on a dead host, or software there, isn't what a loop lacks" {
  var site = samples.cramped(8)
  site.hosts[depot].disk = Set.of([wiki, store])
  site.hosts.push(Host { name: "spare", memory: u32(each(1, 9)), disk: Set.of([names]) })
  expect explained(site.with_dead([HostId(2)])).loops[0][1]
    == Link { service: names, obstacle: :no_software }
}

test "with dead hosts, a service that's said to wait for memory doesn't fit" (seed: u32) {
  for variation in 0..50 {
    site = samples.bereaved(Int(seed) * 50 + variation)
    for effort in [0, planner.default_effort] {
      plan = planner.plan(site, effort)
      for service, waits in explain(site, plan).waits {
        if waits is [:memory(_)] {
          free = free_memory(site, plan.order, site.services[service].home)
          expect free < site.services[service].normal.memory
        }
      }
    }
  }
}
