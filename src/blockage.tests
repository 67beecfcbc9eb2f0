import random
import ./planner
import ./samples
import ./site { Host, HostId, Mode, Service }
import ./site_file

fn explained(site: Site) -> Blockage { explain(site, planner.plan(site)) }

// The services of `samples.cramped`.
const wiki = ServiceId(0)
const store = ServiceId(1)
const names = ServiceId(2)

// Changes the roomy version of that site, and returns why temporary names doesn't break its loop.
fn obstacle_after(change: fn(edit Site)) -> Obstacle? {
  var site = samples.cramped(8)
  change(edit site)
  (try explained(site).loops.first()).first_where(link => link.service == names)?.obstacle
}

test "the loop and its waits are found" {
  expect explained(samples.cramped(5)) == Blockage {
    waits: Map.of_pairs([(store, [:need(names)]), (names, [:software([store])])]),
    loops: [
      [
        Link { service: store, obstacle: :no_emergency_mode },
        Link { service: names, obstacle: :no_room },
      ],
    ],
  }
}

test "each obstacle is told from the others" {
  expect obstacle_after(_ => {}) is none
  expect obstacle_after(site => site.services[names].emergency = none) == :no_emergency_mode
  expect obstacle_after(site => site.hosts[0].disk = Set.of([wiki, store])) == :no_software
  expect obstacle_after(site => site.hosts[0].disk = Set.of([wiki, names])) == :not_enough_alone
  expect obstacle_after(site => site.services[names].emergency = Mode { memory: 1, needs: [store] })
    == :also_needs(store)
  expect obstacle_after(site => {
    site.services[names].emergency = Mode { memory: 1, needs: [], serves: [wiki] }
  }) == :does_not_serve(store)
}

test "a temporary copy can hold the memory that its own handover needs" {
  var site = samples.cramped(5)
  site.services[wiki].normal.needs = [names]
  found = explained(site)
  expect found.waits[store] == [:memory([names])]
  expect found.loops[0][1] == Link { service: names, obstacle: :already_running }
}

test "software that's nowhere blocks a service without any loop" {
  var site = samples.cramped(8)
  site.hosts[0].disk = Set.of([store, names])
  expect explained(site) == Blockage { waits: Map.of_pairs([(wiki, [:software([])])]), loops: [] }
}

// No host is large enough for temporary names. names also needs a temporary clock, which only kiosk
// can run, and kiosk has room for one copy. mail needs a temporary copy too, and has `readers`.
fn rivals(readers: Int, attic_disk: Str = "[]") -> Site {
  var site = site_file.parse("""
    \{"hosts": [
      \{"name": "kiosk", "memory": 2, "disk": ["clock", "mail"]},
      \{"name": "attic", "memory": 2, "disk": {attic_disk}},
      \{"name": "gate", "memory": 2, "disk": ["names", "clock"]},
      \{"name": "post", "memory": 1, "disk": ["mail"]}],
     "services": [
      \{"name": "names", "home": "gate", "memory": 1, "needs": ["names", "clock"],
       "emergency": \{"memory": 9, "needs": []}},
      \{"name": "clock", "home": "gate", "memory": 1, "needs": ["names", "clock"],
       "emergency": \{"memory": 2, "needs": []}},
      \{"name": "mail", "home": "post", "memory": 1, "needs": ["mail"],
       "emergency": \{"memory": 2, "needs": []}}]}
    """)

  mail = samples.service_named(site, "mail")
  for at in 0..readers {
    site.hosts[3].disk.add(ServiceId(site.services.size))
    site.services.push(Service {
      ..site.services[mail],
      name: "reader{at}",
      normal: Mode { memory: 0, needs: [mail] },
      emergency: none,
    })
  }

  site
}

fn first_obstacle(site: Site, effort: Int = planner.default_effort) -> Obstacle {
  explain(site, planner.plan(site, effort)).loops[0][0].obstacle
}

test "room is blamed if the other temporary copies that it takes would find theirs" {
  var site = rivals(3)
  site.hosts[0].memory = 4
  expect first_obstacle(site) == :no_room

  // Here temporary mail first has to move from kiosk to attic.
  expect first_obstacle(rivals(3, attic_disk: `["mail"]`)) == :no_room
}

test "room isn't blamed if another temporary copy lacks it too" {
  var site = rivals(0)
  site.hosts[0].memory = 1
  expect first_obstacle(site) == :not_enough_alone
}

test "where loops compete for a host, room is blamed only if the new plan would favor this one" {
  expect first_obstacle(rivals(0)) == :no_room
  expect first_obstacle(rivals(3)) == :not_enough_alone
}

test "where they tie, room is blamed just if the new plan would favor this one" {
  site = samples.shuffled(rivals(1), each(0..20))
  subject = samples.service_named(site, "names")
  link = explained(site).loops.flat_map(links => links).first_where(link => link.service == subject)
  is_favored = planner.plan(samples.with_room_for(site, subject)).order.has(site.permanent(subject))
  expect link?.obstacle == if is_favored { :no_room } else { :not_enough_alone }
}

test "each of many unrelated loops is judged by its own rivals" {
  site = samples.joined(List.filled_by(40, at => rivals(at % 2 * 3)))
  obstacles = explained(site).loops.map(links => links[0].obstacle)
  expect obstacles == List.filled_by(40, at => first_obstacle(rivals(at % 2 * 3)))
}

test "a search that runs out of effort doesn't rule out room" {
  expect first_obstacle(rivals(3, attic_disk: `["mail"]`), each(0..20)) == :no_room
}

test "every link of a loop is a real wait between services that stay down" (seed: u32) {
  site = samples.tangled(Int(seed))
  order = planner.plan(site).order
  found = explained(site)
  expect found.waits.size + order.count(instance => instance.kind is :permanent)
    == site.services.size

  for links in found.loops {
    for at, link in links {
      next = links[(at + 1) % links.size].service
      home = site.services[link.service].home
      expect not order.has(site.permanent(link.service))
      expect site.services[link.service].normal.needs.has(next)
        or (site.services[next].supplies.has(link.service)
          and not site.hosts[home].disk.has(link.service))
        or order.has(Instance { service: next, host: home, kind: :temporary })
    }
  }

  // Whatever is blocked leads back to a loop, or to software that no store supplies.
  expect found.waits.is_empty()
    or not found.loops.is_empty()
    or found.waits.any((_, waits) => waits.has(:software([])))
}

test "a wait for memory is real, and each copy that it names holds some" (seed: u32) {
  for variation in 0..20 {
    site = crowded(Int(seed) * 20 + variation)
    plan = planner.plan(site)
    for service, waits in explain(site, plan).waits {
      [:memory(holders)] = waits else continue
      home = site.services[service].home
      free = free_memory(site, plan.order, home)
      freed = holders.map(holder => {
        free_memory(site, plan.order.filter(instance => instance.service != holder), home) - free
      })

      expect freed.all(memory => memory > 0)
      expect free < site.services[service].normal.memory <= free + freed.sum()
    }
  }
}

// One full host, with many loops and with copies that may take no memory at all.
fn crowded(seed: Int) -> Site {
  var rng = random.new(seed)
  ids = List.filled_by(rng.between(3, 5), at => ServiceId(at))
  services = ids.map(id => Service {
    name: "s{Int(id)}",
    home: HostId(0),
    startup_seconds: 1,
    supplies: [],
    normal: Mode { memory: u32(rng.below(4)), needs: ids.filter(_ => rng.chance(0.5)) },
    emergency: Mode { memory: u32(rng.below(3)), needs: [] },
  })

  memory = u32(services.sum(service => service.normal.memory))
  Site { hosts: [Host { name: "h", memory, disk: Set.of(ids) }], services }
}

// What `host` has left once `order` has been followed to its end.
fn free_memory(site: Site, order: [Instance], host: HostId) -> Int {
  lasting = order.filter(instance => {
    instance.host == host
      and (instance.kind is :permanent or not order.has(site.permanent(instance.service)))
  })

  site.hosts[host].memory
    - lasting.sum(instance => Int(site.mode(instance.service, instance.kind).memory))
}

test "where a loop is blamed on memory alone, more memory starts it" (seed: u32) {
  var site = samples.tangled(Int(seed))
  links = explained(site).loops.flat_map(links => links)
  for edit host in site.hosts { host.memory = 1000 }
  roomy = explained(site)
  expect links.all(link => link.obstacle is not :no_room or not roomy.waits.has(link.service))
}

test "where room for a temporary copy would bring its service home, room is blamed" (seed: u32) {
  for drawn in Int(seed) * 50..Int(seed) * 50 + 50 {
    for site in [samples.tangled(drawn), samples.strained(drawn, 10)] {
      order = planner.plan(site).order
      for link in explained(site).loops.flat_map(links => links) {
        if order.any(instance => instance.service == link.service) { continue }
        roomy = samples.with_room_for(site, link.service)
        if planner.plan(roomy).order.has(site.permanent(link.service)) {
          expect link.obstacle is :no_room
        }
      }
    }
  }
}

test "room is never ruled out there when the effort runs out" (seed: u32) {
  for variation in 0..50 {
    site = samples.tangled(Int(seed) * 50 + variation)
    for effort in [0, 2, 5] {
      plan = planner.plan(site, effort)
      for link in explain(site, plan).loops.flat_map(links => links) {
        if plan.order.any(instance => instance.service == link.service) { continue }
        roomy = samples.with_room_for(site, link.service)
        if planner.plan(roomy, effort).order.has(site.permanent(link.service)) {
          expect link.obstacle is :no_room | :cut_short
        }
      }
    }
  }
}

// Changes the roomy version of `samples.cramped` with gate dead, and returns the fate of names.
fn fate_after(change: fn(edit Site)) -> Fate {
  var site = samples.cramped(8).with_dead([HostId(1)])
  change(edit site)
  explained(site).fates[names]
}

test "each fate of a lost service is told from the others" {
  expect fate_after(_ => {}) == :runs_on(HostId(0))
  expect fate_after(site => site.services[names].emergency = none) == :no_emergency_mode
  expect fate_after(site => site.services[names].emergency = Mode { memory: 9, needs: [] })
    == :no_room
  expect fate_after(site => {
    site.services[names].emergency = Mode { memory: 9, needs: [wiki, names, store] }
  }) == :needs(names)

  expect fate_after(site => {
    site.hosts[0].disk = Set.of([wiki, store])
    site.hosts[1].disk = Set.of([names])
  }) == :no_software
}

test "each service is home, lost or blocked, and no lost one is in a loop" (seed: u32) {
  for variation in 0..20 {
    site = samples.bereaved(Int(seed) * 20 + variation)
    plan = planner.plan(site)
    found = explain(site, plan)
    for id: ServiceId, service in site.services {
      is_lost = site.hosts[service.home].is_dead
      expect found.fates.has(id) == is_lost
      expect found.waits.has(id) == (not is_lost and not plan.order.has(site.permanent(id)))
    }

    expect found.loops.all(links => links.all(link => found.waits.has(link.service)))
  }
}

test "room on a dead host, or software there, isn't what a loop lacks" {
  var site = samples.cramped(8)
  site.hosts[0].disk = Set.of([wiki, store])
  site.hosts.push(Host { name: "spare", memory: u32(each(1, 9)), disk: Set.of([names]) })
  expect explained(site.with_dead([HostId(2)])).loops[0][1]
    == Link { service: names, obstacle: :no_software }
}

test "room is blamed there too when hosts are dead, and waits for memory are real" (seed: u32) {
  for variation in 0..50 {
    site = samples.bereaved(Int(seed) * 50 + variation)
    for effort in [0, planner.default_effort] {
      plan = planner.plan(site, effort)
      found = explain(site, plan)
      for service, waits in found.waits {
        if waits is [:memory(_)] {
          free = free_memory(site, plan.order, site.services[service].home)
          expect free < site.services[service].normal.memory
        }
      }

      for link in found.loops.flat_map(links => links) {
        if plan.order.any(instance => instance.service == link.service) { continue }
        roomy = samples.with_room_for(site, link.service)
        if planner.plan(roomy, effort).order.has(site.permanent(link.service)) {
          expect link.obstacle is :no_room or (link.obstacle is :cut_short and effort == 0)
        }
      }
    }
  }
}
