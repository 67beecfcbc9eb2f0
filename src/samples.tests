// Sites that the tests share.
import json { Tree }
import random
import ./site { Host, HostId, Mode, Service, ServiceId, Site }
import ./site_file

pub const factory_json: [u8] = embed "../sites/factory.json"

pub fn factory() -> Site { site_file.parse(factory_json) }

pub fn service_named(site: Site, name: Str) -> ServiceId {
  ServiceId(site.services.find_where(service => service.name == name) else panic("no such service"))
}

// The site file `original`, with more hosts and services at the end of its lists. An entry whose
// name is already there replaces just the fields that it gives.
pub fn amended(original: [u8], hosts: [Str] = [], services: [Str] = []) -> Text {
  var file = json.parse(original).tree()
  for (list, entries) in [("hosts", hosts), ("services", services)] {
    var merged = copy (file.list_at(list) else panic("a site has both lists"))
    for entry in entries { merge(edit merged, json.parse(entry).tree()) }
    _ = file.put(list, :list(merged))
  }

  file.json()
}

fn merge(edit entries: List<Tree>, take entry: Tree) {
  at = entries.find_where(old_entry => old_entry.get("name") == entry.get("name"))
    else return entries.push(entry)

  :object(fields) = entry else panic("an entry is an object")
  for position, name in fields.names { _ = entries[at].put(name, fields.values[position]) }
}

// The hosts and services of `cramped`. The other sites here with a depot and a gate list those two
// first as well.
pub const depot = HostId(0)
pub const gate = HostId(1)
pub const wiki = ServiceId(0)
pub const store = ServiceId(1)
pub const names = ServiceId(2)

// The store's host is the only one that can run temporary names. Below 8 MB, it has to hold back
// wiki to do so. Below 6 MB, it can't run the store and temporary names together.
pub fn cramped(memory: Int) -> Site {
  site_file.parse("""
    \{"hosts": [
      \{"name": "depot", "memory": {memory}, "disk": ["wiki", "store", "names"]},
      \{"name": "gate", "memory": 4}],
     "services": [
      \{"name": "wiki", "home": "depot", "memory": 2},
      \{"name": "store", "home": "depot", "memory": 3, "needs": ["names"], "supplies": ["names"]},
      \{"name": "names", "home": "gate", "memory": 4, "emergency": \{"memory": 3}}]}
    """)
}

// Depot lends memory to temporary names. The loop at gate is there again whenever gate crashes.
pub fn lending() -> Site {
  site_file.parse("""
    \{"hosts": [
      \{"name": "depot", "memory": 4, "disk": ["wiki", "mail", "names"]},
      \{"name": "gate", "memory": 2, "disk": ["names", "login"]}],
     "services": [
      \{"name": "wiki", "home": "depot", "memory": 2},
      \{"name": "mail", "home": "depot", "memory": 2},
      \{"name": "login", "home": "gate", "memory": 1, "needs": ["names"]},
      \{"name": "names", "home": "gate", "memory": 1, "needs": ["login"],
       "emergency": \{"memory": 2, "needs": []}}]}
    """)
}

// Depot lends memory to two temporary copies. A crash of gate brings its loop back, but after one
// of office, login only has to hear that database still runs.
pub fn lending_twice() -> Site {
  site_file.parse("""
    \{"hosts": [
      \{"name": "depot", "memory": 4, "disk": ["wiki", "mail", "names", "login"]},
      \{"name": "gate", "memory": 1, "disk": ["names"]},
      \{"name": "office", "memory": 1, "disk": ["login"]},
      \{"name": "floor", "memory": 1, "disk": ["database"]}],
     "services": [
      \{"name": "wiki", "home": "depot", "memory": 2},
      \{"name": "mail", "home": "depot", "memory": 2},
      \{"name": "names", "home": "gate", "memory": 1, "needs": ["names"],
       "emergency": \{"memory": 2, "needs": []}},
      \{"name": "login", "home": "office", "memory": 1, "needs": ["database"],
       "emergency": \{"memory": 2, "needs": []}},
      \{"name": "database", "home": "floor", "memory": 1, "needs": ["login"]}]}
    """)
}

pub const lab = HostId(2)

// `cramped(6)`, where a label printer in the lab may use temporary names.
pub fn with_lab() -> Site {
  site_file.parse("""
    \{"hosts": [
      \{"name": "depot", "memory": 6, "disk": ["wiki", "store", "names"]},
      \{"name": "gate", "memory": 4},
      \{"name": "lab", "memory": 1, "disk": ["labels"]}],
     "services": [
      \{"name": "wiki", "home": "depot", "memory": 2},
      \{"name": "store", "home": "depot", "memory": 3, "needs": ["names"], "supplies": ["names"]},
      \{"name": "names", "home": "gate", "memory": 4, "emergency": \{"memory": 3}},
      \{"name": "labels", "home": "lab", "memory": 1, "needs": ["names"]}]}
    """)
}

// The same site, with `count` more hosts. Each has a service that needs some of the others, and
// that nothing needs.
pub fn with_outposts(take site: Site, count: Int, seed: Int) -> Site {
  var rng = random.stream(seed, 2)
  ids = site.service_ids()
  for at in 0..count {
    (home, service) = (HostId(site.hosts.size), ServiceId(site.services.size))
    site.hosts.push(Host { name: "outpost{at}", memory: 1, disk: Set.of([service]) })
    site.services.push(Service {
      name: "printer{at}",
      home,
      startup_seconds: 1,
      supplies: [],
      normal: Mode { memory: 1, needs: ids.filter(_ => rng.chance(0.5)) },
      emergency: none,
    })
  }

  site
}

// The same site, but any temporary copy of `service` takes no memory.
pub fn with_room_for(take site: Site, service: ServiceId) -> Site {
  if edit site.services[service].emergency is some(mode) { mode.memory = 0 }
  site
}

// A small site with many loops and little spare memory.
pub fn tangled(seed: Int) -> Site {
  var rng = random.new(seed)
  host_count = rng.between(1, 3)
  ids = List.filled_by(rng.between(2, 6), at => ServiceId(at))

  services = ids.map(id => Service {
    name: "s{Int(id)}",
    home: HostId(rng.below(host_count)),
    startup_seconds: u32(rng.below(6)),
    supplies: if rng.chance(0.3) { ids.filter(_ => rng.chance(0.7)) } else { [] },
    normal: Mode { memory: u32(rng.between(1, 4)), needs: ids.filter(_ => rng.chance(0.25)) },
    emergency: if rng.chance(0.7) {
      Mode {
        memory: u32(rng.between(1, 3)),
        needs: ids.filter(_ => rng.chance(0.08)),
        serves: if rng.chance(0.3) { ids.filter(_ => rng.chance(0.6)) } else { none },
      }
    } else {
      none
    },
  })

  hosts = List.filled_by(host_count, at => {
    own = services.filter(service => Int(service.home) == at).sum(service => service.normal.memory)
    Host {
      name: "h{at}",
      memory: u32(own + rng.below(4)),
      disk: Set.of(
        ids.filter(id => rng.chance(if services[Int(id)].home == HostId(at) { 0.85 } else { 0.5 }))
      ),
    }
  })

  Site { hosts, services }
}

// A site whose hosts are full, and whose first service often can't get home. The others mostly need
// earlier ones, so it matters who gets the memory beside a temporary copy.
pub fn strained(seed: Int, size: Int) -> Site {
  var rng = random.new(seed)
  host_count = rng.between(2, 2 + size / 6)
  ids = List.filled_by(size, at => ServiceId(at))

  services = ids.map(id => Service {
    name: "s{Int(id)}",
    home: HostId(if Int(id) == 0 { 0 } else { rng.between(1, host_count) % host_count }),
    startup_seconds: 1,
    supplies: if rng.chance(0.08) { ids.filter(_ => rng.chance(0.5)) } else { [] },
    normal: Mode {
      memory: u32(rng.below(9)),
      needs: ids.filter(need => {
        rng.chance(if need >= id { 0.04 } else if Int(need) == 0 { 0.7 } else { 0.25 })
      }),
    },
    emergency: if Int(id) == 0 or rng.chance(0.2) {
      Mode {
        memory: u32(rng.below(7)),
        needs: ids.filter(need => need < id and rng.chance(0.1)),
        serves: if rng.chance(0.15) { ids.filter(_ => rng.chance(0.6)) } else { none },
      }
    } else {
      none
    },
  })

  hosts = List.filled_by(host_count, at => {
    own = services.filter(service => Int(service.home) == at).sum(service => service.normal.memory)
    Host {
      name: "h{at}",
      memory: u32(own),
      disk: Set.of(ids.filter(id => {
        service = services[Int(id)]
        service.emergency is none or rng.chance(if Int(service.home) == at { 0.4 } else { 0.8 })
      })),
    }
  })

  Site { hosts, services }
}

// A full office, which has the software for the temporary copies of some loops. Each service of a
// loop has a host to itself. Any service may need earlier ones, and some are slow to start.
pub fn lender(seed: Int, loops: Int) -> Site {
  var rng = random.new(seed), services = List<Service>()
  var hosts: List<Host> = [Host { name: "office", memory: 0, disk: Set() }]
  var roles = List.filled(rng.between(2, 5), Role.resident)
    + List.filled(loops, Role.looped)
    + List.filled(2, Role.bystander)
  rng.shuffle(edit roles)
  for role in roles {
    first = services.size
    for at in first..first + if role is :looped { 2 } else { 1 } {
      if role is not :resident { hosts.push(Host { name: "h{at}", memory: 0, disk: Set() }) }
      (home, memory) = if role is :resident { (0, rng.between(1, 9)) } else { (hosts.size - 1, 1) }
      hosts[home].memory += u32(memory)
      for host in [0, home] { hosts[host].disk.add(ServiceId(at)) }

      var needs = List.filled_by(first, need => ServiceId(need)).filter(_ => rng.chance(0.2))
      if role is :looped {
        needs.push(ServiceId(if at == first { at + 1 } else { first }))
      }

      emergency = Mode { memory: u32(rng.between(1, 5)), needs: [] }
      services.push(Service {
        name: "s{at}",
        home: HostId(home),
        startup_seconds: if rng.chance(0.4) { 40 } else { 1 },
        supplies: [],
        normal: Mode { memory: u32(memory), needs },
        emergency: if role is :looped and at == first { emergency } else { none },
      })
    }
  }

  Site { hosts, services }
}

type Role = resident | looped | bystander

// Each core service is in a loop with its database, and the spare hosts have room for the temporary
// copies of all but one. Each plant has plenty of memory, and a loop that needs every core service.
pub fn works(plants: Int, cores: Int, spares: Int) -> Site {
  var site = Site { hosts: [], services: [] }
  core_ids = List.filled_by(cores, at => ServiceId(2 * at))
  for at in 0..cores { add_loop(edit site, "core{at}", 1024, 768, []) }
  for at in 0..plants { add_loop(edit site, "login{at}", 4096, 64, core_ids) }
  for at in 0..spares {
    memory = u32(768 * (cores - 1) / spares)
    site.hosts.push(Host { name: "spare{at}", memory, disk: Set.of(core_ids) })
  }

  site
}

// Adds a host, with a service and a database that need each other.
fn add_loop(edit site: Site, name: Str, memory: u32, lent: u32, other_needs: [ServiceId]) {
  (service, database) = (ServiceId(site.services.size), ServiceId(site.services.size + 1))
  first = Service {
    name,
    home: HostId(site.hosts.size),
    startup_seconds: 3,
    supplies: [],
    normal: Mode { memory: 512, needs: [database] },
    emergency: Mode { memory: lent, needs: [], serves: [database] },
  }

  normal = Mode { memory: 512, needs: [service] + other_needs }
  site.services.extend([first, Service { ..first, name: "{name}-db", normal, emergency: none }])
  site.hosts.push(Host { name: "{name}-host", memory, disk: Set.of([service, database]) })
}

// A tangled or a strained site, with one of its hosts dead, and now and then more.
pub fn bereaved(seed: Int) -> Site {
  var rng = random.stream(seed, 1)
  var site = if rng.chance(0.5) { tangled(seed) } else { strained(seed, rng.between(4, 7)) }
  site.hosts.push(Host {
    name: "spare",
    memory: u32(rng.below(6)),
    disk: Set.of(site.service_ids().filter(_ => rng.chance(0.6))),
  })

  victim = HostId(rng.below(site.hosts.size))
  dead = site.host_ids().filter(host => host == victim or rng.chance(0.1))
  site.with_dead(dead)
}

// Copies of `cramped`, with a host and its memory for each, that have nothing to do with each
// other.
pub fn many_cramped(memories: [Int]) -> Site { joined(memories.map(memory => cramped(memory))) }

// One site made of unrelated ones.
pub fn joined(parts: [Site]) -> Site {
  var site = Site { hosts: [], services: [] }
  for at, part in parts {
    moved = renumbered(
      part,
      part.host_ids().map(id => HostId(Int(id) + site.hosts.size)),
      part.service_ids().map(id => ServiceId(Int(id) + site.services.size)),
    )

    site.hosts.append(moved.hosts.map(host => Host { ..host, name: "{host.name}{at}" }))
    site.services.append(moved.services.map(entry => Service { ..entry, name: "{entry.name}{at}" }))
  }

  site
}

// The same site, with its hosts and its services listed in another order.
pub fn shuffled(site: Site, seed: Int) -> Site {
  var rng = random.new(seed), hosts = site.host_ids(), services = site.service_ids()
  rng.shuffle(edit hosts)
  rng.shuffle(edit services)
  moved = renumbered(site, hosts, services)
  Site {
    hosts: site.host_ids().sorted_by(id => hosts[Int(id)]).map(id => moved.hosts[id]),
    services: site.service_ids().sorted_by(id => services[Int(id)]).map(id => moved.services[id]),
  }
}

// Replaces each mention of a host or a service by its entry in `hosts` or `services`.
fn renumbered(take site: Site, hosts: [HostId], services: [ServiceId]) -> Site {
  for edit host in site.hosts { host.disk = Set.of(looked_up(host.disk.keys(), services)) }
  for edit service in site.services {
    service.home = hosts[Int(service.home)]
    service.supplies = looked_up(service.supplies, services)
    service.normal.needs = looked_up(service.normal.needs, services)
    if edit service.emergency is some(mode) {
      mode.needs = looked_up(mode.needs, services)
      mode.serves = mode.serves.map(clients => looked_up(clients, services))
    }
  }

  site
}

fn looked_up(ids: [ServiceId], services: [ServiceId]) -> List<ServiceId> {
  ids.map(id => services[Int(id)])
}
