// Sites that the tests share.
import random
import ./site { Host, HostId, Mode, Service, ServiceId, Site }
import ./site_file

pub const factory_json: [u8] = embed "../sites/factory.json"

pub fn factory() -> Site { site_file.parse(factory_json) }

pub fn service_named(site: Site, name: Str) -> ServiceId {
  ServiceId(site.services.find_where(service => service.name == name) else panic("no such service"))
}

// The store's host is the only one that can run temporary names. Below 8 MB, it has to hold back
// wiki to do so. Below 6 MB, it can't run the store and temporary names together.
pub fn cramped(memory: Int) -> Site {
  site_file.parse("""
    \{"hosts": [
      \{"name": "depot", "memory": {memory}, "disk": ["wiki", "store", "names"]},
      \{"name": "gate", "memory": 4}],
     "services": [
      \{"name": "wiki", "home": "depot", "memory": 2},
      \{"name": "store", "home": "depot", "memory": 3, "needs": ["names"], "supplies": ["names"]},
      \{"name": "names", "home": "gate", "memory": 4, "emergency": \{"memory": 3}}]}
    """)
}

// Depot lends memory to temporary names. The loop at gate is there again whenever gate crashes.
pub fn lending() -> Site {
  site_file.parse("""
    \{"hosts": [
      \{"name": "depot", "memory": 4, "disk": ["wiki", "mail", "names"]},
      \{"name": "gate", "memory": 2, "disk": ["names", "login"]}],
     "services": [
      \{"name": "wiki", "home": "depot", "memory": 2},
      \{"name": "mail", "home": "depot", "memory": 2},
      \{"name": "login", "home": "gate", "memory": 1, "needs": ["names"]},
      \{"name": "names", "home": "gate", "memory": 1, "needs": ["login"],
       "emergency": \{"memory": 2, "needs": []}}]}
    """)
}

// Depot lends memory to two temporary copies. A crash of gate brings its loop back, but after one
// of office, login only has to hear that database still runs.
pub fn lending_twice() -> Site {
  site_file.parse("""
    \{"hosts": [
      \{"name": "depot", "memory": 4, "disk": ["wiki", "mail", "names", "login"]},
      \{"name": "gate", "memory": 1, "disk": ["names"]},
      \{"name": "office", "memory": 1, "disk": ["login"]},
      \{"name": "floor", "memory": 1, "disk": ["database"]}],
     "services": [
      \{"name": "wiki", "home": "depot", "memory": 2},
      \{"name": "mail", "home": "depot", "memory": 2},
      \{"name": "names", "home": "gate", "memory": 1, "needs": ["names"],
       "emergency": \{"memory": 2, "needs": []}},
      \{"name": "login", "home": "office", "memory": 1, "needs": ["database"],
       "emergency": \{"memory": 2, "needs": []}},
      \{"name": "database", "home": "floor", "memory": 1, "needs": ["login"]}]}
    """)
}

// The same site, but any temporary copy of `service` takes no memory.
pub fn with_room_for(take site: Site, service: ServiceId) -> Site {
  if edit site.services[service].emergency is some(mode) { mode.memory = 0 }
  site
}

// A small site with many loops and little spare memory.
pub fn tangled(seed: Int) -> Site {
  var rng = random.new(seed)
  host_count = rng.between(1, 3)
  ids = List.filled_by(rng.between(2, 6), at => ServiceId(at))

  services = ids.map(id => Service {
    name: "s{Int(id)}",
    home: HostId(rng.below(host_count)),
    startup_seconds: u32(rng.below(6)),
    supplies: if rng.chance(0.3) { ids.filter(_ => rng.chance(0.7)) } else { [] },
    normal: Mode { memory: u32(rng.between(1, 4)), needs: ids.filter(_ => rng.chance(0.25)) },
    emergency: if rng.chance(0.7) {
      Mode {
        memory: u32(rng.between(1, 3)),
        needs: ids.filter(_ => rng.chance(0.08)),
        serves: if rng.chance(0.3) { ids.filter(_ => rng.chance(0.6)) } else { none },
      }
    } else {
      none
    },
  })

  hosts = List.filled_by(host_count, at => {
    own = services.filter(service => Int(service.home) == at).sum(service => service.normal.memory)
    Host {
      name: "h{at}",
      memory: u32(own + rng.below(4)),
      disk: Set.of(
        ids.filter(id => rng.chance(if services[Int(id)].home == HostId(at) { 0.85 } else { 0.5 }))
      ),
    }
  })

  Site { hosts, services }
}

// Copies of `cramped`, with a host and its memory for each, that have nothing to do with each
// other.
pub fn many_cramped(memories: [Int]) -> Site {
  var site = Site { hosts: [], services: [] }
  for at, memory in memories {
    part = cramped(memory)
    (first_host, first_service) = (site.hosts.size, site.services.size)
    site.hosts.append(part.hosts.map(host => Host {
      ..host,
      name: "{host.name}{at}",
      disk: Set.of(shifted(host.disk.keys(), first_service)),
    }))

    site.services.append(part.services.map(service => Service {
      ..service,
      name: "{service.name}{at}",
      home: HostId(Int(service.home) + first_host),
      supplies: shifted(service.supplies, first_service),
      normal: Mode { ..service.normal, needs: shifted(service.normal.needs, first_service) },
    }))
  }

  site
}

fn shifted(ids: [ServiceId], offset: Int) -> List<ServiceId> {
  ids.map(id => ServiceId(Int(id) + offset))
}
