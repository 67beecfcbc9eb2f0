// Cuts a site down to what decides whether one service can get home, if the rest gives way to it.
import graph
import ./site { Host, HostId, Mode, Service, ServiceId, Site }
import ./survey { Survey }

// A site of `subject`, which comes first, and all that it may wait for. Its temporary copy takes no
// memory. Names, times and memory that's sure to fit are left out, so services that are down for
// the same reason tend to get equal excerpts.
pub fn around(survey: Survey, subject: ServiceId) -> Site {
  site = survey.site
  services = graph.reachable([subject], service => survey.prerequisites[service].sorted()).keys()
  ids = Map.of_pairs(List.filled_by(services.size, at => (services[at], ServiceId(at))))

  var loads = Map<HostId, Load>()
  for service in services {
    entry = site.services[service]
    loads.get_or_insert(entry.home, Load {}).own += entry.normal.memory
    if service == subject { continue }
    for host in survey.refuges[service] {
      loads.get_or_insert(host, Load {}).lent += site.mode(service, :temporary).memory
    }
  }

  // The subject's copy may run on any host with its software, however small.
  for host in site.living_hosts() {
    if site.hosts[host].disk.has(subject) { _ = loads.get_or_insert(host, Load {}) }
  }

  var part = Site { hosts: [], services: [] }, homes = Map<HostId, HostId>(), roomy = Set<HostId>()
  for host, load in loads {
    entry = site.hosts[host]
    if load.own + load.lent <= entry.memory { roomy.add(host) }
    homes[host] = HostId(part.hosts.size)
    part.hosts.push(Host {
      name: "",
      memory: if roomy.has(host) { u32(load.lent) } else { entry.memory },
      disk: Set.of(renumbered(entry.disk.keys(), ids)),
      is_dead: entry.is_dead,
    })
  }

  for service in services {
    entry = site.services[service]
    part.services.push(Service {
      name: "",
      home: homes[entry.home],
      startup_seconds: 0,
      supplies: renumbered(entry.supplies, ids),
      normal: renumbered_mode(entry.normal, ids, is_free: roomy.has(entry.home)),
      emergency: entry.emergency.map(
        mode => renumbered_mode(mode, ids, is_free: service == subject)
      ),
    })
  }

  part
}

// The most memory that a host's own services, and the temporary copies, could take there.
data Load { own: Int = 0, lent: Int = 0 }

fn renumbered_mode(mode: Mode, ids: Map<ServiceId, ServiceId>, is_free: Bool) -> Mode {
  Mode {
    memory: if is_free { 0 } else { mode.memory },
    needs: renumbered(mode.needs, ids),
    serves: mode.serves.map(clients => renumbered(clients, ids)),
  }
}

// Those of `services` that are in the excerpt, by their ids there.
fn renumbered(services: [ServiceId], ids: Map<ServiceId, ServiceId>) -> List<ServiceId> {
  services.filter_map(service => ids.get(service)).sorted()
}
