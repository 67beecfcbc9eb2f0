// A site, with the lookup tables that planning uses over and over.
import graph
import ./site { HostId, Kind, ServiceId, Site }

pub type Survey {
  pub readonly site: Site,
  pub readonly stores: SideTable<ServiceId, List<ServiceId>>,

  // The services that may have to be up first, in either mode or to supply software.
  pub readonly prerequisites: SideTable<ServiceId, List<ServiceId>>,

  // The reverse of `prerequisites`.
  pub readonly dependents: SideTable<ServiceId, List<ServiceId>>,

  // The services whose home this is.
  pub readonly residents: SideTable<HostId, List<ServiceId>>,

  // The living hosts that are large enough for a temporary copy, and have or might get its
  // software. Those that have it come first, so a copy that can start on any can on the first.
  pub readonly refuges: SideTable<ServiceId, List<HostId>>,

  // What each host would need for its own services and every temporary copy that may go there.
  demand: SideTable<HostId, Int>,
}

pub fn Survey.new(site: Site) -> Survey {
  stores = site.stores()
  var prerequisites = SideTable<ServiceId, List<ServiceId>>.filled(site.services, [])
  var dependents = SideTable<ServiceId, List<ServiceId>>.filled(site.services, [])
  var residents = SideTable<HostId, List<ServiceId>>.filled(site.hosts, [])
  var refuges = SideTable<ServiceId, List<HostId>>.filled(site.services, [])
  var demand = SideTable<HostId, Int>.filled(site.hosts, 0)

  for id: ServiceId, service in site.services {
    residents[service.home].push(id)
    demand[service.home] += service.normal.memory
    prerequisites[id] = service.normal.needs + stores[id]
    if service.emergency is some(mode) {
      prerequisites[id].extend(mode.needs)
      large = site.living_hosts().filter(host => mode.memory <= site.hosts[host].memory)
      refuges[id] = large.filter(host => site.hosts[host].disk.has(id))
      if not stores[id].is_empty() {
        refuges[id].append(large.filter(host => not site.hosts[host].disk.has(id)))
      }

      for host in refuges[id] { demand[host] += mode.memory }
    }

    for prerequisite in prerequisites[id] { dependents[prerequisite].push(id) }
  }

  Survey { site, stores, prerequisites, dependents, residents, refuges, demand }
}

pub fn Survey.keep_refuges_with_software(edit self, service: ServiceId) {
  @refuges[service].retain(host => @site.hosts[host].disk.has(service))
}

// Whether some host has the software for this temporary copy, and room for it under any plan.
pub fn Survey.has_sure_refuge(self, service: ServiceId) -> Bool {
  @refuges[service].any(host => {
    @site.hosts[host].disk.has(service) and @demand[host] <= @site.hosts[host].memory
  })
}

// Returns `services`, and every service that one of them may wait for, however indirectly.
pub fn Survey.upstream(self, services: [ServiceId]) -> Set<ServiceId> {
  graph.reachable(services, service => @prerequisites[service])
}

// Whether the service's needs are up, and one of `hosts` is alive and has or can fetch its
// software.
pub fn Survey.can_start(
  self,
  service: ServiceId,
  kind: Kind,
  hosts: [HostId],
  is_up: fn(ServiceId) -> Bool,
) -> Bool {
  if not @site.mode(service, kind).needs.all(is_up) { return false }
  is_supplied = @stores[service].any(is_up)
  hosts.any(host => {
    not @site.hosts[host].is_dead and (is_supplied or @site.hosts[host].disk.has(service))
  })
}
