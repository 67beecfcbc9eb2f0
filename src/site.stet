// What the administrators know about a site: its hosts, its services and what's on each disk.

pub type HostId = index of Site.hosts
pub type ServiceId = index of Site.services

pub data Site { hosts: List<Host>, services: List<Service> }

// Memory is in megabytes. Each service has one piece of software, which goes by the service's id.
// A dead host never wakes, so it runs nothing and its disk is out of reach.
pub data Host { name: Text, memory: u32, disk: Set<ServiceId>, is_dead: Bool = false }

pub data Service {
  name: Text,
  home: HostId,
  startup_seconds: u32,
  supplies: List<ServiceId>,  // A service that supplies software is a store.
  normal: Mode,
  emergency: Mode?,  // Only a service that has one can have a temporary copy.
}

// A way to run a service. If `serves` is none, it serves every other service.
pub data Mode { memory: u32, needs: List<ServiceId>, serves: List<ServiceId>? = none }

// A permanent copy runs at home in normal mode. A temporary one runs anywhere in emergency mode.
pub type Kind = permanent | temporary

// One copy of a service on one host.
pub data Instance { service: ServiceId, host: HostId, kind: Kind }

pub fn Site.host_ids(self) -> List<HostId> {
  List.filled_by(@hosts.size, at => HostId.at(@hosts, at))
}

pub fn Site.living_hosts(self) -> List<HostId> {
  @host_ids().filter(host => not @hosts[host].is_dead)
}

pub fn Site.with_dead(take self, dead: [HostId]) -> Site {
  for host in dead { @hosts[host].is_dead = true }
  self
}

// A lost service can't get home, as its home is dead.
pub fn Site.is_lost(self, service: ServiceId) -> Bool { @hosts[@services[service].home].is_dead }

pub fn Site.service_ids(self) -> List<ServiceId> {
  List.filled_by(@services.size, at => ServiceId.at(@services, at))
}

pub fn Site.host_named(self, name: Str) -> HostId? {
  HostId.at(@hosts, try @hosts.find_where(host => host.name == name))
}

pub fn Site.permanent(self, service: ServiceId) -> Instance {
  Instance { service, host: @services[service].home, kind: :permanent }
}

// Whether `copies` has every service's permanent copy, at its home.
pub fn Site.is_recovered_by(self, copies: Set<Instance>) -> Bool {
  claim result == every service: ServiceId, entry in @services {
    copies.has(Instance { service, host: entry.home, kind: :permanent })
  }

  @service_ids().all(service => copies.has(@permanent(service)))
}

pub fn Site.mode(self, service: ServiceId, kind: Kind) -> read Mode {
  match kind {
    :permanent => @services[service].normal
    :temporary => @services[service].emergency else panic("a temporary copy has an emergency mode")
  }
}

// Whether `client` may start on the strength of this mode, or get its software from it.
pub fn Mode.is_open_to(self, client: ServiceId) -> Bool { @serves?.has(client) else true }

// Names a copy for a person, as in "temporary names on atlas".
pub fn Site.label(self, instance: Instance) -> Text {
  "{@title(instance)} on {@hosts[instance.host].name}"
}

// The same, without the host.
pub fn Site.title(self, instance: Instance) -> Text {
  name = @services[instance.service].name
  match instance.kind {
    :permanent => name
    :temporary => "temporary {name}"
  }
}

pub spec fn Site.supplies(self, store: ServiceId, software: ServiceId) -> Bool {
  @services.get(Int(store)) is some(service) and service.supplies.has(software)
}

// For each service, the stores that supply its software.
pub fn Site.stores(self) -> SideTable<ServiceId, List<ServiceId>> {
  claim result.items.size == @services.size
  claim every software: ServiceId, _ in @services {
    every store: ServiceId { result[software].has(store) == @supplies(store, software) }
  }

  var stores = SideTable<ServiceId, List<ServiceId>>.filled(@services, [])
  for store: ServiceId, service in @services {
    for at, software in service.supplies {
      invariant every id: ServiceId, _ in @services {
        every other: ServiceId {
          stores[id].has(other)
            == ((other < store and @supplies(other, id))
              or (other == store and service.supplies[..at].has(id)))
        }
      }

      stores[software].push(store)
    }
  }

  stores
}
