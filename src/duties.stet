// Splits a plan into what each host has to do.
import ./site { HostId, Instance, Mode, ServiceId, Site }

// One copy that a host is responsible for. Lists of providers have the permanent ones first.
pub data Duty {
  instance: Instance,
  memory: u32,
  startup_seconds: u32,
  needs: List<List<Instance>>,  // For each startup need, the copies that can meet it.
  stores: List<Instance>,  // The copies that can supply its software.
  replacement: Instance?,  // A temporary copy has one, blocked or not, unless its home is dead.
  clients: List<HostId>,  // For a temporary copy, the hosts that might rely on it.
} where instance.kind is :temporary or replacement is none

pub data Charter {
  host: HostId,
  memory: u32,
  duties: List<Duty> = [],     // In the plan's order, which is also their priority for memory.
  peers: Set<HostId> = Set(),  // The hosts that it exchanges reports with, both ways.
}

// The claims read the site by these functions, and share no helper with the code.
spec fn mode_of(site: Site, instance: Instance) -> Mode? {
  service = try site.services.get(Int(instance.service))
  if instance.kind is :permanent { service.normal } else { service.emergency }
}

spec fn serves(site: Site, provider: Instance, client: ServiceId) -> Bool {
  mode_of(site, provider) is some(mode) and if mode.serves is some(served) { served.has(client) }
}

spec fn has_permanent_first(copies: [Instance]) -> Bool {
  copies.first() is none
    or copies[0].kind is :permanent
    or every other in copies { other.kind is :temporary }
}

// The duty is what the site says of its copy. For each need and for its software, it lists exactly
// the planned copies that provide that and that serve its service.
pub spec fn follows_site(duty: Duty, site: Site, order: [Instance]) -> Bool {
  client = duty.instance.service
  service = site.services.get(Int(client)) else return false
  mode = mode_of(site, duty.instance) else return false
  home = site.hosts.get(Int(service.home)) else return false
  home_copy = Instance { service: client, host: service.home, kind: :permanent }
  is_replaceable = duty.instance.kind is :temporary and not home.is_dead

  duty.memory == mode.memory
    and duty.startup_seconds == service.startup_seconds
    and duty.replacement == (if is_replaceable { some(home_copy) } else { none })
    and duty.needs.size == mode.needs.size
    and every at, options in duty.needs {
      has_permanent_first(options) and every provider: Instance {
        options.has(provider)
          == (order.has(provider)
            and provider.service == mode.needs[at]
            and serves(site, provider, client))
      }
    }
    and every store: Instance {
      duty.stores.has(store)
        == (order.has(store)
          and site.supplies(store.service, client)
          and serves(site, store, client))
    }
}

pub spec fn Duty.may_use(self, provider: Instance) -> Bool {
  any options in @needs { options.has(provider) }
}

spec fn Duty.depends_on(self, other: Instance) -> Bool {
  @may_use(other) or @stores.has(other) or @replacement == other
}

spec fn are_peers(charters: [Charter], first: HostId, second: HostId) -> Bool {
  charters.get(Int(first)) is some(one)
    and one.peers.has(second)
    and charters.get(Int(second)) is some(other)
    and other.peers.has(first)
}

spec fn is_alive(site: Site, host: HostId) -> Bool {
  site.hosts.get(Int(host)) is some(entry) and not entry.is_dead
}

spec fn are_alive(site: Site, hosts: Set<HostId>) -> Bool {
  every host: HostId {
    if hosts.has(host) { is_alive(site, host) }
  }
}

// Each duty's own host is alive, and so are those of its providers, its replacement and its
// clients.
spec fn keep_to_the_living(site: Site, duties: [Duty]) -> Bool {
  every duty in duties {
    is_alive(site, duty.instance.host)
      and (every other: Instance {
        if duty.depends_on(other) { is_alive(site, other.host) }
      })
      and every client in duty.clients { is_alive(site, client) }
  }
}

pub fn assign(site: Site, order: [Instance]) -> SideTable<HostId, Charter> {
  // Each host has its own memory, and the plan's copies for it in the plan's order.
  claim result.items.size == site.hosts.size
  claim every at, charter in result.items {
    Int(charter.host) == at
      and charter.memory == site.hosts[at].memory
      and charter.duties.map(duty => duty.instance)
        == order.filter(instance => instance.host == charter.host)
  }

  claim every charter in result.items {
    every duty in charter.duties { follows_site(duty, site, order) }
  }

  // A temporary copy's clients are exactly the hosts that might use it.
  claim every keeper in result.items {
    every duty in keeper.duties {
      every charter in result.items {
        duty.clients.has(charter.host)
          == (duty.instance.kind is :temporary
            and any dependent in charter.duties { dependent.may_use(duty.instance) })
      }
    }
  }

  // No host waits for one that never reports to it, or that never hears from it.
  claim every charter in result.items {
    every duty in charter.duties {
      every other: Instance {
        if duty.depends_on(other) { are_peers(result.items, charter.host, other.host) }
      }
    }
  }

  // If the plan keeps off the dead hosts, none of them is reported to, depended on or waited for.
  claim if order.all(instance => is_alive(site, instance.host)) {
    every charter in result.items {
      are_alive(site, charter.peers) and keep_to_the_living(site, charter.duties)
    }
  }

  drafts = draft_duties(site, order)
  clients = find_clients(drafts)
  duties = drafts.map(duty => Duty { ..duty, clients: clients.get(duty.instance)?.keys() else [] })

  // Adding the clients changes nothing else, and each duty then goes to its own host.
  prove duties.map(duty => duty.instance) == order
  prove every duty in duties { follows_site(duty, site, order) }
  prove every at, duty in duties {
    duty.needs == drafts[at].needs and duty.instance == drafts[at].instance
  }

  prove every provider: Instance {
    every host: HostId {
      is_client(duties, provider, host) == is_client(drafts, provider, host)
    }
  }

  prove every duty in duties {
    every host: HostId {
      duty.clients.has(host) == is_client(duties, duty.instance, host)
    }
  }

  prove if order.all(instance => is_alive(site, instance.host)) { keep_to_the_living(site, duties) }

  charters = distribute(site, duties)
  prove every charter in charters.items {
    every duty in charter.duties { duties.has(duty) and duty.instance.host == charter.host }
  }

  prove every charter in charters.items {
    every duty in duties {
      duty.instance.host != charter.host or charter.duties.has(duty)
    }
  }

  prove every charter in charters.items {
    charter.duties.map(duty => duty.instance)
      == order.filter(instance => instance.host == charter.host)
  } by {
    filter_by_host(duties, charter.host)
  }

  charters
}

proof fn filter_by_host(duties: [Duty], host: HostId) {
  claim duties.filter(duty => duty.instance.host == host).map(duty => duty.instance)
    == duties.map(duty => duty.instance).filter(instance => instance.host == host)
}

// A duty for each copy in the plan, with no clients yet.
fn draft_duties(site: Site, order: [Instance]) -> List<Duty> {
  claim result.map(duty => duty.instance) == order
  claim every duty in result { follows_site(duty, site, order) }

  copies = copies_by_service(site, order)
  stores = site.stores()
  order.map(instance => {
    service = instance.service
    mode = site.mode(service, instance.kind)
    suppliers = stores[service].flat_map(store => copies[store])
    prove every store: Instance {
      suppliers.has(store) == (order.has(store) and site.supplies(store.service, service))
    } by {
      prove if site.supplies(store.service, service) {
        stores[service].has(store.service) and copies[store.service].has(store) == order.has(store)
      }
    }

    is_replaceable = not site.is_lost(service) and instance.kind is :temporary
    Duty {
      instance,
      memory: mode.memory,
      startup_seconds: site.services[service].startup_seconds,
      needs: mode.needs.map(need => providers(site, copies[need], service)),
      stores: providers(site, suppliers, service),
      replacement: if is_replaceable { site.permanent(service) } else { none },
      clients: [],
    }
  })
}

fn copies_by_service(site: Site, order: [Instance]) -> SideTable<ServiceId, List<Instance>> {
  claim result.items.size == site.services.size
  claim every service: ServiceId, _ in site.services {
    every instance: Instance {
      result[service].has(instance) == (order.has(instance) and instance.service == service)
    }
  }

  var copies = SideTable<ServiceId, List<Instance>>.filled(site.services, [])
  for instance in order { copies[instance.service].push(instance) }
  copies
}

spec fn is_client(duties: [Duty], provider: Instance, host: HostId) -> Bool {
  provider.kind is :temporary
    and any duty in duties { duty.instance.host == host and duty.may_use(provider) }
}

spec fn lists(clients: Map<Instance, Set<HostId>>, provider: Instance, host: HostId) -> Bool {
  clients.get(provider) is some(hosts) and hosts.has(host)
}

// For each temporary copy, the hosts that might rely on it.
fn find_clients(duties: [Duty]) -> Map<Instance, Set<HostId>> {
  claim every provider: Instance {
    every host: HostId {
      lists(result, provider, host) == is_client(duties, provider, host)
    }
  }

  var clients = Map<Instance, Set<HostId>>()
  for at, duty in duties {
    invariant every provider: Instance {
      every host: HostId {
        lists(clients, provider, host) == is_client(duties[..at], provider, host)
      }
    }

    spec earlier = clients
    candidates = duty.needs.flat_map(options => options)
    for done, provider in candidates {
      invariant every other: Instance {
        every host: HostId {
          lists(clients, other, host)
            == (lists(earlier, other, host)
              or (other.kind is :temporary
                and host == duty.instance.host
                and candidates[..done].has(other)))
        }
      }

      if provider.kind is :temporary {
        clients.get_or_insert(provider, Set()).add(duty.instance.host)
      }
    }
  }

  clients
}

fn distribute(site: Site, duties: [Duty]) -> SideTable<HostId, Charter> {
  claim result.items.size == site.hosts.size
  claim every at, charter in result.items {
    Int(charter.host) == at
      and charter.memory == site.hosts[at].memory
      and charter.duties == duties.filter(duty => duty.instance.host == charter.host)
  }

  claim every duty in duties {
    every other: Instance {
      if duty.depends_on(other) { are_peers(result.items, duty.instance.host, other.host) }
    }
  }

  claim if keep_to_the_living(site, duties) {
    every charter in result.items { are_alive(site, charter.peers) }
  }

  peers = find_peers(site, duties)
  var charters = SideTable<HostId, Charter>.new()
  for id: HostId, host in site.hosts {
    invariant charters.items.size == id

    charters.push(Charter { host: id, memory: host.memory, peers: peers[id] })
  }

  for done, duty in duties {
    invariant every at, charter in charters.items {
      Int(charter.host) == at
        and charter.memory == site.hosts[at].memory
        and identical(charter.peers, peers.items[at])
        and charter.duties
          == duties[..done].filter(earlier => earlier.instance.host == charter.host)
    }

    charters[duty.instance.host].duties.push(duty)
  }

  charters
}

spec fn are_linked(peers: [Set<HostId>], first: HostId, second: HostId) -> Bool {
  peers.get(Int(first)) is some(of_first)
    and of_first.has(second)
    and peers.get(Int(second)) is some(of_second)
    and of_second.has(first)
}

fn find_peers(site: Site, duties: [Duty]) -> SideTable<HostId, Set<HostId>> {
  claim result.items.size == site.hosts.size
  claim every duty in duties {
    every other: Instance {
      if duty.depends_on(other) { are_linked(result.items, duty.instance.host, other.host) }
    }
  }

  claim if keep_to_the_living(site, duties) {
    every hosts in result.items { are_alive(site, hosts) }
  }

  var peers = SideTable<HostId, Set<HostId>>.filled(site.hosts, Set())
  for at, duty in duties {
    invariant if keep_to_the_living(site, duties) {
      every hosts in peers.items { are_alive(site, hosts) }
    }

    invariant every earlier in duties[..at] {
      every other: Instance {
        if earlier.depends_on(other) { are_linked(peers.items, earlier.instance.host, other.host) }
      }
    }

    spec before = peers.items
    contacts = duty.contacts()
    for done, contact in contacts {
      invariant if keep_to_the_living(site, duties) {
        every hosts in peers.items { are_alive(site, hosts) }
      }

      invariant every first: HostId {
        every second: HostId {
          if are_linked(before, first, second) { are_linked(peers.items, first, second) }
        }
      }

      invariant every other in contacts[..done] {
        are_linked(peers.items, duty.instance.host, other.host)
      }

      peers[duty.instance.host].add(contact.host)
      peers[contact.host].add(duty.instance.host)
    }
  }

  peers
}

// Those of `copies` that `client` may rely on.
fn providers(site: Site, copies: [Instance], client: ServiceId) -> List<Instance> {
  claim has_permanent_first(result)
  claim every provider: Instance {
    result.has(provider) == (copies.has(provider) and serves(site, provider, client))
  }

  copies
    .filter(instance => site.mode(instance.service, instance.kind).is_open_to(client))
    .sorted_by(instance => instance.kind is :temporary)
}

// The copies whose state this duty depends on.
fn Duty.contacts(self) -> List<Instance> {
  claim every other: Instance { result.has(other) == @depends_on(other) }

  var contacts = @needs.flat_map(options => options) + @stores
  if @replacement is some(replacement) { contacts.push(replacement) }
  contacts
}
