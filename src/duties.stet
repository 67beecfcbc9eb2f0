// Splits a plan into what each host has to do.
import ./site { HostId, Instance, ServiceId, Site }

// One copy that a host is responsible for. Lists of providers have the permanent ones first.
pub data Duty {
  instance: Instance,
  memory: u32,
  startup_seconds: u32,
  needs: List<List<Instance>>,  // For each startup need, the copies that can meet it.
  stores: List<Instance>,       // The copies that can supply its software.
  replacement: Instance?,       // A temporary copy has one, even if it can never start.
  clients: List<HostId>,        // For a temporary copy, the hosts that might rely on it.
}

pub data Charter {
  host: HostId,
  memory: u32,
  duties: List<Duty> = [],     // In the plan's order, which is also their priority for memory.
  peers: Set<HostId> = Set(),  // The hosts that it exchanges reports with, both ways.
}

pub fn assign(site: Site, order: [Instance]) -> SideTable<HostId, Charter> {
  var copies = SideTable<ServiceId, List<Instance>>.filled(site.services, [])
  for instance in order { copies[instance.service].push(instance) }

  stores = site.stores()
  var duties = order.map(instance => Duty {
    instance,
    memory: site.mode(instance.service, instance.kind).memory,
    startup_seconds: site.services[instance.service].startup_seconds,
    needs: site.mode(instance.service, instance.kind).needs
      .map(need => { providers(site, copies[need], instance.service) }),
    stores: providers(
      site,
      stores[instance.service].flat_map(store => copies[store]),
      instance.service,
    ),
    replacement: if instance.kind is :temporary { site.permanent(instance.service) } else { none },
    clients: [],
  })

  var clients = Map<Instance, Set<HostId>>()
  for duty in duties {
    for provider in duty.needs.flat_map(options => options) {
      if provider.kind is :temporary {
        clients.get_or_insert(provider, Set()).add(duty.instance.host)
      }
    }
  }

  for edit duty in duties {
    if clients.get(duty.instance) is some(hosts) { duty.clients = hosts.keys() }
  }

  var charters = SideTable<HostId, Charter>.new()
  for id: HostId, host in site.hosts { charters.push(Charter { host: id, memory: host.memory }) }
  for duty in duties {
    host = duty.instance.host
    charters[host].duties.push(duty)
    for contact in duty.contacts() {
      charters[host].peers.add(contact.host)
      charters[contact.host].peers.add(host)
    }
  }

  charters
}

// Those of `copies` that `client` may rely on.
fn providers(site: Site, copies: [Instance], client: ServiceId) -> List<Instance> {
  copies
    .filter(instance => site.mode(instance.service, instance.kind).is_open_to(client))
    .sorted_by(instance => instance.kind is :temporary)
}

// The copies whose state this duty depends on.
fn Duty.contacts(self) -> List<Instance> {
  var contacts = @needs.flat_map(options => options) + @stores
  if @replacement is some(replacement) { contacts.push(replacement) }
  contacts
}
