// A slow model of planning, by brute force. It shares no code with the planner, which it checks.
import graph
import ./site { Instance, Kind, Mode, ServiceId, Site }

fn model_mode(site: Site, instance: Instance) -> Mode {
  service = site.services[instance.service]
  if instance.kind is :permanent { service.normal } else { service.emergency else panic("no mode") }
}

fn has_kind(started: [Instance], service: ServiceId, kind: Kind) -> Bool {
  started.any(instance => instance.service == service and instance.kind == kind)
}

// Whether `next` may start after `started`, with memory set aside for all of `temporaries`.
fn may_start(site: Site, temporaries: [Instance], started: [Instance], next: Instance) -> Bool {
  helpers = started.filter(instance => match model_mode(site, instance).serves {
    some(clients) => clients.has(next.service)
    none => true
  })

  has_software = site.hosts[next.host].disk.has(next.service)
    or helpers.any(store => site.services[store.service].supplies.has(next.service))
  has_needs =
    model_mode(site, next).needs.all(need => helpers.any(helper => helper.service == need))
  holders = (started + [next]).filter(instance => instance.kind is :permanent)
    + temporaries.filter(instance => not has_kind(started, instance.service, :permanent))
  used = holders
    .filter(holder => holder.host == next.host)
    .sum(holder => model_mode(site, holder).memory)

  not site.hosts[next.host].is_dead
    and has_software
    and has_needs
    and used <= site.hosts[next.host].memory
    and not has_kind(started, next.service, :permanent)
    and not has_kind(started, next.service, next.kind)
    and (next.kind is :temporary or next.host == site.services[next.service].home)
}

// Whether each copy in `order` may start after those before it.
pub fn is_sound(site: Site, order: [Instance]) -> Bool {
  temporaries = order.filter(instance => instance.kind is :temporary)
  for at, next in order {
    if not may_start(site, temporaries, order[..at], next) { return false }
  }

  true
}

// Whether `stand_in`, which is in `order`, may be one.
pub fn may_stand_in(site: Site, order: [Instance], stand_in: Instance) -> Bool {
  service = site.services[stand_in.service]
  neighbors = order.filter(instance => instance.host == stand_in.host)
  site.hosts[service.home].is_dead
    and service.emergency is not none
    and neighbors.sum(other => model_mode(site, other).memory) <= site.hosts[stand_in.host].memory
    and is_sound(site, order)
}

// Whether all of `wanted` can get home. Tries every placement of the services from `first` on, and
// every order of starting.
pub fn can_recover(
  site: Site,
  wanted: [ServiceId],
  temporaries: [Instance] = [],
  first: Int = 0,
) -> Bool {
  if first == site.services.size { return has_full_order(site, wanted, temporaries) }
  if can_recover(site, wanted, temporaries, first + 1) { return true }
  site.services[first].emergency is not none and site.host_ids().any(host => {
    added = Instance { service: ServiceId(first), host, kind: :temporary }
    can_recover(site, wanted, temporaries + [added], first + 1)
  })
}

fn has_full_order(site: Site, wanted: [ServiceId], temporaries: [Instance]) -> Bool {
  outcomes(site, temporaries)
    .any(started => wanted.all(service => has_kind(started, service, :permanent)))
}

// The most services that can get home, by the same means.
pub fn most_home(site: Site, temporaries: [Instance] = [], first: Int = 0) -> Int {
  if first == site.services.size {
    counts = outcomes(site, temporaries)
      .map(started => started.count(instance => instance.kind is :permanent))
    return counts.max() else panic("starting nothing is an outcome")
  }

  var most = most_home(site, temporaries, first + 1)
  if site.services[first].emergency is none { return most }
  for host in site.host_ids() {
    added = Instance { service: ServiceId(first), host, kind: :temporary }
    most = max(most, most_home(site, temporaries + [added], first + 1))
  }

  most
}

// Every set of copies that can be started in some order.
fn outcomes(site: Site, temporaries: [Instance]) -> Set<List<Instance>> {
  copies = site.service_ids().map(service => site.permanent(service)) + temporaries
  graph.reachable([List<Instance>()], started => {
    copies
      .filter(next => may_start(site, temporaries, started, next))
      .map(next => copies.filter(instance => instance == next or started.has(instance)))
  })
}
