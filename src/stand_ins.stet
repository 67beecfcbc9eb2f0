// Gives temporary copies to the lost services that a plan has no need of.
import ./progress { Progress }
import ./rehearsal
import ./site { HostId, Instance, ServiceId, Site }
import ./survey { Survey }

// What `copies` would take on `host` if they all ran at once.
spec fn load(site: Site, copies: [Instance], host: HostId) -> Int {
  copies.sum(held => if held.host == host {
    Int(site.mode(held.service, held.kind).memory)
  } else {
    0
  })
}

// The stand-ins that can follow `order`, in an order in which they can start. Each fits beside all
// of its host's copies at once, so no copy ever has to wait for its memory.
pub fn choose(survey: Survey, order: [Instance]) -> List<Instance> {
  claim every stand_in in result {
    stand_in.kind is :temporary
      and survey.site.is_lost(stand_in.service)
      and not survey.site.hosts[stand_in.host].is_dead
      and load(survey.site, order, stand_in.host) + load(survey.site, result, stand_in.host)
        <= survey.site.hosts[stand_in.host].memory
  }

  site = survey.site
  var room = SideTable<HostId, Int>.filled_by(site.hosts, host => Int(host.memory))
  for done, instance in order {
    invariant every host: HostId, entry in site.hosts {
      room[host] == entry.memory - load(site, order[..done], host)
    }

    room[instance.host] -= site.mode(instance.service, instance.kind).memory
  }

  var progress = Progress.after(site, order)
  var chosen = List<Instance>(), candidates = site.service_ids(), next = 0
  while candidates.get(next) is some(service) {
    invariant every host: HostId, entry in site.hosts {
      room[host] == entry.memory - load(site, order, host) - load(site, chosen, host)
    }

    invariant every stand_in in chosen {
      stand_in.kind is :temporary
        and site.is_lost(stand_in.service)
        and not site.hosts[stand_in.host].is_dead
        and room[stand_in.host] >= 0
    }

    next += 1
    if not site.is_lost(service) or progress.of(service) is not :down { continue }
    mode = site.services[service].emergency else continue
    hosts = site.living_hosts().filter(host => {
      mode.memory <= room[host] and progress.can_start(survey, service, :temporary, [host])
    })

    host = hosts.min_by(host => (not site.hosts[host].disk.has(service), -room[host])) else continue
    chosen.push(Instance { service, host, kind: :temporary })
    room[host] -= mode.memory
    progress.start(service, :temporary)
    candidates.extend(survey.dependents[service])
  }

  chosen
}

// A search that was cut short may have missed that a lost service's copy would bring others home.
// This adds those, so that the stand-ins chosen afterward take no memory that they could have used.
pub fn put_to_use(survey: Survey, take order: List<Instance>) -> List<Instance> {
  loop { order = with_one_more_home(survey, order) else return order }
}

fn with_one_more_home(survey: Survey, order: [Instance]) -> List<Instance>? {
  added = choose(survey, order)
  started = Set.of(order)
  for client in Set.of(added.flat_map(stand_in => survey.dependents[stand_in.service])) {
    if started.has(survey.site.permanent(client)) { continue }
    if rehearsal.extend(survey, order, added, client) is some(longer) { return longer.order }
  }

  none
}
