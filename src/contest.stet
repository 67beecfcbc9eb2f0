// Splits a site into the services that are sure to get home, and unrelated contests for memory.
part of rehearsal

// Services whose chances depend on each other, and on no other choice.
pub type Contest { pub readonly services: Set<ServiceId>, start: Frozen<State> }

// A temporary copy can't fetch its software from a store that has to wait for that very service.
// Leaving out the refuges that it can't reach keeps it out of unrelated contests.
pub fn narrow_refuges(take survey: Survey) -> Survey {
  placements = all_undecided(survey.site)
  start = State(Stage { survey, placements })
  stranded = survey.site.service_ids().filter(service => {
    if survey.refuges[service].is_empty() { return false }
    var state = copy start, others = survey.upstream(survey.stores[service])
    _ = others.swap_remove(service)
    stage = Stage { survey, placements, shares_memory: true }
    state.advance_among(stage, others.keys(), :whatever_fits)
    not survey.stores[service].any(store => state.progress.is_up_for(survey.site, store, service))
  })

  for service in stranded { survey.keep_refuges_with_software(service) }
  survey
}

// Returns the copies that can start wherever the temporary ones go, and the contests among the
// rest. The contests' schedules can follow those copies in any order.
pub fn divide(survey: Survey) -> (List<Instance>, List<Contest>) {
  site = survey.site
  (unplaced, undecided) = (all_nowhere(site), all_undecided(site))
  (certain, hopeful) =
    (Stage { survey, placements: unplaced }, Stage { survey, placements: undecided })

  services = Set.of(site.service_ids())
  var state = State(certain)
  loop {
    outlook = state.outlook(hopeful, services, is_placing: true)
    if state.start_uncontested(certain, outlook) { continue }

    groups = state.groups(hopeful, outlook)
    order = replace(edit state.schedule, Schedule {}).order
    start = Frozen.of(state)
    return (order, groups.map(group => Contest { services: Set.of(group), start }))
  }
}

// What would happen from some state on, if no service lost memory to another.
type Outlook {
  hope: State,                         // Its schedule has just the steps that are still to come.
  open: Map<ServiceId, List<HostId>>,  // Who may yet start a copy, and whose memory that changes.
  contested: Set<HostId>,              // The hosts that may not have room for all of those.
}

// If `is_placing`, an undecided copy may yet take memory on any of its refuges.
fn State.outlook(
  self,
  stage: Stage,
  services: Set<ServiceId>,
  is_placing: Bool = false,
) -> Outlook {
  site = stage.survey.site
  var hope = State { ..self, schedule: Schedule {} }
  hope.advance_among(Stage { ..stage, shares_memory: true }, services.keys(), :whatever_fits)

  var open = Map<ServiceId, List<HostId>>(), demand = Map<HostId, Int>()
  for service in services {
    if hope.progress.of(service) == @progress.of(service) { continue }
    var hosts = List<HostId>()
    if hope.progress.of(service) is :at_home {
      home = site.services[service].home
      demand.get_or_insert(home, 0) += site.mode(service, :permanent).memory
      hosts.push(home)
      if stage.placements[service] is :on(refuge) { hosts.push(refuge) }
    }

    if is_placing {
      for refuge in stage.survey.refuges[service] {
        demand.get_or_insert(refuge, 0) += site.mode(service, :temporary).memory
        hosts.push(refuge)
      }
    }

    open[service] = hosts
  }

  var contested = Set.of(demand.keys().filter(host => demand[host] > @free[host]))

  // A service that's passed over has to stay in one group with the handovers that it waits for.
  for service in @passed_over { contested.add(site.services[service].home) }
  Outlook { hope, open, contested }
}

// Starts the copies that can't be in another's way. Returns whether any service got home.
fn State.start_uncontested(edit self, stage: Stage, outlook: Outlook) -> Bool {
  recovered = @schedule.recovered
  @advance_among(stage, outlook.open.keys(), :clear_of(outlook.contested))
  @schedule.recovered > recovered
}

// Two open services are in one group if one may wait for the other, or they share a contested host.
fn State.groups(self, stage: Stage, outlook: Outlook) -> List<List<ServiceId>> {
  site = stage.survey.site
  var links = UnionFind.new(), first_on = Map<HostId, ServiceId>()
  for service, hosts in outlook.open {
    for client in stage.survey.dependents[service] {
      if outlook.open.has(client) and not @progress.is_up_for(site, service, client) {
        _ = links.union(Int(service), Int(client))
      }
    }

    for host in hosts {
      if outlook.contested.has(host) {
        _ = links.union(Int(service), Int(first_on.get_or_insert(host, service)))
      }
    }
  }

  outlook.open.keys().group_by(service => links.find(Int(service))).values()
}
