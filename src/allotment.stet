// Given the temporary copies of a contest, finds who should get the memory that they leave.
//
// `rehearse` hurries toward the handovers and then starts whatever fits, which is right if there's
// room for every service in the end. This search also tries making each service wait.
part of rehearsal

// Returns the best schedule for the contest's services. Returns none if some host's temporary
// copies don't fit together, or if no schedule recovers more services than `to_beat`.
pub fn Contest.improve_on(
  self,
  to_beat: Int,
  survey: Survey,
  placements: Placements,
  edit effort: Effort,
) -> Schedule? {
  var state = copy @start.value
  for service in @services {
    :on(host) = placements[service] else continue
    state.free[host] -= survey.site.mode(service, :temporary).memory
    if state.free[host] < 0 { return none }
  }

  best_schedule(Stage { survey, placements }, state, @services, to_beat, edit effort)
}

// Starts what's uncontested, and then takes the groups that are left one at a time.
fn best_schedule(
  stage: Stage,
  take state: State,
  services: Set<ServiceId>,
  to_beat: Int,
  edit effort: Effort,
) -> Schedule? {
  var outlook = state.outlook(stage, services)
  while state.start_uncontested(stage, outlook) { outlook = state.outlook(stage, services) }

  var schedule = replace(edit state.schedule, Schedule {})
  rankings = state.rankings(stage, outlook)
  var still_possible = rankings.sum(ranking => ranking.ceiling)
  if schedule.recovered + still_possible <= to_beat { return none }

  for ranking in rankings {
    still_possible -= ranking.ceiling
    share = to_beat - schedule.recovered - still_possible
    found = try best_for_group(stage, state, ranking, share, edit effort)
    schedule.order.append(found.order)
    schedule.recovered += found.recovered
  }

  schedule
}

// Follows the ranking. If that may not be the best, it tries starting one service now, and
// passing it over until a handover frees memory on its host. That leaves out no better plan: until
// then the host only fills up, so any earlier start might as well be now.
fn best_for_group(
  stage: Stage,
  state: State,
  ranking: Ranking,
  to_beat: Int,
  edit effort: Effort,
) -> Schedule? {
  var ranked = copy state
  ranked.advance_among(stage, ranking.services.keys(), :whatever_fits)
  var best: Schedule? = if ranked.schedule.recovered > to_beat {
    take ranked.schedule
  } else {
    none
  }

  for starts_now in [true, false] {
    bar = best?.recovered else to_beat
    if bar >= ranking.ceiling or not effort.try_spend() { break }

    service = state.next_choice(stage, ranking)
    var next = copy state
    if starts_now { _ = next.go_home(stage, service) } else { next.passed_over.add(service) }
    best = best_schedule(stage, next, ranking.services, bar, edit effort) else best
  }

  best
}

// The services that nothing waits for come last, since the ranking alone is right for those.
fn State.next_choice(self, stage: Stage, ranking: Ranking) -> ServiceId {
  ready = ranking.services.keys().filter(service => @can_go_home(stage, service))
  awaited = ready.first_where(service => {
    stage.placements[service] is :on(_)
      or stage.survey.dependents[service].any(client => ranking.services.has(client))
  })

  (awaited else ready.first()) else panic("a group with any hope has a service that can start")
}

// A group's services with the most promising first, and how many of them could get home at most.
type Ranking { services: Set<ServiceId>, ceiling: Int }

// A service that may get home, the memory that it takes, and how many stay down if it does.
data Bid { service: ServiceId, home: HostId, memory: Int, stake: Int = 1 }

fn State.rankings(self, stage: Stage, outlook: Outlook) -> List<Ranking> {
  site = stage.survey.site
  var bids = Map<ServiceId, Bid>(), shortfalls = Map<HostId, Int>()
  for Instance { service, host, kind } in outlook.hope.schedule.order {
    if kind is :temporary { continue }
    memory = site.mode(service, :permanent).memory
    bids[service] = Bid { service, home: host, memory }
    shortfalls.get_or_insert(host, -outlook.hope.free[host]) += memory
  }

  // Only a service on a host that's short of memory has to be left out. Each other one adds to the
  // stake of one such service that it can't do without, so that no loss is counted twice.
  var patrons = Map<ServiceId, ServiceId>()
  for service in bids.keys() {
    if shortfalls[bids[service].home] > 0 {
      patrons[service] = service
    } else if @permanent_needs(stage, service).filter_map(need => patrons.get(need)).first()
        is some(patron) {
      bids[patron].stake += 1
      patrons[service] = patron
    }
  }

  urgent = stage.survey.upstream(bids.keys().filter(service => stage.placements[service] is :on(_)))
  @groups(stage, outlook).map(group => {
    var sorted = group.filter_map(service => bids.get(service))
    sorted.sort_with((one, other) => one.memory * other.stake < other.memory * one.stake)
    var ceiling = sorted.size
    for host, rivals in sorted.group_by(bid => bid.home) {
      ceiling -= least_loss(rivals, shortfalls[host])
    }

    ranked = sorted.map(bid => bid.service).sorted_by(service => not urgent.has(service))
    Ranking { services: Set.of(ranked + group), ceiling }
  })
}

// The needs of `service` that only a permanent copy that hasn't started can meet.
fn State.permanent_needs(self, stage: Stage, service: ServiceId) -> List<ServiceId> {
  site = stage.survey.site
  site.mode(service, :permanent).needs.filter(need => {
    @progress.of(need) is not :at_home
      and (stage.placements[need] is :nowhere
        or not site.mode(need, :temporary).is_open_to(service))
  })
}

// At least this many services stay down if a host lacks `shortfall` for its `bids`, which come in
// order of memory for each service at stake.
fn least_loss(bids: [Bid], shortfall: Int) -> Int {
  // The loss is no less than if part of a service could be left out.
  var by_memory = 0, lacking = shortfall
  for bid in reverse bids {
    if lacking <= 0 { break }
    by_memory += (bid.stake * min(lacking, bid.memory)).ceil_div(bid.memory)
    lacking -= bid.memory
  }

  // Nor is it less than if the largest services had the smallest stakes.
  stakes = bids.map(bid => bid.stake).sorted()
  var by_count = 0
  lacking = shortfall
  for at, memory in bids.map(bid => bid.memory).sorted().reversed() {
    if lacking <= 0 { break }
    by_count += stakes[at]
    lacking -= memory
  }

  max(by_memory, by_count)
}
