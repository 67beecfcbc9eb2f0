// Given a home for each temporary copy, finds an order in which to start everything.
//
// A temporary copy's memory is set aside from the very beginning until its replacement starts, and
// not just while it runs. A further crash can call for any temporary copy again, and none may be
// stopped early, so two that took turns with the same memory could block each other for good.
part allotment, contest

import graph { UnionFind }
import ./progress { Progress, Standing }
import ./site { HostId, Instance, Kind, ServiceId, Site }
import ./survey { Survey }

// Where a service's temporary copy runs. An undecided one is assumed to find a host and to take no
// memory, so a rehearsal shows the most that any decision about it could achieve.
pub type Placement = undecided | nowhere | on(HostId)

pub type Placements = SideTable<ServiceId, Placement>

pub fn all_undecided(site: Site) -> Placements {
  Placements.filled_by(site.services, service => {
    if service.emergency is none { :nowhere } else { :undecided }
  })
}

pub fn all_nowhere(site: Site) -> Placements { Placements.filled(site.services, :nowhere) }

// The copies in the order that they start, and how many services they recover.
pub data Schedule { order: List<Instance> = [], recovered: Int = 0 }

// How many more alternatives a search may try. After that, it finishes with its first choices.
pub type Effort { pub readonly remaining: Int, pub readonly ran_out: Bool = false }

pub fn Effort.new(alternatives: Int) -> Effort { Effort { remaining: alternatives } }

pub fn Effort.try_spend(edit self) -> Bool {
  if @remaining > 0 { @remaining -= 1 } else { @ran_out = true }
  not @ran_out
}

// Returns the best schedule, or the first that recovers `goal` services. Returns none if some
// host's temporary copies don't fit together.
pub fn rehearse(
  survey: Survey,
  placements: Placements,
  goal: Int,
  edit effort: Effort,
) -> Schedule? {
  urgent = survey.upstream(placed_services(survey.site, placements))
  schedule_for(Stage { survey, placements, urgent, goal }, edit effort)
}

// The same, but only `subject` counts as recovered. If its temporary copy is undecided, that may
// run even on a host that's too small for it.
pub fn try_subject(
  survey: Survey,
  placements: Placements,
  subject: ServiceId,
  edit effort: Effort,
) -> Schedule? {
  urgent = survey.upstream(placed_services(survey.site, placements) + [subject])
  schedule_for(Stage { survey, placements, urgent, goal: 1, subject }, edit effort)
}

fn placed_services(site: Site, placements: Placements) -> List<ServiceId> {
  site.service_ids().filter(service => placements[service] is :on(_))
}

fn schedule_for(stage: Stage, edit effort: Effort) -> Schedule? {
  var state = State(stage)
  if state.free.items.any(memory => memory < 0) { return none }

  var seen = Set<List<Standing>>()
  state.advance(stage, stage.survey.site.service_ids(), :urgent_with_room)
  finish(stage, state, edit seen, edit effort)
}

// How many services recover if each temporary copy is either undecided or nowhere. None of those
// takes memory and a host's own services fit together, so there are no alternatives to try.
pub fn count_without_lending(
  survey: Survey,
  placements: Placements,
  subject: ServiceId? = none,
) -> Int {
  stage = Stage { survey, placements, subject }
  var state = State(stage)
  state.advance(stage, survey.site.service_ids(), :whatever_fits)
  state.schedule.recovered
}

// Drops the temporary copies that a schedule can do without, and then starts whatever fits in the
// memory that was set aside for them. The rest keeps its order, since a new rehearsal without those
// copies might recover fewer services.
pub fn trim(survey: Survey, schedule: Schedule) -> Schedule {
  order = without_idle_copies(survey, schedule.order)
  placements = placements_in(survey.site, order)
  stage = Stage { survey, placements }
  var state = State.after(stage, order)
  state.advance(stage, survey.site.service_ids(), :whatever_fits)
  state.schedule
}

// A trimmed schedule in which `service` gets home after `order`, or none if it can't. Any of the
// temporary copies in `extras` may help it, and the others give up their memory.
pub fn extend(
  survey: Survey,
  order: [Instance],
  extras: [Instance],
  service: ServiceId,
) -> Schedule? {
  goal = survey.site.permanent(service)
  var choices: List<List<Instance>> = [copy extras], seen = Set<List<Instance>>()
  while choices.pop() is some(choice) {
    possible = without_stranded_copies(survey, order + choice + [goal])
    if possible.last() != goal { continue }

    longer = without_idle_copies(survey, possible)
    placements = placements_in(survey.site, longer)
    stage = Stage { survey, placements }
    if State.after(stage, longer[..longer.size - 1]).can_go_home(stage, service) {
      return trim(survey, Schedule { order: longer })
    }

    // One of the helpers on its home has to go, which may work if another store can do the job.
    for helper in longer {
      if helper.host != goal.host or not choice.has(helper) { continue }
      fewer = choice.filter(extra => extra != helper)
      if seen.add(fewer) { choices.push(fewer) }
    }
  }

  none
}

// Drops each copy that those before it don't give its software and its needs.
fn without_stranded_copies(survey: Survey, order: [Instance]) -> List<Instance> {
  var progress = Progress(survey.site), kept = List<Instance>()
  for instance in order {
    if progress.can_start(survey, instance.service, instance.kind, [instance.host]) {
      progress.start(instance.service, instance.kind)
      kept.push(instance)
    }
  }

  kept
}

// It goes backward, so that a copy that only helps an idle one is found to be idle too.
fn without_idle_copies(survey: Survey, order: [Instance]) -> List<Instance> {
  var steps = Steps()
  for at, instance in order { steps[(instance.service, instance.kind)] = at }

  for at, instance in reverse order {
    if instance.kind is :permanent { continue }
    _ = steps.swap_remove((instance.service, :temporary))
    is_needed = survey.dependents[instance.service].any(client => Kind.all.any(kind => {
      steps.get((client, kind)) is some(step) and not can_start_at(survey, steps, order[step], step)
    }))

    if is_needed { steps[(instance.service, :temporary)] = at }
  }

  order.filter(instance => steps.has((instance.service, instance.kind)))
}

// Each copy's position in an order. A `Progress` is one moment, but this tells a service's standing
// at any step, even while copies are being taken out.
type Steps = Map<(ServiceId, Kind), Int>

fn standing_before(steps: Steps, step: Int, service: ServiceId) -> Standing {
  if steps.get((service, :permanent)) is some(at) and at < step { return :at_home }
  if steps.get((service, :temporary)) is some(at) and at < step { :in_emergency } else { :down }
}

// Whether the copies that come before `step` give this one its software and its needs.
fn can_start_at(survey: Survey, steps: Steps, instance: Instance, step: Int) -> Bool {
  survey.can_start(instance.service, instance.kind, [instance.host], provider => {
    standing_before(steps, step, provider).is_up_for(survey.site, provider, instance.service)
  })
}

// Where the temporary copies in `order` run.
pub fn placements_in(site: Site, order: [Instance]) -> Placements {
  var placements = all_nowhere(site)
  for instance in order {
    if instance.kind is :temporary { placements[instance.service] = :on(instance.host) }
  }

  placements
}

// What's fixed during a rehearsal. A service is urgent if some handover may wait for it. The others
// can't free any memory, so they lose nothing by going last.
type Stage {
  survey: read Survey,
  placements: read Placements,
  urgent: Set<ServiceId> = Set(),
  goal: Int = 0,               // A schedule that recovers this many is good enough.
  subject: ServiceId? = none,  // See `try_subject`.

  // If this is set, a permanent copy has to fit on its host, but takes nothing from the others.
  shares_memory: Bool = false,
}

type State {
  schedule: Schedule = Schedule {},
  progress: Progress,
  free: SideTable<HostId, Int>,
  urgent_demand: SideTable<HostId, Int>,  // The memory of urgent services that haven't started.
  passed_over: Set<ServiceId> = Set(),    // These wait for the next handover on their host.
}

// Nothing has started, and the memory of each placed copy is set aside.
fn State.new(stage: Stage) -> State {
  site = stage.survey.site
  var state = State {
    progress: Progress(site),
    free: SideTable.filled_by(site.hosts, host => Int(host.memory)),
    urgent_demand: SideTable.filled(site.hosts, 0),
  }

  for id: ServiceId, service in site.services {
    if stage.placements[id] is :on(host) { state.free[host] -= site.mode(id, :temporary).memory }
    if stage.urgent.has(id) { state.urgent_demand[service.home] += service.normal.memory }
  }

  state
}

fn State.after(stage: Stage, order: [Instance]) -> State {
  var state = State(stage)
  for instance in order {
    match instance.kind {
      :permanent => _ = state.go_home(stage, instance.service)
      :temporary => state.enter_emergency(stage, instance.service)
    }
  }

  state
}

// Tries each urgent service that competes for memory as the next one to start.
fn finish(
  stage: Stage,
  take state: State,
  edit seen: Set<List<Standing>>,
  edit effort: Effort,
) -> Schedule {
  var best: Schedule? = none
  for service in stage.urgent {
    if not state.can_go_home(stage, service) { continue }
    if best is some(found) and (found.recovered >= stage.goal or not effort.try_spend()) { break }

    var next = state
    affected = next.go_home(stage, service)
    next.advance(stage, affected, :urgent_with_room)
    if not seen.add(next.progress.standings.items) { continue }

    schedule = finish(stage, next, edit seen, edit effort)
    if schedule.recovered > (best?.recovered else -1) { best = schedule }
  }

  best else {
    state.advance(stage, stage.survey.site.service_ids(), :whatever_fits)
    state.schedule
  }
}

// Which of the permanent copies that could start are let in. It's never a mistake to start an
// urgent one that leaves room for every other urgent one on its host.
type Admission =
  | whatever_fits
  | urgent_with_room
  | clear_of(contested: read Set<HostId>)  // Those that take no memory on any of these hosts.

// Starts what it can among `candidates`, and then whatever that makes possible. With a `scope`, it
// leaves alone the services outside that. This is the planner's hottest loop, and `inline` gives
// each caller a version without the tests that it doesn't need.
inline fn State.advance(
  edit self,
  stage: Stage,
  take candidates: List<ServiceId>,
  admission: Admission,
  scope: SideTable<ServiceId, Bool>? = none,
) {
  var next = 0
  while candidates.get(next) is some(service) {
    next += 1
    if @progress.of(service) is :at_home { continue }
    if scope is some(is_included) and not is_included[service] { continue }
    if @admits(stage, service, admission) and @can_go_home(stage, service) {
      candidates.append(@go_home(stage, service))
    } else if @can_enter_emergency(stage, service) {
      @enter_emergency(stage, service)
      candidates.extend(stage.survey.dependents[service])
    }
  }
}

fn State.advance_among(
  edit self,
  stage: Stage,
  take services: List<ServiceId>,
  admission: Admission,
) {
  // A service is queued each time that a prerequisite starts, so a Set's lookups would add up.
  var scope = SideTable<ServiceId, Bool>.filled(stage.survey.site.services, false)
  for service in services { scope[service] = true }
  @advance(stage, services, admission, scope)
}

fn State.admits(self, stage: Stage, service: ServiceId, admission: Admission) -> Bool {
  entry = stage.survey.site.services[service]
  match admission {
    :whatever_fits => true
    :urgent_with_room =>
      stage.urgent.has(service) and @urgent_demand[entry.home] <= @free[entry.home]
    :clear_of(contested) => entry.normal.memory == 0 or not contested.has(entry.home)
  }
}

fn State.enter_emergency(edit self, stage: Stage, service: ServiceId) {
  @progress.start(service, :temporary)
  if stage.placements[service] is :on(host) {
    @schedule.order.push(Instance { service, host, kind: :temporary })
  }
}

// Starts the permanent copy and frees the temporary one's memory. Returns the services that this
// may have unblocked.
fn State.go_home(edit self, stage: Stage, service: ServiceId) -> List<ServiceId> {
  site = stage.survey.site
  instance = site.permanent(service)
  memory = site.mode(service, :permanent).memory

  @progress.start(service, :permanent)
  @schedule.order.push(instance)
  if stage.subject is none or stage.subject == service { @schedule.recovered += 1 }
  if not stage.shares_memory { @free[instance.host] -= memory }
  if stage.urgent.has(service) { @urgent_demand[instance.host] -= memory }

  :on(refuge) = stage.placements[service] else return stage.survey.dependents[service]
  @free[refuge] += site.mode(service, :temporary).memory
  @passed_over.retain(waiting => site.services[waiting].home != refuge)
  stage.survey.dependents[service] + stage.survey.residents[refuge]
}

fn State.can_go_home(self, stage: Stage, service: ServiceId) -> Bool {
  entry = stage.survey.site.services[service]
  @progress.of(service) is not :at_home
    and entry.normal.memory <= @free[entry.home]
    and @progress.can_start(stage.survey, service, :permanent, [entry.home])
    and not @passed_over.has(service)
}

fn State.can_enter_emergency(self, stage: Stage, service: ServiceId) -> Bool {
  survey = stage.survey
  @progress.of(service) is :down and match stage.placements[service] {
    :nowhere => false
    :on(host) => @progress.can_start(survey, service, :temporary, [host])
    :undecided if stage.subject == service =>
      @progress.can_start(survey, service, :temporary, survey.site.host_ids())

    // Refuges differ only in whether they have the software, and those that have it come first. So
    // if the copy can start on any of them, it can on the first.
    :undecided =>
      @progress.can_start(survey, service, :temporary, survey.refuges[service].first_items(1))
  }
}
