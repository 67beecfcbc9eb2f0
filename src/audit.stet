// Checks a history against the site's rules, as an observer who sees every host at once. It works
// from the site's description alone, and shares no decision with the planner or the nodes.
import ./history { Change, Event }
import ./site { HostId, Instance, Mode, ServiceId, Site }

// How long a report of readiness counts. The nodes have their own constant, which this one checks.
const grace_seconds = 20

pub table Breach     | description: Str {
  dead_host          | "something happened on a dead host"
  no_software        | "a copy started without its software"
  bad_source         | "software came from a copy that couldn't supply it"
  unmet_need         | "a copy relied on one that wasn't ready for it"
  ready_too_soon     | "a copy was ready before its startup time had passed"
  overcommitted      | "a host's memory was overcommitted"
  no_replacement     | "a temporary copy stopped before its replacement served"
  stranded_dependent | "a temporary copy stopped while it was in use"
  impossible_step    | "a copy changed in a way that it can't"
}

pub data Violation { event: Event, breach: Breach }

// For each host, the seconds in which its clock stood still. A host times things by its own clock.
pub type Stalls = Map<HostId, List<Int>>

// Returns the copies that are serving at the end, or fails with the first Violation.
pub fn check(site: Site, events: [Event], stalls: Stalls = Map()) -> Set<Instance> {
  var world = World {
    site,
    stalls,
    disks: SideTable.filled_by(site.hosts, host => host.disk),
    used: SideTable.filled(site.hosts, 0),
  }

  for event in events {
    world.now = event.second
    world.apply(event.host, event.change) catch breach { fail Violation { event, breach } }
  }

  world.serving
}

// A copy that's running, and the copies that it relies on.
type Process { started_at: Int, providers: List<Instance> }

type World {
  site: read Site,
  stalls: read Stalls,
  now: Int = 0,
  disks: SideTable<HostId, Set<ServiceId>>,
  used: SideTable<HostId, Int>,
  running: Map<Instance, Process> = Map(),
  serving: Set<Instance> = Set(),
  ready: Set<Instance> = Set(),  // Serving, and open to new dependents.

  // When each copy last ceased to be ready. For a while it may still be reported ready, and nobody
  // can help that. But a retirement is never a surprise, so it ends that grace at once.
  ready_until: Map<Instance, Int> = Map(),

  has_served: Set<Instance> = Set(),

  // For each service in a handover, whether its permanent copy has served since that began.
  handovers: Map<ServiceId, Bool> = Map(),
}

fn World.apply(edit self, host: HostId, change: Change) {
  if @site.hosts[host].is_dead { fail Breach.dead_host }
  if not @is_possible(host, change) { fail Breach.impossible_step }

  match change {
    :woke => {}
    :crashed => for instance in @running.keys() {
      if instance.host == host { @stop(instance) }
    }
    :fetched(software, store) => {
      can_supply = @site.services[store.service].supplies.has(software)
        and @has_served.has(store)
        and @may_serve(store, software)
      if not can_supply { fail Breach.bad_source }
      @disks[host].add(software)
    }
    :started(instance, providers) => @start(instance, providers)
    :became_ready(instance) => {
      startup_seconds = @site.services[instance.service].startup_seconds
      seconds_taken = @seconds_since(@running[instance].started_at, host)
      if seconds_taken < startup_seconds { fail Breach.ready_too_soon }
      @serving.add(instance)
      @ready.add(instance)
      @has_served.add(instance)
      if instance.kind is :permanent and @handovers.has(instance.service) {
        @handovers[instance.service] = true
      }
    }
    :switched(instance, provider) => {
      if not @may_rely(instance, provider) { fail Breach.unmet_need }
      for edit current in @running[instance].providers {
        if current.service == provider.service { current = provider }
      }
    }
    :began_handover(instance) => {
      @handovers[instance.service] = @serving.has(@site.permanent(instance.service))
      @close(instance)
    }
    :paused_handover(instance) => {
      @handovers.swap_remove(instance.service)
      @ready.add(instance)
    }
    :retired(instance) => {
      is_replaced = @handovers.get(instance.service) == true
        and @counts_as_ready(@site.permanent(instance.service), host)
      if not is_replaced { fail Breach.no_replacement }
      if @running.any((_, process) => process.providers.has(instance)) {
        fail Breach.stranded_dependent
      }

      @stop(instance)
      @ready_until.swap_remove(instance)
    }
    :evicted(instance) => {
      if instance.kind is :temporary { fail Breach.no_replacement }
      @stop(instance)
    }
  }
}

// Whether the copy is on this host, and at a point in its life where it can take this step.
fn World.is_possible(self, host: HostId, change: Change) -> Bool {
  match change {
    :woke | :crashed | :fetched(_, _) => true
    :started(instance, _) =>
      instance.host == host and @may_exist(instance) and not @running.has(instance)
    :became_ready(instance) => @runs_on(host, instance) and not @serving.has(instance)
    :switched(instance, provider) =>
      @runs_on(host, instance) and @mode(instance).needs.has(provider.service)
    :began_handover(instance) =>
      @runs_on(host, instance) and instance.kind is :temporary and @ready.has(instance)
    :paused_handover(instance) =>
      @runs_on(host, instance) and @serving.has(instance) and not @ready.has(instance)
    :retired(instance) => @runs_on(host, instance) and instance.kind is :temporary
    :evicted(instance) => @runs_on(host, instance)
  }
}

fn World.may_exist(self, instance: Instance) -> Bool {
  service = @site.services[instance.service]
  match instance.kind {
    :permanent => instance.host == service.home
    :temporary => service.emergency is not none
  }
}

fn World.runs_on(self, host: HostId, instance: Instance) -> Bool {
  instance.host == host and @running.has(instance)
}

fn World.start(edit self, instance: Instance, providers: [Instance]) {
  if not @disks[instance.host].has(instance.service) { fail Breach.no_software }

  mode = @mode(instance)
  if providers.map(provider => provider.service) != mode.needs { fail Breach.unmet_need }
  if not providers.all(provider => @may_rely(instance, provider)) { fail Breach.unmet_need }

  @used[instance.host] += mode.memory
  if @used[instance.host] > @site.hosts[instance.host].memory { fail Breach.overcommitted }
  @running[instance] = Process { started_at: @now, providers }
}

fn World.stop(edit self, instance: Instance) {
  @running.swap_remove(instance)
  @used[instance.host] -= @mode(instance).memory
  @serving.swap_remove(instance)
  @close(instance)
  if instance.kind is :temporary { @handovers.swap_remove(instance.service) }
}

fn World.close(edit self, instance: Instance) {
  if @ready.has(instance) { @ready_until[instance] = @now }
  @ready.swap_remove(instance)
}

// Whether `host` could hold a report that still counts, and says that `instance` is ready.
fn World.counts_as_ready(self, instance: Instance, host: HostId) -> Bool {
  @ready.has(instance)
    or (@ready_until.get(instance) is some(second)
      and @seconds_since(second, host) <= grace_seconds)
}

fn World.seconds_since(self, second: Int, host: HostId) -> Int {
  stalled = @stalls.get(host)?.count(stall => second < stall <= @now) else 0
  @now - second - stalled
}

fn World.may_rely(self, client: Instance, provider: Instance) -> Bool {
  @counts_as_ready(provider, client.host) and @may_serve(provider, client.service)
}

fn World.may_serve(self, provider: Instance, client: ServiceId) -> Bool {
  clients = @mode(provider).serves else return true
  clients.has(client)
}

fn World.mode(self, instance: Instance) -> Mode {
  service = @site.services[instance.service]
  if instance.kind is :permanent { return service.normal }
  service.emergency else panic("a copy that has started may exist")
}
