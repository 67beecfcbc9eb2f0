// Explains why a plan leaves some services down.
import graph { Graph }
import ./planner { Plan }
import ./progress { Progress }
import ./room { Inquiry }
import ./site { HostId, Instance, Kind, ServiceId, Site }
import ./survey { Survey }

pub data Blockage {
  fates: Map<ServiceId, Fate> = Map(),  // For each lost service.
  waits: Map<ServiceId, List<Wait>>,    // For each other service that stays down.
  loops: List<List<Link>>,              // One for each group of services that wait for each other.
}

// Where a lost service's temporary copy runs, or why it has none.
pub type Fate = runs_on(HostId) | no_emergency_mode | needs(ServiceId) | no_software | no_room

pub type Wait =
  | need(ServiceId)
  | software(stores: List<ServiceId>)  // Any one of these would do.
  | memory(holders: List<ServiceId>)   // Their temporary copies hold it.

// A service in a loop, which waits for the next one. The last waits for the first.
pub data Link { service: ServiceId, obstacle: Obstacle }

// Why a temporary copy of a service doesn't break its loop.
pub type Obstacle =
  | no_emergency_mode
  | does_not_serve(ServiceId)
  | already_running
  | also_needs(ServiceId)
  | no_software
  | not_enough_alone
  | no_room
  | cut_short  // The effort ran out before room could be blamed or ruled out.

pub fn Wait.targets(self) -> List<ServiceId> {
  match self {
    :need(service) => [service]
    :software(services) | :memory(services) => services
  }
}

pub fn explain(site: Site, plan: Plan) -> Blockage {
  outcome = Outcome {
    site,
    survey: Survey(site),
    progress: Progress.after(site, plan.order),
    temporaries: plan.order.filter(instance => instance.kind is :temporary),
  }

  lost = site.service_ids().filter(service => site.is_lost(service))
  fates = Map.of(lost, service => (service, outcome.fate(service)))
  blocked = site.service_ids().filter(service => {
    not site.is_lost(service) and outcome.progress.of(service) is not :at_home
  })

  waits = Map.of(blocked, service => (service, outcome.waits(service)))
  var inquiry = Inquiry(outcome.survey, plan)
  loops = find_loops(site, waits).map(members => {
    members.map(service => {
      Link { service, obstacle: outcome.obstacle(service, members, waits, edit inquiry) }
    })
  })

  Blockage { fates, waits, loops }
}

// Returns a shortest loop through the first service of each strongly connected component.
fn find_loops(site: Site, waits: Map<ServiceId, List<Wait>>) -> List<List<ServiceId>> {
  waiting = Graph.of(site.service_ids(), (edges, service) => {
    if waits.get(service) is some(reasons) {
      edges.add_all(reasons.flat_map(wait => wait.targets()).map(target => Int(target)))
    }
  })

  var loops = List<List<ServiceId>>(), seen = Set<Int>()
  for first, component in waiting.cycles() {
    if not seen.add(component else continue) { continue }
    path = waiting.shortest_path(first, last => waiting.successors(last).has(u32(first))) else {
      panic("a service on a cycle leads back to itself")
    }

    // A path has at least one edge, so that of a service that waits for itself has it at both ends.
    members = if path.last() == first { path[..path.size - 1] } else { path[..] }
    loops.push(members.map(at => ServiceId(at)))
  }

  loops
}

// What has started by the end of a plan.
type Outcome { site: read Site, survey: Survey, progress: Progress, temporaries: List<Instance> }

fn Outcome.unmet_needs(self, service: ServiceId, kind: Kind) -> List<ServiceId> {
  @site.mode(service, kind).needs.filter(need => not @progress.is_up_for(@site, need, service))
}

fn Outcome.is_supplied(self, service: ServiceId) -> Bool {
  @survey.stores[service].any(store => @progress.is_up_for(@site, store, service))
}

// Whether some living host has the software, or can fetch it.
fn Outcome.is_obtainable(self, service: ServiceId) -> Bool {
  is_supplied = @is_supplied(service)
  @site.hosts.any(host => not host.is_dead and (is_supplied or host.disk.has(service)))
}

fn Outcome.fate(self, service: ServiceId) -> Fate {
  if @temporaries.first_where(held => held.service == service) is some(running) {
    return :runs_on(running.host)
  }

  if @site.services[service].emergency is none { return :no_emergency_mode }
  if @unmet_needs(service, :temporary).first() is some(need) { return :needs(need) }
  if @is_obtainable(service) { :no_room } else { :no_software }
}

fn Outcome.waits(self, service: ServiceId) -> List<Wait> {
  home = @site.services[service].home
  var waits = @unmet_needs(service, :permanent).map(need => Wait.need(need))
  if not @site.hosts[home].disk.has(service) and not @is_supplied(service) {
    waits.push(:software(@survey.stores[service]))
  }

  if not waits.is_empty() { return waits }
  holders = @temporaries.filter(held => {
    held.host == home
      and @progress.of(held.service) is :in_emergency
      and @site.mode(held.service, :temporary).memory > 0
  })

  [:memory(holders.map(held => held.service))]
}

fn Outcome.obstacle(
  self,
  service: ServiceId,
  members: [ServiceId],
  waits: Map<ServiceId, List<Wait>>,
  edit inquiry: Inquiry,
) -> Obstacle {
  mode = @site.services[service].emergency else return :no_emergency_mode

  // This comes first, as the obstacles below might all go away once the copy had room.
  is_running = @progress.of(service) is :in_emergency
  if not is_running {
    match inquiry.lacks_only_room(service) {
      :yes => return :no_room
      :open => return :cut_short
      :no => {}
    }
  }

  for member in members {
    relies = waits[member].any(wait => wait is not :memory(_) and wait.targets().has(service))
    if relies and not mode.is_open_to(member) { return :does_not_serve(member) }
  }

  if is_running { return :already_running }
  if @unmet_needs(service, :temporary).first() is some(need) { return :also_needs(need) }
  if @is_obtainable(service) { :not_enough_alone } else { :no_software }
}
