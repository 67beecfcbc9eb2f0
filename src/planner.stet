// Chooses which services get a temporary copy, and where.
//
// The plan depends only on the site's description, so every host can work it out from its own copy
// of that. There's no coordinator, which would itself need services that are down.
import ./rehearsal { Effort, Placement, Placements, Schedule }
import ./site { HostId, Instance, ServiceId, Site }
import ./survey { Survey }

// Placing copies is a packing problem, so a crowded site could otherwise take years.
pub const default_effort = 50_000

pub data Plan {
  order: List<Instance>,  // Each copy can start once those before it have.
  is_cut_short: Bool,     // Services are left out, and a longer search might do better.
}

// Whether every service gets back to its home.
pub fn Plan.covers(self, site: Site) -> Bool {
  @order.count(instance => instance.kind is :permanent) == site.services.size
}

pub fn plan(site: Site, effort: Int = default_effort) -> Plan {
  var search = Search {
    survey: Survey(site),
    effort: Effort.new(effort),
    candidates: site.service_ids().filter(service => site.services[service].emergency is not none),
  }

  loop {
    search.start() catch Restart { continue }
    break
  }

  // A copy is placed in the hope that it will help, and later choices can dash that hope.
  best = rehearsal.trim(search.survey, search.best else panic("a search ends with a schedule"))
  Plan {
    order: best.order,
    is_cut_short: search.effort.ran_out and best.recovered < search.ceiling,
  }
}

// A branch-and-bound search that decides one candidate at each level.
type Search {
  survey: Survey,
  effort: Effort,
  candidates: List<ServiceId>,  // The services that have an emergency mode.
  troubled: Size = 0,           // How many of them have been moved to the front.
  ceiling: Int = 0,             // No plan recovers more services than this.
  best: Schedule? = none,
}

// The candidates are in a new order, so the search has to begin again.
data Restart {}

fn Search.start(edit self) {
  var placements = Placements.filled(@survey.site.services, :nowhere)
  for service in @candidates { placements[service] = :undecided }

  hope = rehearsal.rehearse(@survey, placements, placements.items.size, edit @effort) else {
    panic("nothing is placed yet, so everything fits")
  }

  @ceiling = hope.recovered
  @explore(edit placements, 0, hope)
}

// Decides the candidates from `depth` on. `hope` is the schedule with those undecided.
fn Search.explore(edit self, edit placements: Placements, depth: Size, take hope: Schedule) {
  service = @candidates.get(depth) else {
    @best = hope
    return
  }

  bound = hope.recovered
  _ = take hope  // Otherwise every level of the recursion would hold a whole schedule.

  // A choice that keeps the hope alive is followed at once, and the others are kept for later.
  options = @options(placements, service)
  var setbacks = List<(Placement, Schedule)>(), is_troubled = true
  for option in options {
    if not @is_worth_trying(bound) or not @may_go_on() { break }
    placements[service] = option
    schedule = rehearsal.rehearse(@survey, placements, bound, edit @effort) else continue
    if schedule.recovered < bound {
      setbacks.push((option, schedule))
    } else {
      is_troubled = false
      @explore(edit placements, depth + 1, schedule)
    }
  }

  // Deciding a troubled service first avoids retrying it under every unrelated earlier choice.
  if is_troubled and depth >= @troubled and not @effort.ran_out {
    @candidates.insert(@troubled, @candidates.remove(depth))
    @troubled += 1
    fail Restart {}
  }

  for (option, schedule) in setbacks.sorted_by(((_, schedule)) => -schedule.recovered) {
    if not @is_worth_trying(schedule.recovered) or not @may_go_on() { break }
    placements[service] = option
    @explore(edit placements, depth + 1, schedule)
  }

  placements[service] = :undecided
}

fn Search.is_worth_trying(self, bound: Int) -> Bool { bound > (@best?.recovered else -1) }

// The search goes on to its first plan whatever that takes, so that there's always an answer.
fn Search.may_go_on(edit self) -> Bool { @effort.try_spend() or @best is none }

// No copy at all comes first. Then come hosts that needn't hold back a service of their own, and
// among those, the ones that already have the software.
fn Search.options(self, placements: Placements, service: ServiceId) -> List<Placement> {
  site = @survey.site
  var spare = SideTable<HostId, Int>.filled_by(site.hosts, host => Int(host.memory))
  for id: ServiceId, other in site.services {
    spare[other.home] -= other.normal.memory
    if placements[id] is :on(host) { spare[host] -= site.mode(id, :temporary).memory }
  }

  memory = site.mode(service, :temporary).memory
  hosts = @survey.refuges[service].sorted_by(host => {
    (spare[host] < memory, not site.hosts[host].disk.has(service), -spare[host])
  })

  [Placement.nowhere] + hosts.map(host => Placement.on(host))
}
