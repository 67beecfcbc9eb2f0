// A branch-and-bound search for where the temporary copies should go. It decides one candidate at
// each level, and rehearses with the rest undecided to see what a choice could still achieve.
import ./rehearsal { Contest, Effort, Placement, Placements, Schedule }
import ./site { HostId, ServiceId }
import ./survey { Survey }

// What a search is after, which decides how it rehearses a choice and which services count.
type Aim =
  | full_recovery       // Every service. If that can't be had, it may not find the most that can.
  | most_of(Contest)    // As many of the contest's services as any plan can bring home.
  | subject(ServiceId)  // Just this service, given room for its temporary copy.

pub type Search {
  survey: read Survey,
  aim: Aim,
  pub readonly effort: Effort,
  settled: Placements,            // For the services that aren't candidates.
  candidates: List<ServiceId>,    // The services that may get a temporary copy.
  troubled: Size = 0,             // How many candidates have been moved to the front.
  pub readonly ceiling: Int = 0,  // No plan recovers more services than this.
  best: Schedule? = none,
}

pub fn Search.for_full_recovery(
  survey: Survey,
  take candidates: List<ServiceId>,
  effort: Int,
) -> Search {
  settled = rehearsal.all_nowhere(survey.site)
  Search { survey, aim: :full_recovery, effort: Effort.new(effort), settled, candidates }
}

// Contests share one effort, so this takes what the earlier ones have left.
pub fn Search.for_contest(survey: Survey, contest: Contest, effort: Effort) -> Search {
  Search {
    survey,
    aim: :most_of(contest),
    effort,
    settled: rehearsal.all_nowhere(survey.site),
    candidates: contest.services.keys().filter(service => not survey.refuges[service].is_empty()),
  }
}

// It starts from an empty schedule as the one to beat, so it never follows a choice without hope.
pub fn Search.for_subject(
  survey: Survey,
  subject: ServiceId,
  take settled: Placements,
  take candidates: List<ServiceId>,
  effort: Int,
) -> Search {
  settled[subject] = :undecided
  Search {
    survey,
    aim: :subject(subject),
    effort: Effort.new(effort),
    settled,
    candidates,
    best: Schedule {},
  }
}

// What `placements` could achieve, or none if they're ruled out. No schedule can recover more than
// `bound`, so a rehearsal may stop at one that does.
fn Search.assess(edit self, placements: Placements, bound: Int) -> Schedule? {
  match @aim {
    :full_recovery => rehearsal.rehearse(@survey, placements, bound, edit @effort)
    :most_of(contest) => contest.improve_on(@to_beat(), @survey, placements, edit @effort)
    :subject(service) => rehearsal.try_subject(@survey, placements, service, edit @effort)
  }
}

pub fn Search.run(edit self) -> Schedule {
  loop {
    @start() catch Restart { continue }
    return @best else panic("a search ends with a schedule")
  }
}

// Runs the search, and again while that may help. Returns the best schedule, trimmed.
//
// Restarting for each of many troubled services can use up all the effort. After that, a run is a
// single pass, which moves them all to the front for the next one. The passes together decide no
// more candidates than the effort allowed.
pub fn Search.run_with_retries(edit self) -> Schedule {
  retries = @effort.remaining / max(@candidates.size, 1)
  var best = @run_and_trim()
  for _ in 0..retries {
    if not @may_have_missed(best) { break }
    troubled = @troubled
    @best = none
    found = @run_and_trim()
    if found.recovered > best.recovered { best = found }
    if @troubled == troubled { break }
  }

  best
}

// A copy is placed in the hope that it will help, and later choices can dash that hope.
fn Search.run_and_trim(edit self) -> Schedule {
  found = @run()
  rehearsal.trim(@survey, found)
}

pub fn Search.may_have_missed(self, found: Schedule) -> Bool {
  @effort.ran_out and found.recovered < @ceiling
}

// The candidates are in a new order, so the search has to begin again.
data Restart {}

fn Search.start(edit self) {
  var placements = copy @settled
  for service in @candidates { placements[service] = :undecided }

  hope = @assess(placements, @survey.site.services.size) else {
    panic("the settled copies fit, and there's room to improve")
  }

  @ceiling = hope.recovered
  @explore(edit placements, 0, hope)
}

// Decides the candidates from `depth` on. `hope` is the schedule with those undecided.
fn Search.explore(edit self, edit placements: Placements, depth: Size, take hope: Schedule) {
  service = @candidates.get(depth) else {
    @best = hope
    return
  }

  bound = hope.recovered
  _ = take hope  // Otherwise every level of the recursion would hold a whole schedule.

  // A choice that keeps the hope alive is followed at once, and the others are kept for later.
  options = @options(placements, service)
  var setbacks = List<(Placement, Schedule)>(), is_troubled = true
  for option in options {
    if bound <= @to_beat() or not @may_go_on() { break }
    placements[service] = option
    schedule = @assess(placements, bound) else continue
    if schedule.recovered < bound {
      setbacks.push((option, schedule))
    } else {
      is_troubled = false
      @explore(edit placements, depth + 1, schedule)
    }
  }

  // Deciding a troubled service first avoids retrying it under every unrelated earlier choice.
  // The later candidates keep their places, so a search that's out of effort can go on from here.
  if is_troubled and depth >= @troubled {
    @candidates.insert(@troubled, @candidates.remove(depth))
    @troubled += 1
    if not @effort.ran_out { fail Restart {} }
  }

  for (option, schedule) in setbacks.sorted_by(((_, schedule)) => -schedule.recovered) {
    if schedule.recovered <= @to_beat() or not @may_go_on() { break }
    placements[service] = option
    @explore(edit placements, depth + 1, schedule)
  }

  placements[service] = :undecided
}

fn Search.to_beat(self) -> Int { @best?.recovered else -1 }

// The search goes on to its first plan whatever that takes, so that there's always an answer.
fn Search.may_go_on(edit self) -> Bool { @effort.try_spend() or @best is none }

// No copy at all comes first. Then come hosts that needn't hold back a service of their own, and
// among those, the ones that already have the software.
fn Search.options(self, placements: Placements, service: ServiceId) -> List<Placement> {
  site = @survey.site
  var spare = SideTable<HostId, Int>.filled_by(site.hosts, host => Int(host.memory))
  for id: ServiceId, other in site.services {
    spare[other.home] -= other.normal.memory
    if placements[id] is :on(host) { spare[host] -= site.mode(id, :temporary).memory }
  }

  memory = site.mode(service, :temporary).memory
  hosts = @survey.refuges[service].sorted_by(host => {
    (spare[host] < memory, not site.hosts[host].disk.has(service), -spare[host])
  })

  [Placement.nowhere] + hosts.map(host => Placement.on(host))
}
