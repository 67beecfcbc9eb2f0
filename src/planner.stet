// Chooses which services get a temporary copy, and where.
//
// The plan depends only on the site's description, dead hosts included, so every host can work it
// out from its own copy of that. There's no coordinator, which would itself need services that are
// down.
import ./rehearsal { Effort, Schedule }
import ./search { Search }
import ./site { Instance, ServiceId, Site }
import ./stand_ins
import ./survey { Survey }

// Placing copies is a packing problem, so a crowded site could otherwise take years.
pub const default_effort = 50_000

pub data Plan {
  order: List<Instance>,         // Each copy can start once those before it have.
  is_cut_short: Bool,            // Services are left out, and a longer search might do better.
  effort: Int = default_effort,  // What the search was allowed.
}

// Whether every service gets back to its home.
pub fn Plan.covers(self, site: Site) -> Bool {
  claim result
    == every service: ServiceId, _ in site.services { @order.has(site.permanent(service)) }

  site.is_recovered_by(Set.of(@order))
}

pub fn count_home(order: [Instance]) -> Int { order.count(instance => instance.kind is :permanent) }

pub fn plan(site: Site, effort: Int = default_effort) -> Plan {
  survey = Survey(site)
  Draft { order, is_cut_short } = bring_home(survey, effort)
  Plan { order: order + stand_ins.choose(survey, order), is_cut_short, effort }
}

// A plan before its stand-ins are added.
pub data Draft { order: List<Instance>, is_cut_short: Bool = false }

// Searches for a full recovery, and then for the most that can get home. Each search has its own
// `effort`. The draft is cut short only if the second runs out and a better plan isn't ruled out.
fn bring_home(survey: Survey, effort: Int) -> Draft {
  var search = Search.for_full_recovery(survey, find_candidates(survey), effort)
  first = search.run_with_retries()
  if first.recovered == search.ceiling { return Draft { order: first.order } }

  // Some services are down for lack of memory, and that search didn't weigh which ones.
  weighed = weigh_contests(survey, effort)
  if not weighed.is_cut_short {
    return Draft { order: break_tie(first.order, weighed.order) }
  }

  better = if count_home(weighed.order) > first.recovered { weighed.order } else { first.order }
  order = stand_ins.put_to_use(survey, better)

  // If the first search finished, it did show that its ceiling can't be reached.
  most_possible = if search.effort.ran_out { search.ceiling } else { search.ceiling - 1 }
  Draft { order, is_cut_short: count_home(order) < most_possible }
}

// `weighed` brings at least as many home. If they aren't the same services, it wins even a tie,
// since src/room.stet foresees a tie by weighing the contest too.
fn break_tie(take first: List<Instance>, take weighed: List<Instance>) -> List<Instance> {
  if at_home(first) == at_home(weighed) { first } else { weighed }
}

fn at_home(order: [Instance]) -> Set<Instance> {
  Set.of(order.filter(instance => instance.kind is :permanent))
}

// The services that may get a temporary copy. There are none if all of those copies together would
// bring no more home, which spares a large site a rehearsal for each.
fn find_candidates(survey: Survey) -> List<ServiceId> {
  site = survey.site
  with_all = rehearsal.count_without_lending(survey, rehearsal.all_undecided(site))
  with_none = rehearsal.count_without_lending(survey, rehearsal.all_nowhere(site))
  if with_all == with_none { return [] }
  site.service_ids().filter(service => site.services[service].emergency is not none)
}

// Brings the most services home. Small contests go first, so that a hard one can't starve them.
// With a `subject`, only the contest that it's in is searched.
pub fn weigh_contests(whole: Survey, effort: Int, subject: ServiceId? = none) -> Draft {
  survey = rehearsal.narrow_refuges(whole)
  (certain, contests) = rehearsal.divide(survey)
  var order = certain, left = Effort.new(effort), is_cut_short = false
  for contest in contests.sorted_by(contest => contest.services.size) {
    if subject is some(service) and not contest.services.has(service) { continue }
    var search = Search.for_contest(survey, contest, left)
    found = search.run()
    if search.may_have_missed(found) { is_cut_short = true }
    order.append(found.order)
    left = search.effort
  }

  Draft { order: rehearsal.trim(survey, Schedule { order }).order, is_cut_short }
}
