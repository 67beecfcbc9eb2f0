// Chooses which services get a temporary copy, and where.
//
// The plan depends only on the site's description, dead hosts included, so every host can work it
// out from its own copy of that. There's no coordinator, which would itself need services that are
// down.
import ./excerpt
import ./rehearsal { Effort, Placements, Schedule }
import ./search { Search }
import ./site { Instance, Mode, ServiceId, Site }
import ./stand_ins
import ./survey { Survey }

// Placing copies is a packing problem, so a crowded site could otherwise take years.
pub const default_effort = 50_000

pub data Plan {
  order: List<Instance>,         // Each copy can start once those before it have.
  is_cut_short: Bool,            // Services are left out, and a longer search might do better.
  effort: Int = default_effort,  // What the search was allowed.
}

// Whether every service gets back to its home.
pub fn Plan.covers(self, site: Site) -> Bool {
  claim result
    == every service: ServiceId, _ in site.services { @order.has(site.permanent(service)) }

  site.is_recovered_by(Set.of(@order))
}

pub fn count_home(order: [Instance]) -> Int { order.count(instance => instance.kind is :permanent) }

fn at_home(order: [Instance]) -> Set<Instance> {
  Set.of(order.filter(instance => instance.kind is :permanent))
}

pub fn plan(site: Site, effort: Int = default_effort) -> Plan {
  survey = Survey(site)
  var search = Search.for_full_recovery(survey, find_candidates(survey), effort)
  best = search.run_with_retries()
  if best.recovered == search.ceiling {
    order = best.order + stand_ins.choose(survey, best.order)
    return Plan { order, is_cut_short: false, effort }
  }

  // Some services are down for lack of memory, and that search didn't weigh which ones. A tie goes
  // the new way, since that's the way that `lacks_only_room` foresees.
  weighed = weigh_contests(survey, effort)
  is_preferred = if weighed.is_cut_short {
    count_home(weighed.order) > best.recovered
  } else {
    at_home(weighed.order) != at_home(best.order)
  }

  // If the first search finished, it did show that at least one of them has to stay down.
  ceiling = if search.effort.ran_out { search.ceiling } else { search.ceiling - 1 }
  var order = if is_preferred { weighed.order } else { best.order }
  if weighed.is_cut_short { order = stand_ins.put_to_use(survey, order) }
  is_cut_short = weighed.is_cut_short and count_home(order) < ceiling
  Plan { order: order + stand_ins.choose(survey, order), is_cut_short, effort }
}

// The services that may get a temporary copy. There are none if all of those copies together would
// bring no more home, which spares a large site a rehearsal for each.
fn find_candidates(survey: Survey) -> List<ServiceId> {
  site = survey.site
  var effort = Effort.new(0)  // Nothing competes for memory, so there are no alternatives to try.
  with_all = rehearsal.rehearse(survey, rehearsal.all_undecided(site), 0, edit effort)
  with_none = rehearsal.rehearse(survey, Placements.filled(site.services, :nowhere), 0, edit effort)
  if with_all?.recovered == with_none?.recovered { return [] }
  site.service_ids().filter(service => site.services[service].emergency is not none)
}

// Brings the most services home. Small contests go first, so that a hard one can't starve them.
// With a `subject`, only the contest that it's in is searched.
fn weigh_contests(whole: Survey, effort: Int, subject: ServiceId? = none) -> Plan {
  survey = rehearsal.narrow_refuges(whole)
  (certain, contests) = rehearsal.divide(survey)
  var order = certain, left = Effort.new(effort), is_cut_short = false
  for contest in contests.sorted_by(contest => contest.services.size) {
    if subject is some(service) and not contest.services.has(service) { continue }
    var search = Search.for_contest(survey, contest, left)
    found = search.run()
    if search.may_have_missed(found) { is_cut_short = true }
    order.append(found.order)
    left = search.effort
  }

  Plan { order: rehearsal.trim(survey, Schedule { order }).order, is_cut_short, effort }
}

// A search that runs out of effort may leave its question open.
pub type Finding = yes | no | open

// Whether a service that this plan leaves down would get home if its temporary copy took no memory.
//
// Planning a whole contest again for each service in a loop would be slow, so that comes last. The
// searches before it only place the copies that this service may wait for.
pub fn Plan.lacks_only_room(
  self,
  survey: Survey,
  service: ServiceId,
  edit precedents: Precedents,
) -> Finding {
  // A search that finished has already weighed this copy, with all the room that it needs.
  if not @is_cut_short and survey.has_sure_refuge(service) { return :no }
  if not has_hope(survey, service) { return :no }

  site = survey.site
  helpers = find_helpers(survey, service)

  // It may get home with the plan's copies where they are, and perhaps more for blocked services.
  planned = rehearsal.placements_in(site, @order)
  started = Set.of(@order.map(instance => instance.service))
  for added in [List<ServiceId>(), helpers.filter(other => not started.has(other))] {
    var search = Search.for_subject(survey, service, planned, added, @effort)
    found = search.run()
    if found.recovered == 0 or count_home(found.order) <= count_home(@order) { continue }

    // A plan that was cut short may only have missed the room that's there.
    is_certain = not @is_cut_short or has_no_room_beside(survey, found.order, service, @effort)
    return if is_certain { :yes } else { :open }
  }

  if precedents.rule_out(survey, service, @effort) { return :no }

  // It competes with other services for memory, and only its whole contest can tell who wins.
  if @is_cut_short { return :open }
  var roomy = copy site
  roomy.services[service].emergency = Mode { ..site.mode(service, :temporary), memory: 0 }
  replanned = weigh_contests(Survey(roomy), @effort, service)
  if replanned.is_cut_short and count_home(replanned.order) <= count_home(@order) { return :open }
  if replanned.order.has(site.permanent(service)) { :yes } else { :no }
}

// The other services whose temporary copies `subject` may wait for.
fn find_helpers(survey: Survey, subject: ServiceId) -> List<ServiceId> {
  survey.upstream([subject])
    .keys()
    .filter(other => other != subject and not survey.refuges[other].is_empty())
}

// What long searches have found for one plan, since many loops may be down for the same reason.
pub data Precedents { answers: List<(Site, Bool)> = [] }

// Whether `subject` is shown to stay down even if the rest of the site gives way to it.
fn Precedents.rule_out(edit self, whole: Survey, subject: ServiceId, effort: Int) -> Bool {
  part = excerpt.around(whole, subject)
  if @answers.first_where(((known, _)) => known == part) is some((_, answer)) { return answer }

  (survey, first) = (Survey(part), ServiceId(0))
  unplanned = Placements.filled(part.services, :nowhere)
  var search = Search.for_subject(survey, first, unplanned, find_helpers(survey, first), effort)
  found = search.run()
  is_ruled_out = found.recovered == 0 and not search.may_have_missed(found)

  // A short search is cheaper to repeat than its excerpt is to keep.
  if effort - search.effort.remaining > part.services.size { @answers.push((part, is_ruled_out)) }
  is_ruled_out
}

// Whether `subject` is shown to stay down wherever its temporary copy goes, beside those in
// `order`.
fn has_no_room_beside(survey: Survey, order: [Instance], subject: ServiceId, effort: Int) -> Bool {
  var placements = rehearsal.placements_in(survey.site, order), left = Effort.new(effort)
  for host in survey.refuges[subject] {
    placements[subject] = :on(host)
    if rehearsal.rehearse(survey, placements, 1, edit left, subject)?.recovered == 1 {
      return false
    }
  }

  not left.ran_out
}

// Whether `subject` would get home if every temporary copy found room.
fn has_hope(survey: Survey, subject: ServiceId) -> Bool {
  var effort = Effort.new(0)  // Nothing competes for memory, so there are no alternatives to try.
  placements = rehearsal.all_undecided(survey.site)
  rehearsal.rehearse(survey, placements, 1, edit effort, subject)?.recovered == 1
}
