// Judges whether a service that a plan leaves down lacks only room for its temporary copy.
import ./excerpt
import ./planner { Plan, count_home }
import ./rehearsal { Effort }
import ./search { Search }
import ./site { Instance, Mode, ServiceId, Site }
import ./survey { Survey }

// A search that runs out of effort may leave its question open.
pub type Finding = yes | no | open

// The questions about one plan. Each search for an answer gets the effort that the plan had.
pub type Inquiry {
  survey: read Survey,
  plan: read Plan,

  // Excerpts that took a long search, and whether it ruled their subject out. Many loops may be
  // down for the same reason.
  precedents: List<(Site, Bool)> = [],
}

pub fn Inquiry.new(survey: Survey, plan: Plan) -> Inquiry { Inquiry { survey, plan } }

// Whether `subject` would get home if its temporary copy took no memory.
//
// Planning a whole contest again for each service in a loop would be slow, so that comes last. The
// searches before it only place the copies that this service may wait for.
pub fn Inquiry.lacks_only_room(edit self, subject: ServiceId) -> Finding {
  // A search that finished has already weighed this copy, with all the room that it needs.
  if not @plan.is_cut_short and @survey.has_sure_refuge(subject) { return :no }
  if not has_hope(@survey, subject) { return :no }

  if @improve_plan(subject) is some(order) {
    // A plan that was cut short may only have missed the room that's there.
    is_certain = not @plan.is_cut_short or @has_no_room_beside(order, subject)
    return if is_certain { :yes } else { :open }
  }

  if @is_ruled_out(subject) { return :no }

  // It competes with other services for memory, and only its whole contest can tell who wins.
  if @plan.is_cut_short { :open } else { @wins_contest(subject) }
}

// Whether `subject` would get home if every temporary copy found room.
fn has_hope(survey: Survey, subject: ServiceId) -> Bool {
  rehearsal.count_without_lending(survey, rehearsal.all_undecided(survey.site), subject) == 1
}

// An order that brings `subject` home, given room, and recovers more than the plan does. The plan's
// copies stay where they are, and services that haven't started may get one too.
fn Inquiry.improve_plan(self, subject: ServiceId) -> List<Instance>? {
  planned = rehearsal.placements_in(@survey.site, @plan.order)
  started = Set.of(@plan.order.map(instance => instance.service))
  blocked_helpers = find_helpers(@survey, subject).filter(other => not started.has(other))
  for added in [List<ServiceId>(), blocked_helpers] {
    var search = Search.for_subject(@survey, subject, planned, added, @plan.effort)
    found = search.run()
    if found.recovered == 1 and @beats_plan(found.order) { return found.order }
  }

  none
}

// Whether `subject` is shown to stay down wherever its temporary copy goes, beside those in
// `order`.
fn Inquiry.has_no_room_beside(self, order: [Instance], subject: ServiceId) -> Bool {
  var placements = rehearsal.placements_in(@survey.site, order), left = Effort.new(@plan.effort)
  for host in @survey.refuges[subject] {
    placements[subject] = :on(host)
    if rehearsal.try_subject(@survey, placements, subject, edit left)?.recovered == 1 {
      return false
    }
  }

  not left.ran_out
}

// Whether `subject` is shown to stay down even if the rest of the site gives way to it.
fn Inquiry.is_ruled_out(edit self, subject: ServiceId) -> Bool {
  part = excerpt.around(@survey, subject)
  if @precedents.first_where(((known, _)) => known == part) is some((_, answer)) { return answer }

  (survey, first, effort) = (Survey(part), ServiceId(0), @plan.effort)
  unplanned = rehearsal.all_nowhere(part)
  var search = Search.for_subject(survey, first, unplanned, find_helpers(survey, first), effort)
  found = search.run()
  is_ruled_out = found.recovered == 0 and not search.may_have_missed(found)

  // A short search is cheaper to repeat than its excerpt is to keep.
  spent = effort - search.effort.remaining
  if spent > part.services.size { @precedents.push((part, is_ruled_out)) }
  is_ruled_out
}

// Whether the planner would favor `subject` over its rivals, if its temporary copy took no memory.
fn Inquiry.wins_contest(self, subject: ServiceId) -> Finding {
  site = @survey.site
  var roomy = copy site
  roomy.services[subject].emergency = Mode { ..site.mode(subject, :temporary), memory: 0 }
  replanned = planner.weigh_contests(Survey(roomy), @plan.effort, subject)
  if replanned.is_cut_short and not @beats_plan(replanned.order) { return :open }
  if replanned.order.has(site.permanent(subject)) { :yes } else { :no }
}

fn Inquiry.beats_plan(self, order: [Instance]) -> Bool {
  count_home(order) > count_home(@plan.order)
}

// The other services whose temporary copies `subject` may wait for.
fn find_helpers(survey: Survey, subject: ServiceId) -> List<ServiceId> {
  survey.upstream([subject])
    .keys()
    .filter(other => other != subject and not survey.refuges[other].is_empty())
}
