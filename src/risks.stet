// Shows which hosts a recovery hangs on, by planning it without each one.
import parallel
import ./planner
import ./site { HostId, Site }

// What becomes of the site's services under one plan.
pub data Tally { home: Int, lost: Int, blocked: Int, is_cut_short: Bool }

pub data Risks {
  as_it_stands: Tally,
  without: List<(HostId, Tally)>,  // For each living host, with the fewest home first.
}

// Each plan has an `effort` of its own.
pub fn assess(site: Site, effort: Int) -> Risks {
  without = parallel.map(site.living_hosts(), host => (host, tally(site.with_dead([host]), effort)))
  Risks { as_it_stands: tally(site, effort), without: without.sorted_by(((_, left)) => left.home) }
}

pub fn Risks.has_blocked(self) -> Bool {
  @as_it_stands.blocked > 0 or @without.any(((_, left)) => left.blocked > 0)
}

fn tally(site: Site, effort: Int) -> Tally {
  plan = planner.plan(site, effort)
  home = planner.count_home(plan.order)
  lost = site.service_ids().count(service => site.is_lost(service))
  Tally { home, lost, blocked: site.services.size - home - lost, is_cut_short: plan.is_cut_short }
}
