import random
import ./samples
import ./site { Mode, Site }
import ./site_file

// The given temporary copies, each as a service and a host, and no others.
fn placed(site: Site, copies: [(Str, Str)]) -> Placements {
  var placements = all_nowhere(site)
  for (service, host) in copies {
    placements[samples.service_named(site, service)] =
      :on(site.host_named(host) else panic("no such host"))
  }

  placements
}

fn order_with(site: Site, copies: [(Str, Str)]) -> Text {
  var effort = Effort.new(100)
  placements = placed(site, copies)
  schedule =
    rehearse(Survey(site), placements, site.services.size, edit effort) else return "no room"

  schedule.order.map(instance => site.title(instance)).join(", ")
}

test "each loop needs a temporary copy of its own" {
  site = samples.factory()
  expect order_with(site, []) == "payroll"
  expect order_with(site, [("names", "office")]) == "temporary names, store, names, payroll"
  expect order_with(site, [("names", "office"), ("login", "gate")])
    == "temporary names, store, temporary login, names, database, login, orders, payroll"
}

test "a temporary copy doesn't start without its software" {
  expect order_with(samples.factory(), [("names", "floor")]) == "payroll"
}

test "a host's own service waits while its memory is lent" {
  copies = [("names", "depot")]
  expect order_with(samples.cramped(6), copies) == "temporary names, store, names, wiki"
  expect order_with(samples.cramped(5), copies) == "temporary names, wiki"
}

test "when urgent services compete for memory, each order is tried" {
  // Only one of x and y fits beside both temporary copies, and only y leads to a handover alone.
  site = site_file.parse("""
    \{"hosts": [
      \{"name": "h", "memory": 4, "disk": ["a", "b", "x", "y"]},
      \{"name": "k", "memory": 2, "disk": ["a", "b"]}],
     "services": [
      \{"name": "a", "home": "k", "memory": 1, "needs": ["a", "x", "b"], "emergency": \{"needs": []}},
      \{"name": "b", "home": "k", "memory": 1, "needs": ["b", "y"],
       "emergency": \{"needs": [], "serves": ["b"]}},
      \{"name": "x", "home": "h", "memory": 1},
      \{"name": "y", "home": "h", "memory": 2}]}
    """)

  expect order_with(site, [("a", "h"), ("b", "h")]) == "temporary a, temporary b, y, b, x, a"
}

test "a host's temporary copies have to fit together" {
  site = site_file.parse("""
    \{"hosts": [\{"name": "h", "memory": 3, "disk": ["a", "b"]}],
     "services": [
      \{"name": "a", "home": "h", "memory": 1, "emergency": \{"memory": 2}},
      \{"name": "b", "home": "h", "memory": 1, "emergency": \{"memory": 2}}]}
    """)

  expect order_with(site, [("a", "h"), ("b", "h")]) == "no room"
}

// The services that are sure to get home, and then each contest.
fn divided(site: Site) -> List<Text> {
  (certain, contests) = divide(narrow_refuges(Survey(site)))
  groups =
    [certain.map(instance => instance.service)] + contests.map(contest => contest.services.keys())
  groups.map(group => group.map(service => site.services[service].name).join(" "))
}

test "a service is sure to get home only if no temporary copy can take its memory" {
  expect divided(samples.cramped(8)) == ["wiki", "store names"]
  expect divided(samples.cramped(7)) == ["", "wiki store names"]
}

test "a service that can't start any copy is in no contest" {
  var site = samples.cramped(7)
  site.hosts[0].disk.swap_remove(samples.service_named(site, "names"))
  expect divided(site) == ["wiki"]
}

test "sites are contested apart, even if both need a service that's sure to get home" {
  var site = samples.many_cramped([8, 7, 7])
  for edit service in site.services[1..] { service.normal.needs.push(ServiceId(0)) }
  expect divided(site) == ["wiki0", "store0 names0", "wiki1 store1 names1", "wiki2 store2 names2"]
}

test "a temporary copy that can fetch its software may take any host's memory" {
  var site = samples.many_cramped([8, 7])
  site.services[samples.service_named(site, "wiki1")].supplies = [
    samples.service_named(site, "names1"),
  ]
  expect divided(site) == ["", "wiki0 store0 names0 wiki1 store1 names1"]
}

// The best order for a site's only contest.
fn best_order_with(site: Site, copies: [(Str, Str)], to_beat: Int = -1) -> Text {
  survey = narrow_refuges(Survey(site))
  (_, [contest]) = divide(survey) else panic("one contest")
  var effort = Effort.new(100)
  schedule =
    contest.improve_on(to_beat, survey, placed(site, copies), edit effort) else return "none"
  schedule.order.map(instance => site.title(instance)).join(", ")
}

test "a contest has no schedule if its copies don't fit, or it can't beat the best so far" {
  copies = [("names", "depot")]
  expect best_order_with(samples.cramped(6), copies, 2) == "temporary names, store, names, wiki"
  expect best_order_with(samples.cramped(6), copies, 3) == "none"

  var site = samples.lending_twice()
  site.services[samples.service_named(site, "names")].emergency = Mode { memory: 3, needs: [] }
  expect best_order_with(site, [("names", "depot"), ("login", "depot")]) == "none"
}

test "a service that's passed over starts once a handover frees its memory" {
  // x is the smaller and so is tried first, but only y leads to a handover alone.
  site = site_file.parse("""
    \{"hosts": [
      \{"name": "h", "memory": 4, "disk": ["a", "b", "x", "y"]},
      \{"name": "k", "memory": 2, "disk": ["a", "b"]}],
     "services": [
      \{"name": "a", "home": "k", "memory": 1, "needs": ["x", "b"], "emergency": \{"needs": []}},
      \{"name": "b", "home": "k", "memory": 1, "needs": ["y"],
       "emergency": \{"needs": [], "serves": ["y"]}},
      \{"name": "x", "home": "h", "memory": 1, "needs": ["a"]},
      \{"name": "y", "home": "h", "memory": 2, "needs": ["b"]}]}
    """)

  expect best_order_with(site, [("a", "h"), ("b", "h")]) == "temporary a, temporary b, y, b, x, a"
}

test "no choice of services to leave out loses less than the least loss" (
  drawn: [(u8, u8); 6],
  lack: u8,
) {
  var bids = List.filled_by(drawn.size, at => Bid {
    service: ServiceId(at),
    home: HostId(0),
    memory: drawn[at].0 % 16,
    stake: 1 + drawn[at].1 % 4,
  })

  bids.sort_by(bid => F64(bid.memory) / F64(bid.stake))
  shortfall = Int(lack) % (bids.sum(bid => bid.memory) + 1)
  for choice in 0..1 << bids.size {
    left_out = bids.filter(bid => (choice >> Int(bid.service)) % 2 == 1)
    if left_out.sum(bid => bid.memory) >= shortfall {
      expect left_out.sum(bid => bid.stake) >= least_loss(bids, shortfall)
    }
  }
}

test "the best schedule is still found when there's one just short of it to beat" (seed: u32) {
  var rng = random.new(seed)
  for variation in 0..20 {
    survey = narrow_refuges(Survey(samples.strained(Int(seed) * 20 + variation, 14)))
    for contest in divide(survey).1 {
      var placements = all_nowhere(survey.site)
      for service in contest.services {
        if rng.choice(survey.refuges[service]) is some(host) { placements[service] = :on(host) }
      }

      var effort = Effort.new(Int.max_value())
      best = contest.improve_on(-1, survey, placements, edit effort)?.recovered else continue
      expect contest.improve_on(best - 1, survey, placements, edit effort)?.recovered == best
      expect contest.improve_on(best, survey, placements, edit effort) is none
    }
  }
}
