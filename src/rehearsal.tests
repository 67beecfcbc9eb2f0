import ./samples
import ./site { Site }
import ./site_file

// Rehearses with the given temporary copies, each as a service and a host, and no others.
fn order_with(site: Site, copies: [(Str, Str)]) -> Text {
  var placements = Placements.filled(site.services, :nowhere), effort = Effort.new(100)
  for (service, host) in copies {
    placements[samples.service_named(site, service)] =
      :on(site.host_named(host) else panic("no such host"))
  }

  schedule =
    rehearse(Survey(site), placements, site.services.size, edit effort) else return "no room"

  schedule.order.map(instance => site.title(instance)).join(", ")
}

test "each loop needs a temporary copy of its own" {
  site = samples.factory()
  expect order_with(site, []) == "payroll"
  expect order_with(site, [("names", "office")]) == "temporary names, store, names, payroll"
  expect order_with(site, [("names", "office"), ("login", "gate")])
    == "temporary names, store, temporary login, names, database, login, orders, payroll"
}

test "a temporary copy doesn't start without its software" {
  expect order_with(samples.factory(), [("names", "floor")]) == "payroll"
}

test "a host's own service waits while its memory is lent" {
  copies = [("names", "depot")]
  expect order_with(samples.cramped(6), copies) == "temporary names, store, names, wiki"
  expect order_with(samples.cramped(5), copies) == "temporary names, wiki"
}

test "when urgent services compete for memory, each order is tried" {
  // Only one of x and y fits beside both temporary copies, and only y leads to a handover alone.
  site = site_file.parse("""
    \{"hosts": [
      \{"name": "h", "memory": 4, "disk": ["a", "b", "x", "y"]},
      \{"name": "k", "memory": 2, "disk": ["a", "b"]}],
     "services": [
      \{"name": "a", "home": "k", "memory": 1, "needs": ["a", "x", "b"], "emergency": \{"needs": []}},
      \{"name": "b", "home": "k", "memory": 1, "needs": ["b", "y"],
       "emergency": \{"needs": [], "serves": ["b"]}},
      \{"name": "x", "home": "h", "memory": 1},
      \{"name": "y", "home": "h", "memory": 2}]}
    """)

  expect order_with(site, [("a", "h"), ("b", "h")]) == "temporary a, temporary b, y, b, x, a"
}

test "a host's temporary copies have to fit together" {
  site = site_file.parse("""
    \{"hosts": [\{"name": "h", "memory": 3, "disk": ["a", "b"]}],
     "services": [
      \{"name": "a", "home": "h", "memory": 1, "emergency": \{"memory": 2}},
      \{"name": "b", "home": "h", "memory": 1, "emergency": \{"memory": 2}}]}
    """)

  expect order_with(site, [("a", "h"), ("b", "h")]) == "no room"
}

// The services that are sure to get home, and then each contest.
fn divided(site: Site) -> List<Text> {
  (certain, contests) = divide(narrow_refuges(Survey(site)))
  groups =
    [certain.map(instance => instance.service)] + contests.map(contest => contest.services.keys())
  groups.map(group => group.map(service => site.services[service].name).join(" "))
}

test "a service is sure to get home only if no temporary copy can take its memory" {
  expect divided(samples.cramped(8)) == ["wiki", "store names"]
  expect divided(samples.cramped(7)) == ["", "wiki store names"]
}

test "a service that can't start any copy is in no contest" {
  var site = samples.cramped(7)
  site.hosts[0].disk.swap_remove(samples.service_named(site, "names"))
  expect divided(site) == ["wiki"]
}

test "sites are contested apart, even if both need a service that's sure to get home" {
  var site = samples.many_cramped([8, 7, 7])
  for edit service in site.services[1..] { service.normal.needs.push(ServiceId(0)) }
  expect divided(site) == ["wiki0", "store0 names0", "wiki1 store1 names1", "wiki2 store2 names2"]
}

test "a temporary copy that can fetch its software may take any host's memory" {
  var site = samples.many_cramped([8, 7])
  site.services[samples.service_named(site, "wiki1")].supplies = [
    samples.service_named(site, "names1"),
  ]
  expect divided(site) == ["", "wiki0 store0 names0 wiki1 store1 names1"]
}
