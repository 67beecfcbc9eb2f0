import ./planner
import ./power { Second }
import ./samples
import ./site { ServiceId }
import ./site_file

const rough = Conditions { loss: 40, duplicates: 20, max_delay: 8 }

// Crashes come during and after the recovery, and messages outlive the outages.
const stormy = Trial {
  incident: Incident { wake_within: 30, random_crashes: 12, crash_within: 250, max_downtime: 4 },
  conditions: rough,
  timeout: 3600,
}

// No message is lost or repeated, and each takes a second.
fn on_perfect_network(incident: Incident, timeout: u32 = 100) -> Trial {
  Trial { incident, conditions: Conditions {}, timeout }
}

// Every run is audited, so this checks the safety rules as well.
fn expect_recovery(site: Site, trial: Trial, seed: Int) -> Run {
  order = planner.plan(site).order
  found = run(site, order, trial, seed)
  expect found.unsettled.is_empty()

  for instance in order {
    is_replaced = instance.kind is :temporary and order.has(site.permanent(instance.service))
    expect found.serving.has(instance) == not is_replaced
  }

  found
}

test "the factory recovers in every order of waking" {
  site = samples.factory()
  seconds = [each(0..4), each(0..4), each(0..4), each(0..4)]
  wakes = Map.of(site.host_ids(), host => (host, Second(seconds[Int(host)] * 25)))
  trial = on_perfect_network(Incident { wakes })
  expect expect_recovery(site, trial, 1).serving.size == 6
}

test "the factory recovers from a crash of any host at any second" {
  (host, second) = (HostId(each(0..4)), u32(each(0..70)))
  trial = on_perfect_network(Incident { crashes: [(host, second)] })
  expect expect_recovery(samples.factory(), trial, 1).serving.size == 6
}

test "any site gets all that its plan promises, through crashes and lost messages" (seed: u32) {
  _ = expect_recovery(samples.tangled(Int(seed)), stormy, Int(seed))
}

test "with dead hosts, a site gets all that's planned, and no lost service's copy stops" (
  seed: u32,
) {
  site = samples.bereaved(Int(seed))
  for event in expect_recovery(site, stormy, Int(seed)).events {
    if event.change is :began_handover(instance) | :retired(instance) | :evicted(instance) {
      expect not site.is_lost(instance.service)
    }
  }
}

test "slow services get all that's planned, through outages that outlast a report" (seed: u32) {
  var site = samples.tangled(Int(seed))
  for edit service in site.services { service.startup_seconds *= 8 }
  trial = Trial { ..stormy, incident: Incident { ..stormy.incident, max_downtime: 90 } }
  _ = expect_recovery(site, trial, Int(seed))
}

test "a service starts on a need that's just been lost, and waits for one that was lost earlier" {
  slow_seconds = each(15..45)
  site = site_file.parse("""
    \{"hosts": [
      \{"name": "gate", "memory": 1, "disk": ["names"]},
      \{"name": "floor", "memory": 2, "disk": ["database", "orders"]}],
     "services": [
      \{"name": "names", "home": "gate", "memory": 1},
      \{"name": "database", "home": "floor", "memory": 1, "startup_seconds": {slow_seconds}},
      \{"name": "orders", "home": "floor", "memory": 1, "needs": ["names", "database"]}]}
    """)

  // Gate is off from second 10 until 60. Its last report answers floor's of second 8.
  crashes = List.filled_by(50, at => (HostId(0), Second(10 + at)))
  trial = on_perfect_network(Incident { crashes })
  orders = site.permanent(samples.service_named(site, "orders"))
  start = expect_recovery(site, trial, 1).events
    .first_where(event => { event.change is :started(instance, _) and instance == orders })

  expect start?.second == if slow_seconds + 1 <= 8 + 20 { slow_seconds + 1 } else { 63 + 1 }
}

test "with no crash, nothing starts twice and no replacement is missing" (seed: u32) {
  site = samples.tangled(Int(seed))
  trial = Trial { ..stormy, incident: Incident { wake_within: 60 } }
  var started = Set<Instance>(), ready = Set<Instance>()
  for event in expect_recovery(site, trial, Int(seed)).events {
    expect event.change is not :evicted(_)
    if event.change is :started(instance, _) and instance.kind is :permanent {
      expect started.add(instance)
    }

    if event.change is :became_ready(instance) { ready.add(instance) }
    if event.change is :retired(instance) { expect ready.has(site.permanent(instance.service)) }
  }
}

// What an observer knows at some second, from a run's events alone.
type Scene {
  site: Site,
  order: List<Instance>,
  awake: Set<HostId> = Set(),
  running: Set<Instance> = Set(),
  ready: Set<Instance> = Set(),
}

fn Scene.apply(edit self, event: Event) {
  match event.change {
    :woke => _ = @awake.add(event.host)
    :crashed => {
      _ = @awake.swap_remove(event.host)
      @running.retain(instance => instance.host != event.host)
    }
    :fetched(software, _) => _ = @site.hosts[event.host].disk.add(software)
    :started(instance, _) => _ = @running.add(instance)
    :became_ready(instance) | :paused_handover(instance) => _ = @ready.add(instance)
    :began_handover(instance) => _ = @ready.swap_remove(instance)
    :retired(instance) | :evicted(instance) => _ = @running.swap_remove(instance)
    :switched(_, _) => {}
  }

  @ready = @ready.intersection(@running)
}

fn Scene.is_trying(self, client: Instance) -> Bool {
  @awake.has(client.host)
    and not @running.has(client)
    and not @running.has(@site.permanent(client.service))
}

fn Scene.serves(self, provider: Instance, client: Instance) -> Bool {
  @site.mode(provider.service, provider.kind).is_open_to(client.service)
}

fn Scene.unmet_needs(self, client: Instance) -> List<ServiceId> {
  @site.mode(client.service, client.kind).needs.filter(need => {
    not @ready.any(provider => provider.service == need and @serves(provider, client))
  })
}

fn Scene.has_software(self, client: Instance) -> Bool {
  @site.hosts[client.host].disk.has(client.service)
}

// Whether it would do anyone any good to make room for this copy.
fn Scene.is_missed(self, missing: Instance) -> Bool {
  if not @is_trying(missing) { return false }
  if missing.kind is :permanent {
    return @has_software(missing) and @unmet_needs(missing).is_empty()
  }

  supplies = @site.services[missing.service].supplies
  @order.any(client => {
    is_lacking = @unmet_needs(client).has(missing.service)
      or (supplies.has(client.service) and not @has_software(client))
    is_lacking and @is_trying(client) and @serves(missing, client)
  })
}

fn lenders(seed: Int) -> List<Site> {
  [samples.tangled(seed)] + List.filled_by(3, at => samples.lender(seed * 3 + at, at + 1))
}

test "a site that lends memory gets all that its plan promises, through crashes" (seed: u32) {
  for site in lenders(Int(seed)) { _ = expect_recovery(site, stormy, Int(seed)) }
}

test "a service is stopped only for a copy that has been missed for a while" (seed: u32) {
  var rng = random.new(seed)
  for site in lenders(Int(seed)) {
    crashes = List.filled_by(6, at => Second(100 + 100 * at)).flat_map(second => {
      site.host_ids().filter(_ => rng.chance(0.4)).map(host => (host, second))
    })

    trial = on_perfect_network(Incident { crashes }, timeout: 3600)
    found = expect_recovery(site, trial, 1)
    events = found.events.group_by(event => event.second)
    var scene = Scene { site, order: planner.plan(site).order }, missed = List<List<Instance>>()
    for second in 0..=found.seconds {
      for event in events.get(second) else [] {
        // A host's news is up to two seconds old, and one that has just booted has none.
        if event.change is :evicted(_) {
          expect scene.order.any(missing => {
            missing.host == event.host
              and missed.last_items(18).count(copies => copies.has(missing)) >= 12
          })
        }

        scene.apply(event)
      }

      missed.push(scene.order.filter(instance => scene.is_missed(instance)))
    }
  }
}

test "beside one temporary copy, only the services that don't fit wait or stop for it" (seed: u32) {
  for variation in 0..10 {
    site = samples.lender(Int(seed) * 10 + variation, 1)
    order = planner.plan(site).order
    [lent] = order.filter(instance => instance.kind is :temporary) else continue
    var room = Int(site.hosts[lent.host].memory) - site.mode(lent.service, :temporary).memory
    var passed_over = Set<Instance>()
    for own in order.filter(instance => instance.host == lent.host and instance != lent) {
      memory = site.services[own.service].normal.memory
      if memory <= room { room -= memory } else { passed_over.add(own) }
    }

    // The handover is held up until second 300, and the copy is needed again at 700.
    home = site.services[lent.service].home
    crashes = site.host_ids().filter(host => host != lent.host).map(host => (host, Second(700)))
    incident = Incident { wakes: Map.of_pairs([(home, Second(300))]), crashes }
    trial = on_perfect_network(incident, timeout: 3600)
    events = expect_recovery(site, trial, 1).events
    var scene = Scene { site, order }
    for event in events.filter(event => event.second < 300) { scene.apply(event) }
    for instance in order.filter(instance => instance.kind is :permanent) {
      expect if passed_over.has(instance) {
        not scene.running.has(instance)
      } else {
        not scene.is_missed(instance)
      }
    }

    for event in events {
      if event.change is :evicted(instance) { expect passed_over.has(instance) }
    }
  }
}

test "with no crash, no service is stopped, whichever copy hands over first" (seed: u32) {
  trial = Trial { ..stormy, incident: Incident { wake_within: 300 } }
  for site in lenders(Int(seed)) + [samples.strained(Int(seed), 12), samples.bereaved(Int(seed))] {
    events = expect_recovery(site, trial, Int(seed)).events
    expect not events.any(event => event.change is :evicted(_))
  }
}

// How long each handover took, in the order that they ended.
fn handover_times(events: [Event]) -> List<Int> {
  var began = Map<Instance, Int>(), times = List<Int>()
  for event in events {
    if event.change is :began_handover(instance) { began[instance] = event.second }
    if event.change is :retired(instance) { times.push(event.second - began[instance]) }
  }

  times
}

fn sites_with_outposts(seed: Int) -> List<Site> {
  [samples.factory(), samples.tangled(seed), samples.bereaved(seed)].map(
    site => samples.with_outposts(site, 3, seed)
  )
}

test "on a perfect network, a handover takes one round trip whenever the hosts wake" (seed: u32) {
  for site in sites_with_outposts(Int(seed)) {
    for wake_within in [Second(30), 200] {
      trial = on_perfect_network(Incident { wake_within }, timeout: 200)
      events = expect_recovery(site, trial, Int(seed)).events
      expect handover_times(events).all(seconds => seconds == 2)
    }
  }
}

test "a handover takes one round trip whichever second a client wakes in" {
  wakes = Map.of_pairs([(samples.lab, Second(each(0..40)))])
  trial = on_perfect_network(Incident { wakes })
  expect handover_times(expect_recovery(samples.with_lab(), trial, 1).events) == [2]
}

test "a client that woke and crashed is still waited for, but not one that crashed in its sleep" {
  (lab, wakes_at) = (samples.lab, Second(each(0, 9, 10, 11)))
  crashes = List.filled_by(90, at => (lab, Second(10 + at)))
  incident = Incident { wakes: Map.of_pairs([(lab, wakes_at)]), crashes }
  trial = on_perfect_network(incident)
  retirement = expect_recovery(samples.with_lab(), trial, 1).events
    .first_where(event => event.change is :retired(_))

  // The lab is on again at second 100.
  expect retirement?.second == if wakes_at < 10 { 101 } else { 17 }
}

test "through crashes and lost messages, the rest settles before the late hosts wake" (seed: u32) {
  late = Second(900)
  for site in sites_with_outposts(Int(seed)) {
    outposts = site.host_ids().last_items(3).map(host => (host, late))
    incident = Incident { ..stormy.incident, wakes: Map.of_pairs(outposts) }
    for event in expect_recovery(site, Trial { ..stormy, incident }, Int(seed)).events {
      expect event.second < late or incident.wakes.has(event.host)
    }
  }
}

test "a seed repeats its run" {
  site = samples.factory()
  expect expect_recovery(site, stormy, 5) == expect_recovery(site, stormy, 5)
  expect expect_recovery(site, stormy, 5) != expect_recovery(site, stormy, 6)
}

test "with every message lost, the run times out with its temporary copies in place" {
  site = samples.cramped(6)
  trial = Trial { incident: Incident {}, conditions: Conditions { loss: 100 }, timeout: 200 }
  found = run(site, planner.plan(site).order, trial, 1)
  expect found.seconds == 200 and found.unsettled.size == 4
  expect found.serving.map(instance => site.title(instance)) == ["temporary names", "store"]
}
