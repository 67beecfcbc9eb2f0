import ./planner
import ./samples

const rough = Conditions { loss: 40, duplicates: 20, max_delay: 8 }

// Crashes come during and after the recovery, and messages outlive the outages.
const stormy = Trial {
  incident: Incident { wake_within: 30, random_crashes: 12, crash_within: 250, max_downtime: 4 },
  conditions: rough,
  timeout: 3600,
}

// Every run is audited, so this checks the safety rules as well.
fn expect_recovery(site: Site, trial: Trial, seed: Int) -> Run {
  order = planner.plan(site).order
  found = run(site, order, trial, seed)
  expect found.unsettled.is_empty()

  for instance in order {
    is_replaced = instance.kind is :temporary and order.has(site.permanent(instance.service))
    expect found.serving.has(instance) == not is_replaced
  }

  found
}

test "the factory recovers in every order of waking" {
  site = samples.factory()
  seconds = [each(0..4), each(0..4), each(0..4), each(0..4)]
  wakes = Map.of(site.host_ids(), host => (host, u32(seconds[Int(host)] * 25)))
  trial = Trial { incident: Incident { wakes }, conditions: Conditions {}, timeout: 100 }
  expect expect_recovery(site, trial, 1).serving.size == 6
}

test "the factory recovers from a crash of any host at any second" {
  (host, second) = (HostId(each(0..4)), u32(each(0..70)))
  trial = Trial {
    incident: Incident { crashes: [(host, second)] },
    conditions: Conditions {},
    timeout: 100,
  }

  expect expect_recovery(samples.factory(), trial, 1).serving.size == 6
}

test "any site gets all that its plan promises, through crashes and lost messages" (seed: u32) {
  _ = expect_recovery(samples.tangled(Int(seed)), stormy, Int(seed))
}

test "with no crash, nothing starts twice and no replacement is missing" (seed: u32) {
  site = samples.tangled(Int(seed))
  trial = Trial { ..stormy, incident: Incident { wake_within: 60 } }
  var started = Set<Instance>(), ready = Set<Instance>()
  for event in expect_recovery(site, trial, Int(seed)).events {
    expect event.change is not :evicted(_)
    if event.change is :started(instance, _) and instance.kind is :permanent {
      expect started.add(instance)
    }

    if event.change is :became_ready(instance) { ready.add(instance) }
    if event.change is :retired(instance) { expect ready.has(site.permanent(instance.service)) }
  }
}

test "a seed repeats its run" {
  site = samples.factory()
  expect expect_recovery(site, stormy, 5) == expect_recovery(site, stormy, 5)
  expect expect_recovery(site, stormy, 5) != expect_recovery(site, stormy, 6)
}

test "with every message lost, the run times out with its temporary copies in place" {
  site = samples.cramped(6)
  trial = Trial { incident: Incident {}, conditions: Conditions { loss: 100 }, timeout: 200 }
  found = run(site, planner.plan(site).order, trial, 1)
  expect found.seconds == 200 and found.unsettled.size == 4
  expect found.serving.map(instance => site.title(instance)) == ["temporary names", "store"]
}
