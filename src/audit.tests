import ./samples { depot, gate }

// The copies of `samples.cramped`.
const wiki = Instance { service: samples.wiki, host: depot, kind: :permanent }
const store = Instance { service: samples.store, host: depot, kind: :permanent }
const names = Instance { service: samples.names, host: gate, kind: :permanent }
const temporary_names = Instance { service: samples.names, host: depot, kind: :temporary }

const recovery: List<(HostId, Change)> = [
  (depot, :started(temporary_names, [])),
  (depot, :became_ready(temporary_names)),
  (depot, :started(store, [temporary_names])),
  (depot, :became_ready(store)),
  (gate, :fetched(names.service, store)),
  (gate, :started(names, [])),
  (gate, :became_ready(names)),
  (depot, :began_handover(temporary_names)),
  (depot, :switched(store, names)),
  (depot, :retired(temporary_names)),
  (depot, :started(wiki, [])),
]

// The steps come 3 seconds apart, which is how long each of these services takes to start.
fn timed(steps: [(HostId, Change)]) -> List<Event> {
  List.filled_by(steps.size, at => Event { second: 3 * at, host: steps[at].0, change: steps[at].1 })
}

fn breach_of(events: [Event], site: Site = samples.cramped(6), stalls: Stalls = Map()) -> Breach? {
  _ = check(site, events, stalls) catch violation { return violation.breach }
  none
}

fn breach_in(steps: [(HostId, Change)], site: Site = samples.cramped(6)) -> Breach? {
  breach_of(timed(steps), site)
}

fn breach_without(step: Int) -> Breach? { breach_in(recovery[..step] + recovery[step + 1..]) }

test breach_without {
  0  => :impossible_step
  1  => :unmet_need
  3  => :bad_source
  4  => :no_software
  6  => :unmet_need
  7  => :no_replacement
  8  => :stranded_dependent
  9  => :overcommitted
  10 => none
}

test "a retired copy can't be relied on" {
  steps = recovery + [(depot, :evicted(store)), (depot, :started(store, [temporary_names]))]
  expect breach_in(steps) == :unmet_need
}

test "a temporary copy can't leave on the strength of a replacement that was already lost" {
  expect breach_in(recovery[..7] + [(gate, :crashed)] + recovery[7..]) == :no_replacement
  expect breach_in(recovery[..2] + [(depot, :evicted(temporary_names))]) == :no_replacement
}

test "an emergency mode's limits are enforced" {
  var site = samples.cramped(6)
  site.services[names.service].emergency = Mode { memory: 3, needs: [], serves: [wiki.service] }
  expect breach_in(recovery, site) == :unmet_need
}

test "a copy can't start with a need left out, twice, or away from home" {
  expect breach_in([(depot, :started(store, []))]) == :unmet_need
  expect breach_in([recovery[0], recovery[0]]) == :impossible_step
  expect breach_in([(depot, :started(Instance { ..names, host: depot }, []))]) == :impossible_step
}

test "a copy of either kind takes its service's whole startup time" {
  var site = samples.cramped(6)
  site.services[each(names.service, store.service)].startup_seconds = 4
  expect breach_in(recovery[..4], site) == :ready_too_soon
}

test "a copy that starts again takes its startup time again" {
  restarted = timed(recovery + [(depot, :evicted(wiki)), (depot, :started(wiki, []))])
  wait = each(2, 3)
  ready = Event { second: 36 + wait, host: depot, change: :became_ready(wiki) }
  expect breach_of(restarted + [ready]) == if wait == 2 { :ready_too_soon } else { none }
}

fn breach_with_stall(host: HostId, second: Int) -> Breach? {
  breach_of(timed(recovery[..2]), stalls: Map.of_pairs([(host, [second])]))
}

test breach_with_stall {
  depot, 0 => none
  depot, 1 => :ready_too_soon
  depot, 3 => :ready_too_soon
  depot, 4 => none
  gate, 1  => none
}

// The last of `steps` comes `seconds` after the one before it.
fn breach_after(seconds: Int, steps: [(HostId, Change)], stalls: Stalls = Map()) -> Breach? {
  var events = timed(steps)
  events[steps.size - 1].second = events[steps.size - 2].second + seconds
  breach_of(events, stalls: stalls)
}

const names_are_home = recovery[..7]
const store_is_down = names_are_home + [(depot, Change.evicted(store))]

test "a need counts for 20 seconds after it's lost or closed, and no longer" {
  last_steps: List<(HostId, Change)> = each(
    [(gate, :crashed), (depot, :started(store, [names]))],
    [(gate, :evicted(names)), (depot, :started(store, [names]))],
    [
      (depot, :crashed),
      (depot, :woke),
      (depot, :started(temporary_names, [])),
      (depot, :started(store, [temporary_names])),
    ],
    [(depot, :began_handover(temporary_names)), (depot, :started(store, [temporary_names]))],
  )

  limit = 20 - 3 * (last_steps.size - 2)
  expect breach_after(limit, store_is_down + last_steps) is none
  expect breach_after(limit + 1, store_is_down + last_steps) == :unmet_need
}

test "a need that stays ready, or is ready again, counts however long ago that began" {
  expect breach_after(999, store_is_down + [(depot, :started(store, [names]))]) is none
  expect breach_after(
    999,
    store_is_down + [
      (depot, :began_handover(temporary_names)),
      (depot, :paused_handover(temporary_names)),
      (depot, :started(store, [temporary_names])),
    ],
  ) is none
}

test "a crash before a need is ready again doesn't renew its 20 seconds" {
  steps = store_is_down + [
    (gate, :evicted(names)),
    (gate, :started(names, [])),
    (gate, :crashed),
    (depot, :started(store, [names])),
  ]

  expect breach_after(14, steps) is none and breach_after(15, steps) == :unmet_need
}

test "a dependent can't switch to a copy that was lost long ago, by its own clock" {
  steps = names_are_home + [(gate, :crashed), (depot, :switched(store, names))]
  expect breach_after(20, steps) is none and breach_after(21, steps) == :unmet_need
  expect breach_after(21, steps, Map.of_pairs([(depot, [30])])) is none
  expect breach_after(21, steps, Map.of_pairs([(gate, [30])])) == :unmet_need
}

test "a temporary copy can't leave long after its replacement was lost" {
  steps = recovery[..9] + [(gate, :crashed), (depot, :retired(temporary_names))]
  expect breach_after(20, steps) is none and breach_after(21, steps) == :no_replacement
}

// Follows the first `done` steps of the recovery, and then takes this one.
fn breach_at(done: Int, host: HostId, take change: Change) -> Breach? {
  breach_in(recovery[..done] + [(host, change)])
}

test "a step that a copy can't take is refused, so it can't make that copy count as ready" {
  expect breach_at(0, depot, :paused_handover(temporary_names)) == :impossible_step
  expect breach_at(1, depot, :paused_handover(temporary_names)) == :impossible_step
  expect breach_at(2, depot, :paused_handover(temporary_names)) == :impossible_step
  expect breach_at(8, depot, :became_ready(temporary_names)) == :impossible_step
  expect breach_at(1, depot, :began_handover(temporary_names)) == :impossible_step
  expect breach_at(8, gate, :began_handover(names)) == :impossible_step
  expect breach_at(8, gate, :retired(names)) == :impossible_step
  expect breach_at(8, gate, :switched(names, store)) == :impossible_step
  expect breach_at(8, depot, :switched(wiki, names)) == :impossible_step
  expect breach_at(8, depot, :evicted(wiki)) == :impossible_step
  expect breach_at(0, depot, :started(Instance { ..wiki, kind: :temporary }, []))
    == :impossible_step
}

test "a host can't take a step for another" {
  done = each(0, 1, 2, 3, 5, 6, 7, 8, 9)
  (host, change) = recovery[done]
  expect breach_at(done, if host == depot { gate } else { depot }, change) == :impossible_step
}

test "software comes only from a store that supplies it, and that serves its service" {
  expect breach_at(4, gate, :fetched(wiki.service, store)) == :bad_source

  var site = samples.cramped(6)
  site.services[names.service].supplies = [wiki.service, store.service]
  site.services[names.service].emergency = Mode { memory: 3, needs: [], serves: [store.service] }
  expect breach_in(recovery[..2] + [(gate, :fetched(store.service, temporary_names))], site) is none
  expect breach_in(recovery[..2] + [(gate, :fetched(wiki.service, temporary_names))], site)
    == :bad_source
}

test "nothing may happen on a dead host" {
  site = samples.cramped(6).with_dead([gate])
  expect breach_in(recovery[..4], site) is none
  expect breach_in(recovery, site) == :dead_host
  expect breach_in([(gate, each(Change.woke, :crashed))], site) == :dead_host
}
