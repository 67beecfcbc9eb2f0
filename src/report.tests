import ./network { Conditions }
import ./planner
import ./power { Incident }
import ./samples { depot, gate, names, store, wiki }
import ./simulation { Trial }
import ./site { Host }
import ./site_file

test "a loop through memory is reported with the temporary copy that stays" {
  var site = samples.cramped(5)
  site.services[wiki].normal.needs = [names]
  plan = planner.plan(site)
  trial = Trial { incident: Incident {}, conditions: Conditions {}, timeout: 60 }
  expect describe_run(site, plan, simulation.run(site, plan.order, trial, 1)) == """
    0s  depot          wakes
    0s  gate           wakes
    1s  depot  3/5 MB  starts temporary names
    4s  depot          temporary names is ready
    5s  depot  5/5 MB  starts wiki, using temporary names on depot
    8s  depot          wiki is ready

    Blocked loop: store -> names -> store
      store waits for memory on depot that's held by temporary names.
        It has no emergency mode.
      names waits for its software from store.
        Its temporary copy runs, and can't hand over.

    Messages: 18 sent, 0 lost, 0 duplicated.
    Settled after 8s, with 1 of 3 services home.
    Still in emergency mode: temporary names on depot.

    """
}

test "software that a temporary copy fetched to its home isn't fetched again" {
  site = site_file.parse("""
    \{"hosts": [
      \{"name": "depot", "memory": 2, "disk": ["store"]},
      \{"name": "gate", "memory": 3}],
     "services": [
      \{"name": "store", "home": "depot", "memory": 2, "supplies": ["login"]},
      \{"name": "login", "home": "gate", "memory": 2, "needs": ["login"],
       "emergency": \{"memory": 1, "needs": []}}]}
    """)

  expect describe_plan(site, planner.plan(site)) == """
    1. Start store on depot (2 MB)
    2. Fetch and start temporary login on gate (1 MB)
    3. Start login on gate (2 MB), then retire temporary login on gate

    The plan brings 2 of 2 services home.

    """
}

test "software that's nowhere is reported without a loop" {
  var site = samples.cramped(8)
  site.hosts[depot].disk = Set.of([store, names])
  expect describe_plan(site, planner.plan(site))
    .contains("\nBlocked:\n  wiki waits for its software, which isn't on depot or in any store.\n")
}

test "a temporary copy that takes no memory closes no loop through memory" {
  // All that keeps login from home is temporary names, which stays since gate lacks its software.
  site = site_file.parse("""
    \{"hosts": [
      \{"name": "depot", "memory": 3, "disk": ["names", "login", "wiki"]},
      \{"name": "gate", "memory": 1}],
     "services": [
      \{"name": "names", "home": "gate", "memory": 1, "emergency": \{"memory": 2}},
      \{"name": "login", "home": "depot", "memory": 2, "needs": ["wiki"],
       "emergency": \{"memory": 0, "needs": []}},
      \{"name": "wiki", "home": "depot", "memory": 1, "needs": ["names", "login"]}]}
    """)

  expect describe_blockage(site, planner.plan(site)) == [
    [
      "Blocked:",
      "  names waits for its software, which isn't on gate or in any store.",
      "  login waits for memory on depot that's held by temporary names.",
    ],
  ]
}

test "a lack of room is reported, and so is a search that was cut short" {
  site = samples.many_cramped([5, 5, 5])
  text = describe_plan(site, planner.plan(site, effort: 0))
  expect text.contains(
    "No host that could run its temporary copy can spare 3 MB until the handover."
  )
  expect text.contains("The search for a plan was cut short.")
  expect not describe_plan(site, planner.plan(site)).contains("cut short")
}

test "memory that's plentiful isn't blamed when the effort runs out" {
  site = samples.works(1, 13, 4)
  text = describe_plan(site, planner.plan(site))
  expect text.contains("""
      core0 waits for core0-db to be ready.
        No host that could run its temporary copy can spare 768 MB until the handover.
    """)

  expect text.contains("""
      login0 waits for login0-db to be ready.
        The search was cut short before it could tell whether room for its temporary copy would help.
    """)
}

test "an emergency mode's own limits are named" {
  site = samples.cramped(8)
  expect describe_obstacle(site, Link { service: names, obstacle: :does_not_serve(store) })
    == "Its emergency mode doesn't serve store."
  expect describe_obstacle(site, Link { service: names, obstacle: :also_needs(wiki) })
    == "Its emergency mode needs wiki."
}

test "the timeline gives back the memory of a copy that gives way" {
  site = samples.cramped(6)
  changes: List<Change> = [:started(site.permanent(wiki), []), :evicted(site.permanent(wiki))]
  expect timeline(site, changes.map(change => Event { second: 9, host: depot, change }))
    == ["9s  depot  2/6 MB  starts wiki", "9s  depot  0/6 MB  stops wiki for now, to free memory"]
}

test "the timeline says when a handover is put off" {
  temporary_names = Instance { service: names, host: depot, kind: :temporary }
  expect describe_change(samples.cramped(6), :paused_handover(temporary_names))
    == "reopens temporary names, as its replacement isn't ready"
}

test "a loop names each of its services once, and explains each once" (seed: u32) {
  site = samples.tangled(Int(seed))
  for section in describe_blockage(site, planner.plan(site)) {
    heading = section[0].strip_prefix("Blocked loop: ") else continue
    named = heading.split_text(" -> ").list()
    members = named[..named.size - 1]
    expect named.last() == named.first() and Set.of(members).size == members.size

    // Each gets a line for its waits, and then one for its temporary copy.
    expect section[1..].chunks(2).map(lines => lines[0].words().first() else "") == members
  }
}

test "a plan fetches each piece of software that a host lacks, and just once" (seed: u32) {
  for variation in 0..50 {
    site = samples.tangled(Int(seed) * 50 + variation)
    plan = planner.plan(site)
    text = describe_plan(site, plan)
    fetches = text.replace("temporary ", "").lines().filter_map(line => {
      [_, "Fetch", "and", "start", service, "on", host, ..] = line.words().list() else return none
      "{service} to {host}"
    })

    lacking = plan.order
      .filter(instance => not site.hosts[instance.host].disk.has(instance.service))
      .map(instance => "{site.services[instance.service].name} to {site.hosts[instance.host].name}")

    expect fetches == Set.of(lacking).keys()
  }
}

test "each dead host that has services gets a section, in the file's order" {
  var site = samples.cramped(8)
  site.services[wiki].home = gate
  site.hosts.push(Host { name: "spare", memory: 9, disk: Set() })
  deserted = site.with_dead(site.host_ids())
  expect describe_plan(deserted, planner.plan(deserted)) == """
    Lost with depot:
      store is down, as it has no emergency mode.

    Lost with gate:
      wiki is down, as it has no emergency mode.
      names is down, as no living host can get its software.

    The plan brings 0 of 3 services home.

    """
}

test "a line of risks has commas, and says if its search was cut short" {
  tally = Tally { home: 1000, lost: 20_000, blocked: 3000, is_cut_short: true }
  expect describe_tally("Without gate", tally)
    == "Without gate: 1,000 home, 20,000 lost, 3,000 blocked. Cut short."
}

// What `risks` should say of a site, going only by the words of its plan.
fn line_from_plan(heading: Str, site: Site, effort: Int) -> Text {
  text = describe_plan(site, planner.plan(site, effort))
  lines = text.lines()
  [.., home, "of", _, _, "home."] = text.words().list() else panic("a summary")
  lost = lines.count(line => line.contains(" is down, ") or line.contains(" runs on "))
  blocked = lines.count(line => line.contains(" waits for "))
  ending = if text.contains("search for a plan was cut short") { " Cut short." } else { "" }
  "{heading}: {home} home, {lost} lost, {blocked} blocked.{ending}\n"
}

test "each line of risks agrees with the plan for the same dead hosts" (seed: u32) {
  for site in [samples.bereaved(Int(seed)), samples.strained(Int(seed), 9)] {
    for effort in [0, 3, planner.default_effort] {
      var lines = List<Text>()
      for at, host in site.hosts {
        if host.is_dead { continue }
        var smaller = copy site
        smaller.hosts[at].is_dead = true
        lines.push(line_from_plan("Without {host.name}", smaller, effort))
      }

      lines.sort_by(line => line.words().get(2)?.to_int() else panic("a count"))
      expect describe_risks(site, risks.assess(site, effort))
        == line_from_plan("As it stands", site, effort) + lines.join("")
    }
  }
}
