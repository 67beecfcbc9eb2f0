// When a loop is blamed on room. The tests ask for the whole explanation, as the report does.
import ./blockage { Blockage, Link, Obstacle }
import ./model { can_recover }
import ./planner { default_effort }
import ./samples
import ./site { Host, Service }
import ./site_file

fn explained(site: Site, effort: Int = default_effort) -> Blockage {
  blockage.explain(site, planner.plan(site, effort))
}

fn links_in(site: Site, effort: Int = default_effort) -> List<Link> {
  explained(site, effort).loops.flat_map(links => links)
}

// No host is large enough for temporary names. names also needs a temporary clock, which only kiosk
// can run, and kiosk has room for one copy. mail needs a temporary copy too, and has `readers`.
fn rivals(readers: Int, attic_disk: Str = "[]") -> Site {
  var site = site_file.parse("""
    \{"hosts": [
      \{"name": "kiosk", "memory": 2, "disk": ["clock", "mail"]},
      \{"name": "attic", "memory": 2, "disk": {attic_disk}},
      \{"name": "gate", "memory": 2, "disk": ["names", "clock"]},
      \{"name": "post", "memory": 1, "disk": ["mail"]}],
     "services": [
      \{"name": "names", "home": "gate", "memory": 1, "needs": ["names", "clock"],
       "emergency": \{"memory": 9, "needs": []}},
      \{"name": "clock", "home": "gate", "memory": 1, "needs": ["names", "clock"],
       "emergency": \{"memory": 2, "needs": []}},
      \{"name": "mail", "home": "post", "memory": 1, "needs": ["mail"],
       "emergency": \{"memory": 2, "needs": []}}]}
    """)

  mail = samples.service_named(site, "mail")
  for at in 0..readers {
    site.hosts[3].disk.add(ServiceId(site.services.size))
    site.services.push(Service {
      ..site.services[mail],
      name: "reader{at}",
      normal: Mode { memory: 0, needs: [mail] },
      emergency: none,
    })
  }

  site
}

fn first_obstacle(site: Site, effort: Int = default_effort) -> Obstacle {
  explained(site, effort).loops[0][0].obstacle
}

test "room is blamed if the other temporary copies that a loop needs would find theirs" {
  var site = rivals(3)
  site.hosts[0].memory = 4
  expect first_obstacle(site) == :no_room

  // Here temporary mail first has to move from kiosk to attic.
  expect first_obstacle(rivals(3, attic_disk: `["mail"]`)) == :no_room
}

test "room isn't blamed if another temporary copy lacks it too" {
  var site = rivals(0)
  site.hosts[0].memory = 1
  expect first_obstacle(site) == :not_enough_alone
}

test "where loops compete for a host, room is blamed only for one that a new plan would favor" {
  expect first_obstacle(rivals(0)) == :no_room
  expect first_obstacle(rivals(3)) == :not_enough_alone
}

test "where loops tie for a host, room is blamed just for one that a new plan would favor" {
  site = samples.shuffled(rivals(1), each(0..20))
  subject = samples.service_named(site, "names")
  link = links_in(site).first_where(link => link.service == subject)
  is_favored = planner.plan(samples.with_room_for(site, subject)).order.has(site.permanent(subject))
  expect link?.obstacle == if is_favored { :no_room } else { :not_enough_alone }
}

test "each of many unrelated loops is judged by its own rivals" {
  site = samples.joined(List.filled_by(40, at => rivals(at % 2 * 3)))
  obstacles = explained(site).loops.map(links => links[0].obstacle)
  expect obstacles == List.filled_by(40, at => first_obstacle(rivals(at % 2 * 3)))
}

test "a search that runs out of effort doesn't rule out room" {
  expect first_obstacle(rivals(3, attic_disk: `["mail"]`), each(0..20)) == :no_room
}

// Only a search with less than the usual effort may leave the question open.
fn expect_blame_where_room_helps(site: Site, effort: Int = default_effort) {
  plan = planner.plan(site, effort)
  for link in blockage.explain(site, plan).loops.flat_map(links => links) {
    if plan.order.any(instance => instance.service == link.service) { continue }
    roomy = samples.with_room_for(site, link.service)
    if planner.plan(roomy, effort).order.has(site.permanent(link.service)) {
      expect link.obstacle is :no_room or (link.obstacle is :cut_short and effort < default_effort)
    }
  }
}

test "where room for a temporary copy would bring its service home, room is blamed" (seed: u32) {
  for drawn in Int(seed) * 50..Int(seed) * 50 + 50 {
    expect_blame_where_room_helps(samples.tangled(drawn))
    expect_blame_where_room_helps(samples.strained(drawn, 10))
  }
}

test "room that would help is never ruled out, however little effort there is" (seed: u32) {
  for variation in 0..50 {
    site = samples.tangled(Int(seed) * 50 + variation)
    for effort in [0, 2, 5] { expect_blame_where_room_helps(site, effort) }
  }
}

test "with dead hosts, room that would help is never ruled out" (seed: u32) {
  for variation in 0..50 {
    site = samples.bereaved(Int(seed) * 50 + variation)
    for effort in [0, default_effort] { expect_blame_where_room_helps(site, effort) }
  }
}

test "where a loop is blamed on memory alone, more memory starts it" (seed: u32) {
  var site = samples.tangled(Int(seed))
  links = links_in(site)
  for edit host in site.hosts { host.memory = 1000 }
  roomy = explained(site)
  expect links.all(link => link.obstacle is not :no_room or not roomy.waits.has(link.service))
}

test "where room is blamed, brute force gets the service home once it has that room" (seed: u32) {
  for variation in 0..50 {
    site = samples.tangled(Int(seed) * 50 + variation)
    for link in links_in(site) {
      if link.obstacle is :no_room {
        expect can_recover(samples.with_room_for(site, link.service), [link.service])
      }
    }
  }
}

// Whether some host has the software for this temporary copy, and room for all that could ever run
// there.
fn has_plenty_of_room(site: Site, service: ServiceId) -> Bool {
  site.host_ids().any(host => {
    load = site.services.sum(entry => {
      (if entry.home == host { Int(entry.normal.memory) } else { 0 })
        + Int(entry.emergency?.memory else 0)
    })

    entry = site.hosts[host]
    not entry.is_dead and entry.disk.has(service) and load <= entry.memory
  })
}

// The same site, with a large host that has only the software of `favored`.
fn with_annex(take site: Site, favored: ServiceId) -> Site {
  site.hosts.push(Host { name: "annex", memory: 100, disk: Set.of([favored]) })
  site
}

test "at any effort, room is blamed only if it's scarce and more of it would help" (seed: u32) {
  for variation in 0..20 {
    drawn = Int(seed) * 20 + variation
    plain = if variation % 2 == 0 { samples.tangled(drawn) } else { samples.bereaved(drawn) }
    site = with_annex(plain, ServiceId(drawn % plain.services.size))
    for effort in [0, 2, 5, default_effort] {
      for link in links_in(site, effort) {
        if link.obstacle is not :no_room { continue }
        expect not has_plenty_of_room(site, link.service)
        expect site.mode(link.service, :temporary).memory > 0
        expect can_recover(samples.with_room_for(site, link.service), [link.service])
      }
    }
  }
}

test "room isn't blamed where a search that was cut short only missed the right order" {
  (site, favored, effort) = each(
    (samples.tangled(78_189_792_576), ServiceId(1), 2),
    (samples.bereaved(37_823_296_657), ServiceId(2), 5),
  )

  links = links_in(with_annex(site, favored), effort)
  expect links.first_where(link => link.service == favored)?.obstacle == :cut_short
}
