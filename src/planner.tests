import random
import ./model { can_recover, is_sound, most_home }
import ./samples
import ./site { Host, HostId, Mode, Service }

fn temporary_copies(site: Site) -> List<Text> {
  plan(site).order
    .filter(instance => instance.kind is :temporary)
    .map(instance => site.label(instance))
}

fn recovered(found: Plan) -> Int { found.order.count(instance => instance.kind is :permanent) }

test "each loop gets one temporary copy" {
  expect temporary_copies(samples.factory())
    == ["temporary names on office", "temporary login on gate"]
}

test "with no loop, there's no temporary copy" {
  var site = samples.cramped(8)
  site.hosts[1].disk.add(samples.service_named(site, "names"))
  expect temporary_copies(site).is_empty() and recovered(plan(site)) == 3
}

test "an empty site has an empty plan" {
  expect plan(Site { hosts: [], services: [] }) == Plan { order: [], is_cut_short: false }
}

test "a copy that comes twice, or away from home, doesn't make up for a missing one" {
  site = samples.cramped(8)
  [wiki, store, names] = site.service_ids().map(id => site.permanent(id)) else panic("3 services")
  last = each(
    names,
    store,
    Instance { ..names, host: store.host },
    Instance { ..names, kind: :temporary },
  )
  expect Plan { order: [wiki, store, last], is_cut_short: false }.covers(site) == (last == names)
}

test "one hopeless loop after many others is settled without running out of effort" {
  found = plan(samples.many_cramped(List.filled(12, 6) + [5]), effort: 200)
  expect recovered(found) == 12 * 3 + 1 and not found.is_cut_short
}

test "a search that runs out of effort says so, and still gives a sound plan" {
  site = samples.many_cramped([6, 5, 5, 5, 5])
  found = plan(site, effort: 0)
  expect found.is_cut_short and recovered(found) == 7 and is_sound(site, found.order)
}

// Each host has one loop of two to four services, and room for just one of their emergency modes.
fn unrelated_loops(count: Int, seed: Int) -> Site {
  var rng = random.new(seed), site = Site { hosts: [], services: [] }
  for host in 0..count {
    members = List.filled_by(rng.between(2, 4), at => ServiceId(site.services.size + at))
    smallest = rng.below(members.size)
    site.hosts.push(Host {
      name: "h{host}",
      memory: u32(4 * members.size + 1),
      disk: Set.of(members),
    })

    for at, id in members {
      site.services.push(Service {
        name: "s{Int(id)}",
        home: HostId(host),
        startup_seconds: 1,
        supplies: [],
        normal: Mode { memory: 4, needs: [members[(at + 1) % members.size]] },
        emergency: Mode { memory: if at == smallest { 1 } else { 2 }, needs: [] },
      })
    }
  }

  site
}

test "unrelated loops recover with an effort in proportion to their number" (seed: u32) {
  site = unrelated_loops(1 + Int(seed) % 25, Int(seed))
  found = plan(site, effort: 10 * site.services.size)
  expect found.covers(site) and not found.is_cut_short and is_sound(site, found.order)
}

test "a plan is sound, and recovers everything whenever brute force can" (seed: u32) {
  for variation in 0..10 {
    site = samples.tangled(Int(seed) * 10 + variation)
    found = plan(site)
    expect is_sound(site, found.order) and not found.is_cut_short
    expect (recovered(found) == site.services.size) == can_recover(site, site.service_ids())
  }
}

test "unless it's cut short, a plan brings home as many as brute force can" (seed: u32) {
  for variation in 0..12 {
    drawn = Int(seed) * 12 + variation
    site = samples.shuffled(samples.strained(drawn, 5 + variation % 4), drawn)
    most = most_home(site)
    for effort in [0, 1, 3, 10, default_effort] {
      found = plan(site, effort)
      expect is_sound(site, found.order)
      expect recovered(found) == most or (found.is_cut_short and effort < default_effort)
    }
  }
}

test "the order of a site's file doesn't change how many get home" (seed: u32) {
  site = samples.strained(Int(seed), 14)
  found = plan(site)
  for variation in 0..4 {
    other = plan(samples.shuffled(site, variation))
    expect recovered(other) == recovered(found) or other.is_cut_short or found.is_cut_short
  }
}

test "unrelated sites in one file bring home as many as they do apart" (seed: u32) {
  var parts = List.filled_by(12, at => samples.strained(Int(seed) * 12 + at, 6))

  // A store would relate them, as it lets a temporary copy run on another site's host.
  for edit part in parts {
    for edit service in part.services { service.supplies = [] }
  }

  site = samples.shuffled(samples.joined(parts), Int(seed))
  found = plan(site, effort: 2_000)
  expect is_sound(site, found.order) and not found.is_cut_short
  expect recovered(found) == parts.sum(part => recovered(plan(part)))
}

// Services of these sizes fill office, and need names. That has no software at home, so its
// temporary copy stays on office for good.
fn full_office(sizes: [Int], lent: Int) -> Site {
  (gate, office, names) = (HostId(0), HostId(1), ServiceId(0))
  template = Service {
    name: "names",
    home: gate,
    startup_seconds: 1,
    supplies: [],
    normal: Mode { memory: 1, needs: [] },
    emergency: Mode { memory: u32(lent), needs: [] },
  }

  services = [template] + List.filled_by(sizes.size, at => Service {
    ..template,
    name: "s{at}",
    home: office,
    normal: Mode { memory: u32(sizes[at]), needs: [names] },
    emergency: none,
  })

  disk = Set.of(List.filled_by(services.size, at => ServiceId(at)))
  Site {
    hosts: [
      Host { name: "gate", memory: 1, disk: Set() },
      Host { name: "office", memory: u32(sizes.sum()), disk },
    ],
    services,
  }
}

test "of 40 services that nothing needs, the smallest get home without a long search" (seed: u32) {
  var rng = random.new(seed)
  largest = rng.between(1, 500)
  sizes = List.filled_by(40, _ => rng.between(1, largest))
  lent = rng.between(1, sizes.sum())
  found = plan(full_office(sizes, lent), effort: 20)

  smallest = sizes.sorted()
  expect smallest[..recovered(found)].sum() + lent <= sizes.sum()
  expect smallest[..recovered(found) + 1].sum() + lent > sizes.sum()
  expect not found.is_cut_short
}

test "of 40 services that others need, the best get home without running out of effort" (
  seed: u32,
) {
  var rng = random.new(seed)
  sizes = List.filled_by(40, _ => rng.between(20, 200))
  lent = rng.between(1, sizes.sum())
  spread = rng.below(4)
  readers = sizes.map(_ => 1 + rng.between(-min(spread, 1), spread))

  var site = full_office(sizes, lent)
  for at, count in readers {
    for _ in 0..count {
      site.hosts[0].disk.add(ServiceId(site.services.size))
      site.services.push(Service {
        ..site.services[0],
        normal: Mode { memory: 0, needs: [ServiceId(1 + at)] },
        emergency: none,
      })
    }
  }

  // The least memory that brings each number of services home, by the usual knapsack table.
  var least = [0] + List.filled(site.services.size, sizes.sum())
  for at, size in sizes {
    for count in reverse 1 + readers[at]..least.size {
      least[count] = min(least[count], least[count - 1 - readers[at]] + size)
    }
  }

  found = plan(site)
  expect recovered(found) == least.find_last_where(memory => memory + lent <= sizes.sum())
  expect not found.is_cut_short
}

test "40 unneeded services don't drag out the choice of one that others need" (seed: u32) {
  var rng = random.new(seed)
  sizes = List.filled_by(40, _ => rng.between(20, 200))
  (large, lent) = (rng.between(300, 1000), rng.between(1, sizes.sum()))
  var site = full_office([large, 1, 1, 1] + sizes, lent)
  for edit small in site.services[2..5] { small.normal.needs = [ServiceId(1)] }

  room = large + 3 + sizes.sum() - lent
  most = max(count_fitting(sizes, room), 1 + count_fitting([1, 1, 1] + sizes, room - large))
  found = plan(site, effort: 50)
  expect recovered(found) == most and not found.is_cut_short
}

fn count_fitting(sizes: [Int], room: Int) -> Int {
  smallest = sizes.sorted()
  List.filled_by(sizes.size, at => smallest[..at + 1].sum()).count(total => total <= room)
}

test "a search that's cut short still gives the best plan that it found" {
  found = plan(full_office([6, 2, 2, 2], 6), effort: 0)
  expect found.is_cut_short and recovered(found) == 3
}

test "a plan that's one short of a site that can't recover in full isn't cut short" {
  // Every service needs every other, so any one of them may be the one that stays down.
  var site = unrelated_loops(1, 0)
  ids = List.filled_by(6, at => ServiceId(at))
  site.hosts[0] = Host { name: "h", memory: 24, disk: Set.of(ids) }
  site.services = ids.map(_ => Service {
    ..site.services[0],
    normal: Mode { memory: 4, needs: ids },
    emergency: Mode { memory: 1, needs: [] },
  })

  found = plan(site, effort: 400)
  expect weigh_contests(Survey(site), found.effort).is_cut_short
  expect recovered(found) == 5 and not found.is_cut_short
}

test "a plan can't do without any of its temporary copies" (seed: u32) {
  for variation in 0..50 {
    site = samples.tangled(Int(seed) * 50 + variation)
    for effort in [0, default_effort] {
      order = plan(site, effort).order
      expect is_sound(site, order)

      // Something later relies on each, so following those leads to a permanent copy.
      for temporary in order.filter(instance => instance.kind is :temporary) {
        expect not is_sound(site, order.filter(instance => instance != temporary))
      }
    }
  }
}

test "no service is left down for a temporary copy that isn't in the plan" (seed: u32) {
  for variation in 0..50 {
    site = samples.tangled(Int(seed) * 50 + variation)
    for effort in [0, default_effort] {
      order = plan(site, effort).order
      expect not site.service_ids().any(id => is_sound(site, order + [site.permanent(id)]))
    }
  }
}

test "a temporary copy goes elsewhere if its host is dead" {
  var site = samples.factory()
  site.hosts.push(Host { name: "spare", memory: 4096, disk: site.hosts[2].disk })
  expect temporary_copies(site)[0] == "temporary names on spare"
  expect temporary_copies(site.with_dead([HostId(4)]))[0] == "temporary names on office"
}

test "with dead hosts, a plan is sound and brings home as many as brute force can" (seed: u32) {
  for variation in 0..6 {
    site = samples.bereaved(Int(seed) * 6 + variation)
    most = most_home(site)
    for effort in [0, 3, default_effort] {
      found = plan(site, effort)
      expect is_sound(site, found.order)
      expect recovered(found) == most or (found.is_cut_short and effort < default_effort)
    }
  }
}
