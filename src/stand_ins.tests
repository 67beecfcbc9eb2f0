import ./model { is_sound, may_stand_in }
import ./planner { default_effort, plan }
import ./samples
import ./site_file

// Splits a plan after its last permanent copy. What follows that can't help one, so it's stand-ins.
fn split_off_stand_ins(order: [Instance]) -> (List<Instance>, List<Instance>) {
  end = (order.find_last_where(instance => instance.kind is :permanent) else -1) + 1
  (order[..end], order[end..])
}

test "only stand-ins help nothing, each fits beside every copy, and no more would" (seed: u32) {
  for variation in 0..50 {
    site = samples.bereaved(Int(seed) * 50 + variation)
    for effort in [0, default_effort] {
      order = plan(site, effort).order
      expect is_sound(site, order)

      (rest, added) = split_off_stand_ins(order)
      for temporary in rest.filter(instance => instance.kind is :temporary) {
        expect not is_sound(site, rest.filter(instance => instance != temporary))
      }

      expect added.all(stand_in => may_stand_in(site, order, stand_in))
      for service in site.service_ids() {
        for host in site.host_ids() {
          another = Instance { service, host, kind: :temporary }
          expect not may_stand_in(site, order + [another], another)
        }
      }
    }
  }
}

test "no service is left down that could start with the help of some stand-ins" (seed: u32) {
  for variation in 0..50 {
    site = samples.bereaved(Int(seed) * 50 + variation)
    for effort in [0, 2, default_effort] {
      expect not leaves_one_down(site, plan(site, effort).order)
    }
  }
}

fn leaves_one_down(site: Site, order: [Instance]) -> Bool {
  (rest, added) = split_off_stand_ins(order)
  var choices: List<List<Instance>> = [rest]
  for stand_in in added { choices.append(choices.map(choice => choice + [stand_in])) }
  choices.any(choice => site.service_ids().any(id => is_sound(site, choice + [site.permanent(id)])))
}

test "a search that's cut short still brings home what a stand-in lets start" {
  // With no effort, the search gives office's memory to a temporary wiki, which can't start alone.
  site = site_file.parse("""
    \{"hosts": [
      \{"name": "office", "memory": 4, "disk": ["wiki", "names"]},
      \{"name": "floor", "memory": 2, "disk": ["login"]},
      \{"name": "gate", "memory": 2}],
     "services": [
      \{"name": "wiki", "home": "office", "memory": 1, "needs": ["wiki", "login"],
       "emergency": \{"memory": 3, "needs": ["login"]}},
      \{"name": "names", "home": "gate", "memory": 2, "emergency": \{"memory": 3}},
      \{"name": "login", "home": "floor", "memory": 2, "needs": ["names"]}]}
    """)
    .with_dead([HostId(2)])

  expect planner.weigh_contests(Survey(site), 0).order.is_empty()
  expect plan(site, effort: 0).order.map(instance => site.label(instance))
    == ["temporary names on office", "login on floor"]
}

test "a stand-in store gives up its memory to a service that another store can supply" {
  site = samples.bereaved(each(2567172, 2630773, 4330847))
  found = plan(site, effort: 0)
  expect is_sound(site, found.order) and not leaves_one_down(site, found.order)
  expect found.order.count(instance => instance.kind is :permanent) == 1
}
