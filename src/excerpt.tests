import ./model { can_recover }
import ./samples

test "a service can get home in its excerpt just if it can in the site, given room" (seed: u32) {
  for site in [samples.tangled(Int(seed)), samples.bereaved(Int(seed))] {
    for id: ServiceId, service in site.services {
      if service.emergency is none { continue }
      expect can_recover(around(Survey(site), id), [ServiceId(0)])
        == can_recover(samples.with_room_for(site, id), [id])
    }
  }
}

test "plants that are down for the same reason have the same excerpt" {
  var site = samples.works(2, 4, 3)
  (one, other) = (samples.service_named(site, "login0"), samples.service_named(site, "login1"))
  site.services[other].normal.memory = 3000
  site.services[other].startup_seconds = 60
  expect around(Survey(site), one) == around(Survey(site), other)
}
