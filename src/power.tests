import ./samples

test "a host is on exactly when no outage covers it" (spans: List<(Bool, u8, u8)>) {
  outages = spans.map(((is_first, from, length)) => Outage {
    host: HostId(if is_first { 0 } else { 1 }),
    from: from % 16,
    until: from % 16 + length % 8,
  })

  site = samples.cramped(8)
  var grid = Grid(site, outages)
  for now in 0..25 {
    grid.advance_to(now)
    for host in site.host_ids() {
      is_off = outages.any(outage => outage.host == host and outage.from <= now < outage.until)
      expect grid.is_on(host) == not is_off
      expect now < grid.calm_from or grid.is_on(host)
    }
  }
}

test "set times are kept, and drawn ones stay in range" (seed: u32) {
  incident = Incident {
    wake_within: 5,
    wakes: Map.of_pairs([(HostId(1), Second(70))]),
    random_crashes: 1,
    crash_within: 9,
    crashes: [(HostId(0), 80)],
  }

  var rng = random.new(seed)
  [first, second, set, drawn] = incident.draw_outages(samples.cramped(8), edit rng) else panic("4")
  expect first.from == 0 and 0 <= first.until <= 5
  expect second == Outage { host: HostId(1), from: 0, until: 70 }
  expect set == Outage { host: HostId(0), from: 80, until: 81 }
  expect 0 <= drawn.from <= 9 and drawn.until == drawn.from + 1
}

test "outages fall only on living hosts, and all the random crashes still come" (seed: u32) {
  incident = Incident { wake_within: 50, random_crashes: 20, crash_within: 9 }
  var rng = random.new(seed)
  outages = incident.draw_outages(samples.cramped(8).with_dead([HostId(0)]), edit rng)
  expect outages.map(outage => outage.host) == List.filled(21, HostId(1))

  deserted = samples.cramped(8).with_dead([HostId(0), HostId(1)])
  expect incident.draw_outages(deserted, edit rng).is_empty()
}
