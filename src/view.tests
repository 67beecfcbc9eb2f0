import ./site { ServiceId }

const peer = HostId(1)
const names = Instance { service: ServiceId(0), host: peer, kind: :temporary }

fn stamp(boot: Size, second: Size) -> Stamp { Stamp { boot, second } }

fn saying(is_ready: Bool, written: Stamp, echo: Stamp?) -> Report {
  copies = if is_ready { Set.of([names]) } else { Set<Instance>() }
  status = Status { running: copies, ready: copies, in_use: copies }
  Report { from: peer, stamp: written, echo, status: Frozen.of(status) }
}

test "only a report that answers this boot counts" {
  echo: Stamp? = each(none, stamp(1, 0), stamp(1, 99), stamp(2, 0))
  var view = View(2)
  view.hear(saying(true, stamp(1, 5), echo))
  expect view.is_ready(names) == (echo == stamp(2, 0))
}

test "a late report doesn't undo a newer one, even from a later boot with a lower clock" {
  var view = View(1)
  view.hear(saying(false, stamp(2, 3), stamp(1, 0)))
  view.hear(saying(true, each(stamp(2, 2), stamp(2, 3), stamp(1, 50)), stamp(1, 0)))
  expect not view.is_ready(names)
  expect view.report_to(peer, HostId(0), Frozen.of(Status {})).echo == stamp(2, 3)
}

test "readiness expires, but silence isn't taken for a crash" {
  var view = View(1)
  expect view.was_running(names) is none
  view.hear(saying(true, stamp(1, 5), stamp(1, 0)))
  for _ in 0..20 { view.tick() }
  expect view.is_ready(names)
  view.tick()
  expect not view.is_ready(names) and view.was_running(names) == true
}

test "a wait counts only while its report is recent, and until a newer one drops it" {
  waiting = Frozen.of(Status { awaited: Set.of([names]) })
  var view = View(1)
  view.hear(Report { from: peer, stamp: stamp(1, 5), echo: stamp(1, 0), status: waiting })
  for _ in 0..20 { view.tick() }
  expect view.is_awaited(names)
  if each(true, false) { view.tick() } else { view.hear(saying(false, stamp(1, 6), stamp(1, 20))) }
  expect not view.is_awaited(names)
}

test "a release counts only if it was written after the request was heard" {
  var view = View(1)
  view.hear(saying(false, stamp(1, 1), stamp(1, 6)))
  expect not view.has_released(peer, names, 7)
  view.hear(saying(true, stamp(1, 2), stamp(1, 7)))
  expect not view.has_released(peer, names, 7)
  view.hear(saying(false, stamp(1, 3), stamp(1, 7)))
  expect view.has_released(peer, names, 7)
}
