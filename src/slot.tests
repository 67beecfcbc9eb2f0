import ./site { HostId }
import ./view { Report, Status }

const temporary = Instance { service: ServiceId(0), host: HostId(0), kind: :temporary }
const permanent = Instance { service: ServiceId(0), host: HostId(1), kind: :permanent }
const dependent = Instance { service: ServiceId(1), host: HostId(2), kind: :permanent }
const full_disk = Set.of([ServiceId(0), ServiceId(1)])
const all_hosts = Set.of([temporary.host, permanent.host, dependent.host])

const dependent_duty = Duty {
  instance: dependent,
  memory: 1,
  startup_seconds: 2,
  needs: [[permanent, temporary]],
  stores: [],
  replacement: none,
  clients: [],
}

const temporary_duty = Duty {
  ..dependent_duty,
  instance: temporary,
  needs: [],
  replacement: permanent,
  clients: [dependent.host],
}

// A second passes, and then the host of `sender` answers.
fn View.hear_from(edit self, sender: Instance, is_ready: Bool = false, in_use: [Instance] = []) {
  @tick()
  copies = if is_ready { Set.of([sender]) } else { Set<Instance>() }
  status = Status { running: copies, ready: copies, in_use: Set.of(in_use) }
  @hear(Report { from: sender.host, stamp: @now, echo: @now, status: Frozen.of(status) })
}

test "a copy starts only with its software, its needs and room" {
  (has_software, has_needs, has_room) = (each(true, false), each(true, false), each(true, false))
  var slot = Slot(dependent_duty), view = View(1)
  view.hear_from(temporary, is_ready: has_needs)
  change = slot.advance(view, if has_software { full_disk } else { Set() }, all_hosts, has_room)
  expect (change == :started(dependent, [temporary])) == (has_software and has_needs and has_room)
}

test "a copy is ready once its startup time has passed, and a second after it starts at the least" {
  startup_seconds = u32(each(0, 1, 2, 30))
  var slot = Slot(Duty { ..dependent_duty, needs: [], startup_seconds }), view = View(1)
  view.tick()
  _ = slot.advance(view, full_disk, all_hosts, true)
  for _ in 1..Int(startup_seconds) {
    view.tick()
    expect slot.advance(view, full_disk, all_hosts, true) is none
  }

  view.tick()
  expect slot.advance(view, full_disk, all_hosts, true) == :became_ready(dependent)
}

test "a dependent switches once the replacement is ready" {
  var slot = Slot(dependent_duty), view = View(1)
  view.hear_from(temporary, is_ready: true)
  _ = slot.advance(view, full_disk, all_hosts, true)
  expect slot.switch_providers(view).is_empty()
  view.hear_from(permanent, is_ready: true)
  expect slot.switch_providers(view) == [:switched(dependent, permanent)]
  expect slot.providers == [permanent]
}

test "a temporary copy listens first, and then doesn't wait for a silent home" {
  var slot = Slot(temporary_duty), view = View(1)
  for _ in 0..9 { view.tick() }
  expect not slot.is_due(view, full_disk)
  view.tick()
  expect slot.is_due(view, full_disk)
  view.hear_from(permanent, is_ready: true)
  expect not slot.is_due(view, full_disk)
}

test "a lost service's copy starts without listening, and is still a temporary one" {
  slot = Slot(Duty { ..temporary_duty, replacement: none })
  expect slot.is_due(View(1), full_disk) and slot.is_temporary()
}

test "a handover waits for new answers from the replacement and the dependents" {
  var slot = Slot { duty: temporary_duty, phase: :serving }, view = View(1)

  // The dependent may start on this copy just after saying that it doesn't use it.
  view.hear_from(dependent)
  view.hear_from(permanent, is_ready: true)
  expect slot.advance(view, full_disk, all_hosts, true) == :began_handover(temporary)
  expect slot.advance(view, full_disk, all_hosts, true) is none

  view.hear_from(dependent, in_use: [temporary])
  expect slot.advance(view, full_disk, all_hosts, true) is none
  view.hear_from(dependent)
  expect slot.advance(view, full_disk, all_hosts, true) == :retired(temporary)
}

test "a handover waits for a silent client only if that's known to have woken" {
  woken = each(Set.of([permanent.host]), all_hosts)
  var slot = Slot { duty: temporary_duty, phase: :handing_over(0) }, view = View(1)
  view.hear_from(permanent, is_ready: true)
  expect slot.advance(view, full_disk, woken, true)
    == if woken.has(dependent.host) { none } else { :retired(temporary) }
}

test "a temporary copy reopens if its replacement is lost during the handover" {
  var slot = Slot { duty: temporary_duty, phase: :handing_over(0) }, view = View(1)
  view.hear_from(dependent)
  view.hear_from(permanent, is_ready: false)
  expect slot.advance(view, full_disk, all_hosts, true) == :paused_handover(temporary)
}
