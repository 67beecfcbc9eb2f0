// The rules that each host follows. A node sees only its charter, its disk and its messages.
part memory

import ./duties { Charter }
import ./history { Change }
import ./site { HostId, Instance, ServiceId }
import ./slot { Slot, is_lawful, is_waiting_for, may_start }
import ./view { Report, Status, View, reported_awaited, takes_in }

pub type Message =
  | report(Report)
  | fetch(software: ServiceId, store: Instance, client: HostId)
  | package(software: ServiceId, store: Instance)

pub data Envelope { to: HostId, message: Message }

// What a node did and sent.
pub data Output { changes: List<Change> = [], envelopes: List<Envelope> = [] }

// All that survives a crash.
pub data Disk {
  software: Set<ServiceId>,
  boots: Size = 0,
  woken: Set<HostId> = Set(),  // The hosts that have been heard from since the blackout.
}

pub type Node {
  pub readonly host: HostId,
  pub readonly memory: u32,
  pub readonly peers: List<HostId>,
  pub readonly disk: Disk,
  pub readonly view: View,
  pub readonly slots: List<Slot>,
  crowded_seconds: List<Size>,  // How long each copy has lacked nothing but memory that it's owed.
}
  // The host's memory is never overcommitted.
  claim @slots.sum(slot => if slot.phase is :stopped { 0 } else { slot.duty.memory }) <= @memory
  claim @crowded_seconds.size == @slots.size

pub spec fn Node.runs(self, instance: Instance) -> Bool {
  any slot in @slots {
    slot.duty.instance == instance and slot.phase is not :stopped
  }
}

pub spec fn Node.is_ready(self, instance: Instance) -> Bool {
  any slot in @slots { slot.duty.instance == instance and slot.phase is :serving }
}

pub spec fn Node.relies_on(self, provider: Instance) -> Bool {
  any slot in @slots { slot.providers.has(provider) }
}

pub spec fn Node.awaits(self, provider: Instance) -> Bool {
  any slot in @slots { is_waiting_for(slot, provider, @view, @disk.software) }
}

// The status says exactly which copies run and serve, and which temporary ones are in use or are
// waited for.
pub spec fn Node.has_status(self, status: Status) -> Bool {
  every instance: Instance {
    status.running.has(instance) == @runs(instance)
      and status.ready.has(instance) == @is_ready(instance)
      and status.in_use.has(instance) == (instance.kind is :temporary and @relies_on(instance))
      and status.awaited.has(instance) == (instance.kind is :temporary and @awaits(instance))
  }
}

// A report tells the truth as of now, and echoes the last one from its receiver. Software is only
// asked of a store that may supply it to one of this host's copies.
pub spec fn Node.may_send(self, envelope: Envelope) -> Bool {
  match envelope.message {
    :report(report) => report.from == @host
      and report.stamp == @view.now
      and report.echo == @view.latest.get(envelope.to)?.stamp
      and @has_status(report.status)
    :fetch(software, store, client) => client == @host
      and envelope.to == store.host
      and any slot in @slots {
        slot.duty.instance.service == software and slot.duty.stores.has(store)
      }
    :package(_, _) => false
  }
}

pub fn Node.boot(charter: Charter, take disk: Disk) -> Node {
  claim result.host == charter.host and result.memory == charter.memory
  claim result.slots.map(slot => slot.duty) == charter.duties
  claim result.peers == charter.peers.keys()
  claim identical(result.disk.software, (old disk).software) and result.view.latest.is_empty()
  claim identical(result.disk.woken, (old disk).woken)

  // Each boot has a new number, so no report from before a crash can pass for a recent one.
  claim result.view.now.boot == result.disk.boots and result.disk.boots == (old disk).boots + 1
  claim every slot in result.slots { not slot.is_running() }
  claim every seconds in result.crowded_seconds { seconds == 0 }

  disk.boots += 1
  Node {
    host: charter.host,
    memory: charter.memory,
    peers: charter.peers.keys(),
    view: View(disk.boots),
    disk,
    slots: charter.duties.map(duty => Slot(duty)),
    crowded_seconds: List.filled(charter.duties.size, 0),
  }
}

pub fn Node.receive(edit self, take message: Message) -> Output {
  // Nothing starts or stops between ticks.
  claim identical(self, Node { ..old self, view: @view, disk: @disk })
  claim @disk.boots == old @disk.boots

  // Only a report changes what the host knows, and only a package changes its software.
  claim if old message is :report(report) {
    takes_in(old @view, @view, report)
  } else {
    identical(@view, old @view)
  }

  claim every software: ServiceId {
    @disk.software.has(software)
      == ((old @disk).software.has(software)
        or (old message is :package(delivered, _) and delivered == software))
  }

  // A host is known to have woken from its first report on, and in no other way.
  claim every host: HostId {
    @disk.woken.has(host)
      == ((old @disk).woken.has(host) or (old message is :report(report) and report.from == host))
  }

  // It sends only the software that was asked for, and only from a store that's serving.
  claim every sent in result.envelopes {
    old message is :fetch(software, store, client)
      and sent == Envelope { to: client, message: :package(software, store) }
      and @is_ready(store)
  }

  var output = Output {}
  match take message {
    :report(report) => {
      @disk.woken.add(report.from)
      @view.hear(report)
    }
    :fetch(software, store, client) => {
      if @slots.any(slot => slot.duty.instance == store and slot.phase is :serving) {
        output.envelopes.push(Envelope { to: client, message: :package(software, store) })
      }
    }
    :package(software, store) => {
      if @disk.software.add(software) { output.changes.push(:fetched(software, store)) }
    }
  }

  output
}

// Runs once a second. Reports and fetches are sent afresh each time, so nothing needs a retry.
pub fn Node.tick(edit self) -> Output {
  // Each copy changes its phase and its providers as the rules say, on what was known when the tick
  // began.
  claim @slots.size == (old @slots).size
  claim every at in 0..@slots.size {
    is_lawful((old @slots)[at], @slots[at], @view, @disk.software, @disk.woken)
  }

  // A permanent copy stops only for one that could have started for 15 seconds, and doesn't fit
  // beside it.
  claim every at, slot in @slots {
    if not slot.is_temporary() and (old @slots)[at].is_running() and not slot.is_running() {
      any other, waiting in @slots {
        @crowded_seconds[other] > 15
          and waiting.duty.memory + slot.duty.memory
            > @memory - @slots.sum(held => held.memory_in_use())
      }
    }
  }

  // And it stops only if that frees some memory.
  claim every at, slot in @slots {
    if not slot.is_temporary() and (old @slots)[at].is_running() and not slot.is_running() {
      slot.duty.memory > 0
    }
  }

  claim every at, slot in @slots {
    @crowded_seconds[at] == 0
      or (@crowded_seconds[at] == (old @crowded_seconds)[at] + 1
        and not slot.is_running()
        and may_start(slot.duty, @view, @disk.software))
  }

  // A temporary copy's seconds count only while a host reports that something waits for it.
  claim every at, slot in @slots {
    if slot.is_temporary() and @crowded_seconds[at] > 0 {
      reported_awaited(@view, slot.duty.instance)
    }
  }

  // It sends only what it may, and every peer gets a report.
  claim every sent in result.envelopes { @may_send(sent) }
  claim every peer in @peers {
    any sent in result.envelopes { sent.to == peer and sent.message is :report(_) }
  }

  claim @view.now.boot == old @view.now.boot and @view.now.second == old @view.now.second + 1
  claim identical(@view.latest, old @view.latest) and identical(@disk, old @disk)
  claim @host == old @host and @memory == old @memory and @peers == old @peers

  @view.tick()
  var changes = List<Change>()
  var free = Int(@memory) - @slots.sum(slot => slot.memory_in_use())
  budget = @draw_up_budget()

  for at in 0..@slots.size {
    // `free` is exact, so a copy that fits in it can't overcommit the host.
    invariant free == @memory - @slots.sum(slot => slot.memory_in_use()) and free >= 0
    invariant every done, slot in @slots {
      slot.is_temporary() or slot.is_running() or not (old @slots)[done].is_running()
    }

    has_room = not @slots[at].is_running() and @has_room_for(at, budget, free)
    edit slot = @slots[at]
    free += slot.memory_in_use()
    if slot.advance(@view, @disk.software, @disk.woken, has_room) is some(change) {
      changes.push(change)
    }

    changes.append(slot.switch_providers(@view))
    free -= slot.memory_in_use()
  }

  @count_crowded_seconds(budget, free)
  if @choose_eviction(budget) is some(at) { changes.push(@slots[at].evict()) }

  Output { changes, envelopes: @reports() + @fetches() }
}

fn Node.status(self) -> Status {
  claim @has_status(result)

  var status = Status {}
  for slot in @slots {
    if slot.is_running() { status.running.add(slot.duty.instance) }
    if slot.phase is :serving { status.ready.add(slot.duty.instance) }
    for provider in slot.providers {
      if provider.kind is :temporary { status.in_use.add(provider) }
    }
  }

  Status { ..status, awaited: @awaited_providers() }
}

fn Node.awaited_providers(self) -> Set<Instance> {
  claim every instance: Instance {
    result.has(instance) == (instance.kind is :temporary and @awaits(instance))
  }

  Set.of(@slots.flat_map(slot => slot.awaited_providers(@view, @disk.software)))
}

fn Node.reports(self) -> List<Envelope> {
  status = Frozen.of(@status())
  @peers.map(peer => Envelope { to: peer, message: :report(@view.report_to(peer, @host, status)) })
}

fn Node.fetches(self) -> List<Envelope> {
  claim every sent in result { @may_send(sent) }

  @slots.filter_map(slot => {
    software = slot.duty.instance.service
    if @disk.software.has(software) or slot.has_running_replacement(@view) { return none }
    store = try slot.duty.stores.first_where(store => @view.is_ready(store))
    Envelope { to: store.host, message: :fetch(software, store, @host) }
  })
}
