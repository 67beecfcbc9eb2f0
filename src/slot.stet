// The life of one copy of a service: when it starts, whom it relies on, and when it may stop.
import ./duties { Duty }
import ./history { Change }
import ./site { HostId, Instance, ServiceId }
import ./view { View, heard_since, reported_ready }

// How long a host that has just booted waits to hear whether a temporary copy is needed at all.
const listening_seconds = 10

// `since` is a second of the host's current boot. A copy that's handing over still serves the
// dependents that it has, but is no longer offered to new ones.
pub type Phase = stopped | starting(since: Size) | serving | handing_over(since: Size)

pub type Slot {
  pub readonly duty: Duty,
  pub readonly phase: Phase = :stopped,
  pub readonly providers: List<Instance> = [],  // The copy that it uses for each of its needs.
}
  // A running copy has a provider on record for every need, and it's one that may meet that need.
  claim @providers.size == if @phase is :stopped { 0 } else { @duty.needs.size }
  claim every at, provider in @providers { @duty.needs[at].has(provider) }

pub fn Slot.new(take duty: Duty) -> Slot { Slot { duty } }

pub fn Slot.is_running(self) -> Bool { @phase is not :stopped }
pub fn Slot.is_temporary(self) -> Bool { @duty.instance.kind is :temporary }

pub fn Slot.memory_in_use(self) -> u32 {
  if @is_running() { @duty.memory } else { 0 }
}

pub spec fn may_start(duty: Duty, view: View, disk: Set<ServiceId>) -> Bool {
  disk.has(duty.instance.service) and every options in duty.needs {
    any provider in options { reported_ready(view, provider) }
  }
}

// The copy is trying to start, and lacks a need that `provider` may meet, or software that it may
// supply. A temporary copy isn't trying if its replacement was last said to run.
pub spec fn is_waiting_for(
  slot: Slot,
  provider: Instance,
  view: View,
  disk: Set<ServiceId>,
) -> Bool {
  is_replaced = slot.duty.replacement is some(replacement)
    and view.latest.get(replacement.host) is some(report)
    and report.status.running.has(replacement)
  lacks_software = slot.duty.stores.has(provider) and not disk.has(slot.duty.instance.service)
  lacks_need = any options in slot.duty.needs {
    options.has(provider) and every option in options { not reported_ready(view, option) }
  }

  slot.phase is :stopped and not is_replaced and (lacks_software or lacks_need)
}

// The replacement's host and every client that's known to have woken have answered since the
// handover began, with the news that the replacement is serving and that nothing uses this copy.
pub spec fn may_retire(slot: Slot, view: View, woken: Set<HostId>) -> Bool {
  slot.phase is :handing_over(since)
    and slot.duty.replacement is some(replacement)
    and reported_ready(view, replacement)
    and heard_since(view, replacement.host, since)
    and every client in slot.duty.clients {
      if woken.has(client) {
        heard_since(view, client, since)
          and not view.latest[client].status.in_use.has(slot.duty.instance)
      }
    }
}

// The rules for one second in the life of one copy.
pub spec fn is_lawful(
  before: Slot,
  after: Slot,
  view: View,
  disk: Set<ServiceId>,
  woken: Set<HostId>,
) -> Bool {
  gives_way = before.duty.instance.kind is :permanent and after.phase is :stopped
  after.duty == before.duty
    and (gives_way or is_next_phase(before, after.phase, view, disk, woken))
    and adopts_only_ready_providers(before, after, view)
    and has_switched(after, view)
}

pub spec fn is_next_phase(
  slot: Slot,
  next: Phase,
  view: View,
  disk: Set<ServiceId>,
  woken: Set<HostId>,
) -> Bool {
  now = view.now.second
  is_replaced = slot.duty.replacement is some(replacement) and reported_ready(view, replacement)
  match slot.phase {
    :stopped => next is :stopped or (next == :starting(now) and may_start(slot.duty, view, disk))
    :starting(since) if now - since < slot.duty.startup_seconds => next == slot.phase
    :starting(_) => next is :serving
    :serving if is_replaced => next == :handing_over(now)
    :serving => next is :serving
    :handing_over(_) if may_retire(slot, view, woken) => next is :stopped
    :handing_over(_) if is_replaced => next == slot.phase
    :handing_over(_) => next is :serving
  }
}

// Each provider is the one that the copy already used for that need, or else is reported ready.
pub spec fn adopts_only_ready_providers(before: Slot, after: Slot, view: View) -> Bool {
  every at, provider in after.providers {
    before.providers.get(at) == provider or reported_ready(view, provider)
  }
}

// The copy uses its first choice for each need, if that's reported ready.
pub spec fn has_switched(slot: Slot, view: View) -> Bool {
  every at, provider in slot.providers {
    if slot.duty.needs.get(at) is some(options) and options.first() is some(preferred) {
      provider == preferred or not reported_ready(view, preferred)
    }
  }
}

// The audit and the timeline see only what a copy says that it did.
spec fn describes(change: Change?, before: Slot, after: Slot) -> Bool {
  instance = before.duty.instance
  match (before.phase, after.phase) {
    (:stopped, :starting(_)) => change == :started(instance, after.providers)
    (:starting(_), :serving) => change == :became_ready(instance)
    (:serving, :handing_over(_)) => change == :began_handover(instance)
    (:handing_over(_), :serving) => change == :paused_handover(instance)
    (:handing_over(_), :stopped) => change == :retired(instance)
    else => change is none and after == before
  }
}

// Whether its replacement was last said to run, which leaves no reason to start this copy.
pub fn Slot.has_running_replacement(self, view: View) -> Bool {
  replacement = @duty.replacement else return false
  view.was_running(replacement) == true
}

// The temporary copies that could give this one what it lacks, if it's trying to start.
pub fn Slot.awaited_providers(self, view: View, disk: Set<ServiceId>) -> List<Instance> {
  claim every provider: Instance {
    result.has(provider)
      == (provider.kind is :temporary and is_waiting_for(self, provider, view, disk))
  }

  var awaited = List<Instance>()
  if @is_running() or @has_running_replacement(view) { return awaited }
  if has_temporary(@duty.stores) and not disk.has(@duty.instance.service) {
    awaited.extend(@duty.stores)
  }

  for at, options in @duty.needs {
    invariant every provider: Instance {
      if provider.kind is :temporary {
        awaited.has(provider)
          == ((@duty.stores.has(provider) and not disk.has(@duty.instance.service))
            or any earlier in @duty.needs[..at] {
              earlier.has(provider) and every option in earlier { not reported_ready(view, option) }
            })
      }
    }

    if has_temporary(options) and not options.any(provider => view.is_ready(provider)) {
      awaited.extend(options)
    }
  }

  awaited.filter(provider => provider.kind is :temporary)
}

// Most providers are permanent, and this is quicker than looking up their reports.
fn has_temporary(copies: [Instance]) -> Bool { copies.any(other => other.kind is :temporary) }

// Whether others may be stopped to give it memory. A temporary copy needs something to wait for it.
// A permanent one doesn't, as the handover that would free the memory may be waiting for it.
pub fn Slot.may_displace_others(self, view: View) -> Bool {
  not @is_temporary() or view.is_awaited(@duty.instance)
}

// Whether it would start now, if it had the memory.
pub fn Slot.is_due(self, view: View, disk: Set<ServiceId>) -> Bool {
  claim if result { may_start(@duty, view, disk) }
  claim if not @is_running() and @duty.replacement is none {
    result == may_start(@duty, view, disk)
  }

  is_listening = @duty.replacement is some(replacement)
    and view.was_running(replacement) is none
    and view.now.second < listening_seconds

  not @is_running()
    and not @has_running_replacement(view)
    and not is_listening
    and disk.has(@duty.instance.service)
    and @duty.needs.all(options => options.any(provider => view.is_ready(provider)))
}

// Takes at most one step, and returns it.
pub fn Slot.advance(
  edit self,
  view: View,
  disk: Set<ServiceId>,
  woken: Set<HostId>,
  has_room: Bool,
) -> Change? {
  claim @duty == old @duty and is_next_phase(old self, @phase, view, disk, woken)
  claim adopts_only_ready_providers(old self, self, view)
  claim describes(result, old self, self)
  claim if not (old self).is_running() {
    @is_running() == (has_room and (old self).is_due(view, disk))
  }

  claim if may_retire(old self, view, woken) { not @is_running() }

  instance = @duty.instance
  now = view.now.second
  match @phase {
    :stopped => {
      if not has_room or not @is_due(view, disk) { return none }
      @providers = @duty.needs.map(options => {
        options.first_where(provider => view.is_ready(provider)) else panic("its needs are ready")
      })

      @phase = :starting(now)
      :started(instance, @providers)
    }
    :starting(since) => {
      if now - since < @duty.startup_seconds { return none }
      @phase = :serving
      :became_ready(instance)
    }
    :serving => {
      if not view.is_ready(try @duty.replacement) { return none }
      @phase = :handing_over(now)
      :began_handover(instance)
    }
    :handing_over(since) => {
      replacement = @duty.replacement else panic("only a temporary copy hands over")

      // The replacement may need this copy's help to come back, so the copy has to reopen.
      if not view.is_ready(replacement) {
        @phase = :serving
        return :paused_handover(instance)
      }

      if not view.has_heard_since(replacement.host, since) { return none }

      // A client that has never been heard from has never been answered, so it holds no report that
      // would let it use this copy. One that has only been silent since a crash here may use it
      // still, which is why `woken` is kept on the disk.
      may_be_in_use = @duty.clients.any(client => {
        woken.has(client) and not view.has_released(client, instance, since)
      })

      if may_be_in_use { return none }
      @phase = :stopped
      @providers = []
      :retired(instance)
    }
  }
}

// Moves from each temporary provider to its replacement, once that's ready.
pub fn Slot.switch_providers(edit self, view: View) -> List<Change> {
  claim @duty == old @duty and @phase == old @phase
  claim adopts_only_ready_providers(old self, self, view) and has_switched(self, view)
  claim every at, provider in @providers {
    provider == (old @providers)[at] or result.has(:switched(@duty.instance, provider))
  }

  var changes = List<Change>()
  for at, edit provider in @providers {
    preferred = @duty.needs[at][0]
    if provider != preferred and view.is_ready(preferred) {
      provider = preferred
      changes.push(:switched(@duty.instance, preferred))
    }
  }

  changes
}

pub fn Slot.evict(edit self) -> Change {
  require not @is_temporary()
  claim @duty == old @duty and not @is_running()

  @phase = :stopped
  @providers = []
  :evicted(@duty.instance)
}
