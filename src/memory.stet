// Who gets a host's memory, and who gives way.
//
// Each second, the host works out which copies are entitled to memory, and only those may start. An
// entitled copy is crowded if it lacks nothing else, and overdue once that has lasted too long.
// While a copy is overdue, services that aren't entitled are stopped, and what they free is kept
// from any temporary copy that nothing waits for.
part of node

// How long a copy waits for memory before others are stopped for it. A home that has only rebooted
// is often back within this time, and then no temporary copy is needed.
const patience_seconds = 15

// How the copies stand as a second begins, before any has taken its step. Both go by their slots.
type Budget { is_entitled: List<Bool>, overdue: List<Int> }

inline fn Node.draw_up_budget(self) -> Budget {
  Budget { is_entitled: @entitlements(), overdue: @overdue_slots() }
}

// Temporary copies come first, unless they're stopped and their replacement runs. Then come the
// permanent ones in the plan's order. The plan was made by the same rule, so the earliest copy
// that's missing is always entitled to start.
//
// Beside a single temporary copy, one that doesn't fit is passed over. Beside several, all that
// follow it wait too. A handover could otherwise entitle it to memory that they had taken, and they
// would be stopped without any crash.
fn Node.entitlements(self) -> List<Bool> {
  var left = Int(@memory), loans = 0
  for slot in @slots {
    is_held = slot.is_temporary() and (slot.is_running() or not slot.has_running_replacement(@view))
    if is_held and slot.duty.memory > 0 {
      left -= slot.duty.memory
      loans += 1
    }
  }

  @slots.map(slot => {
    if slot.is_temporary() { return true }
    fits = slot.duty.memory <= left
    if fits or loans > 1 { left -= slot.duty.memory }
    fits
  })
}

// The copies whose patience has run out.
fn Node.overdue_slots(self) -> List<Int> {
  claim every at in result { @crowded_seconds.get(at) is some(seconds) and seconds > 15 }

  var overdue = List<Int>()
  for at, seconds in @crowded_seconds {
    if seconds > patience_seconds { overdue.push(at) }
  }

  overdue
}

// Whether the copy in slot `at` may take its memory out of what's `free`.
fn Node.has_room_for(self, at: Int, budget: Budget, free: Int) -> Bool {
  claim if result { @slots[at].duty.memory <= max(free, 0) }

  slot = @slots[at]
  budget.is_entitled[at] and slot.duty.memory <= max(free - @memory_kept_from(slot, budget), 0)
}

// A copy that can't displace others may not take what's being freed for the overdue ones, or more
// services would have to stop for its sake.
fn Node.memory_kept_from(self, taker: Slot, budget: Budget) -> Int {
  claim result >= 0

  if budget.overdue.is_empty() or taker.may_displace_others(@view) { return 0 }
  var kept = 0
  for at in budget.overdue {
    slot = @slots[at]
    if not slot.is_running() and slot.may_displace_others(@view) { kept += slot.duty.memory }
  }

  kept
}

// Adds this second to the count of each copy that's crowded, and resets the others.
inline fn Node.count_crowded_seconds(edit self, budget: Budget, free: Int) {
  claim identical(self, Node { ..old self, crowded_seconds: @crowded_seconds })
  claim every at, slot in @slots {
    @crowded_seconds[at] == 0
      or (@crowded_seconds[at] == (old @crowded_seconds)[at] + 1
        and slot.duty.memory > free
        and not slot.is_running()
        and may_start(slot.duty, @view, @disk.software)
        and (not slot.is_temporary() or reported_awaited(@view, slot.duty.instance)))
  }

  for at, slot in @slots {
    is_crowded = budget.is_entitled[at]
      and slot.duty.memory > free
      and slot.is_due(@view, @disk.software)
      and slot.may_displace_others(@view)
    @crowded_seconds[at] = if is_crowded { @crowded_seconds[at] + 1 } else { 0 }
  }
}

// The service to stop in this second, if a copy is still overdue. The last in the plan goes first.
//
// After a further crash, a temporary copy may need memory that has gone back to permanent ones. A
// permanent copy can cause a stop too, if a temporary one started in its memory while it was down.
fn Node.choose_eviction(self, budget: Budget) -> Int? {
  claim if result is not none {
    any seconds in @crowded_seconds { seconds > 15 }
  }

  claim if result is some(at) { @slots.get(at) is some(slot) and slot.memory_in_use() > 0 }

  if @overdue_slots().is_empty() { return none }
  for at, slot in reverse @slots {
    if not budget.is_entitled[at] and slot.memory_in_use() > 0 { return at }
  }

  none
}
