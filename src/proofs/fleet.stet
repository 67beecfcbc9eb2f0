// Why no temporary copy stops while it's in use.
//
// From the stamp at which a handover began, no report calls the copy ready. A client that answers
// that stamp and says that it doesn't use the copy has left it for good: the earlier reports can't
// replace the one that it holds, and if it reboots, none of them echoes its new boot. The copy
// stops once all the clients that its host has heard from have left. Any other client has never
// been answered, so no report counts for it, and no other host has a need that the copy could meet.
part of fleet

// What the argument needs from `duties.assign`. Above all, no client is left out.
spec fn are_coherent(charters: [Charter]) -> Bool {
  every at, keeper in charters {
    Int(keeper.host) == at and is_coherent(keeper) and every duty in keeper.duties {
      every charter in charters {
        duty.instance.kind is :permanent
          or duty.clients.has(charter.host)
          or every dependent in charter.duties { not dependent.may_use(duty.instance) }
      }
    }
  }
}

spec fn is_coherent(charter: Charter) -> Bool {
  every at, duty in charter.duties {
    duty.instance.host == charter.host
      and every other in 0..at { charter.duties[other].instance != duty.instance }
  }
}

spec fn follows(charter: Charter, node: Node) -> Bool {
  node.host == charter.host
    and node.view.now.boot == node.disk.boots
    and node.slots.size == charter.duties.size
    and every at, slot in node.slots { slot.duty == charter.duties[at] }
}

spec fn are_followed(charters: [Charter], nodes: [Node]) -> Bool {
  nodes.size == charters.size and every at, node in nodes { follows(charters[at], node) }
}

spec fn was_sent(sent: [Envelope], to: HostId, report: Report) -> Bool {
  opaque
  any envelope in sent {
    envelope.to == to and envelope.message is :report(carried) and identical(carried, report)
  }
}

// No report is from the future, or echoes it, and a host holds only reports that were sent to it.
spec fn is_causal(nodes: [Node], sent: [Envelope]) -> Bool {
  every to: HostId {
    every report: Report {
      if was_sent(sent, to, report) {
        nodes.get(Int(report.from)) is some(sender)
          and report.stamp <= sender.view.now
          and if report.echo is some(echo) and nodes.get(Int(to)) is some(receiver) {
            echo <= receiver.view.now
          }
      }
    }
  }
    and every at, node in nodes {
      Int(node.host) == at and every from: HostId {
        if node.view.latest.get(from) is some(report) {
          report.from == from and was_sent(sent, node.host, report)
        }
      }
    }
}

// A host answers only those that its disk lists as woken, so only they can rely on its copies.
spec fn are_users_known(nodes: [Node], sent: [Envelope]) -> Bool {
  every to: HostId {
    every report: Report {
      if was_sent(sent, to, report) and report.echo is not none { knows_of(nodes, report.from, to) }
    }
  }
    and every node in nodes {
      (every from: HostId {
        if node.view.latest.get(from) is not none { node.disk.woken.has(from) }
      })
        and every instance: Instance {
          if node.relies_on(instance) { knows_of(nodes, instance.host, node.host) }
        }
    }
}

spec fn knows_of(nodes: [Node], host: HostId, other: HostId) -> Bool {
  nodes.get(Int(host)) is some(node) and node.disk.woken.has(other)
}

// No disk lists a host as woken before it has.
spec fn are_wakings_real(nodes: [Node], sent: [Envelope]) -> Bool {
  every node in nodes {
    every host: HostId {
      if node.disk.woken.has(host) { has_reported(sent, host) }
    }
  }
}

spec fn is_handing_over(node: Node, instance: Instance, began: Stamp) -> Bool {
  instance.kind is :temporary and began.boot == node.view.now.boot and any slot in node.slots {
    slot.duty.instance == instance and slot.phase == :handing_over(began.second)
  }
}

// The client doesn't use the copy, and no report from before the handover can count for it again.
spec fn has_left(client: Node, sent: [Envelope], instance: Instance, began: Stamp) -> Bool {
  not client.relies_on(instance)
    and ((client.view.latest.get(instance.host) is some(known) and known.stamp >= began)
      or every report: Report {
        if was_sent(sent, client.host, report)
            and report.from == instance.host
            and report.stamp < began {
          report.echo?.boot != client.view.now.boot
        }
      })
}

spec fn stays_closed(sent: [Envelope], instance: Instance, began: Stamp) -> Bool {
  every to: HostId {
    every report: Report {
      if was_sent(sent, to, report) and report.from == instance.host and report.stamp >= began {
        not report.status.ready.has(instance)
      }
    }
  }
}

spec fn releases(report: Report, instance: Instance, began: Stamp) -> Bool {
  report.echo is some(echo) and echo >= began and not report.status.in_use.has(instance)
}

spec fn releases_hold(nodes: [Node], sent: [Envelope], instance: Instance, began: Stamp) -> Bool {
  every report: Report {
    if was_sent(sent, instance.host, report) and releases(report, instance, began) {
      nodes.get(Int(report.from)) is some(client) and has_left(client, sent, instance, began)
    }
  }
}

spec fn is_sound(nodes: [Node], sent: [Envelope], instance: Instance, began: Stamp) -> Bool {
  nodes.get(Int(instance.host)) is some(keeper)
    and began <= keeper.view.now
    and stays_closed(sent, instance, began)
    and releases_hold(nodes, sent, instance, began)
}

spec fn are_handovers_sound(nodes: [Node], sent: [Envelope]) -> Bool {
  every instance: Instance {
    every began: Stamp {
      if nodes.get(Int(instance.host)) is some(keeper)
          and is_handing_over(keeper, instance, began) {
        is_sound(nodes, sent, instance, began)
      }
    }
  }
}

// All that the argument needs to know about a tick.
spec fn is_tick(before: Node, after: Node, envelopes: [Envelope]) -> Bool {
  after.host == before.host
    and after.view.now.boot == before.view.now.boot
    and after.view.now.second == before.view.now.second + 1
    and identical(after.view.latest, before.view.latest)
    and identical(after.disk, before.disk)
    and every envelope in envelopes { after.may_send(envelope) }
    and every instance: Instance {
      (not after.relies_on(instance)
          or before.relies_on(instance)
          or reported_ready(after.view, instance))
        and every began: Stamp {
          if is_handing_over(after, instance, began) {
            not after.is_ready(instance)
              and (began == after.view.now or is_handing_over(before, instance, began))
          }
        }
    }
}

proof fn tick_keeps_causality(
  nodes: [Node],
  sent: [Envelope],
  at: Int,
  after: Node,
  added: [Envelope],
) {
  require 0 <= at < nodes.size, is_causal(nodes, sent), is_tick(nodes[at], after, added)
  claim is_causal(nodes.with_item_at(at, after), sent + added)
}

proof fn tick_keeps_users_known(
  nodes: [Node],
  sent: [Envelope],
  at: Int,
  after: Node,
  added: [Envelope],
) {
  require 0 <= at < nodes.size, is_causal(nodes, sent), is_tick(nodes[at], after, added)
  require are_users_known(nodes, sent)
  claim are_users_known(nodes.with_item_at(at, after), sent + added)
}

proof fn tick_keeps_handovers(
  nodes: [Node],
  sent: [Envelope],
  at: Int,
  after: Node,
  added: [Envelope],
) {
  require 0 <= at < nodes.size, is_causal(nodes, sent), is_tick(nodes[at], after, added)
  require are_handovers_sound(nodes, sent)
  claim are_handovers_sound(nodes.with_item_at(at, after), sent + added)

  next = nodes.with_item_at(at, after)
  prove every instance: Instance {
    every began: Stamp {
      if next.get(Int(instance.host)) is some(keeper) and is_handing_over(keeper, instance, began) {
        is_sound(next, sent + added, instance, began)
      }
    }
  } by {
    // A handover that begins in this tick is sound, since nothing can have answered it yet.
    if Int(instance.host) != at or began != after.view.now {
      handover_goes_on(nodes, sent, at, after, added, instance, began)
    }
  }
}

proof fn handover_goes_on(
  nodes: [Node],
  sent: [Envelope],
  at: Int,
  after: Node,
  added: [Envelope],
  instance: Instance,
  began: Stamp,
) {
  require 0 <= at < nodes.size, is_causal(nodes, sent), is_tick(nodes[at], after, added)
  require instance.kind is :temporary, is_sound(nodes, sent, instance, began)
  require Int(instance.host) != at or not after.is_ready(instance)
  claim is_sound(nodes.with_item_at(at, after), sent + added, instance, began)

  prove stays_closed(sent + added, instance, began)
}

// A client that has left holds no report that both counts and calls the copy ready.
proof fn stays_away(
  nodes: [Node],
  sent: [Envelope],
  at: Int,
  after: Node,
  added: [Envelope],
  instance: Instance,
  began: Stamp,
) {
  require 0 <= at < nodes.size, is_causal(nodes, sent), is_tick(nodes[at], after, added)
  require stays_closed(sent, instance, began), has_left(nodes[at], sent, instance, began)
  claim not after.relies_on(instance)
}

// A host that might use the copy has released it or was never heard from, and any other has no need
// that it could meet.
proof fn retires_unused(
  charters: [Charter],
  nodes: [Node],
  sent: [Envelope],
  at: Int,
  after: Node,
  added: [Envelope],
  instance: Instance,
) {
  require are_coherent(charters), are_followed(charters, nodes)
  require 0 <= at < nodes.size, is_causal(nodes, sent), is_tick(nodes[at], after, added)
  require are_handovers_sound(nodes, sent), follows(charters[at], after)
  require are_users_known(nodes.with_item_at(at, after), sent + added)
  require instance.kind is :temporary
  require any slot in nodes[at].slots {
    slot.duty.instance == instance and may_retire(slot, after.view, after.disk.woken)
  }

  claim every node in nodes.with_item_at(at, after) { not node.relies_on(instance) }

  if nodes[at].slots.first_where(
    slot => slot.duty.instance == instance and may_retire(slot, after.view, after.disk.woken)
  ) is some(slot) and slot.phase is :handing_over(since) {
    began = Stamp { boot: after.view.now.boot, second: since }

    // The copy's handover was under way before this tick, so what's known of handovers applies.
    prove Int(instance.host) == at and is_handing_over(nodes[at], instance, began)
    prove is_sound(nodes, sent, instance, began)
    prove every node in nodes {
      if slot.duty.clients.has(node.host) and after.disk.woken.has(node.host) {
        has_left(node, sent, instance, began)
      }
    }

    prove every other, node in nodes.with_item_at(at, after) {
      if not slot.duty.clients.has(node.host) { not node.relies_on(instance) }
    } by {
      uses_only_its_options(charters[other], node, instance)
    }

    if slot.duty.clients.has(after.host) and after.disk.woken.has(after.host) {
      stays_away(nodes, sent, at, after, added, instance, began)
    }
  }
}

proof fn uses_only_its_options(charter: Charter, node: Node, instance: Instance) {
  require follows(charter, node)
  claim if node.relies_on(instance) {
    any duty in charter.duties { duty.may_use(instance) }
  }
}

// All that the argument needs to know about a delivery.
spec fn is_receipt(before: Node, after: Node, sent: [Envelope], added: [Envelope]) -> Bool {
  after.host == before.host
    and identical(after.slots, before.slots)
    and after.view.now == before.view.now
    and every envelope in added { envelope.message is not :report(_) }
    and every from: HostId {
      identical(after.view.latest.get(from), before.view.latest.get(from))
        or (after.view.latest.get(from) is some(report)
          and report.from == from
          and was_sent(sent, after.host, report)
          and if before.view.latest.get(from) is some(known) { known.stamp < report.stamp })
    }
}

proof fn receipt_keeps_all(
  nodes: [Node],
  sent: [Envelope],
  at: Int,
  after: Node,
  added: [Envelope],
) {
  require 0 <= at < nodes.size, is_causal(nodes, sent), is_receipt(nodes[at], after, sent, added)
  require are_handovers_sound(nodes, sent)
  claim is_causal(nodes.with_item_at(at, after), sent + added)
  claim are_handovers_sound(nodes.with_item_at(at, after), sent + added)

  prove every to: HostId {
    every report: Report {
      was_sent(sent + added, to, report) == was_sent(sent, to, report)
    }
  }
}

proof fn receipt_keeps_users_known(
  nodes: [Node],
  sent: [Envelope],
  at: Int,
  after: Node,
  added: [Envelope],
) {
  require 0 <= at < nodes.size, is_receipt(nodes[at], after, sent, added)
  require are_users_known(nodes, sent)
  require every host: HostId {
    if nodes[at].disk.woken.has(host) or after.view.latest.get(host) is not none {
      after.disk.woken.has(host)
    }
  }

  claim are_users_known(nodes.with_item_at(at, after), sent + added)
}
