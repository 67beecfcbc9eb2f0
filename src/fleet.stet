// All of a site's nodes together, on the worst network there is: it keeps every message ever sent,
// and may deliver any of them at any time, or never. Hosts run at any speed and crash at any
// moment.
//
// The command doesn't use this module. It's where the rules that span hosts are proved, by calling
// the real nodes. A run of the simulation is one of the many ways to call these methods.
part proofs/fleet

import ./duties { Charter }
import ./history { Change }
import ./node { Disk, Envelope, Node }
import ./site { HostId, Instance, Site }
import ./slot { Slot, may_retire }
import ./view { Report, Stamp, View, heard_since, reported_ready }

pub type Fleet {
  charters: List<Charter>,
  pub readonly nodes: List<Node>,
  pub readonly sent: List<Envelope> = [],
}
  // What every step preserves, so that the claims on `tick` hold after any history.
  claim are_coherent(@charters) and are_followed(@charters, @nodes)
  claim is_causal(@nodes, @sent) and are_handovers_sound(@nodes, @sent)
  claim are_users_known(@nodes, @sent) and are_wakings_real(@nodes, @sent)

// A host that hasn't woken yet has sent nothing.
spec fn has_reported(sent: [Envelope], host: HostId) -> Bool {
  any envelope in sent { envelope.message is :report(report) and report.from == host }
}

// The handover lacks an answer from `host`, as the replacement's home or as a client.
spec fn waits_for(slot: Slot, view: View, host: HostId) -> Bool {
  :handing_over(since) = slot.phase else return false
  if heard_since(view, host, since) {
    slot.duty.clients.has(host) and view.latest[host].status.in_use.has(slot.duty.instance)
  } else {
    slot.duty.clients.has(host) or slot.duty.replacement?.host == host
  }
}

// No copy may come twice in `order`.
pub fn Fleet.new(site: Site, order: [Instance]) -> Fleet {
  require every later in 0..order.size {
    every earlier in 0..later { order[earlier] != order[later] }
  }

  charters = duties.assign(site, order).items
  nodes =
    charters.map(charter => Node.boot(charter, Disk { software: site.hosts[charter.host].disk }))
  Fleet { charters, nodes }
}

pub fn Fleet.tick(edit self, host: HostId) -> List<Change> {
  // When a temporary copy stops, no copy on any host is relying on it.
  claim every instance: Instance {
    if instance.kind is :temporary
        and (old @nodes)[Int(host)].runs(instance)
        and not @nodes[Int(host)].runs(instance) {
      every node in @nodes { not node.relies_on(instance) }
    }
  }

  // A handover goes on only for the sake of a host that has woken, so no other can hold it up.
  claim every at, slot in (old @nodes)[Int(host)].slots {
    if slot.phase is :handing_over(_) and @nodes[Int(host)].slots[at].phase is :handing_over(_) {
      any other: HostId {
        has_reported(old @sent, other) and waits_for(slot, @nodes[Int(host)].view, other)
      }
    }
  }

  spec before = @nodes
  spec earlier = @sent
  output = @nodes[Int(host)].tick()
  @sent.extend(output.envelopes)
  proof tick_keeps_causality(before, earlier, Int(host), @nodes[Int(host)], output.envelopes)
  proof tick_keeps_handovers(before, earlier, Int(host), @nodes[Int(host)], output.envelopes)
  proof tick_keeps_users_known(before, earlier, Int(host), @nodes[Int(host)], output.envelopes)
  prove every instance: Instance {
    if instance.kind is :temporary
        and before[Int(host)].runs(instance)
        and not @nodes[Int(host)].runs(instance) {
      every node in @nodes { not node.relies_on(instance) }
    }
  } by {
    retires_unused(
      @charters,
      before,
      earlier,
      Int(host),
      @nodes[Int(host)],
      output.envelopes,
      instance,
    )
  }

  output.changes
}

// Delivers `sent[at]`, whether or not it's been delivered before.
pub fn Fleet.deliver(edit self, at: Int) -> List<Change> {
  spec before = @nodes
  spec earlier = @sent
  envelope = copy @sent[at]
  to = Int(envelope.to)
  output = @nodes[to].receive(envelope.message)
  @sent.extend(output.envelopes)
  proof receipt_keeps_all(before, earlier, to, @nodes[to], output.envelopes)
  proof receipt_keeps_users_known(before, earlier, to, @nodes[to], output.envelopes)
  output.changes
}

// The host boots again at once. To keep it off for a while, give it no tick and no message.
pub fn Fleet.crash(edit self, host: HostId) {
  at = Int(host)
  @nodes[at] = Node.boot(@charters[at], copy @nodes[at].disk)
}
