// All of a site's nodes together, on the worst network there is: it keeps every message ever sent,
// and may deliver any of them at any time, or never. Hosts run at any speed and crash at any
// moment.
//
// The command doesn't use this module. It's where the rule that spans hosts is proved, by calling
// the real nodes. A run of the simulation is one of the many ways to call these methods.
part proofs/fleet

import ./duties { Charter }
import ./history { Change }
import ./node { Disk, Envelope, Node }
import ./site { HostId, Instance, Site }
import ./slot { may_retire }
import ./view { Report, Stamp, reported_ready }

pub type Fleet {
  charters: List<Charter>,
  pub readonly nodes: List<Node>,
  pub readonly sent: List<Envelope> = [],
}
  // What every step preserves, so that the claim on `tick` holds after any history.
  claim are_coherent(@charters) and are_followed(@charters, @nodes)
  claim is_causal(@nodes, @sent) and are_handovers_sound(@nodes, @sent)
  claim are_users_known(@nodes, @sent)

// No copy may come twice in `order`.
pub fn Fleet.new(site: Site, order: [Instance]) -> Fleet {
  require every later in 0..order.size {
    every earlier in 0..later { order[earlier] != order[later] }
  }

  charters = duties.assign(site, order).items
  nodes =
    charters.map(charter => Node.boot(charter, Disk { software: site.hosts[charter.host].disk }))
  Fleet { charters, nodes }
}

pub fn Fleet.tick(edit self, host: HostId) -> List<Change> {
  // When a temporary copy stops, no copy on any host is relying on it.
  claim every instance: Instance {
    if instance.kind is :temporary
        and (old @nodes)[Int(host)].runs(instance)
        and not @nodes[Int(host)].runs(instance) {
      every node in @nodes { not node.relies_on(instance) }
    }
  }

  spec before = @nodes
  spec earlier = @sent
  output = @nodes[Int(host)].tick()
  @sent.extend(output.envelopes)
  proof tick_keeps_causality(before, earlier, Int(host), @nodes[Int(host)], output.envelopes)
  proof tick_keeps_handovers(before, earlier, Int(host), @nodes[Int(host)], output.envelopes)
  proof tick_keeps_users_known(before, earlier, Int(host), @nodes[Int(host)], output.envelopes)
  prove every instance: Instance {
    if instance.kind is :temporary
        and before[Int(host)].runs(instance)
        and not @nodes[Int(host)].runs(instance) {
      every node in @nodes { not node.relies_on(instance) }
    }
  } by {
    retires_unused(
      @charters,
      before,
      earlier,
      Int(host),
      @nodes[Int(host)],
      output.envelopes,
      instance,
    )
  }

  output.changes
}

// Delivers `sent[at]`, whether or not it's been delivered before.
pub fn Fleet.deliver(edit self, at: Int) -> List<Change> {
  spec before = @nodes
  spec earlier = @sent
  envelope = copy @sent[at]
  to = Int(envelope.to)
  output = @nodes[to].receive(envelope.message)
  @sent.extend(output.envelopes)
  proof receipt_keeps_all(before, earlier, to, @nodes[to], output.envelopes)
  proof receipt_keeps_users_known(before, earlier, to, @nodes[to], output.envelopes)
  output.changes
}

// The host boots again at once. To keep it off for a while, give it no tick and no message.
pub fn Fleet.crash(edit self, host: HostId) {
  at = Int(host)
  @nodes[at] = Node.boot(@charters[at], copy @nodes[at].disk)
}
