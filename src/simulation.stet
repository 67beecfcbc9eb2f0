// Runs a node on each living host, a second at a time, through outages and an unreliable network.
import random
import ./audit
import ./duties { Charter }
import ./history { Change, Event }
import ./network { Conditions, Network, Traffic }
import ./node { Disk, Node, Output }
import ./power { Grid, Incident }
import ./site { HostId, Instance, Site }

// A run gives up `timeout` seconds after the last outage has ended.
pub data Trial { incident: Incident, conditions: Conditions, timeout: u32 }

// What `--seed` accepts. A run with any other seed couldn't be repeated.
pub type Seed = Size

pub data Run {
  events: List<Event>,
  seconds: Int,
  traffic: Traffic,
  serving: Set<Instance>,     // At the end, according to the audit.
  unsettled: List<Instance>,  // The copies that hadn't reached their final state at the timeout.
}

pub type Verdict = recovered | blocked | timed_out

// Recovery is judged by what the audit saw, and not by what the plan or the nodes expected.
pub fn Run.verdict(self, site: Site) -> Verdict {
  claim (result is :recovered) == (@unsettled.is_empty() and site.is_recovered_by(@serving))

  if not @unsettled.is_empty() { return :timed_out }
  if site.is_recovered_by(@serving) { :recovered } else { :blocked }
}

// The same seed gives the same run. Fails with an `audit.Violation` if a node broke a rule.
pub fn run(site: Site, order: [Instance], trial: Trial, seed: Seed) -> Run {
  var rng = random.stream(seed, 0)
  var grid = Grid(site, trial.incident.draw_outages(site, edit rng))
  var cluster = Cluster {
    charters: duties.assign(site, order),
    machines: SideTable.filled_by(site.hosts, host => {
      if host.is_dead { :dead } else { :off(Disk { software: host.disk }) }
    }),
    network: Network(trial.conditions, random.stream(seed, 1)),
  }

  lasting = lasting_copies(site, order)
  loop {
    grid.advance_to(cluster.now)
    cluster.step(grid)
    if cluster.now >= grid.calm_from {
      unsettled = cluster.unsettled(lasting)
      if unsettled.is_empty() or cluster.now >= grid.calm_from + trial.timeout {
        serving = audit.check(site, cluster.events)
        traffic = cluster.network.traffic
        return Run { events: cluster.events, seconds: cluster.now, traffic, serving, unsettled }
      }
    }

    cluster.now += 1
  }
}

// What should be serving in the end. A temporary copy is, if its service is blocked or lost.
fn lasting_copies(site: Site, order: [Instance]) -> Set<Instance> {
  planned = Set.of(order)
  Set.of(order.filter(instance => {
    instance.kind is :permanent or not planned.has(site.permanent(instance.service))
  }))
}

type Machine = dead | off(Disk) | on(Node)

type Cluster {
  charters: SideTable<HostId, Charter>,
  machines: SideTable<HostId, Machine>,
  network: Network,
  now: Int = 0,
  events: List<Event> = [],
}

fn Cluster.step(edit self, grid: Grid) {
  hosts = @charters.items.map(charter => charter.host)
  for host in hosts { @set_power(host, grid.is_on(host)) }

  for envelope in take @network.take_arrivals(@now) {
    host = envelope.to
    if edit @machines[host] is :on(node) { @publish(host, node.receive(envelope.message)) }
  }

  for host in hosts {
    if edit @machines[host] is :on(node) { @publish(host, node.tick()) }
  }
}

fn Cluster.set_power(edit self, host: HostId, is_on: Bool) {
  match @machines[host] {
    :dead => {}
    :off(disk) => if is_on {
      @machines[host] = :on(Node.boot(@charters[host], disk))
      @record(host, :woke)
    }
    :on(node) => if not is_on {
      @machines[host] = :off(node.disk)
      @record(host, :crashed)
    }
  }
}

fn Cluster.publish(edit self, host: HostId, take output: Output) {
  for change in take output.changes { @record(host, change) }
  for envelope in take output.envelopes { @network.send(@now, host, envelope) }
}

fn Cluster.record(edit self, host: HostId, take change: Change) {
  @events.push(Event { second: @now, host, change })
}

fn Cluster.unsettled(self, lasting: Set<Instance>) -> List<Instance> {
  var unsettled = List<Instance>()
  for machine in @machines.items {
    if machine is :dead { continue }
    :on(node) = machine else panic("every outage has ended")
    for slot in node.slots {
      is_settled = if lasting.has(slot.duty.instance) {
        slot.phase is :serving and slot.providers.all(provider => lasting.has(provider))
      } else {
        not slot.is_running()
      }

      if not is_settled { unsettled.push(slot.duty.instance) }
    }
  }

  unsettled
}
