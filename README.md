# coldstart

Brings an intranet's services back after a blackout, on simulated hosts. Where services wait for
each other in a loop, a host starts a temporary copy of one in its emergency mode, and hands over to
the permanent copy later. Hosts wake in any order, crash again and lose messages. The report gives
the recovery sequence, or the loop that stays blocked and why.

    stet build -o tmp/coldstart

    tmp/coldstart plan sites/factory.json    # the order of recovery
    tmp/coldstart plan sites/blocked.json    # the loops that stay blocked
    tmp/coldstart run sites/factory.json --wake gate=30 --crash gate=90 --crash floor=90
    tmp/coldstart drill sites/factory.json --runs 1000 --crashes 8 --loss 50 --delay 10
    tmp/coldstart plan sites/factory.json --dead gate    # recover without a host
    tmp/coldstart risks sites/factory.json               # the hosts that recovery hangs on

`run` prints a timeline of one simulated recovery, and `drill` sums up many. A seed repeats its run,
and `run --help` lists the faults. The exit code is 0 if every service got home, 1 if some are
blocked or lost, 2 for bad input or lost output, 3 if a run timed out, and 4 if a bug broke a rule.

In a blocked site, the plan brings home as many services as any plan can, and each counts as one.
That's within two limits on memory, which can also make a recoverable site look blocked:

- Two temporary copies never take turns with the same memory. Each has its memory set aside from the
  beginning until its handover.
- A plan never stops a permanent copy to lend its memory.

If the search runs out of `--effort`, the report gives the best plan found and says that it was cut
short. A crowded site of only ten services can do that, and so can many choices that hang together,
as when they all wait for the same temporary copy.

The report blames a loop on room only where it has established that. If the effort runs out with the
question open, the line reads as below, and says nothing either way about buying memory:

    The search was cut short before it could tell whether room for its temporary copy would help.

Input past these limits is refused:

| What | At most |
|-|-|
| `--wake`, `--crash`, `--wake-within`, `--crash-within`, `--downtime` | 604,800 seconds (a week) |
| `--crashes` | 1,000,000 |
| `--seed`, and a drill's last seed | 72,057,594,037,927,936 |
| The site file | 67,108,864 bytes |

## Dead hosts

`--dead HOST` says that a host never comes back. Every command takes it, as often as you like, and
the living hosts know it from the start. A dead host runs nothing, gets no messages, and its disk is
out of reach. It can't be named in `--wake` or `--crash`.

Its services are *lost*. They can't get home, but count in the total, and their temporary copies
stay for good. The plan first brings home as many other services as it can. Then each lost service
with an emergency mode and no copy yet gets a *stand-in*: a temporary copy on a living host where it
can start, and fits together with all of the plan's other copies for that host. The report says of
each lost service where it runs, or why it's down.

`risks` plans the site as it stands, and again with each living host dead as well:

    As it stands: 6 home, 0 lost, 0 blocked.
    Without depot: 1 home, 1 lost, 4 blocked.

After the first line, the fewest home come first. Each plan has its own `--effort`, and its line
ends with `Cut short.` if its search was. The exit code is 0 if no line has any blocked, and
otherwise 1.

## Describing a site

In this site the store needs names, whose host needs software from the store:

```json
{
  "hosts": [
    { "name": "depot", "memory": 4096, "disk": ["store", "names"] },
    { "name": "gate", "memory": 2048 }
  ],
  "services": [
    { "name": "store", "home": "depot", "memory": 2048, "needs": ["names"], "supplies": ["names"] },
    { "name": "names", "home": "gate", "memory": 1024,
      "emergency": { "memory": 256, "serves": ["store"] } }
  ]
}
```

| Field | Meaning |
|-|-|
| `memory` | Megabytes that a host has, or that a copy takes. |
| `disk` | The services whose software is already on this host. |
| `home` | The host of the permanent copy. |
| `needs` | The services that have to be ready before this one starts. |
| `supplies` | The services whose software any host can fetch from this one. |
| `startup_seconds` | The time from starting to being ready, which is 3 if it's left out. |
| `emergency` | Allows a temporary copy. Its `memory` and `needs` default to the service's own. If it has `serves`, only those services may rely on the copy or get their software from it. |

## How it works

The plan (src/planner.stet) depends only on the site file and on which hosts are dead, so no host
has to coordinate the others. It says where the temporary copies go, and who comes first for each
host's memory. From there each host follows the same rules (src/node.stet and src/slot.stet), and
knows only its own duties, its disk and the messages that reach it.

If memory keeps some services down, the planner splits the site into unrelated contests for memory
(src/contest.stet), and searches each for the most that can get home (src/allotment.stet).

Every second, a host sends its whole status to the hosts that it deals with. Each report echoes the
last one heard from the receiver, which shows how recent it is and what its sender had seen. To hand
over, a temporary copy first closes to new dependents. It stops once the replacement's host, and
every host that might use the copy, has answered that report.

A host may lend its own services' memory to a temporary copy. Beside just one such copy, they get
the rest in the plan's order, and only those that don't fit wait for the handover. Beside several, a
service may wait behind an earlier one. If a crash calls for a copy again, services are stopped to
make room only once some host has reported for 15 seconds that something waits for that copy.

One of a host's own services can also be stopped for another. After crashes, a temporary copy that
nothing waits for may start in the memory of a service that hasn't restarted yet. Once that service
has lacked only memory for 15 seconds, one that comes later in the plan is stopped for it. The
temporary copy can't give way instead, as its replacement may need that very service.

A handover can't begin until the replacement is ready, but after that it doesn't wait for a host
that hasn't woken yet. Nobody is told who's late. Each host keeps on its disk which others it has
heard from since the blackout, and waits only for those, as no other can be using its copies. When a
late host wakes, its services start on the copies that are ready by then.

## What's proved, and what's tested

Proved of the duties that each host is given, for any site and plan (src/duties.stet):

- A host gets exactly the plan's copies for it, with the site's memory sizes and startup times.
- The copies that may meet a need or supply software are exactly the planned ones that provide it,
  within their `serves` limits.
- A temporary copy's *clients*, which its handover may wait for, are exactly the hosts with a need
  that it could meet.
- A host and each host that it depends on are *peers*, which report to each other.
- If the plan puts no copy on a dead host, then no host has a dead one as a peer, as a provider, as
  the home to hand over to, or as a client that a handover waits for. That the plan keeps off dead
  hosts is only tested, and checked by the audit when it's run.

Proved of the stand-ins chosen for any plan (src/stand_ins.stet): each is a temporary copy of a lost
service on a living host, and fits there together with all the other copies. That it can start, and
that none is left out, is only tested.

Proved for each host, whatever messages it gets and in whatever order (src/node.stet, src/slot.stet
and src/view.stet). A report is recent if it answers one that this host sent in the last 20 seconds,
and since it last booted.

- Its running copies never take more memory than it has.
- It starts a copy only if the software is on its disk, and it holds a recent report that each of
  the copy's needs is ready.
- A copy becomes ready once its `startup_seconds` have passed, unless it's stopped first, and never
  sooner.
- A running copy has a provider on record for each need, from among those that may meet it. It takes
  a new one only on a recent report that it's ready, and moves to the permanent one as soon as it
  holds such a report.
- Short of a crash, it stops a temporary copy only after hearing, in answers written since the
  handover began, that the replacement is ready and that the copy isn't used by any client that it
  has heard from since the blackout. It stops the copy as soon as it holds those answers.
- It counts a host as heard from once a report from that host arrives, and still after a reboot.
- Short of a crash, it stops a permanent copy only if another copy has had its software and its
  needs for 15 seconds, and doesn't fit beside the copies that run. If that other is a temporary
  copy, it held a recent report in each of those seconds that something waits for it. The one that
  it stops always holds some memory.
- It gains software only from a package. It asks for one only from a copy that may supply it, and
  sends one only from a copy that's serving.
- Every second it reports to each peer exactly which of its copies run and are ready, and which
  temporary copies it relies on or waits for. A late or repeated report never replaces a newer one.

Proved for all the hosts together, however they crash, however fast each runs, and however messages
are lost, delayed, repeated or reordered (src/fleet.stet):

- Short of its own host's crash, a temporary copy never stops while a copy on any host relies on it.
- Once a handover has begun, it never waits for a host that hasn't woken yet. It waits only for one
  that has sent a report since the blackout, and that either hasn't answered or says that it still
  uses the copy. That host may have crashed since, so the wait has no limit.

Both suppose that no copy comes twice in the plan, which is only tested.

Proved of the verdict (src/planner.stet and src/simulation.stet):

- A plan counts as a full recovery only if it has every service's permanent copy. That its order can
  really be followed is tested, and is checked by the audit when it's run, but not by `plan`.
- A run counts as recovered only if the audit says that every permanent copy is serving.

Nothing is proved about `risks`, whose exit code can be 0 even though services are lost.

The proofs stop at the simulator, which boots each host with its duties and its disk, carries its
messages and records what it did. The simulator is only tested, and so is whether its record has
every step that a host took. So are reading the site file, the planner, the audit, the wording of
the reports, the summing up of a drill and the exit codes. Nothing is proved about a copy ever
starting, or a recovery ever finishing.

Checked on every run, by an audit that sees all hosts at once and uses none of their code:

- Software, `serves` limits, memory and startup times, and that nothing happens on a dead host.
- A copy starts on, or switches to, only one that was ready within the last 20 seconds and hasn't
  retired since.
- No temporary copy stops while it's in use, or unless its replacement has served both since the
  handover began and within the last 20 seconds.

Only tested:

- The hosts reach all that the plan promises, on generated sites with short and long outages or dead
  hosts, and on a network that may replay any old message. That includes which copies give way for
  memory.
- No service is stopped in a run without crashes. Beside one temporary copy, only the services that
  don't fit wait or are stopped. Memory that's being freed for one copy doesn't go to another that
  nothing waits for.
- A late host gets all that the plan promises it. If nothing needs the late hosts, the others settle
  before those wake, and on a perfect network with no crashes every handover takes 2 seconds.
- Unless it's cut short, the planner brings home as many services as brute force can, on small
  generated sites with and without dead hosts, under the two limits on memory above. The file's
  order doesn't change the number.
- It isn't cut short by a full host of 40 services, or by 300 unrelated easy choices.
- It recovers many unrelated loops, each with one temporary copy that fits, with an `--effort` in
  proportion to their number.
- Every temporary copy in a plan, other than a stand-in, helps some permanent copy to start.
- No further stand-in would fit, and leaving some out would let no other service get home.
- A lost service is in no loop and isn't listed as blocked, and each line of `risks` agrees with
  `plan` for the same dead hosts.
- A blocked loop is real and explains each of its services once, and the reports say what happened.
- A service in a loop whose temporary copy doesn't run is said to lack room whenever room for that
  copy would bring it home, unless the question is said to be cut short. At any `--effort`, room is
  blamed only if no host has plenty for the copy, and brute force gets the service home with it.
- Input is refused just past the limits above, and a seed that `drill` names can be repeated.

A site of 200 hosts and 2,002 services is planned and simulated in under a second. Planning 10,000
services that all have an emergency mode takes about 30 seconds, and explaining a single blocked
loop of that many takes about 20. A thousand loops where memory rules out the planner's first choice
of temporary copy take about 12. Three hundred unrelated choices of who gets a host's memory take
about 2, and three thousand about 25.

If 10,000 services are down with their store, the report takes under a second, or as long as their
recovery takes to plan if some other loop needs a temporary copy. Two hundred loops that are down
for the same hard reason share one search, and take under 10 seconds. Loops with different hard
reasons each get a search of their own, of up to `--effort` alternatives.

`risks` plans on all cores. On four, 50 hosts with 500 services usually take under a second. If
every service has an emergency mode and no host has memory to spare, they take 3 to 8 seconds, or
15 or more where searches run out of `--effort`.
