# coldstart

coldstart shows how an intranet's services would come back after a blackout, and why some might not.
You describe the hosts and their services in a file. It plans an order of recovery, and then plays
that plan out on simulated hosts that wake in any order, crash again and lose messages.

The hard part is a loop, in which services wait for each other. To break one, a host starts a
*temporary copy* of a service in a limited emergency mode. Once the *permanent copy* is serving on
the service's own host, its *home*, the temporary one hands over to it and stops.

## A first recovery

A *site* is a JSON file of hosts and services. In sites/loop.json, the software store needs the name
service, whose host can only get its software from the store:

```json
{
  "hosts": [
    { "name": "depot", "memory": 4096, "disk": ["store", "names"] },
    { "name": "gate", "memory": 2048 }
  ],
  "services": [
    { "name": "store", "home": "depot", "memory": 2048, "needs": ["names"], "supplies": ["names"] },
    { "name": "names", "home": "gate", "memory": 1024,
      "emergency": { "memory": 256, "serves": ["store"] } }
  ]
}
```

Build the program with `stet build -o tmp/coldstart`, and ask it for a plan. Depot has the software
for names on its disk, so a temporary copy there breaks the loop:

```
$ tmp/coldstart plan sites/loop.json
1. Start temporary names on depot (256 MB)
2. Start store on depot (2048 MB)
3. Fetch and start names on gate (1024 MB), then retire temporary names on depot

The plan brings 2 of 2 services home.
```

`run` simulates that recovery, and prints what each host does. The third column is the host's memory
in use, whenever that changes:

```
$ tmp/coldstart run sites/loop.json
10s  gate                 wakes
14s  depot                wakes
15s  depot   256/4096 MB  starts temporary names
18s  depot                temporary names is ready
19s  depot  2304/4096 MB  starts store, using temporary names on depot
22s  depot                store is ready
29s  gate                 fetches names from store on depot
29s  gate   1024/2048 MB  starts names
32s  gate                 names is ready
33s  depot                begins the handover of temporary names
33s  depot                switches store to names on gate
36s  depot  2048/4096 MB  retires temporary names

Messages: 58 sent, 3 lost, 3 duplicated.
Settled after 36s, with 2 of 2 services home.
```

If some services can't get home, the report names the loops that stay blocked, and says of each
service in them why a temporary copy doesn't help. The plan for sites/blocked.json shows two.

## Commands

| Command | What it does |
|-|-|
| `plan SITE` | Prints the order of recovery, and explains any services that stay down. |
| `run SITE` | Simulates one recovery, and prints its timeline. The same `--seed` repeats a run. |
| `drill SITE` | Simulates many recoveries, with one seed after another, and sums them up. |
| `risks SITE` | Plans the site without each host in turn, to show which ones recovery hangs on. |

`run` and `drill` take options for late hosts, crashes and a bad network, which `run --help` lists.
These commands try some on a larger site:

    tmp/coldstart run sites/factory.json --wake gate=30 --crash gate=90 --crash floor=90
    tmp/coldstart drill sites/factory.json --runs 1000 --crashes 8 --loss 50 --delay 10

The exit code is 0 if every service got home, 1 if some are blocked or lost, 2 for bad input or lost
output, 3 if a run timed out, and 4 if a bug broke a rule. `risks` has its own rule, given below.

## Describing a site

Each host and each service has a `name`, and those of these fields that apply to it:

| Field | Meaning |
|-|-|
| `memory` | Megabytes that a host has, or that a copy takes. |
| `disk` | The services whose software is already on this host. |
| `home` | The host of the permanent copy. |
| `needs` | The services that have to be ready before this one starts. |
| `supplies` | The services whose software any host can fetch from this one. |
| `startup_seconds` | The time from starting to being ready, which is 3 if it's left out. |
| `emergency` | Allows a temporary copy. Its `memory` and `needs` default to the service's own. If it has `serves`, only those services may rely on the copy or get their software from it. |

## How it works

The plan (src/planner.stet) says where the temporary copies go, and who comes first for each host's
memory. If some services have to stay down, it brings home as many as it can, and each counts as
one. It depends only on the site file and on which hosts are dead, so no host has to coordinate the
others.

From there each host follows the same rules (src/node.stet), and knows only its own duties, its disk
and the messages that reach it. Every second, it sends its whole status to the hosts that it deals
with. Each report echoes the last one heard from the receiver, which shows how recent it is and what
its sender had seen.

### Handovers

Once its replacement is ready, a temporary copy closes to new dependents. It stops when the
replacement's host, and the hosts that might use the copy, have answered that report.

It doesn't wait for a host that hasn't woken yet, though nobody is told who's late. Each host keeps
on its disk which others it has heard from since the blackout, and waits only for those, as no other
can be using its copies. When a late host wakes, its services start on the copies that are ready by
then.

### Lent memory

A host may lend its own services' memory to a temporary copy (src/memory.stet). Beside just one such
copy, they get the rest in the plan's order, and only those that don't fit wait for the handover.
Beside several, a service may wait behind an earlier one. If a crash calls for a copy again,
services are stopped to make room only once some host has reported for 15 seconds that something
waits for that copy.

One of a host's own services can also be stopped for another. After crashes, a temporary copy that
nothing waits for may start in the memory of a service that hasn't restarted yet. Once that service
has lacked only memory for 15 seconds, one that comes later in the plan is stopped for it. The
temporary copy can't give way instead, as its replacement may need that very service.

## Dead hosts

`--dead HOST` says that a host never comes back. Every command takes it, as often as you like, and
the living hosts know it from the start. A dead host runs nothing, gets no messages, and its disk is
out of reach. It can't be named in `--wake` or `--crash`.

Its services are *lost*. They can't get home, but count in the total, and their temporary copies
stay for good. The plan first brings home as many other services as it can. Then each lost service
with an emergency mode and no copy yet gets a *stand-in*: a temporary copy on a living host where it
can start, and fits together with all of the plan's other copies for that host. The report says of
each lost service where it runs, or why it's down.

`risks` plans the site as it stands, and again with each living host dead as well:

```
$ tmp/coldstart risks sites/factory.json
As it stands: 6 home, 0 lost, 0 blocked.
Without office: 0 home, 1 lost, 5 blocked.
Without depot: 1 home, 1 lost, 4 blocked.
Without gate: 1 home, 2 lost, 3 blocked.
Without floor: 3 home, 2 lost, 1 blocked.
```

After the first line, the fewest home come first. Each plan has its own `--effort`, and its line
ends with `Cut short.` if its search was. The exit code is 0 if no line has any blocked, and
otherwise 1.

## Limits

### Plans

The planner keeps to two limits on memory, which can make a recoverable site look blocked:

- Two temporary copies never take turns with the same memory. Each has its memory set aside from the
  beginning until its handover.
- A plan never stops a permanent copy to lend its memory.

`--effort` says how many alternatives the search for a plan may try. If that runs out, the report
gives the best plan found and says that it was cut short. A crowded site of only ten services can do
that, and so can many choices that hang together, as when they all wait for the same temporary copy.

The report blames a loop on room only where it has established that. If the effort runs out with the
question open, the line reads as below, and says nothing either way about buying memory:

    The search was cut short before it could tell whether room for its temporary copy would help.

### Input

Input past these limits is refused:

| What | At most |
|-|-|
| `--wake`, `--crash`, `--wake-within`, `--crash-within`, `--downtime` | 604,800 seconds (a week) |
| `--crashes` | 1,000,000 |
| `--seed`, and a drill's last seed | 72,057,594,037,927,936 |
| The site file | 67,108,864 bytes |

`--timeout` and `--runs` have no useful limit. Each may be over four billion, so a slip of the
finger can leave the program silent for as long as you let it run.

### Time

A site of 200 hosts and 2,002 services is planned and simulated in under a second. Hard plans,
`risks` and late hosts can take much longer, and a command prints nothing until it has finished. The
times here are from a machine with four cores.

Planning slows down with the number of choices that it has to make. Loops that are down for the same
hard reason share one search to explain them, but those with different reasons each get their own,
of up to `--effort` alternatives.

| The site | The time for `plan` |
|-|-|
| 10,000 services that all have an emergency mode | 4 to 30 seconds |
| The same, all down with their store | under a second, or as above if another loop needs a copy |
| One blocked loop of 10,000 services | 10 to 20 seconds |
| 1,000 loops where memory rules out the first choice of temporary copy | about 10 seconds |
| 300 unrelated choices of who gets a host's memory | about 2 seconds, or 25 for 3,000 |
| 200 loops that are down for the same hard reason | under 10 seconds |

`risks` makes a plan for every host, on all cores. For 50 hosts with 500 services, that usually
takes under a second. It takes up to 8 if every service has an emergency mode and no host has memory
to spare, and 15 or more where searches run out of `--effort`. On 200 hosts, it can take minutes.

A simulation goes through every second until the last host is back, so a very late host makes a
large run slow. With 200 hosts, an hour's lateness takes 2 seconds and a week's about 5 minutes.
`drill` spends that on each of its runs.

## What's proved, and what's tested

The rules that keep a recovery safe are proved of the hosts' own code, and an audit checks the main
ones again in every simulated run. That the plan is a good one, that the hosts finish it and that
the report is right are only tested. To check it all, run `stet prove --thorough`, and then
`stet test --thorough --scripts`.

### Proved

For any site and plan, these hold of the duties that each host is given (src/duties.stet):

- A host gets exactly the plan's copies for it, with the site's memory sizes and startup times.
- The copies that may meet a need or supply software are exactly the planned ones that provide it,
  within their `serves` limits.
- A temporary copy's *clients*, which its handover may wait for, are exactly the hosts with a need
  that it could meet.
- A host and each host that it depends on are *peers*, which report to each other.
- If the plan puts no copy on a dead host, then no host has a dead one as a peer, as a provider, as
  the home to hand over to, or as a client that a handover waits for. That the plan keeps off dead
  hosts is only tested, and checked by the audit when it's run.

Each stand-in is a temporary copy of a lost service on a living host, and fits there together with
all the other copies (src/stand_ins.stet). That it can start, and that none is left out, is only
tested.

These hold for each host, whatever messages it gets and in whatever order (src/node.stet,
src/memory.stet, src/slot.stet and src/view.stet). A report is recent if it answers one that this
host sent in the last 20 seconds, and since it last booted.

- Its running copies never take more memory than it has.
- It starts a copy only if the software is on its disk, and it holds a recent report that each of
  the copy's needs is ready.
- A copy becomes ready once its `startup_seconds` have passed, unless it's stopped first, and never
  sooner.
- A running copy has a provider on record for each need, from among those that may meet it. It takes
  a new one only on a recent report that it's ready, and moves to the permanent one as soon as it
  holds such a report.
- Short of a crash, it stops a temporary copy only after hearing, in answers written since the
  handover began, that the replacement is ready and that the copy isn't used by any client that it
  has heard from since the blackout. It stops the copy as soon as it holds those answers.
- It counts a host as heard from once a report from that host arrives, and still after a reboot.
- Short of a crash, it stops a permanent copy only if another copy has had its software and its
  needs for 15 seconds, and doesn't fit beside the copies that run. If that other is a temporary
  copy, it held a recent report in each of those seconds that something waits for it. The one that
  it stops always holds some memory.
- It gains software only from a package. It asks for one only from a copy that may supply it, and
  sends one only from a copy that's serving.
- Every second it reports to each peer exactly which of its copies run and are ready, and which
  temporary copies it relies on or waits for. A late or repeated report never replaces a newer one.

These hold for all the hosts together, however they crash, however fast each runs, and however
messages are lost, delayed, repeated or reordered (src/fleet.stet):

- Short of its own host's crash, a temporary copy never stops while a copy on any host relies on it.
- Once a handover has begun, it never waits for a host that hasn't woken yet. It waits only for one
  that has sent a report since the blackout, and that either hasn't answered or says that it still
  uses the copy. That host may have crashed since, so the wait has no limit.

Both suppose that no copy comes twice in the plan, which is only tested.

These hold of the verdict (src/planner.stet and src/simulation.stet):

- A plan counts as a full recovery only if it has every service's permanent copy. That its order can
  really be followed is tested, and is checked by the audit when it's run, but not by `plan`.
- A run counts as recovered only if the audit says that every permanent copy is serving.

Nothing is proved about `risks`, whose exit code can be 0 even though services are lost.

The proofs stop at the simulator, which boots each host with its duties and its disk, carries its
messages and records what it did. The simulator is only tested, and so is whether its record has
every step that a host took. So are reading the site file, the planner, the audit, the wording of
the reports, the summing up of a drill and the exit codes. Nothing is proved about a copy ever
starting, or a recovery ever finishing.

### Checked on every run

The audit sees all hosts at once, and uses none of their code. It checks these rules:

- Each copy has its software, keeps to its `serves` limits, fits in memory and takes its startup
  time, and nothing happens on a dead host.
- A copy starts on, or switches to, only one that was ready within the last 20 seconds and hasn't
  retired since.
- No temporary copy stops while it's in use, or unless its replacement has served both since the
  handover began and within the last 20 seconds.

### Only tested

The planner is compared with brute force on small generated sites, with and without dead hosts, and
is tried on large ones.

- Unless it's cut short, it brings home as many services as brute force can under the two limits on
  memory, whatever the file's order.
- Every temporary copy other than a stand-in helps some permanent copy to start. No further stand-in
  would fit, and leaving some out would let no other service get home.
- It isn't cut short by a full host of 40 services, or by 300 unrelated easy choices. Unrelated
  loops that each have one copy that fits take an `--effort` in proportion to their number.

The hosts are run on generated sites with short and long outages, late hosts and dead ones, and on a
network that may replay any old message.

- They reach all that the plan promises, however late one wakes. If nothing needs the late hosts,
  the others settle before those wake. On a perfect network with no crashes, every handover takes 2
  seconds.
- No service is stopped in a run without crashes. Beside one temporary copy, only the services that
  don't fit wait or are stopped. Memory that's being freed for one copy doesn't go to another that
  nothing waits for.

The reports are checked on generated sites too, and word for word on examples such as those above.

- A blocked loop is real, and explains each of its services once. A lost service is in no loop and
  isn't listed as blocked, and each line of `risks` agrees with `plan` for the same dead hosts.
- A service in a loop whose temporary copy doesn't run is said to lack room whenever room for that
  copy would bring it home, unless the question is said to be cut short. At any `--effort`, room is
  blamed only if no host has plenty for the copy, and brute force gets the service home with it.
- Input is refused just past its limits, and a seed that `drill` names can be repeated.
