# coldstart

Brings an intranet's services back after a blackout, on simulated hosts. Where services wait for
each other in a loop, a host starts a temporary copy of one in its emergency mode, and hands over to
the permanent copy later. Hosts wake in any order, crash again and lose messages. The report gives
the recovery sequence, or the loop that stays blocked and why.

    stet build -o tmp/coldstart

    tmp/coldstart plan sites/factory.json    # the order of recovery
    tmp/coldstart plan sites/blocked.json    # the loops that stay blocked
    tmp/coldstart run sites/factory.json --wake gate=30 --crash gate=90 --crash floor=90
    tmp/coldstart drill sites/factory.json --runs 1000 --crashes 8 --loss 50 --delay 10

`run` prints a timeline of one simulated recovery, and `drill` sums up many. A seed repeats its run,
and `run --help` lists the faults. The exit code is 0 if every service got home, 1 if some are
blocked, 2 for bad input or lost output, 3 if a run timed out, and 4 if a bug broke a rule.

One limit can make a recoverable site look blocked: two temporary copies never take turns with the
same memory. Each has its memory set aside from the beginning until its handover, so a site that
could only recover by taking turns is reported as blocked. Apart from that, the report says so if
the search for a plan ran out of `--effort`.

## Describing a site

In this site the store needs names, whose host needs software from the store:

```json
{
  "hosts": [
    { "name": "depot", "memory": 4096, "disk": ["store", "names"] },
    { "name": "gate", "memory": 2048 }
  ],
  "services": [
    { "name": "store", "home": "depot", "memory": 2048, "needs": ["names"], "supplies": ["names"] },
    { "name": "names", "home": "gate", "memory": 1024,
      "emergency": { "memory": 256, "serves": ["store"] } }
  ]
}
```

| Field | Meaning |
|-|-|
| `memory` | Megabytes that a host has, or that a copy takes. |
| `disk` | The services whose software is already on this host. |
| `home` | The host of the permanent copy. |
| `needs` | The services that have to be ready before this one starts. |
| `supplies` | The services whose software any host can fetch from this one. |
| `startup_seconds` | The time from starting to being ready, which is 3 if it's left out. |
| `emergency` | Allows a temporary copy. Its `memory` and `needs` default to the service's own. If it has `serves`, only those services may rely on the copy or get their software from it. |

## How it works

The plan (src/planner.stet) depends only on the site file, so no host has to coordinate the others.
It says where the temporary copies go, and who comes first for each host's memory. From there each
host follows the same rules (src/node.stet and src/slot.stet), and knows only its own duties, its
disk and the messages that reach it.

Every second, a host sends its whole status to the hosts that it deals with. Each report echoes the
last one heard from the receiver, which shows how recent it is and what its sender had seen. To hand
over, a temporary copy first closes to new dependents. It stops once the replacement's host, and
every host that might use the copy, has answered that report.

## What's proved, and what's tested

Proved for each host, whatever messages it gets and in whatever order:

- Its running copies never take more memory than it has.
- It starts a copy only if the software is on its disk, and it holds a recent report that each of
  the copy's needs is ready.
- Short of a crash, it stops a temporary copy only after hearing, in answers written since the
  handover began, that the replacement is ready and that none of the copy's client hosts uses it.
- A late or repeated report never replaces a newer one.
- The status that it works out for its reports calls a copy ready only if it's serving, and lists
  every temporary copy that its own copies rely on.

Those proofs take a host's duties as given: its memory, each copy's size and needs, and the client
hosts. Working those out from the site file is only tested, and so is sending the reports.

Checked on every run, by an audit that sees all hosts at once and uses none of their code: software,
needs, emergency limits and memory, and that no temporary copy stops while it's in use or before its
replacement has served. So the hosts' rules working together is checked and tested, but not proved.

Only tested:

- The hosts reach all that the plan promises, on generated sites with crashes, and on a network that
  may replay any old message.
- The planner recovers a whole site whenever brute force can, on small generated sites, under the
  limit above on taking turns with memory.
- Every temporary copy in a plan helps some permanent copy to start.
- A blocked loop is real and explains each of its services once, and the reports say what happened.
- A service in a loop whose temporary copy doesn't run is said to lack room whenever room for that
  copy would bring it home.

A site of 200 hosts and 2,002 services is planned and simulated in under a second. Planning 10,000
services that all have an emergency mode takes about 30 seconds, and explaining a single blocked
loop of that many takes about 20.
