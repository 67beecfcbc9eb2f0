# Reviews

## 2027-01-09, at 7400b5e

One bug, which is about speed. I found no broken rule, lost data or panic.

### What I tried

- The 23 examples and the ticket's 7 cases. All match.
- 104,000 random sites of up to 6 services, with and without dead hosts, against a brute force of
  my own. Each plan could be followed and, unless cut short, brought the most home. None left out a
  stand-in that fits, or failed to blame room where the planner could have used it.
- 58,000 drills of 15 runs, on sites of up to 14 services, with late and dead hosts, up to 30
  crashes, 50% loss and 14 seconds' delay. None broke a rule or timed out.
- 10,000 handovers on a perfect network, with up to three late hosts that could use the copy. Each
  took 2 seconds. On 7,000 sites, `risks` counted as many home as `plan`.
- 1,300 random sites of up to 400 services. Each plan could be followed. Most were quick, but some
  crowded ones with dead hosts took up to 56 seconds.
- Empty sites, every host dead, a file cut short, repeated and misspelled fields, names with `=`,
  `-` or wide letters, and the largest memory, seed, delay and waking time.

### Bug: a blocked site of about 420 services takes minutes to report

**Input.** Each core service is in a loop with its database, and the spare hosts have room for the
temporary copies of all but one. Each plant has plenty of memory and a login loop, whose database
needs all the core services. Save this as make_site.py:

```python
import json, sys
plants, cores, spares = map(int, sys.argv[1:])
core = [f"core{i}" for i in range(cores)]
hosts, services = [], []

def loop(name, host, memory, emergency, needs):
    db = name + "-db"
    hosts.append({"name": host, "memory": memory, "disk": [name, db]})
    services.extend([
        {"name": name, "home": host, "memory": 512, "needs": [db],
         "emergency": {"memory": emergency, "needs": [], "serves": [db]}},
        {"name": db, "home": host, "memory": 512, "needs": [name] + needs}])

for name in core: loop(name, name + "-host", 1024, 768, [])
for i in range(plants): loop(f"login{i}", f"plant{i}", 4096, 64, core)
hosts += [{"name": f"spare{i}", "memory": 768 * (cores - 1) // spares, "disk": core}
          for i in range(spares)]
print(json.dumps({"hosts": hosts, "services": services}))
```

    python3 make_site.py 200 13 4 > site.json    # 217 hosts, 426 services, 89 KB
    coldstart plan site.json

**Right answer.** The report in seconds. Every plant is down for the same reason, and with the
plants' `emergency` fields removed, the same 24 services are planned and the rest explained in 1.7
seconds. README.md gives about 20 seconds for explaining a loop of 10,000 services, and nothing in
it warns of minutes for a site this small.

**What it did.** It printed nothing for three minutes, at the default `--effort`. It's slow even
where the search isn't cut short, and `run` took as long as `plan` on the site that I tried it on.

| make_site.py's arguments | Services | `plan` takes | Cut short |
|-|-|-|-|
| `1 13 4` | 28 | 0.3 s | yes |
| `200 13 4` | 426 | 186 s | yes |
| `100 10 3` | 220 | 27 s | no |
| `200 10 3` | 420 | 94 s | no |

### For the owner to decide

README.md or NOTES.md allows each of these, but each could hurt a user. "The lab site" is the site
of the late-host ticket's first case, run with `--wake-within 0 --loss 0 --duplicates 0 --delay 1`.

1. **The report can blame memory that's plentiful.** For `make_site.py 1 13 4`, it says of login0,
   "No host that could run its temporary copy can spare 64 MB until the handover." Its own host has
   3,072 MB to spare, and what it lacks is a core service. If the copy takes 0 MB, the report says
   that no host "can spare 0 MB". Room is blamed when the effort runs out. The report did say that
   the search for a plan was cut short, but not that this sentence is a guess, so someone could buy
   memory for the wrong host. Should a guess have its own wording?
2. **A host that wakes for one second holds up a handover as it did before the ticket.** In the lab
   site, `--crash lab=1 --downtime 600` has lab off from 1 to 420 seconds. Temporary names isn't
   ready until 4, so lab never used it, yet it retires at 421 and payroll is ready at 425, not 21. A
   machine that boots and then restarts to check its disk would do this.
3. **A temporary copy can retire while its replacement is down.** In the lab site,
   `--crash gate=17 --downtime 600` retires temporary names in the second that gate crashes. No host
   can know of that crash in time. But silence never restarts a temporary copy, so the site has no
   names at all until gate is back at 436 seconds.
4. **The plan doesn't go around a late host.** Add names to lab's disk in the lab site, and the plan
   puts temporary names on lab. With `--wake lab=600`, only payroll starts in the first ten minutes,
   though office is awake and has the same software.
5. **A very late host makes a large run slow.** The 200-host site of test/large.py takes 4 minutes
   with `--wake back99=604800`, and `drill` repeats that for each run. An hour's lateness takes 1.5
   seconds.
6. **Temporary copies never take turns with memory.** For `make_site.py 0 10 3`, nine core loops
   recover and hand back all of the spare hosts' memory. The tenth stays blocked, with those hosts
   empty.

## 2027-01-09, a second review, at 43d2d5c

One more bug, also about speed. I found no broken rule, lost data or panic. The code hasn't changed
since the review above, so its bug and its six questions are still open.

### What I tried

- 130,000 random sites of up to 45 services. The blocked ones were shuffled, and planned again at a
  dozen values of `--effort` from 0 up. No plan beat one that wasn't cut short. Each step, wait,
  loop and line about a lost service agreed with my own reading of the site.
- 51,000 blocked sites of 7 to 16 services against a brute force of my own, where the review above
  stopped at 6. The counts agreed, and so did the sentences about room with a plan in which that
  copy takes 0 MB.
- 48,000 sites of up to 60 services, five runs each, with startups of up to 120 seconds, hosts that
  crash together or after recovery, 75% loss and plans that were cut short. None broke a rule or
  timed out. I replayed one timeline of each, and its memory column and final state were right. In
  2,700 of those, a service was stopped for memory.
- 6,400 pairs of runs with one to four late hosts, with and without those hosts' needs, on a perfect
  network and alongside `--dead`, `--wake-within` and `--crash`. Only pairs with the same plan for
  the other hosts count. Each temporary copy retired at the same second in both.
- Sites of up to 50,000 hosts or 500,000 services (53 MB), and 330 lifelike ones of up to 2,000
  services, most with dead hosts. The slowest of the lifelike ones took 47 seconds to plan.
- A byte order mark, CRLF, UTF-16, a link, a folder, a site twice in one file, the report piped back
  in, `null` fields, fractions, and names in Persian and Hebrew.

### Bug: a large site whose store is down takes minutes to report that nothing can start

**Input.** This is README.md's site, with many workstations whose apps come from the store and have
an emergency mode. Only office has the software for a temporary names, which takes 256 MB. Save this
as make_fleet.py:

```python
import json, sys
pcs, each, office = map(int, sys.argv[1:])
hosts = [{"name": "depot", "memory": 2048, "disk": ["store"]}, {"name": "gate", "memory": 1024},
         {"name": "office", "memory": office, "disk": ["names"]}]
hosts += [{"name": f"pc{i}", "memory": 8192} for i in range(pcs)]
apps = [{"name": f"app{i}", "home": f"pc{i % pcs}", "memory": 64, "needs": ["names"],
         "emergency": {"memory": 32}} for i in range(pcs * each)]
print(json.dumps({"hosts": hosts, "services": [
    {"name": "names", "home": "gate", "memory": 1024, "emergency": {"memory": 256}},
    {"name": "store", "home": "depot", "memory": 2048, "needs": ["names"],
     "supplies": ["names"] + [app["name"] for app in apps]}] + apps}))
```

    python3 make_fleet.py 1000 10 128 > site.json    # 1,003 hosts, 10,002 services, 1.2 MB
    coldstart plan site.json

**Right answer.** The report in seconds: the loop `names -> store -> names`, and 0 of 10,002 home.
README.md says that planning 10,000 services that all have an emergency mode takes about 30 seconds.
With the apps' `emergency` fields removed, the very same report comes in 0.03 seconds.

**What it did.** It printed the right report after four minutes of silence. This isn't the first
review's case: there's one loop at most, no services compete for memory, the search isn't cut short,
and a lower `--effort` doesn't help.

| make_fleet.py's arguments | Options | Home | `plan` takes |
|-|-|-|-|
| `1000 10 256` | | all 10,002 | 7 s |
| `1000 10 128` | | 0 of 10,002 | 242 s |
| `1000 10 256` | `--dead depot` | 0 of 10,002 | 194 s |
| `4000 1 128` | | 0 of 4,002 | 156 s |
| `1000 5 128` | | 0 of 5,002 | 59 s |
| `1000 5 128` | `--effort 0` | 0 of 5,002 | 70 s |
| `200 10 128` | | 0 of 2,002 | 3 s |

### For the owner to decide

README.md or NOTES.md allows each of these, but each could hurt a user. The first three start from
sites/factory.json, run with `--wake-within 0 --loss 0 --duplicates 0 --delay 1`.

7. **A healthy service is stopped for a temporary copy that nothing uses.** Add a service clock of
   64 MB at home on gate and on its disk, with `startup_seconds` 120. Have names need it, except in
   emergency mode, and run with `--crash gate=300`. Office stops payroll at 323 seconds to start
   temporary names, and payroll isn't ready again until 438. That copy serves only the store, which
   never went down, so names is back at 431 without its help. NOTES.md says that services are
   stopped "since the loop would otherwise stay blocked for good", which isn't so here. Should a
   copy take memory back only if some service is waiting for it?
8. **A small service waits behind a large one, with the memory free.** Add a service doors of 16 MB
   at home on office and on its disk, with no needs, last in the file. With `--wake gate=600` it's
   ready at 614 seconds, though office has at least 3,840 MB free until 611. Listed before payroll,
   it's ready at 3. README.md doesn't say that the file's order can matter like this.
9. **More services are stopped than need be.** With both clock and doors, `--crash gate=300` stops
   doors at 323 seconds and payroll at 324. Stopping doors wasn't enough, and stopping payroll alone
   would have been, yet doors stays down until 438.
10. **`risks` takes minutes on 200 hosts.** Take the last site of test/large.py, where every service
    has an emergency mode, with 100 plants in place of 25. `risks` prints nothing for 2 minutes on
    four cores, and no search is cut short. README.md gives times only for 50 hosts.
11. **`--timeout` and `--runs` have no useful limit.** On sites/factory.json,
    `run --loss 100 --timeout 4000000000` and `drill --runs 4294967295` were still silent after a
    minute, when I stopped them. The same slip in `--wake` or `--crashes` is refused.

## 2027-01-09, what became of these

A ticket has mended both bugs, and questions 1, 7, 8 and 9. The owner settled the other questions as
the program behaves today.
