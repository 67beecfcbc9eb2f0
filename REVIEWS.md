# Reviews

## 2027-01-09, at 7400b5e

One bug, which is about speed. I found no broken rule, lost data or panic.

### What I tried

- The 23 examples and the ticket's 7 cases. All match.
- 104,000 random sites of up to 6 services, with and without dead hosts, against a brute force of
  my own. Each plan could be followed and, unless cut short, brought the most home. None left out a
  stand-in that fits, or failed to blame room where the planner could have used it.
- 58,000 drills of 15 runs, on sites of up to 14 services, with late and dead hosts, up to 30
  crashes, 50% loss and 14 seconds' delay. None broke a rule or timed out.
- 10,000 handovers on a perfect network, with up to three late hosts that could use the copy. Each
  took 2 seconds. On 7,000 sites, `risks` counted as many home as `plan`.
- 1,300 random sites of up to 400 services. Each plan could be followed. Most were quick, but some
  crowded ones with dead hosts took up to 56 seconds.
- Empty sites, every host dead, a file cut short, repeated and misspelled fields, names with `=`,
  `-` or wide letters, and the largest memory, seed, delay and waking time.

### Bug: a blocked site of about 420 services takes minutes to report

**Input.** Each core service is in a loop with its database, and the spare hosts have room for the
temporary copies of all but one. Each plant has plenty of memory and a login loop, whose database
needs all the core services. Save this as make_site.py:

```python
import json, sys
plants, cores, spares = map(int, sys.argv[1:])
core = [f"core{i}" for i in range(cores)]
hosts, services = [], []

def loop(name, host, memory, emergency, needs):
    db = name + "-db"
    hosts.append({"name": host, "memory": memory, "disk": [name, db]})
    services.extend([
        {"name": name, "home": host, "memory": 512, "needs": [db],
         "emergency": {"memory": emergency, "needs": [], "serves": [db]}},
        {"name": db, "home": host, "memory": 512, "needs": [name] + needs}])

for name in core: loop(name, name + "-host", 1024, 768, [])
for i in range(plants): loop(f"login{i}", f"plant{i}", 4096, 64, core)
hosts += [{"name": f"spare{i}", "memory": 768 * (cores - 1) // spares, "disk": core}
          for i in range(spares)]
print(json.dumps({"hosts": hosts, "services": services}))
```

    python3 make_site.py 200 13 4 > site.json    # 217 hosts, 426 services, 89 KB
    coldstart plan site.json

**Right answer.** The report in seconds. Every plant is down for the same reason, and with the
plants' `emergency` fields removed, the same 24 services are planned and the rest explained in 1.7
seconds. README.md gives about 20 seconds for explaining a loop of 10,000 services, and nothing in
it warns of minutes for a site this small.

**What it did.** It printed nothing for three minutes, at the default `--effort`. It's slow even
where the search isn't cut short, and `run` took as long as `plan` on the site that I tried it on.

| make_site.py's arguments | Services | `plan` takes | Cut short |
|-|-|-|-|
| `1 13 4` | 28 | 0.3 s | yes |
| `200 13 4` | 426 | 186 s | yes |
| `100 10 3` | 220 | 27 s | no |
| `200 10 3` | 420 | 94 s | no |

### For the owner to decide

README.md or NOTES.md allows each of these, but each could hurt a user. "The lab site" is the site
of the late-host ticket's first case, run with `--wake-within 0 --loss 0 --duplicates 0 --delay 1`.

1. **The report can blame memory that's plentiful.** For `make_site.py 1 13 4`, it says of login0,
   "No host that could run its temporary copy can spare 64 MB until the handover." Its own host has
   3,072 MB to spare, and what it lacks is a core service. If the copy takes 0 MB, the report says
   that no host "can spare 0 MB". Room is blamed when the effort runs out. The report did say that
   the search for a plan was cut short, but not that this sentence is a guess, so someone could buy
   memory for the wrong host. Should a guess have its own wording?
2. **A host that wakes for one second holds up a handover as it did before the ticket.** In the lab
   site, `--crash lab=1 --downtime 600` has lab off from 1 to 420 seconds. Temporary names isn't
   ready until 4, so lab never used it, yet it retires at 421 and payroll is ready at 425, not 21. A
   machine that boots and then restarts to check its disk would do this.
3. **A temporary copy can retire while its replacement is down.** In the lab site,
   `--crash gate=17 --downtime 600` retires temporary names in the second that gate crashes. No host
   can know of that crash in time. But silence never restarts a temporary copy, so the site has no
   names at all until gate is back at 436 seconds.
4. **The plan doesn't go around a late host.** Add names to lab's disk in the lab site, and the plan
   puts temporary names on lab. With `--wake lab=600`, only payroll starts in the first ten minutes,
   though office is awake and has the same software.
5. **A very late host makes a large run slow.** The 200-host site of test/large.py takes 4 minutes
   with `--wake back99=604800`, and `drill` repeats that for each run. An hour's lateness takes 1.5
   seconds.
6. **Temporary copies never take turns with memory.** For `make_site.py 0 10 3`, nine core loops
   recover and hand back all of the spare hosts' memory. The tenth stays blocked, with those hosts
   empty.
