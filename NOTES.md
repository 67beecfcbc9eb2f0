# Notes

## Rules that must always hold

1. A service starts only on a host that has its software, and only after each of its startup needs
   has been reported ready.
2. A temporary copy stays until its replacement is serving and its dependents have switched.
3. No host's memory is overcommitted, even while both copies of a service run.
4. An emergency mode is never relied on by a service that it doesn't serve.
5. If the plan brings a service back, so do the hosts, in whatever order and however late they wake,
   once they stop crashing and enough messages get through.
6. Nothing runs on a dead host, and the living hosts never wait for one. Once a handover has begun,
   it never waits for a host that hasn't woken yet.
7. A service is stopped for memory only if that frees some, never for a temporary copy that nothing
   waits for, and never at all in a run without crashes.
8. Unless the report says that the search was cut short, no plan within README.md's two limits on
   memory brings more services home, in whatever order the file lists things.
9. Every temporary copy in a plan, other than a stand-in, helps some permanent copy to start,
   directly or through other temporary copies. A stand-in never keeps a service from getting home.
10. The report never calls a site recovered when it isn't.
11. A loop that the report names is really there, and explains each of its services exactly once. A
    lost service is in no loop, and isn't listed as blocked.
12. The report never gives a guess about room as a fact, and never says that a temporary copy
    wouldn't be enough when room for that copy alone would bring its service home.
13. Each line of `risks` agrees with `plan` for the same dead hosts.
14. Any seed that `drill` names can be repeated by `run`, with the same dead hosts.

## Other rules that a user would notice

### Sites and options

- A site is refused if a host's own services don't fit in its memory together, if a name is unknown
  or used twice, or if the JSON has a field that isn't known. A name is one word.
- If `--wake` names a host twice, the last counts. A crash of a host that's already off can only
  keep it off for longer.
- A run ends once every outage is over and every copy is in its final state.
- A closed pipe, as with `| head`, ends the command quietly with exit code 141.

### Plans

- A temporary copy may run on any host that has or can fetch its software, including the service's
  own home, and hosts with memory to spare are preferred. It counts as helping if a later step of
  the plan can't do without it, though another plan might need fewer.
- The plan doesn't go around a late host, so whatever needs its services or its disk waits for it.
- The planner first tries to get every service home, and then, if memory keeps some down, to get the
  most home. Each search has an `--effort` of its own, and finishes with quick choices if that runs
  out. The best plan is kept, and is said to be cut short unless a better one has been ruled out.
- Between plans that bring equally many home, the choice may go either way, and may change with the
  file's order. The same file and `--effort` always give the same plan.
- In a blocked site, every service that can start beside the plan's copies does, even if the search
  was cut short. A temporary copy whose replacement is blocked stays for good.
- Stand-ins come last in the plan. They're tried in the file's order, and one that waits for another
  is tried again afterward. Each goes to a host that already has its software if it can, and among
  those to the one with the most room. A host whose copies don't all fit at once takes none, not
  even one of 0 MB.
- If a search was cut short, a stand-in may turn out to let a blocked service start. That service
  then joins the plan, along with the copies that it needs, and the stand-ins are chosen again.

### Hosts

- A copy is ready a second after it starts at the earliest, even if its `startup_seconds` is 0.
- Needs are only for startup. A running service carries on if a need goes down.
- A crash loses everything but the disk, which keeps fetched software and never fills up.
- A report of readiness, or of a wait, counts for 20 seconds after the message that it answers was
  sent. So a service may start on a need that has just crashed, or be stopped for the sake of a host
  that has, and recovery stalls while round trips take longer than that.
- A host that has just booted waits up to 10 seconds to hear from a service's home, unless that's
  dead, before it starts a temporary copy. After it has heard that the service runs, silence alone
  never starts one.
- A replacement "is serving" if it reported so after the handover began. If it's lost after that
  report, the temporary copy may still stop, and is started again when the loss is reported.
- A handover waits for a host that might use the copy from the moment that a report from it arrives,
  even partway through. It then waits however long that host is off or cut off, and even after the
  copy's own host has crashed. It goes ahead without a host that woke but never got through.

### Lent memory

- While a host holds or sets aside memory for several temporary copies, all of its services that
  come after one that doesn't fit wait too, or are stopped. Beside one, only those that don't fit
  are. A copy of 0 MB isn't counted.
- A temporary copy that fits starts even if nothing waits for it, unless the memory was just freed
  for another copy. Each copy that doesn't fit waits 15 seconds of its own before services are
  stopped for it, and a temporary copy's count begins again whenever nothing is reported to wait.
- Something waits for a temporary copy if it's trying to start, the copy may serve it, and it lacks
  that need, or software that the copy supplies. A service is trying whenever it doesn't run, even
  if it lacks other things too, and so is a temporary copy whose replacement isn't known to run.

### Reports of a blocked site

- One loop is shown for each group of services that wait for each other. The rest of the group is
  under "Also blocked", where nothing is said about temporary copies.
- A service is said to wait for memory only if it waits for nothing else, so one of a loop's "other
  waits" may not be shown. It doesn't wait for a stand-in that serves it, but may be said to wait
  for that stand-in's memory, though it would stay down without the stand-in too.
- A service in a loop is said to lack room if it would get home were its temporary copy to take no
  memory, with the other temporary copies planned afresh. That comes before any other reason, unless
  the copy already runs, and each such question has an `--effort` of its own.
  - Where it competes with other services for memory, it's enough that the planner would then bring
    it home, or that a plan is found that does so and recovers more services than the present one.
    So in a tie, the report may blame room or say that a copy wouldn't be enough. It names no rival.
  - If the plan's own search was cut short, room is blamed only where a plan is found that recovers
    more services with that room, and no host could hold the copy beside that plan's other temporary
    copies.
