# Notes

## Rules that must always hold

1. A service starts only on a host that has its software.
2. A service starts only after each of its startup needs has been reported ready.
3. A temporary copy stays until its replacement is serving and its dependents have switched.
4. No host's memory is overcommitted, even while both copies of a service run.
5. An emergency mode is never relied on by a service that it doesn't serve.
6. If the plan brings a service back, so do the hosts, in whatever order they wake, once they stop
   crashing and enough messages get through.
7. The report never calls a site recovered when it isn't, and a loop that it names is really there.
8. A loop in the report explains each of its services exactly once.
9. Every temporary copy in a plan, other than a stand-in, helps some permanent copy to start,
   directly or through other temporary copies.
10. The report never says that a temporary copy wouldn't be enough when room for that copy alone
    would bring its service home.
11. Unless the report says that the search was cut short, no plan within README.md's two limits on
    memory brings more services home, in whatever order the file lists things.
12. Any seed that `drill` names can be repeated by `run`.
13. A service is stopped for memory only if stopping it frees some.
14. Nothing runs on a dead host, and the living hosts never wait for one.
15. A stand-in never keeps another service from getting home.
16. Each line of `risks` agrees with `plan` for the same dead hosts.
17. A lost service is in no loop, and isn't listed as blocked.
18. Once a handover has begun, it never waits for a host that hasn't woken yet.
19. However late a host wakes, it gets all that the plan promises it.
20. A service is never stopped for a temporary copy that nothing waits for, and never at all in a
    run without crashes.
21. The report never gives a guess about room as a fact.

## Other rules that a user would notice

- A replacement "is serving" if it reported so after the handover began, since no host can know that
  another is alive at this instant. If it's lost after that report, the temporary copy may still
  stop, and is started again when the loss is reported.
- After a further crash, a temporary copy may need memory that has since gone back to the host's own
  services. Those are stopped for a while, but only if a host reports that something waits for the
  copy. A temporary copy that fits starts anyway, unless the memory was just freed for another copy.
- Something waits for a temporary copy if it's trying to start, the copy may serve it, and it lacks
  that need, or software that the copy supplies. A service is trying whenever it doesn't run, even
  if it lacks other things too, and so is a temporary copy whose replacement isn't known to run.
- Every host that `--dead` doesn't name is taken to wake in the end. The plan doesn't go around a
  late one, so whatever needs its services or its disk waits for it.
- A seed repeats a run only with the same dead hosts.
- Stand-ins come last in the plan. They're tried in the file's order, and one that waits for another
  is tried again afterward. Each goes to a host that already has its software if it can, and among
  those to the one with the most room.
- A host that lends memory until a handover may have more copies in the plan than fit at once. It
  then takes no stand-in, not even one of 0 MB.
- If a search was cut short, a stand-in may turn out to let a blocked service start. That service
  then joins the plan, along with the copies that it needs, and the stand-ins are chosen again.
- A blocked service that a stand-in serves no longer waits for it. It may be said to wait for the
  memory that this stand-in holds, though it would stay down without the stand-in too.
- A host sets aside memory for each of its temporary copies from the beginning until that copy's
  handover, so two never take turns with the same memory. A crash can call for the first again while
  the second may not stop, and both would be stuck.
- A copy is ready a second after it starts at the earliest, even if its `startup_seconds` is 0.
- Needs are only for startup. A running service carries on if a need goes down.
- A site is refused if a host's own services don't fit in its memory together, if a name is unknown
  or used twice, or if the JSON has a field that isn't known. A name is one word.
- A temporary copy counts as helping if a later step of the plan can't do without it. Another plan
  might need fewer. It may run on any host that has or can fetch its software, including the
  service's own home.
- Hosts with memory to spare are preferred for a temporary copy. Otherwise some of the host's own
  services wait until the handover. While it holds or sets aside memory for just one temporary copy,
  they get the rest in the plan's order, and only those that don't fit wait, or are stopped for it.
  With several copies, so do all that come after one that doesn't fit. A copy of 0 MB isn't counted.
- In a blocked site, every service that can start beside the plan's copies does, even if the search
  was cut short. A temporary copy whose replacement is blocked stays for good.
- Between plans that bring equally many home, the choice may go either way, and may change with the
  file's order. The same file and `--effort` always give the same plan.
- A service is said to wait for memory only if it waits for nothing else, so one of a loop's "other
  waits" may not be shown.
- One loop is shown for each group of services that wait for each other. The rest of the group is
  under "Also blocked", where nothing is said about temporary copies.
- A service in a loop is said to lack room if it would get home were its temporary copy to take no
  memory, with the other temporary copies planned afresh. That comes before any other reason, unless
  the copy already runs. Where it competes with other services for memory, it's enough that the
  planner would then bring it home, or that a plan is found that does so and recovers more services
  than the present one. So where services tie for memory, the report may blame room or say that a
  copy wouldn't be enough. It names no rival.
- Each such question has an `--effort` of its own, and is left open if that runs out. If the plan's
  own search was cut short, room is blamed only where a plan is found that recovers more services
  with that room, and no host could hold the copy beside that plan's other temporary copies.
- The planner first tries to get every service home, and then, if memory keeps some down, to get the
  most home. Each search has an `--effort` of its own, and finishes with quick choices if that runs
  out. The best plan is kept, and the report says that the search was cut short unless a better one
  has been ruled out. The exit code is still 1.
- A crash loses everything but the disk, which keeps fetched software and the hosts that have been
  heard from since the blackout. Disks never fill up.
- A report of readiness, or of a wait, counts for 20 seconds after the message that it answers was
  sent. So a service may start on a need that has just crashed, or be stopped for the sake of a host
  that has, and recovery stalls while round trips take longer than that.
- A host that has just booted waits up to 10 seconds to hear from a service's home, unless that's
  dead, before it starts a temporary copy. After it has heard that the service runs, silence alone
  never starts one.
- Each copy waits 15 seconds of its own for memory before permanent copies are stopped for it.
  A temporary copy's count begins again whenever nothing is reported to wait for it.
- A handover waits for a host that might use the temporary copy only once a report from it has
  reached the copy's host, even if that's partway through the handover. So it also goes ahead
  without a host that woke but never got through, which can't be using the copy.
- A host that has been heard from is waited for however long it's then off or cut off, even after
  the copy's own host has crashed, since it may still be using the copy.
- A run ends once every outage is over and every copy is in its final state. A crash of a host
  that's already off can only keep it off for longer.
- If `--wake` names a host twice, the last counts.
- A closed pipe, as with `| head`, ends the command quietly with exit code 141.
