# Notes

## Open questions about the spec

- **In a blocked site, who gets the memory that's left?** Where a temporary copy stays for good and
  its host has room for only some of its own services, the first in the site file usually wins. With
  room for either wiki or login, and 50 services that need login, 1 of 53 comes home if wiki is
  listed first, and 51 if login is. The report doesn't say that there was a choice. The alternative
  is to search for the greatest number, at some cost in `--effort`, or to let a site give
  priorities.
- **May a plan stop a permanent copy to lend its memory?** Hosts do so after a crash, but a plan
  never does. Say that a fills its host, b needs a, and the temporary copy of x can only run on a's
  host and can't hand over without b. Starting a and b, and then stopping a for a while, would
  recover the site. It's reported as blocked for lack of room. The alternative is to plan such
  stops.
- **Does a service lack room if, given that room, it would still have to win other memory from a
  rival?** The report says so in the cases that are listed below, which settle a tie either way. So
  it can blame room though a new plan would favor the rival, or say "wouldn't be enough" though an
  equally good plan would bring the service home. The alternative is a sentence that names the
  rival.

## Rules that must always hold

1. A service starts only on a host that has its software.
2. A service starts only after each of its startup needs has been reported ready.
3. A temporary copy stays until its replacement is serving and its dependents have switched.
4. No host's memory is overcommitted, even while both copies of a service run.
5. An emergency mode is never relied on by a service that it doesn't serve.
6. If the plan brings a service back, so do the hosts, in whatever order they wake, once they stop
   crashing and enough messages get through.
7. The report never calls a site recovered when it isn't, and a loop that it names is really there.
8. A loop in the report explains each of its services exactly once.
9. Every temporary copy in a plan helps some permanent copy to start, directly or through other
   temporary copies.
10. The report never says that a temporary copy wouldn't be enough when room for that copy alone
    would bring its service home.

## Other rules that a user would notice

- A replacement "is serving" if it reported so after the handover began, since no host can know that
  another is alive at this instant. If it's lost after that report, the temporary copy may still
  stop, and is started again when the loss is reported.
- After a further crash, a temporary copy may need memory that has since gone back to the host's own
  services. Those are stopped for a while, since the loop would otherwise stay blocked for good.
- Every host is taken to wake in the end. Recovery waits for a silent host and doesn't plan around
  it. To plan without a host, take it out of the site file.
- A host sets aside memory for each of its temporary copies from the beginning until that copy's
  handover, so two never take turns with the same memory. A crash can call for the first again while
  the second may not stop, and both would be stuck.
- A copy is ready a second after it starts at the earliest, even if its `startup_seconds` is 0.
- Needs are only for startup. A running service carries on if a need goes down.
- A site is refused if a host's own services don't fit in its memory together, if a name is unknown
  or used twice, or if the JSON has a field that isn't known. A name is one word.
- A temporary copy counts as helping if a later step of the plan can't do without it. Another plan
  might need fewer. It may run on any host that has or can fetch its software, including the
  service's own home.
- Hosts with memory to spare are preferred for a temporary copy. Otherwise the host's own services
  wait until the handover, the last in the plan first.
- In a blocked site, every service that can start beside the plan's copies does. Other copies, or
  another order, may bring more home, even if the search wasn't cut short. A temporary copy whose
  replacement is blocked stays for good.
- A service is said to wait for memory only if it waits for nothing else, so one of a loop's "other
  waits" may not be shown.
- One loop is shown for each group of services that wait for each other. The rest of the group is
  under "Also blocked", where nothing is said about temporary copies.
- A service in a loop is said to lack room if it would get home were its temporary copy to take no
  memory, with the other temporary copies planned afresh. That comes before any other reason, unless
  the copy already runs. Where it competes with other services for memory, it's enough that the
  planner would then bring it home, or that a plan is found that does so and recovers more services
  than the present one.
- Each such question has an `--effort` of its own. If that runs out before room is ruled out, room
  is blamed.
- If the planner runs out of `--effort` with services still down, it makes a few quick passes and
  keeps the best plan. If some are down even then, the report says that the search was cut short,
  since a better plan may exist. The exit code is still 1.
- A crash loses everything but the disk, which keeps fetched software. Disks never fill up.
- A report of readiness counts for 20 seconds after the message that it answers was sent. So a
  service may start on a need that has just crashed, and recovery stalls while round trips take
  longer than that.
- A host that has just booted waits up to 10 seconds to hear from a service's home before it starts
  a temporary copy. After it has heard that the service runs, silence alone never starts one.
- Each copy waits 15 seconds of its own for memory before permanent copies are stopped for it.
- A handover waits for every host that might use the temporary copy, even one that's still off.
- A run ends once every outage is over and every copy is in its final state. A crash of a host
  that's already off can only keep it off for longer.
- If `--wake` names a host twice, the last counts.
- A closed pipe, as with `| head`, ends the command quietly with exit code 141.
