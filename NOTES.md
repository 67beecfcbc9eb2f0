# Notes

## Open questions about the spec

- **What if a replacement dies just as its temporary copy stops?** No host can know that another is
  alive at this instant. We take "is serving" to mean that the replacement reported so after the
  handover began. If it's lost after that report, the temporary copy may still stop, and is started
  again when the loss is reported.
- **May a permanent copy be stopped to make room?** The spec only protects temporary copies. After a
  further crash, a temporary copy may need memory that has since gone back to the host's own
  services. We stop those for a while, since the loop would otherwise stay blocked for good.
- **Can a host stay dead?** We assume that every host wakes in the end. Recovery waits for a silent
  host and doesn't plan around it. To plan without a host, take it out of the site file.
- **Are needs only for startup?** We assume so. A running service carries on if a need goes down.

## Rules that must always hold

1. A service starts only on a host that has its software.
2. A service starts only after each of its startup needs has been reported ready.
3. A temporary copy stays until its replacement is serving and its dependents have switched.
4. No host's memory is overcommitted, even while both copies of a service run.
5. An emergency mode is never relied on by a service that it doesn't serve.
6. If the plan brings a service back, so do the hosts, in whatever order they wake, once they stop
   crashing and enough messages get through.
7. The report never calls a site recovered when it isn't, and a loop that it names is really there.
