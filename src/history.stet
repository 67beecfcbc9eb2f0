// What happens during a recovery.
import ./site { HostId, Instance, ServiceId }

pub type Change =
  | woke
  | crashed
  | fetched(software: ServiceId, store: Instance)
  | started(Instance, providers: List<Instance>)
  | became_ready(Instance)
  | switched(Instance, provider: Instance)
  | began_handover(Instance)
  | paused_handover(Instance)
  | retired(Instance)
  | evicted(Instance)

// `second` counts from the end of the blackout.
pub data Event { second: Int, host: HostId, change: Change }
