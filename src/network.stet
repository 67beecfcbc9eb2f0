// A simulated network that loses, repeats, delays and so reorders messages.
import random { Rng }
import ./node { Envelope }
import ./site { HostId }

pub type Percent = Int where 0 <= it <= 100
pub type PositiveSeconds = u32 where it >= 1, "must be at least 1"

pub data Conditions { loss: Percent = 0, duplicates: Percent = 0, max_delay: PositiveSeconds = 1 }

// Counts of the messages between different hosts.
pub data Traffic { sent: Int = 0, lost: Int = 0, duplicated: Int = 0 }

pub type Network {
  conditions: Conditions,
  rng: Rng,
  in_flight: Map<Int, List<Envelope>> = Map(),  // By the second that they arrive.
  pub readonly traffic: Traffic = Traffic {},
}

pub fn Network.new(conditions: Conditions, take rng: Rng) -> Network { Network { conditions, rng } }

pub fn Network.send(edit self, now: Int, from: HostId, take envelope: Envelope) {
  if envelope.to == from { return @in_flight.get_or_insert(now + 1, []).push(envelope) }

  @traffic.sent += 1
  if @rng.below(100) < @conditions.loss {
    @traffic.lost += 1
    return
  }

  if @rng.below(100) < @conditions.duplicates {
    @traffic.duplicated += 1
    @carry(now, envelope)
  }

  @carry(now, envelope)
}

fn Network.carry(edit self, now: Int, take envelope: Envelope) {
  arrival = now + @rng.between(1, @conditions.max_delay)
  @in_flight.get_or_insert(arrival, []).push(envelope)
}

pub fn Network.take_arrivals(edit self, now: Int) -> List<Envelope> {
  var arrivals = @in_flight.swap_remove(now) else []
  @rng.shuffle(edit arrivals)
  arrivals
}
