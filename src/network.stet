// A simulated network, which loses, repeats, delays and so reorders what's sent over it.
import random { Rng }
import ./calendar { Minute }
import ./hunt { Positive }

pub type Percent = Int where 0 <= it <= 100

// The defaults are a perfect network, on which every message takes a minute.
pub data Faults { loss: Percent = 0, duplication: Percent = 0, max_delay: Positive = 1 }

type InFlight<T> { arrives_at: Minute, serial: Int, message: T }

pub type Network<T> {
  in_flight: Heap<InFlight<T>>,
  rng: Rng,
  pub readonly sent: Int = 0,
  pub readonly lost: Int = 0,
  pub readonly duplicated: Int = 0,
}

pub fn Network.new<T>(take rng: Rng) -> Network<T> { Network { in_flight: Heap(), rng } }

pub spec fn Network.carries(self, message: T) -> Bool {
  any entry in @in_flight.items() { identical(entry.message, message) }
}

fn arrives_first<T>(a: InFlight<T>, b: InFlight<T>) -> Bool {
  (a.arrives_at, a.serial) < (b.arrives_at, b.serial)
}

pub fn Network.send<T: Copy>(edit self, message: T, now: Minute, faults: Faults) {
  from message
  claim every other: T {
    if @carries(other) { (old self).carries(other) or identical(other, message) }
  }

  @sent += 1
  if @rng.below(100) < faults.loss {
    @lost += 1
    return
  }

  copies = if @rng.below(100) < faults.duplication { 2 } else { 1 }
  @duplicated += copies - 1
  for _ in 0..copies {
    arrives_at = now + @rng.between(1, faults.max_delay)
    @in_flight.push(InFlight { arrives_at, serial: @sent, message }, arrives_first)
  }
}

// Takes the next message that has arrived by now.
pub fn Network.next_arrival(edit self, now: Minute) -> T? {
  // The network makes nothing up.
  claim if result is some(message) { (old self).carries(message) }
  claim every other: T {
    if @carries(other) { (old self).carries(other) }
  }

  if (try @in_flight.peek()).arrives_at > now { return none }
  arrived = try @in_flight.pop(arrives_first)
  take arrived.message
}
