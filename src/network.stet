// The simulated network, which holds each letter until it arrives.
import random
import ./messages { Letter }

const max_latency = 50ms

pub type Network { rng: random.Rng, in_flight: Heap<Delivery> = Heap(), sent: Int = 0 }

// `number` breaks ties, so that a seed always gives the same night.
type Delivery { arrives: Duration, number: Int, letter: Letter }

fn arrives_first(a: Delivery, b: Delivery) -> Bool { (a.arrives, a.number) < (b.arrives, b.number) }

pub fn Network.new(rng: random.Rng) -> Network { Network { rng } }

pub fn Network.send(edit self, now: Duration, take letter: Letter) {
  arrives = now + 1ms * @rng.between(1, max_latency.ms())
  @sent += 1
  @in_flight.push(Delivery { arrives, number: @sent, letter }, arrives_first)
}

// Returns the next letter and the time that it arrives, if that's before `end`.
pub fn Network.next_before(edit self, end: Duration) -> (Duration, Letter)? {
  if (try @in_flight.peek()).arrives >= end { return none }
  Delivery { arrives, letter, .. } = try @in_flight.pop(arrives_first)
  (arrives, letter)
}
