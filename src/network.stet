// The simulated network, which holds each letter until it arrives.
import random
import ./messages { Letter }

const max_latency = 50ms
const max_lateness = 5m

// It's below 100, since the controller keeps trying until its cleanup gets through.
pub type Percent = Int where 0 <= it <= 99

// The chance that each of these befalls a letter.
pub data Flaws { loss: Percent = 0, duplicates: Percent = 0, late: Percent = 0 }

pub type Network {
  flaws: Flaws,
  rng: random.Rng,
  in_flight: Heap<Delivery> = Heap(),
  sent: Int = 0,
}

// `number` breaks ties, so that a seed always gives the same night.
type Delivery { arrives: Duration, number: Int, letter: Letter }

fn arrives_first(a: Delivery, b: Delivery) -> Bool { (a.arrives, a.number) < (b.arrives, b.number) }

pub fn Network.new(flaws: Flaws, rng: random.Rng) -> Network { Network { flaws, rng } }

pub fn Network.send(edit self, now: Duration, take letter: Letter) {
  if @happens(@flaws.loss) { return }
  if @happens(@flaws.duplicates) { @carry(now, letter) }
  @carry(now, letter)
}

fn Network.happens(edit self, chance: Percent) -> Bool { @rng.below(100) < chance }

fn Network.carry(edit self, now: Duration, take letter: Letter) {
  longest = if @happens(@flaws.late) { max_lateness } else { max_latency }
  arrives = now + 1ms * @rng.between(1, longest.ms())
  @sent += 1
  @in_flight.push(Delivery { arrives, number: @sent, letter }, arrives_first)
}

// Returns the next letter and the time that it arrives, if that's before `end`.
pub fn Network.next_before(edit self, end: Duration) -> (Duration, Letter)? {
  if (try @in_flight.peek()).arrives >= end { return none }
  Delivery { arrives, letter, .. } = try @in_flight.pop(arrives_first)
  (arrives, letter)
}
