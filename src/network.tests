// Sends a thousand letters at once, and returns when each arrives.
fn arrivals(flaws: Flaws) -> List<Duration> {
  var network = Network(flaws, random.new(1)), times = List<Duration>()
  for _ in 0..1000 {
    network.send(0s, Letter { from: :server(0), to: :controller, message: :heartbeat(1) })
  }

  while network.next_before(1h) is some((time, _)) { times.push(time) }
  expect times.is_sorted()
  times
}

test "each flaw affects about its share of the letters" {
  sound = arrivals(Flaws {})
  expect sound.size == 1000 and sound.all(time => 0s < time <= 50ms)
  expect 650 < arrivals(Flaws { loss: 30 }).size < 750
  expect 1250 < arrivals(Flaws { duplicates: 30 }).size < 1350
  expect 250 < arrivals(Flaws { late: 30 }).count(time => time > 50ms) < 350
}
