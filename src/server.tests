import ./checkpoints { Checkpoint }
import ./files { File, Lengths }
import ./helpers { job_of }

const scratch = File.temporary("T")
const log = File.plain("LOG")
const first_stamp = Stamp { ticket: 1, sequence: 0 }

fn new_server() -> Server { Server(Life { server: 0, boot: 1 }) }

// Orders the last of these steps.
fn order(ticket: Ticket, steps: Str, temporaries: Lengths = Map(), boot: Int = 1) -> Message {
  step = job_of(steps).steps.last() else panic("there's no step")
  :order(ticket, Order { boot, job: "J", step, temporaries })
}

// Gives the server a message, or else a tick, and returns what it sends.
fn Server.sends(edit self, now: Duration, message: Message? = none) -> List<Message> {
  var out = Outbox { from: :server(0) }
  if message is some(received) { @receive(now, received, edit out) } else { @tick(now, edit out) }
  out.letters.map(letter => letter.message)
}

test "a step sends heartbeats, and then one notice with the lengths that it left" {
  var server = new_server()
  expect server.sends(0s, order(1, "step A 8s; create &&T 7")) == [:heartbeat(1)]
  expect server.sends(4s) == []
  expect server.sends(5s) == [:heartbeat(1)]
  expect server.sends(8s) == [:finished(1, Map.of_pairs([(scratch, 7)]))]
  expect server.sends(20s) == []
}

test "an order is ignored if it's a repeat, out of date or for an earlier life" {
  var server = new_server()
  _ = server.sends(0s, order(5, "step A 1s"))
  _ = server.sends(1s)
  expect server.sends(2s, order(each(4, 5), "step A 1s")) == []
  expect server.sends(2s, order(6, "step A 1s", boot: 0)) == []
}

test "a request is repeated until the store answers" {
  var server = new_server()
  request = Message.request(first_stamp, :read(log))
  expect server.sends(0s, order(1, "step A 1s; read LOG")) == [request, :heartbeat(1)]
  expect server.sends(1s) == [request]
  expect server.sends(1s, :answer(first_stamp, :checksum(9))) == [:finished(1, Map())]
}

test "a step stops when the store refuses it" {
  var server = new_server()
  _ = server.sends(0s, order(1, "step A 1s; read LOG"))
  _ = server.sends(0s, :refusal(first_stamp))
  expect server.sends(10s) == []
}

test "a partial append to a temporary file is cut back before the step repeats" {
  var server = new_server()
  _ = server.sends(0s, order(1, "step A 4s; create &&T 10"))
  _ = server.sends(4s)
  steps = "step A 4s; create &&T 10; step B 4s; append &&T 8"
  _ = server.sends(4s, order(2, steps, Map.of_pairs([(scratch, 10)])))
  _ = server.sends(6s)
  expect server.disk.files[scratch].size == 14
  _ = server.sends(6s, order(3, steps, Map.of_pairs([(scratch, 10)])))
  expect server.sends(10s) == [:finished(3, Map.of_pairs([(scratch, 18)]))]
}

// Gives the server a message, or else a tick, and describes any checkpoints that it sends word of.
fn Server.takes(edit self, now: Duration, message: Message? = none) -> List<Text> {
  @sends(now, message).filter_map(sent => {
    :checkpoint(_, taken) = sent else return none
    "{taken.number}: {taken.lengths.map((file, length) => "{file} {length}").join(", ")}"
  })
}

fn appended(sequence: Int, length: Size) -> Message {
  :answer(Stamp { ticket: 1, sequence }, :length(log, length))
}

test "a step sends word of each checkpoint once, and goes on writing between them" {
  var server = new_server()
  _ = server.sends(0s, order(1, "step A 12s; checkpoint 4s; create &&T 25"))
  var words = List<Text>(), lengths = List<Size>()
  for second in 1..=13 {
    words += server.takes(1s * second).map(word => "{second}s, {word}")
    lengths.push(server.disk.files[scratch].size)
  }

  expect words == ["4s, 1: &&T 8", "8s, 2: &&T 16"]
  expect lengths == [2, 4, 6, 8, 10, 12, 14, 16, 18, 20, 22, 25, 25]
}

test "word of a checkpoint waits for the store, and a step that's behind catches up" {
  var server = new_server()
  _ = server.sends(0s, order(1, "step A 20s; checkpoint 4s; append LOG 20"))
  expect server.takes(4s) == [] and server.takes(13s) == []
  expect server.takes(13s, appended(0, 14)) == ["1: LOG 14"]
  expect server.takes(14s) == []
  expect server.takes(14s, appended(1, 24)) == ["3: LOG 22"]
}

test "a checkpoint just before a step's end is still taken" {
  var server = new_server()
  _ = server.sends(0s, order(1, "step A 1000001us; checkpoint 1s; create &&T 9"))
  expect server.takes(2s) == ["1: &&T 8"] and server.run is none
}

// Ticks at each second from `start` until the step ends. Returns its checkpoints, and how long it
// took.
fn Server.run_step(edit self, start: Duration) -> (List<Checkpoint>, Duration) {
  var taken = List<Checkpoint>(), now = start
  while @run is not none {
    now += 1s
    for sent in @sends(now) {
      if sent is :checkpoint(_, checkpoint) { taken.push(checkpoint) }
    }
  }

  (taken, now - start)
}

test "a resumed step takes the time that's left, and writes the same, even to a file that it reads" {
  var server = new_server()
  first = "step A 1s; create &&T 10"
  _ = server.sends(0s, order(1, first))
  _ = server.sends(1s)
  step = job_of("{first}; step B 10s; checkpoint 3s; read &&T; append &&T 7; create &&U 1").steps[1]
  whole = Order { boot: 1, job: "J", step, temporaries: Map.of_pairs([(scratch, 10)]) }
  _ = server.sends(1s, :order(2, whole))
  (taken, _) = server.run_step(1s)
  expected = server.disk.files

  number = each(1..=3)
  checkpoint = taken[number - 1]
  rest = Order { ..whole, temporaries: checkpoint.lengths, resumes_from: checkpoint }
  _ = server.sends(1m, :order(3, rest))
  expect server.disk.files[scratch].size == [12, 14, 16][number - 1]
  (later, took) = server.run_step(1m)
  expect later == taken[number..] and took == 10s - 3s * number
  expect server.disk.files == expected
}
