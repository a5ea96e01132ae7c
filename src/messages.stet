// All that the nodes can say to each other. Any message may be lost, repeated or late.
import ./checkpoints { Checkpoint }
import ./events { Event }
import ./files { File, Lengths, Operation, Outcome }
import ./jobs { Step }

pub type Node = controller | store | server(Size)

// The controller gives a higher ticket to each new thing that it asks for.
pub type Ticket = Int

// A request's place in the night: the ticket that it's made under, and its position among that
// ticket's requests. Each sender waits for an answer before it moves on to its next stamp.
pub data Stamp { ticket: Ticket, sequence: Int }

// One life of a server, from a start to a crash. Its temporary files last no longer.
pub data Life { server: Size, boot: Int }

pub data Order {
  boot: Int,  // It's only for this life of the server.
  job: Text,
  step: Step<File>,
  temporaries: Lengths,  // These are the recorded lengths of those that should exist by now.
  resumes_from: Checkpoint? = none,
}

pub fn Order.time_left(self) -> Duration {
  checkpoint = @resumes_from else return @step.takes
  @step.takes - checkpoints.work_at(@step, checkpoint.number)
}

pub type Message =
  // Between the controller and a server:
  | roll_call(Ticket)
  | present(Ticket, Life)
  | order(Ticket, Order)
  | heartbeat(Ticket)
  | checkpoint(Ticket, Checkpoint)  // This is only sent once, when its records are in the files.
  | finished(Ticket, Lengths)       // This is the completion notice, and it's only sent once.
  // Between the store and the others:
  | request(Stamp, Operation)
  | answer(Stamp, Outcome)
  | refusal(Stamp)  // The store has moved on from this stamp.

pub data Letter { from: Node, to: Node, message: Message }

// What a node sends while it handles one message, or one tick of its clock.
pub data Outbox { from: Node, letters: List<Letter> = [], events: List<Event> = [] }

pub fn Outbox.send(edit self, to: Node, take message: Message) {
  @letters.push(Letter { from: @from, to, message })
}

pub fn Outbox.note(edit self, take event: Event) { @events.push(event) }
