// All that the nodes can say to each other. Any message may be lost, repeated or late.
import ./files { Operation, Outcome }

pub type Node = controller | store | server(Size)

// The controller gives a higher ticket to each new thing that it asks for.
pub type Ticket = Int

// A request's place in the night: the ticket that it's made under, and its position among that
// ticket's requests. Each sender waits for an answer before it moves on to its next stamp.
pub data Stamp { ticket: Ticket, sequence: Int }

pub type Message =
  | request(Stamp, Operation)
  | answer(Stamp, Outcome)
  | refusal(Stamp)  // The store has moved on from this stamp.

pub data Letter { from: Node, to: Node, message: Message }
