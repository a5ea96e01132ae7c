// The node that holds the permanent files, which all the servers share.
//
// It has one rule: carry out a request only if its stamp is later than any before it. That makes a
// repeated request harmless. It also means that a cleanup, which has a new ticket, shuts out the
// server that had the old one.
import ./files { Disk, Lengths, Operation, Outcome }
import ./messages { Message, Stamp }

pub type Store { pub readonly disk: Disk, pub readonly latest: Served? }
pub data Served { stamp: Stamp, outcome: Outcome }

pub fn Store.new(lengths: Lengths) -> Store { Store { disk: Disk(lengths), latest: none } }

// Returns the reply.
pub fn Store.serve(edit self, stamp: Stamp, operation: Operation) -> Message {
  if @latest is some(latest) {
    if stamp == latest.stamp { return :answer(stamp, latest.outcome) }
    if is_before(stamp, latest.stamp) { return :refusal(stamp) }
  }

  outcome = @disk.apply(operation)
  @latest = Served { stamp, outcome }
  :answer(stamp, outcome)
}

fn is_before(a: Stamp, b: Stamp) -> Bool {
  a.ticket < b.ticket or (a.ticket == b.ticket and a.sequence < b.sequence)
}
