// The node that holds the permanent files, which all the servers share.
//
// It has one rule: carry out a request only if its stamp is later than any before it. That makes a
// repeated request harmless. It also means that a cleanup, which has a new ticket, shuts out the
// server that had the old one.
import ./files { Disk, Lengths, Operation, Outcome }
import ./messages { Message, Stamp }

pub type Store { pub readonly disk: Disk, pub readonly latest: Served? }
pub data Served { stamp: Stamp, outcome: Outcome }

pub fn Store.new(lengths: Lengths) -> Store { Store { disk: Disk(lengths), latest: none } }

// Returns the reply.
pub fn Store.serve(edit self, stamp: Stamp, operation: Operation) -> Message {
  // A request under an earlier ticket, or a repeat of one that was served, changes nothing.
  claim if old @latest is some(latest) and is_spent(stamp, latest.stamp) {
    identical(self, old self)
  }

  // Once a request has been served, its stamp and all those before it stay spent.
  claim @latest is some(latest) and is_spent(stamp, latest.stamp)
  claim if old @latest is some(before) {
    @latest is some(latest) and is_spent(before.stamp, latest.stamp)
  }

  // A cleanup that isn't spent is carried out exactly.
  claim if operation is :restore(restores)
      and not (old @latest is some(latest) and is_spent(stamp, latest.stamp)) {
    files.is_restored(old @disk, restores, @disk)
  }

  if @latest is some(latest) {
    if stamp == latest.stamp { return :answer(stamp, latest.outcome) }
    if is_before(stamp, latest.stamp) { return :refusal(stamp) }
  }

  outcome = @disk.apply(operation)
  @latest = Served { stamp, outcome }
  :answer(stamp, outcome)
}

spec fn is_spent(stamp: Stamp, latest: Stamp) -> Bool {
  stamp.ticket <= latest.ticket
    and (stamp.ticket < latest.ticket or stamp.sequence <= latest.sequence)
}

fn is_before(a: Stamp, b: Stamp) -> Bool {
  a.ticket < b.ticket or (a.ticket == b.ticket and a.sequence < b.sequence)
}
