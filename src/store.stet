// The node that holds the permanent files, which all the servers share.
//
// It has one rule: carry out a request only if its stamp is later than any before it. That makes a
// repeated request harmless. It also means that a cleanup, which has a new ticket, shuts out the
// server that had the old one.
import ./files { Disk, Lengths, Operation, Outcome }
import ./messages { Message, Stamp }

pub type Store { pub readonly disk: Disk, pub readonly latest: Served? }
pub data Served { stamp: Stamp, outcome: Outcome }

pub fn Store.new(lengths: Lengths) -> Store { Store { disk: Disk(lengths), latest: none } }

// Returns the reply.
pub fn Store.serve(edit self, stamp: Stamp, operation: Operation) -> Message {
  // A request under an earlier ticket, or a repeat of one that was served, changes nothing.
  claim if old @latest is some(latest) and is_spent(stamp, latest.stamp) {
    identical(self, old self)
  }

  // Once a request has been served, its stamp and all those before it stay spent.
  claim @latest is some(latest) and is_spent(stamp, latest.stamp)
  claim if old @latest is some(before) {
    @latest is some(latest) and is_spent(before.stamp, latest.stamp)
  }

  // A request that isn't spent is carried out exactly, and answered with its true outcome.
  claim if not (old @latest is some(latest) and is_spent(stamp, latest.stamp)) {
    @latest is some(served)
      and served.stamp == stamp
      and files.is_applied(old @disk, operation, @disk, served.outcome)
  }

  // Only the request that was served last is ever answered, and always in the same way.
  claim @latest is some(served)
    and if served.stamp == stamp {
      result is :answer(answered, outcome) and answered == stamp and outcome == served.outcome
    } else {
      result is :refusal(refused) and refused == stamp
    }

  if @latest is some(latest) {
    if stamp == latest.stamp { return :answer(stamp, latest.outcome) }
    if is_before(stamp, latest.stamp) { return :refusal(stamp) }
  }

  outcome = @disk.apply(operation)
  @latest = Served { stamp, outcome }
  :answer(stamp, outcome)
}

spec fn is_spent(stamp: Stamp, latest: Stamp) -> Bool {
  stamp.ticket <= latest.ticket
    and (stamp.ticket < latest.ticket or stamp.sequence <= latest.sequence)
}

fn is_before(a: Stamp, b: Stamp) -> Bool {
  a.ticket < b.ticket or (a.ticket == b.ticket and a.sequence < b.sequence)
}
