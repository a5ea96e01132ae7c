// The node that runs steps. It keeps temporary files on its own disk, and asks the store for the
// rest. A crash takes all of its state.
import ./files { Disk, File, Operation, Outcome, Record }
import ./messages { Letter, Life, Message, Order, Outbox, Stamp, Ticket }
import ./work { Work }

const heartbeat_interval = 5s

pub type Server {
  pub readonly life: Life,
  pub readonly latest_ticket: Ticket = 0,
  job: Text? = none,  // The temporary files belong to this job.
  disk: Disk = Disk(Map()),
  run: Run? = none,
}
  claim if @run is some(run) { run.stamp.ticket == @latest_ticket }
  claim every method { @life == old @life }

type Run {
  work: Work,
  stamp: Stamp,                // This is for the current request, or else the next one.
  request: Operation? = none,  // The store hasn't answered this yet.
  ends: Duration,
  next_heartbeat: Duration,
}

pub fn Server.new(life: Life) -> Server { Server { life } }

pub fn Server.receive(edit self, now: Duration, message: Message, edit out: Outbox) {
  // A step only begins on a new order for this life of the server, and it's that order's step, from
  // that order's checkpoint.
  claim before Work.new(job, step, _, resumes_from) {
    message is :order(ticket, order)
      and is_new(ticket, order, old self)
      and job == order.job
      and step == order.step
      and resumes_from == order.resumes_from
  }

  // Before it touches a file, its temporary files are back at the lengths in the order.
  claim before Server.advance(server, _, _) {
    if message is :order(ticket, order) and is_new(ticket, order, old self) {
      server.latest_ticket == ticket and is_cut_back(old self, order, server)
    }
  }

  claim never uses Disk.apply except [Server.advance]

  // It only gets a ticket from a new order, so an old order stays old, and its work stays shut out.
  claim if message is :order(ticket, order) and is_new(ticket, order, old self) {
    @latest_ticket == ticket
  } else {
    @latest_ticket == old @latest_ticket
  }

  claim @has_sent_what_it_may(old out, out)

  match message {
    :roll_call(ticket) => out.send(:controller, :present(ticket, @life))
    :order(ticket, order) => if @accepts(ticket, order) { @begin(now, ticket, order) }
    :answer(stamp, outcome) => if edit @run is some(run) and run.stamp == stamp {
      run.answered(outcome)
    }
    :refusal(stamp) => if @run?.stamp == stamp {
      out.note(:shut_out(@life.server))
      @run = none
    }
    :present(_, _) | :heartbeat(_) | :checkpoint(_, _) | :finished(_, _) | :request(_, _) =>
      panic("not for a server")
  }

  @advance(now, edit out)
}

spec fn is_new(ticket: Ticket, order: Order, server: Server) -> Bool {
  order.boot == server.life.boot and ticket > server.latest_ticket
}

// Whether each new letter is true to this life, and to the ticket of the last order that it began.
spec fn Server.has_sent_what_it_may(self, before: Outbox, after: Outbox) -> Bool {
  every index in before.letters.size..after.letters.size { @may_send(after.letters[index]) }
}

spec fn Server.may_send(self, letter: Letter) -> Bool {
  match (letter.to, letter.message) {
    (:controller, :present(_, life)) => life == @life
    (:controller, :heartbeat(ticket) | :checkpoint(ticket, _) | :finished(ticket, _)) =>
      ticket == @latest_ticket
    (:store, :request(stamp, _)) => stamp.ticket == @latest_ticket
    else => false
  }
}

// Whether each of the order's temporary files has just its first records, and the job's others are
// as they were. An earlier job's are gone.
spec fn is_cut_back(before: Server, order: Order, after: Server) -> Bool {
  after.job == order.job and every file: File {
    found = if before.job == order.job { before.disk.files.get(file) } else { none }
    match order.temporaries.get(file) {
      none => after.disk.files.get(file) == found
      some(length) => is_prefix(after.disk.files.get(file), found, length)
    }
  }
}

spec fn is_prefix(kept: List<Record>?, whole: List<Record>?, length: Size) -> Bool {
  whole is some(records)
    and length <= records.size
    and kept is some(first)
    and first == records[..length]
}

pub fn Server.tick(edit self, now: Duration, edit out: Outbox) {
  claim Work.new never called
  claim @latest_ticket == old @latest_ticket
  claim @has_sent_what_it_may(old out, out)

  if edit @run is some(run) {
    if run.request is some(operation) { out.send(:store, :request(run.stamp, operation)) }

    // Only a tick does this, or the answer to a checkpoint's write could move the step's end.
    run.work.keep_pace(now)
  }

  @advance(now, edit out)
}

// An order from before a crash may count on temporary files that are gone.
fn Server.accepts(self, ticket: Ticket, order: Order) -> Bool {
  order.boot == @life.boot and ticket > @latest_ticket
}

// Any step that's still running is dropped, since the controller has given up on it.
fn Server.begin(edit self, now: Duration, ticket: Ticket, order: Order) {
  claim is_cut_back(old self, order, self)

  if @job != order.job { @disk = Disk(Map()) }
  spec found = @disk.files
  for file, length in order.temporaries {
    invariant every other: File {
      if order.temporaries.has(other) and not _rest.has(other) {
        is_prefix(@disk.files.get(other), found.get(other), order.temporaries[other])
      } else {
        @disk.files.get(other) == found.get(other)
      }
    }

    @disk.cut_back(file, length)
  }

  @job = order.job
  @latest_ticket = ticket
  @run = Run {
    work: Work(order.job, order.step, now, order.resumes_from),
    stamp: Stamp { ticket, sequence: 0 },
    ends: now + order.time_left(),
    next_heartbeat: now,
  }
}

fn Run.answered(edit self, outcome: Outcome) {
  @work.complete(outcome)
  @request = none
  @stamp.sequence += 1
}

fn Server.advance(edit self, now: Duration, edit out: Outbox) {
  edit run = @run else return
  while run.request is none and run.work.start_next(now) is some((file, operation)) {
    if file is :temporary(_) {
      run.work.complete(@disk.apply(operation))
    } else {
      out.send(:store, :request(run.stamp, operation))
      run.request = operation
    }
  }

  if run.request is none and run.work.take_checkpoint() is some(checkpoint) {
    out.send(:controller, :checkpoint(run.stamp.ticket, checkpoint))
  }

  if run.request is none and run.work.is_done() and now >= run.ends {
    out.send(:controller, :finished(run.stamp.ticket, run.work.lengths))
    @run = none
  } else if now >= run.next_heartbeat {
    out.send(:controller, :heartbeat(run.stamp.ticket))
    run.next_heartbeat = now + heartbeat_interval
  }
}
