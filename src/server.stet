// The node that runs steps. It keeps temporary files on its own disk, and asks the store for the
// rest. A crash takes all of its state.
import ./files { Disk, Operation, Outcome }
import ./messages { Life, Message, Order, Outbox, Stamp, Ticket }
import ./work { Work }

const heartbeat_interval = 5s

pub type Server {
  pub readonly life: Life,
  pub readonly latest_ticket: Ticket = 0,
  job: Text? = none,  // The temporary files belong to this job.
  disk: Disk = Disk(Map()),
  run: Run? = none,
}

type Run {
  work: Work,
  stamp: Stamp,                // This is for the current request, or else the next one.
  request: Operation? = none,  // The store hasn't answered this yet.
  ends: Duration,
  next_heartbeat: Duration,
}

pub fn Server.new(life: Life) -> Server { Server { life } }

pub fn Server.receive(edit self, now: Duration, message: Message, edit out: Outbox) {
  match message {
    :roll_call(ticket) => out.send(:controller, :present(ticket, @life))
    :order(ticket, order) => if @accepts(ticket, order) { @begin(now, ticket, order) }
    :answer(stamp, outcome) => if edit @run is some(run) and run.stamp == stamp {
      run.answered(outcome)
    }
    :refusal(stamp) => if @run?.stamp == stamp {
      out.note(:shut_out(@life.server))
      @run = none
    }
    :present(_, _) | :heartbeat(_) | :finished(_, _) | :request(_, _) => panic("not for a server")
  }

  @advance(now, edit out)
}

pub fn Server.tick(edit self, now: Duration, edit out: Outbox) {
  if @run is some(run) and run.request is some(operation) {
    out.send(:store, :request(run.stamp, operation))
  }

  @advance(now, edit out)
}

// An order from before a crash may count on temporary files that are gone.
fn Server.accepts(self, ticket: Ticket, order: Order) -> Bool {
  order.boot == @life.boot and ticket > @latest_ticket
}

// Any step that's still running is dropped, since the controller has given up on it.
fn Server.begin(edit self, now: Duration, ticket: Ticket, order: Order) {
  if @job != order.job { @disk = Disk(Map()) }
  for file, length in order.temporaries { @disk.cut_back(file, length) }
  @job = order.job
  @latest_ticket = ticket
  @run = Run {
    work: Work(order.job, order.step, now),
    stamp: Stamp { ticket, sequence: 0 },
    ends: now + order.step.takes,
    next_heartbeat: now,
  }
}

fn Run.answered(edit self, outcome: Outcome) {
  @work.complete(outcome)
  @request = none
  @stamp.sequence += 1
}

fn Server.advance(edit self, now: Duration, edit out: Outbox) {
  edit run = @run else return
  while run.request is none and run.work.start_next(now) is some((file, operation)) {
    if file is :temporary(_) {
      run.work.complete(@disk.apply(operation))
    } else {
      out.send(:store, :request(run.stamp, operation))
      run.request = operation
    }
  }

  if run.request is none and run.work.is_done() and now >= run.ends {
    out.send(:controller, :finished(run.stamp.ticket, run.work.lengths))
    @run = none
  } else if now >= run.next_heartbeat {
    out.send(:controller, :heartbeat(run.stamp.ticket))
    run.next_heartbeat = now + heartbeat_interval
  }
}
