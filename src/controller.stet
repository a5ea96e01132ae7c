// The node that takes the chain through its jobs, one step at a time.
import ./batch { Batch }
import ./events { Pins }
import ./files { Lengths }
import ./generations { Generations }
import ./jobs { Job, Reference }
import ./journal { Journal }
import ./messages { Life, Message, Order, Outbox, Ticket }

const roll_call_wait = 10s

pub type Ending = finished

pub type Controller {
  server_count: Size,
  waiting_jobs: Deque<Job<Reference>>,
  catalog: Lengths,  // This and `generations` are as the finished jobs left them.
  generations: Generations,
  last_server: Size? = none,
  current: Assignment? = none,
  ticket: Ticket = 0,  // Each phase has its own, and replies to any other are ignored.
  phase: Phase = :stopped(:finished),
}

type Assignment {
  journal: Journal,
  pins: Pins,
  holder: Life? = none,  // The job runs here, and has its temporary files here.
}

type Phase = calling_roll(RollCall) | running(Watch) | stopped(Ending)

// `boots` has the latest life that each server has answered from.
type RollCall { ends: Duration, boots: Map<Size, Int> = Map() }

type Watch { server: Size, order: Order, is_acknowledged: Bool = false }

pub fn Controller.new(batch: Batch) -> Controller {
  var generations = Generations(), waiting_jobs = Deque<Job<Reference>>()
  for file, _ in batch.lengths { generations.add(file) }
  for job in batch.jobs { waiting_jobs.push_back(job) }
  var controller = Controller {
    server_count: batch.servers.size,
    waiting_jobs,
    catalog: batch.lengths,
    generations,
  }

  controller.open_next_job(0s)
  controller
}

pub fn Controller.ending(self) -> Ending? {
  if @phase is :stopped(ending) { ending } else { none }
}

pub fn Controller.receive(edit self, now: Duration, message: Message, edit out: Outbox) {
  ticket = @ticket
  match message {
    :present(answered, life) => if answered == ticket { @note_present(now, life, edit out) }
    :heartbeat(running) => if running == ticket and edit @phase is :running(watch) {
      watch.is_acknowledged = true
    }
    :finished(ended, lengths) => if ended == ticket { @finish_step(now, lengths, edit out) }
    :answer(_, _) | :refusal(_) => {}
    :roll_call(_) | :order(_, _) | :request(_, _) => panic("not for the controller")
  }

  if @ticket != ticket { @send_unanswered(edit out) }
}

pub fn Controller.tick(edit self, now: Duration, edit out: Outbox) {
  if @phase is :calling_roll(roll) and now >= roll.ends and not roll.boots.is_empty() {
    @assign(now, roll, edit out)
  }

  @send_unanswered(edit out)
}

fn Controller.enter(edit self, take phase: Phase) {
  @ticket += 1
  @phase = phase
}

fn Controller.send_unanswered(self, edit out: Outbox) {
  match @phase {
    :calling_roll(_) => for server in 0..@server_count {
      out.send(:server(server), :roll_call(@ticket))
    }
    :running(watch) => if not watch.is_acknowledged {
      out.send(:server(watch.server), :order(@ticket, watch.order))
    }
    :stopped(_) => {}
  }
}

fn Controller.assignment(self) -> edit Assignment { @current else panic("no job is open") }

// This is the only place where generations are resolved, and a job only comes here once.
fn Controller.open_next_job(edit self, now: Duration) {
  job = @waiting_jobs.pop_front() else return @enter(:stopped(:finished))
  journal = Journal(@generations.pin(job), @catalog)
  @current = Assignment { journal, pins: @generations.pins(job) }
  @call_roll(now)
}

fn Controller.call_roll(edit self, now: Duration) {
  @enter(:calling_roll(RollCall { ends: now + roll_call_wait }))
}

fn Controller.note_present(edit self, now: Duration, life: Life, edit out: Outbox) {
  :calling_roll(roll) = edit @phase else return
  roll.boots[life.server] = max(life.boot, roll.boots.get(life.server) else life.boot)
  if roll.boots.size == @server_count { @assign(now, roll, edit out) }
}

fn Controller.assign(edit self, now: Duration, roll: RollCall, edit out: Outbox) {
  chosen = roll.next_after(@last_server)
  @last_server = chosen.server
  edit assignment = @assignment()
  assignment.holder = chosen
  out.note(:job_started(assignment.journal.job.name, chosen.server, assignment.pins))
  @run_next_step(now, edit out)
}

// The servers take turns, so this is only the last one again if no other has answered.
fn RollCall.next_after(self, last: Size?) -> Life {
  server = @boots.keys().min_by(each => (last is some(used) and each <= used, each))
    else panic("nobody answered the roll call")
  Life { server, boot: @boots[server] }
}

fn Controller.run_next_step(edit self, now: Duration, edit out: Outbox) {
  Assignment { journal, holder, .. } = @assignment()
  index = journal.next_step() else return @finish_job(now, edit out)
  life = holder else panic("the job has no server")
  step = journal.job.steps[index]
  order = Order {
    boot: life.boot,
    job: journal.job.name,
    step,
    temporaries: journal.temporaries_for(step),
  }

  @enter(:running(Watch { server: life.server, order }))
}

fn Controller.finish_step(edit self, now: Duration, lengths: Lengths, edit out: Outbox) {
  :running(watch) = @phase else panic("a notice has the ticket of something other than an order")
  out.note(:step_finished(watch.order.job, watch.order.step.name))
  @assignment().journal.finish_step(lengths)
  @run_next_step(now, edit out)
}

fn Controller.finish_job(edit self, now: Duration, edit out: Outbox) {
  Assignment { journal, .. } = @current.take() else panic("no job is open")
  for file, length in journal.permanent_output() {
    @catalog[file] = length
    @generations.add(file)
  }

  out.note(:job_finished(journal.job.name))
  @open_next_job(now)
}
