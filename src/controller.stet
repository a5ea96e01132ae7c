// The node that takes the chain through its jobs, one step at a time.
//
// It can't tell a crash from a lost notice or a broken link, so it treats all silence alike: it
// calls the roll of servers, plans a restart, has the store undo what can't be kept, and only then
// orders the next step.
part controller_rules

import ./batch { Batch }
import ./checkpoints { Checkpoint }
import ./cleanups
import ./events { Fate, Pins, Recovery }
import ./files { File, Lengths, Restores }
import ./generations { Generations }
import ./jobs { Job, Reference, Step }
import ./journal { Journal }
import ./limits { Limits }
import ./messages { Letter, Life, Message, Order, Outbox, Stamp, Ticket }
import ./needs { Needs }
import ./plans
import ./repeat_risk
import ./safety { Safety }

const silence_limit = 1m

// A roll call ends after this long, or once every server has answered. It waits longer in a
// recovery, since missing the old server's answer can throw away hours of temporary files.
const opening_wait = 10s
const recovery_wait = 1m

pub type Ending = finished | out_of_time

pub type Controller {
  server_count: Size,
  window: Duration,
  waiting_jobs: Deque<Job<Reference>>,
  // These two are as the finished jobs left them. The catalog still lists the generations that have
  // rolled off, which no later job can name.
  catalog: Lengths,
  generations: Generations,
  limits: Limits,  // These count the generations that the finished steps have left.
  last_server: Size? = none,
  current: Assignment? = none,
  ticket: Ticket = 0,  // Each phase has its own, and replies to any other are ignored.
  phase: Phase = :stopped(:finished),
}
  claim @generations.is_newest_in(@catalog)
  // All but these move on to a new phase, under a new ticket.
  claim every method except [assignment, receive, tick, note_present] { @ticket > old @ticket }
  claim every method except [assignment] { @waiting_jobs.size <= old @waiting_jobs.size }
  claim every method except [assignment] { @window == old @window }
  // Until the next job is opened, the current one keeps the exact files that it was pinned to, and
  // the lengths that it found.
  claim every method except [assignment] {
    if @waiting_jobs.size == old @waiting_jobs.size and @current is some(after) {
      old @current is some(before)
        and after.journal.job == before.journal.job
        and after.journal.opening == before.journal.opening
        and identical(after.pins, before.pins)
        and identical(after.needs, before.needs)
        and identical(after.safety, before.safety)
        and identical(@catalog, old @catalog)
    }
  }
  // A job that leaves a server, or whose server reboots, stops counting on its temporary files.
  // Nothing else undoes a finished step, not even the window's closing.
  claim every method except [assignment] {
    if @waiting_jobs.size == old @waiting_jobs.size
        and old @current is some(before)
        and @current is some(after) {
      has_moved = before.holder is not none and after.holder != before.holder
      (not has_moved or not after.journal.counts_on_temporaries())
        and (not has_moved or not after.journal.has_checkpoint_on_server())
        and ((has_moved and before.journal.counts_on_temporaries())
          or keeps_finished_steps(before.journal, after.journal))
    }
  }

type Assignment {
  journal: Journal,
  pins: Pins,
  needs: Needs,
  safety: Safety,
  attempt: Int = 1,
  holder: Life? = none,  // The job runs here, and has its temporary files here.
}

type Phase =
  | calling_roll(RollCall)
  | running(Watch)
  | awaiting_store(Purpose, Restores)
  | stopped(Ending)

// Why the store has been asked to cut files back or remove them.
type Purpose = recovery | rolling_off | closing

// `boots` has the latest life that each server has answered from.
type RollCall { ends: Duration, boots: Map<Size, Int> = Map() }

// `highest` is the highest checkpoint that's been heard of in this run of the step.
type Watch { last_heard: Duration, is_acknowledged: Bool = false, highest: Checkpoint? = none }

pub fn Controller.new(batch: Batch) -> Controller {
  claim result.catalog == batch.lengths
  claim identical(result.limits, batch.limits)

  var generations = Generations(), waiting_jobs = Deque<Job<Reference>>()
  for file, _ in batch.lengths { generations.add(file) }
  for job in batch.jobs { waiting_jobs.push_back(job) }
  var controller = Controller {
    server_count: batch.servers.size,
    window: batch.window,
    waiting_jobs,
    catalog: batch.lengths,
    generations,
    limits: batch.limits,
  }

  controller.open_next_job(0s)
  controller
}

pub fn Controller.ending(self) -> Ending? {
  if @phase is :stopped(ending) { ending } else { none }
}

pub fn Controller.receive(edit self, now: Duration, message: Message, edit out: Outbox) {
  claim @has_sent_what_it_may(old out, out)
  claim now < old @window or has_ordered_nothing(old out, out)

  // A late reply changes nothing, whether it's to a roll call, an order or a cleanup.
  claim if not is_reply_to(message, old @ticket) {
    identical(self, old self) and identical(out, old out)
  }

  // No ticket is used for two things, so a reply with the current one can't be late.
  claim @ticket > old @ticket or @is_still_waiting(old self)
  claim @ticket == old @ticket or @may_follow(old self, now)

  // Only a tick closes the window.
  claim @phase is not :awaiting_store(:closing, _) or old @phase is :awaiting_store(:closing, _)

  // A cleanup or a rolling off ends when the store answers it, and no sooner.
  claim if old @phase is :awaiting_store(_, _) {
    (@ticket != old @ticket) == (message is :answer(stamp, _) and stamp.ticket == old @ticket)
  }

  // A step only ends with its own notice, whose lengths are recorded.
  claim if old @phase is :running(_) and @ticket != old @ticket {
    message is :finished(_, lengths) and @has_recorded_notice(old self, lengths)
  }

  // Nothing else counts a step as finished, and no job is left before all of its steps are.
  claim @has_only_finished(old self, is_notice(message, old @ticket))

  // A job's last step has its lengths recorded too.
  claim before Controller.finish_job(ending, _, _) {
    if message is :finished(_, lengths) { ending.has_recorded_notice(old self, lengths) }
  }

  // The next job only opens by way of the catalog's update.
  claim never uses Controller.open_next_job except [Controller.finish_job]

  // A server counts as present in the latest life that it has answered from.
  claim if old @phase is :calling_roll(before) and @ticket == old @ticket {
    @phase is :calling_roll(after) and every server: Size {
      after.boots.get(server) == latest_boot(before, answer_in(message, @ticket), server)
    }
  }

  // A run's checkpoint is the highest that has come under its own ticket.
  claim if old @phase is :running(before) and @ticket == old @ticket {
    @phase is :running(after) and after.highest == highest_heard(before, message, @ticket)
  }

  claim @holds_no_new_checkpoint(old self)

  // A job only changes servers at the end of a roll call, which after a silence means a recovery.
  claim old @phase is :calling_roll(_) or @has_same_holder(old self)
  claim @follows_roll_call(old self, answer_in(message, old @ticket), out)

  ticket = @ticket
  match message {
    :present(answered, life) => if answered == ticket { @note_present(now, life, edit out) }
    :heartbeat(running) => if running == ticket and edit @phase is :running(watch) {
      watch.note_alive(now)
    }
    :checkpoint(running, taken) => if running == ticket and edit @phase is :running(watch) {
      watch.note_alive(now)
      watch.note_checkpoint(taken)
    }
    :finished(ended, lengths) => if ended == ticket { @finish_step(now, lengths, edit out) }
    :answer(stamp, _) => if stamp.ticket == ticket { @stop_awaiting_store(now, edit out) }
    :refusal(_) => {}  // That was a late copy of a cleanup that's already done.
    :roll_call(_) | :order(_, _) | :request(_, _) => panic("not for the controller")
  }

  // Once the window has closed, what comes next is left to the tick, which ends the night.
  if @ticket != ticket and now < @window { @send_unanswered(edit out) }
}

pub fn Controller.tick(edit self, now: Duration, edit out: Outbox) {
  claim @has_sent_what_it_may(old out, out)
  claim now < old @window or has_ordered_nothing(old out, out)
  claim @ticket > old @ticket or identical(self, old self)
  claim @ticket == old @ticket or @may_follow(old self, now)

  claim @has_only_finished(old self, is_notified: false)
  claim never uses Controller.open_next_job except [Controller.finish_job]

  // Time alone never ends a cleanup or a rolling off, or lets a step that was running be ordered
  // again.
  claim if old @phase is :awaiting_store(_, _) { identical(self, old self) }

  claim if old @phase is :running(_) and @ticket != old @ticket {
    @phase is :calling_roll(_) | :awaiting_store(:closing, _)
      and identical(@waiting_jobs, old @waiting_jobs)
  }

  claim old @phase is :calling_roll(_) or @has_same_holder(old self)

  // A step gets its checkpoint when the controller gives up on its run, and in no other way.
  claim if old @phase is :running(watch) and @phase is :calling_roll(_) {
    old @current is some(before)
      and @current is some(after)
      and after.journal.has_held(before.journal, watch.highest)
  } else {
    @holds_no_new_checkpoint(old self)
  }

  // Once the window has closed, each step that has begun but not finished is undone, and no other.
  claim if now >= old @window and old @phase is :calling_roll(_) | :running(_) {
    @has_closed(old self, out)
  } else {
    @follows_roll_call(old self, none, out)
  }

  if now >= @window and @phase is :calling_roll(_) | :running(_) { @close_window(edit out) }
  match @phase {
    :calling_roll(roll) => if now >= roll.ends and not roll.boots.is_empty() {
      @assign(now, roll, edit out)
    }
    :running(watch) => if now - watch.last_heard >= silence_limit {
      edit assignment = @assignment()
      out.note(
        :silence(assignment.journal.job.name, assignment.step().name, assignment.life().server)
      )
      if watch.highest is some(checkpoint) { assignment.journal.hold(checkpoint) }
      @call_roll(until: now + recovery_wait)
    }
    :awaiting_store(_, _) | :stopped(_) => {}
  }

  @send_unanswered(edit out)
}

fn Watch.note_alive(edit self, now: Duration) {
  @is_acknowledged = true
  @last_heard = now
}

fn Watch.note_checkpoint(edit self, taken: Checkpoint) {
  if not (@highest is some(highest) and highest.number >= taken.number) { @highest = taken }
}

fn Controller.enter(edit self, take phase: Phase) {
  @ticket += 1
  @phase = phase
}

fn Controller.send_unanswered(self, edit out: Outbox) {
  claim @has_sent_what_it_may(old out, out)

  match @phase {
    :calling_roll(_) => for server in 0..@server_count {
      out.send(:server(server), :roll_call(@ticket))
    }
    :running(watch) => if not watch.is_acknowledged {
      assignment = @assignment()
      out.send(:server(assignment.life().server), :order(@ticket, assignment.order()))
    }
    :awaiting_store(_, restores) => {
      out.send(:store, :request(Stamp { ticket: @ticket, sequence: 0 }, :restore(restores)))
    }
    :stopped(_) => {}
  }
}

fn Controller.assignment(self) -> edit Assignment { @current else panic("no job is open") }

fn Assignment.life(self) -> Life { @holder else panic("the job has no server") }

fn Assignment.position(self) -> Size { @journal.next_step() else panic("no step is left to run") }

fn Assignment.step(self) -> read Step<File> { @journal.job.steps[@position()] }

// An order is made from the journal each time that it's sent, so the two can't disagree.
fn Assignment.order(self) -> Order {
  claim @is_next_order(result)

  position = @position()
  step = @journal.job.steps[position]
  resumes_from = @journal.held[position]
  Order {
    boot: @life().boot,
    job: @journal.job.name,
    step,
    temporaries: @journal.temporaries_for(step, resumes_from),
    resumes_from,
  }
}

// This is the only place where generations are resolved, and a job only comes here once.
fn Controller.open_next_job(edit self, now: Duration) {
  claim identical(@catalog, old @catalog)
  claim if (old @waiting_jobs).first() is some(job) { @has_opened(job) }
  claim if not (old @waiting_jobs).is_empty() and not @limits.is_empty() {
    @current is some(opened) and opened.is_ready_to_roll_off()
  }

  job = @waiting_jobs.pop_front() else return @enter(:stopped(:finished))
  journal = Journal(@generations.pin(job), @catalog)

  // These take a while to work out for a long job, and only matter if something can roll off.
  steps: [Step<File>] = if @limits.is_empty() { [] } else { journal.job.steps }
  lasts = repeat_risk.last_to_force(steps)
  needs = Needs(steps, lasts)
  safety = Safety(steps, lasts)
  @current = Assignment { journal, pins: @generations.pins(job), needs, safety }
  @call_roll(until: now + opening_wait)
}

fn Controller.call_roll(edit self, until: Duration) {
  @enter(:calling_roll(RollCall { ends: until }))
}

fn Controller.note_present(edit self, now: Duration, life: Life, edit out: Outbox) {
  :calling_roll(roll) = edit @phase else return
  roll.boots[life.server] = max(life.boot, roll.boots.get(life.server) else life.boot)
  if roll.boots.size == @server_count { @assign(now, roll, edit out) }
}

fn Controller.assign(edit self, now: Duration, roll: RollCall, edit out: Outbox) {
  claim if old @phase is :calling_roll(_) { @may_follow(old self, now) }
  claim @phase is not :awaiting_store(:closing, _) and @holds_no_new_checkpoint(old self)

  if @assignment().holder is some(holder) { return @recover(holder, roll, edit out) }
  chosen = roll.next_after(@last_server)
  @last_server = chosen.server
  edit assignment = @assignment()
  assignment.holder = chosen
  out.note(:job_started(assignment.journal.job.name, chosen.server, assignment.pins))
  @run_next_step(now, edit out)
}

// The job moves to another server, unless its old one still has temporary files that it needs.
fn Controller.recover(edit self, holder: Life, roll: RollCall, edit out: Outbox) {
  proved require @current is some(assignment) and assignment.holder == holder
  claim old @current is some(before) and @has_recovered(before, roll, none, out)
  claim @holds_no_new_checkpoint(old self)

  // A generation that the cleanup removes no longer counts toward a limit.
  claim @phase is :awaiting_store(:recovery, restores)
    and @limits.has_dropped(old @limits, restores)

  edit assignment = @assignment()
  fate = roll.fate_of(holder)
  stays = fate is :alive and assignment.journal.needs_its_temporaries()
  chosen = if stays { holder } else { roll.next_after(holder.server) }
  plan = plans.restart_job(edit assignment.journal, temporaries_lost: chosen != holder)
  assignment.holder = chosen
  assignment.attempt += 1
  out.note(:recovery(Recovery {
    job: assignment.journal.job.name,
    attempt: assignment.attempt,
    old_server: holder.server,
    fate,
    new_server: chosen.server,
    steps: assignment.journal.job.steps.map(step => step.name),
    plan,
    pins: assignment.pins,
  }))

  @limits.drop_removed(plan.restores)

  // This goes to the store even if there's nothing to undo, since it shuts out the old order.
  @enter(:awaiting_store(:recovery, plan.restores))
  @last_server = chosen.server
}

fn RollCall.fate_of(self, life: Life) -> Fate {
  boot = @boots.get(life.server) else return :absent
  if boot == life.boot { :alive } else { :rebooted }
}

// The servers take turns, so this is only the last one again if no other has answered.
fn RollCall.next_after(self, last: Size?) -> Life {
  server = @boots.keys().min_by(each => (last is some(used) and each <= used, each))
    else panic("nobody answered the roll call")
  Life { server, boot: @boots[server] }
}

// The step that was running is undone, and so is each that's waiting to resume. That leaves whole
// steps in the files, and nothing else.
fn Controller.close_window(edit self, edit out: Outbox) {
  claim @has_closed(old self, out)

  edit journal = @assignment().journal
  restores = cleanups.abandon(edit journal)
  var unfinished = List<Text>()
  for index, step in journal.job.steps {
    if journal.reports[index] is none { unfinished.push(step.name) }
  }

  out.note(:window_closed(journal.job.name, unfinished, restores))
  @enter(:awaiting_store(:closing, restores))
}

fn Controller.stop_awaiting_store(edit self, now: Duration, edit out: Outbox) {
  claim @may_follow(old self, now) and @phase is not :awaiting_store(:closing, _)
  claim @holds_no_new_checkpoint(old self) and @has_same_holder(old self)

  :awaiting_store(purpose, _) =
    @phase else panic("the store's answer has the ticket of something other than a request")
  match purpose {
    :recovery | :rolling_off => @run_next_step(now, edit out)
    :closing => @enter(:stopped(:out_of_time))
  }
}

fn Controller.run_next_step(edit self, now: Duration, edit out: Outbox) {
  claim old @phase is :awaiting_store(:closing, _) | :stopped(_) or @may_follow(old self, now)
  claim @phase is not :awaiting_store(_, _)

  if @assignment().journal.next_step() is none { return @finish_job(now, edit out) }
  @enter(:running(Watch { last_heard: now }))
}

fn Controller.finish_step(edit self, now: Duration, lengths: Lengths, edit out: Outbox) {
  claim @may_follow(old self, now) and @phase is not :awaiting_store(:closing, _)
  claim @holds_no_new_checkpoint(old self) and @has_same_holder(old self)

  // What rolls off is worked out with this step finished, and its new generations counted.
  claim before Assignment.to_roll_off(after, counted) {
    old @current is some(before) and after.has_counted(before, lengths, old @limits, counted)
  }

  claim any Assignment.to_roll_off(_, counted) returned going {
    @is_rolling_off(going, counted, out)
  }

  :running(_) = @phase else panic("a notice has the ticket of something other than an order")
  edit assignment = @assignment()
  position = assignment.position()
  step = copy assignment.journal.job.steps[position]
  safe = assignment.safety.safe_after(position)
  assignment.journal.finish_step(lengths)
  @limits.finish_step(step, safe)
  removals = removals_of(assignment.to_roll_off(@limits))
  @limits.drop_removed(removals)
  out.note(:step_finished(assignment.journal.job.name, step.name, removals.keys()))
  if removals.is_empty() { return @run_next_step(now, edit out) }
  @enter(:awaiting_store(:rolling_off, removals))
}

// A generation that safe ones have displaced only stays while a restart could need it.
fn Assignment.to_roll_off(self, limits: Limits) -> List<File> {
  claim every file: File {
    result.has(file)
      == (limits.is_displaced(file) and not @needs.awaits_unfinished_step(file, @journal.reports))
  }

  limits.surplus().filter(file => not @needs.is_needed(file, @journal.reports))
}

fn removals_of(going: [File]) -> Restores {
  claim removes_just(result, going)

  var removals: Restores = Map()
  for file in going { removals[file] = none }

  removals
}

fn Controller.finish_job(edit self, now: Duration, edit out: Outbox) {
  proved require @current is some(assignment) and not assignment.journal.reports.has(none)

  // The next job finds the lengths that this one recorded, and every other file as it was.
  claim old @current is some(ended) and every file: File {
    if ended.journal.outlives_job(file) {
      journal.is_recorded(ended.journal, file, @catalog.get(file))
    } else {
      @catalog.get(file) == (old @catalog).get(file)
    }
  }

  Assignment { journal, .. } = @current.take() else panic("no job is open")
  for file, length in journal.permanent_output() {
    @catalog[file] = length
    @generations.add(file)
  }

  out.note(:job_finished(journal.job.name))
  @open_next_job(now)
}
