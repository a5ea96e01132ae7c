// The terms that the controller's claims use.
part of controller

// Whether each new letter has the current ticket, and asks for just what this phase is for.
spec fn Controller.has_sent_what_it_may(self, before: Outbox, after: Outbox) -> Bool {
  every index in before.letters.size..after.letters.size { @may_send(after.letters[index]) }
}

spec fn Controller.may_send(self, letter: Letter) -> Bool {
  match (@phase, letter.to, letter.message) {
    (:calling_roll(_), :server(_), :roll_call(ticket)) => ticket == @ticket
    (:running(_), :server(server), :order(ticket, order)) => ticket == @ticket
      and @current is some(assignment)
      and assignment.holder == Life { server, boot: order.boot }
      and assignment.is_next_order(order)
    (:awaiting_store(_, planned), :store, :request(stamp, :restore(restores))) =>
      stamp.ticket == @ticket and restores == planned
    else => false
  }
}

spec fn has_ordered_nothing(before: Outbox, after: Outbox) -> Bool {
  every index in before.letters.size..after.letters.size {
    after.letters[index].message is not :order(_, _)
  }
}

// Whether an order has the first unfinished step as it was pinned, with the checkpoint that it
// holds and the recorded lengths.
spec fn Assignment.is_next_order(self, order: Order) -> Bool {
  order.job == @journal.job.name
    and @journal.lists_temporaries(order.temporaries, order.step, order.resumes_from)
    and any index, step in @journal.job.steps {
      @journal.is_next(index) and order.step == step and order.resumes_from == @journal.held[index]
    }
}

spec fn is_reply_to(message: Message, ticket: Ticket) -> Bool {
  match message {
    :present(answered, _) | :heartbeat(answered) | :finished(answered, _) => answered == ticket
    :checkpoint(running, _) => running == ticket
    :answer(stamp, _) => stamp.ticket == ticket
    else => false
  }
}

// Whether it's asking for just what it was before, under the same ticket.
spec fn Controller.is_still_waiting(self, before: Controller) -> Bool {
  @ticket == before.ticket and identical(@current, before.current) and match before.phase {
    :calling_roll(_) => @phase is :calling_roll(_)
    :running(_) => @phase is :running(_)
    :awaiting_store(_, _) | :stopped(_) => identical(@phase, before.phase)
  }
}

// Whether a new phase may come after the last one. A roll call starts with no answers and a run
// with no checkpoints, a cleanup is only for a recovery or a closed window, generations only roll
// off after a step, and the night ends the way that it really went.
spec fn Controller.may_follow(self, before: Controller, now: Duration) -> Bool {
  match (before.phase, @phase) {
    (:awaiting_store(:closing, _), :stopped(:out_of_time)) => true
    (:awaiting_store(:closing, _) | :stopped(_), _) | (_, :stopped(:out_of_time)) => false
    (_, :stopped(:finished)) => @current is none and @waiting_jobs.is_empty()
    (_, :calling_roll(roll)) => roll.boots.is_empty()
    (_, :running(watch)) => watch.highest is none
    (:calling_roll(_), :awaiting_store(:recovery, _)) => before.current?.holder is not none
    (:running(_), :awaiting_store(:rolling_off, _)) => true
    (_, :awaiting_store(:recovery | :rolling_off, _)) => false
    (_, :awaiting_store(:closing, _)) => now >= @window
  }
}

// The life that a message answers this roll call from.
spec fn answer_in(message: Message, ticket: Ticket) -> Life? {
  if message is :present(answered, life) and answered == ticket { life } else { none }
}

// The latest life that a server has answered from, counting an answer that has just come.
spec fn latest_boot(roll: RollCall, answer: Life?, server: Size) -> Int? {
  earlier = roll.boots.get(server)
  life = answer else return earlier
  if life.server != server or (earlier is some(boot) and boot > life.boot) {
    earlier
  } else {
    life.boot
  }
}

// The highest checkpoint that a run has sent word of, counting a message that has just come.
spec fn highest_heard(watch: Watch, message: Message, ticket: Ticket) -> Checkpoint? {
  :checkpoint(running, taken) = message else return watch.highest
  is_higher =
    watch.highest is none or (watch.highest is some(earlier) and earlier.number < taken.number)
  if running == ticket and is_higher { taken } else { watch.highest }
}

// Whether each checkpoint that a step holds is one that it held before, in the same job.
spec fn Controller.holds_no_new_checkpoint(self, before: Controller) -> Bool {
  if @current is some(after) {
    every index, checkpoint in after.journal.held {
      checkpoint is none
        or (@waiting_jobs.size == before.waiting_jobs.size
          and before.current is some(assignment)
          and index < assignment.journal.held.size
          and assignment.journal.held[index] == checkpoint)
    }
  }
}

spec fn keeps_finished_steps(before: Journal, after: Journal) -> Bool {
  after.reports.size == before.reports.size
    and every index, report in before.reports { report is none or after.reports[index] == report }
}

// If the job is over, `finish_job` has taken its journal.
spec fn Controller.has_recorded_notice(self, before: Controller, lengths: Lengths) -> Bool {
  if @waiting_jobs.size == before.waiting_jobs.size and @current is some(after) {
    before.current is some(assignment) and after.journal.has_recorded(assignment.journal, lengths)
  }
}

// Whether the step that was running has finished, the generations that it created now count, and
// just those that were waiting for it have become safe.
spec fn Assignment.has_counted(
  self,
  before: Assignment,
  lengths: Lengths,
  earlier: Limits,
  counted: Limits,
) -> Bool {
  @journal.has_recorded(before.journal, lengths)
    and identical(@needs, before.needs)
    and identical(@safety, before.safety)
    and any index, step in before.journal.job.steps {
      before.journal.is_next(index) and counted.has_added(earlier, step) and every file: File {
        counted.is_safe(file)
          == (earlier.is_safe(file)
            or (@safety.is_safe_after(file, index) and counted.counts(file)))
      }
    }
}

// Whether just these generations have stopped counting, are reported once each, and are for the
// store to remove.
spec fn Controller.is_rolling_off(self, going: [File], counted: Limits, out: Outbox) -> Bool {
  if @phase is :awaiting_store(:rolling_off, sent) {
    removes_just(sent, going)
      and @limits.has_dropped(counted, sent)
      and out.events.last() is some(:step_finished(_, _, reported))
      and reported == sent.keys()
  } else {
    going.is_empty() and @limits.has_dropped(counted, Map())
  }
}

spec fn removes_just(restores: Restores, going: [File]) -> Bool {
  (every file: File { restores.has(file) == going.has(file) })
    and every _, length in restores { length is none }
}

spec fn is_notice(message: Message, ticket: Ticket) -> Bool {
  message is :finished(ended, _) and ended == ticket
}

// Whether each step that counts as finished did before, or else was running and has sent its
// notice. Once the controller has moved on from a job, all of that job's steps count.
spec fn Controller.has_only_finished(self, before: Controller, is_notified: Bool) -> Bool {
  if before.current is some(assignment) {
    every index, report in assignment.journal.reports {
      has_finished = report is not none
        or (is_notified and before.phase is :running(_) and assignment.journal.is_next(index))
      has_finished
        or (@waiting_jobs.size == before.waiting_jobs.size
          and @current is some(after)
          and index < after.journal.reports.size
          and after.journal.reports[index] is none)
    }
  }
}

spec fn Controller.has_same_holder(self, before: Controller) -> Bool {
  if @waiting_jobs.size == before.waiting_jobs.size and @current is some(after) {
    before.current is some(assignment) and after.holder == assignment.holder
  }
}

// Whether, if a roll call has just ended for a job that had a server, the job is being recovered.
spec fn Controller.follows_roll_call(self, before: Controller, answer: Life?, out: Outbox) -> Bool {
  if before.phase is :calling_roll(roll)
      and before.current is some(assignment)
      and assignment.holder is not none
      and @ticket != before.ticket {
    @has_recovered(assignment, roll, answer, out)
  }
}

// Whether the job has gone to a server that's present, keeping every finished step and
// checkpoint if its old one is, and the plan that's reported is the one that's being carried out.
spec fn Controller.has_recovered(
  self,
  before: Assignment,
  roll: RollCall,
  answer: Life?,
  out: Outbox,
) -> Bool {
  after = @current else return false
  holder = before.holder else return false
  chosen = after.holder else return false
  :awaiting_store(:recovery, restores) = @phase else return false
  some(:recovery(reported)) = out.events.last() else return false
  is_holder_present = latest_boot(roll, answer, holder.server) == holder.boot
  latest_boot(roll, answer, chosen.server) == chosen.boot
    and (not is_holder_present or keeps_finished_steps(before.journal, after.journal))
    and (not is_holder_present or after.journal.held == before.journal.held)
    and cleanups.undoes_lost_work(restores, before.journal, after.journal)
    and cleanups.spares_checkpoints(restores, after.journal)
    and reported.plan.describes(before.journal, after.journal)
    and identical(reported.plan.restores, restores)
    and identical(reported.pins, before.pins)
    and reported.new_server == chosen.server
}

// Whether the last cleanup, as it's reported, keeps each finished step and wholly undoes the rest.
spec fn Controller.has_closed(self, earlier: Controller, out: Outbox) -> Bool {
  before = earlier.current else return false
  after = @current else return false
  :awaiting_store(:closing, restores) = @phase else return false
  some(:window_closed(_, _, reported)) = out.events.last() else return false
  after.journal.reports == before.journal.reports
    and (every checkpoint in after.journal.held { checkpoint is none })
    and cleanups.undoes_lost_work(restores, before.journal, after.journal)
    and identical(reported, restores)
}

// Whether the current job is this one, pinned to the catalog as it is now, with nothing done yet.
spec fn Controller.has_opened(self, job: Job<Reference>) -> Bool {
  @current is some(opened)
    and @generations.is_pinned(job, opened.journal.job)
    and generations.lists_pins(opened.pins, job, opened.journal.job)
    and opened.journal.is_fresh(@catalog)
    and opened.holder is none
}

// Whether it knows how long its own job needs each generation, and when each new one is safe.
spec fn Assignment.is_ready_to_roll_off(self) -> Bool {
  steps = @journal.job.steps
  lasts = repeat_risk.last_to_force(steps)
  @needs.are_for(steps, lasts) and @safety.is_for(steps, lasts)
}
