// The controller's record of one job: its pinned files, which steps have finished, how long
// each of those left the files that it wrote, and the checkpoints that others can resume from.
import ./checkpoints { Checkpoint }
import ./cleanups
import ./files { File, Lengths, Restores }
import ./forcing { Reason }
import ./jobs { Job, Step }
import ./restart
import ./step_index { StepIndex }

pub type Journal {
  pub readonly job: Job<File>,
  pub readonly opening: Lengths,         // These are the job's files that existed before it.
  pub readonly reports: List<Lengths?>,  // A step has one while it counts as finished.
  pub readonly held: List<Checkpoint?>,  // A step has one while it's to resume.
  reporters: StepIndex = StepIndex(),    // These steps have reported a file, in any attempt.
}
  claim @reports.size == @job.steps.size and @held.size == @job.steps.size
  claim every index, report in @reports {
    every file: File {
      reported(report, file) is none or @reporters.has(file, index)
    }
  }
  // A step only counts as finished if no earlier step that it depends on is left to run.
  claim every running in 0..@reports.size {
    every later in running + 1..@reports.size {
      if @reports[running] is none and forcing.forces(@job.steps, running, later, false) {
        @reports[later] is none
      }
    }
  }
  // The same goes for a checkpoint, so nothing that its step has read or written is made again.
  claim every holder in 0..@held.size {
    if @held[holder] is not none {
      @reports[holder] is none and every running in 0..holder {
        @reports[running] is not none or not forcing.forces(@job.steps, running, holder, false)
      }
    }
  }
  // The job's generations, and the lengths that it found, are the same in every attempt.
  claim every method { @job == old @job and @opening == old @opening }

// What a restart does with one step.
pub type Verdict =
  | keep
  | run
  | repeat(Reason)
  | resume(checkpoint: Int, total: Int)
  | start_over(File)  // Its checkpoint has fallen, because of this file.

pub data Plan { verdicts: List<Verdict>, restores: Restores }

pub fn Journal.new(job: Job<File>, catalog: Lengths) -> Journal {
  claim result.job == job and result.is_fresh(catalog)

  var opening: Lengths = Map()
  for step in job.steps {
    for access in step.accesses {
      if catalog.get(access.file) is some(length) { opening[access.file] = length }
    }
  }

  size = job.steps.size
  Journal { job, opening, reports: List.filled(size, none), held: List.filled(size, none) }
}

// Whether no step has begun, and each of the job's files opens with its length in the catalog.
pub spec fn Journal.is_fresh(self, catalog: Lengths) -> Bool {
  (every report in @reports { report is none })
    and (every checkpoint in @held { checkpoint is none })
    and every step in @job.steps {
      every access in step.accesses { @opening.get(access.file) == catalog.get(access.file) }
    }
}

// Returns, for each step, whether it counts as finished.
pub fn Journal.finished_steps(self) -> List<Bool> {
  claim result.size == @reports.size
    and every index, report in @reports { result[index] == (report is not none) }

  @reports.map(report => report is not none)
}

// Steps run in order, so this is also the only unfinished step that can have written anything.
pub fn Journal.next_step(self) -> Size? {
  claim (result is none) == every report in @reports { report is not none }
  claim if result is some(step) {
    step < @reports.size
      and @reports[step] is none
      and every earlier in 0..step { @reports[earlier] is not none }
  }

  @reports.find_where(report => report is none)
}

pub fn Journal.finish_step(edit self, take report: Lengths) {
  claim @has_recorded(old self, report)

  step = @next_step() else panic("a step finished, but none was left to run")
  for file, _ in report { @reporters.add(file, step) }
  @reports[step] = report
  @held[step] = none
}

// Records a checkpoint of the step that was running.
pub fn Journal.hold(edit self, take checkpoint: Checkpoint) {
  claim @reports == old @reports and @has_held(old self, checkpoint)

  step = @next_step() else panic("a step took a checkpoint, but none was left to run")
  @held[step] = checkpoint
}

// Forgets the reports of the steps that have to run, and the checkpoints that a file undermines.
fn Journal.forget(edit self, runs: [Bool], undermining: [File?]) {
  require runs.size == @held.size, undermining.size == @held.size
  proved require every index in 0..runs.size { runs[index] or @reports[index] is not none }
  proved require every running in 0..runs.size {
    every later in running + 1..runs.size {
      if runs[running] and forcing.forces(@job.steps, running, later, false) {
        runs[later] and (@held[later] is none or undermining[later] is not none)
      }
    }
  }

  claim every index in 0..runs.size {
    @reports[index] == (if runs[index] { none } else { (old @reports)[index] })
      and @held[index] == (if undermining[index] is none { (old @held)[index] } else { none })
  }

  for index in 0..runs.size {
    if runs[index] { @reports[index] = none }
    if undermining[index] is not none { @held[index] = none }
  }
}

pub fn Journal.drop_checkpoints(edit self) { @held = List.filled(@held.size, none) }

// Whether the step that was running now holds this checkpoint, if there is one, and every other
// holds what it did.
pub spec fn Journal.has_held(self, before: Journal, checkpoint: Checkpoint?) -> Bool {
  @held.size == before.held.size and every index in 0..@held.size {
    @held[index]
      == if before.is_next(index) and checkpoint is not none {
        checkpoint
      } else {
        before.held[index]
      }
  }
}

// Whether the step that was running now has this report and no checkpoint, and every other is as it
// was.
pub spec fn Journal.has_recorded(self, before: Journal, report: Lengths) -> Bool {
  @reports.size == before.reports.size and every index in 0..@reports.size {
    if before.is_next(index) {
      @reports[index] == report and @held[index] is none
    } else {
      @reports[index] == before.reports[index] and @held[index] == before.held[index]
    }
  }
}

// Whether this is the first step that hasn't finished.
pub spec fn Journal.is_next(self, index: Int) -> Bool {
  0 <= index < @reports.size
    and @reports[index] is none
    and every earlier in 0..index { @reports[earlier] is not none }
}

// Whether a step has finished, holds a checkpoint, or is the one that was interrupted.
pub spec fn Journal.has_run(self, index: Int) -> Bool {
  require 0 <= index < @reports.size

  @reports[index] is not none or @held[index] is not none or @is_next(index)
}

// Returns the length that the finished steps left a file at, or none if it shouldn't exist yet.
pub fn Journal.recorded_length(self, file: File) -> Size? {
  claim is_recorded(self, file, result)

  for step in reverse @reporters.steps_for(file) {
    if @reports[step] is some(lengths) and lengths.get(file) is some(length) { return length }
  }

  @opening.get(file)
}

// Whether this is the length in the last report that mentions a file, or else its opening length.
pub spec fn is_recorded(journal: Journal, file: File, length: Size?) -> Bool {
  reports = journal.reports
  if every report in reports { reported(report, file) is none } {
    return length == journal.opening.get(file)
  }

  length is not none and any last in 0..reports.size {
    reported(reports[last], file) == length
      and every later in last + 1..reports.size { reported(reports[later], file) is none }
  }
}

spec fn reported(report: Lengths?, file: File) -> Size? { (try report).get(file) }

// Returns the length of each temporary file that a step should find, as it begins or resumes.
pub fn Journal.temporaries_for(self, step: Step<File>, checkpoint: Checkpoint?) -> Lengths {
  claim @lists_temporaries(result, step, checkpoint)

  var lengths: Lengths = Map()
  for access in step.accesses {
    if access.file is not :temporary(_) { continue }
    if length_at(checkpoint, access.file) is some(length) {
      lengths[access.file] = length
    } else if access.mode is not :create(_) {
      lengths[access.file] = @recorded_length(access.file) else panic("no step has created it")
    }
  }

  lengths
}

fn length_at(checkpoint: Checkpoint?, file: File) -> Size? { (try checkpoint).lengths.get(file) }

// Whether these are just the step's temporary files that its checkpoint has, at those lengths, and
// the others that it reads or appends to, at their recorded lengths.
pub spec fn Journal.lists_temporaries(
  self,
  lengths: Lengths,
  step: Step<File>,
  checkpoint: Checkpoint?,
) -> Bool {
  (every access in step.accesses {
    is_begun = checkpoint is some(taken) and taken.lengths.has(access.file)
    if access.file is :temporary(_) and (is_begun or access.mode is not :create(_)) {
      lengths.has(access.file)
    }
  })
    and every file, length in lengths {
      file is :temporary(_)
        and step.uses_file(file)
        and if checkpoint is some(taken) and taken.lengths.has(file) {
          length == taken.lengths[file]
        } else {
          is_recorded(self, file, length)
        }
    }
}

// Returns the last length reported for each file that outlives the job.
pub fn Journal.permanent_output(self) -> Lengths {
  claim every file: File { result.has(file) == @outlives_job(file) }
  claim every file, length in result { is_recorded(self, file, length) }

  var output: Lengths = Map()
  for index, report in @reports {
    invariant every file: File {
      output.get(file)
        == if file is :temporary(_) { none } else { last_reported(@reports[..index], file) }
    }

    lengths = report else continue
    for file, length in lengths {
      if file is not :temporary(_) { output[file] = length }
    }
  }

  output
}

spec fn last_reported(reports: [Lengths?], file: File) -> Size? {
  claim (result is none) == every report in reports { reported(report, file) is none }
  claim result is none or any last in 0..reports.size {
    reported(reports[last], file) == result
      and every later in last + 1..reports.size { reported(reports[later], file) is none }
  }

  last = try reports.last()
  reported(last, file) else last_reported(reports[..reports.size - 1], file)
}

// Whether this is a permanent file that a finished step has reported writing.
pub spec fn Journal.outlives_job(self, file: File) -> Bool {
  file is not :temporary(_) and any report in @reports { reported(report, file) is not none }
}

// Whether moving to another server would mean repeating a finished step, or losing a checkpoint.
pub fn Journal.needs_its_temporaries(self) -> Bool {
  claim result == (@counts_on_temporaries() or @has_checkpoint_on_server())

  written = restart.temporaries_written(@job.steps, @finished_steps())
  for index, step in @job.steps {
    if @reports[index] is none and step.accesses.any(access => written.has(access.file)) {
      return true
    }

    if @held[index] is not none
        and step.accesses.any(
          access => access.file is :temporary(_) and access.mode.changes_file()
        ) {
      return true
    }
  }

  false
}

// Whether a step that's left to run uses a temporary file that a finished step wrote.
pub spec fn Journal.counts_on_temporaries(self) -> Bool {
  any waiting in 0..@reports.size {
    @reports[waiting] is none and any done in 0..@reports.size {
      @reports[done] is not none and any access in @job.steps[waiting].accesses {
        access.file is :temporary(_) and @job.steps[done].writes(access.file)
      }
    }
  }
}

// Whether a step that holds a checkpoint writes a temporary file.
pub spec fn Journal.has_checkpoint_on_server(self) -> Bool {
  any index, step in @job.steps {
    @held[index] is not none
      and any access in step.accesses { access.file is :temporary(_) and access.mode is not :read }
  }
}

fn Journal.reasons(self, temporaries_lost: Bool) -> List<Reason?> {
  claim result.size == @reports.size
  claim restart.are_true(result, @job.steps, @finished_steps())
  claim (temporaries_lost and @counts_on_temporaries())
    == any index in 0..@reports.size { @reports[index] is not none and result[index] is not none }

  finished = @finished_steps()
  spec unfinished = @reports.map(report => report is none)
  prove if not (temporaries_lost and @counts_on_temporaries()) {
    restart.is_enough(@job.steps, finished, temporaries_lost, unfinished)
  }

  restart.plan(@job.steps, finished, temporaries_lost)
}

// Whether a plan says just what a restart did to the journal, and gives true reasons.
pub spec fn Plan.describes(self, before: Journal, after: Journal) -> Bool {
  steps = before.job.steps
  @verdicts.size == steps.size
    and after.reports.size == steps.size
    and every index, verdict in @verdicts {
      had_checkpoint = before.held[index] is not none
      had_checkpoint == (verdict is :resume(_, _) | :start_over(_)) and match verdict {
        :keep => after.reports[index] is not none
        :resume(number, _) => after.held[index] is some(checkpoint) and checkpoint.number == number
        :start_over(_) => after.reports[index] is none and after.held[index] is none
        :run => after.reports[index] is none and not before.has_run(index)
        :repeat(why) => after.reports[index] is none
          and before.has_run(index)
          and forcing.explains(why, steps, index)
          and match forcing.forced_by(why) {
            none => before.reports[index] is none
            some(other) => before.reports[index] is not none
              and other < steps.size
              and after.reports[other] is none
          }
      }
    }
}

// Forgets the steps that have to repeat and the checkpoints that fall, and says how to undo the
// work that's lost.
pub fn Journal.restart(edit self, temporaries_lost: Bool) -> Plan {
  // A step is either kept just as it was, or counts as unfinished.
  claim every index in 0..@reports.size {
    @reports[index] is none or @reports[index] == (old @reports)[index]
  }

  // No step is kept if one that's left to run forces it to repeat.
  claim every running in 0..@reports.size {
    every other in 0..@reports.size {
      if @reports[running] is none
          and forcing.forces(@job.steps, running, other, temporaries_lost) {
        @reports[other] is none
      }
    }
  }

  // No choice of steps that's enough leaves out one that's left to run.
  claim every chosen: List<Bool> {
    finished = (old self).finished_steps()
    if restart.is_enough(@job.steps, finished, temporaries_lost, chosen) {
      every index in 0..@reports.size {
        if @reports[index] is none { chosen[index] }
      }
    }
  }

  // No step will look for a temporary file that's gone, and no finished work is thrown away unless
  // one would have.
  claim if temporaries_lost { not @counts_on_temporaries() }
  claim if not (temporaries_lost and (old self).counts_on_temporaries()) {
    @reports == old @reports
  }

  // A checkpoint is kept as it was unless a file makes it fall, and then the plan names the first.
  claim every index, checkpoint in old @held {
    named: File? = if result.verdicts[index] is :start_over(file) { file } else { none }
    runs = @reports.map(report => report is none)
    @held[index] == (if named is none { checkpoint } else { none })
      and (checkpoint is none
        or checkpoints.is_first_undermining(named, @job.steps, runs, index, temporaries_lost))
  }

  // No step will resume without a temporary file, and no checkpoint falls unless they're lost.
  claim if temporaries_lost { not @has_checkpoint_on_server() } else { @held == old @held }

  claim cleanups.undoes_lost_work(result.restores, old self, self)
  claim cleanups.spares_checkpoints(result.restores, self)
  claim result.describes(old self, self)

  spec before = self
  reasons = @reasons(temporaries_lost)
  runs = reasons.map(reason => reason is not none)
  undermining = @undermining_files(runs, temporaries_lost)
  interrupted = @next_step()
  verdicts = @verdicts(reasons, undermining)
  @forget(runs, undermining)
  prove runs == @reports.map(report => report is none)
  prove every index in 0..runs.size { (@reports[index] is none) == (reasons[index] is not none) }
  prove if not temporaries_lost {
    every file in undermining { file is none }
  }

  undone = verdicts.map(verdict => verdict is :repeat(_) | :start_over(_))
  restores = cleanups.for_restart(self, undone, interrupted)
  proof cleanups.lost_work_was_chosen(restores, undone, interrupted, before, self)
  proof cleanups.checkpoints_are_spared(restores, before, self)
  Plan { verdicts, restores }
}

// Returns, for each step whose checkpoint falls, the file that makes it.
fn Journal.undermining_files(self, runs: [Bool], temporaries_lost: Bool) -> List<File?> {
  require runs.size == @held.size
  claim result.size == @held.size and every index in 0..@held.size {
    if @held[index] is none {
      result[index] is none
    } else {
      checkpoints.is_first_undermining(result[index], @job.steps, runs, index, temporaries_lost)
    }
  }

  List.filled_by(@held.size, index => {
    if @held[index] is none { return none }
    checkpoints.undermining_file(@job.steps, runs, index, temporaries_lost)
  })
}

fn Journal.verdicts(self, reasons: [Reason?], undermining: [File?]) -> List<Verdict> {
  require reasons.size == @held.size, undermining.size == @held.size
  claim result.size == @held.size and every index, verdict in result {
    (verdict is :keep) == (reasons[index] is none) and match verdict {
      :keep => true
      :run => not @has_run(index)
      :repeat(why) => reasons[index] == why and @held[index] is none and @has_run(index)
      :resume(number, _) => undermining[index] is none and @held[index]?.number == number
      :start_over(file) => undermining[index] == file and @held[index] is not none
    }
  }

  interrupted = @next_step()
  List.filled_by(reasons.size, index => {
    why = reasons[index] else return :keep
    if @held[index] is some(checkpoint) {
      if undermining[index] is some(file) { return :start_over(file) }
      step = @job.steps[index]
      return :resume(checkpoint.number, checkpoints.last_within(step, step.takes))
    }

    if @reports[index] is not none or index == interrupted { :repeat(why) } else { :run }
  })
}
