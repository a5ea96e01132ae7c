// The controller's record of one job: its pinned files, which steps have finished, how long
// each of those left the files that it wrote, and the checkpoints that others can resume from.
import ./checkpoints { Checkpoint }
import ./files { File, Lengths, Restores }
import ./jobs { Job, Step }
import ./restart { Reason }

pub type Journal {
  pub readonly job: Job<File>,
  pub readonly opening: Lengths,         // These are the job's files that existed before it.
  pub readonly reports: List<Lengths?>,  // A step has one while it counts as finished.
  pub readonly held: List<Checkpoint?>,  // A step has one while it's to resume.
}
  claim @reports.size == @job.steps.size and @held.size == @job.steps.size
  // A step only counts as finished if no earlier step that it depends on is left to run.
  claim every running in 0..@reports.size {
    every later in running + 1..@reports.size {
      if @reports[running] is none and restart.forces(@job.steps, running, later, false) {
        @reports[later] is none
      }
    }
  }
  // The job's generations, and the lengths that it found, are the same in every attempt.
  claim every method { @job == old @job and @opening == old @opening }

// What a restart does with one step.
pub type Verdict =
  | keep
  | run
  | repeat(Reason)
  | resume(checkpoint: Int, total: Int)
  | start_over(File)  // Its checkpoint has fallen, because of this file.

pub data Plan { verdicts: List<Verdict>, restores: Restores }

pub fn Journal.new(job: Job<File>, catalog: Lengths) -> Journal {
  claim result.job == job and result.is_fresh(catalog)

  var opening: Lengths = Map()
  for step in job.steps {
    for access in step.accesses {
      if catalog.get(access.file) is some(length) { opening[access.file] = length }
    }
  }

  size = job.steps.size
  Journal { job, opening, reports: List.filled(size, none), held: List.filled(size, none) }
}

// Whether no step has finished, and each of the job's files opens with its length in the catalog.
pub spec fn Journal.is_fresh(self, catalog: Lengths) -> Bool {
  (every report in @reports { report is none }) and every step in @job.steps {
    every access in step.accesses { @opening.get(access.file) == catalog.get(access.file) }
  }
}

// Steps run in order, so this is also the only unfinished step that can have written anything.
pub fn Journal.next_step(self) -> Size? {
  claim (result is none) == every report in @reports { report is not none }
  claim if result is some(step) {
    step < @reports.size
      and @reports[step] is none
      and every earlier in 0..step { @reports[earlier] is not none }
  }

  @reports.find_where(report => report is none)
}

pub fn Journal.finish_step(edit self, take report: Lengths) {
  claim @has_recorded(old self, report)

  step = @next_step() else panic("a step finished, but none was left to run")
  @reports[step] = report
  @held[step] = none
}

// Records a checkpoint of the step that was running.
pub fn Journal.hold(edit self, take checkpoint: Checkpoint) {
  step = @next_step() else panic("a step took a checkpoint, but none was left to run")
  @held[step] = checkpoint
}

// Whether the step that was running now has this report, and every other is as it was.
pub spec fn Journal.has_recorded(self, before: Journal, report: Lengths) -> Bool {
  @reports.size == before.reports.size and every index in 0..@reports.size {
    if before.is_next(index) {
      @reports[index] == report
    } else {
      @reports[index] == before.reports[index]
    }
  }
}

// Whether this is the first step that hasn't finished.
pub spec fn Journal.is_next(self, index: Int) -> Bool {
  0 <= index < @reports.size
    and @reports[index] is none
    and every earlier in 0..index { @reports[earlier] is not none }
}

// Returns the length that the finished steps left a file at, or none if it shouldn't exist yet.
pub fn Journal.recorded_length(self, file: File) -> Size? {
  claim is_recorded(self, file, result)

  for report in reverse @reports {
    if report is some(lengths) and lengths.get(file) is some(length) { return length }
  }

  @opening.get(file)
}

// Whether this is the length in the last report that mentions a file, or else its opening length.
pub spec fn is_recorded(journal: Journal, file: File, length: Size?) -> Bool {
  reports = journal.reports
  if every report in reports { reported(report, file) is none } {
    return length == journal.opening.get(file)
  }

  length is not none and any last in 0..reports.size {
    reported(reports[last], file) == length
      and every later in last + 1..reports.size { reported(reports[later], file) is none }
  }
}

spec fn reported(report: Lengths?, file: File) -> Size? { (try report).get(file) }

// Returns the length of each temporary file that a step should find, as it begins or resumes.
pub fn Journal.temporaries_for(self, step: Step<File>, checkpoint: Checkpoint?) -> Lengths {
  claim @lists_temporaries(result, step, checkpoint)

  var lengths: Lengths = Map()
  for access in step.accesses {
    if access.file is not :temporary(_) { continue }
    if length_at(checkpoint, access.file) is some(length) {
      lengths[access.file] = length
    } else if access.mode is not :create(_) {
      lengths[access.file] = @recorded_length(access.file) else panic("no step has created it")
    }
  }

  lengths
}

fn length_at(checkpoint: Checkpoint?, file: File) -> Size? { (try checkpoint).lengths.get(file) }

// Whether these are just the step's temporary files that its checkpoint has, at those lengths, and
// the others that it reads or appends to, at their recorded lengths.
pub spec fn Journal.lists_temporaries(
  self,
  lengths: Lengths,
  step: Step<File>,
  checkpoint: Checkpoint?,
) -> Bool {
  (every access in step.accesses {
    is_begun = checkpoint is some(taken) and taken.lengths.has(access.file)
    if access.file is :temporary(_) and (is_begun or access.mode is not :create(_)) {
      lengths.has(access.file)
    }
  })
    and every file, length in lengths {
      file is :temporary(_)
        and restart.uses_file(step, file)
        and if checkpoint is some(taken) and taken.lengths.has(file) {
          length == taken.lengths[file]
        } else {
          is_recorded(self, file, length)
        }
    }
}

// Returns the last length reported for each file that outlives the job.
pub fn Journal.permanent_output(self) -> Lengths {
  claim every file: File { result.has(file) == @outlives_job(file) }
  claim every file, length in result { is_recorded(self, file, length) }

  var output: Lengths = Map()
  for index, report in @reports {
    invariant every file: File {
      output.get(file)
        == if file is :temporary(_) { none } else { last_reported(@reports[..index], file) }
    }

    lengths = report else continue
    for file, length in lengths {
      invariant every other: File {
        output.get(other)
          == if other is :temporary(_) {
            none
          } else if lengths.has(other) and not _rest.has(other) {
            lengths.get(other)
          } else {
            last_reported(@reports[..index], other)
          }
      }

      if file is not :temporary(_) { output[file] = length }
    }
  }

  output
}

spec fn last_reported(reports: [Lengths?], file: File) -> Size? {
  claim (result is none) == every report in reports { reported(report, file) is none }
  claim result is none or any last in 0..reports.size {
    reported(reports[last], file) == result
      and every later in last + 1..reports.size { reported(reports[later], file) is none }
  }

  last = try reports.last()
  reported(last, file) else last_reported(reports[..reports.size - 1], file)
}

// Whether this is a permanent file that a finished step has reported writing.
pub spec fn Journal.outlives_job(self, file: File) -> Bool {
  file is not :temporary(_) and any report in @reports { reported(report, file) is not none }
}

// Whether moving to another server would mean repeating a finished step, or losing a checkpoint.
pub fn Journal.needs_its_temporaries(self) -> Bool {
  claim result == (@counts_on_temporaries() or @has_checkpoint_on_server())

  written = restart.temporaries_written(@job.steps, @reports.map(report => report is not none))
  for index, step in @job.steps {
    if @reports[index] is none and step.accesses.any(access => written.has(access.file)) {
      return true
    }

    if @held[index] is not none and step.accesses.any(access => access.file is :temporary(_)) {
      return true
    }
  }

  false
}

// Whether a step that's left to run uses a temporary file that a finished step wrote.
pub spec fn Journal.counts_on_temporaries(self) -> Bool {
  any waiting in 0..@reports.size {
    @reports[waiting] is none and any done in 0..@reports.size {
      @reports[done] is not none and any access in @job.steps[waiting].accesses {
        access.file is :temporary(_) and restart.writes(@job.steps[done], access.file)
      }
    }
  }
}

// Whether a step that holds a checkpoint uses a temporary file.
pub spec fn Journal.has_checkpoint_on_server(self) -> Bool {
  any index, step in @job.steps {
    @held[index] is not none and any access in step.accesses { access.file is :temporary(_) }
  }
}

fn Journal.reasons(self, temporaries_lost: Bool) -> List<Reason?> {
  claim result.size == @reports.size
  claim restart.are_true(result, @job.steps, @reports.map(report => report is not none))
  claim (temporaries_lost and @counts_on_temporaries())
    == any index in 0..@reports.size { @reports[index] is not none and result[index] is not none }

  spec finished = @reports.map(report => report is not none)
  spec unfinished = @reports.map(report => report is none)
  prove if not (temporaries_lost and @counts_on_temporaries()) {
    restart.is_safe(@job.steps, finished, temporaries_lost, unfinished)
  }

  restart.plan(@job.steps, @reports.map(report => report is not none), temporaries_lost)
}

// Whether a plan says just what a restart did to the journal, and gives true reasons.
pub spec fn Plan.describes(self, before: Journal, after: Journal) -> Bool {
  steps = before.job.steps
  @verdicts.size == steps.size
    and after.reports.size == steps.size
    and every index, verdict in @verdicts {
      match verdict {
        :keep => after.reports[index] is not none
        :resume(_, _) | :start_over(_) => after.reports[index] is none
        :run => after.reports[index] is none and not has_run(before, index)
        :repeat(why) => after.reports[index] is none
          and has_run(before, index)
          and restart.explains(why, steps, index)
          and match restart.cause(why) {
            none => before.reports[index] is none
            some(other) => before.reports[index] is not none
              and other < steps.size
              and after.reports[other] is none
          }
      }
    }
}

// Whether a step has finished, holds a checkpoint, or is the one that was interrupted.
spec fn has_run(journal: Journal, index: Int) -> Bool {
  require 0 <= index < journal.reports.size

  journal.reports[index] is not none or journal.held[index] is not none or journal.is_next(index)
}

// Forgets the steps that have to repeat and the checkpoints that fall, and says how to undo the
// work that's lost.
pub fn Journal.restart(edit self, temporaries_lost: Bool) -> Plan {
  // A step is either kept just as it was, or counts as unfinished.
  claim every index in 0..@reports.size {
    @reports[index] is none or @reports[index] == (old @reports)[index]
  }

  // No step is kept if one that's left to run forces it to repeat.
  claim every running in 0..@reports.size {
    every other in 0..@reports.size {
      if @reports[running] is none
          and restart.forces(@job.steps, running, other, temporaries_lost) {
        @reports[other] is none
      }
    }
  }

  // No safe choice of steps leaves out one that's left to run.
  claim every chosen: List<Bool> {
    finished = (old @reports).map(report => report is not none)
    if restart.is_safe(@job.steps, finished, temporaries_lost, chosen) {
      every index in 0..@reports.size {
        if @reports[index] is none { chosen[index] }
      }
    }
  }

  // No step will look for a temporary file that's gone, and no finished work is thrown away unless
  // one would have.
  claim if temporaries_lost { not @counts_on_temporaries() }
  claim if not (temporaries_lost and (old self).counts_on_temporaries()) {
    @reports == old @reports
  }

  claim is_cleanup(result.restores, old self, self)
  claim result.describes(old self, self)

  reasons = @reasons(temporaries_lost)
  interrupted = @next_step()
  verdicts = List.filled_by(reasons.size, index => {
    @verdict(index, reasons, is_interrupted: index == interrupted, temporaries_lost)
  })

  for index in 0..reasons.size {
    if reasons[index] is not none { @reports[index] = none }
    if verdicts[index] is :start_over(_) { @held[index] = none }
  }

  // A step that was already waiting to resume hasn't written anything since its files were cut.
  var restores = @restores_for(List.filled_by(verdicts.size, index => {
    index == interrupted or verdicts[index] is :repeat(_) | :start_over(_)
  }))

  if interrupted is some(index) and @held[index] is some(checkpoint) {
    cut_to(checkpoint, @job.steps[index], edit restores)
  }

  Plan { verdicts, restores }
}

fn cut_to(checkpoint: Checkpoint, step: Step<File>, edit restores: Restores) {
  for access in step.accesses {
    if access.mode.changes_file() and access.file is not :temporary(_) {
      restores[access.file] = checkpoint.lengths[access.file]
    }
  }
}

// Gives up every checkpoint, and says how to leave just the finished steps' output.
pub fn Journal.abandon(edit self) -> Restores {
  claim @reports == old @reports
  claim is_cleanup(result, old self, self)

  interrupted = @next_step()
  begun = List.filled_by(@held.size, index => index == interrupted or @held[index] is not none)
  @held = List.filled(@held.size, none)
  @restores_for(begun)
}

// Whether a cleanup undoes just the steps that have run, and don't count as finished afterward.
pub spec fn is_cleanup(restores: Restores, before: Journal, after: Journal) -> Bool {
  steps = before.job.steps

  // It has each shared file that those steps write.
  has_enough = every index, step in steps {
    if is_undone(index, before, after) { is_covered(step, restores) }
  }

  // It has no other, and each goes back to the length that the kept steps left it at.
  has_enough and every file, length in restores {
    is_recorded(after, file, length) and file is not :temporary(_) and any index, step in steps {
      is_undone(index, before, after) and restart.writes(step, file)
    }
  }
}

spec fn is_undone(index: Int, before: Journal, after: Journal) -> Bool {
  0 <= index < before.reports.size
    and index < after.reports.size
    and has_run(before, index)
    and after.reports[index] is none
}

spec fn is_covered(step: Step<File>, restores: Restores) -> Bool {
  every access in step.accesses {
    access.mode is :read or access.file is :temporary(_) or restores.has(access.file)
  }
}

// Whether this is a shared file that one of the chosen steps writes.
spec fn is_output(file: File, steps: [Step<File>], chosen: [Bool]) -> Bool {
  file is not :temporary(_) and any index in 0..steps.size {
    index < chosen.size and chosen[index] and restart.writes(steps[index], file)
  }
}

fn Journal.verdict(
  self,
  index: Size,
  reasons: [Reason?],
  is_interrupted: Bool,
  temporaries_lost: Bool,
) -> Verdict {
  why = reasons[index] else return :keep
  if @held[index] is some(checkpoint) {
    cause = restart.undermining_file(@job.steps, reasons, index, temporaries_lost)
    if cause is some(file) { return :start_over(file) }
    step = @job.steps[index]
    return :resume(checkpoint.number, checkpoints.last_within(step, step.takes))
  }

  if is_interrupted or @reports[index] is not none { :repeat(why) } else { :run }
}

// Says how to wholly undo what the chosen steps did to the shared files.
fn Journal.restores_for(self, chosen: [Bool]) -> Restores {
  require chosen.size == @job.steps.size
  claim every file, length in result { is_recorded(self, file, length) }
  claim every file, _ in result { is_output(file, @job.steps, chosen) }
  claim every index, step in @job.steps {
    if chosen[index] { is_covered(step, result) }
  }

  var restores: Restores = Map()
  for index, step in @job.steps {
    if chosen[index] { @add_restores(step, edit restores) }
  }

  restores
}

// A temporary file is left out, since its server cuts it back or replaces it when it's next used.
fn Journal.add_restores(self, step: Step<File>, edit restores: Restores) {
  proved require every file, length in restores { is_recorded(self, file, length) }
  claim every file, length in restores { is_recorded(self, file, length) }
  claim every file, _ in old restores { restores.has(file) }
  claim is_covered(step, restores)
  claim every file, _ in restores {
    (old restores).has(file) or (file is not :temporary(_) and restart.writes(step, file))
  }

  for access in step.accesses {
    if access.mode.changes_file() and access.file is not :temporary(_) {
      restores[access.file] = @recorded_length(access.file)
    }
  }
}
