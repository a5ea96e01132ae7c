// The controller's record of one job: its pinned files, which steps have finished, how long
// each of those left the files that it wrote, and the checkpoints that others can resume from.
import ./checkpoints { Checkpoint }
import ./files { File, Lengths }
import ./forcing
import ./jobs { Job, Step }
import ./restart
import ./step_index { StepIndex }

pub type Journal {
  pub readonly job: Job<File>,
  pub readonly opening: Lengths,         // These are the job's files that existed before it.
  pub readonly reports: List<Lengths?>,  // A step has one while it counts as finished.
  pub readonly held: List<Checkpoint?>,  // A step has one while it's to resume.
  reporters: StepIndex = StepIndex(),    // These steps have reported a file, in any attempt.
}
  claim @reports.size == @job.steps.size and @held.size == @job.steps.size
  claim every index, report in @reports {
    every file: File {
      reported(report, file) is none or @reporters.has(file, index)
    }
  }
  // A step only counts as finished if no earlier step that it depends on is left to run.
  claim every running in 0..@reports.size {
    every later in running + 1..@reports.size {
      if @reports[running] is none and forcing.forces(@job.steps, running, later, false) {
        @reports[later] is none
      }
    }
  }
  // The same goes for a checkpoint, so nothing that its step has read or written is made again.
  claim every holder in 0..@held.size {
    if @held[holder] is not none {
      @reports[holder] is none and every running in 0..holder {
        @reports[running] is not none or not forcing.forces(@job.steps, running, holder, false)
      }
    }
  }
  // The job's generations, and the lengths that it found, are the same in every attempt.
  claim every method { @job == old @job and @opening == old @opening }

pub fn Journal.new(job: Job<File>, catalog: Lengths) -> Journal {
  claim result.job == job and result.is_fresh(catalog)

  var opening: Lengths = Map()
  for step in job.steps {
    for access in step.accesses {
      if catalog.get(access.file) is some(length) { opening[access.file] = length }
    }
  }

  size = job.steps.size
  Journal { job, opening, reports: List.filled(size, none), held: List.filled(size, none) }
}

// Whether no step has begun, and each of the job's files opens with its length in the catalog.
pub spec fn Journal.is_fresh(self, catalog: Lengths) -> Bool {
  (every report in @reports { report is none })
    and (every checkpoint in @held { checkpoint is none })
    and every step in @job.steps {
      every access in step.accesses { @opening.get(access.file) == catalog.get(access.file) }
    }
}

// Returns, for each step, whether it counts as finished.
pub fn Journal.finished_steps(self) -> List<Bool> {
  claim result.size == @reports.size
    and every index, report in @reports { result[index] == (report is not none) }

  @reports.map(report => report is not none)
}

// Steps run in order, so this is also the only unfinished step that can have written anything.
pub fn Journal.next_step(self) -> Size? {
  claim (result is none) == every report in @reports { report is not none }
  claim if result is some(step) {
    step < @reports.size
      and @reports[step] is none
      and every earlier in 0..step { @reports[earlier] is not none }
  }

  @reports.find_where(report => report is none)
}

pub fn Journal.finish_step(edit self, take report: Lengths) {
  claim @has_recorded(old self, report)

  step = @next_step() else panic("a step finished, but none was left to run")
  for file, _ in report { @reporters.add(file, step) }
  @reports[step] = report
  @held[step] = none
}

// Records a checkpoint of the step that was running.
pub fn Journal.hold(edit self, take checkpoint: Checkpoint) {
  claim @reports == old @reports and @has_held(old self, checkpoint)

  step = @next_step() else panic("a step took a checkpoint, but none was left to run")
  @held[step] = checkpoint
}

// Forgets the reports of the steps that have to run, and the checkpoints that a file undermines.
pub fn Journal.forget(edit self, runs: [Bool], undermining: [File?]) {
  require runs.size == @held.size, undermining.size == @held.size
  proved require every index in 0..runs.size { runs[index] or @reports[index] is not none }
  proved require every running in 0..runs.size {
    every later in running + 1..runs.size {
      if runs[running] and forcing.forces(@job.steps, running, later, false) {
        runs[later] and (@held[later] is none or undermining[later] is not none)
      }
    }
  }

  claim every index in 0..runs.size {
    @reports[index] == (if runs[index] { none } else { (old @reports)[index] })
      and @held[index] == (if undermining[index] is none { (old @held)[index] } else { none })
  }

  for index in 0..runs.size {
    if runs[index] { @reports[index] = none }
    if undermining[index] is not none { @held[index] = none }
  }
}

pub fn Journal.drop_checkpoints(edit self) { @held = List.filled(@held.size, none) }

// Whether the step that was running now holds this checkpoint, if there is one, and every other
// holds what it did.
pub spec fn Journal.has_held(self, before: Journal, checkpoint: Checkpoint?) -> Bool {
  @held.size == before.held.size and every index in 0..@held.size {
    @held[index]
      == if before.is_next(index) and checkpoint is not none {
        checkpoint
      } else {
        before.held[index]
      }
  }
}

// Whether the step that was running now has this report and no checkpoint, and every other is as it
// was.
pub spec fn Journal.has_recorded(self, before: Journal, report: Lengths) -> Bool {
  @reports.size == before.reports.size and every index in 0..@reports.size {
    if before.is_next(index) {
      @reports[index] == report and @held[index] is none
    } else {
      @reports[index] == before.reports[index] and @held[index] == before.held[index]
    }
  }
}

// Whether this is the first step that hasn't finished.
pub spec fn Journal.is_next(self, index: Int) -> Bool {
  0 <= index < @reports.size
    and @reports[index] is none
    and every earlier in 0..index { @reports[earlier] is not none }
}

// Whether a step has finished, holds a checkpoint, or is the one that was interrupted.
pub spec fn Journal.has_run(self, index: Int) -> Bool {
  require 0 <= index < @reports.size

  @reports[index] is not none or @held[index] is not none or @is_next(index)
}

// Returns the length that the finished steps left a file at, or none if it shouldn't exist yet.
pub fn Journal.recorded_length(self, file: File) -> Size? {
  claim is_recorded(self, file, result)

  for step in reverse @reporters.steps_for(file) {
    if @reports[step] is some(lengths) and lengths.get(file) is some(length) { return length }
  }

  @opening.get(file)
}

// Whether this is the length in the last report that mentions a file, or else its opening length.
pub spec fn is_recorded(journal: Journal, file: File, length: Size?) -> Bool {
  reports = journal.reports
  if every report in reports { reported(report, file) is none } {
    return length == journal.opening.get(file)
  }

  length is not none and any last in 0..reports.size {
    reported(reports[last], file) == length
      and every later in last + 1..reports.size { reported(reports[later], file) is none }
  }
}

spec fn reported(report: Lengths?, file: File) -> Size? { (try report).get(file) }

// Returns the length of each temporary file that a step should find, as it begins or resumes.
pub fn Journal.temporaries_for(self, step: Step<File>, checkpoint: Checkpoint?) -> Lengths {
  claim @lists_temporaries(result, step, checkpoint)

  var lengths: Lengths = Map()
  for access in step.accesses {
    if access.file is not :temporary(_) { continue }
    if length_at(checkpoint, access.file) is some(length) {
      lengths[access.file] = length
    } else if access.mode is not :create(_) {
      lengths[access.file] = @recorded_length(access.file) else panic("no step has created it")
    }
  }

  lengths
}

fn length_at(checkpoint: Checkpoint?, file: File) -> Size? { (try checkpoint).lengths.get(file) }

// Whether these are just the step's temporary files that its checkpoint has, at those lengths, and
// the others that it reads or appends to, at their recorded lengths.
pub spec fn Journal.lists_temporaries(
  self,
  lengths: Lengths,
  step: Step<File>,
  checkpoint: Checkpoint?,
) -> Bool {
  (every access in step.accesses {
    is_begun = checkpoint is some(taken) and taken.lengths.has(access.file)
    if access.file is :temporary(_) and (is_begun or access.mode is not :create(_)) {
      lengths.has(access.file)
    }
  })
    and every file, length in lengths {
      file is :temporary(_)
        and step.uses_file(file)
        and if checkpoint is some(taken) and taken.lengths.has(file) {
          length == taken.lengths[file]
        } else {
          is_recorded(self, file, length)
        }
    }
}

// Returns the last length reported for each file that outlives the job.
pub fn Journal.permanent_output(self) -> Lengths {
  claim every file: File { result.has(file) == @outlives_job(file) }
  claim every file, length in result { is_recorded(self, file, length) }

  var output: Lengths = Map()
  for index, report in @reports {
    invariant every file: File {
      output.get(file)
        == if file is :temporary(_) { none } else { last_reported(@reports[..index], file) }
    }

    lengths = report else continue
    for file, length in lengths {
      if file is not :temporary(_) { output[file] = length }
    }
  }

  output
}

spec fn last_reported(reports: [Lengths?], file: File) -> Size? {
  claim (result is none) == every report in reports { reported(report, file) is none }
  claim result is none or any last in 0..reports.size {
    reported(reports[last], file) == result
      and every later in last + 1..reports.size { reported(reports[later], file) is none }
  }

  last = try reports.last()
  reported(last, file) else last_reported(reports[..reports.size - 1], file)
}

// Whether this is a permanent file that a finished step has reported writing.
pub spec fn Journal.outlives_job(self, file: File) -> Bool {
  file is not :temporary(_) and any report in @reports { reported(report, file) is not none }
}

// Whether moving to another server would mean repeating a finished step, or losing a checkpoint.
pub fn Journal.needs_its_temporaries(self) -> Bool {
  claim result == (@counts_on_temporaries() or @has_checkpoint_on_server())

  written = restart.temporaries_written(@job.steps, @finished_steps())
  for index, step in @job.steps {
    if @reports[index] is none and step.accesses.any(access => written.has(access.file)) {
      return true
    }

    if @held[index] is not none
        and step.accesses.any(
          access => access.file is :temporary(_) and access.mode.changes_file()
        ) {
      return true
    }
  }

  false
}

// Whether a step that's left to run uses a temporary file that a finished step wrote.
pub spec fn Journal.counts_on_temporaries(self) -> Bool {
  any waiting in 0..@reports.size {
    @reports[waiting] is none and any done in 0..@reports.size {
      @reports[done] is not none and any access in @job.steps[waiting].accesses {
        access.file is :temporary(_) and @job.steps[done].writes(access.file)
      }
    }
  }
}

// Whether a step that holds a checkpoint writes a temporary file.
pub spec fn Journal.has_checkpoint_on_server(self) -> Bool {
  any index, step in @job.steps {
    @held[index] is not none
      and any access in step.accesses { access.file is :temporary(_) and access.mode is not :read }
  }
}
