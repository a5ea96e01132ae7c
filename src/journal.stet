// The controller's record of one job: its pinned files, which steps have finished, and how long
// each of those left the files that it wrote.
import ./files { File, Lengths, Restores }
import ./jobs { Job, Step }
import ./restart { Reason }

pub type Journal {
  pub readonly job: Job<File>,
  pub readonly opening: Lengths,         // These are the job's files that existed before it.
  pub readonly reports: List<Lengths?>,  // A step has one while it counts as finished.
}
  claim @reports.size == @job.steps.size

// What a restart does with one step.
pub type Verdict = keep | run | repeat(Reason)

pub data Plan { verdicts: List<Verdict>, restores: Restores }

pub fn Journal.new(job: Job<File>, catalog: Lengths) -> Journal {
  var opening: Lengths = Map()
  for step in job.steps {
    for access in step.accesses {
      if catalog.get(access.file) is some(length) { opening[access.file] = length }
    }
  }

  Journal { job, opening, reports: List.filled(job.steps.size, none) }
}

// Steps run in order, so this is also the only unfinished step that can have written anything.
pub fn Journal.next_step(self) -> Size? { @reports.find_where(report => report is none) }

pub fn Journal.finish_step(edit self, take report: Lengths) {
  step = @next_step() else panic("a step finished, but none was left to run")
  @reports[step] = report
}

// Returns the length that the finished steps left a file at, or none if it shouldn't exist yet.
pub fn Journal.recorded_length(self, file: File) -> Size? {
  for report in reverse @reports {
    if report is some(lengths) and lengths.get(file) is some(length) { return length }
  }

  @opening.get(file)
}

// Returns the recorded length of each temporary file that a step reads or appends to.
pub fn Journal.temporaries_for(self, step: Step<File>) -> Lengths {
  var lengths: Lengths = Map()
  for access in step.accesses {
    if access.file is :temporary(_) and access.mode is not :create(_) {
      lengths[access.file] = @recorded_length(access.file) else panic("no step has created it")
    }
  }

  lengths
}

// Returns the last length reported for each file that outlives the job.
pub fn Journal.permanent_output(self) -> Lengths {
  var output: Lengths = Map()
  for report in @reports {
    lengths = report else continue
    for file, length in lengths {
      if file is not :temporary(_) { output[file] = length }
    }
  }

  output
}

// Whether moving to another server would mean repeating a finished step.
pub fn Journal.needs_its_temporaries(self) -> Bool {
  reasons = @reasons(temporaries_lost: true)
  reasons.any(reason => reason is some(:recreates(_, _)))
}

fn Journal.reasons(self, temporaries_lost: Bool) -> List<Reason?> {
  restart.plan(@job.steps, @reports.map(report => report is not none), temporaries_lost)
}

// Forgets the steps that have to repeat, and says how to undo what they did to the shared files.
pub fn Journal.restart(edit self, temporaries_lost: Bool) -> Plan {
  reasons = @reasons(temporaries_lost)
  interrupted = @next_step()
  verdicts = List.filled_by(reasons.size, index => {
    verdict(reasons[index], has_run: @reports[index] is not none or index == interrupted)
  })

  for index in 0..reasons.size {
    if reasons[index] is not none { @reports[index] = none }
  }

  var restores: Restores = Map()
  for index, step in @job.steps {
    if verdicts[index] is :repeat(_) { @add_restores(step, edit restores) }
  }

  Plan { verdicts, restores }
}

fn verdict(reason: Reason?, has_run: Bool) -> Verdict {
  why = reason else return :keep
  if has_run { :repeat(why) } else { :run }
}

// A temporary file is left out, since its server cuts it back or replaces it when it's next used.
fn Journal.add_restores(self, step: Step<File>, edit restores: Restores) {
  for access in step.accesses {
    if access.mode.changes_file() and access.file is not :temporary(_) {
      restores[access.file] = @recorded_length(access.file)
    }
  }
}
