// When a step takes its checkpoints, what one has to hold for the step to resume from it, and which
// files make one fall in a restart.
import ./files { File, Lengths }
import ./jobs { Step }

pub data Checkpoint {
  number: Int,       // They're counted from 1, at the step's beginning.
  seed: u64,         // This is all that the step's program remembers of what it read.
  lengths: Lengths,  // Each of the step's outputs was this long.
}

// Returns the number of the last checkpoint in this much of a step's work, or 0 if there's none.
pub fn last_within(step: Step<File>, worked: Duration) -> Int {
  claim if step.checkpoint_every is some(interval) and 0s < interval < step.takes and worked >= 0s {
    is_taken_by(result, interval, step.takes, worked)
      and not is_taken_by(result + 1, interval, step.takes, worked)
  }

  interval = step.checkpoint_every else return 0
  min(worked, step.takes - 1us) / interval
}

spec fn is_taken_by(number: Int, interval: Duration, takes: Duration, worked: Duration) -> Bool {
  number * interval.micros() <= worked.micros() and number * interval.micros() < takes.micros()
}

// Returns how much of a step's work is done by a checkpoint.
pub fn work_at(step: Step<File>, number: Int) -> Duration {
  claim if step.checkpoint_every is some(interval)
      and 0 <= number * interval.micros() < step.takes.micros() {
    result.micros() == number * interval.micros()
  }

  (step.checkpoint_every else panic("the step has no checkpoints")) * number
}

// Returns how many of an output's records are written by this much of a step's work.
pub fn share(step: Step<File>, records: Size, worked: Duration) -> Size {
  claim if step.takes > 0s {
    result * step.takes.micros() <= records * worked.micros() < (result + 1) * step.takes.micros()
  }

  records.mul_div(worked.micros(), step.takes.micros(), :floor) else panic("the step has overrun")
}

// Whether one of a step's files makes its checkpoint fall: the step writes it and it's lost, or an
// earlier step that has to run uses it too, and either of them changes it.
pub spec fn undermines(
  file: File,
  steps: [Step<File>],
  runs: [Bool],
  index: Int,
  temporaries_lost: Bool,
) -> Bool {
  require runs.size == steps.size, 0 <= index < steps.size

  (temporaries_lost and file is :temporary(_) and steps[index].writes(file))
    or any earlier in 0..index {
      runs[earlier]
        and steps[earlier].uses_file(file)
        and (steps[earlier].writes(file) or steps[index].writes(file))
    }
}

// Whether this is the first such file that the step lists, or none if there isn't one.
pub spec fn is_first_undermining(
  found: File?,
  steps: [Step<File>],
  runs: [Bool],
  index: Int,
  temporaries_lost: Bool,
) -> Bool {
  require runs.size == steps.size, 0 <= index < steps.size

  accesses = steps[index].accesses
  file = found else return every access in accesses {
    not undermines(access.file, steps, runs, index, temporaries_lost)
  }

  undermines(file, steps, runs, index, temporaries_lost) and any first in 0..accesses.size {
    accesses[first].file == file and every at in 0..first {
      not undermines(accesses[at].file, steps, runs, index, temporaries_lost)
    }
  }
}

// Returns the first file that a step lists which makes its checkpoint fall.
pub fn undermining_file(
  steps: [Step<File>],
  runs: [Bool],
  index: Size,
  temporaries_lost: Bool,
) -> File? {
  require runs.size == steps.size, index < steps.size
  claim is_first_undermining(result, steps, runs, index, temporaries_lost)

  step = steps[index]
  for access in step.accesses {
    file = access.file
    is_written = step.accesses.any(other => other.file == file and other.mode.changes_file())
    if temporaries_lost and file is :temporary(_) and is_written { return file }
    for earlier in 0..index {
      if not runs[earlier] { continue }
      for other in steps[earlier].accesses {
        if other.file == file and (is_written or other.mode.changes_file()) { return file }
      }
    }
  }

  none
}
