// Where a step's checkpoints fall, and what one has to hold for the step to resume from it.
import ./files { File, Lengths }
import ./jobs { Step }

pub data Checkpoint {
  number: Int,       // They're counted from 1, at the step's beginning.
  seed: u64,         // This is all that the step's program remembers of what it read.
  lengths: Lengths,  // Each of the step's outputs was this long.
}

// Returns the number of the last checkpoint in this much of a step's work, or 0 if there's none.
pub fn last_within(step: Step<File>, worked: Duration) -> Int {
  claim if step.checkpoint_every is some(interval) and 0s < interval < step.takes and worked >= 0s {
    is_taken_by(result, interval, step.takes, worked)
      and not is_taken_by(result + 1, interval, step.takes, worked)
  }

  interval = step.checkpoint_every else return 0
  min(worked, step.takes - 1us) / interval
}

spec fn is_taken_by(number: Int, interval: Duration, takes: Duration, worked: Duration) -> Bool {
  number * interval.micros() <= worked.micros() and number * interval.micros() < takes.micros()
}

// Returns how much of a step's work is done by a checkpoint.
pub fn work_at(step: Step<File>, number: Int) -> Duration {
  claim if step.checkpoint_every is some(interval)
      and 0 <= number * interval.micros() < step.takes.micros() {
    result.micros() == number * interval.micros()
  }

  (step.checkpoint_every else panic("the step has no checkpoints")) * number
}

// Returns how many of an output's records are written by this much of a step's work.
pub fn share(step: Step<File>, records: Size, worked: Duration) -> Size {
  claim if step.takes > 0s {
    result * step.takes.micros() <= records * worked.micros() < (result + 1) * step.takes.micros()
  }

  records.mul_div(worked.micros(), step.takes.micros(), :floor) else panic("the step has overrun")
}
