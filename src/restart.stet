// Works out which of a job's steps have to run after a failure.
import ./files { File }
import ./jobs { Step }

// Why a step has to run. The number is the position of the step that forces it to.
pub type Reason =
  | unfinished
  | follows(earlier: Size, file: File)
  | recreates(later: Size, file: File)

// Whether running one step (again) means that another can't be kept:
// - A later step can't be kept if the two share a file that either changes. Its input is about to
//   be removed, or its output is in the way of what the earlier step has to read or append to.
// - An earlier step can't be kept if it wrote a temporary file that's needed and was lost.
fn forced_by(steps: [Step<File>], running: Size, other: Size, temporaries_lost: Bool) -> Reason? {
  require running < steps.size, other < steps.size

  for needed in steps[running].accesses {
    for done in steps[other].accesses {
      if needed.file != done.file { continue }
      if running < other {
        if needed.mode.changes_file() or done.mode.changes_file() {
          return :follows(running, done.file)
        }
      } else if temporaries_lost and done.file is :temporary(_) and done.mode.changes_file() {
        return :recreates(running, done.file)
      }
    }
  }

  none
}

// Returns a reason for each step that has to run, and none for each that can be kept.
pub fn plan(steps: [Step<File>], finished: [Bool], temporaries_lost: Bool) -> List<Reason?> {
  require finished.size == steps.size

  var reasons = List<Reason?>.filled(steps.size, none), to_visit = List<Size>()
  for index in reverse 0..steps.size {
    if not finished[index] {
      reasons[index] = :unfinished
      to_visit.push(index)
    }
  }

  while to_visit.pop() is some(running) {
    for other in 0..steps.size {
      if reasons[other] is none
          and forced_by(steps, running, other, temporaries_lost) is some(why) {
        reasons[other] = why
        to_visit.push(other)
      }
    }
  }

  reasons
}
