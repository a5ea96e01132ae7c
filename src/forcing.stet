// The rule for when running one step forces another to run, and the reasons that a plan gives.
import ./files { File }
import ./jobs { Step }

// Why a step has to run. The number is the position of the step that forces it to.
pub type Reason =
  | unfinished
  | follows(earlier: Size, file: File)
  | recreates(later: Size, file: File)

// Whether running one step (again) means that another can't be kept:
// - A later step can't be kept if the two share a file that either changes. Its input is about to
//   be removed, or its output is in the way of what the earlier step has to read or append to.
// - An earlier step can't be kept if it wrote a temporary file that's needed and was lost.
pub spec fn forces(steps: [Step<File>], running: Int, other: Int, temporaries_lost: Bool) -> Bool {
  require 0 <= running < steps.size, 0 <= other < steps.size

  any needed in steps[running].accesses {
    any done in steps[other].accesses {
      needed.file == done.file
        and if running < other {
          needed.mode is not :read or done.mode is not :read
        } else {
          temporaries_lost and done.file is :temporary(_) and done.mode is not :read
        }
    }
  }
}

// Whether what a reason says about the two steps and their file is so.
pub spec fn explains(reason: Reason, steps: [Step<File>], index: Int) -> Bool {
  0 <= index < steps.size and match reason {
    :unfinished => true
    :follows(earlier, file) => earlier < index
      and steps[earlier].uses_file(file)
      and steps[index].uses_file(file)
      and (steps[earlier].writes(file) or steps[index].writes(file))
    :recreates(later, file) => index < later < steps.size
      and file is :temporary(_)
      and steps[index].writes(file)
      and steps[later].uses_file(file)
  }
}

// The position of the step that a reason names.
pub spec fn forced_by(reason: Reason) -> Size? {
  match reason {
    :unfinished => none
    :follows(step, _) | :recreates(step, _) => step
  }
}
