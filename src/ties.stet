// Finds the steps that one step forces to run by looking up its files, since a long job has too
// many to compare in pairs. Each use of a file is dropped once it's found, so a whole search takes
// about as long as listing them.
import ./files { File }
import ./forcing { Reason }
import ./jobs { Access, Step }
import ./step_index { StepIndex }

pub type Ties { users: StepIndex = StepIndex(), writers: StepIndex = StepIndex() }

pub fn Ties.new(steps: [Step<File>]) -> Ties {
  claim result.are_true_of(steps) and every index in 0..steps.size { result.can_find(steps, index) }

  var ties = Ties {}
  for index, step in steps { ties.add(step, index) }

  ties
}

fn Ties.add(edit self, step: Step<File>, index: Size) {
  claim @have_added(old self, step.accesses, index)

  for access in step.accesses {
    @users.add(access.file, index)
    if access.mode.changes_file() { @writers.add(access.file, index) }
  }
}

spec fn Ties.have_added(self, before: Ties, accesses: [Access<File>], index: Size) -> Bool {
  every file: File {
    is_used = any access in accesses { access.file == file }
    is_written = any access in accesses { access.file == file and access.mode is not :read }
    every other: Int {
      @users.has(file, other) == (before.users.has(file, other) or (other == index and is_used))
        and @writers.has(file, other)
          == (before.writers.has(file, other) or (other == index and is_written))
    }
  }
}

pub spec fn Ties.are_true_of(self, steps: [Step<File>]) -> Bool {
  every file: File {
    every index: Size {
      (not @users.has(file, index) or (index < steps.size and steps[index].uses_file(file)))
        and (not @writers.has(file, index) or (index < steps.size and steps[index].writes(file)))
    }
  }
}

// Whether a step can still be found by each of its files.
pub spec fn Ties.can_find(self, steps: [Step<File>], index: Int) -> Bool {
  0 <= index < steps.size and every access in steps[index].accesses {
    @users.has(access.file, index) and (access.mode is :read or @writers.has(access.file, index))
  }
}

// Returns steps that `running` forces, including all those that haven't been returned before. The
// reason for each of those names the first file in `running`'s list that ties them.
pub fn Ties.take_forced(
  edit self,
  steps: [Step<File>],
  running: Size,
  temporaries_lost: Bool,
) -> Map<Size, Reason> {
  require running < steps.size
  proved require @are_true_of(steps)
  claim @are_true_of(steps)
  claim every other, why in result { is_forced(steps, running, other, temporaries_lost, why) }
  claim every other in 0..steps.size {
    if (old self).can_find(steps, other) and not result.has(other) {
      @can_find(steps, other) and not forcing.forces(steps, running, other, temporaries_lost)
    }
  }

  var forced = Map<Size, Reason>()
  for access in steps[running].accesses {
    for other in @take_tied(access, running, temporaries_lost) {
      if forced.has(other) { continue }
      forced[other] = if running < other {
        :follows(running, access.file)
      } else {
        :recreates(running, access.file)
      }
    }
  }

  forced
}

pub spec fn is_forced(
  steps: [Step<File>],
  running: Size,
  other: Size,
  temporaries_lost: Bool,
  why: Reason,
) -> Bool {
  running < steps.size
    and other < steps.size
    and forcing.forces(steps, running, other, temporaries_lost)
    and forcing.forced_by(why) == running
    and (other == running or forcing.explains(why, steps, other))
}

// Takes the steps that one of `running`'s files ties to it. Those are the later ones that write the
// file, or that use it at all if `running` changes it. A lost file has to be made again from its
// beginning, so that ties the earlier writers too.
fn Ties.take_tied(
  edit self,
  access: Access<File>,
  running: Size,
  temporaries_lost: Bool,
) -> List<Size> {
  is_lost = temporaries_lost and access.file is :temporary(_)
  var tied = if is_lost {
    @writers.take_all(access.file)
  } else {
    @writers.take_after(access.file, running)
  }

  if access.mode.changes_file() { tied.append(@users.take_after(access.file, running)) }
  tied
}
