// Works out when each of a job's new generations is safe, so that no restart can remove it.
import ./files { File }
import ./jobs { Step }
import ./repeat_risk
import ./restart

// Each new file is listed under the last step that could make its own step run.
pub type Safety { waiting_for: Map<Size, Set<File>> = Map() }

// `lasts` has the last step that could make each one run.
pub fn Safety.new(steps: [Step<File>], lasts: [Size]) -> Safety {
  require lasts.size == steps.size
  claim result.is_for(steps, lasts)

  var safety = Safety {}
  for index, step in steps { safety.add_created(step, lasts[index]) }

  safety
}

fn Safety.add_created(edit self, step: Step<File>, last: Size) {
  claim every file: File {
    every other: Size {
      @is_safe_after(file, other)
        == ((old self).is_safe_after(file, other) or (other == last and step.creates(file)))
    }
  }

  for at, access in step.accesses {
    invariant every file: File {
      is_created = any done in step.accesses[..at] { done.file == file and done.mode is :create(_) }
      every other: Size {
        @is_safe_after(file, other)
          == ((old self).is_safe_after(file, other) or (other == last and is_created))
      }
    }

    if access.mode is :create(_) { @waiting_for.get_or_insert(last, Set()).add(access.file) }
  }
}

pub fn Safety.is_safe_after(self, file: File, step: Size) -> Bool {
  @waiting_for.get(step) is some(waiting) and waiting.has(file)
}

// Returns the new files that become safe when a step finishes.
pub fn Safety.safe_after(self, step: Size) -> List<File> {
  claim every file: File { result.has(file) == @is_safe_after(file, step) }

  @waiting_for.get(step)?.keys() else []
}

// Whether it lists just the files that the steps create, each under its step's entry in `lasts`.
pub spec fn Safety.is_for(self, steps: [Step<File>], lasts: [Size]) -> Bool {
  lasts.size == steps.size and every file: File {
    every last: Size {
      @is_safe_after(file, last)
        == any index in 0..steps.size { lasts[index] == last and steps[index].creates(file) }
    }
  }
}

// A new file becomes safe after one of the job's steps. Until the job is past that one, a crash
// makes the file's own step run, and from then on no crash does.
pub proof fn is_safe_just_in_time(
  safety: Safety,
  steps: [Step<File>],
  file: File,
  creator: Size,
  finished_at_crash: [Bool],
  furthest: Int,
) {
  require safety.is_for(steps, repeat_risk.last_to_force(steps))
  require repeat_risk.has_reached(steps, finished_at_crash, furthest)
  require creator < steps.size
  require every index, step in steps { step.creates(file) == (index == creator) }
  claim any last in creator..steps.size { safety.is_safe_after(file, last) }
  claim every last: Size {
    if safety.is_safe_after(file, last) {
      (restart.plan(steps, finished_at_crash, true)[creator] is none) == (last < furthest)
    }
  }

  repeat_risk.runs_after_crash(steps, finished_at_crash, furthest)
  prove safety.is_safe_after(file, repeat_risk.last_to_force(steps)[creator])
}
