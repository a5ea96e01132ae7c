// Works out how long a job needs each of its generations, and when each new one is safe, allowing
// for any restart.
import ./files { File, Lengths }
import ./jobs { Step }
import ./repeat_risk
import ./restart

// A generation is needed while any of the steps that it awaits is unfinished. A new file is listed
// in `made` under the last step that could make its own step run, and is safe once that finishes.
pub type Needs { awaited: Map<File, List<Size>> = Map(), made: Map<Size, Set<File>> = Map() }

pub fn Needs.new(steps: [Step<File>]) -> Needs {
  claim result.are_for(steps)

  lasts = repeat_risk.last_to_force(steps)
  var needs = Needs {}
  for index, step in steps {
    invariant needs.cover(steps, lasts, index)

    needs.add_inputs(step, index, lasts[index])
    needs.add_made(step, lasts[index])
  }

  needs
}

fn Needs.add_made(edit self, step: Step<File>, last: Size) {
  claim identical(@awaited, old @awaited)
  claim every file: File {
    every other: Size {
      @is_safe_after(file, other)
        == ((old self).is_safe_after(file, other) or (other == last and step.creates(file)))
    }
  }

  for at, access in step.accesses {
    invariant every file: File {
      is_created = any done in step.accesses[..at] { done.file == file and done.mode is :create(_) }
      every other: Size {
        @is_safe_after(file, other)
          == ((old self).is_safe_after(file, other) or (other == last and is_created))
      }
    }

    if access.mode is :create(_) { @made.get_or_insert(last, Set()).add(access.file) }
  }
}

pub fn Needs.is_safe_after(self, file: File, step: Size) -> Bool {
  @made.get(step) is some(made) and made.has(file)
}

// Returns the new files that become safe when a step finishes.
pub fn Needs.safe_after(self, step: Size) -> List<File> {
  claim every file: File { result.has(file) == @is_safe_after(file, step) }

  @made.get(step)?.keys() else []
}

// `last` is the last step that could make this one run. If it's the same for the step that creates
// a file, the two only ever repeat together, so the file will be created again in time.
fn Needs.add_inputs(edit self, step: Step<File>, index: Size, last: Size) {
  claim identical(@made, old @made)
  claim every file: File {
    every other: Size {
      is_added = other == index or (other == last and not @is_safe_after(file, last))
      @awaits(file, other)
        == ((old self).awaits(file, other) or (is_input(file, step) and is_added))
    }
  }

  for at, access in step.accesses {
    invariant every file: File {
      is_used = file is :generation(_, _)
        and any done in step.accesses[..at] { done.file == file and done.mode is not :create(_) }
      every other: Size {
        is_added = other == index or (other == last and not @is_safe_after(file, last))
        @awaits(file, other) == ((old self).awaits(file, other) or (is_used and is_added))
      }
    }

    if access.file is not :generation(_, _) or access.mode is :create(_) { continue }
    @add(access.file, index)
    if not @is_safe_after(access.file, last) { @add(access.file, last) }
  }
}

fn Needs.add(edit self, file: File, step: Size) {
  claim every other: File {
    every position: Size {
      @awaits(other, position)
        == ((old self).awaits(other, position) or (other == file and position == step))
    }
  }

  @awaited.get_or_insert(file, []).push(step)
}

spec fn Needs.awaits(self, file: File, step: Int) -> Bool {
  @awaited.get(file) is some(positions) and any position in positions { position == step }
}

// Whether this is a generation that a step reads or appends to.
spec fn is_input(file: File, step: Step<File>) -> Bool {
  file is :generation(_, _)
    and any access in step.accesses { access.file == file and access.mode is not :create(_) }
}

// Whether a step before `end` creates a file, and `last` is the last that could make that step run.
spec fn is_made(file: File, last: Size, steps: [Step<File>], lasts: [Size], end: Int) -> Bool {
  require lasts.size == steps.size, end <= steps.size

  any index in 0..end { lasts[index] == last and steps[index].creates(file) }
}

pub spec fn Needs.are_for(self, steps: [Step<File>]) -> Bool {
  @cover(steps, repeat_risk.last_to_force(steps), steps.size)
}

// Whether these are just the needs of the steps before `end`.
spec fn Needs.cover(self, steps: [Step<File>], lasts: [Size], end: Int) -> Bool {
  lasts.size == steps.size and end <= steps.size and every file: File {
    every other: Size {
      @is_safe_after(file, other) == is_made(file, other, steps, lasts, end)
        and @awaits(file, other) == any index in 0..end {
          is_input(file, steps[index])
            and (other == index
              or (other == lasts[index] and not is_made(file, other, steps, lasts, index)))
        }
    }
  }
}

// Whether a step could yet read or append to this generation, without its being created again
// first. The steps that have finished are those with a report.
pub fn Needs.include(self, file: File, reports: [Lengths?]) -> Bool {
  claim result == @hold(file, reports)

  @awaited.get(file) is some(positions) and positions.any(step => reports[step] is none)
}

pub spec fn Needs.hold(self, file: File, reports: [Lengths?]) -> Bool {
  any step in 0..reports.size { @awaits(file, step) and reports[step] is none }
}

// A generation that a step is still to use is needed, and none is once the job is complete.
pub proof fn lasts_just_for_the_job(
  needs: Needs,
  steps: [Step<File>],
  reports: [Lengths?],
  file: File,
) {
  require needs.are_for(steps), reports.size == steps.size
  claim every index, step in steps {
    if reports[index] is none and is_input(file, step) { needs.hold(file, reports) }
  }

  claim if not reports.has(none) { not needs.hold(file, reports) }
}

// If a generation isn't needed now, no crash from here on makes a step use it, unless an earlier
// step creates it again.
pub proof fn is_never_missed(
  needs: Needs,
  steps: [Step<File>],
  reports: [Lengths?],
  file: File,
  finished_at_crash: [Bool],
  furthest: Int,
) {
  require needs.are_for(steps), reports.size == steps.size, not needs.hold(file, reports)
  require repeat_risk.has_reached(steps, finished_at_crash, furthest)
  require every index, report in reports { report is none or index < furthest }
  claim every index, step in steps {
    reasons = restart.plan(steps, finished_at_crash, true)
    if reasons[index] is not none and is_input(file, step) {
      any earlier in 0..index {
        reasons[earlier] is not none and steps[earlier].creates(file)
      }
    }
  }

  repeat_risk.runs_after_crash(steps, finished_at_crash, furthest)
}

// A new file becomes safe after one of the job's steps. Until the job is past that one, a crash
// makes the file's own step run, and from then on no crash does.
pub proof fn is_safe_just_in_time(
  needs: Needs,
  steps: [Step<File>],
  file: File,
  creator: Size,
  finished_at_crash: [Bool],
  furthest: Int,
) {
  require needs.are_for(steps), repeat_risk.has_reached(steps, finished_at_crash, furthest)
  require creator < steps.size
  require every index, step in steps { step.creates(file) == (index == creator) }
  claim any last in creator..steps.size { needs.is_safe_after(file, last) }
  claim every last: Size {
    if needs.is_safe_after(file, last) {
      (restart.plan(steps, finished_at_crash, true)[creator] is none) == (last < furthest)
    }
  }

  repeat_risk.runs_after_crash(steps, finished_at_crash, furthest)
  prove needs.is_safe_after(file, repeat_risk.last_to_force(steps)[creator])
}
