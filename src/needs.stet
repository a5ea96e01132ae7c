// Works out how long a job needs each of its generations, allowing for any restart.
import ./files { File, Lengths }
import ./jobs { Access, Step }
import ./repeat_risk
import ./restart
import ./step_index { StepIndex }

pub type Needs {
  // These steps read each generation, or append to it.
  users: StepIndex = StepIndex(),
  // This is the last step whose failure could make one of them run, without creating it again.
  last_failure: Map<File, Size> = Map(),
}

// `lasts` has the last step that could make each one run.
pub fn Needs.new(steps: [Step<File>], lasts: [Size]) -> Needs {
  require lasts.size == steps.size
  claim result.are_for(steps, lasts)

  // `remade` lists, for each new generation, the last step whose failure would create it again.
  var needs = Needs {}, remade = StepIndex()
  for index, step in steps {
    invariant needs.are_for_first(index, steps, lasts)
    invariant every file: File {
      every last: Size {
        remade.has(file, last)
          == (file is :generation(_, _) and is_remade(file, last, steps, lasts, index))
      }
    }

    needs.add_inputs(step, index, lasts[index], remade)
    add_created(step, lasts[index], edit remade)
  }

  needs
}

// If `last` is the same for the step that creates a file, the two only ever repeat together, so the
// file will be created again in time.
fn Needs.add_inputs(edit self, step: Step<File>, index: Size, last: Size, remade: StepIndex) {
  claim @have_added(old self, step.accesses, index, last, remade)

  for at, access in step.accesses {
    invariant @have_added(old self, step.accesses[..at], index, last, remade)

    file = access.file
    if file is not :generation(_, _) or access.mode is :create(_) { continue }
    @users.add(file, index)
    if not remade.steps_for(file).has(last) {
      edit latest = @last_failure.get_or_insert(file, last)
      latest = max(latest, last)
    }
  }
}

spec fn Needs.have_added(
  self,
  before: Needs,
  accesses: [Access<File>],
  index: Size,
  last: Size,
  remade: StepIndex,
) -> Bool {
  every file: File {
    is_used = file is :generation(_, _)
      and any access in accesses { access.file == file and access.mode is not :create(_) }
    every other: Size {
      @users.has(file, other) == (before.users.has(file, other) or (is_used and other == index))
        and @is_kept_through(file, other)
          == (before.is_kept_through(file, other)
            or (is_used and other <= last and not remade.has(file, last)))
    }
  }
}

// Whether a generation is kept in case this step, or a later one, fails.
spec fn Needs.is_kept_through(self, file: File, step: Size) -> Bool {
  @last_failure.get(file) is some(last) and step <= last
}

fn add_created(step: Step<File>, last: Size, edit remade: StepIndex) {
  claim every file: File {
    is_created = file is :generation(_, _) and step.creates(file)
    every other: Size {
      remade.has(file, other) == ((old remade).has(file, other) or (is_created and other == last))
    }
  }

  for access in step.accesses {
    if access.file is :generation(_, _) and access.mode is :create(_) {
      remade.add(access.file, last)
    }
  }
}

// Whether a step could yet read or append to this generation, without its being created again
// first. The steps that have finished are those with a report.
pub fn Needs.is_needed(self, file: File, reports: [Lengths?]) -> Bool {
  claim result == @awaits_unfinished_step(file, reports)

  if @last_failure.get(file) is some(last) and reports[last] is none { return true }
  @users.steps_for(file).any(step => reports[step] is none)
}

pub spec fn Needs.awaits_unfinished_step(self, file: File, reports: [Lengths?]) -> Bool {
  any step in 0..reports.size {
    reports[step] is none and (@users.has(file, step) or @last_failure.get(file) == step)
  }
}

pub spec fn Needs.are_for(self, steps: [Step<File>], lasts: [Size]) -> Bool {
  @are_for_first(steps.size, steps, lasts)
}

// Whether these are just the needs of the first `count` steps.
spec fn Needs.are_for_first(self, count: Int, steps: [Step<File>], lasts: [Size]) -> Bool {
  lasts.size == steps.size and count <= steps.size and every file: File {
    every step: Size {
      @users.has(file, step) == (step < count and is_input(file, steps[step]))
        and @is_kept_through(file, step) == any user in 0..count {
          is_input(file, steps[user])
            and step <= lasts[user]
            and not is_remade(file, lasts[user], steps, lasts, user)
        }
    }
  }
}

// Whether this is a generation that a step reads or appends to.
spec fn is_input(file: File, step: Step<File>) -> Bool {
  file is :generation(_, _)
    and any access in step.accesses { access.file == file and access.mode is not :create(_) }
}

// Whether a step before `end` creates a file, and `last` is the last that could make that step run.
spec fn is_remade(file: File, last: Size, steps: [Step<File>], lasts: [Size], end: Int) -> Bool {
  require lasts.size == steps.size, end <= steps.size

  any index in 0..end { lasts[index] == last and steps[index].creates(file) }
}

// A generation that a step is still to use is needed, and none is once the job is complete.
pub proof fn lasts_just_for_the_job(
  needs: Needs,
  steps: [Step<File>],
  reports: [Lengths?],
  file: File,
) {
  require needs.are_for(steps, repeat_risk.last_to_force(steps)), reports.size == steps.size
  claim every index, step in steps {
    if reports[index] is none and is_input(file, step) {
      needs.awaits_unfinished_step(file, reports)
    }
  }

  claim if not reports.has(none) { not needs.awaits_unfinished_step(file, reports) }
}

// If a generation isn't needed now, no crash from here on makes a step use it, unless an earlier
// step creates it again.
pub proof fn is_never_missed(
  needs: Needs,
  steps: [Step<File>],
  reports: [Lengths?],
  file: File,
  finished_at_crash: [Bool],
  furthest: Int,
) {
  require needs.are_for(steps, repeat_risk.last_to_force(steps)),
    reports.size == steps.size,
    not needs.awaits_unfinished_step(file, reports)
  require repeat_risk.has_reached(steps, finished_at_crash, furthest)
  require every index, report in reports { report is none or index < furthest }
  claim every index, step in steps {
    reasons = restart.plan(steps, finished_at_crash, true)
    if reasons[index] is not none and is_input(file, step) {
      any earlier in 0..index {
        reasons[earlier] is not none and steps[earlier].creates(file)
      }
    }
  }

  repeat_risk.runs_after_crash(steps, finished_at_crash, furthest)
  lasts = repeat_risk.last_to_force(steps)
  prove if needs.last_failure.get(file) is some(last) {
    needs.is_kept_through(file, last) and last < steps.size and last < furthest
  }

  prove every index, step in steps {
    if is_input(file, step) and not is_remade(file, lasts[index], steps, lasts, index) {
      needs.is_kept_through(file, lasts[index])
    }
  }
}
