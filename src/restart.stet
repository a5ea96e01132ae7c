// Works out which of a job's steps have to run after a failure.
import ./files { File }
import ./forcing { Reason }
import ./jobs { Step }
import ./ties { Ties }

// Returns a reason for each step that has to run, and none for each that can be kept.
pub fn plan(steps: [Step<File>], finished: [Bool], temporaries_lost: Bool) -> List<Reason?> {
  require finished.size == steps.size
  claim never panics
  claim result.size == steps.size
  claim every index in 0..steps.size { finished[index] or result[index] is not none }

  // No step is kept if one that runs forces it to repeat.
  claim every running in 0..steps.size {
    every other in 0..steps.size {
      if result[running] is not none and forcing.forces(steps, running, other, temporaries_lost) {
        result[other] is not none
      }
    }
  }

  // No choice of steps that's enough leaves out any of these.
  claim are_unavoidable(steps, finished, temporaries_lost, result)

  // Each reason is true, and a finished step's names another step that runs.
  claim are_true(result, steps, finished)

  // A search has to list the whole job's ties, and most restarts can do without one.
  if may_force_finished_step(steps, finished, temporaries_lost) {
    search(steps, finished, temporaries_lost)
  } else {
    unfinished_reasons(finished)
  }
}

// A finished step can only be forced by an earlier one, or by a later one that uses a lost file.
fn may_force_finished_step(steps: [Step<File>], finished: [Bool], temporaries_lost: Bool) -> Bool {
  require finished.size == steps.size

  lost = if temporaries_lost { temporaries_written(steps, finished) } else { Set() }
  last_finished = finished.find_last(true) else return false
  for index, step in steps {
    if finished[index] { continue }
    if index < last_finished or step.accesses.any(access => lost.has(access.file)) { return true }
  }

  false
}

// Returns the temporary files that the finished steps wrote.
pub fn temporaries_written(steps: [Step<File>], finished: [Bool]) -> Set<File> {
  require finished.size == steps.size
  claim every file: File {
    result.has(file)
      == (file is :temporary(_)
        and any index in 0..steps.size { finished[index] and steps[index].writes(file) })
  }

  var written = Set<File>()
  for index, step in steps {
    if not finished[index] { continue }
    for access in step.accesses {
      if access.file is :temporary(_) and access.mode.changes_file() { written.add(access.file) }
    }
  }

  written
}

fn unfinished_reasons(finished: [Bool]) -> List<Reason?> {
  finished.map(is_finished => if is_finished { none } else { Reason.unfinished })
}

// Starts from the unfinished steps, and draws in each step that one with a reason forces.
fn search(steps: [Step<File>], finished: [Bool], temporaries_lost: Bool) -> List<Reason?> {
  require finished.size == steps.size
  claim result.size == steps.size
    and are_true(result, steps, finished)
    and are_unavoidable(steps, finished, temporaries_lost, result)
  claim every index in 0..steps.size {
    if result[index] is none {
      finished[index]
    } else {
      is_visited(steps, temporaries_lost, result, index)
    }
  }

  var reasons = unfinished_reasons(finished), to_visit = List<Size>()
  for index in reverse 0..steps.size {
    invariant every at: Size {
      to_visit.has(at) == (index <= at < steps.size and not finished[at])
    }

    if not finished[index] { to_visit.push(index) }
  }

  var ties = Ties(steps)
  while to_visit.pop() is some(running) {
    invariant are_true(reasons, steps, finished)
    invariant are_unavoidable(steps, finished, temporaries_lost, reasons)
    invariant every at in 0..steps.size {
      reasons[at] is not none or (finished[at] and ties.can_find(steps, at))
    }

    invariant every at in to_visit { at < steps.size and reasons[at] is not none }

    // A step with a reason is either waiting its turn, or has drawn in all the steps that it
    // forces.
    invariant every at in 0..steps.size {
      reasons[at] is none or to_visit.has(at) or is_visited(steps, temporaries_lost, reasons, at)
    }

    forced = ties.take_forced(steps, running, temporaries_lost)
    give_reasons(forced, edit reasons, edit to_visit)
  }

  reasons
}

// Gives each forced step its reason, unless it has one, and then lists it to be visited. Their
// order decides which reason a plan prints, for a step that has several.
fn give_reasons(forced: Map<Size, Reason>, edit reasons: List<Reason?>, edit to_visit: List<Size>) {
  proved require every other, _ in forced { other < reasons.size }
  claim reasons.size == old reasons.size
    and every at in 0..reasons.size { reasons[at] == ((old reasons)[at] else forced.get(at)) }
  claim every at: Size {
    to_visit.has(at) == ((old to_visit).has(at) or (forced.has(at) and (old reasons)[at] is none))
  }

  in_order = forced.keys().sorted()
  for done, other in in_order {
    invariant every at in 0..reasons.size {
      reasons[at]
        == if in_order[..done].has(at) and (old reasons)[at] is none {
          forced.get(at)
        } else {
          (old reasons)[at]
        }
    }

    invariant every at: Size {
      to_visit.has(at)
        == ((old to_visit).has(at) or (in_order[..done].has(at) and (old reasons)[at] is none))
    }

    if reasons[other] is none {
      reasons[other] = forced[other]
      to_visit.push(other)
    }
  }
}

// Whether each reason is true, and each finished step's names another step that has one.
pub spec fn are_true(reasons: [Reason?], steps: [Step<File>], finished: [Bool]) -> Bool {
  require reasons.size == steps.size, finished.size == steps.size

  every index in 0..steps.size {
    if reasons[index] is some(why) {
      forcing.explains(why, steps, index) and match forcing.forced_by(why) {
        none => not finished[index]
        some(other) => finished[index] and other < steps.size and reasons[other] is not none
      }
    }
  }
}

// Whether each step that `running` forces has a reason.
spec fn is_visited(
  steps: [Step<File>],
  temporaries_lost: Bool,
  reasons: [Reason?],
  running: Int,
) -> Bool {
  require 0 <= running < steps.size, reasons.size == steps.size

  every other in 0..steps.size {
    if forcing.forces(steps, running, other, temporaries_lost) { reasons[other] is not none }
  }
}

// Whether it's enough to run just the chosen steps, and keep the rest.
pub spec fn is_enough(
  steps: [Step<File>],
  finished: [Bool],
  temporaries_lost: Bool,
  chosen: [Bool],
) -> Bool {
  chosen.size == steps.size and finished.size == steps.size and every running in 0..steps.size {
    (finished[running] or chosen[running]) and every other in 0..steps.size {
      if chosen[running] and forcing.forces(steps, running, other, temporaries_lost) {
        chosen[other]
      }
    }
  }
}

// Whether every choice that's enough includes each step that has a reason.
spec fn are_unavoidable(
  steps: [Step<File>],
  finished: [Bool],
  temporaries_lost: Bool,
  reasons: [Reason?],
) -> Bool {
  require reasons.size == steps.size

  every chosen: List<Bool> {
    if is_enough(steps, finished, temporaries_lost, chosen) {
      every index in 0..steps.size {
        if reasons[index] is not none { chosen[index] }
      }
    }
  }
}
