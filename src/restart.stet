// Works out which of a job's steps have to run after a failure.
import ./files { File }
import ./forcing { Reason }
import ./jobs { Step }
import ./ties { Ties }

// Whether it's safe to run just the chosen steps, and keep the rest.
pub spec fn is_safe(
  steps: [Step<File>],
  finished: [Bool],
  temporaries_lost: Bool,
  chosen: [Bool],
) -> Bool {
  chosen.size == steps.size and finished.size == steps.size and every running in 0..steps.size {
    (finished[running] or chosen[running]) and every other in 0..steps.size {
      if chosen[running] and forcing.forces(steps, running, other, temporaries_lost) {
        chosen[other]
      }
    }
  }
}

// Returns the temporary files that the finished steps wrote.
pub fn temporaries_written(steps: [Step<File>], finished: [Bool]) -> Set<File> {
  require finished.size == steps.size
  claim every file: File {
    result.has(file)
      == (file is :temporary(_)
        and any index in 0..steps.size { finished[index] and steps[index].writes(file) })
  }

  var written = Set<File>()
  for index, step in steps {
    if not finished[index] { continue }
    for access in step.accesses {
      if access.file is :temporary(_) and access.mode.changes_file() { written.add(access.file) }
    }
  }

  written
}

// Returns a reason for each step that has to run, and none for each that can be kept.
pub fn plan(steps: [Step<File>], finished: [Bool], temporaries_lost: Bool) -> List<Reason?> {
  require finished.size == steps.size
  claim never panics
  claim result.size == steps.size
  claim every index in 0..steps.size { finished[index] or result[index] is not none }

  // No step is kept if one that runs forces it to repeat.
  claim every running in 0..steps.size {
    every other in 0..steps.size {
      if result[running] is not none and forcing.forces(steps, running, other, temporaries_lost) {
        result[other] is not none
      }
    }
  }

  // No safe choice of steps leaves out any of these.
  claim is_needed(steps, finished, temporaries_lost, result)

  // Each reason is true, and a finished step's names another step that runs.
  claim are_true(result, steps, finished)

  var reasons = List<Reason?>.filled(steps.size, none), to_visit = List<Size>()
  for index in reverse 0..steps.size {
    if not finished[index] {
      reasons[index] = :unfinished
      to_visit.push(index)
    }
  }

  // Only a finished step can be drawn in, and an earlier one only for a lost file. So most restarts
  // needn't list a long job's ties.
  lost = if temporaries_lost { temporaries_written(steps, finished) } else { Set() }
  end = (finished.find_last(true) else -1) + 1
  if to_visit.all(at => at >= end and not steps[at].accesses.any(access => lost.has(access.file))) {
    return reasons
  }

  var ties = Ties(steps)
  while to_visit.pop() is some(running) {
    invariant are_true(reasons, steps, finished)
    invariant is_needed(steps, finished, temporaries_lost, reasons)
    invariant ties.are_true_of(steps)
    invariant every at in 0..steps.size {
      reasons[at] is not none or (finished[at] and ties.cover(steps, at))
    }

    invariant every at in to_visit { at < steps.size and reasons[at] is not none }

    // A step with a reason is either waiting its turn, or has drawn in all the steps that it
    // forces.
    invariant every at in 0..steps.size {
      reasons[at] is none or to_visit.has(at) or is_followed(steps, temporaries_lost, reasons, at)
    }

    forced = ties.take_forced(steps, running, temporaries_lost)
    give_reasons(forced, edit reasons, edit to_visit)
  }

  reasons
}

// Gives each forced step its reason, unless it has one, and then lists it to be visited. Their
// order decides which reason a plan prints, for a step that has several.
fn give_reasons(forced: Map<Size, Reason>, edit reasons: List<Reason?>, edit to_visit: List<Size>) {
  proved require every other, _ in forced { other < reasons.size }
  claim reasons.size == old reasons.size
    and every at in 0..reasons.size { reasons[at] == ((old reasons)[at] else forced.get(at)) }
  claim every at: Size {
    to_visit.has(at) == ((old to_visit).has(at) or (forced.has(at) and (old reasons)[at] is none))
  }

  in_order = forced.keys().sorted()
  for done, other in in_order {
    invariant every at in 0..reasons.size {
      reasons[at]
        == if in_order[..done].has(at) and (old reasons)[at] is none {
          forced.get(at)
        } else {
          (old reasons)[at]
        }
    }

    invariant every at: Size {
      to_visit.has(at)
        == ((old to_visit).has(at) or (in_order[..done].has(at) and (old reasons)[at] is none))
    }

    if reasons[other] is none {
      reasons[other] = forced[other]
      to_visit.push(other)
    }
  }
}

// Whether each reason is true, and each finished step's names another step that has one.
pub spec fn are_true(reasons: [Reason?], steps: [Step<File>], finished: [Bool]) -> Bool {
  require reasons.size == steps.size, finished.size == steps.size

  every index in 0..steps.size {
    if reasons[index] is some(why) {
      forcing.explains(why, steps, index) and match forcing.forced_by(why) {
        none => not finished[index]
        some(other) => finished[index] and other < steps.size and reasons[other] is not none
      }
    }
  }
}

// Whether each step that `running` forces has a reason.
spec fn is_followed(
  steps: [Step<File>],
  temporaries_lost: Bool,
  reasons: [Reason?],
  running: Int,
) -> Bool {
  require 0 <= running < steps.size, reasons.size == steps.size

  every other in 0..steps.size {
    if forcing.forces(steps, running, other, temporaries_lost) { reasons[other] is not none }
  }
}

// Whether every safe choice includes each step that has a reason.
spec fn is_needed(
  steps: [Step<File>],
  finished: [Bool],
  temporaries_lost: Bool,
  reasons: [Reason?],
) -> Bool {
  require reasons.size == steps.size

  every chosen: List<Bool> {
    if is_safe(steps, finished, temporaries_lost, chosen) {
      every index in 0..steps.size {
        if reasons[index] is not none { chosen[index] }
      }
    }
  }
}
