// Works out, before a job runs, how long each of its steps is at risk of being repeated.
import ./files { File }
import ./forcing
import ./jobs { Step }
import ./restart
import ./ties { Ties }

// Returns, for each step, the last one whose failure could make it run. That may be the step
// itself. Once that one has finished, the step is never repeated.
pub fn last_to_force(steps: [Step<File>]) -> List<Size> {
  claim are_last_to_force(result, steps, from: 0)

  var lasts = List.filled_by(steps.size, index => Size(index)), ties = Ties(steps)
  for last in reverse 0..steps.size {
    if lasts[last] == last { draw_in(steps, last, edit lasts, edit ties) }
  }

  lasts
}

// Whether each step's entry is the last step that could make it run, of those from `from` on, or
// else the step itself.
pub spec fn are_last_to_force(lasts: [Size], steps: [Step<File>], from: Int) -> Bool {
  are_forcing(lasts, steps, from) and every running in 0..steps.size {
    lasts[running] < from or is_passed_on(lasts, steps, running)
  }
}

// Whether each step's entry is the step itself, or a later one that can't run without it.
spec fn are_forcing(lasts: [Size], steps: [Step<File>], from: Int) -> Bool {
  lasts.size == steps.size
    and (every index, last in lasts {
      index <= last < steps.size and (last == index or last >= from)
    })
    and every chosen: List<Bool> {
      if forces_no_others(steps, chosen) {
        every index, last in lasts { chosen[index] or not chosen[last] }
      }
    }
}

// Whether the chosen steps force no others, even if the temporary files are lost.
spec fn forces_no_others(steps: [Step<File>], chosen: [Bool]) -> Bool {
  chosen.size == steps.size and every running in 0..steps.size {
    every other in 0..steps.size {
      if chosen[running] and forcing.forces(steps, running, other, true) { chosen[other] }
    }
  }
}

// Whether each step that `running` forces has an entry that's at least as late.
spec fn is_passed_on(lasts: [Size], steps: [Step<File>], running: Int) -> Bool {
  require 0 <= running < steps.size, lasts.size == steps.size

  every other in 0..steps.size {
    if forcing.forces(steps, running, other, true) { lasts[other] >= lasts[running] }
  }
}

// Enters `last` for each earlier step that it could make run, unless a later one could too.
fn draw_in(steps: [Step<File>], last: Size, edit lasts: List<Size>, edit ties: Ties) {
  require last < steps.size, lasts.size == steps.size
  proved require are_last_to_force(lasts, steps, from: last + 1) and lasts[last] == last
  proved require can_find_undrawn(ties, steps, lasts, last)
  claim are_last_to_force(lasts, steps, from: last)
  claim can_find_undrawn(ties, steps, lasts, last)

  var to_visit: List<Size> = [last]
  while to_visit.pop() is some(running) {
    invariant are_forcing(lasts, steps, last) and can_find_undrawn(ties, steps, lasts, last)
    invariant every at in to_visit { at <= last and lasts[at] == last }
    invariant every at in 0..steps.size {
      lasts[at] < last or to_visit.has(at) or is_passed_on(lasts, steps, at)
    }

    forced = ties.take_forced(steps, running, temporaries_lost: true)
    drawn = forced.keys().filter(other => other < last and lasts[other] == other)
    prove every other in 0..last {
      drawn.has(other) == (forced.has(other) and lasts[other] == other)
    }

    set_last(drawn, last, edit lasts)
    to_visit.extend(drawn)
  }
}

fn set_last(drawn: [Size], last: Size, edit lasts: List<Size>) {
  claim lasts.size == old lasts.size and every index in 0..lasts.size {
    lasts[index] == if drawn.has(index) { last } else { (old lasts)[index] }
  }

  for index in drawn { lasts[index] = last }
}

// Whether `ties` still has each step before `end` that no later one has drawn in.
spec fn can_find_undrawn(ties: Ties, steps: [Step<File>], lasts: [Size], end: Int) -> Bool {
  require end <= lasts.size

  ties.are_true_of(steps)
    and every index in 0..end { lasts[index] != index or ties.can_find(steps, index) }
}

// Whether a job has got as far as this step, which has never finished. Only a restart leaves an
// earlier one unfinished.
pub spec fn has_reached(steps: [Step<File>], finished: [Bool], furthest: Int) -> Bool {
  lasts = last_to_force(steps)
  finished.size == steps.size and every index in 0..steps.size {
    if finished[index] { index < furthest } else { lasts[index] >= furthest }
  }
}

// A crash makes a step run until the job has got past the last one that could force it to.
pub proof fn runs_after_crash(steps: [Step<File>], finished: [Bool], furthest: Int) {
  require has_reached(steps, finished, furthest)
  claim every index in 0..steps.size {
    (restart.plan(steps, finished, true)[index] is not none)
      == (last_to_force(steps)[index] >= furthest)
  }

  prove restart.is_enough(steps, finished, true, last_to_force(steps).map(last => last >= furthest))
  prove forces_no_others(
    steps,
    restart.plan(steps, finished, true).map(reason => reason is not none),
  )
}
