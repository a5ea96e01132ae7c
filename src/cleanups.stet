// Works out from a job's journal how the store is to undo the work that a failure has lost.
import ./checkpoints { Checkpoint }
import ./files { File, Restores }
import ./jobs { Step }
import ./journal { Journal, is_recorded }

// Says how to undo the chosen steps, and to cut the interrupted one back to any checkpoint that it
// holds. A step that was already waiting to resume has written nothing since its files were cut.
pub fn for_restart(journal: Journal, chosen: [Bool], interrupted: Size?) -> Restores {
  require chosen.size == journal.held.size, (interrupted else -1) < journal.held.size
  claim undoes_chosen_steps(result, journal, chosen, interrupted)

  listed = List.filled_by(chosen.size, index => index == interrupted or chosen[index])
  var restores = restores_for(journal, listed)
  if interrupted is some(index) and journal.held[index] is some(checkpoint) {
    cut_to(checkpoint, journal.job.steps[index], edit restores)
  }

  restores
}

// Gives up every checkpoint, and says how to leave just the finished steps' output.
pub fn abandon(edit journal: Journal) -> Restores {
  claim journal.job == (old journal).job and journal.opening == (old journal).opening
  claim journal.reports == (old journal).reports
    and every checkpoint in journal.held { checkpoint is none }
  claim undoes_lost_work(result, old journal, journal)

  interrupted = journal.next_step()
  begun = List.filled_by(
    journal.held.size,
    index => index == interrupted or journal.held[index] is not none,
  )
  journal.drop_checkpoints()
  restores_for(journal, begun)
}

// Says how to wholly undo what the chosen steps did to the shared files.
fn restores_for(journal: Journal, chosen: [Bool]) -> Restores {
  require chosen.size == journal.job.steps.size
  claim every file, length in result { is_recorded(journal, file, length) }
  claim every file, _ in result { is_output(file, journal.job.steps, chosen) }
  claim every index, step in journal.job.steps {
    if chosen[index] { lists_outputs(result, step) }
  }

  var restores: Restores = Map()
  for index, step in journal.job.steps {
    if chosen[index] { add_restores(journal, step, edit restores) }
  }

  restores
}

// A temporary file is left out, since its server cuts it back or replaces it when it's next used.
fn add_restores(journal: Journal, step: Step<File>, edit restores: Restores) {
  proved require every file, length in restores { is_recorded(journal, file, length) }
  claim every file, length in restores { is_recorded(journal, file, length) }
  claim every file, _ in old restores { restores.has(file) }
  claim lists_outputs(restores, step)
  claim every file, _ in restores {
    (old restores).has(file) or (file is not :temporary(_) and step.writes(file))
  }

  for access in step.accesses {
    if access.mode.changes_file()
        and access.file is not :temporary(_)
        and not restores.has(access.file) {
      restores[access.file] = journal.recorded_length(access.file)
    }
  }
}

fn cut_to(checkpoint: Checkpoint, step: Step<File>, edit restores: Restores) {
  claim every file: File {
    if file is not :temporary(_) and step.writes(file) {
      restores.get(file) is some(some(kept)) and checkpoint.lengths.get(file) == kept
    } else {
      restores.get(file) == (old restores).get(file)
    }
  }

  for access in step.accesses {
    if access.mode.changes_file() and access.file is not :temporary(_) {
      restores[access.file] = checkpoint.lengths[access.file]
    }
  }
}

// Whether a cleanup undoes just the steps that have run, and afterward neither count as finished
// nor hold a checkpoint, and cuts the interrupted step back to any that it holds.
pub spec fn undoes_lost_work(restores: Restores, before: Journal, after: Journal) -> Bool {
  steps = before.job.steps

  // It has each shared file that those steps write.
  has_enough = every index, step in steps {
    if is_undone(index, before, after) or cut_point(index, before, after) is not none {
      lists_outputs(restores, step)
    }
  }

  // It has no other, and each goes back to its length at that checkpoint, or else to the length
  // that the kept steps left it at.
  has_enough and every file, length in restores {
    file is not :temporary(_) and any index, step in steps {
      step.writes(file) and match cut_point(index, before, after) {
        some(checkpoint) => length is some(kept) and checkpoint.lengths.get(file) == kept
        none => is_undone(index, before, after) and is_recorded(after, file, length)
      }
    }
  }
}

spec fn is_undone(index: Int, before: Journal, after: Journal) -> Bool {
  0 <= index < before.reports.size
    and index < after.reports.size
    and before.has_run(index)
    and after.reports[index] is none
    and after.held[index] is none
}

// The checkpoint that a step is cut back to, if it's the one that was interrupted.
spec fn cut_point(index: Int, before: Journal, after: Journal) -> Checkpoint? {
  if before.is_next(index) and index < after.held.size { after.held[index] } else { none }
}

// Whether a cleanup has just the shared files that the chosen steps and the interrupted one write,
// each at its length in the interrupted step's checkpoint, or else at its recorded length.
pub spec fn undoes_chosen_steps(
  restores: Restores,
  journal: Journal,
  chosen: [Bool],
  interrupted: Size?,
) -> Bool {
  require chosen.size == journal.held.size

  (every index, step in journal.job.steps {
    if index == interrupted or chosen[index] { lists_outputs(restores, step) }
  })
    and every file, length in restores {
      file is not :temporary(_) and any index, step in journal.job.steps {
        step.writes(file)
          and if index == interrupted and journal.held[index] is some(checkpoint) {
            length is some(kept) and checkpoint.lengths.get(file) == kept
          } else {
            (index == interrupted or chosen[index]) and is_recorded(journal, file, length)
          }
      }
    }
}

// Whether a cleanup leaves alone each file of a step that's to resume, except to cut an output to
// just its length at the checkpoint.
pub spec fn spares_checkpoints(restores: Restores, journal: Journal) -> Bool {
  every index, step in journal.job.steps {
    if journal.held[index] is some(checkpoint) {
      every file, length in restores {
        if step.uses_file(file) {
          step.writes(file) and length is some(kept) and checkpoint.lengths.get(file) == kept
        }
      }
    }
  }
}

spec fn lists_outputs(restores: Restores, step: Step<File>) -> Bool {
  every access in step.accesses {
    access.mode is :read or access.file is :temporary(_) or restores.has(access.file)
  }
}

// Whether this is a shared file that one of the chosen steps writes.
spec fn is_output(file: File, steps: [Step<File>], chosen: [Bool]) -> Bool {
  file is not :temporary(_) and any index in 0..steps.size {
    index < chosen.size and chosen[index] and steps[index].writes(file)
  }
}

// If the chosen steps are those whose work a restart has lost, undoing them undoes just that work.
pub proof fn lost_work_was_chosen(
  restores: Restores,
  chosen: [Bool],
  interrupted: Size?,
  before: Journal,
  after: Journal,
) {
  require after.job == before.job, chosen.size == after.held.size
  require undoes_chosen_steps(restores, after, chosen, interrupted)
  require every index in 0..chosen.size {
    before.is_next(index) == (index == interrupted)
      and is_undone(index, before, after) == chosen[index]
      and (index != interrupted or is_undone(index, before, after) or after.held[index] is not none)
  }

  claim undoes_lost_work(restores, before, after)
}

// A step that's to resume shares no changed file with one that's undone or cut back.
pub proof fn checkpoints_are_spared(restores: Restores, before: Journal, after: Journal) {
  require after.job == before.job, undoes_lost_work(restores, before, after)
  require every index in 0..after.held.size {
    after.held[index] is none or before.held[index] is not none
  }

  claim spares_checkpoints(restores, after)
}
