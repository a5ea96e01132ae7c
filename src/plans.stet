// Makes a recovery plan from a job's journal: a verdict for each step, and the store's cleanup.
import ./checkpoints
import ./cleanups
import ./files { File, Restores }
import ./forcing { Reason }
import ./journal { Journal }
import ./restart

// What a restart does with one step.
pub type Verdict =
  | keep
  | run
  | repeat(Reason)
  | resume(checkpoint: Int, total: Int)
  | start_over(File)  // Its checkpoint has fallen, because of this file.

pub data Plan { verdicts: List<Verdict>, restores: Restores }

// Forgets the steps that have to repeat and the checkpoints that fall, and says how to undo the
// work that's lost.
pub fn restart_job(edit journal: Journal, temporaries_lost: Bool) -> Plan {
  claim journal.job == (old journal).job and journal.opening == (old journal).opening

  // A step is either kept just as it was, or counts as unfinished.
  claim every index in 0..journal.reports.size {
    journal.reports[index] is none or journal.reports[index] == (old journal).reports[index]
  }

  // No step is kept if one that's left to run forces it to repeat.
  claim every running in 0..journal.reports.size {
    every other in 0..journal.reports.size {
      if journal.reports[running] is none
          and forcing.forces(journal.job.steps, running, other, temporaries_lost) {
        journal.reports[other] is none
      }
    }
  }

  // No choice of steps that's enough leaves out one that's left to run.
  claim every chosen: List<Bool> {
    finished = (old journal).finished_steps()
    if restart.is_enough(journal.job.steps, finished, temporaries_lost, chosen) {
      every index in 0..journal.reports.size {
        if journal.reports[index] is none { chosen[index] }
      }
    }
  }

  // No step will look for a temporary file that's gone, and no finished work is thrown away unless
  // one would have.
  claim if temporaries_lost { not journal.counts_on_temporaries() }
  claim if not (temporaries_lost and (old journal).counts_on_temporaries()) {
    journal.reports == (old journal).reports
  }

  // A checkpoint is kept as it was unless a file makes it fall, and then the plan names the first.
  claim every index, checkpoint in (old journal).held {
    named: File? = if result.verdicts[index] is :start_over(file) { file } else { none }
    runs = journal.reports.map(report => report is none)
    journal.held[index] == (if named is none { checkpoint } else { none })
      and (checkpoint is none
        or checkpoints.is_first_undermining(
          named, journal.job.steps, runs, index, temporaries_lost,
        ))
  }

  // No step will resume without a temporary file, and no checkpoint falls unless they're lost.
  claim if temporaries_lost {
    not journal.has_checkpoint_on_server()
  } else {
    journal.held == (old journal).held
  }

  claim cleanups.undoes_lost_work(result.restores, old journal, journal)
  claim cleanups.spares_checkpoints(result.restores, journal)
  claim result.describes(old journal, journal)

  spec before = journal
  reasons = reasons_to_run(journal, temporaries_lost)
  runs = reasons.map(reason => reason is not none)
  prove restart.is_enough(journal.job.steps, journal.finished_steps(), temporaries_lost, runs)
  prove every running in 0..runs.size {
    every later in running + 1..runs.size {
      forcing.forces(journal.job.steps, running, later, false)
        == forcing.forces(journal.job.steps, running, later, temporaries_lost)
    }
  }

  undermining = undermining_files(journal, runs, temporaries_lost)
  interrupted = journal.next_step()
  verdicts = verdicts_for(journal, reasons, undermining)
  journal.forget(runs, undermining)
  prove runs == journal.reports.map(report => report is none)
  prove every index in 0..runs.size {
    (journal.reports[index] is none) == (reasons[index] is not none)
  }

  prove if not temporaries_lost {
    every file in undermining { file is none }
  }

  undone = verdicts.map(verdict => verdict is :repeat(_) | :start_over(_))
  restores = cleanups.for_restart(journal, undone, interrupted)
  proof cleanups.lost_work_was_chosen(restores, undone, interrupted, before, journal)
  proof cleanups.checkpoints_are_spared(restores, before, journal)
  Plan { verdicts, restores }
}

fn reasons_to_run(journal: Journal, temporaries_lost: Bool) -> List<Reason?> {
  claim result.size == journal.reports.size
  claim restart.are_true(result, journal.job.steps, journal.finished_steps())
  claim (temporaries_lost and journal.counts_on_temporaries())
    == any index in 0..journal.reports.size {
      journal.reports[index] is not none and result[index] is not none
    }

  finished = journal.finished_steps()
  spec unfinished = journal.reports.map(report => report is none)
  prove if not (temporaries_lost and journal.counts_on_temporaries()) {
    restart.is_enough(journal.job.steps, finished, temporaries_lost, unfinished)
  }

  restart.plan(journal.job.steps, finished, temporaries_lost)
}

// Returns, for each step whose checkpoint falls, the file that makes it.
fn undermining_files(journal: Journal, runs: [Bool], temporaries_lost: Bool) -> List<File?> {
  require runs.size == journal.held.size
  claim result.size == journal.held.size and every index in 0..journal.held.size {
    if journal.held[index] is none {
      result[index] is none
    } else {
      checkpoints.is_first_undermining(
        result[index],
        journal.job.steps,
        runs,
        index,
        temporaries_lost,
      )
    }
  }

  List.filled_by(journal.held.size, index => {
    if journal.held[index] is none { return none }
    checkpoints.undermining_file(journal.job.steps, runs, index, temporaries_lost)
  })
}

fn verdicts_for(journal: Journal, reasons: [Reason?], undermining: [File?]) -> List<Verdict> {
  require reasons.size == journal.held.size, undermining.size == journal.held.size
  claim result.size == journal.held.size and every index, verdict in result {
    (verdict is :keep) == (reasons[index] is none) and match verdict {
      :keep => true
      :run => not journal.has_run(index)
      :repeat(why) =>
        reasons[index] == why and journal.held[index] is none and journal.has_run(index)
      :resume(number, _) => undermining[index] is none and journal.held[index]?.number == number
      :start_over(file) => undermining[index] == file and journal.held[index] is not none
    }
  }

  interrupted = journal.next_step()
  List.filled_by(reasons.size, index => {
    why = reasons[index] else return :keep
    if journal.held[index] is some(checkpoint) {
      if undermining[index] is some(file) { return :start_over(file) }
      step = journal.job.steps[index]
      return :resume(checkpoint.number, checkpoints.last_within(step, step.takes))
    }

    if journal.reports[index] is not none or index == interrupted { :repeat(why) } else { :run }
  })
}

// Whether a plan says just what a restart did to the journal, and gives true reasons.
pub spec fn Plan.describes(self, before: Journal, after: Journal) -> Bool {
  steps = before.job.steps
  @verdicts.size == steps.size
    and after.reports.size == steps.size
    and every index, verdict in @verdicts {
      had_checkpoint = before.held[index] is not none
      had_checkpoint == (verdict is :resume(_, _) | :start_over(_)) and match verdict {
        :keep => after.reports[index] is not none
        :resume(number, _) => after.held[index] is some(checkpoint) and checkpoint.number == number
        :start_over(_) => after.reports[index] is none and after.held[index] is none
        :run => after.reports[index] is none and not before.has_run(index)
        :repeat(why) => after.reports[index] is none
          and before.has_run(index)
          and forcing.explains(why, steps, index)
          and match forcing.forced_by(why) {
            none => before.reports[index] is none
            some(other) => before.reports[index] is not none
              and other < steps.size
              and after.reports[other] is none
          }
      }
    }
}
