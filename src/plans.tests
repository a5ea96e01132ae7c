import ./checkpoints { Checkpoint }
import ./helpers { job_of }

const log = File.plain("LOG")
const scratch = File.temporary("T")
const new_day = File.generation("DAY", 3)

// A, B and C have finished, and D is running.
fn journal_in_d() -> Journal {
  job = job_of("""
    step A 1m; append LOG 2
    step B 1m; create &&T 4; append LOG 3
    step C 1m; read DAY(0); create KEPT 1
    step D 1m; read &&T; append LOG 5; create DAY(+1) 6
    step E 1m; create LATER 1
    """)

  var journal = Journal(job, Map.of_pairs([(log, 10)]))
  journal.finish_step(Map.of_pairs([(log, 12)]))
  journal.finish_step(Map.of_pairs([(scratch, 4), (log, 15)]))
  journal.finish_step(Map.of_pairs([(:plain("KEPT"), 1)]))
  journal
}

test "with its temporary files intact, only the interrupted step is undone" {
  var journal = journal_in_d()
  expect restart_job(edit journal, temporaries_lost: false) == Plan {
    verdicts: [:keep, :keep, :keep, :repeat(:unfinished), :run],
    restores: Map.of_pairs([(log, 15), (new_day, none)]),
  }

  expect journal.next_step() == 3 and journal.recorded_length(scratch) == 4
}

test "going back cuts a file to the length that the last kept step left" {
  var journal = journal_in_d()
  expect journal.needs_its_temporaries()
  expect restart_job(edit journal, temporaries_lost: true) == Plan {
    verdicts: [:keep, :repeat(:recreates(3, scratch)), :keep, :repeat(:unfinished), :run],
    restores: Map.of_pairs([(log, 12), (new_day, none)]),
  }

  expect journal.next_step() == 1 and journal.recorded_length(scratch) is none
  expect not journal.needs_its_temporaries()

  // C was kept, so it's passed over.
  journal.finish_step(Map.of_pairs([(scratch, 4), (log, 15)]))
  expect journal.next_step() == 3
}

test "if the first step fails, a file goes back to its length before the job" {
  var journal = Journal(job_of("step A 1m; append LOG 2"), Map.of_pairs([(log, 10)]))
  expect restart_job(edit journal, temporaries_lost: true).restores == Map.of_pairs([(log, 10)])
}

fn checkpoint_with(lengths: List<(File, Size)>) -> Checkpoint {
  Checkpoint { number: 2, seed: 0, lengths: Map.of_pairs(lengths) }
}

// A has finished, and B is past its second checkpoint. If &&T is lost, A has to repeat for C.
fn journal_in_b(a_uses: Str, b_uses: Str) -> Journal {
  job = job_of("""
    step A 1m; create &&T 4; {a_uses}
    step B 1m; checkpoint 10s; {b_uses}; create DAY(+1) 6
    step C 1m; read &&T
    """)

  var journal = Journal(job, Map.of_pairs([(log, 10)]))
  journal.finish_step(Map.of_pairs([(scratch, 4)]))
  journal.hold(checkpoint_with([(log, 11), (new_day, 2)]))
  journal
}

test "a step's outputs are cut back to its checkpoint, each time that it's interrupted" {
  var journal = journal_in_b("", "append LOG 3")
  for _ in 0..2 {
    plan = restart_job(edit journal, temporaries_lost: false)
    expect plan.verdicts == [:keep, :resume(2, 5), :run]
    expect plan.restores.map((file, length) => (file, length)) == [(log, 11), (new_day, 2)]
  }
}

test "a checkpoint falls for the first file that's lost, or shared with a step that repeats" {
  (a_uses, b_uses, expected) = each(
    ("read LOG", "read LOG", Verdict.resume(2, 5)),
    ("", "read &&T", :start_over(scratch)),
    ("", "create &&U 1; append &&T 1", :start_over(:temporary("U"))),
    ("read LOG", "append LOG 1", :start_over(log)),
    ("append LOG 1", "read DAY(0); read LOG; read &&T", :start_over(log)),
    ("read LOG", "read LOG; read &&T; append LOG 1", :start_over(log)),
  )

  var journal = journal_in_b(a_uses, b_uses)
  expect restart_job(edit journal, temporaries_lost: false).verdicts[1] == :resume(2, 5)
  plan = restart_job(edit journal, temporaries_lost: true)
  expect plan.verdicts[1] == expected
  expect plan.restores[new_day] == if expected is :resume(_, _) { 2 } else { none }
  expect (journal.held[1] is not none) == (expected is :resume(_, _))
}

test "a waiting step keeps its checkpoint, and its files aren't listed again" {
  var journal = journal_in_b("create OUT 1", "append LOG 3")
  _ = restart_job(edit journal, temporaries_lost: true)
  expect restart_job(edit journal, temporaries_lost: true) == Plan {
    verdicts: [:repeat(:unfinished), :resume(2, 5), :run],
    restores: Map.of_pairs([(:plain("OUT"), none)]),
  }
}

test "a step that has finished has no checkpoint to go back to" {
  var journal = journal_in_b("read LOG", "append LOG 3")
  journal.finish_step(Map.of_pairs([(log, 13), (new_day, 6)]))
  expect restart_job(edit journal, temporaries_lost: true).verdicts[1] == :repeat(:follows(0, log))
  expect journal.held == [none, none, none]
}

test "giving up wholly undoes the interrupted step and each that's waiting, in their order" {
  var journal = journal_in_b("create OUT 1", "append LOG 3")
  var expected: List<(File, Size?)> = [(log, 10), (new_day, none)]
  if each(false, true) {
    _ = restart_job(edit journal, temporaries_lost: true)
    expected.insert(0, (:plain("OUT"), none))
  }

  expect cleanups.abandon(edit journal).map((file, length) => (file, length)) == expected
}
