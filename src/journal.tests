import ./helpers { job_of }

const log = File.plain("LOG")
const scratch = File.temporary("T")
const new_day = File.generation("DAY", 3)

// A, B and C have finished, and D is running.
fn journal_in_d() -> Journal {
  job = job_of("""
    step A 1m; append LOG 2
    step B 1m; create &&T 4; append LOG 3
    step C 1m; read DAY(0); create KEPT 1
    step D 1m; read &&T; append LOG 5; create DAY(+1) 6
    step E 1m; create LATER 1
    """)

  var journal = Journal(job, Map.of_pairs([(log, 10)]))
  journal.finish_step(Map.of_pairs([(log, 12)]))
  journal.finish_step(Map.of_pairs([(scratch, 4), (log, 15)]))
  journal.finish_step(Map.of_pairs([(:plain("KEPT"), 1)]))
  journal
}

test "with its temporary files intact, only the interrupted step is undone" {
  var journal = journal_in_d()
  expect journal.restart(temporaries_lost: false) == Plan {
    verdicts: [:keep, :keep, :keep, :repeat(:unfinished), :run],
    restores: Map.of_pairs([(log, 15), (new_day, none)]),
  }

  expect journal.next_step() == 3 and journal.recorded_length(scratch) == 4
}

test "going back cuts a file to the length that the last kept step left" {
  var journal = journal_in_d()
  expect journal.needs_its_temporaries()
  expect journal.restart(temporaries_lost: true) == Plan {
    verdicts: [:keep, :repeat(:recreates(3, scratch)), :keep, :repeat(:unfinished), :run],
    restores: Map.of_pairs([(log, 12), (new_day, none)]),
  }

  expect journal.next_step() == 1 and journal.recorded_length(scratch) is none
  expect not journal.needs_its_temporaries()

  // C was kept, so it's passed over.
  journal.finish_step(Map.of_pairs([(scratch, 4), (log, 15)]))
  expect journal.next_step() == 3
}

test "if the first step fails, a file goes back to its length before the job" {
  var journal = Journal(job_of("step A 1m; append LOG 2"), Map.of_pairs([(log, 10)]))
  expect journal.restart(temporaries_lost: true).restores == Map.of_pairs([(log, 10)])
}
