import ./faults { Fault, Kind }
import ./helpers { batch_of }
import ./model { Sample }
import ./network { Flaws }

test "a batch with nothing to do finishes" {
  expect run(batch_of(each("servers a", "servers a; job J", "servers a; job J; step S 1s"))).ending
    == :finished
}

test "steps write their records to the store, and temporary files never reach it" {
  night = run(batch_of("""
    servers a b; file LOG 3
    job J; step A 1m; create &&T 5; step B 1m; read &&T; create OUT 7; append LOG 2
    job K; step C 1m; append OUT 1; create EMPTY 0
    """))
  expect night.disk.files.map((file, records) => "{file} {records.size}")
    == ["LOG 5", "OUT 8", "EMPTY 0"]
}

fn random_faults(work: Batch, edit rng: random.Rng) -> Faults {
  var script = List<Fault>()
  for job in work.jobs {
    for step in job.steps {
      while rng.chance(0.3) {
        script.push(Fault { kind: Kind.all[rng.below(3)], job: job.name, step: step.name })
      }
    }
  }

  Faults {
    script,
    reboot: [1s, 30s, 5m][rng.below(3)],
    crash_every: if rng.chance(0.5) { 1m * rng.between(15, 60) } else { none },
    flaws: Flaws {
      loss: rng.below(3) * 30,
      duplicates: rng.below(3) * 45,
      late: rng.below(3) * 25,
    },
    seed: rng.below(1 << 40),
  }
}

// Runs a made-up batch through made-up faults, and compares its files with the model's.
fn checked_night(seed: Int, window: Duration) -> Night {
  var rng = random.new(seed)
  sample = Sample(edit rng)
  work = batch_of("window {window}\n" + sample.text())
  night = run(work, random_faults(work, edit rng))
  expected =
    sample.files_after((job, step) => night.ending is :finished or counts_as_done(night, job, step))
  expect night.disk.files == expected
  night
}

// Whether the report of an unfinished night says that a step's work stands.
fn counts_as_done(night: Night, job: Str, step: Str) -> Bool {
  night.log.any(entry => match entry.event {
    :job_finished(name) => name == job
    :window_closed(name, unfinished, _) => name == job and not unfinished.has(step)
    else => false
  })
}

test "whatever fails, the batch finishes with the files of one machine that never fails" (
  seed: Int,
) {
  set_time_limit(120s)
  expect checked_night(seed, window: 1000h).ending == :finished
}

test "whenever the window closes, the files hold the finished steps' output and no other" (
  seed: Int,
  seconds: u16,
) {
  set_time_limit(120s)
  _ = checked_night(seed, window: 1s * (1 + Int(seconds) % 1800))
}

test "those nights reach each kind of recovery" {
  set_time_limit(120s)
  var seen = Set<Text>()
  for seed in 0..150 {
    for entry in checked_night(seed, window: 1h).log {
      if entry.event is :shut_out(_) { seen.add("shut out") }
      if entry.event is :window_closed(_, _, _) { seen.add("out of time") }
      :recovery(recovery) = entry.event else continue
      seen.add(
        "{recovery.fate.name}, {if recovery.old_server == recovery.new_server { "stays" } else { "moves" }}"
      )
      verdicts = recovery.plan.verdicts
      for index, verdict in verdicts {
        if verdict is :repeat(:follows(_, :plain(_) | :generation(_, _))) { seen.add("follows") }
        if verdict is :repeat(:recreates(_, _)) { seen.add("recreates") }
        if verdict is :keep and index > 0 and verdicts[index - 1] is not :keep { seen.add("skips") }
      }
    }
  }

  expect seen.keys().sorted() == [
    "absent, moves", "alive, moves", "alive, stays", "follows", "out of time", "rebooted, moves",
    "rebooted, stays", "recreates", "shut out", "skips",
  ]
}

// With 80% of messages lost or late, these kept taking a live server for dead, and starting over.
test "a long chain of temporary files gets through on a very bad network" {
  set_time_limit(120s)
  expect checked_night(each(116, 1377, 11396), window: 1000h).ending == :finished
}
