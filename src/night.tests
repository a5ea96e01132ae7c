import ./audit { Audit }
import ./faults { Fault }
import ./helpers { batch_of, with_line_breaks }
import ./model { Model }
import ./network { Flaws }
import ./samples

// Runs a batch through these faults under an audit, and compares its files with the model's.
fn checked_night(text: Str, faults: Faults, window: Duration = 1000h) -> Night {
  model = Model(text)
  var audit = Audit(model)
  night = run_watched(batch_of("window {window}\n{text}"), faults, (world, letter) => {
    audit.follow(world.now, letter, world.log, world.store.disk)
  })

  audit.check_ending(night)
  if night.ending is :finished { expect night.disk.files == model.final_files() }
  night
}

fn script_of(words: Str) -> List<Fault> {
  words.words().map(word => Fault.read(word) else panic("{word} isn't a fault"))
}

type Variety = plain | checkpoints | limits

// Returns a made-up batch as it is before any checkpoint lines are added, and as it's to be run.
fn random_batch(variety: Variety, edit rng: random.Rng) -> (Text, Text) {
  bare = match variety {
    :plain => samples.batch_text(edit rng)
    :checkpoints => if rng.chance(0.8) {
      samples.batch_text(edit rng)
    } else {
      samples.accepted_text(edit rng)
    }
    :limits => samples.limited_text(edit rng)
  }

  has_checkpoints = variety is :checkpoints or (variety is :limits and rng.chance(0.5))
  (bare, if has_checkpoints { samples.with_checkpoints(bare, edit rng) } else { bare })
}

// Runs a made-up batch through made-up faults. Its checkpoints must make no difference to its
// files.
fn random_night(variety: Variety, seed: Int, window: Duration) -> Night {
  var rng = random.new(seed)
  (bare, text) = random_batch(variety, edit rng)
  night = checked_night(text, samples.faults_for(batch_of(text), edit rng), window)
  if night.ending is :finished { expect night.disk.files == Model(bare).final_files() }
  night
}

test "a batch with nothing to do finishes" {
  expect run(batch_of(each("servers a", "servers a; job J", "servers a; job J; step S 1s"))).ending
    == :finished
}

test "steps write their records to the store, and temporary files never reach it" {
  night = run(batch_of("""
    servers a b; file LOG 3
    job J; step A 1m; create &&T 5; step B 1m; read &&T; create OUT 7; append LOG 2
    job K; step C 1m; append OUT 1; create EMPTY 0
    """))
  expect night.disk.files.map((file, records) => "{file} {records.size}")
    == ["LOG 5", "OUT 8", "EMPTY 0"]
}

test "whatever fails, the batch finishes with the files of one machine that never fails" (
  seed: Int,
) {
  set_time_limit(120s)
  expect random_night(:plain, seed, window: 1000h).ending == :finished
}

test "whenever the window closes, the files hold the finished steps' output and no other" (
  seed: Int,
  seconds: u16,
) {
  set_time_limit(120s)
  _ = random_night(:plain, seed, window: 1s * (1 + Int(seconds) % 1800))
}

test "any batch that's accepted runs as the model does, whenever its window closes" (seed: Int) {
  set_time_limit(120s)
  var rng = random.new(seed)
  text = samples.accepted_text(edit rng)
  faults = samples.faults_for(batch_of(text), edit rng)
  expect checked_night(text, faults).ending == :finished
  _ = checked_night(text, faults, window: 1s * rng.between(1, 300))
}

test "if nothing fails, no step repeats" (seed: Int) {
  set_time_limit(120s)
  var rng = random.new(seed)
  night = checked_night(samples.batch_text(edit rng), Faults { seed })
  expect night.ending == :finished and not night.log.any(entry => entry.event is :recovery(_))
}

test "the made-up nights reach each kind of recovery" {
  set_time_limit(120s)
  var seen = Set<Text>()
  for seed in 0..150 {
    for entry in random_night(:plain, seed, window: 1h).log {
      if entry.event is :shut_out(_) { seen.add("shut out") }
      if entry.event is :window_closed(_, _, _) { seen.add("out of time") }
      :recovery(recovery) = entry.event else continue
      seen.add(
        "{recovery.fate.name}, {if recovery.old_server == recovery.new_server { "stays" } else { "moves" }}"
      )
      verdicts = recovery.plan.verdicts
      for index, verdict in verdicts {
        if verdict is :repeat(:follows(_, :plain(_) | :generation(_, _))) { seen.add("follows") }
        if verdict is :repeat(:recreates(_, _)) { seen.add("recreates") }
        if verdict is :keep and index > 0 and verdicts[index - 1] is not :keep { seen.add("skips") }
      }
    }
  }

  expect seen.keys().sorted() == [
    "absent, moves", "alive, moves", "alive, stays", "follows", "out of time", "rebooted, moves",
    "rebooted, stays", "recreates", "shut out", "skips",
  ]
}

const bad_network_1: [u8] = embed "nights/bad-network-1.batch"
const bad_network_2: [u8] = embed "nights/bad-network-2.batch"
const bad_network_3: [u8] = embed "nights/bad-network-3.batch"

// With 80% of messages lost or late, these kept taking a live server for dead, and starting over.
test "a long chain of temporary files gets through on a very bad network" {
  set_time_limit(120s)
  flaws = Flaws { loss: 60, late: 50 }
  (text, faults) = match each(1..=3) {
    1 => {
      script = script_of("cut-off:J0.S2 cut-off:J2.S0 cut-off:J2.S3")
      (bad_network_1, Faults { script, reboot: 1s, crash_every: 15m, flaws, seed: 1034561934773 })
    }
    2 => {
      script = script_of("lose-notice:J0.S3 lose-notice:J0.S3 cut-off:J0.S3")
        + script_of("lose-notice:J1.S0 lose-notice:J1.S2")
      (bad_network_2, Faults { script, reboot: 30s, crash_every: 29m, flaws, seed: 800192565574 })
    }
    else => {
      script = script_of("cut-off:J0.S1 cut-off:J0.S3 crash:J1.S1")
        + script_of("lose-notice:J2.S5 lose-notice:J2.S6")
      (bad_network_3, Faults { script, reboot: 30s, flaws, seed: 615663241254 })
    }
  }

  expect checked_night(text.utf8_lossy(), faults).ending == :finished
}

test "a step with no checkpoints makes every write, however far behind the store is" {
  outputs = List.filled_by(1000, index => "create F{index} 10").join("; ")
  night = run(batch_of("servers a; job J; step S 1m; {outputs}"))
  expect night.log[1].time.round_down(1s) == 4m + 12s
}

// The store needs two or three seconds to write to each of these files once.
test "checkpoints cost no time, even if the store can't keep up with them" (seed: u8) {
  outputs = List.filled_by(50, index => "create F{index} 1000").join("; ")
  plain = run(batch_of("servers a; job J; step S 1m; {outputs}"), Faults { seed })
  paced = run(batch_of("servers a; job J; step S 1m; {outputs}; checkpoint 1s"), Faults { seed })
  expect paced.disk.files == plain.disk.files
  expect (paced.log[1].time - plain.log[1].time).abs() < 1s
}

test "on a calm night, each line is printed at the same second with checkpoints as without" (
  seed: u8,
) {
  steps = "servers a; file LOG 1; job J; step A 10s; append LOG 9; #; step B 1m; create OUT 7; #"
  times = ["", "checkpoint 1s", "checkpoint 3s"].map(line => {
    run(batch_of(steps.replace("#", line)), Faults { seed }).log.map(entry => entry.time.seconds())
  })

  expect times[1] == times[0] and times[2] == times[0]
}

test "whatever fails, a batch finishes with the same files with checkpoints as without" (
  seed: Int,
) {
  set_time_limit(120s)
  expect random_night(:checkpoints, seed, window: 1000h).ending == :finished
}

test "whenever the window closes, no checkpoint's records are left" (seed: Int, seconds: u16) {
  set_time_limit(120s)
  _ = random_night(:checkpoints, seed, window: 1s * (1 + Int(seconds) % 1800))
}

// In each of these, a crash in WAIT sends the job back to FIRST, and WAIT keeps its checkpoint.
fn night_with_a_wait(seed: Int, window: Duration) -> Night {
  text = """
    servers a b; file LOG 3; file TOTALS 2
    job J
    step FIRST 4m; checkpoint 50s; create &&T 8; append TOTALS 9
    step NEXT 4m; checkpoint 1m; read TOTALS; create OUT 7
    step WAIT 5m; checkpoint 40s; append LOG 20; read LOG; create NEW 5
    step LAST 1m; read &&T; read NEW; append LOG 1
    """
  faults = Faults {
    script: script_of("crash:J.WAIT"),
    reboot: 30s,
    crash_every: 20m,
    flaws: Flaws { loss: 30, duplicates: 20, late: 10 },
    seed,
  }

  checked_night(with_line_breaks(text), faults, window)
}

test "a step waits to resume, whatever befalls the earlier ones" (seed: Int, minutes: u8) {
  set_time_limit(120s)
  expect night_with_a_wait(seed, window: 1000h).ending == :finished
  _ = night_with_a_wait(seed, window: 1m * (10 + Int(minutes) % 30))
}

test "the made-up nights reach each thing that can become of a checkpoint" {
  set_time_limit(120s)
  var seen = Set<Text>()
  for seed in 0..100 {
    for entry in random_night(:checkpoints, seed, 1h).log + night_with_a_wait(seed, 1h).log {
      :recovery(recovery) = entry.event else continue
      verdicts = recovery.plan.verdicts
      if verdicts.count(verdict => verdict is :resume(_, _)) > 1 { seen.add("two are held") }
      for index, verdict in verdicts {
        if verdict is :start_over(file) {
          seen.add(if file is :temporary(_) { "falls, temporary" } else { "falls, permanent" })
        }

        if verdict is not :resume(_, _) { continue }
        seen.add(if recovery.old_server == recovery.new_server { "stays" } else { "moves" })
        if verdicts[..index].has(:repeat(:unfinished)) { seen.add("waits again") }
      }
    }
  }

  expect seen.keys().sorted()
    == ["falls, permanent", "falls, temporary", "moves", "stays", "two are held", "waits again"]
}

test "whatever fails, each group finishes with just the newest generations that it may keep" (
  seed: Int,
) {
  set_time_limit(120s)
  expect random_night(:limits, seed, window: 1000h).ending == :finished
}

test "whenever the window closes, just the generations that were reported have rolled off" (
  seed: Int,
  seconds: u16,
) {
  set_time_limit(120s)
  _ = random_night(:limits, seed, window: 1s * (1 + Int(seconds) % 900))
}

test "the made-up nights reach each way for a generation to roll off" {
  set_time_limit(120s)
  var seen = Set<Text>()
  for seed in 0..100 {
    var gone = Set<Text>()
    for entry in random_night(:limits, seed, window: 1h).log {
      if entry.event is :recovery(recovery) {
        if recovery.plan.restores.any((file, _) => gone.has("{file}")) { seen.add("undone") }
        if not gone.is_empty() and recovery.plan.verdicts.any(verdict => verdict is :resume(_, _)) {
          seen.add("before a step resumes")
        }
      }

      :step_finished(_, _, rolled_off) = entry.event else continue
      if rolled_off.size > 3 { seen.add("late") }  // No step creates more than three.
      for file in rolled_off {
        if gone.has("{file}") { seen.add("again") }
        gone.add("{file}")
      }
    }
  }

  expect seen.keys().sorted() == ["again", "before a step resumes", "late", "undone"]
}
